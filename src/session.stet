// One waulking, from the opening line until the cloth is done or somebody leaves. This file has its
// state, and the steps that its parts share.
part session/leading, session/answers, session/grudges, session/outcome, session/homecoming

import random
import ./beats
import ./compose
import ./listen { Heard }
import ./mood { Feeling, Mood }
import ./plea { Plea }
import ./singers
import ./song { Gossip, Meaning, Question, Song, Tease, Verse }
import ./village { Person, Village, leader, neighbors }

// A detour is a diversion or a challenge, and either adds two verses. After this many, the song
// comes back to the leader.
const max_detours = 2

pub type Event =
  | sang(Verse)
  | felt(Person, Feeling)
  | sung_before
  | restless(List<Person>)
  | leaderless
  | owned_up
  | disbelieved(Person)
  | begrudged(Grudge)
  | forgave(Grudge)
  | took_up(Person)

pub type Session {
  pub readonly song: Song,
  pub readonly moods: List<Mood>,
  pub readonly round: Int = 1,
  pub readonly grudges: List<Grudge> = [],  // oldest first
  laughs: Int = 0,
  detours: Int = 0,  // in this round
  leader_last_teased: Int = 0,
  passes: Size = 0,
  last_passed: Int? = none,
  events: List<Event> = [],
  rng: random.Rng,
}
  claim 0 <= @detours <= max_detours
  // Each of the five neighbors has a mood, so none can be overlooked when the song is judged.
  claim @moods.size == 5 and every at, mood in @moods { mood.person == neighbors[at] }
  // The leader's teases start no grudge.
  claim every grudge in @grudges { grudge.against != leader }
  claim every method { @song.continues(old @song) }

// The player is asked for a line only when no neighbor's answer is due.
pub spec fn Session.is_leaders_turn(self) -> Bool {
  @song.waiting.is_empty() or @song.waiting[0].gossip.about == leader
}

fn Session.sing(edit self, singer: Person, meaning: Meaning) {
  proved require singers.may_sing(singer, meaning, @song)
  claim singers.has_sung(singer, meaning, old @song, @song)

  singers.sing(edit @song, singer, meaning, edit @rng)
  @moods[seat(singer)].join_in(@round)
  @events.push(:sang(@song.verses[@song.verses.size - 1]))
}

fn Session.end_round(edit self) {
  if @outcome() is not none { return }
  var restless = List<Person>()
  for edit mood in @moods {
    if mood.is_restless(@round) {
      mood.shift(-1)
      restless.push(mood.person)
    }
  }

  if not restless.is_empty() { @events.push(:restless(restless)) }
  @round += 1
  @detours = 0
}

fn Session.shift_all(edit self, change: Int) {
  for edit mood in @moods { mood.shift(change) }
}

fn seat(neighbor: Person) -> Int {
  neighbors.find(neighbor) else panic("the leader has no mood")
}

// Returns what has happened since the last call.
pub fn Session.take_events(edit self) -> List<Event> { replace(edit @events, []) }
