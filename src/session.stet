// One waulking, from the opening line until the cloth is done or somebody leaves.
import random
import ./beats
import ./compose
import ./listen { Heard }
import ./mood { Feeling, Mood }
import ./plea { Plea }
import ./singers
import ./song { Gossip, Meaning, Question, Song, Tease, Verse }
import ./village { Person, Village, leader, neighbors }

// A verse does one unit of work on the cloth, and so does the laugh of a woman with no grudge.
pub const cloth_work = 60

// A detour is a diversion or a challenge, and either adds two verses. After this many, the song
// comes back to the leader.
const max_detours = 2

// The neighbors leave this many rounds between teasings of the leader.
const leaders_rest = 2

// Passing the lead again within this many rounds tries the table's patience.
const rounds_between_passes = 2

// Why a line of the player's wasn't sung.
pub type Refusal =
  | uncountable
  | too_short
  | off_beat(wanted: Int)
  | owed_answer(Person)
  | must_answer
  | silent_refrain
  | named_in_refrain(Person)

// The bearer was stung by the other woman's telling.
pub data Grudge { bearer: Person, against: Person }

pub type Event =
  | sang(Verse)
  | felt(Person, Feeling)
  | sung_before
  | restless(List<Person>)
  | leaderless
  | owned_up
  | disbelieved(Person)
  | begrudged(Grudge)
  | forgave(Grudge)
  | took_up(Person)

pub type Outcome = done | walked_out(Person)

pub type Session {
  pub readonly song: Song,
  pub readonly moods: List<Mood>,
  pub readonly round: Int = 1,
  pub readonly grudges: List<Grudge> = [],  // oldest first
  laughs: Int = 0,
  detours: Int = 0,  // in this round
  leader_last_teased: Int = 0,
  passes: Size = 0,
  last_passed: Int? = none,
  events: List<Event> = [],
  rng: random.Rng,
}
  claim 0 <= @detours <= max_detours
  // Each of the five neighbors has a mood, so none can be overlooked when the song is judged.
  claim @moods.size == 5 and every at, mood in @moods { mood.person == neighbors[at] }
  // The leader's teases start no grudge.
  claim every grudge in @grudges { grudge.against != leader }
  claim every method { @song.continues(old @song) }

// The verses that are sure to come, and the two that each further detour would add.
spec fn Session.verses_ahead(self) -> Int { @song.waiting.size + 2 * (max_detours - @detours) }

// The most verses that the song can have before the leader sings again.
spec fn Session.longest(self) -> Int { @song.verses.size + @verses_ahead() }

// The player is asked for a line only when no neighbor's answer is due.
pub spec fn Session.is_leaders_turn(self) -> Bool {
  @song.waiting.is_empty() or @song.waiting[0].gossip.about == leader
}

// A refrain that named a neighbor would tease her again each time that it came round.
pub spec fn is_refrain(line: Str) -> Bool {
  beats.count(line) != 0 and listen.named(line).is_empty()
}

pub spec fn is_opening(line: Str) -> Bool { beats.is_countable(line) and beats.count(line) >= 5 }

// A later line has the song's beats, and leaves out anyone who is still to answer. A question has
// to wait until the leader has given her own answer.
pub spec fn Session.accepts(self, line: Str) -> Bool {
  heard = listen.hear(line)
  beats.is_countable(line)
    and beats.count(line) == @song.beats
    and (every gossip in heard.teases { not @song.is_waiting(gossip.about) })
    and (every person in heard.praised { not @song.is_waiting(person) })
    and (heard.question is none or not @song.is_waiting(leader))
}

// The leader sang this verse, in just these words, and it teases those whom the table heard it
// tease.
pub spec fn Session.has_line_at(self, at: Int, line: Str) -> Bool {
  @song.verses.get(at) is some(verse)
    and verse.singer == leader
    and verse.words == line
    and verse.teases == listen.hear(line).teases
}

// The woman who was asked sang this verse, and teases nobody in it but the one she was asked about.
spec fn Session.has_reply_at(self, at: Int, question: Question) -> Bool {
  @song.verses.get(at) is some(verse)
    and verse.singer == question.asked
    and every gossip in verse.teases { gossip.about == question.about }
}

spec fn praises_both(heard: Heard, grudge: Grudge) -> Bool {
  heard.praised.has(grudge.bearer) and heard.praised.has(grudge.against)
}

pub fn check_refrain(refrain: Str) {
  claim succeeds == is_refrain(refrain)

  if beats.count(refrain) == 0 { fail Refusal.silent_refrain }
  if listen.named(refrain).first() is some(person) { fail Refusal.named_in_refrain(person) }
}

pub fn Session.open(village: Village, refrain: Str, line: Str, rng: random.Rng) -> Session {
  claim succeeds == (is_refrain(refrain) and is_opening(line))
  claim if succeeds {
    result.is_leaders_turn()
      and result.has_line_at(0, line)
      and result.song.refrain == refrain
      and result.song.village == village
  }

  claim if succeeds and listen.hear(line).question is some(question) {
    result.has_reply_at(1, question)
  }

  check_refrain(refrain)
  if not beats.is_countable(line) { fail Refusal.uncountable }
  if beats.count(line) < compose.min_beats { fail Refusal.too_short }

  heard = listen.hear(line)
  verse = leaders_verse(line, heard)
  song = Song.open(village, refrain, verse)
  var session = Session { song, moods: neighbors.map(person => Mood(person)), rng }
  session.events.push(:sang(verse))
  session.follow(heard)
  session
}

fn leaders_verse(line: Str, heard: Heard) -> Verse {
  Verse { singer: leader, words: line, teases: heard.teases, question: heard.question }
}

// Sings a line of the player's, and all that follows until it's her turn again. If she has been
// teased, the line is her answer.
pub fn Session.lead(edit self, line: Str) {
  proved require @is_leaders_turn()
  claim @is_leaders_turn()

  // The answers come to an end: one from each woman who is named or was waiting, and two more
  // verses for each of at most two detours.
  claim @song.verses.size - (old @song).verses.size
    <= 1
      + listen.hear(line).teases.size
      + listen.hear(line).praised.size
      + (if listen.hear(line).question is none { 0 } else { 2 })
      + (old @song).waiting.size
      + 4

  // A question gets its reply at once.
  claim if succeeds and listen.hear(line).question is some(question) {
    @has_reply_at((old @song).verses.size + 1, question)
  }

  // Only praise of both women ends a grudge.
  claim every grudge in old @grudges {
    @grudges.has(grudge) or praises_both(listen.hear(line), grudge)
  }

  // A line that keeps the rules is sung, and any other costs nothing.
  claim succeeds == (old self).accepts(line)
  claim if succeeds { @has_line_at((old @song).verses.size, line) }
  claim if fails { identical(self, old self) }

  heard = listen.hear(line)
  if heard.question is not none and @song.is_waiting(leader) { fail Refusal.must_answer }
  if not beats.is_countable(line) { fail Refusal.uncountable }
  if beats.count(line) != @song.beats { fail Refusal.off_beat(@song.beats) }
  named = heard.teases.map(gossip => gossip.about) + heard.praised
  if named.first_where(person => @song.is_waiting(person)) is some(person) {
    fail Refusal.owed_answer(person)
  }

  is_repeat = @song.has_led(line)
  owed = @song.due()
  verse = Verse { ..leaders_verse(line, heard), mentions: owed.map(tease => tease.gossip) }
  is_news = owed is some(tease) and @song.times_answered(tease.gossip) == 0
  @song.sing(verse)
  @events.push(:sang(verse))
  if owed is some(tease) {
    @leader_last_teased = @round
    if is_news and plea.hear(line) is some(pleaded) { @weigh_plea(pleaded, tease.by) }
  }

  if is_repeat {
    @events.push(:sung_before)
    @shift_all(-1)
  }

  @follow(heard)
}

// Hands this round's lead to a neighbor. They take it in turn, sunwise.
pub fn Session.pass(edit self) {
  claim fails == not (old @song).waiting.is_empty()
  claim (old @grudges).is_prefix_of(@grudges)
  claim if succeeds { @is_leaders_turn() }
  claim if fails { identical(self, old self) }

  if not @song.waiting.is_empty() { fail Refusal.must_answer }

  singer = neighbors[@passes % neighbors.size]
  @passes += 1
  @sing(singer, @choose_tease(singer, false) else :work)
  if @last_passed is some(round) and @round - round <= rounds_between_passes {
    @events.push(:leaderless)
    @shift_all(-1)
  }

  @last_passed = @round
  @hear_answers()
}

// Ends a song that's won, by having a neighbor give the leader her opening line back.
pub fn Session.bring_home(edit self) {
  proved require @outcome() is some(:done)

  // The next verse is the opening line, and all that follows it is the answers that it's owed.
  claim @song.verses.get((old @song).verses.size) is some(verse)
    and song.gives_back(verse, (old @song).verses[0])
    and @song.verses.size == (old @song).verses.size + 1 + verse.teases.size

  // It can't cost the leader her win, leave an answer owed, or change how anyone feels.
  claim if @outcome() returns outcome { outcome is some(:done) }
  claim @song.waiting.is_empty() and @grudges == old @grudges
  claim every at, mood in @moods { mood.will == (old @moods)[at].will }

  singers.sing_reprise(edit @song)
  verse = @song.verses[@song.verses.size - 1]
  spec reprise = verse
  @events.extend([:took_up(verse.singer), :sang(verse)])

  // Anyone whom it teases is owed her answer, but the song is won and her mood stays as it is.
  while @song.due() is some(tease) {
    invariant @song.verses.size + @song.waiting.size
      == (old @song).verses.size + 1 + reprise.teases.size
    decreases @song.waiting.size

    @sing(tease.gossip.about, singers.last_answer(@song, tease.gossip))
  }
}

// Fresh gossip about the leader always comes from a witness, so it's true.
fn Session.weigh_plea(edit self, pleaded: Plea, witness: Person) {
  match pleaded {
    :confession => {
      @laughs += 1
      @shift_all(1)
      @events.push(:owned_up)
    }
    :denial => {
      @moods[seat(witness)].shift(-1)
      @events.push(:disbelieved(witness))
    }
  }
}

fn Session.follow(edit self, heard: Heard) {
  proved require every person in heard.praised { not @song.is_waiting(person) }
  proved require if heard.question is some(question) {
    question.asked != question.about and heard.praised.is_empty() and @song.waiting.is_empty()
  }

  claim @is_leaders_turn()
  claim @song.verses.size
    <= (old self).longest() + heard.praised.size + (if heard.question is none { 0 } else { 2 })
  claim if heard.question is some(question) { @has_reply_at((old @song).verses.size, question) }
  claim every grudge in old @grudges { @grudges.has(grudge) or praises_both(heard, grudge) }

  for at, person in heard.praised {
    invariant @longest() == (old self).longest() + at
    invariant every other in heard.praised { not @song.is_waiting(other) }

    feeling = @moods[seat(person)].take_praise(@round)
    @sing(person, if feeling is :warmed { :thank } else { :doubt_flattery })
    @events.push(:felt(person, feeling))
  }

  @make_peace(heard.praised)
  if heard.question is some(question) { @reply(question) }
  @hear_answers()
}

fn Session.bears_grudge(self, bearer: Person, against: Person) -> Bool {
  @grudges.has(Grudge { bearer, against })
}

fn Session.bears_any_grudge(self, person: Person) -> Bool {
  @grudges.any(grudge => grudge.bearer == person)
}

// Returns the grudge that she now bears, if a neighbor's tease has stung her.
fn Session.start_grudge(edit self, tease: Tease, feeling: Feeling) -> Grudge? {
  if feeling is not :stung or tease.by == leader { return none }
  grudge = Grudge { bearer: tease.gossip.about, against: tease.by }
  @grudges.push_unique(grudge)
  grudge
}

fn Session.make_peace(edit self, praised: [Person]) {
  for grudge in @grudges {
    if grudge.is_mended_by(praised) { @events.push(:forgave(grudge)) }
  }

  @grudges.retain(grudge => not grudge.is_mended_by(praised))
}

fn Grudge.is_mended_by(self, praised: [Person]) -> Bool {
  praised.has(@bearer) and praised.has(@against)
}

fn Session.reply(edit self, question: Question) {
  proved require question.asked != question.about and @song.waiting.is_empty()
  claim @longest() <= (old self).longest() + 2
  claim @has_reply_at((old @song).verses.size, question)

  meaning: Meaning = if @fair_game().has(question.about) {
    has_grudge = @bears_grudge(question.asked, question.about)
    singers.reply(@song, question.asked, question.about, has_grudge, edit @rng)
  } else {
    :leave_be
  }

  @sing(question.asked, meaning)
}

// Stops early if the leader is the next to answer.
fn Session.hear_answers(edit self) {
  claim @is_leaders_turn()
  claim @song.verses.size <= (old self).longest()
  claim (old @grudges).is_prefix_of(@grudges)

  while @song.due() is some(tease) {
    decreases @verses_ahead()

    if tease.gossip.about == leader { return }
    @answer(tease)
  }

  @end_round()
}

fn Session.answer(edit self, tease: Tease) {
  proved require @song.due() == tease
  claim @song.verses.size > (old @song).verses.size and @longest() == (old self).longest()
  claim (old @grudges).is_prefix_of(@grudges)

  // If she points to a better tale, she goes straight on to tease someone else.
  spec at = (old @song).verses.size
  claim if @song.verses[at].meaning is some(:brush_off(_)) {
    @song.verses.size == at + 2
      and @song.verses[at + 1].singer == tease.gossip.about
      and not @song.verses[at + 1].teases.is_empty()
  }

  reaction = @react(tease)
  if @choose_diversion(tease.gossip.about, reaction.feeling) is some(diversion) {
    @divert(tease.gossip, reaction, diversion)
  } else {
    answer = singers.answer(@song, tease.gossip, reaction.feeling, edit @rng)
    @sing_answer(tease.gossip.about, answer, reaction)
    if reaction.feeling is :tickled and answer is :deny(gossip) { @challenge(gossip) }
  }
}

// What a tease does to a woman.
data Reaction { feeling: Feeling, grudge: Grudge? }

// This comes before her answer is chosen, so that a new grudge already steers it.
fn Session.react(edit self, tease: Tease) -> Reaction {
  person = tease.gossip.about
  feeling = @moods[seat(person)].take_tease(singers.barb(@song, tease), @round)
  if feeling.raises_laugh and not @bears_any_grudge(person) { @laughs += 1 }
  if feeling is :unburdened { @shift_all(1) }
  Reaction { feeling, grudge: @start_grudge(tease, feeling) }
}

// The asides come straight after her answer, and before anything that it sets off.
fn Session.sing_answer(edit self, singer: Person, answer: Meaning, reaction: Reaction) {
  proved require singers.may_sing(singer, answer, @song)
  claim singers.has_sung(singer, answer, old @song, @song)

  @sing(singer, answer)
  @events.push(:felt(singer, reaction.feeling))
  if reaction.grudge is some(grudge) { @events.push(:begrudged(grudge)) }
}

// She brushes off the gossip, and then teases someone else.
fn Session.divert(edit self, gossip: Gossip, reaction: Reaction, diversion: Meaning) {
  proved require @song.due()?.gossip == gossip and singers.may_tease(gossip.about, diversion, @song)
  proved require @detours < max_detours

  @sing_answer(gossip.about, :brush_off(gossip), reaction)
  @sing(gossip.about, diversion)
  @detours += 1
}

// When a harmless true tale has been denied, someone who saw it may speak up.
fn Session.challenge(edit self, denied: Gossip) {
  deed = denied.deed else return
  if not @has_room_for_detour() or @rng.below(3) == 0 { return }
  witness = singers.witness(@song, denied.about, deed, neighbors) else return
  @sing(witness, :vouch(denied.about, deed))
  @detours += 1
}

// A diversion is the tease that she turns on someone else. Returns none unless she wants one and
// has one.
fn Session.choose_diversion(edit self, singer: Person, feeling: Feeling) -> Meaning? {
  claim identical(@song, old @song)
  claim if result is some(meaning) {
    singers.may_tease(singer, meaning, @song) and @detours < max_detours
  }

  claim @detours == old @detours

  if not @has_room_for_detour() or not singers.wants_to_divert(singer, feeling, edit @rng) {
    return none
  }

  @choose_tease(singer, feeling is :stung)
}

// She goes for a woman against whom she bears a grudge, if she has any tease of her.
fn Session.choose_tease(edit self, singer: Person, is_hurt: Bool) -> Meaning? {
  claim identical(self, Session { ..old self, rng: @rng })
  claim if result is some(meaning) { singers.may_tease(singer, meaning, @song) }

  targets = @fair_game()
  resented = targets.filter(target => @bears_grudge(singer, target))
  singers.tease(@song, singer, resented, is_hurt, edit @rng)
    else singers.tease(@song, singer, targets, is_hurt, edit @rng)
}

fn Session.has_room_for_detour(self) -> Bool {
  @detours < max_detours and not @is_cloth_done() and @moods.all(mood => mood.is_willing())
}

// The neighbors spare anyone who is flagging, so it's never they who drive her away.
fn Session.fair_game(self) -> List<Person> {
  var people = @moods
    .filter(mood => not mood.is_flagging() and not mood.wants_rest(@round))
    .map(mood => mood.person)
  if @round - @leader_last_teased > leaders_rest { people.push(leader) }
  people
}

fn Session.sing(edit self, singer: Person, meaning: Meaning) {
  proved require singers.may_sing(singer, meaning, @song)
  claim singers.has_sung(singer, meaning, old @song, @song)

  singers.sing(edit @song, singer, meaning, edit @rng)
  @moods[seat(singer)].join_in(@round)
  @events.push(:sang(@song.verses[@song.verses.size - 1]))
}

fn Session.end_round(edit self) {
  if @outcome() is not none { return }
  var restless = List<Person>()
  for edit mood in @moods {
    if mood.is_restless(@round) {
      mood.shift(-1)
      restless.push(mood.person)
    }
  }

  if not restless.is_empty() { @events.push(:restless(restless)) }
  @round += 1
  @detours = 0
}

fn Session.shift_all(edit self, change: Int) {
  for edit mood in @moods { mood.shift(change) }
}

fn seat(neighbor: Person) -> Int {
  neighbors.find(neighbor) else panic("the leader has no mood")
}

pub fn Session.work_done(self) -> Int { @song.verses.size + @laughs }
fn Session.is_cloth_done(self) -> Bool { @work_done() >= cloth_work }

// Returns none while the song goes on.
pub fn Session.outcome(self) -> Outcome? {
  // The song doesn't end before everyone has had her answer.
  claim if result is not none { @song.waiting.is_empty() }

  // It's won just when the cloth is done with everyone willing.
  claim (result is some(:done))
    == (@song.waiting.is_empty()
      and @song.verses.size + @laughs >= cloth_work
      and every mood in @moods { mood.will > 0 })

  // It's lost just when the answers have been sung and someone has had enough, and she's the one
  // who leaves.
  claim (result is some(:walked_out(_)))
    == (@song.waiting.is_empty() and any mood in @moods { mood.will == 0 })
  claim if result is some(:walked_out(person)) {
    any mood in @moods { mood.person == person and mood.will == 0 }
  }

  if not @song.waiting.is_empty() { return none }
  if @moods.first_where(mood => not mood.is_willing()) is some(mood) {
    return :walked_out(mood.person)
  }

  if @is_cloth_done() { :done } else { none }
}

// Returns what has happened since the last call.
pub fn Session.take_events(edit self) -> List<Event> { replace(edit @events, []) }
