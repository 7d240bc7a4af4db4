// Fits a verse to a number of beats. A verse is built from left to right, with a choice of
// phrases at each step. Every way that fits is kept with a cost, and a cheap one is sung.
import random
import ./beats

pub data Draft { words: Text, beats: Int, cost: Int }

pub type Drafts {
  beats: Int,
  lyrics: Text,  // What has been sung so far, so that fresh phrases can be preferred.
  pub readonly drafts: List<Draft>,
  end_mark: Text = "",  // It follows any lilt.
}

const cost_of_reuse = 2
const cost_of_omission = 12
const cost_of_lilted_beat = 3
const cost_of_luck = 4

pub fn Drafts.new(beats: Int, lyrics: Str) -> Drafts {
  Drafts { beats, lyrics, drafts: [Draft { words: "", beats: 0, cost: 0 }] }
}

// Adds one of these phrases.
pub fn Drafts.then(self, phrases: [Str]) -> Drafts { @extended(phrases, 0, none) }

// Adds one of these phrases if it helps to fill the line.
pub fn Drafts.ornament(self, phrases: [Str]) -> Drafts { @extended(phrases, 1, 0) }

// Adds this phrase unless there's no room for it.
pub fn Drafts.if_room(self, phrase: Str) -> Drafts { @extended([phrase], 0, cost_of_omission) }

pub fn Drafts.as_question(self) -> Drafts { Drafts { ..self, end_mark: "?" } }

fn Drafts.extended(self, phrases: [Str], cost_per_beat: Int, cost_to_skip: Int?) -> Drafts {
  var drafts = List<Draft>()
  if cost_to_skip is some(cost) {
    for draft in @drafts { drafts.push(Draft { ..draft, cost: draft.cost + cost }) }
  }

  for phrase in phrases {
    length = beats.count(phrase)
    reuses = if phrases.size > 1 { @lyrics.count(phrase) } else { 0 }
    cost = length * cost_per_beat + reuses * cost_of_reuse
    for draft in @drafts {
      if draft.beats + length > @beats { continue }
      drafts.push(Draft {
        words: draft.words + phrase,
        beats: draft.beats + length,
        cost: draft.cost + cost,
      })
    }
  }

  Drafts { beats: @beats, lyrics: @lyrics, drafts, end_mark: @end_mark }
}

// Picks a draft, and lilts away any beats that it leaves. Returns none if no draft was short
// enough.
pub fn Drafts.finish(self, edit rng: random.Rng) -> Text? { @finish_where(edit rng, _ => true) }

// The same, but passes over any verse that isn't wanted.
pub fn Drafts.finish_where(self, edit rng: random.Rng, is_wanted: fn(Str) -> Bool) -> Text? {
  var costed = List<Draft>()
  for draft in @drafts {
    cost = draft.cost + (@beats - draft.beats) * cost_of_lilted_beat + rng.below(cost_of_luck)
    costed.push(Draft { ..draft, cost })
  }

  costed.sort_by(draft => draft.cost)
  for draft in costed {
    verse = draft.words + lilt(@beats - draft.beats) + @end_mark
    if is_wanted(verse) { return verse }
  }

  none
}

// Returns nonsense syllables, which is how a singer fills a line that's longer than her thought.
fn lilt(length: Int) -> Text {
  pairs = [", hi ro", ", ho ro", ", hi ri", ", hu o"]
  var syllables = ""
  for index in 0..length / 2 { syllables.add(pairs[index % pairs.size]) }
  if length % 2 == 1 { syllables.add(", O") }
  syllables
}
