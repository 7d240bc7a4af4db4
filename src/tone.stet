// Hears what's said of one woman as cruelty, praise, a tale or banter.
import ./deeds { Deed }
import ./vocabulary
import ./wording { Phrase }

// Each Text is the word that her answer may throw back.
pub type Tone = cruel(Text) | kind | tale(Deed, Text) | banter(Text?)

// A word that's set aside isn't about her, and isn't heard. It keeps its place, so that a "not"
// reaches no further than it was sung to.
pub data Word { text: Str, is_set_aside: Bool = false }

// A phrase, as it bears on her.
pub type Clause = List<Word>

pub fn whole(phrase: Phrase) -> Clause { phrase.map(text => Word { text }) }

// A cruel word outranks a kind one, and a kind one outranks a tale.
pub fn of(clauses: [Clause]) -> Tone {
  for clause in clauses {
    if cruel_word(clause) is some(word) { return :cruel(word) }
  }

  if clauses.any(has_kind_word) { return :kind }
  words = clauses.flat_map(clause => heard(clause))
  if likeliest_deed(words) is some((deed, word)) { return :tale(deed, word) }
  :banter(words.last_where(vocabulary.can_be_echoed).map(word => "{word}"))
}

fn heard(words: [Word]) -> List<Str> {
  words.filter_map(word => if word.is_set_aside { none } else { word.text })
}

fn cruel_word(clause: Clause) -> Text? {
  for at, word in clause {
    if vocabulary.is_cruel(word.text) and is_meant(clause, at) { return word.text }
  }

  none
}

fn has_kind_word(clause: Clause) -> Bool {
  any at in 0..clause.size { is_praise(clause, at) }
}

pub fn is_praise(clause: Clause, at: Int) -> Bool {
  (vocabulary.is_kind(clause[at].text) or declares_love(clause, at))
    and is_meant(clause, at)
    and not is_in_tale(clause, at)
}

// A "not" undoes the two words after it, so that "no fool" isn't cruel, nor "not so fair" kind.
fn is_meant(clause: Clause, at: Int) -> Bool {
  not clause[at].is_set_aside
    and not clause[..at].last_items(2).any(word => vocabulary.is_not(word.text))
}

fn declares_love(clause: Clause, at: Int) -> Bool {
  clause[at].text == "love" and clause[..at].last_items(2).any(word => word.text is "i" | "we")
}

// They have no spaces, so that one still matches when a hyphen has split a word ("Sun-day best").
const spelled_versions: List<Text> =
  Deed.all.flat_map(deed => deed.versions().map(version => version.lower_ascii().replace(" ", "")))

// Whether the word is inside one of the game's own versions of a tale, as "best" is in "poached the
// laird's best fish".
fn is_in_tale(clause: Clause, at: Int) -> Bool {
  spelled_versions.any(version => {
    version.cut_text(clause[at].text) is (front, some(back))
      and ends_with_letters(clause[..at], front)
      and starts_with_letters(clause[at + 1..], back)
  })
}

// A word has at least one letter, so these two never need more words than there are letters to
// match. Joining no more than that keeps a very long line quick.
fn ends_with_letters(words: [Word], letters: Str) -> Bool {
  heard(words.last_items(letters.size)).join("").ends_with(letters)
}

fn starts_with_letters(words: [Word], letters: Str) -> Bool {
  heard(words.first_items(letters.size)).join("").starts_with(letters)
}

// Returns the deed with the most cues, or the earliest of those, and the last of its cues, which
// is the likeliest to be a noun.
fn likeliest_deed(words: [Str]) -> (Deed, Text)? {
  var cues = Map<Deed, List<Text>>()
  for word in words {
    if vocabulary.deed_cued_by(word) is some(deed) { cues.get_or_insert(deed, []).push(word) }
  }

  var best: (Deed, Text)? = none, most = 0
  for deed, found in cues {
    if found.size > most {
      best = (deed, found[found.size - 1])
      most = found.size
    }
  }

  best
}
