// Hears through an apostrophe, to the name or the key word that it shortens.
import unicode
import ./beats
import ./village { Person }
import ./vocabulary

// An apostrophe may join a name to another word, as in "O'Morag's", or shorten it, as in "Ishb'l".
pub fn names_spelled_by(word: Text) -> List<Text> {
  plain = beats.without_accents(word).lower_ascii()
  pieces = plain.split('\'').list()
  var names = List<Text>()
  for at, piece in pieces {
    for person in Person.all {
      if piece == person.name or (at > 0 and is_shortened(person.name, pieces[at - 1], piece)) {
        names.push_unique(person.name)
      }
    }
  }

  names
}

// Whether `front` and `back` spell the name, with at most one letter left out between them.
fn is_shortened(name: Str, front: Str, back: Str) -> Bool {
  name.strip_prefix(front) is some(rest) and rest.strip_suffix(back) is some(gap) and gap.size <= 1
}

// Gives a key word back the inner letter, or the "g" of "-ing", that an apostrophe stands for, as
// in "gen'rous" or "a-kissin'". Any other word is returned as it was typed.
pub fn spelled_out(typed: Str) -> Text {
  if not typed.chars.any(beats.is_apostrophe) { return typed }
  pieces = unicode.split_where(typed, beats.is_hyphen)
  key_word(pieces.join("")) else pieces.map(piece => key_word(piece) else piece).join("-")
}

fn key_word(typed: Str) -> Text? {
  [word] = beats.words(typed) else return none

  // An apostrophe at the end may be for a "g", or may only close a quotation.
  if typed.char_list().last() is some(c) and beats.is_apostrophe(c) {
    return full_spellings.get("{word}'") else full_spellings.get(word)
  }

  full_spellings.get(word)
}

// These only look like key words with a letter dropped, such as "seals" and "peats".
const everyday_words = "sea's sun's sin's pea's burn's coo's boa's lair's fiddle's bea's stan's"

// Where two key words shorten alike, a form of one of these is heard. So "ha's" is "hats" and not
// "hags", and "dr'nk" is "drunk".
const likelier_words = "hat drunk gold stank sunk write"

const full_spellings: Map<Text, Text> = by_spelling(shortenable_words())

// A key word can't be both misspelled and shortened, so "dance'd" isn't "danceed".
fn shortenable_words() -> List<Text> {
  vocabulary.key_words.keys()
      .filter(word => not word.ends_with("eed") and not word.ends_with("eing"))
    + vocabulary.yes_idioms.map(((first, _)) => "{first}")
}

fn by_spelling(words: [Text]) -> Map<Text, Text> {
  likelier = vocabulary.forms(likelier_words)
  var spellings = Map<Text, Text>()
  for word in words {
    for short in short_spellings(word) {
      if not spellings.has(short) or likelier.has(word) { spellings[short] = word }
    }
  }

  for word in words { spellings[word] = word }
  for word in everyday_words.words() { _ = spellings.swap_remove(word) }
  spellings
}

fn short_spellings(word: Str) -> List<Text> {
  if not word.ends_with("ing") { return elisions(word) }
  clipped = word.trim_suffix("g")
  elisions(word) + (elisions(clipped) + [clipped]).map(short => "{short}'")
}

// Returns the word with an apostrophe for each of its inner letters in turn.
fn elisions(word: Str) -> List<Text> {
  var spellings = List<Text>()
  for at in 1..word.size - 1 { spellings.push("{word[..at]}'{word[at + 1..]}") }
  spellings
}
