// Finds the words that the table hears in a line, however the player has spelled them to fit the
// beat.
import unicode
import ./beats
import ./village { Person }
import ./vocabulary

// The words between two pauses. They're in lower case, and each name and key word has its plain
// spelling.
pub type Phrase = List<Text>

const pauses = ",.;:!?()–—…"

pub fn phrases(line: Str) -> List<Phrase> {
  dashed = line.replace("--", "—").replace(" - ", "—")
  unicode.split_where(dashed, c => pauses.chars.any(pause => pause == c)).map(words)
}

pub fn sentences(line: Str) -> List<List<Phrase>> {
  unicode.split_where(line, c => c is '.' | '!' | '?').map(phrases)
}

// Returns the phrases that don't run up to a "?".
pub fn statements(line: Str) -> List<Phrase> {
  var found = List<Phrase>()
  for stretch in line.split('?') {
    _ = found.pop()  // It ended at the "?" before this stretch.
    found.append(phrases(stretch))
  }

  found
}

// Whether this is the woman's name and no more, as "Mo-rag" is and "Morag's" isn't.
pub fn is_just_name(text: Str, person: Person) -> Bool {
  letters = beats.without_accents(beats.words(text).join("")).replace("'", "")
  letters.size <= person.name.size and phrases(text) is [[word]] and word == person.name
}

fn words(line: Str) -> Phrase {
  unicode
    .split_where(line, c => not (beats.is_in_word(c) or is_hyphen(c)))
    .flat_map(word => unhyphenated(spelled_out(word)))
}

// Gives a key word back the letter that an apostrophe stands for, as in "gen'rous" or "a-kissin'".
fn spelled_out(word: Str) -> Text {
  if not word.chars.any(is_apostrophe) { return word }
  pieces = unicode.split_where(word, is_hyphen)
  key_word(pieces.join("")) else pieces.map(piece => key_word(piece) else piece).join("-")
}

fn key_word(short: Str) -> Text? {
  [word] = beats.words(short) else return none

  // An apostrophe at the end may be for a "g", or may only close a quotation.
  if short.ends_with("'") or short.ends_with("’") {
    return vocabulary.in_full("{word}'") else vocabulary.in_full(word)
  }

  vocabulary.in_full(word)
}

fn is_apostrophe(c: Char) -> Bool { c is '\'' | '’' }

fn is_hyphen(c: Char) -> Bool { c is '-' | '\u{2010}' | '\u{2011}' }

// "Mo-rag", "whis-ky" and "is-n't" are words that the table knows, but "goat-rider" is heard as
// two.
fn unhyphenated(word: Str) -> List<Text> {
  pieces = beats.words(word)
  whole = pieces.join("")
  names = pieces.flat_map(names_in)
  is_known = vocabulary.is_key_word(whole) or vocabulary.is_not(whole)
  is_one_word =
    pieces.size > 1 and (names_in(whole).size > names.size or (names.is_empty() and is_known))
  if is_one_word { with_plain_names(whole) } else { pieces.flat_map(with_plain_names) }
}

fn with_plain_names(word: Text) -> List<Text> {
  names = names_in(word)
  if names.is_empty() { [word] } else { names }
}

// An apostrophe may join a name to another word, as in "O'Morag's", or shorten it, as in "Ishb'l".
fn names_in(word: Text) -> List<Text> {
  plain = beats.without_accents(word).lower_ascii()
  pieces = plain.split('\'').list()
  var names = List<Text>()
  for at, piece in pieces {
    for person in Person.all {
      if piece == person.name or (at > 0 and is_shortened(person.name, pieces[at - 1], piece)) {
        names.push_unique(person.name)
      }
    }
  }

  names
}

// Whether `front` and `back` spell the name, with at most one letter left out between them.
fn is_shortened(name: Str, front: Str, back: Str) -> Bool {
  name.strip_prefix(front) is some(rest) and rest.strip_suffix(back) is some(gap) and gap.size <= 1
}
