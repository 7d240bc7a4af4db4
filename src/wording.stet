// Finds the words that the table hears in a line, however the player has spelled them to fit the
// beat.
import unicode
import ./apostrophes { names_spelled_by }
import ./beats
import ./village { Person }
import ./vocabulary

// The words between two pauses. They're in lower case, and each name and key word has its plain
// spelling.
pub type Phrase = List<Text>

const pauses = ",.;:!?()–—…"

pub fn phrases(line: Str) -> List<Phrase> {
  dashed = line.replace("--", "—").replace(" - ", "—")
  unicode.split_where(dashed, c => pauses.chars.any(pause => pause == c)).map(words)
}

pub fn sentences(line: Str) -> List<List<Phrase>> {
  unicode.split_where(line, c => c is '.' | '!' | '?').map(phrases)
}

// Returns the phrases that don't run up to a "?".
pub fn statements(line: Str) -> List<Phrase> {
  var found = List<Phrase>()
  for stretch in line.split('?') {
    _ = found.pop()  // It ended at the "?" before this stretch.
    found.append(phrases(stretch))
  }

  found
}

// Whether this is the woman's name and no more, as "Mo-rag" is and "Morag's" isn't.
pub fn is_just_name(text: Str, person: Person) -> Bool {
  letters = beats.without_accents(beats.words(text).join("")).replace("'", "")
  letters.size <= person.name.size and phrases(text) is [[word]] and word == person.name
}

fn words(line: Str) -> Phrase {
  unicode
    .split_where(line, c => not (beats.is_in_word(c) or beats.is_hyphen(c)))
    .flat_map(word => unhyphenated(apostrophes.spelled_out(word)))
}

fn unhyphenated(word: Str) -> List<Text> {
  pieces = beats.words(word)
  if pieces.size > 1 and is_one_word(pieces) { return with_plain_names(pieces.join("")) }
  pieces.flat_map(with_plain_names)
}

// "Mo-rag", "whis-ky" and "is-n't" are words that the table knows, but "goat-rider" is two.
fn is_one_word(pieces: [Text]) -> Bool {
  (whole, names) = (pieces.join(""), pieces.flat_map(names_spelled_by))
  names_spelled_by(whole).size > names.size
    or (names.is_empty() and (vocabulary.is_key_word(whole) or vocabulary.is_not(whole)))
}

fn with_plain_names(word: Text) -> List<Text> {
  names = names_spelled_by(word)
  if names.is_empty() { [word] } else { names }
}
