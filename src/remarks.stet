// Works out which words of a line are about which woman.
import ./village { Person }
import ./vocabulary
import ./wording { Phrase }

// Something that's said of one woman, or of several together.
pub data Remark {
  about: List<Person> = [],
  // What leads up to the phrase with the first name, as in "You hag, Una".
  preamble: List<Phrase> = [],
  phrases: List<Phrase> = [],
}

// Splits a line into remarks. A line that names nobody is one remark, about nobody.
pub fn split(line: Str) -> List<Remark> {
  var remarks = List<Remark>()
  for remark in take gathered(wording.sentences(line).map(sentence => sentence.flat_map(parts))) {
    if remarks.last() is some(last) and last.about.is_empty() {
      remarks[remarks.size - 1] = Remark { ..remark, preamble: last.phrases }
    } else if remarks.is_empty() or says_something(remark.phrases) {
      remarks.push(remark)
    } else {
      remarks[remarks.size - 1].add(remark)
    }
  }

  remarks
}

fn Remark.add(edit self, other: Remark) {
  for person in other.about { @about.push_unique(person) }
  @phrases.extend(other.phrases)
}

// In "Morag snores, and Una too", Una's words say nothing, and so she shares the last remark.
pub fn says_something(phrases: [Phrase]) -> Bool {
  phrases.any(phrase => phrase.any(word => is_telling(word) or vocabulary.is_not(word)))
}

// Whether a word can be what the table hears of a woman. Even a small one may, such as "lad's".
pub fn is_telling(word: Str) -> Bool { is_big(word) or vocabulary.sets_tone(word) }

// Whether a word says something, and could be thrown back as a question.
pub fn is_big(word: Str) -> Bool { not vocabulary.is_small(word) and not is_name(word) }

fn is_name(word: Str) -> Bool { Person.from_name(word) is not none }

// Cuts a phrase before each "and" or "but", and wherever else it must to keep two names apart.
fn parts(phrase: Phrase) -> List<Phrase> {
  var found = List<Phrase>(), part = List<Text>(), has_name = false
  for word in phrase {
    if word == "and" or vocabulary.is_but(word) or (has_name and is_name(word)) {
      found.push(replace(edit part, []))
      has_name = false
    }

    if is_name(word) { has_name = true }
    part.push(word)
  }

  found.push(part)
  found
}

// A name starts a remark, unless the last is still to say something, as in "Morag and Una snore".
// Phrases that lead up to a name are gathered as a remark about nobody.
fn gathered(sentences: [List<Phrase>]) -> List<Remark> {
  var remarks: List<Remark> = [Remark {}], is_complete = true
  for sentence in sentences {
    if turns_from(remarks[remarks.size - 1].about, sentence) {
      remarks.push(Remark {})
      is_complete = true
    }

    for phrase in sentence {
      about = names_in(phrase)
      if phrase.any(word => vocabulary.is_but(word)) { is_complete = true }
      if is_complete and not about.is_empty() {
        remarks.push(Remark {})
        is_complete = false
      }

      remarks[remarks.size - 1].add(Remark { about, phrases: [phrase] })
      if not is_complete { is_complete = completes_remark(phrase) }
    }
  }

  remarks
}

fn names_in(phrase: Phrase) -> List<Person> { phrase.filter_map(word => Person.from_name(word)) }

// Whether a sentence says something of another woman than one of these.
fn turns_from(earlier: [Person], sentence: [Phrase]) -> Bool {
  sentence.flat_map(names_in).any(named => earlier.any(person => person != named))
    and says_something(sentence)
}

// "Bonnie Morag" and "Morag hums" do, but "last night Morag" doesn't.
fn completes_remark(phrase: Phrase) -> Bool {
  name_at = phrase.find_where(word => is_name(word)) else 0
  phrase[name_at..].any(word => is_big(word) or word == "too")
    or phrase.any(word => vocabulary.sets_tone(word))
}
