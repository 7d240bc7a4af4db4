// Works out which words of a line are about which woman. Here Mairi is a woman like any other.
import ./village { Person }
import ./vocabulary { is_name }
import ./wording { Phrase }

// Something that's said of one woman, or of several together.
pub data Remark {
  about: List<Person> = [],
  preamble: List<Phrase> = [],  // what leads up to the first name, as in "You hag, Una"
  phrases: List<Phrase> = [],   // from the one with the first name on
}

// A line that names nobody has no remarks.
pub fn split(line: Str) -> List<Remark> {
  var remarks = List<Remark>(), current = Remark {}
  for phrases in wording.sentences(line) {
    sentence = phrases.flat_map(parts)
    if current.ends_before_sentence(sentence) {
      keep(replace(edit current, Remark {}), edit remarks)
    }

    for part in take sentence {
      if current.ends_before_part(part) { keep(replace(edit current, Remark {}), edit remarks) }
      current.add(part)
    }
  }

  if not current.about.is_empty() { keep(current, edit remarks) }
  remarks
}

// Cuts a phrase before each "and" or "but", and wherever else it must for no part to have two
// names.
fn parts(phrase: Phrase) -> List<Phrase> {
  var found = List<Phrase>(), part = List<Text>(), has_name = false
  for word in phrase {
    if vocabulary.is_link(word) or (has_name and is_name(word)) {
      found.push(replace(edit part, []))
      has_name = false
    }

    if is_name(word) { has_name = true }
    part.push(word)
  }

  found.push(part)
  found
}

fn woman_in(part: Phrase) -> Person? { Person.from_name(try part.first_where(is_name)) }

fn Remark.add(edit self, take part: Phrase) {
  if woman_in(part) is some(person) { @about.push_unique(person) }
  if @about.is_empty() { @preamble.push(part) } else { @phrases.push(part) }
}

// A sentence starts afresh if it says something and names a woman, unless she's the only one whom
// this remark is about. So after "Morag and Una snore.", even "You hag, Una" leaves Morag out.
fn Remark.ends_before_sentence(self, sentence: [Phrase]) -> Bool {
  not @about.is_empty()
    and sentence.filter_map(woman_in).any(named => @about != [named])
    and says_something(sentence)
}

// A name starts afresh once something has been said of the last woman, or a "but" has come since
// her name. Until then it joins hers, as in "Morag and Una snore".
fn Remark.ends_before_part(self, part: Phrase) -> Bool {
  if woman_in(part) is none { return false }
  last_named = @phrases.find_last_where(earlier => earlier.any(is_name)) else return false
  @phrases[last_named..].any(completes_remark)
    or @phrases[last_named + 1..].any(starts_with_but)
    or starts_with_but(part)
}

// "Bonnie Morag" and "Morag hums" do, but "last night Morag" doesn't.
fn completes_remark(part: Phrase) -> Bool {
  name_at = part.find_where(is_name) else 0
  part[name_at..].any(word => vocabulary.can_be_echoed(word) or word == "too")
    or part.any(vocabulary.sets_tone)
}

fn starts_with_but(part: Phrase) -> Bool { part.first() is some(word) and vocabulary.is_but(word) }

// Adds a finished remark. Women with no words of their own share the remark before, as Una does in
// "Morag snores, and Una too".
fn keep(take remark: Remark, edit remarks: List<Remark>) {
  if remarks.is_empty() or says_something(remark.preamble) or says_something(remark.phrases) {
    remarks.push(remark)
  } else {
    for person in remark.about { remarks[remarks.size - 1].about.push_unique(person) }
  }
}

// Whether these are more than names and small words. A "not" is enough, as in "not Morag".
pub fn says_something(phrases: [Phrase]) -> Bool {
  phrases.any(
    phrase => phrase.any(word => vocabulary.is_descriptive(word) or vocabulary.is_not(word))
  )
}
