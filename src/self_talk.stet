// Sets aside what the leader says of herself on the way to a woman's name, so that Una isn't the
// fool in "I'm a fool, but Una snores". It asks two things of each word: whom it's about, and
// whether it's a kindness, which reaches the woman all the same.
//
// Which words count toward a confession is another matter, and plea.stet says how that differs.
import ./tone { Clause, Word }
import ./vocabulary { is_descriptive, is_i, is_you_or_she }

type Subject = leader | woman

pub fn set_aside(preamble: [Clause]) -> List<Clause> {
  var marked = List<Clause>(), subject = Subject.woman
  for clause in preamble {
    var words = List<Word>()
    is_all_kindness = is_endearment(clause)
    for at, word in clause {
      subject = new_subject(clause, at) else subject
      describes_leader = subject is :leader and is_descriptive(word.text)
      words.push(Word {
        ..word,
        is_set_aside: describes_leader and not (is_all_kindness or is_kindness(clause, at)),
      })
    }

    marked.push(words)
  }

  marked
}

// The subject changes at an "I", a "you" or a "she", and carries on across a pause.
fn new_subject(clause: Clause, at: Int) -> Subject? {
  if is_i(clause[at].text) or is_inverted(clause) { return :leader }
  if is_you_or_she(clause[at].text) { :woman } else { none }
}

// "Fool that I am" and "bonnie I may be" put the "I" late, and are about it from their first word.
fn is_inverted(clause: Clause) -> Bool {
  clause.last()?.text is some("am" | "was" | "be" | "been")
    and clause.last_items(3).any(word => is_i(word.text))
}

// An apology or thanks is one, and so is praise just before a "you", as in "I love you".
fn is_kindness(clause: Clause, at: Int) -> Bool {
  vocabulary.is_courtesy(clause[at].text)
    or (clause[at + 1..].first_items(3).any(word => is_you_or_she(word.text))
      and tone.is_praise(clause, at))
}

// Praise that stands alone is all kindness, as "my darling" is and "and bonnie" isn't.
fn is_endearment(clause: Clause) -> Bool {
  not clause.any(word => is_i(word.text) or vocabulary.is_link(word.text))
    and tone.of([clause]) is :kind
}
