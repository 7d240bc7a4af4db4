// Works out what the table makes of a line in the player's own words. wording.stet finds the words,
// remarks.stet says whom they're about, and tone.stet says what they amount to.
import ./deeds { Deed }
import ./remarks { Remark }
import ./self_talk
import ./song { Gossip, Question, teases_each_once }
import ./tone { Clause, Tone }
import ./village { Person, leader, neighbor_called }
import ./vocabulary
import ./wording { Phrase }

pub data Heard { teases: List<Gossip> = [], praised: List<Person> = [], question: Question? = none }

pub fn hear(line: Str) -> Heard {
  // Only neighbors are teased or praised, and none is both, or is teased twice.
  claim teases_each_once(result.teases) and not result.praised.has(leader)
  claim every gossip in result.teases {
    gossip.about != leader and not result.praised.has(gossip.about)
  }

  // A question asks one neighbor about another, names no third, and teases and praises nobody.
  claim if result.question is some(question) {
    named(line) == [question.asked, question.about]
      and question.asked != question.about
      and question.asked != leader
      and question.about != leader
      and line.ends_with("?")
      and result.teases.is_empty()
      and result.praised.is_empty()
  }

  // In any other line, nobody who is named is passed over, and nobody else is drawn in.
  claim if result.question is none {
    every person: Person {
      named(line).has(person)
        == (result.praised.has(person) or any gossip in result.teases { gossip.about == person })
    }
  }

  var heard = Heard {}
  said = remarks.split(line)
  people = named(line)
  for at, about in people {
    invariant every gossip in heard.teases {
      any done in 0..at { people[done] == gossip.about }
    }

    invariant every person in heard.praised {
      any done in 0..at { people[done] == person }
    }

    invariant every done in 0..at {
      heard.praised.has(people[done]) or any gossip in heard.teases { gossip.about == people[done] }
    }

    match tone_toward(about, said) {
      :kind => heard.praised.push(about)
      :tale(deed, word) => heard.teases.push(Gossip { about, deed, word })
      :cruel(word) => heard.teases.push(Gossip { about, deed: none, word, is_cruel: true })
      :banter(word) => heard.teases.push(Gossip { about, deed: none, word })
    }
  }

  if people is [asked, about] and is_put_to(asked, line) and heard.is_banter() {
    return Heard { question: Question { asked, about } }
  }

  heard
}

// Whether the line begins with her name and a comma, and ends with a question mark.
fn is_put_to(person: Person, line: Str) -> Bool {
  line.ends_with("?") and line.cut(',') is (front, some(_)) and wording.is_just_name(front, person)
}

fn Heard.is_banter(self) -> Bool {
  @praised.is_empty() and @teases.all(gossip => gossip.deed is none and not gossip.is_cruel)
}

// Returns the neighbors whom a line names, in order.
pub fn named(line: Str) -> List<Person> {
  claim every later in 0..result.size {
    result[later] != leader and every earlier in 0..later { result[earlier] != result[later] }
  }

  var people = List<Person>()
  for phrase in wording.phrases(line) {
    for word in phrase {
      if neighbor_called(word) is some(person) and not people.has(person) { people.push(person) }
    }
  }

  people
}

// Whether the line has a key word of this deed anywhere, however it's heard.
pub fn touches_on(line: Str, deed: Deed) -> Bool {
  wording.phrases(line).any(phrase => phrase.any(word => vocabulary.is_cue(word, deed)))
}

// How much the words from her name on say of her.
type OwnWords = nothing | banter | more_than_banter

// Hears all that's said of her: the words from her name on, and her share of those before it.
fn tone_toward(person: Person, said: [Remark]) -> Tone {
  hers = said.filter(remark => remark.about.has(person))
  own = own_words(hers.flat_map(remark => remark.phrases))
  var clauses = List<Clause>()
  for remark in hers {
    clauses.append(her_share(remark.preamble.map(tone.whole), own))
    clauses.append(remark.phrases.map(tone.whole))
  }

  tone.of(clauses)
}

fn own_words(phrases: [Phrase]) -> OwnWords {
  if not remarks.says_something(phrases) { return :nothing }
  if tone.of(phrases.map(tone.whole)) is :banter(_) { :banter } else { :more_than_banter }
}

// The more that her own words say, the less of a preamble is hers.
fn her_share(preamble: List<Clause>, own: OwnWords) -> List<Clause> {
  match own {
    // "Aye, I rode a goat, Ishbel" gives her the goat.
    :nothing => preamble
    // "I'm a fool, but Una hums" doesn't give her the fool.
    :banter => self_talk.set_aside(preamble)
    // "Goat? Una snores" doesn't even give her the goat, which is an old tale thrown back.
    :more_than_banter =>
      self_talk.set_aside(preamble).filter(clause => tone.of([clause]) is not :tale(_, _))
  }
}
