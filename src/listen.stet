// Works out what the table makes of a line in the player's own words.
import ./deeds { Deed }
import ./song { Gossip, teases_each_once }
import ./village { Person, leader }
import ./vocabulary
import ./wording { Phrase }

pub data Heard { teases: List<Gossip> = [], praised: List<Person> = [], is_cruel: Bool = false }

type Tone = cruel(Text) | tale(Deed, Text) | kind

pub fn hear(line: Str) -> Heard {
  // Only neighbors are teased or praised, and none is both, or is teased twice.
  claim teases_each_once(result.teases) and not result.praised.has(leader)
  claim every gossip in result.teases {
    gossip.about != leader and not result.praised.has(gossip.about)
  }

  phrases = wording.phrases(line)
  var heard = Heard {}
  found = clauses(phrases)
  for at, (about, clause) in found {
    invariant every gossip in heard.teases {
      any done in 0..at { found[done].0 == gossip.about }
    }

    invariant every person in heard.praised {
      any done in 0..at { found[done].0 == person }
    }

    // In "Morag and Una rode the goat", Morag's part says nothing, so the whole line counts.
    match tone(clause) else tone(phrases) {
      some(:kind) => heard.praised.push(about)
      some(:tale(deed, word)) => heard.teases.push(Gossip { about, deed, word })
      some(:cruel(word)) => {
        heard.teases.push(Gossip { about, deed: none, word })
        heard.is_cruel = true
      }
      none => heard.teases.push(Gossip { about, deed: none, word: last_big_word(phrases.join([])) })
    }
  }

  heard
}

pub type Plea = confession | denial

// Hears a line as the answer to a tease. Returns none if it says neither yes nor no.
pub fn plea(line: Str) -> Plea? {
  words = wording.words(line)
  first = try words.find_where(word => vocabulary.is_yes(word) or vocabulary.is_no(word))
  is_no = vocabulary.is_no(words[first])
  noes = words[first..].first_items(3).count(word => vocabulary.is_no(word))

  // "I did not" is a denial, and "I can't deny it" is a confession.
  if words[first] == "did" and noes > 0 { return :denial }
  if is_no and words[first + 1..].first_items(1).has("deny") { return :confession }
  if is_no { :denial } else { :confession }
}

// Returns the neighbors whom a line names, in order.
pub fn named(line: Str) -> List<Person> {
  clauses(wording.phrases(line)).map(((about, _)) => about)
}

fn neighbor_called(word: Str) -> Person? {
  claim result != leader

  person = try Person.from_name(word)
  if person == leader { none } else { person }
}

spec fn names_each_once(parts: [(Person, List<Phrase>)]) -> Bool {
  every later in 0..parts.size {
    parts[later].0 != leader and every earlier in 0..later { parts[earlier].0 != parts[later].0 }
  }
}

// Gives each neighbor the words from her name to the next new name. The first also gets those that
// come before hers.
fn clauses(phrases: [Phrase]) -> List<(Person, List<Phrase>)> {
  claim names_each_once(result)

  var found = List<(Person, List<Phrase>)>(), subject: Person? = none, clause = List<Phrase>()
  for phrase in phrases {
    invariant if subject is some(about) {
      about != leader and every part in found { part.0 != about }
    }

    clause.push([])
    for word in phrase {
      invariant if subject is some(about) {
        about != leader and every part in found { part.0 != about }
      }

      if neighbor_called(word) is some(next)
          and next != subject
          and not found.any(((about, _)) => about == next) {
        if subject is some(about) { found.push((about, replace(edit clause, [[]]))) }
        subject = next
      }

      clause[clause.size - 1].push(word)
    }
  }

  if subject is some(about) { found.push((about, clause)) }
  found
}

fn tone(phrases: [Phrase]) -> Tone? {
  meant = phrases.flat_map(without_negated)
  if meant.first_where(word => vocabulary.is_cruel(word)) is some(word) { return :cruel(word) }
  if meant.any(word => vocabulary.is_high_praise(word)) or phrases.any(declares_love) {
    return :kind
  }

  if likeliest_deed(phrases.join([])) is some((deed, word)) { return :tale(deed, word) }
  if meant.any(word => vocabulary.is_kind(word)) { return :kind }
  none
}

// A "not" undoes the two words after it, so that "no fool" isn't cruel, nor "not so fair" kind.
fn is_negated(phrase: Phrase, at: Int) -> Bool {
  phrase[..at].last_items(2).any(word => vocabulary.is_not(word))
}

fn without_negated(phrase: Phrase) -> List<Text> {
  var meant = List<Text>()
  for at, word in phrase {
    if not is_negated(phrase, at) { meant.push(word) }
  }

  meant
}

fn declares_love(phrase: Phrase) -> Bool {
  for at, word in phrase {
    if word == "love"
        and phrase[..at].last_items(2).any(other => other == "i" or other == "we")
        and not is_negated(phrase, at) {
      return true
    }
  }

  false
}

// Returns the deed with the most cues, or the earliest of those, and the last of its cues, which
// is the likeliest to be a noun.
fn likeliest_deed(words: [Text]) -> (Deed, Text)? {
  var best: (Deed, Text)? = none, most = 0
  for deed, last in last_cues(words) {
    cues = words.count(word => vocabulary.is_cue(word, deed))
    if cues > most {
      best = (deed, last)
      most = cues
    }
  }

  best
}

fn last_cues(words: [Text]) -> Map<Deed, Text> {
  var cues = Map<Deed, Text>()
  for word in words {
    for deed in Deed.all {
      if vocabulary.is_cue(word, deed) { cues[deed] = word }
    }
  }

  cues
}

fn last_big_word(words: [Text]) -> Text? {
  words.last_where(word => not vocabulary.is_small(word) and Person.from_name(word) is none)
}
