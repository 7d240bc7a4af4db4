// Works out what the table makes of a line in the player's own words.
import ./deeds { Deed }
import ./song { Gossip, teases_each_once }
import ./village { Person, leader }
import ./vocabulary
import ./wording

pub data Heard { teases: List<Gossip> = [], praised: List<Person> = [], is_cruel: Bool = false }

type Tone = cruel(Text) | tale(Deed, Text) | kind

pub fn hear(line: Str) -> Heard {
  // Only neighbors are teased or praised, and none is both, or is teased twice.
  claim teases_each_once(result.teases) and not result.praised.has(leader)
  claim every gossip in result.teases {
    gossip.about != leader and not result.praised.has(gossip.about)
  }

  words = wording.words(line)
  var heard = Heard {}
  found = clauses(words)
  for at, (about, clause) in found {
    invariant every gossip in heard.teases {
      any done in 0..at { found[done].0 == gossip.about }
    }

    invariant every person in heard.praised {
      any done in 0..at { found[done].0 == person }
    }

    // In "Morag and Una rode the goat", Morag's part says nothing, so the whole line counts.
    match tone(clause) else tone(words) {
      some(:kind) => heard.praised.push(about)
      some(:tale(deed, word)) => heard.teases.push(Gossip { about, deed, word })
      some(:cruel(word)) => {
        heard.teases.push(Gossip { about, deed: none, word })
        heard.is_cruel = true
      }
      none => heard.teases.push(Gossip { about, deed: none, word: last_big_word(words) })
    }
  }

  heard
}

pub type Plea = confession | denial

// Hears a line as the answer to a tease. Returns none if it says neither yes nor no.
pub fn plea(line: Str) -> Plea? {
  words = wording.words(line)
  first = try words.find_where(word => vocabulary.is_yes(word) or vocabulary.is_no(word))
  is_no = vocabulary.is_no(words[first])
  noes = words[first..].first_items(3).count(word => vocabulary.is_no(word))

  // "I did not" is a denial, and "I can't deny it" is a confession.
  if words[first] == "did" and noes > 0 { return :denial }
  if is_no and words[first + 1..].first_items(1).has("deny") { return :confession }
  if is_no { :denial } else { :confession }
}

// Returns the neighbors whom a line names, in order.
pub fn named(line: Str) -> List<Person> { clauses(wording.words(line)).map(((about, _)) => about) }

fn neighbor_called(word: Str) -> Person? {
  claim result != leader

  person = try Person.from_name(word)
  if person == leader { none } else { person }
}

spec fn names_each_once(parts: [(Person, List<Text>)]) -> Bool {
  every later in 0..parts.size {
    parts[later].0 != leader and every earlier in 0..later { parts[earlier].0 != parts[later].0 }
  }
}

// Gives each neighbor the words from her name to the next new name. The first also gets those that
// come before hers.
fn clauses(words: [Text]) -> List<(Person, List<Text>)> {
  claim names_each_once(result)

  var found = List<(Person, List<Text>)>(), subject: Person? = none, clause = List<Text>()
  for word in words {
    invariant if subject is some(about) {
      about != leader and every part in found { part.0 != about }
    }

    if neighbor_called(word) is some(next)
        and next != subject
        and not found.any(((about, _)) => about == next) {
      if subject is some(about) { found.push((about, replace(edit clause, []))) }
      subject = next
    }

    clause.push(word)
  }

  if subject is some(about) { found.push((about, clause)) }
  found
}

fn tone(words: [Text]) -> Tone? {
  meant = without_negated(words)
  if meant.first_where(word => vocabulary.is_cruel(word)) is some(word) { return :cruel(word) }
  if meant.any(word => vocabulary.is_high_praise(word)) or declares_love(words) { return :kind }
  if likeliest_deed(words) is some((deed, word)) { return :tale(deed, word) }
  if meant.any(word => vocabulary.is_kind(word)) { return :kind }
  none
}

// Drops the two words after a "no" or a "not", so that "no fool" isn't cruel, nor "not so fair"
// kind.
fn without_negated(words: [Text]) -> List<Text> {
  var meant = List<Text>()
  for at, word in words {
    before = words[..at].last_items(2)
    if not before.any(other => other == "no" or other == "not" or other.ends_with("n't")) {
      meant.push(word)
    }
  }

  meant
}

fn declares_love(words: [Text]) -> Bool {
  for at, word in words {
    if word == "love" and words[..at].last_items(2).any(other => other == "i" or other == "we") {
      return true
    }
  }

  false
}

// Returns the deed with the most cues, or the earliest of those, and the last of its cues, which
// is the likeliest to be a noun.
fn likeliest_deed(words: [Text]) -> (Deed, Text)? {
  var best: (Deed, Text)? = none, most = 0
  for deed, last in last_cues(words) {
    cues = words.count(word => vocabulary.is_cue(word, deed))
    if cues > most {
      best = (deed, last)
      most = cues
    }
  }

  best
}

fn last_cues(words: [Text]) -> Map<Deed, Text> {
  var cues = Map<Deed, Text>()
  for word in words {
    for deed in Deed.all {
      if vocabulary.is_cue(word, deed) { cues[deed] = word }
    }
  }

  cues
}

fn last_big_word(words: [Text]) -> Text? {
  words.last_where(word => not vocabulary.is_small(word) and Person.from_name(word) is none)
}
