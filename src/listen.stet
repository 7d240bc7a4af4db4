// Works out what the table makes of a line in the player's own words.
import ./deeds { Deed }
import ./remarks { Remark }
import ./song { Gossip, Question, teases_each_once }
import ./village { Person, leader, neighbor_called }
import ./vocabulary
import ./wording { Phrase }

pub data Heard { teases: List<Gossip> = [], praised: List<Person> = [], question: Question? = none }

type Tone = cruel(Text) | tale(Deed, Text) | kind

pub fn hear(line: Str) -> Heard {
  // Only neighbors are teased or praised, and none is both, or is teased twice.
  claim teases_each_once(result.teases) and not result.praised.has(leader)
  claim every gossip in result.teases {
    gossip.about != leader and not result.praised.has(gossip.about)
  }

  // A question asks one neighbor about another, names no third, and teases and praises nobody.
  claim if result.question is some(question) {
    named(line) == [question.asked, question.about]
      and question.asked != question.about
      and question.asked != leader
      and question.about != leader
      and line.ends_with("?")
      and result.teases.is_empty()
      and result.praised.is_empty()
  }

  // In any other line, nobody who is named is passed over, and nobody else is drawn in.
  claim if result.question is none {
    every person: Person {
      named(line).has(person)
        == (result.praised.has(person) or any gossip in result.teases { gossip.about == person })
    }
  }

  var heard = Heard {}
  said = remarks.split(line)
  people = named(line)
  for at, about in people {
    invariant every gossip in heard.teases {
      any done in 0..at { people[done] == gossip.about }
    }

    invariant every person in heard.praised {
      any done in 0..at { people[done] == person }
    }

    invariant every done in 0..at {
      heard.praised.has(people[done]) or any gossip in heard.teases { gossip.about == people[done] }
    }

    phrases = said_of(about, said)
    match tone(phrases) {
      some(:kind) => heard.praised.push(about)
      some(:tale(deed, word)) => heard.teases.push(Gossip { about, deed, word })
      some(:cruel(word)) => heard.teases.push(Gossip { about, deed: none, word, is_cruel: true })
      none => heard.teases.push(Gossip { about, deed: none, word: word_to_echo(phrases) })
    }
  }

  if people is [asked, about] and is_put_to(asked, line) and heard.is_banter() {
    return Heard { question: Question { asked, about } }
  }

  heard
}

// Whether the line begins with her name and a comma, and ends with a question mark.
fn is_put_to(person: Person, line: Str) -> Bool {
  line.ends_with("?") and line.cut(',') is (front, some(_)) and wording.is_just_name(front, person)
}

fn Heard.is_banter(self) -> Bool {
  @praised.is_empty() and @teases.all(gossip => gossip.deed is none and not gossip.is_cruel)
}

// Returns the neighbors whom a line names, in order.
pub fn named(line: Str) -> List<Person> {
  claim every later in 0..result.size {
    result[later] != leader and every earlier in 0..later { result[earlier] != result[later] }
  }

  var people = List<Person>()
  for phrase in wording.phrases(line) {
    for word in phrase {
      if neighbor_called(word) is some(person) and not people.has(person) { people.push(person) }
    }
  }

  people
}

// Whether the line has a key word of this deed anywhere, however it's heard.
pub fn touches_on(line: Str, deed: Deed) -> Bool {
  wording.phrases(line).any(phrase => phrase.any(word => vocabulary.is_cue(word, deed)))
}

fn said_of(person: Person, said: [Remark]) -> List<Phrase> {
  hers = said.filter(remark => remark.about.has(person))
  own = hers.flat_map(remark => remark.phrases)
  if hers.all(remark => remark.preamble.is_empty()) { return own }

  // The words before her name are hers too. But the fool isn't in "I'm a fool, but Una snores", and
  // in "Goat? Una snores" the goat is an old tale.
  (has_words, has_tone) = (remarks.says_something(own), tone(own) is not none)
  hers.flat_map(remark => {
    preamble = if has_words { without_self_talk(remark.preamble) } else { remark.preamble }
    preamble.filter(phrase => not (has_tone and tone([phrase]) is some(:tale(_, _))))
      + remark.phrases
  })
}

// Blanks out what the leader says of herself, from an "I" as far as a "you" or a "she". A blank
// keeps the word's place, so that a "not" reaches no further than it did.
fn without_self_talk(phrases: [Phrase]) -> List<Phrase> {
  var kept = List<Phrase>(), is_own = false
  for phrase in phrases {
    var words = copy phrase
    (is_kept, is_all_own) = (is_endearment(phrase), ends_in_i_am(phrase))
    for at, word in phrase {
      if vocabulary.is_you_or_she(word) { is_own = false }
      if vocabulary.is_i(word) or is_all_own { is_own = true }
      if is_own and vocabulary.is_descriptive(word) and not (is_kept or reaches_out(phrase, at)) {
        words[at] = ""
      }
    }

    kept.push(words)
  }

  kept
}

// As "fool that I am" and "bonnie I may be" do.
fn ends_in_i_am(phrase: Phrase) -> Bool {
  phrase.last() is some("am" | "was" | "be" | "been")
    and phrase.last_items(3).any(word => vocabulary.is_i(word))
}

// Whether it's a kind phrase that stands alone, as "my darling" does and "and bonnie" doesn't.
fn is_endearment(phrase: Phrase) -> Bool {
  not phrase.any(word => vocabulary.is_i(word) or word == "and" or vocabulary.is_but(word))
    and tone([phrase]) is some(:kind)
}

// Whether the word is an apology or thanks, or a kind one just before a "you", as in "I love you".
fn reaches_out(phrase: Phrase, at: Int) -> Bool {
  vocabulary.is_courtesy(phrase[at])
    or (phrase[at + 1..].first_items(3).any(word => vocabulary.is_you_or_she(word))
      and is_kindly_meant(phrase, at))
}

fn tone(phrases: [Phrase]) -> Tone? {
  meant = phrases.flat_map(without_negated)
  if meant.first_where(word => vocabulary.is_cruel(word)) is some(word) { return :cruel(word) }
  if phrases.any(has_kind_word) { return :kind }
  if likeliest_deed(phrases.join([])) is some((deed, word)) { return :tale(deed, word) }
  none
}

// A "not" undoes the two words after it, so that "no fool" isn't cruel, nor "not so fair" kind.
fn is_negated(phrase: Phrase, at: Int) -> Bool {
  phrase[..at].last_items(2).any(word => vocabulary.is_not(word))
}

fn without_negated(phrase: Phrase) -> List<Text> {
  var meant = List<Text>()
  for at, word in phrase {
    if not is_negated(phrase, at) { meant.push(word) }
  }

  meant
}

fn has_kind_word(phrase: Phrase) -> Bool {
  for at in 0..phrase.size {
    if is_kindly_meant(phrase, at) { return true }
  }

  false
}

fn is_kindly_meant(phrase: Phrase, at: Int) -> Bool {
  (vocabulary.is_kind(phrase[at]) or declares_love(phrase, at))
    and not is_negated(phrase, at)
    and not is_in_tale(phrase, at)
}

fn declares_love(phrase: Phrase, at: Int) -> Bool {
  phrase[at] == "love" and phrase[..at].last_items(2).any(word => word == "i" or word == "we")
}

// They have no spaces, so that one still matches when a hyphen has split a word ("Sun-day best").
const tale_wordings: List<Text> =
  Deed.all.flat_map(deed => deed.versions().map(version => version.lower_ascii().replace(" ", "")))

// Whether the word is inside the game's own wording of a tale, as in "poached the laird's best
// fish".
fn is_in_tale(phrase: Phrase, at: Int) -> Bool {
  tale_wordings.any(tale => {
    tale.cut_text(phrase[at]) is (front, some(back))
      and phrase[..at].last_items(front.size).join("").ends_with(front)
      and phrase[at + 1..].first_items(back.size).join("").starts_with(back)
  })
}

// Returns the deed with the most cues, or the earliest of those, and the last of its cues, which
// is the likeliest to be a noun.
fn likeliest_deed(words: [Text]) -> (Deed, Text)? {
  var best: (Deed, Text)? = none, most = 0
  for deed, last in last_cues(words) {
    cues = words.count(word => vocabulary.is_cue(word, deed))
    if cues > most {
      best = (deed, last)
      most = cues
    }
  }

  best
}

fn last_cues(words: [Text]) -> Map<Deed, Text> {
  var cues = Map<Deed, Text>()
  for word in words {
    for deed in Deed.all {
      if vocabulary.is_cue(word, deed) { cues[deed] = word }
    }
  }

  cues
}

fn word_to_echo(phrases: [Phrase]) -> Text? {
  phrases.join([]).last_where(word => vocabulary.can_be_echoed(word))
}
