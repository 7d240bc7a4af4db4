// These tests run through the whole vocabulary, and ask what the table makes of each word.
import ./listen { Heard }
import ./song { Gossip }

test "any kind word beside any word of a tale is praise, unless it's undone or beside a cruel one" {
  deed = each(Deed.all)
  for cue in cues(deed).words() {
    for kind in kind_words.words() {
      for line in ["{kind} Una, {cue}", "Una {cue} {kind}", "{kind}, Una {cue}"] {
        expect (line, listen.hear(line)) == (line, Heard { praised: [:una] })
      }

      expect listen.hear("Una {cue}, not {kind}").teases.map(tease => tease.deed) == [some(deed)]
      expect listen.hear("{kind} Una, {cue} hag").teases.map(tease => tease.is_cruel) == [true]
    }
  }
}

test deed_cued_by {
  "dances"   => some(:dance)
  "danced"   => some(:dance)
  "dancing"  => some(:dance)
  "danceing" => some(:dance)
  "kisses"   => some(:kiss)
  "rowed"    => some(:boat)
  "hat's"    => some(:hat)
  "hated"    => none
  "hates"    => none
}

test "no word is a cue for two deeds" {
  deed = each(Deed.all)
  expect forms(cues(deed)).filter(cue => not is_cue(cue, deed)) == []
}

// Tries every regular ending on every listed word, and keeps those that the table knows.
fn every_key_word() -> List<Text> {
  others = "{kind_words} {cruel_words} {yes_words} {no_words} {not_words}"
  listed = Deed.all.map(deed => "{cues(deed)}") + [others]
  var found = List<Text>()
  for stem in listed.join(" ").words() {
    endings = if stem.ends_with("e") { "e es e's ed ing" } else { "s 's es ed ing" }
    found.push(stem)
    for ending in endings.words() { found.push("{stem.trim_suffix("e")}{ending}") }
  }

  found.filter(word => is_key_word(word))
}

fn shortenings(word: Str) -> List<Text> {
  var spellings = List<Text>()
  for at in 1..word.size - 1 { spellings.push("{word[..at]}'{word[at + 1..]}") }
  if word.ends_with("ing") {
    spellings.append((spellings + ["{word}"]).map(short => "{short.trim_suffix("g")}'"))
  }

  spellings.filter(short => not short.contains("''") and not short.ends_with("i'"))
}

// The word that's thrown back is left out, since "dr'nk" may come back as "drunk".
fn meaning(line: Str) -> (Heard, listen.Plea?) {
  heard = listen.hear(line)
  teases = heard.teases.map(gossip => Gossip { ..gossip, word: none })
  (Heard { ..heard, teases }, listen.plea(line))
}

// An apostrophe in these stands for no letter.
const everyday = "sea's sun's sin's pea's burn's coo's boa's lair's fiddle's bea's stan's"

test "an apostrophe for an inner letter, or for the g of -ing, never changes what a key word means" {
  line = each("*, Una", "I * you, Una, my lass", "Morag hums, Una *", "Una is not *", "Una '*'")
  for word in every_key_word() {
    for short in shortenings(word) {
      // "Ha's" could be "hats" or "hags", and can't mean both.
      if has_word(everyday, short) or short is "ha's" | "ha'ing" | "ha'in'" { continue }
      expect (short, meaning(line.replace("*", short))) == (short, meaning(line.replace("*", word)))
    }
  }
}

expect meaning("Una ha's") == meaning("Una hats")
expect in_full("dr'nk") == "drunk"
expect in_full("dance'd") is none

// If this fails, two key words shorten alike, and one of them has to go into likelier_words.
expect by_spelling(shortenable_words().reversed()) == full_spellings

test "nor does it in a turn of speech that means yes" {
  (first, second) = each(yes_idioms)
  for short in shortenings(first) { expect listen.plea("I {short} {second}") == :confession }
  for short in shortenings(second) { expect listen.plea("I {first} {short}") == :confession }
}

test "nor does it in capitals, as a curly apostrophe, or with a hyphen anywhere beside it" {
  word = each("generous", "serenading", "kissed", "stinking", "darling", "never")
  for short in shortenings(word) {
    var spellings: List<Text> = [short.upper_ascii(), short.replace("'", "’"), "a-{short}-O"]
    for at in 1..short.size { spellings.push("{short[..at]}-{short[at..]}") }
    for spelling in spellings {
      expect (spelling, meaning("{spelling}, Una")) == (spelling, meaning("{word}, Una"))
    }
  }
}

test "an everyday contraction isn't taken for a key word, and nor is a word with no apostrophe" {
  others = "who're who's we'll we're he'd she'd it's let's o'er e'er e'en ta'en kissin genrous"
  for word in "{everyday} {others}".words() {
    expect (word, meaning("{word}, Una")) == (word, meaning("Hush, Una"))
  }
}
