import ./listen { Heard }
import ./plea { Plea }
import ./song { Gossip }
import ./vocabulary { every_key_word, yes_idioms }

fn shortenings(word: Str) -> List<Text> {
  var spellings = List<Text>()
  for at in 1..word.size - 1 { spellings.push("{word[..at]}'{word[at + 1..]}") }
  if word.ends_with("ing") {
    spellings.append((spellings + ["{word}"]).map(short => "{short.trim_suffix("g")}'"))
  }

  spellings.filter(short => not short.contains("''") and not short.ends_with("i'"))
}

// The word that's thrown back is left out, since "dr'nk" may come back as "drunk".
fn meaning(line: Str) -> (Heard, Plea?) {
  heard = listen.hear(line)
  teases = heard.teases.map(gossip => Gossip { ..gossip, word: none })
  (Heard { ..heard, teases }, plea.hear(line))
}

// An apostrophe in these stands for no letter.
const everyday = "sea's sun's sin's pea's burn's coo's boa's lair's fiddle's bea's stan's"

test "an apostrophe for an inner letter, or for the g of -ing, never changes what a key word means" {
  line = each("*, Una", "I * you, Una, my lass", "Morag hums, Una *", "Una is not *", "Una '*'")
  for word in every_key_word() {
    for short in shortenings(word) {
      // "Ha's" could be "hats" or "hags", and can't mean both.
      if everyday.words().has(short) or short is "ha's" | "ha'ing" | "ha'in'" { continue }
      expect (short, meaning(line.replace("*", short))) == (short, meaning(line.replace("*", word)))
    }
  }
}

expect meaning("Una ha's") == meaning("Una hats")
expect spelled_out("dr'nk") == "drunk"
expect spelled_out("dance'd") == "dance'd"

// If this fails, two key words shorten alike, and one of them has to go into likelier_words.
expect by_spelling(shortenable_words().reversed()) == full_spellings

test "nor does it in a turn of speech that means yes" {
  (first, second) = each(yes_idioms)
  for short in shortenings(first) { expect plea.hear("I {short} {second}") == :confession }
  for short in shortenings(second) { expect plea.hear("I {first} {short}") == :confession }
}

test "nor does it in capitals, as a curly apostrophe, or with a hyphen anywhere beside it" {
  word = each("generous", "serenading", "kissed", "stinking", "darling", "never")
  for short in shortenings(word) {
    var spellings: List<Text> = [short.upper_ascii(), short.replace("'", "’"), "a-{short}-O"]
    for at in 1..short.size { spellings.push("{short[..at]}-{short[at..]}") }
    for spelling in spellings {
      expect (spelling, meaning("{spelling}, Una")) == (spelling, meaning("{word}, Una"))
    }
  }
}

test "an everyday contraction isn't taken for a key word, and nor is a word with no apostrophe" {
  others = "who're who's we'll we're he'd she'd it's let's o'er e'er e'en ta'en kissin genrous"
  for word in "{everyday} {others}".words() {
    expect (word, meaning("{word}, Una")) == (word, meaning("Hush, Una"))
  }
}
