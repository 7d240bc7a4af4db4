// Counts the beats in a line of English, at one beat to a syllable. It goes by spelling, so a
// singer can overrule it: a hyphen splits a beat ("fi-re"), and an apostrophe drops one ("ev'ry").
// What a word with an apostrophe means is for apostrophes.stet to say.
import unicode

// Returns the number of beats in a line.
pub fn count(line: Str) -> Int { words(line).sum(word => in_word(word)) }

// Shows how a line was counted, as in "over(2) the(1) sea(1)".
pub fn breakdown(line: Str) -> Text { words(line).map(word => "{word}({in_word(word)})").join(" ") }

// Splits a line into lower-case words, which keep their accents and inner apostrophes. A character
// that can't be seen, such as a soft hyphen, is dropped.
pub fn words(line: Str) -> List<Text> {
  visible = unicode.split_where(line, unicode.is_default_ignorable).join("")
  lowered = unicode.nfc(unicode.lower(visible)).replace("’", "'")
  unicode
    .split_where(lowered, c => not is_in_word(c))
    .map(word => unicode.split_prefix_where(word, c => not unicode.is_letter(c)).1)
    .map(word => "{word.trim_chars("'")}")
    .filter(word => not word.is_empty())
}

pub fn is_in_word(c: Char) -> Bool {
  unicode.is_letter(c) or is_apostrophe(c) or is_accent(c) or unicode.is_default_ignorable(c)
}

pub fn is_apostrophe(c: Char) -> Bool { c is '\'' | '’' }

pub fn is_hyphen(c: Char) -> Bool { c is '-' | '\u{2010}' | '\u{2011}' }

fn is_accent(c: Char) -> Bool { unicode.category(c) is :nonspacing_mark }

// Whether a line can be counted, which takes the English alphabet, with or without accents.
pub fn is_countable(line: Str) -> Bool {
  line.char_list().all(c => unicode.is_letter(c) or is_silent(c))
    and words(line).all(word => without_accents(word).is_ascii())
}

// Unicode counts these as punctuation, but each stands for a word.
const spoken_punctuation = "&%@#§¶‰"

fn is_silent(c: Char) -> Bool {
  kind = unicode.category(c)
  if kind.label.starts_with("P") { return not spoken_punctuation.contains(unicode.nfkc("{c}")) }
  c == '\t' or kind is :space_separator or is_accent(c) or unicode.is_default_ignorable(c)
}

// An accent on an "e" says that it's sounded, as in "belovèd", so that one becomes an "E".
pub fn without_accents(word: Str) -> Text {
  var plain = ""
  for c in unicode.nfd(word.replace("è", "E").replace("é", "E").replace("ë", "E")).chars {
    if unicode.is_letter(c) or c == '\'' { plain.push_char(c) }
  }

  plain
}

fn in_word(word: Str) -> Int {
  // A diaeresis parts two vowels, as an "h" would.
  plain = without_accents(word.replace("oë", "ohë"))

  // A word can have several contractions, as "shouldn't've" does.
  var base = plain[..], added = 0
  while base.cut_last('\'') is (stem, some(suffix))
      and in_contraction(stem, suffix) is some(beats) {
    base = if suffix == "t" { stem.trim_suffix("n") } else { stem }
    added += beats
  }

  in_letters(base.replace("'", "")) + added
}

// Returns the beats that a suffix adds, or none if its apostrophe only marks dropped letters, as in
// "o'er".
fn in_contraction(stem: Str, suffix: Str) -> Int? {
  adds_beat = match suffix {
    "s" => ends_with_any(stem, "s x z ch sh se ce ge ze")
    "t" => ends_with_any(stem, "dn sn tn ven")
    "ll" | "ve" => ends_with_any(stem, "t d s")
    "d" => ends_with_any(stem, "t cr dr tr")
    "re" | "m" => false
    else => return none
  }

  if adds_beat { 1 } else { 0 }
}

// Words that the spelling rules get wrong, listed by their beats.
const irregular: Map<Text, Int> = by_beats([
  "aches aisle aisles fierce isle isles pier pierce pierced piers priest priests tier tiers",
  """
    acne ancient argue argued argues bein business carriage chaos create crooked cruel doin dryer
    duel evenin evening evenings every eyeing fluid flyer fuel goin gravestone gruel hedgerow jagged
    limestone marriage maybe milestone naive naked ninety poem poems poet poets ragged react rugged
    ruin ruined ruins safety science soldier soldiers truer wednesday wicked wretched
    """,
  """
    anyone area arguin arguing beloved created echoin element elements envious everyday everyone
    everything everywhere evryone forever hebrides hideous hyena idea ideas museum obvious poetry
    previous recipe rescuin simile theatre video wherever whoever
    """,
  "everybody",
])

fn by_beats(rows: [Str]) -> Map<Text, Int> {
  var beats = Map<Text, Int>()
  for index, row in rows {
    for word in row.words() { beats[word] = index + 1 }
  }

  beats
}

// Words whose "e" stays silent at the front of a longer word, as in "homeward".
const silent_fronts: List<Str> = """
  bake bare base bride cake care cheese else eye face fire fore game gate goose grape grave hedge
  home horse house ice lace lake life like lone love luke mouse name nine note pine pipe police rose
  safe sales shore side smoke some space stone there tide time trades whale where white whole wide
  wine wise
  """.words()
  .list()

fn in_letters(word: Str) -> Int {
  if not irregular.has(word) and split_compound(word) is some((front, back)) {
    return in_simple(front) + in_simple(back)
  }

  in_simple(word)
}

// Splits a word after a silent "e" in its middle.
fn split_compound(word: Str) -> (Str, Str)? {
  for front in silent_fronts {
    if word.strip_prefix(front) is some(back)
        and back.size >= 3
        and not is_vowel(back, 0)
        and vowel_groups(back) > 0
        and not back.starts_with("st")
        and not back.starts_with("r") {
      return (word[..front.size], back)
    }
  }

  for suffix in "ly ful fully less ness ment ments some".words() {
    if word.strip_suffix(suffix) is some(front) and front.size >= 3 and front.ends_with("e") {
      return (front, word[front.size..])
    }
  }

  none
}

fn in_simple(word: Str) -> Int {
  if irregular.get(word) is some(beats) { return beats }

  var beats = vowel_groups(word) + split_vowels(word)
  if has_silent_ending(word) { beats -= 1 }
  if ends_with_any(word, "sm sms thm thms") { beats += 1 }
  max(beats, 1)  // Even "hmm" takes a beat.
}

// A "y" is a consonant at the front of a word, and between two vowels.
fn is_vowel(word: [u8], at: Int) -> Bool {
  match word.get(at) {
    some('y') => at > 0 and not (is_plain_vowel(word, at - 1) and is_plain_vowel(word, at + 1))
    else => is_plain_vowel(word, at)
  }
}

fn is_plain_vowel(word: [u8], at: Int) -> Bool { word.get(at) is some(c) and "aeiouE".has(c) }

fn vowel_groups(word: [u8]) -> Int {
  var groups = 0
  for at in 0..word.size {
    if is_vowel(word, at) and not is_vowel(word, at - 1) { groups += 1 }
  }

  groups
}

// Counts the pairs of vowels that are sung apart, as in "li-on" and "go-ing".
fn split_vowels(word: Str) -> Int {
  var pairs = 0, is_later_vowel = false
  for at in 1..word.size {
    if is_vowel(word, at - 2) { is_later_vowel = true }
    if not (is_vowel(word, at - 1) and is_vowel(word, at)) { continue }
    before = word.bytes[..at - 1]
    rest = word.bytes[at - 1..]
    is_split = if ends_with_any(before, "q g") and rest[0] == 'u' {
      false
    } else if starts_with_any(rest, "ia io iu") {
      not (is_later_vowel and ends_with_any(before, "t c s g x h ll n v"))
    } else if starts_with_any(rest, "ier iest ient") {
      not ends_with_any(before, "c at")
    } else {
      starts_with_any(rest, "ua uo iet")
        or starts_with_any(rest[1..], "ing")
        or (rest[1..] == "in" and ends_with_any(word, "yin eein ooin iin"))  // as in "cryin'"
    }

    if is_split { pairs += 1 }
  }

  pairs
}

// Whether the word ends in an "e", "es" or "ed" that has no beat of its own.
fn has_silent_ending(word: Str) -> Bool {
  if ends_with_any(word, "gue gues gued que ques") { return true }
  (stem, some(ending)) = word.cut_last('e') else return false
  if is_vowel(word, stem.size - 1) { return false }

  // The "l" of "table" and the "r" of "acre" make a beat, where those of "whirled" don't.
  is_liquid = ends_with_any(stem, "l r") and not is_vowel(word, stem.size - 2)
  if is_liquid and not ends_with_any(stem, "ll rl wl rr") { return false }
  match ending {
    "" => true
    "s" => not ends_with_any(stem, "s x z c g ch sh")
    "d" => not ends_with_any(stem, "t d")
    else => false
  }
}

fn starts_with_any(word: [u8], starts: Str) -> Bool {
  starts.words().any(start => word.starts_with(start))
}

fn ends_with_any(word: [u8], ends: Str) -> Bool { ends.words().any(end => word.ends_with(end)) }
