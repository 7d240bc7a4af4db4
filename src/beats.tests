// Returns the words that don't have this many beats.
fn miscounted(beats: Int, listed: Str) -> List<Str> {
  listed.words().filter(word => count(word) != beats)
}

test "words of one beat" {
  listed = """
    a I O the she aye eye eyes sea shore loves loved kissed cloth tweed waulk loch whole smile
    whirled called stirred played tongue league isle fire hour friend priest pier fierce cried
    queen guard square you yes hmm clothes makes once were rhyme hò
    """
  expect miscounted(1, listed) == []
}

test "words of two beats" {
  listed = """
    Morag Effie Ishbel Kirsty Una Mairi table tables tumbled little acre hundred wanted faded
    kisses dances ages washes going being crying playing lion quiet giant nation million precious
    lonely homeward something careful lovers forest goodbye player beyond rhythm people every
    evening wicked ocean patient whisky sweetheart bonnie lassie café fireside barefoot flower
    lawyer eyebrow ninety safety driest pliers grapevine fiercely goin' naive truer
    """
  expect miscounted(2, listed) == []
}

test "words of three beats" {
  listed = """
    ferryman minister beautiful happier bonniest curious violet usual idea everyone carefully
    loneliness yesterday tomorrow potatoes Hebrides belovèd attention completely handsomely
    lovelier obvious policeman simile
    """
  expect miscounted(3, listed) == []
}

test "a silent e in the middle of a word takes no beat" {
  listed = """
    bridegroom bridesmaid bakehouse basement cheesecloth elsewhere eyeing gravestone hedgehog
    hedgerow lakeside limestone lukewarm milestone mousetrap pinecone salesman spaceman tideline
    tradesman wineglass
    """
  expect miscounted(2, listed) == []
  expect miscounted(3, "everyday gooseberry") == []
}

test "a word that only begins like one of those keeps its beats" {
  expect miscounted(1, "brides baked based wines tides") == []
  expect miscounted(2, "baker bakers basest cheeses hedges spaces") == []
  expect miscounted(3, "bakery bakeries pineapple") == []
}

test "contractions" {
  expect miscounted(1, "I'm she's we'll you're they've I'd don't can't won't weren't 'tis") == []
  expect miscounted(2, "didn't isn't couldn't it'll could've horse's Morag's Effie’s") == []
}

test "an apostrophe or a diaeresis loses no beat that's sung" {
  expect miscounted(2, "haven't cryin' flyin' lyin' hundr'd Zoë Noël") == []
  expect miscounted(3, "ev'ryone shouldn't've marryin'") == []
}

test "everyday words that the spelling rules get wrong" {
  expect miscounted(2, "acne react lion's sacred") == []
  expect miscounted(3, "whoever museum element elements video hyena") == []
}

test "dropping the g of an -ing never drops a beat" {
  listed = """
    be do go see flee agree ski sew row woo say play buy enjoy cry fly ly dy try spy marry carry
    worry argu rescu echo sing danc thump tumbl someth noth morn even darl
    """
  stem = each(listed.words().list())
  expect count("{stem}in'") == count("{stem}ing")
}

test "every contraction of not, alone and with 've" {
  one = "ain't aren't can't daren't don't shan't weren't won't"
  two = """
    couldn't didn't doesn't hadn't hasn't haven't isn't mightn't mustn't needn't oughtn't shouldn't
    wasn't wouldn't
    """
  for index, listed in [one, two] {
    expect miscounted(index + 1, listed) == []
    expect miscounted(index + 2, listed.replace("n't", "n't've")) == []
  }
}

test "ev'ry has the beats of every, in any word" {
  ending = each("", "one", "one's", "body", "thing", "where", "day")
  expect count("ev'ry{ending}") == count("every{ending}")
}

test "a singer can split a beat or drop one" {
  expect count("fi-re") == 2
  expect count("o'er") == 1
  expect count("mem'ry") == 2
}

expect count("Speed, bonnie boat, like a bird on the wing") == 10
expect count("Oh, the summer time is coming") == 8
expect count(" ... !? '' ") == 0
expect count("J\u{30c}oke? Never you mind me") == 6
expect breakdown("Over the sea!") == "over(2) the(1) sea(1)"

expect is_countable("Hì rì, it's a café!")
expect not is_countable("7 sheep")
expect not is_countable("песня")
expect not is_countable("Morag & Una")
expect not is_countable("Morag ate ½ the cake")

test "the beats of two phrases add up" (first: Text, second: Text) {
  expect count("{first} {second}") == count(first) + count(second)
}

test "every word takes a beat" (line: Text) { expect count(line) >= words(line).size }

test "no accent or unseen character changes a word's beats, wherever it falls" {
  mark = Char.of(u32(each(0x300..0x370))) else panic("these are the combining accents")
  extra = each("{mark}", "\u{ad}", "\u{200b}", "\u{200d}", "\u{2060}", "\u{fe0f}")
  for at in 0..=5 {
    word = "{"cloth"[..at]}{extra}{"cloth"[at..]}"
    expect is_countable(word) and count(word) == 1 and count(unicode.upper(word)) == 1
  }

  expect count("' {extra} '{extra}'") == 0
}

test "of the keyboard's signs, a verse may hold just those that make no sound" {
  sign = Char(u8(each(32..127)))
  is_silent = ` !"'()*,-./:;?[\]_{}`.contains("{sign}")
  expect is_countable("Hi {sign} ro") == (is_silent or sign is 'a'..='z' | 'A'..='Z')
}

test "no numeral or symbol gets into a verse" {
  for code in 0..0x20000 {
    sign = Char.of(u32(code)) else continue
    kind = unicode.category(sign).label
    if kind.starts_with("N") or kind.starts_with("S") { expect not is_countable("Hi {sign}") }
  }
}

expect is_countable("“Hi\tri” — ‘ho\u{a0}ro’…")
