import random
import ./compose
import ./meter { Drafts }
import ./village { neighbors }

fn tease(about: Person, deed: Deed?, word: Text?) -> Heard {
  Heard { teases: [Gossip { about, deed, word }] }
}

expect hear("The wind is high on the hill") == Heard {}
expect hear("Morag's fond of a dram") == tease(:morag, :whisky, "dram")
expect hear("Who was DANCING? Mòrag was!") == tease(:morag, :dance, "dancing")
expect hear("Effie kissed a handsome lad") == Heard { praised: [:effie] }
expect hear("Effie kissed a sailor lad") == tease(:effie, :kiss, "lad")
expect hear("Una keeps a herring in there") == tease(:una, none, "herring")
expect hear("Una, Una, oh Una") == tease(:una, none, none)
expect hear("Kirsty is not so fair") == tease(:kirsty, none, "fair")
expect hear("Morag caught a fat salmon") == tease(:morag, :salmon, "salmon")
expect hear("Morag hated porridge") == tease(:morag, none, "porridge")
expect hear("Morag envies Mairi") == tease(:morag, none, "envies")
expect hear("Morag envies Màiri") == tease(:morag, none, "envies")
expect hear("Kirsty is no fool") == tease(:kirsty, none, "fool")
expect hear("Una is never a fool") == tease(:una, none, "fool")
expect hear("Una is never kind") == tease(:una, none, "kind")
expect hear("I don't love Una").praised == []
expect hear("No, bonnie Una") == Heard { praised: [:una] }

expect hear("Ishbel is an ugly darling")
  == Heard { teases: [Gossip { about: :ishbel, deed: none, word: "ugly", is_cruel: true }] }

expect hear("Bonnie Effie, heart of gold") == Heard { praised: [:effie] }
expect hear("Una bakes the finest bread") == Heard { praised: [:una] }
expect hear("We all love our Una") == Heard { praised: [:una] }

expect named("Mairi is unable, and lunar") == []
expect named("Ishbèl, Effié and Ùna") == [:ishbel, :effie, :una]
expect named("İshbel, Mo\u{331}rag and Kir\u{ad}sty") == [:ishbel, :morag, :kirsty]
expect named("Una, Effie and Una again") == [:una, :effie]

test "each of two neighbors gets her own part of the line, or else shares it" {
  expect hear("Morag drinks and Una snores").teases.map(gossip => gossip.deed)
    == [some(:whisky), some(:snore)]
  expect hear("Morag and Una rode a goat").teases.map(gossip => gossip.deed)
    == [some(:goat), some(:goat)]
  expect hear("Morag drinks but Una's kind")
    == Heard { ..tease(:morag, :whisky, "drinks"), praised: [:una] }
}

test "a tale in the neighbors' own words is understood" {
  deed = each(Deed.all)
  var rng = random.new(1)
  for length in compose.min_beats..=20 {
    heard = hear(compose.words_for(:tell(:effie, deed), length, "", edit rng))
    expect heard.teases.map(gossip => (gossip.about, gossip.deed)) == [(:effie, some(deed))]
  }
}

fn tales_in(line: Str) -> List<(Person, Deed?)> {
  hear(line).teases.map(gossip => (gossip.about, gossip.deed))
}

test "a tale, worded in any way that /who or /hint can give it, is heard as that tale" {
  deed = each(Deed.all)
  var lines = compose.drafts(:tell(:effie, deed), Drafts(1000, "")).drafts.map(draft => draft.words)
  for version in deed.versions() {
    lines.push("Effie, you {deeds.with_possessive(version, "your")}")
    lines.push("Effie and I {version}")
    lines.push("Aye, I {deeds.with_possessive(version, "my")}, Effie")
  }

  for line in lines {
    expect (line, tales_in(line)) == (line, [(:effie, some(deed))])
  }
}

expect hear("Una tum-bled in the bog in Sun-day best") == tease(:una, :bog, "bog")
expect hear("Una poached the best fish") == Heard { praised: [:una] }

test "a kind word outside a tale's own wording is praise, even one that's inside it too" {
  version = each(each(Deed.all).versions())
  for line in [
    "Bonnie Effie {version}",
    "Effie {version}, the best",
    "Effie {version}, I love her",
  ] {
    expect (line, hear(line)) == (line, Heard { praised: [:effie] })
  }
}

test "everyone who is named is teased, praised or in a question, just once" (
  names: List<Person>,
  filler: Text,
) {
  line = names.map(person => "{person.called} {filler}").join(" ")
  heard = hear(line)
  for neighbor in neighbors {
    times = heard.teases.count(gossip => gossip.about == neighbor)
      + heard.praised.count(person => person == neighbor)
      + [heard.question?.asked, heard.question?.about].count(person => person == neighbor)
    expect times == if named(line).has(neighbor) { 1 } else { 0 }
    if names.has(neighbor) { expect times == 1 }
  }
}

test "a name is heard with any accent on any of its letters" {
  person = each(neighbors)
  for code in 0x300..0x370 {
    mark = Char.of(u32(code)) else panic("these are the combining accents")
    for at in 1..=person.called.size {
      expect named("{person.called[..at]}{mark}{person.called[at..]}") == [person]
    }
  }
}

test "a line is heard the same wherever a hyphen splits a name or a key word" {
  name = each(neighbors).called
  word = each("whisky", "sweetheart", "dancing", "ugly", "bonnie", "finest")
  for in_name in 1..name.size {
    for in_word in 1..word.size {
      line = "{name[..in_name]}-{name[in_name..]} {word[..in_word]}-{word[in_word..]}"
      expect hear(line) == hear("{name} {word}")
    }
  }
}

test "a name is heard wherever an apostrophe falls in it or beside it" {
  person = each(neighbors)
  name = person.called
  var spellings: List<Text> = [name]
  for at in 1..name.size { spellings.push("{name[..at]}'{name[at..]}") }
  for at in 1..name.size - 1 { spellings.push("{name[..at]}’{name[at + 1..]}") }

  (front, back) = (each("", "'", "O'", "'Twas'", "O-"), each("", "'", "'s", "'ll", "-O"))
  for spelling in spellings { expect named("{front}{spelling}{back}") == [person] }
}

expect named("Morag-Una, Effie'n'Kirsty") == [:morag, :una, :effie, :kirsty]
expect named("Una-can't-sing, Morag-won't") == [:una, :morag]
expect named("Un-a-ware, u-na-ble, tu-na, u na, u - na") == []
expect hear("Una is a goat-rider") == tease(:una, :goat, "goat")

test "every way of saying not undoes a kind or cruel word, and none reaches past a pause" {
  denial = each("no", "not", "never", "ne'er", "isn't", "don't")
  word = each("kind", "finest", "ugly", "fool")
  expect hear("Una {denial} {word}") == tease(:una, none, word)
  expect hear("We {denial} love Una").praised == []
  for pause in [",", ".", "!", "?", ";", ":", " -", "--", "—", "…"] {
    expect hear("{denial}{pause} {word} Una") == hear("{word} Una")
  }
}

// Each is a whole remark, with a * for its subject.
const sayings: List<Str> = [
  "* rode a goat",
  "* snores",
  "* talks to hens",
  "* winks at crabs, she does",
  "* is no fool",
  "* is a hag",
  "ugly *",
  "* is kind",
  "bonnie *",
  "* bakes the finest bread",
]

fn together(first: Heard, second: Heard) -> (List<Gossip>, List<Person>) {
  (first.teases + second.teases, first.praised + second.praised)
}

test "what's sung of one woman makes no difference to what's heard of another" {
  first = each(sayings).replace("*", each("Morag", "Mairi"))
  for saying in sayings {
    second = saying.replace("*", "Una")
    for link in [", ", "! ", " and ", " but ", ", while "] {
      for line in [first + link + second, first + link + second + link + first] {
        expect (line, together(hear(line), Heard {})) == (line, together(hear(first), hear(second)))
      }
    }
  }
}

test "women who are named together share a remark, and nobody else's" {
  shared = each("rode a goat", "talk to hens", "are fools", "are kind")
  other = each(sayings).replace("*", "Effie")
  pair = together(hear("Morag {shared}"), hear("Una {shared}"))
  for line in [
    "Morag and Una {shared}",
    "Morag, Una {shared}",
    "Last night Morag and Una {shared}",
    "Morag {shared}, and Una too",
  ] {
    expect together(hear(line), Heard {}) == pair
    expect together(hear("{line}, {other}"), Heard {}) == together(hear(line), hear(other))
  }
}

// Each is a whole sentence, whose words may come before its subject and a pause.
const sentences: List<Str> = sayings + [
  "You hag, *",
  "Bless you, *",
  "Not you, *",
  "Hush, *, my lass",
  "In the bog, * lost her shoe",
  "In the bog, * snores",
  "I'm sorry, *, my love",
  "*'s lad's here",
  "*, you fool",
]

test "a sentence about one woman makes no difference to what's heard of another" {
  first = each(sentences + ["*"]).replace("*", each("Morag", "Mairi", "Morag and Effie"))
  for sentence in sentences {
    second = sentence.replace("*", "Una")
    for end in [". ", "! ", "? ", "... ", "?!"] {
      for line in [first + end + second, first + end + second + end + "Bonnie Kirsty"] {
        heard = hear(line)
        others = Heard { ..heard, praised: heard.praised.filter(person => person != :kirsty) }
        expect (line, together(others, Heard {})) == (line, together(hear(first), hear(second)))
      }
    }
  }
}

test "a name with no words of its own shares the sentence before, or a nameless one after" {
  shared = each("rode a goat", "talk to hens", "are fools", "are kind")
  for (line, same) in [
    ("Morag {shared}. Una too", "Morag and Una {shared}"),
    ("Morag {shared}! Oh, and Una!", "Morag and Una {shared}"),
    ("Morag {shared}. Una too, but Effie hums", "Morag and Una {shared}, but Effie hums"),
    ("Morag {shared}, and Una. Effie hums", "Morag and Una {shared}, but Effie hums"),
    ("Morag! Una! You {shared}", "Morag and Una {shared}"),
  ] {
    expect (line, hear(line)) == (line, hear(same))
  }
}

test "what the leader first says of herself makes no difference to a woman with words of her own" {
  own = each(
    "I'm a fool",
    "I am kind",
    "Aye, I’m the finest",
    "I rode a goat",
    "I love a dram",
    "I wrote love notes to you",
    "I'm not sorry",
    "I'm not your friend",
    "You know I'm a fool for you",
    "I've been a fool and a hag",
    "I'm kind and bonnie",
    "I'm old, ugly and stupid",
    "Fool that I am",
    "Bonnie I may be",
    "You know what a fool I've been",
  )
  for saying in sayings {
    hers = saying.replace("*", "Una")
    for link in [", ", ". ", " and ", " but ", ", while "] {
      expect (own + link + hers, hear(own + link + hers)) == (own + link + hers, hear(hers))
    }

    expect hear("Morag hums. {own}, but {hers}") == hear("Morag hums. {hers}")
  }
}

test "an apology, thanks or love reaches her, and so does whatever is said to her" {
  hers = each("Una, my lass", "Una, my love", "but Una snores")
  for kind in [
    "I'm sorry",
    "I'm sorry I was a fool",
    "I'm a fool, forgive me",
    "I thank you",
    "I give thanks",
    "I bless you",
    "I love you",
    "I dearly love thee",
    "I know we love her",
    "I can't deny you're kind",
    "I like your bonnie face",
    "I'm here, my darling",
    "Finest lass I know",
    "I know how kind you can be",
  ] {
    expect (kind, hear("{kind}, {hers}")) == (kind, Heard { praised: [:una] })
  }

  for cruel in ["I think you're a hag", "I swear, you hag", "I know she's a hag"] {
    expect hear("{cruel}, {hers}") == hear("Una is a hag")
  }
}

expect hear("Aye, I rode a goat, Ishbel") == tease(:ishbel, :goat, "goat")
expect hear("I'm a fool, Una, but Una snores") == tease(:una, :snore, "snores")
expect hear("I think Una is a hag") == hear("Una is a hag")
expect hear("Goat? Una! Una snores") == tease(:una, :snore, "snores")
expect hear("Goat? No! Una snores") == tease(:una, :snore, "snores")
expect hear("In the bog, Una lost her shoe") == tease(:una, :bog, "bog")
expect hear("Sorry, Una, for the goat") == Heard { praised: [:una] }
expect hear("I love Morag, Effie, Una") == Heard { praised: [:morag, :effie, :una] }
expect hear("Una is a hag, not Morag").teases[1..] == tease(:morag, none, none).teases
expect hear("I spy Morag, but Una is a hag").teases[..1] == tease(:morag, none, "spy").teases

test "a question asks one neighbor about another, and teases nobody" {
  line = each(
    "Ishbel, what did Una do?",
    "Ishbel,Una?",
    "ISH-BÈL, what of U-na's week?",
    "Ishb'l, did Una see Mairi?",
    "Ishbel, Ishbel, is Una no fool?",
  )
  expect hear(line) == Heard { question: Question { asked: :ishbel, about: :una } }
}

test "a line that misses any mark of a question isn't one" {
  line = each(
    "Morag, what of Una, then",
    "Morag, what of Una? Eh",
    "Morag, what of Una?!",
    "Morag what of Una?",
    "Morag what of Una, then?",
    "Morag! what of Una, then?",
    "Oh Morag, what of Una?",
    "O'Morag, what of Una?",
    "Morag's, and Una's?",
    "Morag Una, well?",
    "Mairi, what of Morag and Una?",
    "Morag, what of Morag?",
    "Morag, what of Mairi?",
    "Morag, what of Una and Effie?",
    "Morag, does Una still snore?",
    "Morag, you snore, and what of Una?",
    "Morag, is Una kind?",
    "Morag, is Una a hag?",
  )
  heard = hear(line)
  expect heard.question is none and heard.teases.size + heard.praised.size == named(line).size
}
