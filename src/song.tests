fn banter(about: Person) -> Gossip { Gossip { about, deed: none, word: none } }

fn teasing_two() -> Song {
  teases = [banter(:morag), banter(:una)]
  opening = Verse { singer: leader, words: "Morag, Una, tell us all", teases: copy teases[..] }
  Song.open(Village { tales: [] }, "Hi ri o", opening)
}

expect teasing_two().beats == 7

fn denial(gossip: Gossip) -> Verse {
  words = "Not a word will pass my lips"
  Verse { singer: gossip.about, words, meaning: :deny(gossip), mentions: gossip }
}

fn Song.queue(self) -> List<Person> { @waiting.map(tease => tease.gossip.about) }

test "those who are teased answer in the order that they were named" {
  var song = teasing_two()
  expect song.due() == Tease { by: leader, gossip: banter(:morag), is_testimony: false }

  song.sing(denial(banter(:morag)))
  expect song.queue() == [:una]

  song.sing(denial(banter(:una)))
  expect song.due() is none
}

test "someone who has answered can be teased again, and goes to the back" {
  var song = teasing_two()
  song.sing(denial(banter(:morag)))
  gossip = Gossip { about: :morag, deed: :goat, word: "goat" }
  song.sing(Verse { singer: leader, words: "Morag rode the goat to town", teases: [gossip] })
  expect song.queue() == [:una, :morag]
}

test "a deed is answered whatever word it came by, and banter only for its own word" {
  var song = teasing_two()
  song.sing(denial(banter(:morag)))
  expect song.times_answered(banter(:morag)) == 1
  expect song.times_answered(Gossip { ..banter(:morag), word: "herring" }) == 0

  gossip = Gossip { about: :una, deed: :whisky, word: "dram" }
  song.sing(Verse { singer: leader, words: "Una likes a little dram", mentions: gossip })
  expect song.times_answered(gossip_of(:una, :whisky)) == 1
  expect song.times_answered(gossip_of(:morag, :whisky)) == 0
}

expect teasing_two().has_led("morag una: TELL us all!")
expect not teasing_two().has_led("Morag, Una, tell us more")
