import random
import ./listen
import ./singers
import ./song { Meaning, gossip_of }

test "the player is shown only what she knows, and which of it has been sung" {
  village = Village {
    tales: [
      Tale { about: :morag, deed: :goat, is_sore: false, witnesses: [leader] },
      Tale { about: :morag, deed: :cake, is_sore: false, witnesses: [:una] },
      Tale { about: :una, deed: :hat, is_sore: true, witnesses: [leader] },
      Tale { about: leader, deed: :boat, is_sore: false, witnesses: [:effie] },
    ],
  }

  session = Session.open(village, "Hi ro", "Morag rode a goat", random.new(1))
  expect acquaintance(village, session.song).lines().filter(line => line.starts_with(" ")) == [
    "    rode the goat and landed in the burn (sung)",
    "    sold the hens to buy a Glasgow hat (a sore point)",
    "    sank your father's boat and blamed a whale",
  ]
}

// The leader guesses at a tale that only Ishbel and Una saw, and these verses follow. Returns the
// tales that she's then shown.
fn shown_after(verses: [(Person, Meaning)]) -> List<Text> {
  village = Village {
    tales: [Tale { about: :morag, deed: :goat, is_sore: false, witnesses: [:ishbel, :una] }],
  }

  guess = Verse { singer: leader, words: "Morag rode a goat", teases: [gossip_of(:morag, :goat)] }
  var song = Song.open(village, "Hi ro", guess), rng = random.new(1)
  for (singer, meaning) in verses { singers.sing(edit song, singer, meaning, edit rng) }
  acquaintance(village, song).lines().filter(line => line.starts_with(" ")).map(line => "{line}")
}

test "a guess that's only denied, brushed off or repeated isn't listed" {
  goat = gossip_of(:morag, :goat)
  answer = each(Meaning.deny(goat), :protest(goat), :brush_off(goat), :wave_away(goat))
  expect shown_after([(:morag, answer), (:una, :repeat(goat)), (:morag, :wave_away(goat))]) == []
}

test "a tale that's told, vouched for or confessed is listed, as heard from the first who did" {
  story = "    rode the goat and landed in the burn"
  denial = Meaning.deny(gossip_of(:morag, :goat))
  telling = each(Meaning.tell(:morag, :goat), :vouch(:morag, :goat))
  confession = each(Meaning.confess(:goat), :unburden(:goat))
  expect shown_after([(:morag, denial), (:una, telling)]) == ["{story} (heard from Una)"]
  expect shown_after([(:morag, denial), (:una, telling), (:morag, confession), (:ishbel, telling)])
    == ["{story} (heard from Una)"]
  expect shown_after([(:morag, confession), (:una, telling)]) == ["{story} (heard from Morag)"]
}

test "a pair who each bear the other a grudge are named once" {
  grudges = [
    Grudge { bearer: :una, against: :morag },
    Grudge { bearer: :effie, against: :una },
    Grudge { bearer: :morag, against: :una },
  ]
  expect estranged(grudges) == ["Una and Morag", "Effie and Una"]
}

test "the lines that /help gives as examples do what it says" {
  said = help.words().list().join(" ")
  (question, peace) = ("Morag, what did Effie do?", "Morag and Una are kind")
  expect said.contains(question) and listen.hear(question).question is not none
  expect said.contains(peace) and listen.hear(peace).praised == [:morag, :una]
}
