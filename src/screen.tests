import random
import ./village { Tale }

test "the player is shown only what she knows, and which of it has been sung" {
  village = Village {
    tales: [
      Tale { about: :morag, deed: :goat, is_sore: false, witnesses: [leader] },
      Tale { about: :morag, deed: :cake, is_sore: false, witnesses: [:una] },
      Tale { about: :una, deed: :hat, is_sore: true, witnesses: [leader] },
      Tale { about: leader, deed: :boat, is_sore: false, witnesses: [:effie] },
    ],
  }

  session = Session.open(village, "Hi ro", "Morag rode a goat", random.new(1))
  expect acquaintance(village, session.song).lines().filter(line => line.starts_with(" ")) == [
    "    rode the goat and landed in the burn (sung)",
    "    sold the hens to buy a Glasgow hat (a sore point)",
    "    sank your father's boat and blamed a whale",
  ]
}
