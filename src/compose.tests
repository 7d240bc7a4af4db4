import ./beats

fn about_una(word: Text?) -> Gossip { Gossip { about: :una, deed: none, word } }

fn every_meaning() -> List<Meaning> {
  var meanings: List<Meaning> = [:thank, :doubt_flattery, :work]
  for deed in Deed.all {
    meanings.extend([:tell(:morag, deed), :confess(deed), :volunteer(deed), :unburden(deed)])
    meanings.push(:vouch(:morag, deed))
  }

  words: List<Text?> = [none, "goat", "herring", "incomprehensibility"]
  for word in words {
    gossip = about_una(word)
    meanings.extend([:repeat(gossip), :deny(gossip), :protest(gossip)])
    meanings.extend([:brush_off(gossip), :wave_away(gossip)])
  }

  meanings
}

fn sung(meaning: Meaning, length: Int, seed: u32) -> Text {
  var rng = random.new(seed)
  words_for(meaning, length, "", edit rng)
}

test "every meaning can be sung at every length" {
  length = each(min_beats..=26)
  for meaning in every_meaning() {
    expect beats.count(sung(meaning, length, u32(length))) == length
  }
}

test "a tale keeps its name and its deed at the shortest length" (seed: u32) {
  expect sung(:tell(:effie, :goat), 5, seed) == "Effie rode a goat"
}

test "a confession is in the first person" (seed: u32) {
  expect not sung(:confess(each(Deed.all)), 9, seed).contains(" her ")
}

test "an answer throws back the word that it heard" (seed: u32) {
  expect sung(:deny(about_una("herring")), 8, seed).starts_with("Herring? ")
}
