import ./beats
import ./by_hand { Reading }
import ./village { leader, neighbors }

fn about_una(word: Text?) -> Gossip { Gossip { about: :una, deed: none, word } }

fn every_meaning() -> List<Meaning> {
  var meanings: List<Meaning> = [:thank, :doubt_flattery, :leave_be, :tell_nothing, :work]
  for deed in Deed.all {
    meanings.extend([:tell(:morag, deed), :confess(deed), :volunteer(deed), :unburden(deed)])
    meanings.push(:vouch(:morag, deed))
  }

  words: List<Text?> = [none, "goat", "herring", "incomprehensibility"]
  for word in words {
    gossip = about_una(word)
    meanings.extend([:repeat(gossip), :deny(gossip), :protest(gossip)])
    meanings.extend([:brush_off(gossip), :wave_away(gossip)])
  }

  meanings
}

fn sung(meaning: Meaning, length: Int, seed: u32) -> Text {
  var rng = random.new(seed)
  words_for(meaning, length, "", edit rng)
}

test "every meaning can be sung at every length" {
  length = each(min_beats..=26)
  for meaning in every_meaning() {
    verse = sung(meaning, length, u32(length))
    expect beats.count(verse) == length and by_hand.beats(verse) == length
  }
}

// No wording is too long for this line, so its drafts are all that the phrase book can make.
fn roomy() -> Drafts { Drafts(1000, "") }

fn expect_counted_rightly(line: Drafts) {
  expect not line.drafts.is_empty()
  for draft in line.drafts {
    expect (draft.words, draft.beats) == (draft.words, by_hand.beats(draft.words))
  }
}

test "every wording in the phrase book has the beats that a hand count gives" {
  for meaning in every_meaning() { expect_counted_rightly(drafts(meaning, roomy())) }
  for deed in Deed.all {
    expect_counted_rightly(drafts(:deny(about_una(deed.topic)), roomy()))
  }

  for person in neighbors {
    expect_counted_rightly(praise_drafts(person, roomy()))
    expect_counted_rightly(banter_drafts(person, roomy()))
    expect_counted_rightly(question_drafts(Question { asked: person, about: :una }, roomy()))
    expect_counted_rightly(peace_drafts(person, :una, roomy()))
  }
}

// A tale may be left out of a challenge, and an echo out of anything, for lack of room.
fn says(reading: Reading, meaning: Meaning) -> Bool {
  plain = Reading { ..reading, echo: none }
  match meaning {
    :tell(about, deed) => reading == Reading { gist: :tease, named: [about], deeds: [deed] }
    :vouch(about, deed) => reading == Reading { gist: :tease, named: [about], deeds: [deed] }
      or reading == Reading { gist: :tease, named: [about] }
    :confess(deed) | :volunteer(deed) | :unburden(deed) => reading
      == Reading { gist: :confession, deeds: [deed] }
    :repeat(gossip) =>
      plain == Reading { gist: :tease, named: [gossip.about] } and echoes(reading, gossip)
    :deny(gossip) | :protest(gossip) =>
      plain == Reading { gist: :denial } and echoes(reading, gossip)
    :brush_off(gossip) | :wave_away(gossip) =>
      plain == Reading { gist: :brush_off } and echoes(reading, gossip)
    :leave_be => reading == Reading { gist: :mercy }
    :tell_nothing => reading == Reading { gist: :no_news }
    :thank | :doubt_flattery | :work => reading == Reading { gist: :small_talk }
  }
}

fn echoes(reading: Reading, gossip: Gossip) -> Bool {
  reading.echo is none or reading.echo == gossip.word
}

test "every wording says what its singer means, and gives nothing else away" {
  for meaning in every_meaning() {
    wordings = drafts(meaning, roomy()).drafts.map(draft => draft.words)
    expect wordings.filter(words => not says(by_hand.read(:effie, words), meaning)) == []
  }

  for draft in praise_drafts(:una, roomy()).drafts {
    expect by_hand.read(leader, draft.words) == Reading { gist: :praise, named: [:una] }
  }

  for draft in peace_drafts(:una, :morag, roomy()).drafts {
    expect by_hand.read(leader, draft.words) == Reading { gist: :praise, named: [:una, :morag] }
  }

  for draft in banter_drafts(:una, roomy()).drafts {
    expect by_hand.read(leader, draft.words) == Reading { gist: :tease, named: [:una] }
  }
}

test "a tale keeps its name and its deed at the shortest length" (seed: u32) {
  expect sung(:tell(:effie, :goat), 5, seed) == "Effie rode a goat"
}

test "a confession is in the first person" (seed: u32) {
  expect not sung(:confess(each(Deed.all)), 9, seed).contains(" her ")
}

test "an answer throws back the word that it heard" (seed: u32) {
  expect sung(:deny(about_una("herring")), 8, seed).starts_with("Herring? ")
}
