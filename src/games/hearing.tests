// How the table takes lines that could be heard in more than one way.
import ./play { Play, thump }

const amends_made = "Morag quiet, Effie quiet, Ishbel willing, Kirsty willing, Una willing"

test "praise makes amends, though it has a word of her sore tale" {
  play = Play(7, ["Effie is a hag, O", "Bonnie Effie, my love"])
  expect play.has_just_printed("(Effie glows.)") and play.just_printed.has(amends_made)
}

test "praise doesn't offend Ishbel as a made-up tale" {
  play = Play(7, ["Ishbel is a bonnie cook"])
  expect play.has_just_printed("(Ishbel glows.)") and play.has_just_printed("Ishbel merry")
}

test "a tale in the game's own words still stings, and so does a cruel word beside a kind one" {
  expect Play(7, ["Kirsty poached the laird's best fish"]).has_just_printed("(Kirsty reddens")
  expect Play(7, ["Bonnie Effie is a hag"]).has_just_printed("(Effie goes white")
}

test "an insult in the next sentence isn't for the woman who was praised" {
  play = Play(7, ["Morag is kind. You hag, Una!"])
  expect play.has_just_printed("(Morag glows.)") and play.has_just_printed("(Una goes white")
  expect play.just_printed.has(
    "Morag merry, Effie willing, Ishbel willing, Kirsty willing, Una flagging"
  )
}

test "a sentence that only adds a name shares the tale before it" {
  opening = Play(7, ["Morag snores. Una too"]).session().song.verses[0]
  expect opening.teases.map(gossip => (gossip.about, gossip.deed))
    == [(:morag, some(:snore)), (:una, some(:snore))]
}

test "what the leader says of herself isn't for the woman whom she goes on to tease" {
  line = each("I'm a fool, but Una snores", "I wrote love notes, Una snores")
  expect Play(7, [line]).has_just_printed("(Una can hardly sing for laughing.)")
}

test "an apology or a declaration of love still reaches her" {
  expect Play(7, ["I'm sorry, Effie, my love"]).has_just_printed("(Effie glows.)")
  expect Play(7, ["I love you, Morag, my lass"]).has_just_printed("(Morag glows.)")
}

test "praise with an apostrophe in it makes amends" {
  play = Play(7, ["Effie is a hag, O", "Effie is so gen'rous"])
  expect play.has_just_printed("(Effie glows.)") and play.just_printed.has(amends_made)
}

test "a sore tale with an apostrophe in it stings, in the beats that it always had" {
  (seed, line) =
    each<(u32, Str)>((7, "Effie kiss'd him on the shore"), (682, "Effie's been out kissin', O"))
  play = Play(seed, [line])
  expect play.has_just_printed("(Effie reddens") and play.has_just_printed("Effie flagging")
  expect play.session().song.beats == 7
}

test "a key word with an apostrophe in it is thrown back in full" {
  play = Play(682, ["Effie's been out kissin', O"])
  expect play.just_printed.has("  Effie   Kissing? No, and shame on you")
}

test "a friend doesn't repeat a sore tale that had an apostrophe in it" {
  play = Play(each(682, 237), ["Effie's been out kissin', O"]).following_hints()
  morags = play.printed.filter(line => line.starts_with("  Morag "))
  expect morags.filter(line => line.lower_ascii().contains("kiss")) == []
}

// Returns what follows the leader's answer to "Mairi bought five hats".
fn answered_with(line: Str) -> Play {
  lead_up = [thump, "/pass", "/pass"]
  expect Play(1, lead_up).just_printed.has("  Effie   Mairi bought five hats, she did")
  Play(1, lead_up + [line])
}

test "a confession cheers the table, though it has a no in it" {
  play = answered_with(
    each(
      "I did, I can't deny it",
      "I did, don't tell my mother",
      "I cannot deny it, girls",
      "I won't lie, I did it, aye",
    )
  )
  expect play.has_just_printed("The table roars") and not play.has_just_printed("sniffs")
}

test "a denial annoys the witness, though it has a yes in it" {
  play = answered_with(each("True? No, never in my life", "I did not buy any hats"))
  expect play.has_just_printed("(Effie saw it with her own eyes, and sniffs.)")
  expect not play.has_just_printed("The table roars")
}
