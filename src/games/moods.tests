// What pleases a neighbor and what puts her off, as the asides and the status show it.
import ./play { Play }

fn Play.asides(self) -> List<Text> {
  @just_printed.map(line => "{line.trim()}").filter(line => line.starts_with("("))
}

test "more praise so soon does nothing, and Morag is the first to feel left out" {
  play = Play(7, ["Effie is so kind", "Effie is a dear"])
  expect play.asides()
    == ["(Effie has had praise enough for now.)", "(Left out, and eyeing the door: Morag.)"]
  expect play.just_printed.has(
    "Morag quiet, Effie merry, Ishbel willing, Kirsty willing, Una willing"
  )
}

test "a made-up tale puts Ishbel off" {
  play = Play(7, ["Ishbel rode the goat to town"])
  expect play.asides() == ["(Ishbel sits up very straight: that tale was made up.)"]
  expect play.has_just_printed("Ishbel quiet")
}

test "a tease before her rest puts Effie off" {
  play = Play(7, ["Effie talks to hens", "Effie winks at crabs"])
  expect play.asides().has("(Effie has had too much of the song, too soon.)")
  expect play.has_just_printed("Effie quiet")
}

test "a merry woman confesses her sore tale, though she wants a rest" {
  var play = Play(7, ["Effie hid a dram, my girls"])
  expect play.has_just_printed("Effie merry") and play.has_just_printed("Wanting a rest: Effie")

  play.enter("Effie stole a kiss, my girls")
  expect play.just_printed.has("  Effie   Aye, I kissed the ferryman")
  expect play.asides().has("(Effie has it off her chest at last, and the whole table warms.)")
}

test "the table wonders at a second pass, between the tease and its answer" {
  play = Play(7, ["Thump the cloth along", "/pass", "/pass"])
  expect play.just_printed[..3] == [
    "  Effie   Kirsty danced till dawn",
    "  All         Hi ro",
    "          (Passing again? They wonder who is leading this song.)",
  ]
  expect play.just_printed[3].starts_with("  Kirsty ")
}
