// How a song ends, and who brings it home.
import ../screen
import ./play { Play, thump }

test "a song that's won ends with its first line, and then the status and the closing words" {
  play = Play(7, [thump]).following_hints()
  expect play.offers.size == 16
  expect play.printed.last_items(10) == [
    "  Kirsty  Ghost? You've got the wrong girl there",
    "  All         Hi ro",
    "          (Kirsty can hardly sing for laughing.)",
    "          (Una takes up your first line, to bring the song home.)",
    "  Una     Thump the cloth and pass it on",
    "  All         Hi ro",
    "Cloth [##############################]",
    "Morag merry, Effie merry, Ishbel merry, Kirsty merry, Una merry",
    "The cloth is done, in 45 verses: thick, soft, and a hand narrower than it was.",
    "Nobody will go home. They'll be singing this one in Ardvannay for years.",
  ]
}

test "a song that's won by the leader's own answer is brought home" {
  play = Play(6, [thump]).following_hints()
  expect play.offers.size == 15 and play.offers[14].line == "Aye, I wrote love notes, so there"
  expect play.from_homecoming()[1] == "  Ishbel  Thump the cloth and pass it on"
  expect play.has_printed("The cloth is done, in 45 verses")
}

test "the table doesn't lose heart at hearing the first line again" {
  play = Play(3, ["Round and round it goes"]).following_hints()
  ending = play.from_homecoming()
  expect ending[1] == "  Ishbel  Round and round it goes"
  expect ending[4] == "Morag quiet, Effie quiet, Ishbel merry, Kirsty quiet, Una quiet"
  expect play.has_printed("The cloth is done, in 51 verses")
}

test "the first line and the refrain come back just as they were typed" {
  play = Play(3, ["Dry the tweed beside the fi-re!"], "Hì rì, hò ro!").following_hints()
  expect play.from_homecoming()[1..3]
    == ["  Kirsty  Dry the tweed beside the fi-re!", "  All         Hì rì, hò ro!"]
  expect play.has_printed("The cloth is done, in 43 verses")
}

test "bringing the song home ends no grudge" {
  play = Play(113, [thump]).following_hints()
  expect play.from_homecoming()[1] == "  Ishbel  Thump the cloth and pass it on"
  expect play.has_printed("The cloth is done, in 46 verses")
  expect play.printed.last()?.ends_with("but Effie and Kirsty aren't speaking.") == true
}

test "everyone stays for tea, unless she's flagging" {
  cheerful = Play(1, [thump]).following_hints()
  expect cheerful.has_printed("The cloth is done, in 47 verses")
  expect cheerful.printed.last() == "You clap it and roll it, and everyone stays for tea."

  tired = Play(62, [thump]).following_hints()
  expect tired.has_printed("The cloth is done, in 50 verses")
  expect tired.has_just_printed("Effie flagging")
  expect tired.printed.last() == "You clap it and roll it, but Effie doesn't stay for tea."
}

test "a song that's lost or broken off isn't brought home" {
  lost = Play(7, [thump, "Morag is a wicked hag", "Morag is an ugly hag"])
  expect lost.has_printed("Morag lets go of the cloth") and lost.has_printed("After 5 verses")
  quit = Play(7, [thump, "/quit"])
  expect quit.printed.last() == screen.broken_off
  for play in [lost, quit] {
    expect play.taken_up_at() is none
    expect play.printed.count(line => line.contains(thump)) == 1
  }
}

test "a friend doesn't bring home a sore tale that was sung before the name" {
  play = Play(218, ["You stole a kiss, Effie, and hid a dram"]).following_hints()
  ending = play.from_homecoming()
  expect ending[1] == "  Una     You stole a kiss, Effie, and hid a dram"
  expect ending[3].starts_with("  Effie ") and ending[5].starts_with("Cloth [")
  expect play.has_printed("The cloth is done, in 48 verses")
}

test "a friend doesn't bring home a sore tale that was heard as praise" {
  play = Play(7, ["Effie stole a kiss, bless her"]).following_hints()
  ending = play.from_homecoming()
  expect ending[1] == "  Ishbel  Effie stole a kiss, bless her"
  expect ending[3].starts_with("Cloth [")
  expect play.has_printed("The cloth is done, in 48 verses")
}
