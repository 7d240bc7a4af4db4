// Asking one neighbor about another, and the grudges that come of it.
import ../deeds { Deed }
import ../village { Person, leader }
import ./play { Play, teased_in, thump }

fn Play.tales_told(self) -> List<(Person, List<Person>, List<Deed>)> {
  @verses().map(verse => (verse.singer, teased_in(verse), verse.reading.deeds))
}

test "a question draws out a tale that the leader never saw" {
  play = Play(7, [thump, "Morag, what did Effie do?"])
  expect play.tales_told()[2] == (:morag, [:effie], [:boat]) and play.verses()[3].singer == :effie
  expect play.has_printed("(Effie can hardly sing for laughing.)")
  expect play.session().song.verses[1].teases == []
  expect play.listed(:effie).has("sank her father's boat and blamed a whale (heard from Morag)")
}

test "a woman who saw nothing has nothing to tell" {
  play = Play(7, [thump, "Ishbel, what of Kirsty, then?"])
  expect play.verses()[2..].map(verse => (verse.singer, verse.reading.gist))
    == [(:ishbel, :no_news)]
  expect play.session().work_done() == 3
  expect play.has_printed("Ishbel willing") and not play.has_printed("Wanting a rest")
}

test "a friend who is asked passes over the sore tale" {
  play = Play(4, [thump, "Kirsty, what of Una, then?"])
  expect play.verses()[2].reading.gist == :no_news
  expect not play.listed(:una).any(tale => tale.contains("whisky"))
  expect Play(7, [thump, "Kirsty, what of Una, then?"]).tales_told()[2] == (:kirsty, [:una], [:tea])
}

test "a woman who wants a rest is left be" {
  play = Play(7, [thump, "Effie talks to all her hens", "Morag, what did Effie do?"])
  expect play.verses().last_items(2).map(verse => (verse.singer, verse.reading.gist))
    == [(leader, :question), (:morag, :mercy)]
}

test "a line with no question mark, or with a tale in it, teases both women" {
  play = Play(7, [thump, each("Morag, what of Una, then", "Morag, does Una still snore?")])
  expect play.session().song.verses[1].teases.map(gossip => gossip.about) == [:morag, :una]
}

test "a question is refused while the leader owes an answer, and nothing changes" {
  var refusals = 0
  for seed in 0..10 {
    var play = Play(u32(seed), [thump])
    while not play.is_over() and play.session().song.waiting.is_empty() { play.make(:take_hint) }
    if play.is_over() { continue }
    before = play.game.respond("/who")
    expect play.game.respond("Morag, what of Una, then?") == ["Every eye is on you. Answer first."]
    expect play.game.respond("/who") == before
    refusals += 1
  }

  expect refusals > 0
}

test "a question may open the song" {
  play = Play(7, ["Morag, and Una?"])
  expect play.session().song.beats == 5
  expect play.printed.has("  Morag   Una burnt the bread")
}

test "a tale that stings starts a grudge, which praise of both women ends" {
  var play = Play(7, [thump, "Morag, what of Una, then?"])
  expect play.tales_told()[2] == (:morag, [:una], [:bannock])
  expect play.printed.any(line => line.starts_with("Grudges: Una against Morag"))

  (is_peace, sung) = (each(true, false), play.verses().size)
  play.enter(if is_peace { "Morag and Una are kind" } else { "Una has a heart of gold" })
  expect play.has_just_printed("Una against Morag") != is_peace
  expect play.has_just_printed("(Una lets go of her grudge against Morag.)") == is_peace
  if is_peace {
    expect play.verses()[sung..].map(verse => verse.singer) == [leader, :morag, :una]
  }
}

// Returns what follows a line that's sung while Una bears Morag a grudge.
fn during_grudge(line: Str) -> Play { Play(7, [thump, "Morag, what of Una, then?", line]) }

test "praise of both ends a grudge, though it has a tale's word" {
  play = during_grudge("Kind Morag, kind Una, love")
  expect play.has_just_printed("(Morag glows.)") and play.has_just_printed("(Una glows.)")
  expect play.has_just_printed("Una lets go of her grudge")
    and not play.has_just_printed("Grudges:")
}

test "a blessing in the next sentence isn't for the woman who was teased, and ends no grudge" {
  play = during_grudge("Morag snores. Bless you, Una")
  expect play.has_just_printed("(Una glows.)") and play.has_just_printed("(Morag grins")
  expect play.just_printed.has("Grudges: Una against Morag")
}
