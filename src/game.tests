// These tests play whole games, and go by what was printed.
import ./deeds { Deed }
import ./games/judge
import ./games/play { Move, Play, teased_in, thump }
import ./village { Person, leader, neighbors }

// The judge is told what a player isn't.
pub fn village_of(game: Game) -> Village { game.village }

// Returns how many of forty villages are won by playing this way.
fn wins(next_move: fn(Int) -> Move) -> Int {
  var won = 0
  for seed in 0..40 {
    var play = Play.of_length(u32(seed), 7 + seed % 2), turn = 0
    while not play.is_over() {
      expect turn < 60
      play.make(next_move(turn))
      turn += 1
    }

    if play.is_won() { won += 1 }
  }

  won
}

test "a leader who looks after everyone nearly always wins" { expect wins(_ => :take_hint) >= 36 }

test "a leader who only passes, only flatters or picks on one woman seldom does" {
  expect wins(turn => if turn % 2 == 0 { :pass } else { :deny }) <= 4
  expect wins(turn => :praise(neighbors[turn % 5])) <= 4
  expect wins(turn => :tell(:effie, Deed.all[turn % 18])) <= 4
}

type Length = Int where 5 <= it <= 18

test "whatever is sung, the printed song keeps the rules" (
  seed: u32,
  length: Length,
  moves: List<Move>,
) {
  var play = Play.of_length(seed, length)
  for move in moves {
    if not play.is_over() { play.make(move) }
  }

  judge.expect_rules(play)
}

test "long games keep the rules to the end" {
  seed = each(0..28)
  var play = Play.of_length(u32(seed), 5 + seed % 14), rng = random.new(seed)
  while not play.is_over() {
    judge.expect_learned(play, play.verses())
    tale = rng.choice(play.game.village.tales) else panic("no tales")
    play.make(match rng.below(6) {
      0 => :pass
      1 => :tell_two(tale.about, neighbors[rng.below(5)], tale.deed)
      2 => :ask(tale.witnesses[0], tale.about)
      else => :take_hint
    })
  }

  judge.expect_rules(play)
}

// After two diversions, the leader may be asked for her answer while a neighbor waits behind her.
test "a leader who pounces on a woman before her answer is refused" {
  var refusals = 0
  for seed in 0..40 {
    var play = Play.of_length(u32(seed), 7 + seed % 6)
    for person in [Person.morag, :effie] { play.make(:praise(person)) }
    play.make(:tell_two(:kirsty, :una, :goat))
    judge.expect_rules(play)
    for person in play.verses().last_items(1).flat_map(teased_in) {
      play.make(if seed % 2 == 0 { :banter(person) } else { :praise(person) })
    }

    play.make(:deny)
    judge.expect_rules(play)
    refusals += play.printed.count(line => line.ends_with("until she's had her answer."))
  }

  expect refusals > 0
}

test "a refused line or a hint changes nothing that follows" (seed: u32) {
  var plain = Play.of_length(seed, 7), fumbling = Play.of_length(seed, 7)
  for person in neighbors {
    if plain.is_over() { break }
    fumbling.make(:miscount)
    fumbling.enter("7 sheep")
    fumbling.enter("/hint")
    fumbling.make(:banter(person))
    plain.make(:banter(person))
  }

  expect fumbling.verses() == plain.verses()
}

test "a refrain loses the spaces around it, and nothing else" {
  edge = each("", ".", "...", "!", "?", ",", "-", "'", "\"", "7", "Ò", "o\u{300}", "ля", "🎵")
  given = "{edge}Hi  RI\t{edge} o{edge}"
  var game = Game(1)
  _ = game.respond(" \t{given}  ")
  expect game.respond("Thump the cloth along")
    .has("  Mairi   Thump the cloth along\n  All         {given}")
}

test "a refused refrain or opening line changes nothing that follows" (seed: u32) {
  var plain = Play.of_length(seed, 7)
  (refrain, opening) = (plain.refrain, plain.opening)
  var fumbling = Play { game: Game(seed), refrain, opening }
  for line in ["...", "Hi ro, Una", "/hint", refrain, "Too short", "7 sheep on the hill", "/pass"] {
    fumbling.enter(line)
  }

  expect fumbling.verses() == []
  fumbling.enter(opening)
  for person in [Person.kirsty, :una] {
    fumbling.make(:banter(person))
    plain.make(:banter(person))
  }

  expect fumbling.verses() == plain.verses()
}

test "a player who follows the hints isn't blamed for a line that she has sung before" {
  play = Play.of_length(6, 5).following_hints()
  expect not play.printed.any(line => line.contains("had that verse already"))
}

test "/who marks a tale once it has been sung" {
  var play = Play.of_length(1, 7)
  expect not play.game.respond("/who")[0].contains("(sung)")
  play.make(:take_hint)
  expect play.game.respond("/who")[0].contains("(sung)")
}

test "any line at all is either sung or refused" (lines: List<Text>, bytes: List<u8>) {
  var game = Game(1)
  _ = game.respond(bytes)
  for line in lines {
    if game.prompt() is not none { _ = game.respond(line) }
  }
}

test "the introduction and /who say who are friends" {
  var play = Play.of_length(7, 7)
  friends = "Morag and Effie are friends, and so are Kirsty and Una. Ishbel keeps to herself."
  expect play.game.introduction().lines().has(friends)
  expect play.game.respond("/who")[0].lines().has(friends)
}

fn Play.session(self) -> Session {
  :singing(waulking) = @game.stage else panic("the song isn't being sung")
  waulking
}

fn Play.tales_told(self) -> List<(Person, List<Person>, List<Deed>)> {
  @verses().map(verse => (verse.singer, teased_in(verse), verse.reading.deeds))
}

test "a question draws out a tale that the leader never saw" {
  play = Play(7, [thump, "Morag, what did Effie do?"])
  expect play.tales_told()[2] == (:morag, [:effie], [:boat]) and play.verses()[3].singer == :effie
  expect play.has_printed("(Effie can hardly sing for laughing.)")
  expect play.session().song.verses[1].teases == []
  expect play.listed(:effie).has("sank her father's boat and blamed a whale (heard from Morag)")
}

test "a woman who saw nothing has nothing to tell" {
  play = Play(7, [thump, "Ishbel, what of Kirsty, then?"])
  expect play.verses()[2..].map(verse => (verse.singer, verse.reading.gist))
    == [(:ishbel, :no_news)]
  expect play.session().work_done() == 3
  expect play.has_printed("Ishbel willing") and not play.has_printed("Wanting a rest")
}

test "a friend who is asked passes over the sore tale" {
  play = Play(4, [thump, "Kirsty, what of Una, then?"])
  expect play.verses()[2].reading.gist == :no_news
  expect not play.listed(:una).any(tale => tale.contains("whisky"))
  expect Play(7, [thump, "Kirsty, what of Una, then?"]).tales_told()[2] == (:kirsty, [:una], [:tea])
}

test "a woman who wants a rest is left be" {
  play = Play(7, [thump, "Effie talks to all her hens", "Morag, what did Effie do?"])
  expect play.verses().last_items(2).map(verse => (verse.singer, verse.reading.gist))
    == [(leader, :question), (:morag, :mercy)]
}

test "a line with no question mark, or with a tale in it, teases both women" {
  play = Play(7, [thump, each("Morag, what of Una, then", "Morag, does Una still snore?")])
  expect play.session().song.verses[1].teases.map(gossip => gossip.about) == [:morag, :una]
}

test "a question is refused while the leader owes an answer, and nothing changes" {
  var refusals = 0
  for seed in 0..10 {
    var play = Play(u32(seed), [thump])
    while not play.is_over() and play.session().song.waiting.is_empty() { play.make(:take_hint) }
    if play.is_over() { continue }
    before = play.game.respond("/who")
    expect play.game.respond("Morag, what of Una, then?") == ["Every eye is on you. Answer first."]
    expect play.game.respond("/who") == before
    refusals += 1
  }

  expect refusals > 0
}

test "a question may open the song" {
  play = Play(7, ["Morag, and Una?"])
  expect play.session().song.beats == 5
  expect play.printed.has("  Morag   Una burnt the bread")
}

test "a tale that stings starts a grudge, which praise of both women ends" {
  var play = Play(7, [thump, "Morag, what of Una, then?"])
  expect play.tales_told()[2] == (:morag, [:una], [:bannock])
  expect play.printed.any(line => line.starts_with("Grudges: Una against Morag"))

  (is_peace, sung) = (each(true, false), play.verses().size)
  play.enter(if is_peace { "Morag and Una are kind" } else { "Una has a heart of gold" })
  expect play.has_just_printed("Una against Morag") != is_peace
  expect play.has_just_printed("(Una lets go of her grudge against Morag.)") == is_peace
  if is_peace {
    expect play.verses()[sung..].map(verse => verse.singer) == [leader, :morag, :una]
  }
}

test "a song that's won ends with its first line, and then the status and the closing words" {
  play = Play(7, [thump]).following_hints()
  expect play.offers.size == 16
  expect play.printed.last_items(10) == [
    "  Kirsty  Ghost? You've got the wrong girl there",
    "  All         Hi ro",
    "          (Kirsty can hardly sing for laughing.)",
    "          (Una takes up your first line, to bring the song home.)",
    "  Una     Thump the cloth and pass it on",
    "  All         Hi ro",
    "Cloth [##############################]",
    "Morag merry, Effie merry, Ishbel merry, Kirsty merry, Una merry",
    "The cloth is done, in 45 verses: thick, soft, and a hand narrower than it was.",
    "Nobody will go home. They'll be singing this one in Ardvannay for years.",
  ]
}

test "a song that's won by the leader's own answer is brought home" {
  play = Play(6, [thump]).following_hints()
  expect play.offers.size == 15 and play.offers[14].line == "Aye, I wrote love notes, so there"
  expect play.from_homecoming()[1] == "  Ishbel  Thump the cloth and pass it on"
  expect play.has_printed("The cloth is done, in 45 verses")
}

test "the table doesn't lose heart at hearing the first line again" {
  play = Play(3, ["Round and round it goes"]).following_hints()
  ending = play.from_homecoming()
  expect ending[1] == "  Ishbel  Round and round it goes"
  expect ending[4] == "Morag quiet, Effie quiet, Ishbel merry, Kirsty quiet, Una quiet"
  expect play.has_printed("The cloth is done, in 51 verses")
}

test "the first line and the refrain come back just as they were typed" {
  play = Play(3, ["Dry the tweed beside the fi-re!"], "Hì rì, hò ro!").following_hints()
  expect play.from_homecoming()[1..3]
    == ["  Kirsty  Dry the tweed beside the fi-re!", "  All         Hì rì, hò ro!"]
  expect play.has_printed("The cloth is done, in 43 verses")
}

test "bringing the song home ends no grudge" {
  play = Play(113, [thump]).following_hints()
  expect play.from_homecoming()[1] == "  Ishbel  Thump the cloth and pass it on"
  expect play.has_printed("The cloth is done, in 46 verses")
  expect play.printed.last()?.ends_with("but Effie and Kirsty aren't speaking.") == true
}

test "a song that's lost or broken off isn't brought home" {
  lost = Play(7, [thump, "Morag is a wicked hag", "Morag is an ugly hag"])
  expect lost.has_printed("Morag lets go of the cloth") and lost.has_printed("After 5 verses")
  quit = Play(7, [thump, "/quit"])
  expect quit.printed.last() == screen.broken_off
  for play in [lost, quit] {
    expect play.taken_up_at() is none
    expect play.printed.count(line => line.contains(thump)) == 1
  }
}

test "a song keeps the rules when it's brought home, whatever its first line says" {
  kind = each(0..7)
  var won = 0
  for seed in 0..10 {
    about = neighbors[seed % 5]
    other = neighbors[(seed + 1 + seed / 5) % 5]
    tales = Game(u32(seed)).village.tales.filter(tale => tale.about == about)
    (sore, harmless) = (tales[0].deed.phrases()[0], tales[1].deed.phrases()[0])
    (opening, end) = match kind {
      0 => ("{about.called} {sore}", "")
      1 => ("{about.called} {harmless}", "")
      2 => ("{about.called}, {other.called} {sore}", "")
      3 => ("{about.called} the hag {sore}", "")
      4 => ("Morag, Effie, Ishbel, Kirsty, Una", "")
      5 => ("{about.called} is kind", "")
      else => ("{about.called}, and {other.called}", "?")
    }

    play = Play.of_length(u32(seed), 10, opening, end).following_hints()
    judge.expect_rules(play)
    if play.is_won() { won += 1 }
  }

  expect won >= 5
}

const amends_made = "Morag quiet, Effie quiet, Ishbel willing, Kirsty willing, Una willing"

test "praise makes amends, though it has a word of her sore tale" {
  play = Play(7, ["Effie is a hag, O", "Bonnie Effie, my love"])
  expect play.has_just_printed("(Effie glows.)") and play.just_printed.has(amends_made)
}

test "praise doesn't offend Ishbel as a made-up tale" {
  play = Play(7, ["Ishbel is a bonnie cook"])
  expect play.has_just_printed("(Ishbel glows.)") and play.has_just_printed("Ishbel merry")
}

test "a tale in the game's own words still stings, and so does a cruel word beside a kind one" {
  expect Play(7, ["Kirsty poached the laird's best fish"]).has_just_printed("(Kirsty reddens")
  expect Play(7, ["Bonnie Effie is a hag"]).has_just_printed("(Effie goes white")
}

// Returns what follows a line that's sung while Una bears Morag a grudge.
fn during_grudge(line: Str) -> Play { Play(7, [thump, "Morag, what of Una, then?", line]) }

test "praise of both ends a grudge, though it has a tale's word" {
  play = during_grudge("Kind Morag, kind Una, love")
  expect play.has_just_printed("(Morag glows.)") and play.has_just_printed("(Una glows.)")
  expect play.has_just_printed("Una lets go of her grudge")
    and not play.has_just_printed("Grudges:")
}

test "an insult in the next sentence isn't for the woman who was praised" {
  play = Play(7, ["Morag is kind. You hag, Una!"])
  expect play.has_just_printed("(Morag glows.)") and play.has_just_printed("(Una goes white")
  expect play.just_printed.has(
    "Morag merry, Effie willing, Ishbel willing, Kirsty willing, Una flagging"
  )
}

test "a blessing in the next sentence isn't for the woman who was teased, and ends no grudge" {
  play = during_grudge("Morag snores. Bless you, Una")
  expect play.has_just_printed("(Una glows.)") and play.has_just_printed("(Morag grins")
  expect play.just_printed.has("Grudges: Una against Morag")
}

test "what the leader says of herself isn't for the woman whom she goes on to tease" {
  line = each("I'm a fool, but Una snores", "I wrote love notes, Una snores")
  expect Play(7, [line]).has_just_printed("(Una can hardly sing for laughing.)")
}

test "an apology or a declaration of love still reaches her" {
  expect Play(7, ["I'm sorry, Effie, my love"]).has_just_printed("(Effie glows.)")
  expect Play(7, ["I love you, Morag, my lass"]).has_just_printed("(Morag glows.)")
}

test "a sentence that only adds a name shares the tale before it" {
  opening = Play(7, ["Morag snores. Una too"]).session().song.verses[0]
  expect opening.teases.map(gossip => (gossip.about, gossip.deed))
    == [(:morag, some(:snore)), (:una, some(:snore))]
}

test "praise with an apostrophe in it makes amends" {
  play = Play(7, ["Effie is a hag, O", "Effie is so gen'rous"])
  expect play.has_just_printed("(Effie glows.)") and play.just_printed.has(amends_made)
}

test "a sore tale with an apostrophe in it stings, in the beats that it always had" {
  (seed, line) =
    each<(u32, Str)>((7, "Effie kiss'd him on the shore"), (682, "Effie's been out kissin', O"))
  play = Play(seed, [line])
  expect play.has_just_printed("(Effie reddens") and play.has_just_printed("Effie flagging")
  expect play.session().song.beats == 7
}

test "a friend doesn't repeat a sore tale that had an apostrophe in it" {
  play = Play(each(682, 237), ["Effie's been out kissin', O"]).following_hints()
  morags = play.printed.filter(line => line.starts_with("  Morag "))
  expect morags.filter(line => line.lower_ascii().contains("kiss")) == []
}

test "a friend doesn't bring home a sore tale that was sung before the name" {
  play = Play(218, ["You stole a kiss, Effie, and hid a dram"]).following_hints()
  ending = play.from_homecoming()
  expect ending[1] == "  Una     You stole a kiss, Effie, and hid a dram"
  expect ending[3].starts_with("  Effie ") and ending[5].starts_with("Cloth [")
  expect play.has_printed("The cloth is done, in 48 verses")
}

test "a friend doesn't bring home a sore tale that was heard as praise" {
  play = Play(7, ["Effie stole a kiss, bless her"]).following_hints()
  ending = play.from_homecoming()
  expect ending[1] == "  Ishbel  Effie stole a kiss, bless her"
  expect ending[3].starts_with("Cloth [")
  expect play.has_printed("The cloth is done, in 48 verses")
}

// Returns what follows the leader's answer to "Mairi bought five hats".
fn answered_with(line: Str) -> Play {
  lead_up = [thump, "/pass", "/pass"]
  expect Play(1, lead_up).just_printed.has("  Effie   Mairi bought five hats, she did")
  Play(1, lead_up + [line])
}

test "a confession cheers the table, though it has a no in it" {
  play = answered_with(
    each(
      "I did, I can't deny it",
      "I did, don't tell my mother",
      "I cannot deny it, girls",
      "I won't lie, I did it, aye",
    )
  )
  expect play.has_just_printed("The table roars") and not play.has_just_printed("sniffs")
}

test "a denial annoys the witness, though it has a yes in it" {
  play = answered_with(each("True? No, never in my life", "I did not buy any hats"))
  expect play.has_just_printed("(Effie saw it with her own eyes, and sniffs.)")
  expect not play.has_just_printed("The table roars")
}
