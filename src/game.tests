// These tests play whole games, and judge them by what was printed. The judge counts and reads each
// verse by hand, and asks the program only who really did and saw what.
import ./by_hand { Reading }
import ./deeds { Deed }
import ./games/play { Move, Play, thump }
import ./village { Person, Tale, leader, neighbors }

// Returns how many of forty villages are won by playing this way.
fn wins(next_move: fn(Int) -> Move) -> Int {
  var won = 0
  for seed in 0..40 {
    var play = Play.of_length(u32(seed), 7 + seed % 2), turn = 0
    while not play.is_over() {
      expect turn < 60
      play.make(next_move(turn))
      turn += 1
    }

    if play.is_won() { won += 1 }
  }

  won
}

test "a leader who looks after everyone nearly always wins" { expect wins(_ => :take_hint) >= 36 }

test "a leader who only passes, only flatters or picks on one woman seldom does" {
  expect wins(turn => if turn % 2 == 0 { :pass } else { :deny }) <= 4
  expect wins(turn => :praise(neighbors[turn % 5])) <= 4
  expect wins(turn => :tell(:effie, Deed.all[turn % 18])) <= 4
}

data Printed { singer: Person, words: Text, reading: Reading }

// Reads the verses back from the screen, and expects the refrain after each.
fn Play.verses(self) -> List<Printed> {
  taken_up_at = @taken_up_at()
  var verses = List<Printed>()
  for at, line in @printed {
    for singer in Person.all {
      if line.strip_prefix("  {singer.called} ") is some(words) {
        expect @printed[at + 1] == "  All         {@refrain}"

        // A question that's given back is still a question, even from one of its two women.
        is_asked = verses.size == taken_up_at and verses[0].reading.gist is :question
        reading = by_hand.read(if is_asked { leader } else { singer }, words.trim())
        verses.push(Printed { singer, words: words.trim(), reading })
      }
    }
  }

  expect @printed.count(line => line.starts_with("  All ")) == verses.size
  verses
}

fn teased_in(verse: Printed) -> List<Person> {
  if verse.reading.gist is :tease { verse.reading.named } else { [] }
}

// An echo is a word of an earlier verse, or sums up its deed.
fn is_echo_of(word: Text, heard: Printed) -> Bool {
  by_hand.words(heard.words).has(word) or heard.reading.deeds.any(deed => deed.topic == word)
}

fn expect_honest(verse: Printed, earlier: [Printed], village: Village) {
  expect verse.reading.gist is not :praise and verse.reading.named.size <= 1
  about = teased_in(verse).first() else verse.singer
  for deed in verse.reading.deeds {
    expect village.tales.any(tale => {
      tale.about == about
        and tale.deed == deed
        and (about == verse.singer or tale.witnesses.has(verse.singer))
    })
  }

  word = verse.reading.echo else return
  expect earlier.any(heard => teased_in(heard).has(about) and is_echo_of(word, heard))
}

fn expect_loyal(verse: Printed, village: Village) {
  about = teased_in(verse).first() else return
  pair = [verse.singer.called, about.called].sorted().join(" ")
  if pair != "Effie Morag" and pair != "Kirsty Una" { return }
  for tale in village.tales.filter(tale => tale.about == about and tale.is_sore) {
    expect not verse.reading.deeds.has(tale.deed)
    if verse.reading.echo is some(word) {
      expect word != tale.deed.topic and not by_hand.words(tale.deed.phrases()[0]).has(word)
    }
  }
}

// A neighbor answers the tease that she was given, and not some other.
fn expect_answer(verse: Printed, tease: Printed) {
  expect verse.reading.gist is :denial | :confession | :brush_off
  if verse.reading.gist is :confession and not tease.reading.deeds.is_empty() {
    expect verse.reading.deeds == tease.reading.deeds
  }

  // Hearsay may have no room for its word, which the answer then recalls.
  is_bare = tease.singer != leader and tease.reading.deeds.is_empty() and tease.reading.echo is none
  if verse.reading.echo is some(word) and not is_bare { expect is_echo_of(word, tease) }
}

// The woman asked replies at once, and about the right woman.
fn expect_reply(verse: Printed, question: Printed) {
  expect verse.singer == question.reading.named[0]
  expect verse.reading.gist is :mercy | :no_news or teased_in(verse) == question.reading.named[1..]
}

data Debt { to: Person, tease: Printed }

// A line is sung at once if it has the beats, names nobody who is owed an answer, and isn't a
// question in place of an answer. Otherwise it's refused.
fn Play.expect_offers_judged(self, verses: [Printed], at: Int, owed: [Debt]) {
  for index, offer in @offers {
    if offer.at != at { continue }
    reading = by_hand.read(leader, offer.line)
    is_fair = by_hand.beats(offer.line) == @length()
      and not owed.any(debt => reading.named.has(debt.to) or reading.gist is :question)
    is_sung = @offers.get(index + 1)?.at != at and verses.get(at)?.singer == leader
    expect is_sung == is_fair
    if is_sung { expect verses[at].words == offer.line }
  }
}

// Returns the tales that /who lists under a woman.
fn Play.listed(self, person: Person) -> List<Text> {
  var game = copy @game, tales = List<Text>(), is_hers = false
  for line in game.respond("/who")[0].lines() {
    if not line.starts_with(" ") {
      is_hers = line.starts_with(person.called)
    } else if is_hers {
      tales.push(line.trim())
    }
  }

  tales
}

// A challenge may have no room for its deed, which is then the one that has just been denied.
fn is_affirmed_at(verses: [Printed], at: Int, tale: Tale) -> Bool {
  verse = verses[at]
  if verse.singer == leader { return false }
  if (teased_in(verse).first() else verse.singer) != tale.about { return false }
  if verse.reading.deeds.has(tale.deed) { return true }
  by_hand.is_testimony(verse.words)
    and verses[..at].last_where(other => teased_in(other).has(tale.about)) is some(tease)
    and is_echo_of(tale.deed.topic, tease)
}

// Beside what the leader saw, /who lists just the true tales that she has heard a neighbor affirm.
fn Play.expect_learned(self, verses: [Printed]) {
  for person in neighbors {
    var learned = List<Text>()
    for tale in @game.village.tales {
      if tale.about != person or tale.witnesses.has(leader) { continue }
      for at, verse in verses {
        if is_affirmed_at(verses, at, tale) {
          learned.push("{tale.deed.story()} (heard from {verse.singer.called})")
          break
        }
      }
    }

    listed = @listed(person)
    expect listed.filter(line => line.contains("heard from")) == learned
    expect listed.size == 2 + learned.size
  }
}

// Works out the grudges from the verses and the stings, and expects each status to list just those.
fn Play.expect_grudges(self, verses: [Printed]) {
  var grudges = List<(Person, Person)>(), sung = 0
  for at, line in @printed {
    if line.starts_with("  All ") {
      praise = verses[sung].reading
      sung += 1
      if praise.gist is :praise {
        grudges.retain(
          ((bearer, teller)) => not (praise.named.has(bearer) and praise.named.has(teller))
        )
      }
    } else if line.ends_with("reddens: that was a sore point.)") {
      bearer = verses[sung - 1].singer
      tease =
        verses[..sung].last_where(verse => teased_in(verse).has(bearer)) else panic("no tease")
      if tease.singer != leader { grudges.push((bearer, tease.singer)) }
      expect (@printed[at + 1].trim()
          == "({bearer.called} bears {tease.singer.called} a grudge for that.)")
        == (tease.singer != leader)
    } else if line.starts_with("Cloth [") {
      listed = grudges.map(((bearer, teller)) => "{bearer.called} against {teller.called}")
      shown = @printed[at..].first_items(3).filter(status => status.starts_with("Grudges"))
      expect shown == if listed.is_empty() { [] } else { ["Grudges: {listed.join(", ")}"] }
    }
  }

  expect @has_printed("aren't speaking") == (@is_won() and not grudges.is_empty())
}

const homecoming = " takes up your first line, to bring the song home.)"

// Returns how many verses had been sung when a neighbor took up the first line.
fn Play.taken_up_at(self) -> Int? {
  at = try @printed.find_where(line => line.ends_with(homecoming))
  @printed[..at].count(line => line.starts_with("  All "))
}

// Strikes out each woman as the verses are read backward, until one is left or the verses run out.
fn longest_silent(among: [Person], verses: [Printed]) -> Person {
  var left = copy among
  for verse in reverse verses {
    if left.size > 1 { left.retain(person => person != verse.singer) }
  }

  left[0]
}

fn shames_friend(singer: Person, verse: Printed, village: Village) -> Bool {
  village.tales.any(tale => {
    [singer.called, tale.about.called].sorted().join(" ") is "Effie Morag" | "Kirsty Una"
      and tale.is_sore
      and verse.reading.named.has(tale.about)
      and verse.reading.deeds.has(tale.deed)
  })
}

// A song that's won is brought home once, and no other is.
fn Play.expect_homecoming(self, verses: [Printed]) {
  expect @printed.count(line => line.ends_with(homecoming)) == if @is_won() { 1 } else { 0 }
  at = @taken_up_at() else return
  loyal = neighbors.filter(singer => not shames_friend(singer, verses[0], @game.village))
  singer = longest_silent(loyal, verses[..at])
  ending = @from_homecoming()
  expect ending[..2]
    == ["          ({singer.called}{homecoming}", "  {singer.called.pad_end(8)}{verses[0].words}"]

  // Only the answers that it's owed come after it, and with no asides.
  teased = teased_in(verses[0]).filter(person => person != singer)
  expect verses[at + 1..].map(verse => verse.singer) == teased
  expect ending[3 + 2 * teased.size].starts_with("Cloth [")
  expect @has_printed("The cloth is done, in {verses.size} verses:")
}

// Returns what was printed from the aside on.
fn Play.from_homecoming(self) -> [Text] {
  @printed[(@printed.find_where(line => line.ends_with(homecoming)) else panic("no homecoming"))..]
}

fn Play.expect_rules(self) {
  verses = @verses()
  taken_up_at = @taken_up_at()
  @expect_homecoming(verses)
  @expect_grudges(verses)
  if not @is_over() { @expect_learned(verses) }
  var owed = List<Debt>()
  for at, verse in verses {
    @expect_offers_judged(verses, at, owed)
    expect by_hand.beats(verse.words) == @length()
    if at == taken_up_at {
      expect verse.words == verses[0].words
    } else if verse.singer != leader {
      expect_honest(verse, verses[..at], @game.village)
    }

    expect_loyal(verse, @game.village)

    // Answers come in turn, and nobody answers who wasn't teased.
    if owed.any(debt => debt.to == verse.singer) {
      debt = owed.remove(0)
      expect debt.to == verse.singer
      if verse.singer != leader { expect_answer(verse, debt.tease) }
    } else if verse.singer == leader {
      expect owed.is_empty()
      if verse.reading.gist is :question { expect_reply(verses[at + 1], verse) }
    } else if at != taken_up_at and verses[at - 1].reading.gist is not :question {
      expect verse.reading.gist is :tease | :small_talk
    }

    for person in teased_in(verse) {
      expect not owed.any(debt => debt.to == person)
      owed.push(Debt { to: person, tease: verse })
    }
  }

  @expect_offers_judged(verses, verses.size, owed)
  expect owed.is_empty() or owed[0].to == leader
  if owed.first() is some(debt) {
    expect (@game.prompt() else "").starts_with("{debt.tease.singer.called} means you!")
  }

  if @is_over() {
    expect owed.is_empty()
    for line in @printed {
      if line.cut_text(" lets go of the cloth") is (name, some(_)) {
        expect @printed.any(status => status.contains("{name} leaving"))
      }
    }

    expect @is_won() == not @printed.any(line => line.contains(" leaving"))
    if @is_won() {
      expect @printed.any(line => line.starts_with("Cloth [{"#".repeat(30)}]"))
    }
  }
}

type Length = Int where 5 <= it <= 18

test "whatever is sung, the printed song keeps the rules" (
  seed: u32,
  length: Length,
  moves: List<Move>,
) {
  var play = Play.of_length(seed, length)
  for move in moves {
    if not play.is_over() { play.make(move) }
  }

  play.expect_rules()
}

test "long games keep the rules to the end" {
  seed = each(0..28)
  var play = Play.of_length(u32(seed), 5 + seed % 14), rng = random.new(seed)
  while not play.is_over() {
    play.expect_learned(play.verses())
    tale = rng.choice(play.game.village.tales) else panic("no tales")
    play.make(match rng.below(6) {
      0 => :pass
      1 => :tell_two(tale.about, neighbors[rng.below(5)], tale.deed)
      2 => :ask(tale.witnesses[0], tale.about)
      else => :take_hint
    })
  }

  play.expect_rules()
}

// After two diversions, the leader may be asked for her answer while a neighbor waits behind her.
test "a leader who pounces on a woman before her answer is refused" {
  var refusals = 0
  for seed in 0..40 {
    var play = Play.of_length(u32(seed), 7 + seed % 6)
    for person in [Person.morag, :effie] { play.make(:praise(person)) }
    play.make(:tell_two(:kirsty, :una, :goat))
    play.expect_rules()
    for person in play.verses().last_items(1).flat_map(teased_in) {
      play.make(if seed % 2 == 0 { :banter(person) } else { :praise(person) })
    }

    play.make(:deny)
    play.expect_rules()
    refusals += play.printed.count(line => line.ends_with("until she's had her answer."))
  }

  expect refusals > 0
}

test "a refused line or a hint changes nothing that follows" (seed: u32) {
  var plain = Play.of_length(seed, 7), fumbling = Play.of_length(seed, 7)
  for person in neighbors {
    if plain.is_over() { break }
    fumbling.make(:miscount)
    fumbling.enter("7 sheep")
    fumbling.enter("/hint")
    fumbling.make(:banter(person))
    plain.make(:banter(person))
  }

  expect fumbling.verses() == plain.verses()
}

test "a refrain loses the spaces around it, and nothing else" {
  edge = each("", ".", "...", "!", "?", ",", "-", "'", "\"", "7", "Ò", "o\u{300}", "ля", "🎵")
  given = "{edge}Hi  RI\t{edge} o{edge}"
  var game = Game(1)
  _ = game.respond(" \t{given}  ")
  expect game.respond("Thump the cloth along")
    .has("  Mairi   Thump the cloth along\n  All         {given}")
}

test "a refused refrain or opening line changes nothing that follows" (seed: u32) {
  var plain = Play.of_length(seed, 7)
  (refrain, opening) = (plain.refrain, plain.opening)
  var fumbling = Play { game: Game(seed), refrain, opening }
  for line in ["...", "Hi ro, Una", "/hint", refrain, "Too short", "7 sheep on the hill", "/pass"] {
    fumbling.enter(line)
  }

  expect fumbling.verses() == []
  fumbling.enter(opening)
  for person in [Person.kirsty, :una] {
    fumbling.make(:banter(person))
    plain.make(:banter(person))
  }

  expect fumbling.verses() == plain.verses()
}

test "a player who follows the hints isn't blamed for a line that she has sung before" {
  play = Play.of_length(6, 5).following_hints()
  expect not play.printed.any(line => line.contains("had that verse already"))
}

test "/who marks a tale once it has been sung" {
  var play = Play.of_length(1, 7)
  expect not play.game.respond("/who")[0].contains("(sung)")
  play.make(:take_hint)
  expect play.game.respond("/who")[0].contains("(sung)")
}

test "any line at all is either sung or refused" (lines: List<Text>, bytes: List<u8>) {
  var game = Game(1)
  _ = game.respond(bytes)
  for line in lines {
    if game.prompt() is not none { _ = game.respond(line) }
  }
}

test "the introduction and /who say who are friends" {
  var play = Play.of_length(7, 7)
  friends = "Morag and Effie are friends, and so are Kirsty and Una. Ishbel keeps to herself."
  expect play.game.introduction().lines().has(friends)
  expect play.game.respond("/who")[0].lines().has(friends)
}

fn Play.session(self) -> Session {
  :singing(waulking) = @game.stage else panic("the song isn't being sung")
  waulking
}

fn Play.tales_told(self) -> List<(Person, List<Person>, List<Deed>)> {
  @verses().map(verse => (verse.singer, teased_in(verse), verse.reading.deeds))
}

test "a question draws out a tale that the leader never saw" {
  play = Play(7, [thump, "Morag, what did Effie do?"])
  expect play.tales_told()[2] == (:morag, [:effie], [:boat]) and play.verses()[3].singer == :effie
  expect play.has_printed("(Effie can hardly sing for laughing.)")
  expect play.session().song.verses[1].teases == []
  expect play.listed(:effie).has("sank her father's boat and blamed a whale (heard from Morag)")
}

test "a woman who saw nothing has nothing to tell" {
  play = Play(7, [thump, "Ishbel, what of Kirsty, then?"])
  expect play.verses()[2..].map(verse => (verse.singer, verse.reading.gist))
    == [(:ishbel, :no_news)]
  expect play.session().work_done() == 3
  expect play.has_printed("Ishbel willing") and not play.has_printed("Wanting a rest")
}

test "a friend who is asked passes over the sore tale" {
  play = Play(4, [thump, "Kirsty, what of Una, then?"])
  expect play.verses()[2].reading.gist == :no_news
  expect not play.listed(:una).any(tale => tale.contains("whisky"))
  expect Play(7, [thump, "Kirsty, what of Una, then?"]).tales_told()[2] == (:kirsty, [:una], [:tea])
}

test "a woman who wants a rest is left be" {
  play = Play(7, [thump, "Effie talks to all her hens", "Morag, what did Effie do?"])
  expect play.verses().last_items(2).map(verse => (verse.singer, verse.reading.gist))
    == [(leader, :question), (:morag, :mercy)]
}

test "a line with no question mark, or with a tale in it, teases both women" {
  play = Play(7, [thump, each("Morag, what of Una, then", "Morag, does Una still snore?")])
  expect play.session().song.verses[1].teases.map(gossip => gossip.about) == [:morag, :una]
}

test "a question is refused while the leader owes an answer, and nothing changes" {
  var refusals = 0
  for seed in 0..10 {
    var play = Play(u32(seed), [thump])
    while not play.is_over() and play.session().song.waiting.is_empty() { play.make(:take_hint) }
    if play.is_over() { continue }
    before = play.game.respond("/who")
    expect play.game.respond("Morag, what of Una, then?") == ["Every eye is on you. Answer first."]
    expect play.game.respond("/who") == before
    refusals += 1
  }

  expect refusals > 0
}

test "a question may open the song" {
  play = Play(7, ["Morag, and Una?"])
  expect play.session().song.beats == 5
  expect play.printed.has("  Morag   Una burnt the bread")
}

test "a tale that stings starts a grudge, which praise of both women ends" {
  var play = Play(7, [thump, "Morag, what of Una, then?"])
  expect play.tales_told()[2] == (:morag, [:una], [:bannock])
  expect play.printed.any(line => line.starts_with("Grudges: Una against Morag"))

  (is_peace, sung) = (each(true, false), play.verses().size)
  play.enter(if is_peace { "Morag and Una are kind" } else { "Una has a heart of gold" })
  expect play.has_just_printed("Una against Morag") != is_peace
  expect play.has_just_printed("(Una lets go of her grudge against Morag.)") == is_peace
  if is_peace {
    expect play.verses()[sung..].map(verse => verse.singer) == [leader, :morag, :una]
  }
}

test "a song that's won ends with its first line, and then the status and the closing words" {
  play = Play(7, [thump]).following_hints()
  expect play.offers.size == 16
  expect play.printed.last_items(10) == [
    "  Kirsty  Ghost? You've got the wrong girl there",
    "  All         Hi ro",
    "          (Kirsty can hardly sing for laughing.)",
    "          (Una takes up your first line, to bring the song home.)",
    "  Una     Thump the cloth and pass it on",
    "  All         Hi ro",
    "Cloth [##############################]",
    "Morag merry, Effie merry, Ishbel merry, Kirsty merry, Una merry",
    "The cloth is done, in 45 verses: thick, soft, and a hand narrower than it was.",
    "Nobody will go home. They'll be singing this one in Ardvannay for years.",
  ]
}

test "a song that's won by the leader's own answer is brought home" {
  play = Play(6, [thump]).following_hints()
  expect play.offers.size == 15 and play.offers[14].line == "Aye, I wrote love notes, so there"
  expect play.from_homecoming()[1] == "  Ishbel  Thump the cloth and pass it on"
  expect play.has_printed("The cloth is done, in 45 verses")
}

test "the table doesn't lose heart at hearing the first line again" {
  play = Play(3, ["Round and round it goes"]).following_hints()
  ending = play.from_homecoming()
  expect ending[1] == "  Ishbel  Round and round it goes"
  expect ending[4] == "Morag quiet, Effie quiet, Ishbel merry, Kirsty quiet, Una quiet"
  expect play.has_printed("The cloth is done, in 51 verses")
}

test "the first line and the refrain come back just as they were typed" {
  play = Play(3, ["Dry the tweed beside the fi-re!"], "Hì rì, hò ro!").following_hints()
  expect play.from_homecoming()[1..3]
    == ["  Kirsty  Dry the tweed beside the fi-re!", "  All         Hì rì, hò ro!"]
  expect play.has_printed("The cloth is done, in 43 verses")
}

test "bringing the song home ends no grudge" {
  play = Play(113, [thump]).following_hints()
  expect play.from_homecoming()[1] == "  Ishbel  Thump the cloth and pass it on"
  expect play.has_printed("The cloth is done, in 46 verses")
  expect play.printed.last()?.ends_with("but Effie and Kirsty aren't speaking.") == true
}

test "a song that's lost or broken off isn't brought home" {
  lost = Play(7, [thump, "Morag is a wicked hag", "Morag is an ugly hag"])
  expect lost.has_printed("Morag lets go of the cloth") and lost.has_printed("After 5 verses")
  quit = Play(7, [thump, "/quit"])
  expect quit.printed.last() == screen.broken_off
  for play in [lost, quit] {
    expect play.taken_up_at() is none
    expect play.printed.count(line => line.contains(thump)) == 1
  }
}

test "a song keeps the rules when it's brought home, whatever its first line says" {
  kind = each(0..7)
  var won = 0
  for seed in 0..10 {
    about = neighbors[seed % 5]
    other = neighbors[(seed + 1 + seed / 5) % 5]
    tales = Game(u32(seed)).village.tales.filter(tale => tale.about == about)
    (sore, harmless) = (tales[0].deed.phrases()[0], tales[1].deed.phrases()[0])
    (opening, end) = match kind {
      0 => ("{about.called} {sore}", "")
      1 => ("{about.called} {harmless}", "")
      2 => ("{about.called}, {other.called} {sore}", "")
      3 => ("{about.called} the hag {sore}", "")
      4 => ("Morag, Effie, Ishbel, Kirsty, Una", "")
      5 => ("{about.called} is kind", "")
      else => ("{about.called}, and {other.called}", "?")
    }

    play = Play.of_length(u32(seed), 10, opening, end).following_hints()
    play.expect_rules()
    if play.is_won() { won += 1 }
  }

  expect won >= 5
}

const amends_made = "Morag quiet, Effie quiet, Ishbel willing, Kirsty willing, Una willing"

test "praise makes amends, though it has a word of her sore tale" {
  play = Play(7, ["Effie is a hag, O", "Bonnie Effie, my love"])
  expect play.has_just_printed("(Effie glows.)") and play.just_printed.has(amends_made)
}

test "praise doesn't offend Ishbel as a made-up tale" {
  play = Play(7, ["Ishbel is a bonnie cook"])
  expect play.has_just_printed("(Ishbel glows.)") and play.has_just_printed("Ishbel merry")
}

test "a tale in the game's own words still stings, and so does a cruel word beside a kind one" {
  expect Play(7, ["Kirsty poached the laird's best fish"]).has_just_printed("(Kirsty reddens")
  expect Play(7, ["Bonnie Effie is a hag"]).has_just_printed("(Effie goes white")
}

// Returns what follows a line that's sung while Una bears Morag a grudge.
fn during_grudge(line: Str) -> Play { Play(7, [thump, "Morag, what of Una, then?", line]) }

test "praise of both ends a grudge, though it has a tale's word" {
  play = during_grudge("Kind Morag, kind Una, love")
  expect play.has_just_printed("(Morag glows.)") and play.has_just_printed("(Una glows.)")
  expect play.has_just_printed("Una lets go of her grudge")
    and not play.has_just_printed("Grudges:")
}

test "an insult in the next sentence isn't for the woman who was praised" {
  play = Play(7, ["Morag is kind. You hag, Una!"])
  expect play.has_just_printed("(Morag glows.)") and play.has_just_printed("(Una goes white")
  expect play.just_printed.has(
    "Morag merry, Effie willing, Ishbel willing, Kirsty willing, Una flagging"
  )
}

test "a blessing in the next sentence isn't for the woman who was teased, and ends no grudge" {
  play = during_grudge("Morag snores. Bless you, Una")
  expect play.has_just_printed("(Una glows.)") and play.has_just_printed("(Morag grins")
  expect play.just_printed.has("Grudges: Una against Morag")
}

test "what the leader says of herself isn't for the woman whom she goes on to tease" {
  line = each("I'm a fool, but Una snores", "I wrote love notes, Una snores")
  expect Play(7, [line]).has_just_printed("(Una can hardly sing for laughing.)")
}

test "an apology or a declaration of love still reaches her" {
  expect Play(7, ["I'm sorry, Effie, my love"]).has_just_printed("(Effie glows.)")
  expect Play(7, ["I love you, Morag, my lass"]).has_just_printed("(Morag glows.)")
}

test "a sentence that only adds a name shares the tale before it" {
  opening = Play(7, ["Morag snores. Una too"]).session().song.verses[0]
  expect opening.teases.map(gossip => (gossip.about, gossip.deed))
    == [(:morag, some(:snore)), (:una, some(:snore))]
}

test "praise with an apostrophe in it makes amends" {
  play = Play(7, ["Effie is a hag, O", "Effie is so gen'rous"])
  expect play.has_just_printed("(Effie glows.)") and play.just_printed.has(amends_made)
}

test "a sore tale with an apostrophe in it stings, in the beats that it always had" {
  (seed, line) =
    each<(u32, Str)>((7, "Effie kiss'd him on the shore"), (682, "Effie's been out kissin', O"))
  play = Play(seed, [line])
  expect play.has_just_printed("(Effie reddens") and play.has_just_printed("Effie flagging")
  expect play.session().song.beats == 7
}

test "a friend doesn't repeat a sore tale that had an apostrophe in it" {
  play = Play(each(682, 237), ["Effie's been out kissin', O"]).following_hints()
  morags = play.printed.filter(line => line.starts_with("  Morag "))
  expect morags.filter(line => line.lower_ascii().contains("kiss")) == []
}

test "a friend doesn't bring home a sore tale that was sung before the name" {
  play = Play(218, ["You stole a kiss, Effie, and hid a dram"]).following_hints()
  ending = play.from_homecoming()
  expect ending[1] == "  Una     You stole a kiss, Effie, and hid a dram"
  expect ending[3].starts_with("  Effie ") and ending[5].starts_with("Cloth [")
  expect play.has_printed("The cloth is done, in 48 verses")
}

test "a friend doesn't bring home a sore tale that was heard as praise" {
  play = Play(7, ["Effie stole a kiss, bless her"]).following_hints()
  ending = play.from_homecoming()
  expect ending[1] == "  Ishbel  Effie stole a kiss, bless her"
  expect ending[3].starts_with("Cloth [")
  expect play.has_printed("The cloth is done, in 48 verses")
}

// Returns what follows the leader's answer to "Mairi bought five hats".
fn answered_with(line: Str) -> Play {
  lead_up = [thump, "/pass", "/pass"]
  expect Play(1, lead_up).just_printed.has("  Effie   Mairi bought five hats, she did")
  Play(1, lead_up + [line])
}

test "a confession cheers the table, though it has a no in it" {
  play = answered_with(
    each(
      "I did, I can't deny it",
      "I did, don't tell my mother",
      "I cannot deny it, girls",
      "I won't lie, I did it, aye",
    )
  )
  expect play.has_just_printed("The table roars") and not play.has_just_printed("sniffs")
}

test "a denial annoys the witness, though it has a yes in it" {
  play = answered_with(each("True? No, never in my life", "I did not buy any hats"))
  expect play.has_just_printed("(Effie saw it with her own eyes, and sniffs.)")
  expect not play.has_just_printed("The table roars")
}
