// The conversation: what's refused, and what a command shows. The tests in games/ play whole songs.
import ./games/play { Play }
import ./village { Person, neighbors }

// The tests in games/ see inside a game only by these two.
pub fn village_of(game: Game) -> Village { game.village }

pub fn session_of(game: Game) -> Session {
  :singing(waulking) = game.stage else panic("the song isn't being sung")
  waulking
}

test "a refrain loses the spaces around it, and nothing else" {
  edge = each("", ".", "...", "!", "?", ",", "-", "'", "\"", "7", "Ò", "o\u{300}", "ля", "🎵")
  given = "{edge}Hi  RI\t{edge} o{edge}"
  var game = Game(1)
  _ = game.respond(" \t{given}  ")
  expect game.respond("Thump the cloth along")
    .has("  Mairi   Thump the cloth along\n  All         {given}")
}

test "an opening line is refused if it has a numeral or too few beats" {
  expect Play(7, ["7 sheep on the hill"]).just_printed
    == ["The song is in English. Use its letters, and spell out any numbers or signs."]
  expect Play(7, ["Thump the cloth"]).just_printed
    == ["That's 3 beats, and it takes 5 to carry a name and a tale.", "  thump(1) the(1) cloth(1)"]
}

test "a refused refrain or opening line changes nothing that follows" (seed: u32) {
  var plain = Play.of_length(seed, 7)
  (refrain, opening) = (plain.refrain, plain.opening)
  var fumbling = Play { game: Game(seed), refrain, opening }
  for line in ["...", "Hi ro, Una", "/hint", refrain, "Too short", "7 sheep on the hill", "/pass"] {
    fumbling.enter(line)
  }

  expect fumbling.verses() == []
  fumbling.enter(opening)
  for person in [Person.kirsty, :una] {
    fumbling.make(:banter(person))
    plain.make(:banter(person))
  }

  expect fumbling.verses() == plain.verses()
}

test "a refused line or a hint changes nothing that follows" (seed: u32) {
  var plain = Play.of_length(seed, 7), fumbling = Play.of_length(seed, 7)
  for person in neighbors {
    if plain.is_over() { break }
    fumbling.make(:miscount)
    fumbling.enter("7 sheep")
    fumbling.enter("/hint")
    fumbling.make(:banter(person))
    plain.make(:banter(person))
  }

  expect fumbling.verses() == plain.verses()
}

test "any line at all is either sung or refused" (lines: List<Text>, bytes: List<u8>) {
  var game = Game(1)
  _ = game.respond(bytes)
  for line in lines {
    if game.prompt() is not none { _ = game.respond(line) }
  }
}

test "the introduction and /who say who are friends" {
  var play = Play.of_length(7, 7)
  friends = "Morag and Effie are friends, and so are Kirsty and Una. Ishbel keeps to herself."
  expect play.game.introduction().lines().has(friends)
  expect play.game.respond("/who")[0].lines().has(friends)
}

test "/who marks a tale once it has been sung" {
  var play = Play.of_length(1, 7)
  expect not play.game.respond("/who")[0].contains("(sung)")
  play.make(:take_hint)
  expect play.game.respond("/who")[0].contains("(sung)")
}
