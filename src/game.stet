// The conversation with the player: it takes a line, and returns the lines to print.
import random
import unicode
import ./hints
import ./screen
import ./session { Session }
import ./village { Village }

type Stage = wants_refrain | wants_opening(refrain: Text) | singing(Session) | over

type Command = help | who | hint | pass | quit

pub type Game { village: Village, rng: random.Rng, stage: Stage = :wants_refrain }
  // Every neighbor whose answer is due has given it before the player is asked for a line.
  claim if @stage is :singing(waulking) { waulking.is_leaders_turn() }
  // A refrain that was accepted can't later be held against the opening line.
  claim if @stage is :wants_opening(refrain) { session.is_refrain(refrain) }
  // A game that's over stays over.
  claim every method {
    if old @stage is :over { @stage is :over }
  }
  // A song that has begun is never swapped for another.
  claim every method {
    if old @stage is :singing(before) {
      @stage is :over or (@stage is :singing(waulking) and waulking.song.continues(before.song))
    }
  }

pub fn Game.new(seed: u64) -> Game {
  var rng = random.new(seed)
  village = Village.invent(edit rng)
  Game { village, rng }
}

pub fn Game.introduction(self) -> Text {
  "{screen.welcome}\n\n{screen.acquaintance(@village, none)}\n\n{screen.advice}"
}

// Returns what to ask the player for, or none if the game is over.
pub fn Game.prompt(self) -> Text? {
  match @stage {
    :wants_refrain => screen.refrain_prompt
    :wants_opening(_) => screen.opening_prompt
    :singing(session) => screen.line_prompt(session.song)
    :over => none
  }
}

// Returns none for broken text, or a line with control characters.
fn plain_line(typed: [u8]) -> Str? {
  line = unicode.trim(try typed.utf8())
  if line.char_list().any(c => c != '\t' and c.is_unsafe_to_print()) { return none }
  line
}

spec fn Game.accepts(self, line: Str) -> Bool {
  match @stage {
    :wants_refrain => session.is_refrain(line)
    :wants_opening(_) => session.is_opening(line)
    :singing(waulking) => waulking.accepts(line)
    :over => false
  }
}

pub fn Game.respond(edit self, typed: [u8]) -> List<Text> {
  claim terminates

  // At every stage, a line that keeps the rules is taken, and any other leaves the game as it was.
  claim if plain_line(typed) is none { identical(self, old self) }
  claim if plain_line(typed) is some(line) and not line.starts_with("/") {
    if not line.is_empty() and (old self).accepts(line) {
      Game.take_line(_, line) returned _
    } else {
      identical(self, old self)
    }
  }

  line = plain_line(typed) else return [screen.unprintable]
  if line.is_empty() { return [] }
  if line.strip_prefix("/") is some(name) {
    return @obey(Command.from_name(name.lower_ascii()) else :help)
  }

  @take_line(line) catch reason { return [screen.refusal(reason, line)] }
  @tell()
}

fn Game.obey(edit self, command: Command) -> List<Text> {
  // Asking for help costs nothing, and nor does a pass that's refused.
  claim if command is :help | :who | :hint { identical(@stage, old @stage) }
  claim if command is :pass
      and not (old @stage is :singing(waulking) and waulking.song.waiting.is_empty()) {
    identical(self, old self)
  }

  match command {
    :help => [screen.help]
    :who => {
      :singing(waulking) = @stage else return [screen.acquaintance(@village, none)]
      [screen.acquaintance(@village, waulking.song), "", screen.status(waulking)]
    }
    :hint => {
      :singing(waulking) = @stage else return [screen.not_begun]
      [screen.hint(hints.suggest(waulking, edit @rng))]
    }
    :pass => {
      :singing(waulking) = edit @stage else return [screen.not_begun]
      waulking.pass() catch reason { return [screen.refusal(reason, "")] }
      @tell()
    }
    :quit => {
      @stage = :over
      [screen.broken_off]
    }
  }
}

fn Game.take_line(edit self, line: Str) {
  claim succeeds == (old self).accepts(line)
  claim if fails { identical(self, old self) }
  claim if succeeds {
    match old @stage {
      :wants_refrain => @stage is :wants_opening(refrain) and refrain == line
      :wants_opening(refrain) => @stage is :singing(waulking)
        and waulking.song.refrain == refrain
        and waulking.has_line_at(0, line)
      :singing(before) =>
        @stage is :singing(waulking) and waulking.has_line_at(before.song.verses.size, line)
      :over => false
    }
  }

  match edit @stage {
    :wants_refrain => {
      session.check_refrain(line)
      @stage = :wants_opening(line)
    }
    :wants_opening(refrain) => @stage = :singing(Session.open(@village, refrain, line, @rng))
    :singing(waulking) => waulking.lead(line)
    :over => panic("nothing is asked for once the game is over")
  }
}

// Tells what has been sung since the last line, and ends the game if the song is over. A song
// that's won is first brought home.
fn Game.tell(edit self) -> List<Text> {
  claim if old @stage is :singing(waulking) {
    (@stage is :over) == (waulking.outcome() is not none)
  } else {
    identical(self, old self)
  }

  // A song is brought home just when it's won, and only once, since the game is then over.
  claim Session.bring_home.calls.size <= 1
  claim (Session.bring_home called)
    == (old @stage is :singing(waulking) and waulking.outcome() is some(:done))

  :singing(waulking) = edit @stage else return []
  if waulking.outcome() is some(:done) { waulking.bring_home() }

  var lines: List<Text> = [""]
  for event in waulking.take_events() { lines.push(screen.event(event, waulking.song)) }
  lines.extend(["", screen.status(waulking)])
  if waulking.outcome() is some(outcome) {
    lines.extend(["", screen.ending(outcome, waulking)])
    @stage = :over
  }

  lines
}
