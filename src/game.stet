// The conversation with the player: it takes a line, and returns the lines to print.
import random
import unicode
import ./hints
import ./screen
import ./session { Session }
import ./village { Village }

type Stage = wants_refrain | wants_opening(refrain: Text) | singing(Session) | over

type Command = help | who | hint | pass | quit

pub type Game { village: Village, rng: random.Rng, stage: Stage = :wants_refrain }
  // Every neighbor whose answer is due has given it before the player is asked for a line.
  claim if @stage is :singing(waulking) { waulking.is_leaders_turn() }

pub fn Game.new(seed: u64) -> Game {
  var rng = random.new(seed)
  village = Village.invent(edit rng)
  Game { village, rng }
}

pub fn Game.introduction(self) -> Text {
  "{screen.welcome}\n\n{screen.acquaintance(@village, none)}\n\n{screen.advice}"
}

// Returns what to ask the player for, or none if the game is over.
pub fn Game.prompt(self) -> Text? {
  match @stage {
    :wants_refrain => screen.refrain_prompt
    :wants_opening(_) => screen.opening_prompt
    :singing(session) => screen.line_prompt(session.song)
    :over => none
  }
}

pub fn Game.respond(edit self, typed: [u8]) -> List<Text> {
  claim terminates

  text = typed.utf8() else return [screen.unprintable]
  line = unicode.trim(text)
  if line.char_list().any(c => c != '\t' and c.is_unsafe_to_print()) { return [screen.unprintable] }
  if line.is_empty() { return [] }
  if line.strip_prefix("/") is some(name) {
    return @obey(Command.from_name(name.lower_ascii()) else :help)
  }

  @take_line(line) catch reason { return [screen.refusal(reason, line)] }
  @tell()
}

fn Game.obey(edit self, command: Command) -> List<Text> {
  match command {
    :help => [screen.help]
    :who => {
      :singing(waulking) = @stage else return [screen.acquaintance(@village, none)]
      [screen.acquaintance(@village, waulking.song), "", screen.status(waulking)]
    }
    :hint => {
      :singing(waulking) = @stage else return [screen.not_begun]
      [screen.hint(hints.suggest(waulking, edit @rng))]
    }
    :pass => {
      :singing(waulking) = edit @stage else return [screen.not_begun]
      waulking.pass() catch reason { return [screen.refusal(reason, "")] }
      @tell()
    }
    :quit => {
      @stage = :over
      [screen.broken_off]
    }
  }
}

fn Game.take_line(edit self, line: Str) {
  match edit @stage {
    :wants_refrain => {
      session.check_refrain(line)
      @stage = :wants_opening(line)
    }
    :wants_opening(refrain) => @stage = :singing(Session.open(@village, refrain, line, @rng))
    :singing(waulking) => waulking.lead(line)
    :over => panic("nothing is asked for once the game is over")
  }
}

// Tells what has been sung since the last line, and ends the game if the song is over.
fn Game.tell(edit self) -> List<Text> {
  :singing(waulking) = edit @stage else return []
  var lines: List<Text> = [""]
  for event in waulking.take_events() { lines.push(screen.event(event, waulking.song)) }
  lines.extend(["", screen.status(waulking)])
  if waulking.outcome() is some(outcome) {
    lines.extend(["", screen.ending(outcome, waulking)])
    @stage = :over
  }

  lines
}
