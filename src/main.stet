// Song Around the Cloth: reads the player's lines from standard input, and prints the song.
import cli
import io
import ./game { Game }
import ./screen
import ./session
import ./singers
import ./song

// Lead a work song around a table, and keep everyone willing until the cloth is done.
data Options {
  seed: u64?,  // the same number gives the same village, and the same answers to the same lines
}

Options is cli.Cli { seed as "--seed N" }

// A neighbor's verse has no way into the song but by the phrase book, unless it's the opening line.
claim never uses song.Song.sing except [singers.sing, session.Session.lead, singers.sing_reprise]

// The opening line comes back only as a game ends.
claim never uses singers.sing_reprise except [session.Session.bring_home]
claim never uses session.Session.bring_home except [Game.tell]

fn play(seed: u64) {
  var game = Game(seed), input = io.stdin()
  Console.print(game.introduction())
  while game.prompt() is some(prompt) {
    Console.print("\n{prompt}")
    typed = input.read_line() else {
      Console.print(screen.broken_off)
      return
    }

    for line in game.respond(typed) { Console.print(line) }
  }
}

fn main() -> u8 {
  options = cli.read<Options>("cloth") catch e { return cli.report(e) }
  play(options.seed else Random.bytes(8).load_le64(0)) catch e { return io.report(2, "cloth: {e}") }

  0
}
