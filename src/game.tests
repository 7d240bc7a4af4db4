// These tests play whole games, and judge them by what was printed.
import ./beats
import ./deeds { Deed }
import ./village { Person, leader, neighbors }

const refrain = "Hì ri, HO ro!"

type Move =
  | tell(Person, Deed)
  | tell_two(Person, Person, Deed)
  | banter(Person)
  | praise(Person)
  | insult(Person)
  | confess
  | deny
  | miscount
  | pass
  | take_hint

type Play { game: Game, length: Int, printed: List<Text> = [] }

fn Play.new(seed: u32, length: Int) -> Play {
  var play = Play { game: Game(seed), length }
  play.enter(refrain)
  play.sing("Thump it")
  play
}

fn Play.is_over(self) -> Bool { @game.prompt() is none }
fn Play.is_won(self) -> Bool { @printed.any(line => line.starts_with("The cloth is done")) }

fn Play.enter(edit self, line: Str) {
  for text in @game.respond(line) { @printed.extend(text.lines().map(part => "{part}")) }
}

// Fills a line out to the song's length.
fn Play.sing(edit self, start: Str) {
  @enter(start + " O".repeat(max(@length - beats.count(start), 0)))
}

fn Play.make(edit self, move: Move) {
  match move {
    :tell(person, deed) => @sing("{person.called} {deed.phrases()[0]}")
    :tell_two(first, second, deed) => @sing("{first.called} {second.called} {deed.topic}")
    :banter(person) => @sing("{person.called}, herring")
    :praise(person) => @sing("{person.called} is kind")
    :insult(person) => @sing("{person.called} is a hag")
    :confess => @sing("Aye")
    :deny => @sing("No")
    :miscount => @enter("la ".repeat(@length + 1))
    :pass => @enter("/pass")
    :take_hint => @enter(@game.respond("/hint")[0].cut_text(": ").1 else panic("no hint"))
  }
}

// Returns how many of forty villages are won by playing this way.
fn wins(next_move: fn(Int) -> Move) -> Int {
  var won = 0
  for seed in 0..40 {
    var play = Play(u32(seed), 7 + seed % 2), turn = 0
    while not play.is_over() {
      expect turn < 60
      play.make(next_move(turn))
      turn += 1
    }

    if play.is_won() { won += 1 }
  }

  won
}

test "a leader who looks after everyone nearly always wins" { expect wins(_ => :take_hint) >= 36 }

test "a leader who only passes, only flatters or picks on one woman seldom does" {
  expect wins(turn => if turn % 2 == 0 { :pass } else { :deny }) <= 4
  expect wins(turn => :praise(neighbors[turn % 5])) <= 4
  expect wins(turn => :tell(:effie, Deed.all[turn % 18])) <= 4
}
