// Which ways of playing win.
import ../deeds { Deed }
import ../village { neighbors }
import ./play { Move, Play }

// Returns how many of forty villages are won by playing this way.
fn wins(next_move: fn(Int) -> Move) -> Int {
  var won = 0
  for seed in 0..40 {
    var play = Play.of_length(u32(seed), 7 + seed % 2), turn = 0
    while not play.is_over() {
      expect turn < 60
      play.make(next_move(turn))
      turn += 1
    }

    if play.is_won() { won += 1 }
  }

  won
}

test "a leader who looks after everyone nearly always wins" { expect wins(_ => :take_hint) >= 36 }

test "a leader who only passes, only flatters or picks on one woman seldom does" {
  expect wins(turn => if turn % 2 == 0 { :pass } else { :deny }) <= 4
  expect wins(turn => :praise(neighbors[turn % 5])) <= 4
  expect wins(turn => :tell(:effie, Deed.all[turn % 18])) <= 4
}

test "a player who follows the hints isn't blamed for a line that she has sung before" {
  play = Play.of_length(6, 5).following_hints()
  expect not play.printed.any(line => line.contains("had that verse already"))
}
