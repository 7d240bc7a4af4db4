// Whole games of every kind, which are put before the judge.
import random
import ../game { Game, village_of }
import ../village { Person, neighbors }
import ./judge
import ./play { Move, Play, teased_in }

type Length = Int where 5 <= it <= 18

test "whatever is sung, the printed song keeps the rules" (
  seed: u32,
  length: Length,
  moves: List<Move>,
) {
  var play = Play.of_length(seed, length)
  for move in moves {
    if not play.is_over() { play.make(move) }
  }

  judge.expect_rules(play)
}

test "long games keep the rules to the end" {
  seed = each(0..28)
  var play = Play.of_length(u32(seed), 5 + seed % 14), rng = random.new(seed)
  while not play.is_over() {
    judge.expect_learned(play, play.verses())
    tale = rng.choice(village_of(play.game).tales) else panic("no tales")
    play.make(match rng.below(6) {
      0 => :pass
      1 => :tell_two(tale.about, neighbors[rng.below(5)], tale.deed)
      2 => :ask(tale.witnesses[0], tale.about)
      else => :take_hint
    })
  }

  judge.expect_rules(play)
}

// After two diversions, the leader may be asked for her answer while a neighbor waits behind her.
test "a leader who pounces on a woman before her answer is refused" {
  var refusals = 0
  for seed in 0..40 {
    var play = Play.of_length(u32(seed), 7 + seed % 6)
    for person in [Person.morag, :effie] { play.make(:praise(person)) }
    play.make(:tell_two(:kirsty, :una, :goat))
    judge.expect_rules(play)
    for person in play.verses().last_items(1).flat_map(teased_in) {
      play.make(if seed % 2 == 0 { :banter(person) } else { :praise(person) })
    }

    play.make(:deny)
    judge.expect_rules(play)
    refusals += play.printed.count(line => line.ends_with("until she's had her answer."))
  }

  expect refusals > 0
}

test "a song keeps the rules when it's brought home, whatever its first line says" {
  kind = each(0..7)
  var won = 0
  for seed in 0..10 {
    about = neighbors[seed % 5]
    other = neighbors[(seed + 1 + seed / 5) % 5]
    tales = village_of(Game(u32(seed))).tales.filter(tale => tale.about == about)
    (sore, harmless) = (tales[0].deed.versions()[0], tales[1].deed.versions()[0])
    (opening, end) = match kind {
      0 => ("{about.called} {sore}", "")
      1 => ("{about.called} {harmless}", "")
      2 => ("{about.called}, {other.called} {sore}", "")
      3 => ("{about.called} the hag {sore}", "")
      4 => ("Morag, Effie, Ishbel, Kirsty, Una", "")
      5 => ("{about.called} is kind", "")
      else => ("{about.called}, and {other.called}", "?")
    }

    play = Play.of_length(u32(seed), 10, opening, end).following_hints()
    judge.expect_rules(play)
    if play.is_won() { won += 1 }
  }

  expect won >= 5
}
