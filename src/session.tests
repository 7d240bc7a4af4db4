import ./village { Tale }

// Nobody here knows anything of anyone else, so at first there's nothing to divert with.
const quiet_village = Village {
  tales: [
    Tale { about: :morag, deed: :goat, is_sore: false, witnesses: [] },
    Tale { about: :effie, deed: :cake, is_sore: true, witnesses: [] },
  ],
}

fn opened(line: Str, refrain: Str = "Hi ro") -> Session {
  Session.open(quiet_village, refrain, line, random.new(1))
}

fn Session.singers(self) -> List<Person> { @song.verses.map(verse => verse.singer) }
fn Session.wills(self) -> List<Int> { @moods.map(mood => Int(mood.will)) }

expect opened("Thump the cloth") fails Refusal.too_short
expect opened("Thump the cloth 100 times") fails Refusal.uncountable
expect opened("Thump the cloth along", "...") fails Refusal.silent_refrain
expect opened("Thump the cloth along", "Hi ro, Una") fails Refusal.named_in_refrain(:una)

test "a line that's off the beat is refused" {
  var session = opened("Thump the cloth along")
  expect session.lead("Thump the cloth") fails Refusal.off_beat(5)
  expect session.lead("Thump the cloth along again") fails Refusal.off_beat(5)
  session.lead("Pass it to the left")
  expect session.singers() == [leader, leader]
}

test "a true tale gets an answer and a laugh" {
  session = opened("Morag rode a goat")
  expect session.singers() == [leader, :morag]
  expect session.wills() == [8, 6, 6, 6, 6]
  expect session.work_done() == 3
}

test "praise is thanked, and a sore tale told among friends cheers everyone" {
  var session = opened("Effie is so kind")
  session.lead("Effie ate the cake")
  expect session.singers() == [leader, :effie, leader, :effie]
  expect session.take_events().has(:felt(:effie, :unburdened))
  expect session.wills() == [6, 10, 7, 7, 7]  // Morag has been left out for two rounds.
}

test "singing a line twice wearies the table" {
  var session = opened("Morag is so kind")
  session.lead("Morag is so kind!")
  expect session.wills() == [7, 5, 5, 5, 5]
}

test "someone who is driven away still gets her answer first" {
  var session = opened("Una is a hag")
  session.lead("Una is a fool")
  expect session.singers() == [leader, :una, leader, :una]
  expect session.outcome() == :walked_out(:una)
}

test "a song about nobody loses Morag first" {
  var session = opened("Thump the cloth along")
  for word in "rain wind tide moon sun mist".words() {
    expect session.outcome() is none
    session.lead("Here now comes the {word}")
  }

  expect session.outcome() == :walked_out(:morag)
}
