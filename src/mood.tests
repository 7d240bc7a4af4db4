fn tale(is_sore: Bool) -> Barb {
  :true_tale(Tale { about: :una, deed: :goat, is_sore, witnesses: [] })
}

expect Mood(:una).feeling_about(tale(false), 1) == :tickled
expect Mood(:una).feeling_about(:invention, 1) == :amused
expect Mood(:ishbel).feeling_about(:invention, 1) == :slandered
expect Mood(:ishbel).feeling_about(:banter, 1) == :amused

test "a sore tale stings, unless she's been made merry first" {
  var mood = Mood(:una)
  expect mood.feeling_about(tale(true), 1) == :stung
  expect mood.take_praise(1) == :warmed
  expect mood.feeling_about(tale(true), 2) == :unburdened
}

test "a sore tale outranks her want of rest" {
  var mood = Mood(:effie)
  _ = mood.take_tease(:banter, 1)
  expect mood.wants_rest(2) and mood.feeling_about(tale(true), 2) == :stung
  mood.shift(1)
  expect mood.feeling_about(tale(true), 2) == :unburdened
}

test "Effie wants two rounds to herself, and Morag none" {
  var effie = Mood(:effie), morag = Mood(:morag)
  _ = effie.take_tease(:banter, 1)
  _ = morag.take_tease(:banter, 1)
  expect [3, 4].map(round => effie.feeling_about(:banter, round)) == [:crowded, :amused]
  expect [1, 2].map(round => morag.feeling_about(:banter, round)) == [:crowded, :amused]
}

test "Ishbel and Una want one round to themselves" {
  var mood = Mood(each(Person.ishbel, :una))
  _ = mood.take_tease(:banter, 1)
  expect [2, 3].map(round => mood.feeling_about(:banter, round)) == [:crowded, :amused]
}

test "a tale that she has already answered puts her off" {
  var mood = Mood(:una)
  expect mood.take_tease(:old_news, 1) == :weary and mood.will == 5
}

test "praise wears thin" {
  var mood = Mood(:kirsty)
  expect mood.take_praise(1) == :warmed
  expect mood.take_praise(4) == :cloyed
  expect mood.take_praise(8) == :warmed
  expect mood.will == 10
}

test "Morag is the first to get restless" {
  expect Mood(:morag).is_restless(2)
  expect not Mood(:effie).is_restless(2) and Mood(:effie).is_restless(3)
}

test "two cruel words are too many, and praise comes too late" {
  var mood = Mood(:morag)
  _ = mood.take_tease(:cruelty, 1)
  expect mood.is_willing() and mood.is_flagging()
  _ = mood.take_tease(:cruelty, 2)
  _ = mood.take_praise(3)
  expect not mood.is_willing()
}
