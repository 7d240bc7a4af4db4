import ./beats

// The versions were counted by hand, so this checks the counter as well.
test "every deed can be sung in three, five, seven and nine beats" {
  expect each(Deed.all).versions().map(version => beats.count(version)) == [3, 5, 7, 9]
}

expect with_possessive("sank her father's boat", "my") == "sank my father's boat"
