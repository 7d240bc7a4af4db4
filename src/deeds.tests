import ./beats

// The phrases were counted by hand, so this checks the counter as well.
test "every deed can be sung in three, five, seven and nine beats" {
  expect each(Deed.all).phrases().map(phrase => beats.count(phrase)) == [3, 5, 7, 9]
}

expect reworded("sank her father's boat", "my") == "sank my father's boat"
