fn fitted(length: Int, seed: u32) -> Text? {
  var rng = random.new(seed)
  Drafts(length, "")
    .if_room("Herring? ")
    .then(["Not a bit", "Never in my life"])
    .ornament([", I swear"])
    .finish(edit rng)
}

test "a verse has exactly the beats that were asked for" (seed: u32) {
  length = each(3..30)
  expect fitted(length, seed).map(words => beats.count(words)) == length
}

test "a verse that can't fit isn't cut short" (seed: u32) { expect fitted(2, seed) is none }

test "a wanted phrase is left out only for lack of room" (seed: u32) {
  expect fitted(3, seed) == "Not a bit"
  expect fitted(5, seed) == "Herring? Not a bit"
}

expect lilt(0) == ""
expect lilt(5) == ", hi ro, ho ro, O"

test "a phrase that has been worn out gives way to a fresh one" (seed: u32) {
  var rng = random.new(seed)
  expect Drafts(3, "Not a bit\nNot a bit").then(["Not a bit", "Never me"]).finish(edit rng)
    == "Never me"
}
