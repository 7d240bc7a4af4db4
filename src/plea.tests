expect hear("Aye, and I'm not sorry") == :confession
expect hear("I did, I did") == :confession
expect hear("I'll not deny it") == :confession
expect hear("I did not") == :denial
expect hear("That isn't true") == :denial
expect hear("No, no, never") == :denial
expect hear("What a fine night it is") is none

test "a yes or a no that's about a neighbor makes no difference to the leader's plea" {
  own = each("Aye", "I did", "I did not", "No", "I can't deny it", "That's a lie", "Hush now")
  for word in "did didn't never not no true false lies guilty can't".words() {
    for tease in ["Una {word} dance", "Una snores, she {word}", "Una snores and {word} hum"] {
      expect (tease, hear(tease)) == (tease, none)
      expect hear("{own}, {tease}") == hear(own) and hear("{tease}, {own}") == hear(own)
    }
  }
}

const pleas: List<(Str, Plea)> = [
  ("Aye", :confession),
  ("I did", :confession),
  ("It's true", :confession),
  ("I can't deny it", :confession),
  ("I cannot deny it", :confession),
  ("I won't lie", :confession),
  ("I'll not deny it", :confession),
  ("I did and won't lie", :confession),
  ("I did I can't deny it", :confession),
  ("No", :denial),
  ("Never in my life", :denial),
  ("I did not", :denial),
  ("I did no such thing", :denial),
  ("That's a lie", :denial),
  ("Deny it I do", :denial),
  ("Lie about me all you like", :denial),
  ("I don't lie in bed", :denial),
]

test "the first yes or no decides, and nothing after a pause turns it round" {
  (first, meant) = each(pleas)
  expect hear(first) == meant
  for pause in [",", ".", "!", ";", ":", " -", "--", "—", "…"] {
    for (second, _) in pleas {
      for line in ["{first}{pause} {second}", "Well{pause} {first}{pause} {second}?"] {
        expect (line, hear(line)) == (line, some(meant))
      }
    }
  }
}

test "words that run up to a question mark are neither a yes nor a no" {
  (asked, _) = each(pleas)
  expect hear("{asked}?") is none and hear("Hush, {asked}?! Hush") is none
  for (answer, meant) in pleas {
    expect (answer, hear("{asked}? {answer}")) == (answer, some(meant))
  }
}

expect hear("I did not deny it") == :denial
expect hear("You lie") == :denial
expect hear("I cannot dance") is none
expect hear("Kirsty, that's a lie") == :denial
expect hear("Kirsty I confess") == :confession
expect hear("Mairi never did") == :denial
