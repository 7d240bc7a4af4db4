test "someone who is driven away still gets her answer first" {
  var session = opened("Una is a hag")
  session.lead("Una is a fool")
  expect session.singers() == [leader, :una, leader, :una]
  expect session.outcome() == :walked_out(:una)
}

test "a song about nobody loses Morag first" {
  var session = opened(five_beats)
  for word in "rain wind tide moon sun mist".words() {
    expect session.outcome() is none
    session.lead("Here now comes the {word}")
  }

  expect session.outcome() == :walked_out(:morag)
}

test "the cloth is done at sixty units of work, and nobody grows restless after that" {
  var session = opened(five_beats)
  session.laughs = 57
  session.lead("Pass it to the left")
  expect session.work_done() == 59 and session.outcome() is none

  session.moods[0].shift(1 - session.wills()[0])
  session.lead("Wet and heavy wool")
  expect session.wills()[0] == 1 and session.outcome() == :done
}

test "a question that finishes the cloth still gets its reply" {
  var session = opened(five_beats)
  session.laughs = 58
  session.lead("Morag, and Una?")
  expect session.singers() == [leader, leader, :morag] and session.outcome() == :done
}
