expect opened("Thump the cloth") fails Refusal.too_short
expect opened("Thump the cloth 100 times") fails Refusal.uncountable
expect opened(five_beats, refrain: "...") fails Refusal.silent_refrain
expect opened(five_beats, refrain: "Hi ro, Una") fails Refusal.named_in_refrain(:una)

test "a line that's off the beat is refused" {
  var session = opened(five_beats)
  expect session.lead("Thump the cloth") fails Refusal.off_beat(5)
  expect session.lead("Thump the cloth along again") fails Refusal.off_beat(5)
  session.lead("Pass it to the left")
  expect session.singers() == [leader, leader]
}

test "singing a line twice wearies the table" {
  var session = opened("Morag is so kind")
  session.lead("Morag is so kind!")
  expect session.wills() == [7, 5, 5, 5, 5]
}

test "the song waits for the leader's answer, and she isn't teased meanwhile" {
  session = leader_teased()
  expect session.round == 3 and session.outcome() is none
  expect session.song.verses.count(verse => verse.teases.any(it => it.about == leader)) == 1
}

test "the leader's confession cheers the table, and her denial annoys the witness" {
  var evading = leader_teased(), confessing = leader_teased(), denying = leader_teased()
  evading.lead("What a night it is")
  confessing.lead("Aye, I smoked a pipe")
  denying.lead("Never in my life")
  expect evading.wills() == [7, 8, 5, 7, 7]
  expect confessing.wills() == [8, 9, 6, 8, 8]
  expect denying.wills() == [7, 8, 5, 6, 7]
  expect denying.round == 4 and denying.song.waiting == []
}

test "the leader's confession gets a laugh only while the tale is fresh" {
  var session = leader_teased()
  work = session.work_done()
  session.lead("Aye, I smoked a pipe")
  expect session.take_events().has(:owned_up) and session.work_done() == work + 2

  session.sing(:una, :repeat(song.gossip_of(leader, :pipe)))
  session.lead("Yes, I smoked a pipe")
  expect not session.take_events().has(:owned_up) and session.work_done() == work + 4
}

test "the leader who only names someone else has neither confessed nor denied" {
  var session = leader_teased()
  session.lead(each("Morag did a jig", "Morag never sleeps"))
  expect not session.take_events().any(event => event is :owned_up | :disbelieved(_))
}

test "the leader can divert, but not to someone who is owed an answer" {
  var session = leader_teased()
  session.sing(:morag, :repeat(session.song.verses[4].teases[1]))
  expect session.lead("Una, what of you?") fails Refusal.owed_answer(:una)
  expect session.lead("Una is so kind") fails Refusal.owed_answer(:una)
  session.lead("Ishbel, what of you?")
  expect session.singers().last_items(3) == [leader, :una, :ishbel]
}

test "a hyphen or an apostrophe in her name doesn't cost a woman her answer" {
  expect opened("Mo-rag rode a goat").singers() == [leader, :morag]
  expect opened("Ishb'l rode a goat, O").singers() == [leader, :ishbel]

  var session = leader_teased()
  session.sing(:morag, :repeat(session.song.verses[4].teases[1]))
  expect session.lead("U-na, what of you?") fails Refusal.owed_answer(:una)
}

test "the leader who owes an answer can't ask, in any number of beats" {
  var session = leader_teased()
  line = each("Morag, and Una?", "Morag, what of Una, then?")
  expect session.lead(line) fails Refusal.must_answer
}

test "the lead passes sunwise, and passing again so soon costs everyone" {
  var session = opened(five_beats)
  session.pass()
  expect session.wills() == [6, 6, 6, 6, 6]
  session.pass()
  expect session.singers() == [leader, :morag, :effie]
  expect session.wills() == [5, 5, 4, 4, 4]  // The last three have also been left out.
}

test "the leader can't pass when she owes an answer" {
  var session = leader_teased()
  expect session.pass() fails Refusal.must_answer
}

test "a pass costs everyone two rounds after the last, and nothing after three" {
  rounds_later = each(2, 3)
  var session = opened(five_beats)
  session.pass()
  for _ in 1..rounds_later { session.lead("Pass it to the left") }
  session.pass()
  expect session.take_events().has(:leaderless) == (rounds_later == 2)
}
