// What the neighbors sing back, until it's the leader's turn again.
part of session

// The neighbors leave this many rounds between teasings of the leader.
const leaders_rest = 2

// The verses that are sure to come, and the two that each further detour would add.
spec fn Session.verses_ahead(self) -> Int { @song.waiting.size + 2 * (max_detours - @detours) }

// The most verses that the song can have before the leader sings again.
spec fn Session.longest(self) -> Int { @song.verses.size + @verses_ahead() }

// The woman who was asked sang this verse, and teases nobody in it but the one she was asked about.
spec fn Session.has_reply_at(self, at: Int, question: Question) -> Bool {
  @song.verses.get(at) is some(verse)
    and verse.singer == question.asked
    and every gossip in verse.teases { gossip.about == question.about }
}

fn Session.follow(edit self, heard: Heard) {
  proved require every person in heard.praised { not @song.is_waiting(person) }
  proved require if heard.question is some(question) {
    question.asked != question.about and heard.praised.is_empty() and @song.waiting.is_empty()
  }

  claim @is_leaders_turn()
  claim @song.verses.size
    <= (old self).longest() + heard.praised.size + (if heard.question is none { 0 } else { 2 })
  claim if heard.question is some(question) { @has_reply_at((old @song).verses.size, question) }
  claim every grudge in old @grudges { @grudges.has(grudge) or praises_both(heard, grudge) }

  for at, person in heard.praised {
    invariant @longest() == (old self).longest() + at
    invariant every other in heard.praised { not @song.is_waiting(other) }

    feeling = @moods[seat(person)].take_praise(@round)
    @sing(person, if feeling is :warmed { :thank } else { :doubt_flattery })
    @events.push(:felt(person, feeling))
  }

  @make_peace(heard.praised)
  if heard.question is some(question) { @reply(question) }
  @hear_answers()
}

fn Session.reply(edit self, question: Question) {
  proved require question.asked != question.about and @song.waiting.is_empty()
  claim @longest() <= (old self).longest() + 2
  claim @has_reply_at((old @song).verses.size, question)

  meaning: Meaning = if @fair_game().has(question.about) {
    has_grudge = @bears_grudge(question.asked, question.about)
    singers.reply(@song, question.asked, question.about, has_grudge, edit @rng)
  } else {
    :leave_be
  }

  @sing(question.asked, meaning)
}

// Stops early if the leader is the next to answer.
fn Session.hear_answers(edit self) {
  claim @is_leaders_turn()
  claim @song.verses.size <= (old self).longest()
  claim (old @grudges).is_prefix_of(@grudges)

  while @song.due() is some(tease) {
    decreases @verses_ahead()

    if tease.gossip.about == leader { return }
    @answer(tease)
  }

  @end_round()
}

fn Session.answer(edit self, tease: Tease) {
  proved require @song.due() == tease
  claim @song.verses.size > (old @song).verses.size and @longest() == (old self).longest()
  claim (old @grudges).is_prefix_of(@grudges)

  // If she points to a better tale, she goes straight on to tease someone else.
  spec at = (old @song).verses.size
  claim if @song.verses[at].meaning is some(:brush_off(_)) {
    @song.verses.size == at + 2
      and @song.verses[at + 1].singer == tease.gossip.about
      and not @song.verses[at + 1].teases.is_empty()
  }

  reaction = @react(tease)
  if @choose_diversion(tease.gossip.about, reaction.feeling) is some(diversion) {
    @divert(tease.gossip, reaction, diversion)
  } else {
    answer = singers.answer(@song, tease.gossip, reaction.feeling, edit @rng)
    @sing_answer(tease.gossip.about, answer, reaction)
    if reaction.feeling is :tickled and answer is :deny(gossip) { @challenge(gossip) }
  }
}

// What a tease does to a woman.
data Reaction { feeling: Feeling, grudge: Grudge? }

// This comes before her answer is chosen, so that a new grudge already steers it.
fn Session.react(edit self, tease: Tease) -> Reaction {
  person = tease.gossip.about
  feeling = @moods[seat(person)].take_tease(singers.barb(@song, tease), @round)
  if feeling.raises_laugh and not @bears_any_grudge(person) { @laughs += 1 }
  if feeling is :unburdened { @shift_all(1) }
  Reaction { feeling, grudge: @start_grudge(tease, feeling) }
}

// The asides come straight after her answer, and before anything that it sets off.
fn Session.sing_answer(edit self, singer: Person, answer: Meaning, reaction: Reaction) {
  proved require singers.may_sing(singer, answer, @song)
  claim singers.has_sung(singer, answer, old @song, @song)

  @sing(singer, answer)
  @events.push(:felt(singer, reaction.feeling))
  if reaction.grudge is some(grudge) { @events.push(:begrudged(grudge)) }
}

// She brushes off the gossip, and then teases someone else.
fn Session.divert(edit self, gossip: Gossip, reaction: Reaction, diversion: Meaning) {
  proved require @song.due()?.gossip == gossip and singers.may_tease(gossip.about, diversion, @song)
  proved require @detours < max_detours

  @sing_answer(gossip.about, :brush_off(gossip), reaction)
  @sing(gossip.about, diversion)
  @detours += 1
}

// When a harmless true tale has been denied, someone who saw it may speak up.
fn Session.challenge(edit self, denied: Gossip) {
  deed = denied.deed else return
  if not @has_room_for_detour() or @rng.below(3) == 0 { return }
  witness = singers.witness(@song, denied.about, deed, neighbors) else return
  @sing(witness, :vouch(denied.about, deed))
  @detours += 1
}

// A diversion is the tease that she turns on someone else. Returns none unless she wants one and
// has one.
fn Session.choose_diversion(edit self, singer: Person, feeling: Feeling) -> Meaning? {
  claim identical(@song, old @song)
  claim if result is some(meaning) {
    singers.may_tease(singer, meaning, @song) and @detours < max_detours
  }

  claim @detours == old @detours

  if not @has_room_for_detour() or not singers.wants_to_divert(singer, feeling, edit @rng) {
    return none
  }

  @choose_tease(singer, feeling is :stung)
}

// She goes for a woman against whom she bears a grudge, if she has any tease of her.
fn Session.choose_tease(edit self, singer: Person, is_hurt: Bool) -> Meaning? {
  claim identical(self, Session { ..old self, rng: @rng })
  claim if result is some(meaning) { singers.may_tease(singer, meaning, @song) }

  targets = @fair_game()
  resented = targets.filter(target => @bears_grudge(singer, target))
  singers.tease(@song, singer, resented, is_hurt, edit @rng)
    else singers.tease(@song, singer, targets, is_hurt, edit @rng)
}

fn Session.has_room_for_detour(self) -> Bool {
  @detours < max_detours and not @is_cloth_done() and @moods.all(mood => mood.is_willing())
}

// The neighbors spare anyone who is flagging, so it's never they who drive her away.
fn Session.fair_game(self) -> List<Person> {
  var people = @moods
    .filter(mood => not mood.is_flagging() and not mood.wants_rest(@round))
    .map(mood => mood.person)
  if @round - @leader_last_teased > leaders_rest { people.push(leader) }
  people
}
