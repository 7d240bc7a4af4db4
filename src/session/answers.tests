import ../village { Tale }

test "a true tale gets an answer and a laugh" {
  session = opened("Morag rode a goat")
  expect session.singers() == [leader, :morag]
  expect session.wills() == [8, 6, 6, 6, 6]
  expect session.work_done() == 3
}

test "praise is thanked, and a sore tale told among friends cheers everyone" {
  var session = opened("Effie is so kind")
  session.lead("Effie ate the cake")
  expect session.singers() == [leader, :effie, leader, :effie]
  expect session.take_events().has(:felt(:effie, :unburdened))
  expect session.wills() == [6, 10, 7, 7, 7]  // Morag has been left out for two rounds.
}

test "a denial can bring out a witness, and then a confession" {
  tales: List<Tale> = [Tale { about: :effie, deed: :goat, is_sore: false, witnesses: [:ishbel] }]
  var challenges = 0
  for seed in 0..20 {
    session = opened("Effie rode a goat", tales, seed)
    if session.song.verses.size > 2 {
      expect session.singers() == [leader, :effie, :ishbel, :effie]
      expect session.song.verses[3].words.ends_with("I rode a goat")
      challenges += 1
    }
  }

  expect challenges > 0
}

fn Session.neighbors_teases(self) -> Int {
  @song.verses.count(verse => verse.singer != leader and not verse.teases.is_empty())
}

// Whether Kirsty, who has a tale of Effie's, ever turns the song on her.
fn ever_diverts(prepare: fn(edit Session)) -> Bool {
  tales: List<Tale> = [Tale { about: :effie, deed: :goat, is_sore: false, witnesses: [:kirsty] }]
  for seed in 0..20 {
    var session = opened(five_beats, tales, seed)
    prepare(edit session)
    session.lead("Kirsty, herring, O")
    if session.neighbors_teases() > 0 { return true }
  }

  false
}

test "the neighbors spare a woman who is flagging or wants a rest" {
  expect ever_diverts((edit session) => session.moods[seat(:effie)].shift(-2))
  expect not ever_diverts((edit session) => session.moods[seat(:effie)].shift(-3))
  expect not ever_diverts((edit session) => {
    _ = session.moods[seat(:effie)].take_tease(:banter, 1)
  })
}

test "nobody draws the song out once the cloth is done or someone is leaving" {
  expect not ever_diverts((edit session) => { session.laughs = cloth_work })
  expect not ever_diverts((edit session) => session.moods[seat(:morag)].shift(-6))
}

test "each round has up to two diversions and challenges of its own" {
  var counts = Set<(Int, Int)>()
  for seed in 0..40 {
    var session = opened("Kirsty, Una, well!", invented_tales(seed), seed)
    first = session.neighbors_teases()
    session.lead("Morag, Kirsty, now!")
    counts.add((first, session.neighbors_teases() - first))
  }

  expect counts.has((2, 2)) and counts.all(((first, second)) => first <= 2 and second <= 2)
}

test "the leader is left two rounds after her answer" {
  var session = leader_teased()
  for line in ["Never in my life", "Pass it to the left", "Wet and heavy wool"] {
    session.lead(line)
    expect session.fair_game().has(leader) == (session.round == 6)
  }

  expect session.round == 6
}

test "praise is thanked once, and then doubted" {
  var session = opened("Effie is so kind")
  session.lead("Effie is a dear")
  expect session.song.verses.filter_map(verse => verse.meaning) == [:thank, :doubt_flattery]
}

test "a cruel word for one woman doesn't insult another who is told an ordinary tale" {
  var session = opened("Una, hag! Morag, goat!")
  events = session.take_events()
  expect events.has(:felt(:una, :insulted)) and events.has(:felt(:morag, :tickled))
}

fn first_feeling(person: Person, line: Str) -> Feeling? {
  var session = opened(line)
  for event in session.take_events() {
    if event is :felt(who, feeling) and who == person { return feeling }
  }

  none
}

expect first_feeling(:una, "Morag is a hag and Una talks to hens") == :amused
expect first_feeling(:una, "Morag is kind and Una has big feet") == :amused
expect first_feeling(:morag, "Bonnie Morag, ugly Una") == :warmed
expect first_feeling(:morag, "Mairi is a fool, Morag is kind") == :warmed
expect first_feeling(:una, "Morag snores, Una is kind, Morag is a hag") == :warmed

test "a reply is one verse, which counts as joining in and changes nobody's mood" {
  var session = opened(five_beats)
  session.lead("Morag, and Una?")
  expect session.singers() == [leader, leader, :morag]
  expect session.wills() == [6, 6, 6, 6, 6]  // Left out, Morag would be restless by now.
  expect not session.moods.any(mood => mood.wants_rest(session.round))
}

test "the woman asked leaves another be just when she's flagging or wants a rest" {
  tales: List<Tale> = [Tale { about: :effie, deed: :goat, is_sore: false, witnesses: [:una] }]
  (change, was_teased) = each((-2, false), (-3, false), (0, true))
  var session = opened(five_beats, tales)
  session.moods[seat(:effie)].shift(change)
  if was_teased { _ = session.moods[seat(:effie)].take_tease(:banter, 1) }
  session.lead("Una, and Effie?")
  expect session.song.verses[2].meaning
    == if change == -2 { Meaning.tell(:effie, :goat) } else { Meaning.leave_be }
}

test "a reply leaves room for the round's two diversions and challenges" {
  var most = 0
  for seed in 0..40 {
    session = opened("Morag, and Kirsty?", invented_tales(seed), seed)
    most = max(most, session.neighbors_teases())
  }

  expect most == 3
}

test "a woman who keeps her friend's secret sounds just like one who never saw it" (seed: u32) {
  secret = Tale { about: :effie, deed: :cake, is_sore: true, witnesses: [] }
  heard = [secret, Tale { ..secret, witnesses: [:morag] }].map(tale => {
    var session = opened("Morag, and Effie?", [tale], seed)
    session.pass()
    session.lead("Morag, herring, O")
    session.take_events()
  })

  expect heard[0] == heard[1]
}
