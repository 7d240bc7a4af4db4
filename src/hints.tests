import ./listen
import ./village { Person, Tale, Village, neighbors }

// Returns whom the first hint teases, and with what deed.
fn hinted(tales: List<Tale>) -> List<(Person, Deed?)> {
  var rng = random.new(1)
  session = Session.open(Village { tales }, "Hi ro", "Thump the cloth and pass it on", rng)
  listen.hear(suggest(session, edit rng)).teases.map(gossip => (gossip.about, gossip.deed))
}

const goat = Tale { about: :morag, deed: :goat, is_sore: false, witnesses: [leader] }

test "a hint tells a tale only if the leader knows it and it won't sting" {
  expect hinted([goat]) == [(:morag, some(:goat))]
  expect hinted([Tale { ..goat, is_sore: true }]) == [(:morag, none)]
  expect hinted([Tale { ..goat, witnesses: [:una] }]) == [(:morag, none)]
}

test "a suggested line is heard as it was meant" (seed: u32) {
  var rng = random.new(seed)
  length = each(compose.min_beats..=16)
  line = Drafts(length, "")
  for person in neighbors {
    praise = compose.praise_drafts(person, line).finish(edit rng) else panic("no praise fits")
    expect listen.hear(praise) == listen.Heard { praised: [person] }

    banter = compose.banter_drafts(person, line).finish(edit rng) else panic("no banter fits")
    heard = listen.hear(banter)
    expect heard.teases.map(gossip => (gossip.about, gossip.deed)) == [(person, none)]
    expect not heard.teases[0].is_cruel
  }

  confession = compose.words_for(:confess(Deed.all[rng.below(Deed.all.size)]), length, "", edit rng)
  expect listen.plea(confession) == :confession
}

test "a hint is a new line that the table accepts, even when lines are short and few" {
  var rng = random.new(each(0..30))
  opening = "Thump the cloth along" + each("", ", O", ", hi ro")
  var session = Session.open(Village.invent(edit rng), "Hi ro", opening, rng)
  while session.outcome() is none {
    line = suggest(session, edit rng)
    expect not session.song.verses.any(verse => verse.singer == leader and verse.words == line)
    session.lead(line)
  }
}

test "every peacemaking line is heard as praise of both women" {
  (first, second) = (each(neighbors), each(neighbors))
  if first == second { return }
  for draft in compose.peace_drafts(first, second, Drafts(1000, "")).drafts {
    for lilt in ["", ", O", ", hi ro, ho ro, hi ri, hu o"] {
      expect listen.hear(draft.words + lilt) == listen.Heard { praised: [first, second] }
    }
  }
}

test "while a grudge stands, the hint is a line that ends it" (seed: u32) {
  var rng = random.new(seed)
  village = Village { tales: [Tale { ..goat, is_sore: true, witnesses: [:una] }] }
  opening = "Una, and Morag{", O".repeat(each(0..12))}?"
  var session = Session.open(village, "Hi ro", opening, rng)
  expect session.grudges.size == 1
  session.lead(suggest(session, edit rng))
  expect session.grudges == []
}
