import ./by_hand
import ./listen
import ./plea
import ./village { Person, Tale, Village, neighbors }

// Returns whom the first hint teases, and with what deed.
fn hinted(tales: List<Tale>) -> List<(Person, Deed?)> {
  var rng = random.new(1)
  session = Session.open(Village { tales }, "Hi ro", "Thump the cloth and pass it on", rng)
  listen.hear(suggest(session, edit rng)).teases.map(gossip => (gossip.about, gossip.deed))
}

const goat = Tale { about: :morag, deed: :goat, is_sore: false, witnesses: [leader] }

test "a hint tells a tale only if the leader knows it and it won't sting" {
  expect hinted([goat]) == [(:morag, some(:goat))]
  expect hinted([Tale { ..goat, is_sore: true }]) == [(:morag, none)]
  expect hinted([Tale { ..goat, witnesses: [:una] }]) == [(:morag, none)]
}

test "a suggested line is heard as it was meant" (seed: u32) {
  var rng = random.new(seed)
  length = each(compose.min_beats..=16)
  line = Drafts(length, "")
  for person in neighbors {
    praise = compose.praise_drafts(person, line).finish(edit rng) else panic("no praise fits")
    expect listen.hear(praise) == listen.Heard { praised: [person] }

    banter = compose.banter_drafts(person, line).finish(edit rng) else panic("no banter fits")
    heard = listen.hear(banter)
    expect heard.teases.map(gossip => (gossip.about, gossip.deed)) == [(person, none)]
    expect not heard.teases[0].is_cruel
  }

  confession = compose.words_for(:confess(Deed.all[rng.below(Deed.all.size)]), length, "", edit rng)
  expect plea.hear(confession) == :confession
}

test "a hint is a new line that the table accepts, even when lines are short and few" {
  var rng = random.new(each(0..30))
  opening = "Thump the cloth along" + each("", ", O", ", hi ro")
  var session = Session.open(Village.invent(edit rng), "Hi ro", opening, rng)
  while session.outcome() is none {
    line = suggest(session, edit rng)
    expect not session.song.verses.any(verse => verse.singer == leader and verse.words == line)
    session.lead(line)
  }
}

test "every peacemaking line is heard as praise of both women" {
  (first, second) = (each(neighbors), each(neighbors))
  if first == second { return }
  for draft in compose.peace_drafts(first, second, Drafts(1000, "")).drafts {
    for lilt in ["", ", O", ", hi ro, ho ro, hi ri, hu o"] {
      expect listen.hear(draft.words + lilt) == listen.Heard { praised: [first, second] }
    }
  }
}

test "while a grudge stands, the hint is a line that ends it" (seed: u32) {
  var rng = random.new(seed)
  village = Village { tales: [Tale { ..goat, is_sore: true, witnesses: [:una] }] }
  opening = "Una, and Morag{", O".repeat(each(0..12))}?"
  var session = Session.open(village, "Hi ro", opening, rng)
  expect session.grudges.size == 1
  session.lead(suggest(session, edit rng))
  expect session.grudges == []
}

test "a suggested question fits the beat, and is heard as it was meant" {
  question = Question { asked: each(neighbors), about: :una }
  if question.asked == :una { return }
  var rng = random.new(1)
  for length in compose.min_beats..=24 {
    for _ in 0..5 {
      line = compose.question_drafts(question, Drafts(length, "")).finish(edit rng)
        else panic("no question fits")
      expect by_hand.beats(line) == length and listen.hear(line) == listen.Heard { question }
    }
  }
}

test "a hint asks about a merry woman, never twice the same, and only until her tale is heard" {
  secret = Tale { about: :kirsty, deed: :cake, is_sore: each(true, false), witnesses: [:effie] }
  var rng = random.new(1)
  var session = Session.open(Village { tales: [secret] }, "Hi ro", "Kirsty is so kind", rng)
  expect listen.hear(suggest(session, edit rng)).question
    == Question { asked: :morag, about: :kirsty }

  session.lead("Morag, and Kirsty?")
  expect safe_question(session, :morag) is none
  expect safe_question(session, :effie) == Question { asked: :effie, about: :kirsty }
  expect safe_question(session, :kirsty) is none  // Nobody else is merry.

  session.lead("Effie, and Kirsty?")
  expect session.song.first_teller(secret) == :effie and safe_question(session, :una) is none
}

// The leader would find it the same village, until somebody told her otherwise.
fn with_other_secrets(village: Village, edit rng: random.Rng) -> Village {
  var other = copy village
  secrets = village.tales.filter(tale => not tale.is_known_to(leader))
  var deeds = secrets.map(tale => tale.deed)
  rng.shuffle(edit deeds)
  for edit tale in other.tales {
    is_known = tale.is_known_to(leader)
    tale.witnesses = rng.sample(neighbors.filter(person => person != tale.about), 2)
    if is_known { tale.witnesses.push(leader) } else { tale.deed = deeds.remove(0) }
  }

  other
}

test "the same song gets the same hint, whatever the secrets are and whoever saw them" (seed: u32) {
  var rng = random.new(seed)
  village = Village.invent(edit rng)
  other = with_other_secrets(village, edit rng)
  var sessions = [village, other].map(it => Session.open(it, "Hi ro", "Una is so kind", rng))
  while sessions[0].song.verses == sessions[1].song.verses
      and sessions[0].moods == sessions[1].moods
      and sessions[0].outcome() is none {
    hints = sessions.map(session => {
      var same = random.new(seed)
      suggest(session, edit same)
    })

    expect hints[0] == hints[1]
    for edit session in sessions { session.lead(hints[0]) }
  }
}
