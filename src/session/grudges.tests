import ../screen
import ../village { Tale }

const una_against_morag = Grudge { bearer: :una, against: :morag }

const unas_bannock = Tale { about: :una, deed: :bannock, is_sore: true, witnesses: [:morag] }

test "a neighbor's telling that stings starts a grudge, asked for or not" (seed: u32) {
  var session = opened(seven_beats, [unas_bannock], seed)
  if each(true, false) { session.lead("Morag, what of Una, then?") } else { session.pass() }
  expect session.grudges == [una_against_morag]
  expect session.take_events().last_items(2) == [:felt(:una, :stung), :begrudged(una_against_morag)]
}

test "the leader's tease starts no grudge, and nor does a sore tale of a merry woman" {
  var stung = opened(seven_beats, [unas_bannock]), merry = opened(seven_beats, [unas_bannock])
  stung.lead("Una burnt her bannocks black")
  merry.moods[seat(:una)].shift(2)
  merry.lead("Morag, what of Una, then?")
  expect stung.take_events().has(:felt(:una, :stung)) and stung.grudges == []
  expect merry.take_events().has(:felt(:una, :unburdened)) and merry.grudges == []
}

test "praise of both ends their grudges both ways and no other, even if they're sated" {
  var session = opened(seven_beats, [])
  if each(true, false) { session.lead("Una and Morag are dear") }
  morag_against_una = Grudge { bearer: :morag, against: :una }
  other = Grudge { bearer: :effie, against: :una }
  session.grudges = [una_against_morag, other, morag_against_una]
  session.lead("Morag and Una are kind")
  expect session.grudges == [other]
  expect session.take_events().filter(event => event is :forgave(_))
    == [:forgave(una_against_morag), :forgave(morag_against_una)]
}

test "a grudge outlasts praise of each woman alone, a tease of both, and a pass" {
  var session = opened(seven_beats, [])
  session.grudges = [una_against_morag]
  session.lead("Una has a heart of gold")
  session.lead("Morag has a heart of gold")
  session.lead("Una snores, Morag is kind")
  session.lead("Morag and Una ride goats")
  session.pass()
  expect session.grudges == [una_against_morag]
}

test "the song can be won with grudges standing, and the closing words say whose" {
  var session = opened(seven_beats, [])
  session.grudges = [una_against_morag, Grudge { bearer: :effie, against: :una }]
  session.laughs = cloth_work
  session.shift_all(each(-3, 0, 4))
  expect session.outcome() == :done
  expect screen.status(session).lines()[2..] == ["Grudges: Una against Morag, Effie against Una"]
  expect screen.ending(:done, session).lines()[1..]
    == ["You clap it and roll it, but Una and Morag aren't speaking, nor are Effie and Una."]
}

test "the laughs of a woman with a grudge do no work, though her verses do" {
  var session = opened(seven_beats, [])
  session.grudges = [una_against_morag]
  session.lead("Una talks to all her hens")
  expect session.take_events().has(:felt(:una, :amused)) and session.work_done() == 3
  session.lead("Morag and Una are kind")
  session.detours = max_detours
  work = session.work_done()
  session.lead("Una counts her silver spoons")
  expect session.work_done() == work + 3
}

test "the laughs of the woman against whom it's borne still do" {
  var session = opened(seven_beats, [])
  session.grudges = [una_against_morag]
  session.lead("Morag talks to all her hens")
  expect session.work_done() == 4
}

// Una has seen a harmless tale of Morag, and one of Effie.
const seen_by_una: List<Tale> = [
  Tale { about: :morag, deed: :goat, is_sore: false, witnesses: [:una] },
  Tale { about: :effie, deed: :cake, is_sore: false, witnesses: [:una] },
]

// Returns whom Una teases first, in forty tries.
fn unas_targets(tales: List<Tale>, play: fn(edit Session)) -> Set<Person> {
  var targets = Set<Person>()
  for seed in 0..40 {
    var session = opened(seven_beats, tales, seed)
    play(edit session)
    if session.song.verses.first_where(verse => verse.singer == :una and verse.teases != [])
        is some(verse) {
      targets.add(verse.teases[0].about)
    }
  }

  targets
}

test "she who diverts or leads with a grudge teases that woman, if she may" {
  is_leading = each(true, false)
  (has_grudge, morags_change) = each((true, 0), (true, -3), (false, 0))
  targets = unas_targets(seen_by_una, (edit session) => {
    if has_grudge { session.grudges = [una_against_morag] }
    session.moods[seat(:morag)].shift(morags_change)
    session.passes = 4
    if is_leading { session.pass() } else { session.lead("Una talks to all her hens") }
  })

  expect targets.has(:morag) == (morags_change == 0)
  expect targets.has(:effie) == (morags_change < 0 or not has_grudge)
}

test "a grudge already steers the diversion with which she answers the sting" {
  expect unas_targets(seen_by_una + [unas_bannock], (edit session) => {
    session.lead("Morag, what of Una, then?")
  }) == Set.of([Person.morag])
}

test "hearsay of that woman comes before a tale of another, and that before nothing" {
  is_hearsay = each(true, false)
  targets = unas_targets(seen_by_una[1..], (edit session) => {
    if is_hearsay { session.lead("Morag talks to all her hens") }
    session.grudges = [una_against_morag]
    session.passes = 4
    session.pass()
  })

  expect targets == Set.of([if is_hearsay { Person.morag } else { Person.effie }])
}

test "asked about that woman and no other, she tells the sore tale first" {
  sore = Tale { about: :morag, deed: :pipe, is_sore: true, witnesses: [:una, leader] }
  var session = opened(seven_beats, seen_by_una + [sore])
  grudge = each(
    una_against_morag,
    Grudge { bearer: :una, against: :effie },
    Grudge { bearer: :morag, against: :una },
  )
  session.grudges = [grudge]
  session.lead("Una, what of Morag, then?")
  expect session.song.verses[2].meaning
    == Meaning.tell(:morag, if grudge == una_against_morag { :pipe } else { :goat })
}
