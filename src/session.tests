import ./screen
import ./village { Tale }

// Nobody here knows anything of anyone else, so at first there's nothing to divert with.
const unseen_tales: List<Tale> = [
  Tale { about: :morag, deed: :goat, is_sore: false, witnesses: [] },
  Tale { about: :effie, deed: :cake, is_sore: true, witnesses: [] },
]

// Opening lines that name nobody.
const five_beats = "Thump the cloth along"
const seven_beats = "Thump the cloth and pass it on"

fn opened(
  line: Str,
  tales: List<Tale> = unseen_tales,
  seed: Int = 1,
  refrain: Str = "Hi ro",
) -> Session {
  Session.open(Village { tales }, refrain, line, random.new(u64(seed)))
}

fn invented_tales(seed: Int) -> List<Tale> {
  var rng = random.new(u64(seed))
  Village.invent(edit rng).tales
}

fn Session.singers(self) -> List<Person> { @song.verses.map(verse => verse.singer) }
fn Session.wills(self) -> List<Int> { @moods.map(mood => Int(mood.will)) }

expect opened("Thump the cloth") fails Refusal.too_short
expect opened("Thump the cloth 100 times") fails Refusal.uncountable
expect opened(five_beats, refrain: "...") fails Refusal.silent_refrain
expect opened(five_beats, refrain: "Hi ro, Una") fails Refusal.named_in_refrain(:una)

test "a line that's off the beat is refused" {
  var session = opened(five_beats)
  expect session.lead("Thump the cloth") fails Refusal.off_beat(5)
  expect session.lead("Thump the cloth along again") fails Refusal.off_beat(5)
  session.lead("Pass it to the left")
  expect session.singers() == [leader, leader]
}

test "a true tale gets an answer and a laugh" {
  session = opened("Morag rode a goat")
  expect session.singers() == [leader, :morag]
  expect session.wills() == [8, 6, 6, 6, 6]
  expect session.work_done() == 3
}

test "praise is thanked, and a sore tale told among friends cheers everyone" {
  var session = opened("Effie is so kind")
  session.lead("Effie ate the cake")
  expect session.singers() == [leader, :effie, leader, :effie]
  expect session.take_events().has(:felt(:effie, :unburdened))
  expect session.wills() == [6, 10, 7, 7, 7]  // Morag has been left out for two rounds.
}

test "singing a line twice wearies the table" {
  var session = opened("Morag is so kind")
  session.lead("Morag is so kind!")
  expect session.wills() == [7, 5, 5, 5, 5]
}

test "someone who is driven away still gets her answer first" {
  var session = opened("Una is a hag")
  session.lead("Una is a fool")
  expect session.singers() == [leader, :una, leader, :una]
  expect session.outcome() == :walked_out(:una)
}

test "a song about nobody loses Morag first" {
  var session = opened(five_beats)
  for word in "rain wind tide moon sun mist".words() {
    expect session.outcome() is none
    session.lead("Here now comes the {word}")
  }

  expect session.outcome() == :walked_out(:morag)
}

// Kirsty has only the leader to divert to, and Una is named after her.
fn leader_teased() -> Session {
  tales: List<Tale> = [Tale { about: leader, deed: :pipe, is_sore: false, witnesses: [:kirsty] }]
  for seed in 0..20 {
    var session = opened("Morag is so kind", tales, seed)
    session.lead("Effie is so kind")
    session.lead("Kirsty, Una, well!")
    if session.song.waiting.map(tease => tease.gossip.about) == [leader] { return session }
  }

  panic("Kirsty never diverted")
}

test "the song waits for the leader's answer, and she isn't teased meanwhile" {
  session = leader_teased()
  expect session.round == 3 and session.outcome() is none
  expect session.song.verses.count(verse => verse.teases.any(it => it.about == leader)) == 1
}

test "the leader's confession cheers the table, and her denial annoys the witness" {
  var evading = leader_teased(), confessing = leader_teased(), denying = leader_teased()
  evading.lead("What a night it is")
  confessing.lead("Aye, I smoked a pipe")
  denying.lead("Never in my life")
  expect evading.wills() == [7, 8, 5, 7, 7]
  expect confessing.wills() == [8, 9, 6, 8, 8]
  expect denying.wills() == [7, 8, 5, 6, 7]
  expect denying.round == 4 and denying.song.waiting == []
}

test "the leader who only names someone else has neither confessed nor denied" {
  var session = leader_teased()
  session.lead(each("Morag did a jig", "Morag never sleeps"))
  expect not session.take_events().any(event => event is :owned_up | :disbelieved(_))
}

test "the leader can divert, but not to someone who is owed an answer" {
  var session = leader_teased()
  session.sing(:morag, :repeat(session.song.verses[4].teases[1]))
  expect session.lead("Una, what of you?") fails Refusal.owed_answer(:una)
  expect session.lead("Una is so kind") fails Refusal.owed_answer(:una)
  session.lead("Ishbel, what of you?")
  expect session.singers().last_items(3) == [leader, :una, :ishbel]
}

test "a hyphen or an apostrophe in her name doesn't cost a woman her answer" {
  expect opened("Mo-rag rode a goat").singers() == [leader, :morag]
  expect opened("Ishb'l rode a goat, O").singers() == [leader, :ishbel]

  var session = leader_teased()
  session.sing(:morag, :repeat(session.song.verses[4].teases[1]))
  expect session.lead("U-na, what of you?") fails Refusal.owed_answer(:una)
}

test "a denial can bring out a witness, and then a confession" {
  tales: List<Tale> = [Tale { about: :effie, deed: :goat, is_sore: false, witnesses: [:ishbel] }]
  var challenges = 0
  for seed in 0..20 {
    session = opened("Effie rode a goat", tales, seed)
    if session.song.verses.size > 2 {
      expect session.singers() == [leader, :effie, :ishbel, :effie]
      expect session.song.verses[3].words.ends_with("I rode a goat")
      challenges += 1
    }
  }

  expect challenges > 0
}

test "the lead passes sunwise, and passing again so soon costs everyone" {
  var session = opened(five_beats)
  session.pass()
  expect session.wills() == [6, 6, 6, 6, 6]
  session.pass()
  expect session.singers() == [leader, :morag, :effie]
  expect session.wills() == [5, 5, 4, 4, 4]  // The last three have also been left out.
}

test "the leader can't pass when she owes an answer" {
  var session = leader_teased()
  expect session.pass() fails Refusal.must_answer
}

test "a pass costs everyone two rounds after the last, and nothing after three" {
  rounds_later = each(2, 3)
  var session = opened(five_beats)
  session.pass()
  for _ in 1..rounds_later { session.lead("Pass it to the left") }
  session.pass()
  expect session.take_events().has(:leaderless) == (rounds_later == 2)
}

test "the cloth is done at sixty units of work, and nobody grows restless after that" {
  var session = opened(five_beats)
  session.laughs = 57
  session.lead("Pass it to the left")
  expect session.work_done() == 59 and session.outcome() is none

  session.moods[0].shift(1 - session.wills()[0])
  session.lead("Wet and heavy wool")
  expect session.wills()[0] == 1 and session.outcome() == :done
}

fn Session.neighbors_teases(self) -> Int {
  @song.verses.count(verse => verse.singer != leader and not verse.teases.is_empty())
}

// Whether Kirsty, who has a tale of Effie's, ever turns the song on her.
fn ever_diverts(prepare: fn(edit Session)) -> Bool {
  tales: List<Tale> = [Tale { about: :effie, deed: :goat, is_sore: false, witnesses: [:kirsty] }]
  for seed in 0..20 {
    var session = opened(five_beats, tales, seed)
    prepare(edit session)
    session.lead("Kirsty, herring, O")
    if session.neighbors_teases() > 0 { return true }
  }

  false
}

test "the neighbors spare a woman who is flagging or wants a rest" {
  expect ever_diverts((edit session) => session.moods[seat(:effie)].shift(-2))
  expect not ever_diverts((edit session) => session.moods[seat(:effie)].shift(-3))
  expect not ever_diverts((edit session) => {
    _ = session.moods[seat(:effie)].take_tease(:banter, 1)
  })
}

test "nobody draws the song out once the cloth is done or someone is leaving" {
  expect not ever_diverts((edit session) => { session.laughs = cloth_work })
  expect not ever_diverts((edit session) => session.moods[seat(:morag)].shift(-6))
}

test "each round has up to two diversions and challenges of its own" {
  var counts = Set<(Int, Int)>()
  for seed in 0..40 {
    var session = opened("Kirsty, Una, well!", invented_tales(seed), seed)
    first = session.neighbors_teases()
    session.lead("Morag, Kirsty, now!")
    counts.add((first, session.neighbors_teases() - first))
  }

  expect counts.has((2, 2)) and counts.all(((first, second)) => first <= 2 and second <= 2)
}

test "the leader is left two rounds after her answer" {
  var session = leader_teased()
  for line in ["Never in my life", "Pass it to the left", "Wet and heavy wool"] {
    session.lead(line)
    expect session.fair_game().has(leader) == (session.round == 6)
  }

  expect session.round == 6
}

test "the leader's confession gets a laugh only while the tale is fresh" {
  var session = leader_teased()
  work = session.work_done()
  session.lead("Aye, I smoked a pipe")
  expect session.take_events().has(:owned_up) and session.work_done() == work + 2

  session.sing(:una, :repeat(song.gossip_of(leader, :pipe)))
  session.lead("Yes, I smoked a pipe")
  expect not session.take_events().has(:owned_up) and session.work_done() == work + 4
}

test "praise is thanked once, and then doubted" {
  var session = opened("Effie is so kind")
  session.lead("Effie is a dear")
  expect session.song.verses.filter_map(verse => verse.meaning) == [:thank, :doubt_flattery]
}

test "a cruel word for one woman doesn't insult another who is told an ordinary tale" {
  var session = opened("Una, hag! Morag, goat!")
  events = session.take_events()
  expect events.has(:felt(:una, :insulted)) and events.has(:felt(:morag, :tickled))
}

fn first_feeling(person: Person, line: Str) -> Feeling? {
  var session = opened(line)
  for event in session.take_events() {
    if event is :felt(who, feeling) and who == person { return feeling }
  }

  none
}

expect first_feeling(:una, "Morag is a hag and Una talks to hens") == :amused
expect first_feeling(:una, "Morag is kind and Una has big feet") == :amused
expect first_feeling(:morag, "Bonnie Morag, ugly Una") == :warmed
expect first_feeling(:morag, "Mairi is a fool, Morag is kind") == :warmed
expect first_feeling(:una, "Morag snores, Una is kind, Morag is a hag") == :warmed

test "a reply is one verse, which counts as joining in and changes nobody's mood" {
  var session = opened(five_beats)
  session.lead("Morag, and Una?")
  expect session.singers() == [leader, leader, :morag]
  expect session.wills() == [6, 6, 6, 6, 6]  // Left out, Morag would be restless by now.
  expect not session.moods.any(mood => mood.wants_rest(session.round))
}

test "the woman asked leaves another be just when she's flagging or wants a rest" {
  tales: List<Tale> = [Tale { about: :effie, deed: :goat, is_sore: false, witnesses: [:una] }]
  (change, was_teased) = each((-2, false), (-3, false), (0, true))
  var session = opened(five_beats, tales)
  session.moods[seat(:effie)].shift(change)
  if was_teased { _ = session.moods[seat(:effie)].take_tease(:banter, 1) }
  session.lead("Una, and Effie?")
  expect session.song.verses[2].meaning
    == if change == -2 { Meaning.tell(:effie, :goat) } else { Meaning.leave_be }
}

test "a reply leaves room for the round's two diversions and challenges" {
  var most = 0
  for seed in 0..40 {
    session = opened("Morag, and Kirsty?", invented_tales(seed), seed)
    most = max(most, session.neighbors_teases())
  }

  expect most == 3
}

test "a woman who keeps her friend's secret sounds just like one who never saw it" (seed: u32) {
  secret = Tale { about: :effie, deed: :cake, is_sore: true, witnesses: [] }
  heard = [secret, Tale { ..secret, witnesses: [:morag] }].map(tale => {
    var session = opened("Morag, and Effie?", [tale], seed)
    session.pass()
    session.lead("Morag, herring, O")
    session.take_events()
  })

  expect heard[0] == heard[1]
}

test "a question that finishes the cloth still gets its reply" {
  var session = opened(five_beats)
  session.laughs = 58
  session.lead("Morag, and Una?")
  expect session.singers() == [leader, leader, :morag] and session.outcome() == :done
}

test "the leader who owes an answer can't ask, in any number of beats" {
  var session = leader_teased()
  line = each("Morag, and Una?", "Morag, what of Una, then?")
  expect session.lead(line) fails Refusal.must_answer
}

const una_against_morag = Grudge { bearer: :una, against: :morag }
const unas_bannock = Tale { about: :una, deed: :bannock, is_sore: true, witnesses: [:morag] }

test "a neighbor's telling that stings starts a grudge, asked for or not" (seed: u32) {
  var session = opened(seven_beats, [unas_bannock], seed)
  if each(true, false) { session.lead("Morag, what of Una, then?") } else { session.pass() }
  expect session.grudges == [una_against_morag]
  expect session.take_events().last_items(2) == [:felt(:una, :stung), :begrudged(una_against_morag)]
}

test "the leader's tease starts no grudge, and nor does a sore tale of a merry woman" {
  var stung = opened(seven_beats, [unas_bannock]), merry = opened(seven_beats, [unas_bannock])
  stung.lead("Una burnt her bannocks black")
  merry.moods[seat(:una)].shift(2)
  merry.lead("Morag, what of Una, then?")
  expect stung.take_events().has(:felt(:una, :stung)) and stung.grudges == []
  expect merry.take_events().has(:felt(:una, :unburdened)) and merry.grudges == []
}

test "praise of both ends their grudges both ways and no other, even if they're sated" {
  var session = opened(seven_beats, [])
  if each(true, false) { session.lead("Una and Morag are dear") }
  morag_against_una = Grudge { bearer: :morag, against: :una }
  other = Grudge { bearer: :effie, against: :una }
  session.grudges = [una_against_morag, other, morag_against_una]
  session.lead("Morag and Una are kind")
  expect session.grudges == [other]
  expect session.take_events().filter(event => event is :forgave(_))
    == [:forgave(una_against_morag), :forgave(morag_against_una)]
}

test "a grudge outlasts praise of each woman alone, a tease of both, and a pass" {
  var session = opened(seven_beats, [])
  session.grudges = [una_against_morag]
  session.lead("Una has a heart of gold")
  session.lead("Morag has a heart of gold")
  session.lead("Una snores, Morag is kind")
  session.lead("Morag and Una ride goats")
  session.pass()
  expect session.grudges == [una_against_morag]
}

test "the song can be won with grudges standing, and the closing words say whose" {
  var session = opened(seven_beats, [])
  session.grudges = [una_against_morag, Grudge { bearer: :effie, against: :una }]
  session.laughs = cloth_work
  session.shift_all(each(-3, 0, 4))
  expect session.outcome() == :done
  expect screen.status(session).lines()[2..] == ["Grudges: Una against Morag, Effie against Una"]
  expect screen.ending(:done, session).lines()[1..]
    == ["You clap it and roll it, but Una and Morag aren't speaking, nor are Effie and Una."]
}

test "the laughs of a woman with a grudge do no work, though her verses do" {
  var session = opened(seven_beats, [])
  session.grudges = [una_against_morag]
  session.lead("Una talks to all her hens")
  expect session.take_events().has(:felt(:una, :amused)) and session.work_done() == 3
  session.lead("Morag and Una are kind")
  session.detours = max_detours
  work = session.work_done()
  session.lead("Una counts her silver spoons")
  expect session.work_done() == work + 3
}

test "the laughs of the woman against whom it's borne still do" {
  var session = opened(seven_beats, [])
  session.grudges = [una_against_morag]
  session.lead("Morag talks to all her hens")
  expect session.work_done() == 4
}

// Una has seen a harmless tale of Morag, and one of Effie.
const seen_by_una: List<Tale> = [
  Tale { about: :morag, deed: :goat, is_sore: false, witnesses: [:una] },
  Tale { about: :effie, deed: :cake, is_sore: false, witnesses: [:una] },
]

// Returns whom Una teases first, in forty tries.
fn unas_targets(tales: List<Tale>, play: fn(edit Session)) -> Set<Person> {
  var targets = Set<Person>()
  for seed in 0..40 {
    var session = opened(seven_beats, tales, seed)
    play(edit session)
    if session.song.verses.first_where(verse => verse.singer == :una and verse.teases != [])
        is some(verse) {
      targets.add(verse.teases[0].about)
    }
  }

  targets
}

test "she who diverts or leads with a grudge teases that woman, if she may" {
  is_leading = each(true, false)
  (has_grudge, morags_change) = each((true, 0), (true, -3), (false, 0))
  targets = unas_targets(seen_by_una, (edit session) => {
    if has_grudge { session.grudges = [una_against_morag] }
    session.moods[seat(:morag)].shift(morags_change)
    session.passes = 4
    if is_leading { session.pass() } else { session.lead("Una talks to all her hens") }
  })

  expect targets.has(:morag) == (morags_change == 0)
  expect targets.has(:effie) == (morags_change < 0 or not has_grudge)
}

test "a grudge already steers the diversion with which she answers the sting" {
  expect unas_targets(seen_by_una + [unas_bannock], (edit session) => {
    session.lead("Morag, what of Una, then?")
  }) == Set.of([Person.morag])
}

test "hearsay of that woman comes before a tale of another, and that before nothing" {
  is_hearsay = each(true, false)
  targets = unas_targets(seen_by_una[1..], (edit session) => {
    if is_hearsay { session.lead("Morag talks to all her hens") }
    session.grudges = [una_against_morag]
    session.passes = 4
    session.pass()
  })

  expect targets == Set.of([if is_hearsay { Person.morag } else { Person.effie }])
}

test "asked about that woman and no other, she tells the sore tale first" {
  sore = Tale { about: :morag, deed: :pipe, is_sore: true, witnesses: [:una, leader] }
  var session = opened(seven_beats, seen_by_una + [sore])
  grudge = each(
    una_against_morag,
    Grudge { bearer: :una, against: :effie },
    Grudge { bearer: :morag, against: :una },
  )
  session.grudges = [grudge]
  session.lead("Una, what of Morag, then?")
  expect session.song.verses[2].meaning
    == Meaning.tell(:morag, if grudge == una_against_morag { :pipe } else { :goat })
}

// Finishes the cloth and brings the song home. Returns the verses that this adds.
fn Session.finish(edit self) -> List<Verse> {
  sung = @song.verses.size
  @laughs = cloth_work
  @bring_home()
  @song.verses[sung..]
}

test "she who hasn't sung brings the song home, or else she whose last verse is the earliest" {
  var session = opened(five_beats)
  (sung, singer) = each<(List<Person>, Person)>(
    ([], :morag),
    ([:morag, :ishbel], :effie),
    ([:una, :kirsty, :ishbel, :effie, :morag], :una),
    ([:una, :kirsty, :ishbel, :effie, :morag, :una], :kirsty),
  )
  for person in sung { session.sing(person, :work) }
  expect session.finish() == [Verse { singer, words: "Thump the cloth along" }]
  expect session.wills() == [6, 6, 6, 6, 6] and session.outcome() == :done
}

fn Session.finishing_singers(edit self) -> List<Person> { @finish().map(verse => verse.singer) }

test "those whom the first line teases answer it again, and nobody's mood changes" {
  var session = opened(each("Una and Effie ride goats", "Una and Effie are hags"))
  session.moods[seat(:una)].shift(1 - session.wills()[seat(:una)])
  before = session.wills()
  expect session.finishing_singers() == [:morag, :una, :effie]
  expect session.wills() == before and session.grudges == [] and session.outcome() == :done
}

test "a woman who brings home a tease of herself owes it no answer" {
  var session = opened("Morag rode a goat")
  for person in neighbors[1..] { session.sing(person, :work) }
  expect session.finish() == [Verse { singer: :morag, words: "Morag rode a goat" }]
}

test "praise, a question or the leader's own name is brought home with no reply" {
  var session = opened(each("Una is so kind", "Una, and Effie?", "Mairi rode a goat"))
  expect session.finishing_singers() == [:morag]
}

test "a woman is passed over just when the first line has her friend's name and sore tale" {
  (friend, about) =
    each<(Person, Person)>((:morag, :effie), (:effie, :morag), (:kirsty, :una), (:una, :kirsty))
  sore = Tale { about, deed: :cake, is_sore: true, witnesses: [] }
  queue = [friend] + neighbors.filter(other => other != friend)

  // A * stands for the name, and a # for the deed.
  form = each(
    "* #",
    "* the hag #",
    "* rode a goat and #",
    "* rode a goat, Ishbel #",
    "You #, *, and rode the goat to town",
    "Who #? *, and rode the goat to town",
    "* #, bless her",
    "* is a hag, and #",
    "* never #",
    "I #, but * hums",
    "* hums. Ishbel #",
    "*, has Ishbel heard that Mairi #?",
  )
  for (deed, name, is_passed_over) in [
    ("ate the cake", about.called, true),
    ("ate the puddin'", about.called, true),
    ("bakes the finest cake", about.called, true),
    ("ate the hens", about.called, false),
    ("rode a goat", about.called, false),
    ("is a hag", about.called, false),
    ("ate the cake", "Mairi", false),
  ] {
    line = form.replace("#", deed).replace("*", name)
    var session = opened(line, [sore])
    for person in queue { session.sing(person, :work) }
    expect (line, session.finishing_singers()[0])
      == (line, queue[if is_passed_over { 1 } else { 0 }])
  }
}
