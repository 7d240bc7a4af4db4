import ../village { Tale }

// Finishes the cloth and brings the song home. Returns the verses that this adds.
fn Session.finish(edit self) -> List<Verse> {
  sung = @song.verses.size
  @laughs = cloth_work
  @bring_home()
  @song.verses[sung..]
}

test "she who hasn't sung brings the song home, or else she whose last verse is the earliest" {
  var session = opened(five_beats)
  (sung, singer) = each<(List<Person>, Person)>(
    ([], :morag),
    ([:morag, :ishbel], :effie),
    ([:una, :kirsty, :ishbel, :effie, :morag], :una),
    ([:una, :kirsty, :ishbel, :effie, :morag, :una], :kirsty),
  )
  for person in sung { session.sing(person, :work) }
  expect session.finish() == [Verse { singer, words: "Thump the cloth along" }]
  expect session.wills() == [6, 6, 6, 6, 6] and session.outcome() == :done
}

fn Session.finishing_singers(edit self) -> List<Person> { @finish().map(verse => verse.singer) }

test "those whom the first line teases answer it again, and nobody's mood changes" {
  var session = opened(each("Una and Effie ride goats", "Una and Effie are hags"))
  session.moods[seat(:una)].shift(1 - session.wills()[seat(:una)])
  before = session.wills()
  expect session.finishing_singers() == [:morag, :una, :effie]
  expect session.wills() == before and session.grudges == [] and session.outcome() == :done
}

test "a woman who brings home a tease of herself owes it no answer" {
  var session = opened("Morag rode a goat")
  for person in neighbors[1..] { session.sing(person, :work) }
  expect session.finish() == [Verse { singer: :morag, words: "Morag rode a goat" }]
}

test "praise, a question or the leader's own name is brought home with no reply" {
  var session = opened(each("Una is so kind", "Una, and Effie?", "Mairi rode a goat"))
  expect session.finishing_singers() == [:morag]
}

test "a woman is passed over just when the first line has her friend's name and sore tale" {
  (friend, about) =
    each<(Person, Person)>((:morag, :effie), (:effie, :morag), (:kirsty, :una), (:una, :kirsty))
  sore = Tale { about, deed: :cake, is_sore: true, witnesses: [] }
  queue = [friend] + neighbors.filter(other => other != friend)

  // A * stands for the name, and a # for the deed.
  form = each(
    "* #",
    "* the hag #",
    "* rode a goat and #",
    "* rode a goat, Ishbel #",
    "You #, *, and rode the goat to town",
    "Who #? *, and rode the goat to town",
    "* #, bless her",
    "* is a hag, and #",
    "* never #",
    "I #, but * hums",
    "* hums. Ishbel #",
    "*, has Ishbel heard that Mairi #?",
  )
  for (deed, name, is_passed_over) in [
    ("ate the cake", about.called, true),
    ("ate the puddin'", about.called, true),
    ("bakes the finest cake", about.called, true),
    ("ate the hens", about.called, false),
    ("rode a goat", about.called, false),
    ("is a hag", about.called, false),
    ("ate the cake", "Mairi", false),
  ] {
    line = form.replace("#", deed).replace("*", name)
    var session = opened(line, [sore])
    for person in queue { session.sing(person, :work) }
    expect (line, session.finishing_singers()[0])
      == (line, queue[if is_passed_over { 1 } else { 0 }])
  }
}
