import ./village { Tale, Village, leader, neighbors }

const goat = Tale { about: :morag, deed: :goat, is_sore: false, witnesses: [:una] }
const cake = Tale { about: :effie, deed: :cake, is_sore: true, witnesses: [:morag] }
const herring = Gossip { about: :morag, deed: none, word: "herring" }

fn leaders_verse(teases: List<Gossip>) -> Verse {
  Verse { singer: leader, words: "La la la la la la la", teases }
}

fn opened(teases: List<Gossip>, tales: List<Tale> = [goat, cake]) -> Song {
  Song.open(Village { tales }, "Hi ro", leaders_verse(teases))
}

fn first_barb(gossip: Gossip) -> Barb? {
  song = opened([gossip])
  song.due().map(due => barb(song, due))
}

// Returns the different answers that a hundred tries give.
fn answers(gossip: Gossip, feeling: Feeling) -> Set<Text> {
  song = opened([gossip])
  var rng = random.new(1), found = Set<Text>()
  for _ in 0..100 {
    found.add("{answer(song, gossip, feeling, edit rng)}".cut('(').0)
  }

  found
}

expect first_barb(gossip_of(:morag, :goat)) == :true_tale(goat)
expect first_barb(gossip_of(:morag, :cake)) == :invention
expect first_barb(herring) == :banter

test "she may own a true tale, and never a false one" {
  expect answers(gossip_of(:morag, :goat), :tickled) == Set.of(["confess", "deny"])
  expect answers(gossip_of(:morag, :cake), :amused) == Set.of(["deny"])
}

test "only a witness can challenge a denial, and then there's nothing for it but to confess" {
  gossip = gossip_of(:morag, :goat)
  var song = opened([gossip]), rng = random.new(1)
  expect witness(song, :morag, :goat, Person.all) is none

  sing(edit song, :morag, :deny(gossip), edit rng)
  expect witness(song, :morag, :goat, Person.all) == :una
  expect witness(song, :morag, :goat, [:morag, :effie]) is none

  sing(edit song, :una, :vouch(:morag, :goat), edit rng)
  expect song.due().map(due => barb(song, due)) == :testimony
  expect answers(gossip, :caught) == Set.of(["confess"])
}

test "banter can draw out a tale, but not a sore one" {
  expect answers(herring, :amused) == Set.of(["volunteer", "deny"])
  expect answers(Gossip { ..herring, about: :effie }, :amused) == Set.of(["deny"])
}

test "a witness holds her tongue until its subject has answered" (seed: u32) {
  var song = opened([herring]), rng = random.new(seed)
  expect tease(song, :una, [:morag], false, edit rng) is none

  sing(edit song, :morag, :deny(herring), edit rng)
  meaning = tease(song, :una, [:morag], false, edit rng)
  expect meaning == :tell(:morag, :goat) or meaning == :repeat(herring)
}

test "someone who saw nothing can only repeat what she heard, and only once" (seed: u32) {
  var song = opened([herring]), rng = random.new(seed)
  sing(edit song, :morag, :deny(herring), edit rng)
  expect tease(song, :kirsty, Person.all, true, edit rng) == :repeat(herring)

  sing(edit song, :kirsty, :repeat(herring), edit rng)
  expect song.due().map(due => barb(song, due)) == :old_news
  sing(edit song, :morag, :wave_away(herring), edit rng)
  expect tease(song, :ishbel, Person.all, true, edit rng) is none
}

test "a cruel word never comes round as hearsay" (seed: u32) {
  insult = Gossip { ..herring, is_cruel: true }
  var song = opened([insult], []), rng = random.new(seed)
  sing(edit song, :morag, :protest(insult), edit rng)
  expect tease(song, :una, Person.all, true, edit rng) is none
}

test "a witness doesn't tell a tale afresh once it has been answered" (seed: u32) {
  gossip = gossip_of(:morag, :goat)
  var song = opened([gossip]), rng = random.new(seed)
  sing(edit song, :morag, :confess(:goat), edit rng)
  expect tease(song, :una, [:morag], false, edit rng) == :repeat(gossip)
}

test "a woman passes over her friend's sore tale, and nobody else's" (seed: u32) {
  (singer, about) = (each(neighbors), each(neighbors))
  if singer == about { return }
  pair = [singer.called, about.called].sorted().join(" ")
  is_sore = each(true, false)
  is_quiet = is_sore and (pair == "Effie Morag" or pair == "Kirsty Una")

  tale = Tale { about, deed: :cake, is_sore, witnesses: [singer] }
  var song = opened([], [tale]), rng = random.new(seed)
  expect (tease(song, singer, [about], true, edit rng) is none) == is_quiet
  expect (witness(song, about, :cake, [singer]) is none) == is_quiet

  // Once the leader has sung it, in a word of her own, it's hearsay.
  gossip = Gossip { about, deed: :cake, word: "pudding" }
  song.sing(leaders_verse([gossip]))
  sing(edit song, about, :protest(gossip), edit rng)
  expect (tease(song, singer, [about], true, edit rng) is none) == is_quiet
}

// Asks Ishbel about Morag until she has nothing to tell, and returns her replies.
fn replies(tales: List<Tale>) -> List<Meaning> {
  var song = opened([], tales), rng = random.new(1)
  var sung = List<Meaning>()
  loop {
    meaning = reply(song, :ishbel, :morag, false, edit rng)
    sung.push(meaning)
    sing(edit song, :ishbel, meaning, edit rng)
    due = song.due() else return sung
    sing(edit song, :morag, :deny(due.gossip), edit rng)
  }
}

test "a reply is the tale that the leader doesn't know, then a harmless one, then a sore one" {
  is_secret_sore = each(true, false)
  var tales: List<Tale> = [
    Tale { about: :morag, deed: :hat, is_sore: true, witnesses: [:ishbel, leader] },
    Tale { about: :morag, deed: :bog, is_sore: false, witnesses: [:ishbel, leader] },
    Tale { about: :morag, deed: :pipe, is_sore: is_secret_sore, witnesses: [:ishbel] },
    Tale { about: :morag, deed: :goat, is_sore: false, witnesses: [:una] },
    Tale { about: :effie, deed: :cake, is_sore: false, witnesses: [:ishbel] },
  ]
  var rng = random.new(each(0..10))
  rng.shuffle(edit tales)
  expect replies(tales)
    == [:tell(:morag, :pipe), :tell(:morag, :bog), :tell(:morag, :hat), :tell_nothing]
}

test "a reply is hearsay only when she has no tale, and then only once" (seed: u32) {
  var song = opened([herring]), rng = random.new(seed)
  sing(edit song, :morag, :deny(herring), edit rng)
  expect reply(song, :una, :morag, false, edit rng) == :tell(:morag, :goat)
  expect reply(song, :kirsty, :effie, false, edit rng) == :tell_nothing
  expect reply(song, :kirsty, :morag, false, edit rng) == :repeat(herring)

  sing(edit song, :kirsty, :repeat(herring), edit rng)
  sing(edit song, :morag, :wave_away(herring), edit rng)
  expect reply(song, :ishbel, :morag, false, edit rng) == :tell_nothing
}

test "at the last she confesses just what she has owned before, and protests at a cruel word" {
  gossip = gossip_of(:morag, :goat)
  first = each(Meaning.confess(:goat), :unburden(:goat), :deny(gossip), :brush_off(gossip))
  var song = opened([gossip]), rng = random.new(1)
  sing(edit song, :morag, first, edit rng)
  has_owned = first is :confess(_) | :unburden(_)
  expect last_answer(song, gossip) == if has_owned { Meaning.confess(:goat) } else { :deny(gossip) }

  other = each(gossip_of(:morag, :cake), gossip_of(:effie, :goat), herring)
  expect last_answer(song, other) == :deny(other)
  insult = Gossip { ..herring, is_cruel: true }
  expect last_answer(song, insult) == :protest(insult)
}
