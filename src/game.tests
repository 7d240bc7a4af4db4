// These tests play whole games, and judge them by what was printed.
import ./beats
import ./deeds { Deed }
import ./listen
import ./village { Person, leader, neighbors }

const refrain = "Hì ri, HO ro!"

type Move =
  | tell(Person, Deed)
  | tell_two(Person, Person, Deed)
  | banter(Person)
  | praise(Person)
  | insult(Person)
  | confess
  | deny
  | miscount
  | pass
  | take_hint

type Play { game: Game, length: Int, printed: List<Text> = [] }

fn Play.new(seed: u32, length: Int) -> Play {
  var play = Play { game: Game(seed), length }
  play.enter(refrain)
  play.sing("Thump it")
  play
}

fn Play.is_over(self) -> Bool { @game.prompt() is none }
fn Play.is_won(self) -> Bool { @printed.any(line => line.starts_with("The cloth is done")) }

fn Play.enter(edit self, line: Str) {
  for text in @game.respond(line) { @printed.extend(text.lines().map(part => "{part}")) }
}

// Fills a line out to the song's length.
fn Play.sing(edit self, start: Str) {
  @enter(start + " O".repeat(max(@length - beats.count(start), 0)))
}

fn Play.make(edit self, move: Move) {
  match move {
    :tell(person, deed) => @sing("{person.called} {deed.phrases()[0]}")
    :tell_two(first, second, deed) => @sing("{first.called} {second.called} {deed.topic}")
    :banter(person) => @sing("{person.called}, herring")
    :praise(person) => @sing("{person.called} is kind")
    :insult(person) => @sing("{person.called} is a hag")
    :confess => @sing("Aye")
    :deny => @sing("No")
    :miscount => @enter("la ".repeat(@length + 1))
    :pass => @enter("/pass")
    :take_hint => @enter(@game.respond("/hint")[0].cut_text(": ").1 else panic("no hint"))
  }
}

// Returns how many of forty villages are won by playing this way.
fn wins(next_move: fn(Int) -> Move) -> Int {
  var won = 0
  for seed in 0..40 {
    var play = Play(u32(seed), 7 + seed % 2), turn = 0
    while not play.is_over() {
      expect turn < 60
      play.make(next_move(turn))
      turn += 1
    }

    if play.is_won() { won += 1 }
  }

  won
}

test "a leader who looks after everyone nearly always wins" { expect wins(_ => :take_hint) >= 36 }

test "a leader who only passes, only flatters or picks on one woman seldom does" {
  expect wins(turn => if turn % 2 == 0 { :pass } else { :deny }) <= 4
  expect wins(turn => :praise(neighbors[turn % 5])) <= 4
  expect wins(turn => :tell(:effie, Deed.all[turn % 18])) <= 4
}

data Printed { singer: Person, words: Text }

// Reads the verses back from the screen, and expects the refrain after each.
fn Play.verses(self) -> List<Printed> {
  var verses = List<Printed>()
  for at, line in @printed {
    for singer in Person.all {
      if line.strip_prefix("  {singer.called} ") is some(words) {
        expect @printed[at + 1] == "  All         {refrain}"
        verses.push(Printed { singer, words: words.trim() })
      }
    }
  }

  expect @printed.count(line => line.starts_with("  All ")) == verses.size
  verses
}

// Naming someone teases her, unless it's the leader's praise.
fn teased_in(verse: Printed) -> List<Person> {
  if verse.singer == leader and not listen.hear(verse.words).praised.is_empty() { return [] }
  Person.all.filter(person => person != verse.singer and verse.words.contains(person.called))
}

fn tells_of(verse: Printed, deed: Deed) -> Bool {
  words = verse.words.replace(" my ", " her ").replace(" your ", " her ")
  deed.phrases().any(phrase => words.contains(phrase))
}

fn expect_honest(verse: Printed, earlier: [Printed], village: Village) {
  about = teased_in(verse).first() else verse.singer
  for deed in Deed.all {
    if tells_of(verse, deed) {
      expect village.tales.any(tale => {
        tale.about == about
          and tale.deed == deed
          and (about == verse.singer or tale.witnesses.has(verse.singer))
      })
    }
  }

  // A word that's thrown back was sung of the same woman, or sums up a deed that was.
  (thrown, some(_)) = verse.words.cut('?') else return
  word = thrown.lower_ascii()
  expect earlier.any(heard => {
    teased_in(heard).has(about)
      and (beats.words(heard.words).has(word)
        or Deed.all.any(deed => deed.topic == word and tells_of(heard, deed)))
  })
}

fn Play.expect_rules(self) {
  verses = @verses()
  var owed = Set<Person>()
  for at, verse in verses {
    expect beats.count(verse.words) == @length
    if verse.singer != leader { expect_honest(verse, verses[..at], @game.village) }
    _ = owed.swap_remove(verse.singer)
    for person in teased_in(verse) {
      expect not owed.has(person)
      owed.add(person)
    }
  }

  if @is_over() {
    expect owed.is_empty()
    expect @is_won() == not @printed.any(line => line.contains(" leaving"))
    if @is_won() {
      expect @printed.any(line => line.starts_with("Cloth [{"#".repeat(30)}]"))
    }
  }
}

type Length = Int where 5 <= it <= 18

test "whatever is sung, the printed song keeps the rules" (
  seed: u32,
  length: Length,
  moves: List<Move>,
) {
  var play = Play(seed, length)
  for move in moves {
    if not play.is_over() { play.make(move) }
  }

  play.expect_rules()
}

test "long games keep the rules to the end" {
  seed = each(0..28)
  var play = Play(u32(seed), 5 + seed % 14), rng = random.new(seed)
  while not play.is_over() {
    tale = rng.choice(play.game.village.tales) else panic("no tales")
    play.make(match rng.below(6) {
      0 => :pass
      1 => :tell_two(tale.about, neighbors[rng.below(5)], tale.deed)
      else => :take_hint
    })
  }

  play.expect_rules()
}

test "a refused line or a hint changes nothing that follows" (seed: u32) {
  var plain = Play(seed, 7), fumbling = Play(seed, 7)
  for person in neighbors {
    if plain.is_over() { break }
    fumbling.make(:miscount)
    fumbling.enter("7 sheep")
    fumbling.enter("/hint")
    fumbling.make(:banter(person))
    plain.make(:banter(person))
  }

  expect fumbling.verses() == plain.verses()
}

test "any line at all is either sung or refused" (lines: List<Text>, bytes: List<u8>) {
  var game = Game(1)
  _ = game.respond(bytes)
  for line in lines {
    if game.prompt() is not none { _ = game.respond(line) }
  }
}
