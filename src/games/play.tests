// Plays a game as a player would, and reads back what was printed.
import ../by_hand { Reading }
import ../deeds { Deed }
import ../game { Game, session_of }
import ../session { Session }
import ../village { Person, leader }

// An opening line that names nobody.
pub const thump = "Thump the cloth and pass it on"

// Its accents, capitals and marks would show any tidying on the way back.
const awkward_refrain = "Hì ri, HO ro!"

// A line that the player offered to sing, and how many verses had been sung by then.
pub data Offer { line: Text, at: Int }

pub data Play {
  game: Game,
  refrain: Text,
  opening: Text,
  offers: List<Offer> = [],
  printed: List<Text> = [],
  just_printed: List<Text> = [],  // in answer to the last line
}

// Gives a new game its refrain and then these lines, of which the first is the opening line.
pub fn Play.new(seed: u32, lines: [Str], refrain: Str = "Hi ro") -> Play {
  var play = Play { game: Game(seed), refrain, opening: lines[0] }
  play.enter(refrain)
  for line in lines {
    if line.starts_with("/") { play.enter(line) } else { play.offer(line) }
  }

  play
}

// Opens a song of this many beats.
pub fn Play.of_length(seed: u32, length: Int, start: Str = "Thump it", end: Str = "") -> Play {
  Play(seed, [filled_out(start, length) + end], awkward_refrain)
}

fn filled_out(start: Str, length: Int) -> Text {
  start + " O".repeat(max(length - by_hand.beats(start), 0))
}

pub fn Play.enter(edit self, line: Str) {
  @just_printed = @game.respond(line).flat_map(text => text.lines().map(part => "{part}"))
  @printed.extend(@just_printed)
}

fn Play.offer(edit self, line: Str) {
  @offers.push(Offer { line, at: @printed.count(text => text.starts_with("  All ")) })
  @enter(line)
}

fn Play.sing(edit self, start: Str, end: Str = "") { @offer(filled_out(start, @length()) + end) }

pub type Move =
  | tell(Person, Deed)
  | tell_two(Person, Person, Deed)
  | banter(Person)
  | praise(Person)
  | praise_two(Person, Person)
  | insult(Person)
  | ask(Person, Person)
  | confess
  | deny
  | miscount
  | pass
  | take_hint

pub fn Play.make(edit self, move: Move) {
  match move {
    :tell(person, deed) => @sing("{person.called} {deed.versions()[0]}")
    :tell_two(first, second, deed) => @sing("{first.called} {second.called} {deed.topic}")
    :banter(person) => @sing("{person.called}, herring")
    :praise(person) => @sing("{person.called} is kind")
    :praise_two(first, second) => @sing("Bonnie {first.called} {second.called}")
    :insult(person) => @sing("{person.called} is a hag")
    :ask(asked, about) => @sing("{asked.called}, and {about.called}", "?")
    :confess => @sing("Aye")
    :deny => @sing("No")
    :miscount => @offer("La" + " la".repeat(@length()))
    :pass => @enter("/pass")
    :take_hint => @offer(@game.respond("/hint")[0].cut_text(": ").1 else panic("no hint"))
  }
}

// Plays on to the end.
pub fn Play.following_hints(take self) -> Play {
  while not @is_over() { @make(:take_hint) }
  self
}

// Counts the opening line's beats by hand.
pub fn Play.length(self) -> Int { by_hand.beats(@opening) }

pub fn Play.session(self) -> Session { session_of(@game) }
pub fn Play.is_over(self) -> Bool { @game.prompt() is none }
pub fn Play.is_won(self) -> Bool { @printed.any(line => line.starts_with("The cloth is done")) }
pub fn Play.has_printed(self, text: Str) -> Bool { @printed.any(line => line.contains(text)) }

pub fn Play.has_just_printed(self, text: Str) -> Bool {
  @just_printed.any(line => line.contains(text))
}

pub data Printed { singer: Person, words: Text, reading: Reading }

// Reads the verses back from the screen, and expects the refrain after each.
pub fn Play.verses(self) -> List<Printed> {
  taken_up_at = @taken_up_at()
  var verses = List<Printed>()
  for at, line in @printed {
    for singer in Person.all {
      if line.strip_prefix("  {singer.called} ") is some(words) {
        expect @printed[at + 1] == "  All         {@refrain}"

        // A question that's given back is still a question, even from one of its two women.
        is_asked = verses.size == taken_up_at and verses[0].reading.gist is :question
        reading = by_hand.read(if is_asked { leader } else { singer }, words.trim())
        verses.push(Printed { singer, words: words.trim(), reading })
      }
    }
  }

  expect @printed.count(line => line.starts_with("  All ")) == verses.size
  verses
}

pub fn teased_in(verse: Printed) -> List<Person> {
  if verse.reading.gist is :tease { verse.reading.named } else { [] }
}

// Returns the tales that /who lists under a woman.
pub fn Play.listed(self, person: Person) -> List<Text> {
  var game = copy @game, tales = List<Text>(), is_hers = false
  for line in game.respond("/who")[0].lines() {
    if not line.starts_with(" ") {
      is_hers = line.starts_with(person.called)
    } else if is_hers {
      tales.push(line.trim())
    }
  }

  tales
}

pub const homecoming = " takes up your first line, to bring the song home.)"

// Returns how many verses had been sung when a neighbor took up the first line.
pub fn Play.taken_up_at(self) -> Int? {
  at = try @printed.find_where(line => line.ends_with(homecoming))
  @printed[..at].count(line => line.starts_with("  All "))
}

// Returns what was printed from the aside on.
pub fn Play.from_homecoming(self) -> [Text] {
  @printed[(@printed.find_where(line => line.ends_with(homecoming)) else panic("no homecoming"))..]
}
