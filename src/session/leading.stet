// The leader's turn: her opening line, her later lines and her passes.
part of session

// Passing the lead again within this many rounds tries the table's patience.
const rounds_between_passes = 2

// Why a line of the player's wasn't sung.
pub type Refusal =
  | uncountable
  | too_short
  | off_beat(wanted: Int)
  | owed_answer(Person)
  | must_answer
  | silent_refrain
  | named_in_refrain(Person)

// A refrain that named a neighbor would tease her again each time that it came round.
pub spec fn is_refrain(line: Str) -> Bool {
  beats.count(line) != 0 and listen.named(line).is_empty()
}

pub spec fn is_opening(line: Str) -> Bool { beats.is_countable(line) and beats.count(line) >= 5 }

// A later line has the song's beats, and leaves out anyone who is still to answer. A question has
// to wait until the leader has given her own answer.
pub spec fn Session.accepts(self, line: Str) -> Bool {
  heard = listen.hear(line)
  beats.is_countable(line)
    and beats.count(line) == @song.beats
    and (every gossip in heard.teases { not @song.is_waiting(gossip.about) })
    and (every person in heard.praised { not @song.is_waiting(person) })
    and (heard.question is none or not @song.is_waiting(leader))
}

// The leader sang this verse, in just these words, and it teases those whom the table heard it
// tease.
pub spec fn Session.has_line_at(self, at: Int, line: Str) -> Bool {
  @song.verses.get(at) is some(verse)
    and verse.singer == leader
    and verse.words == line
    and verse.teases == listen.hear(line).teases
}

pub fn check_refrain(refrain: Str) {
  claim succeeds == is_refrain(refrain)

  if beats.count(refrain) == 0 { fail Refusal.silent_refrain }
  if listen.named(refrain).first() is some(person) { fail Refusal.named_in_refrain(person) }
}

pub fn Session.open(village: Village, refrain: Str, line: Str, rng: random.Rng) -> Session {
  claim succeeds == (is_refrain(refrain) and is_opening(line))
  claim if succeeds {
    result.is_leaders_turn()
      and result.has_line_at(0, line)
      and result.song.refrain == refrain
      and result.song.village == village
  }

  claim if succeeds and listen.hear(line).question is some(question) {
    result.has_reply_at(1, question)
  }

  check_refrain(refrain)
  if not beats.is_countable(line) { fail Refusal.uncountable }
  if beats.count(line) < compose.min_beats { fail Refusal.too_short }

  heard = listen.hear(line)
  verse = leaders_verse(line, heard)
  song = Song.open(village, refrain, verse)
  var session = Session { song, moods: neighbors.map(person => Mood(person)), rng }
  session.events.push(:sang(verse))
  session.follow(heard)
  session
}

fn leaders_verse(line: Str, heard: Heard) -> Verse {
  Verse { singer: leader, words: line, teases: heard.teases, question: heard.question }
}

// Sings a line of the player's, and all that follows until it's her turn again. If she has been
// teased, the line is her answer.
pub fn Session.lead(edit self, line: Str) {
  proved require @is_leaders_turn()
  claim @is_leaders_turn()

  // The answers come to an end: one from each woman who is named or was waiting, and two more
  // verses for each of at most two detours.
  claim @song.verses.size - (old @song).verses.size
    <= 1
      + listen.hear(line).teases.size
      + listen.hear(line).praised.size
      + (if listen.hear(line).question is none { 0 } else { 2 })
      + (old @song).waiting.size
      + 4

  // A question gets its reply at once.
  claim if succeeds and listen.hear(line).question is some(question) {
    @has_reply_at((old @song).verses.size + 1, question)
  }

  // Only praise of both women ends a grudge.
  claim every grudge in old @grudges {
    @grudges.has(grudge) or praises_both(listen.hear(line), grudge)
  }

  // A line that keeps the rules is sung, and any other costs nothing.
  claim succeeds == (old self).accepts(line)
  claim if succeeds { @has_line_at((old @song).verses.size, line) }
  claim if fails { identical(self, old self) }

  heard = listen.hear(line)
  if heard.question is not none and @song.is_waiting(leader) { fail Refusal.must_answer }
  if not beats.is_countable(line) { fail Refusal.uncountable }
  if beats.count(line) != @song.beats { fail Refusal.off_beat(@song.beats) }
  named = heard.teases.map(gossip => gossip.about) + heard.praised
  if named.first_where(person => @song.is_waiting(person)) is some(person) {
    fail Refusal.owed_answer(person)
  }

  is_repeat = @song.has_led(line)
  owed = @song.due()
  verse = Verse { ..leaders_verse(line, heard), mentions: owed.map(tease => tease.gossip) }
  is_news = owed is some(tease) and @song.times_answered(tease.gossip) == 0
  @song.sing(verse)
  @events.push(:sang(verse))
  if owed is some(tease) {
    @leader_last_teased = @round
    if is_news and plea.hear(line) is some(pleaded) { @weigh_plea(pleaded, tease.by) }
  }

  if is_repeat {
    @events.push(:sung_before)
    @shift_all(-1)
  }

  @follow(heard)
}

// Fresh gossip about the leader always comes from a witness, so it's true.
fn Session.weigh_plea(edit self, pleaded: Plea, witness: Person) {
  match pleaded {
    :confession => {
      @laughs += 1
      @shift_all(1)
      @events.push(:owned_up)
    }
    :denial => {
      @moods[seat(witness)].shift(-1)
      @events.push(:disbelieved(witness))
    }
  }
}

// Hands this round's lead to a neighbor. They take it in turn, sunwise.
pub fn Session.pass(edit self) {
  claim fails == not (old @song).waiting.is_empty()
  claim (old @grudges).is_prefix_of(@grudges)
  claim if succeeds { @is_leaders_turn() }
  claim if fails { identical(self, old self) }

  if not @song.waiting.is_empty() { fail Refusal.must_answer }

  singer = neighbors[@passes % neighbors.size]
  @passes += 1
  @sing(singer, @choose_tease(singer, false) else :work)
  if @last_passed is some(round) and @round - round <= rounds_between_passes {
    @events.push(:leaderless)
    @shift_all(-1)
  }

  @last_passed = @round
  @hear_answers()
}
