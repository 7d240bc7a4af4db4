// Everything that the player reads, apart from the verses themselves. Each function returns whole
// lines, with no newline after the last.
import ./beats
import ./compose
import ./deeds
import ./mood { Feeling, Will }
import ./session { Event, Grudge, Outcome, Refusal, Session, cloth_work }
import ./song { Song, Verse, affirms }
import ./village { Person, Tale, Village, leader, neighbors }

pub const welcome = """
  SONG AROUND THE CLOTH

  A wet night in Ardvannay. A new length of tweed lies soaking on the table, and
  six women sit down to thump it soft. You are Mairi, and you lead the song.
  Keep all five of your neighbors willing until the cloth is done.
  """

pub const advice = """
  Name a neighbor in a line to tease her, or add a kind word to praise her.
  A true tale gets the best laugh, but a sore one stings unless she's merry.
  Anyone who is left out of the song grows restless. Stuck? Try /hint or /help.
  """

pub const help = """
  Type a line, and it's sung. Each syllable is one beat.
    To tease a neighbor, name her. Use a tale that you know, or make one up.
    To praise her, use a word such as kind, bonnie, clever or finest.
    If you're teased, confess (aye, yes), deny it (no, never) or name someone else.
    To ask, begin with her name and a comma, name one other, and end with "?",
      as in "Morag, what did Effie do?" A tale, a kind word or a cruel one makes
      it an ordinary line. You can't ask while you owe an answer.

  A question teases nobody. The woman asked leaves the other be if she's flagging
  or wants a rest. Otherwise she tells a fresh tale that she saw (one that you
  don't know first, a sore one last), or repeats hearsay, or has nothing to tell.
  Morag and Effie are friends, and so are Kirsty and Una. Nobody sings her
  friend's sore tale.

  A woman who is stung by a neighbor's telling bears her a grudge. Her laughs then
  do no work, she teases that neighbor when she can, and if asked about her, she
  tells the sore tale first. Only a line that praises both ends it, as in "Morag
  and Una are kind". You can still win, but they'll go home not speaking.

  When you've won, a neighbor sings your first line again, to bring the song home.

    /who   shows the table, what you know or have heard, and how they all feel
    /hint  suggests a line that fits, which may ask a question or make peace
    /pass  lets the next woman lead a verse
    /quit  ends the song
  """

pub const not_begun = "The song hasn't begun yet."

pub const refrain_prompt = "Make up a nonsense refrain, such as \"Hi ri ri o, ho ro\":"

pub const opening_prompt = """
  Sing your opening line. Each syllable is a beat, and every verse must match it.
  Seven or eight beats go well, as in "Thump the cloth and pass it on":
  """

pub const unprintable = "That isn't plain text, and nobody could sing it."
pub const broken_off = "The song breaks off, and the cloth is left for another night."

pub fn hint(line: Str) -> Text { "You might sing: {line}" }

pub fn line_prompt(song: Song) -> Text {
  tease = song.due() else return "Your line, in {song.beats} beats:"
  "{tease.by.called} means you! Confess, deny it or name someone else, in {song.beats} beats:"
}

const friendships =
  "Morag and Effie are friends, and so are Kirsty and Una. Ishbel keeps to herself."

// Introduces each woman, with what the leader knows that she did.
pub fn acquaintance(village: Village, song: read Song?) -> Text {
  var lines = List<Text>()
  for person in neighbors + [leader] {
    (who, possessive) = if person == leader { ("you", "your") } else { ("she", "her") }
    lines.push("{person.called} {person.nature}. You know that {who}")
    for tale in known_tales(village, song) {
      if tale.about == person {
        lines.push("    {deeds.with_possessive(tale.deed.story(), possessive)}{note(tale, song)}")
      }
    }
  }

  lines.push(friendships)
  lines.join("\n")
}

fn known_tales(village: Village, song: read Song?) -> List<Tale> {
  // They're all true, and are just those that the leader knew or has heard a neighbor affirm.
  claim every tale in result { village.tales.has(tale) }
  claim every tale in village.tales {
    result.has(tale)
      == (tale.about == leader
        or tale.witnesses.has(leader)
        or (song is some(sung) and any verse in sung.verses { affirms(verse, tale) }))
  }

  village.tales.filter(tale => {
    tale.is_known_to(leader) or (song is some(sung) and sung.first_teller(tale) is not none)
  })
}

fn note(tale: Tale, song: read Song?) -> Text {
  if song is some(sung) {
    if not tale.is_known_to(leader) and sung.first_teller(tale) is some(teller) {
      return " (heard from {teller.called})"
    }

    if sung.has_come_up(tale) { return " (sung)" }
  }

  if tale.is_sore { " (a sore point)" } else { "" }
}

pub fn event(happened: Event, song: Song) -> Text {
  match happened {
    :sang(verse) => stanza(verse, song.refrain)
    :felt(person, feeling) => aside("{person.called} {gesture(feeling)}")
    :leaderless => aside("Passing again? They wonder who is leading this song")
    :owned_up => aside("The table roars, and likes you the better for it")
    :disbelieved(person) => aside("{person.called} saw it with her own eyes, and sniffs")
    :begrudged(grudge) =>
      aside("{grudge.bearer.called} bears {grudge.against.called} a grudge for that")
    :forgave(grudge) =>
      aside("{grudge.bearer.called} lets go of her grudge against {grudge.against.called}")
    :took_up(person) => aside("{person.called} takes up your first line, to bring the song home")
    :sung_before => aside("They've had that verse already, and every hand slackens")
    :restless(people) => aside("Left out, and eyeing the door: {names(people)}")
  }
}

fn stanza(verse: Verse, refrain: Str) -> Text {
  "  {verse.singer.called.pad_end(8)}{verse.words}\n  {"All".pad_end(12)}{refrain}"
}

fn names(people: [Person]) -> Text { people.map(person => person.called).join(", ") }

fn aside(remark: Str) -> Text { "          ({remark}.)" }

table gesture(feeling: Feeling) -> Str {
  :tickled    => "can hardly sing for laughing"
  :amused     => "grins, and thumps a little harder"
  :unburdened => "has it off her chest at last, and the whole table warms"
  :caught     => "is caught out, and laughs as loud as anyone"
  :weary      => "sighs: she has answered that one before"
  :crowded    => "has had too much of the song, too soon"
  :slandered  => "sits up very straight: that tale was made up"
  :stung      => "reddens: that was a sore point"
  :insulted   => "goes white, and the laughter stops"
  :warmed     => "glows"
  :cloyed     => "has had praise enough for now"
}

table spirits(will: Will) -> Str {
  0     => "leaving"
  1     => "fed up"
  2..=3 => "flagging"
  4..=5 => "quiet"
  6..=7 => "willing"
  else  => "merry"
}

const gauge_width = 30

pub fn status(session: Session) -> Text {
  done = min(session.work_done(), cloth_work) * gauge_width / cloth_work
  moods = session.moods.map(mood => "{mood.person.called} {spirits(mood.will)}")
  resting = session.moods.filter(mood => mood.wants_rest(session.round)).map(mood => mood.person)
  var gauge = "Cloth [{"#".repeat(done)}{".".repeat(gauge_width - done)}]"
  if not resting.is_empty() and session.outcome() is none {
    gauge.add("  Wanting a rest: {names(resting)}")
  }

  var lines: List<Text> = [gauge, moods.join(", ")]
  grudges = session.grudges.map(grudge => "{grudge.bearer.called} against {grudge.against.called}")
  if not grudges.is_empty() { lines.push("Grudges: {grudges.join(", ")}") }
  lines.join("\n")
}

pub fn refusal(reason: Refusal, line: Str) -> Text {
  counted = "That's {beats.count(line).with_noun("beat", "beats")}"
  match reason {
    :uncountable => "The song is in English. Use its letters, and spell out any numbers or signs."
    :too_short => """
      {counted}, and it takes {compose.min_beats} to carry a name and a tale.
        {beats.breakdown(line)}
      """
    :off_beat(wanted) => """
      {counted}, and the song has {wanted}.
        {beats.breakdown(line)}
      An "O" adds a beat, a hyphen splits one (fi-re), and an apostrophe drops one (o'er).
      """
    :owed_answer(person) => "Leave {person.called} out of it until she's had her answer."
    :must_answer => "Every eye is on you. Answer first."
    :silent_refrain => "A refrain needs at least one syllable to sing."
    :named_in_refrain(person) => "{person.called} would never hear the end of it. Keep it nonsense."
  }
}

pub fn ending(outcome: Outcome, session: Session) -> Text {
  verses = session.song.verses.size
  match outcome {
    :done => """
      The cloth is done, in {verses} verses: thick, soft, and a hand narrower than it was.
      {parting(session)}
      """
    :walked_out(person) => """
      {person.called} lets go of the cloth, takes her shawl, and goes out into the rain.
      After {verses} verses the song is over, with a gap at the table.
      """
  }
}

// Names each pair once, even if each of them bears the other a grudge.
fn estranged(grudges: [Grudge]) -> List<Text> {
  var pairs = List<Text>()
  for at, grudge in grudges {
    if not grudges[..at].has(Grudge { bearer: grudge.against, against: grudge.bearer }) {
      pairs.push("{grudge.bearer.called} and {grudge.against.called}")
    }
  }

  pairs
}

fn parting(session: Session) -> Text {
  pairs = estranged(session.grudges)
  if pairs is [first, ..] {
    rest = pairs[1..].map(pair => ", nor are {pair}").join("")
    return "You clap it and roll it, but {first} aren't speaking{rest}."
  }

  if session.moods.all(mood => mood.is_merry()) {
    return "Nobody will go home. They'll be singing this one in Ardvannay for years."
  }

  if session.moods.first_where(mood => mood.is_flagging()) is some(mood) {
    return "You clap it and roll it, but {mood.person.called} doesn't stay for tea."
  }

  "You clap it and roll it, and everyone stays for tea."
}
