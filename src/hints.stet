// Suggests a line for a player who is stuck. It goes only by what she knows and can see.
import random
import ./compose
import ./deeds { Deed }
import ./meter { Drafts }
import ./mood { Mood }
import ./session { Session }
import ./song { Question, Song }
import ./village { Person, leader }

// Repeats a line of hers only if she has sung every line that could be suggested.
pub fn suggest(session: Session, edit rng: random.Rng) -> Text {
  choices = ideas(session)
  for idea in choices {
    if idea.finish_where(edit rng, verse => not session.song.has_led(verse)) is some(line) {
      return line
    }
  }

  choices[0].finish(edit rng) else panic("every idea has a wording of five beats or fewer")
}

// Returns what she might sing, best first.
fn ideas(session: Session) -> List<Drafts> {
  line = Drafts(session.song.beats, session.song.lyrics())
  if session.song.due() is some(tease) {
    deed = tease.gossip.deed else panic("only tales are told of the leader")
    return [compose.drafts(:confess(deed), line), compose.drafts(:work, line)]
  }

  neediest_first = session.moods.sorted_by(mood => (mood.wants_rest(session.round), Int(mood.will)))
  session.grudges.map(grudge => compose.peace_drafts(grudge.bearer, grudge.against, line))
    + neediest_first.map(mood => idea_for(session, mood, line))
    + [compose.drafts(:work, line)]
}

fn idea_for(session: Session, mood: Mood, line: Drafts) -> Drafts {
  if not mood.wants_rest(session.round) {
    if safe_deed(session.song, mood) is some(deed) {
      return compose.drafts(:tell(mood.person, deed), line)
    }

    if not mood.is_flagging() and safe_question(session, mood.person) is some(question) {
      return compose.question_drafts(question, line)
    }

    if not mood.is_flagging() or mood.is_sated(session.round) {
      return compose.banter_drafts(mood.person, line)
    }
  }

  compose.praise_drafts(mood.person, line)
}

// Returns something that the leader saw her do, which is still unsung and won't sting.
fn safe_deed(song: Song, mood: Mood) -> Deed? {
  claim if result is some(deed) { song.village.knows(leader, mood.person, deed) }

  song.village.tales
    .first_where(tale => {
      tale.about == mood.person
        and tale.is_known_to(leader)
        and (mood.is_merry() or not tale.is_sore)
        and not song.has_come_up(tale)
    })
    .map(tale => tale.deed)
}

// Returns a new question for her, about a woman whose unseen tale the leader has still to hear.
// That tale may be sore, so the woman has to be merry.
fn safe_question(session: Session, asked: Person) -> Question? {
  session.moods
    .filter(mood => mood.person != asked and mood.is_merry() and not mood.wants_rest(session.round))
    .map(mood => Question { asked, about: mood.person })
    .first_where(question => {
      not has_learned_of(session.song, question.about)
        and not session.song.verses.any(verse => verse.question == question)
    })
}

fn has_learned_of(song: Song, person: Person) -> Bool {
  song.village.tales.any(tale => {
    tale.about == person and not tale.is_known_to(leader) and song.first_teller(tale) is not none
  })
}
