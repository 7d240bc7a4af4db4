// Suggests a line for a player who is stuck. It goes only by what she knows and can see.
import random
import ./compose
import ./deeds { Deed }
import ./mood { Mood }
import ./session { Session }
import ./song { Song, gossip_of }
import ./village { leader }

const max_tries = 8

// Tries a few times for a line that she hasn't sung yet.
pub fn suggest(session: Session, edit rng: random.Rng) -> Text {
  var line = candidate(session, edit rng)
  for _ in 1..max_tries {
    if not session.song.has_led(line) { break }
    line = candidate(session, edit rng)
  }

  line
}

fn candidate(session: Session, edit rng: random.Rng) -> Text {
  song = session.song
  lyrics = song.lyrics()
  if song.due() is some(tease) {
    deed = tease.gossip.deed else panic("only tales are told of the leader")
    return compose.words_for(:confess(deed), song.beats, lyrics, edit rng)
  }

  round = session.round
  neediest = session.moods.min_by(mood => (mood.wants_rest(round), Int(mood.will)))
    else panic("the table is never empty")
  if not neediest.wants_rest(round) {
    if safe_deed(song, neediest) is some(deed) {
      return compose.words_for(:tell(neediest.person, deed), song.beats, lyrics, edit rng)
    }

    if not neediest.is_flagging() or neediest.is_sated(round) {
      return compose.banter(neediest.person, song.beats, lyrics, edit rng)
    }
  }

  compose.praise(neediest.person, song.beats, lyrics, edit rng)
}

// Returns something that the leader saw her do, which is still unsung and won't sting.
fn safe_deed(song: Song, mood: Mood) -> Deed? {
  claim if result is some(deed) { song.village.knows(leader, mood.person, deed) }

  song.village.tales
    .first_where(tale => {
      tale.about == mood.person
        and tale.is_known_to(leader)
        and (mood.is_merry() or not tale.is_sore)
        and song.times_answered(gossip_of(tale.about, tale.deed)) == 0
    })
    .map(tale => tale.deed)
}
