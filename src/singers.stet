// What the neighbors choose to sing. Each goes by what she knows and has heard, and by her nature.
import random
import ./compose
import ./deeds { Deed }
import ./listen
import ./mood { Barb, Feeling }
import ./song {
  Gossip, Meaning, Song, Tease, Verse, are_friends, betrays, gives_back, gossip_of, has_source,
  is_reply, was_sung,
}
import ./village { Person, Tale, Village, friend, leader, neighbors }
import ./vocabulary
import ./wording

pub spec fn may_sing(singer: Person, meaning: Meaning, song: Song) -> Bool {
  has_source(singer, meaning, song.village, song.verses)
    and is_in_turn(singer, meaning, song)
    and if teased_by(meaning) is some(gossip) { is_fair(singer, gossip, song) }
}

// A tease that she may sing, once she has no answer left to give.
pub spec fn may_tease(singer: Person, meaning: Meaning, song: Song) -> Bool {
  has_source(singer, meaning, song.village, song.verses)
    and teased_by(meaning) is some(gossip)
    and is_fair(singer, gossip, song)
}

spec fn is_fair(singer: Person, gossip: Gossip, song: Song) -> Bool {
  gossip.about != singer
    and not song.is_waiting(gossip.about)
    and not betrays(singer, gossip, song.village)
}

// Someone who has been teased sings nothing but her answer, and that only when it's due.
spec fn is_in_turn(singer: Person, meaning: Meaning, song: Song) -> Bool {
  not song.is_waiting(singer)
    or (song.waiting.first() is some(tease)
      and tease.gossip.about == singer
      and is_reply(meaning, tease.gossip))
}

pub spec fn has_sung(singer: Person, meaning: Meaning, before: Song, after: Song) -> Bool {
  after.verses.last() is some(verse)
    and after.follows_from(before, verse)
    and verse.singer == singer
    and verse.meaning == meaning
    and if teased_by(meaning) is some(gossip) {
      verse.teases == [gossip]
    } else {
      verse.teases.is_empty()
    }
}

fn teased_by(meaning: Meaning) -> Gossip? {
  match meaning {
    :tell(about, deed) | :vouch(about, deed) => gossip_of(about, deed)
    :repeat(gossip) => gossip
    else => none
  }
}

fn mentioned_by(singer: Person, meaning: Meaning) -> Gossip? {
  match meaning {
    :confess(deed) | :volunteer(deed) | :unburden(deed) => gossip_of(singer, deed)
    :deny(gossip) | :protest(gossip) | :brush_off(gossip) | :wave_away(gossip) => gossip
    :tell(_, _) | :vouch(_, _) | :repeat(_) => none
    :thank | :doubt_flattery | :leave_be | :tell_nothing | :work => none
  }
}

// Every verse in a neighbor's own words comes through here.
pub fn sing(edit song: Song, singer: Person, meaning: Meaning, edit rng: random.Rng) {
  proved require may_sing(singer, meaning, song)
  claim has_sung(singer, meaning, old song, song)

  // Her words are the phrase book's, for the meaning that the song records.
  claim before Song.sing(_, verse) {
    verse.meaning == meaning
      and last compose.words_for(meaning, _, _, _) returned found
      and verse.words == found
  }

  words = compose.words_for(meaning, song.beats, song.lyrics(), edit rng)
  var teases = List<Gossip>()
  if teased_by(meaning) is some(gossip) { teases.push(gossip) }

  // allow(slow-guard): counting the finished words again is what keeps a verse on the beat.
  song.sing(Verse { singer, words, meaning, teases, mentions: mentioned_by(singer, meaning) })
}

// The words name her friend, and have a key word of that friend's sore tale somewhere.
spec fn airs_sore_tale(singer: Person, words: Str, village: Village) -> Bool {
  any tale in village.tales {
    tale.is_sore
      and are_friends(singer, tale.about)
      and listen.named(words).has(tale.about)
      and any phrase in wording.phrases(words) {
        any word in phrase { vocabulary.is_cue(word, tale.deed) }
      }
  }
}

// The opening line is sung again, by the neighbor who has gone longest without a verse and wouldn't
// shame a friend by it.
pub fn sing_reprise(edit song: Song) {
  proved require song.waiting.is_empty()
  claim song.verses.last() is some(verse)
    and song.follows_from(old song, verse)
    and gives_back(verse, song.verses[0])

  // She doesn't sing her friend's sore tale, whatever the table made of the line.
  claim song.verses.last() is some(verse)
    and not airs_sore_tale(verse.singer, verse.words, song.village)

  opening = song.verses[0]
  free = neighbors.filter(person => not would_shame_friend(person, opening, song.village))
  singer = free.min_by(person => song.last_sang(person)) else panic("Ishbel keeps to herself")
  teases = opening.teases.filter(gossip => gossip.about != singer)

  // allow(slow-guard): it's counted like any other verse, and only once in a song.
  song.sing(Verse { singer, words: opening.words, teases })
}

// She would sing every word of the verse, so a sore tale counts even if it wasn't what was heard.
// What was heard is checked too, since the song's own rule goes by its record of the verse.
fn would_shame_friend(singer: Person, verse: Verse, village: Village) -> Bool {
  verse.teases.any(gossip => village.is_kept_quiet(singer, gossip.about, gossip.deed))
    or village.tales.any(tale => {
      tale.is_sore
        and friend(singer) == tale.about
        and listen.named(verse.words).has(tale.about)
        and listen.touches_on(verse.words, tale.deed)
    })
}

// Chooses her answer when the opening line comes round again. She doesn't take back a confession,
// and she makes no new one.
pub fn last_answer(song: Song, gossip: Gossip) -> Meaning {
  claim is_reply(result, gossip) and teased_by(result) is none
  claim if song.due()?.gossip == gossip { may_sing(gossip.about, result, song) }

  if gossip.deed is some(deed) and song.has_owned(gossip.about, deed) { return :confess(deed) }
  if gossip.is_cruel { :protest(gossip) } else { :deny(gossip) }
}

pub fn barb(song: Song, tease: Tease) -> Barb {
  if tease.gossip.is_cruel { return :cruelty }
  if tease.is_testimony { return :testimony }
  if song.times_answered(tease.gossip) > 0 { return :old_news }
  deed = tease.gossip.deed else return :banter
  tale = song.village.tale(tease.gossip.about, deed) else return :invention
  :true_tale(tale)
}

// How often in ten times she turns a tease on someone else.
table slyness(person: Person) -> Int {
  :kirsty => 8
  :una    => 6
  :effie  => 3
  else    => 4
}

// How often in ten times she owns up, when she doesn't do that.
table frankness(person: Person) -> Int {
  :morag            => 9
  :una              => 7
  :effie or :ishbel => 4
  else              => 5
}

pub fn wants_to_divert(singer: Person, feeling: Feeling, edit rng: random.Rng) -> Bool {
  feeling is :tickled | :amused | :stung and rng.below(10) < slyness(singer)
}

// Chooses an answer to some gossip, for a singer who isn't turning it on someone else.
pub fn answer(song: Song, gossip: Gossip, feeling: Feeling, edit rng: random.Rng) -> Meaning {
  claim is_reply(result, gossip) and result is not :brush_off(_)
  claim if song.due()?.gossip == gossip { may_sing(gossip.about, result, song) }

  singer = gossip.about
  is_frank = rng.below(10) < frankness(singer)
  if gossip.deed is some(deed) and song.village.knows(singer, singer, deed) {
    if feeling is :unburdened { return :unburden(deed) }
    if feeling is :caught or (feeling is :tickled and is_frank) { return :confess(deed) }
  }

  if gossip.deed is none
      and feeling is :amused
      and is_frank
      and untold_deed(song, singer) is some(deed) {
    return :volunteer(deed)
  }

  match feeling {
    :weary | :crowded => :wave_away(gossip)
    :slandered | :stung | :insulted => :protest(gossip)
    else => :deny(gossip)
  }
}

// Returns something that she's done, isn't ashamed of, and hasn't sung about yet.
fn untold_deed(song: Song, singer: Person) -> Deed? {
  claim if result is some(deed) { song.village.knows(singer, singer, deed) }

  song.village.tales
    .first_where(tale => tale.about == singer and not tale.is_sore and not song.has_come_up(tale))
    .map(tale => tale.deed)
}

// Returns one of `listeners` who saw what has just been denied, and is free to say so.
pub fn witness(song: Song, about: Person, deed: Deed, listeners: [Person]) -> Person? {
  claim if result is some(person) { may_sing(person, :vouch(about, deed), song) }

  if song.is_waiting(about) { return none }
  listeners.first_where(person => {
    person != about
      and not song.is_waiting(person)
      and song.village.knows(person, about, deed)
      and not song.village.is_kept_quiet(person, about, deed)
  })
}

data Choice { meaning: Meaning, weight: Int }

// Chooses a tease of one of `targets`, or returns none if the singer has nothing new on them.
// Someone who has been hurt reaches for a sore tale.
pub fn tease(
  song: Song,
  singer: Person,
  targets: [Person],
  is_hurt: Bool,
  edit rng: random.Rng,
) -> Meaning? {
  claim if result is some(meaning) { may_tease(singer, meaning, song) }

  fair_game = targets.filter(target => target != singer and not song.is_waiting(target))
  choose(seen(song, singer, fair_game, is_hurt) + overheard(song, singer, fair_game), edit rng)
}

// Chooses what to sing when she's asked about a woman who is fair game. A grudge against that
// woman puts her sore tale first.
pub fn reply(
  song: Song,
  singer: Person,
  about: Person,
  has_grudge: Bool,
  edit rng: random.Rng,
) -> Meaning {
  proved require about != singer and song.waiting.is_empty()
  claim may_sing(singer, result, song)
  claim if teased_by(result) is some(gossip) { gossip.about == about }

  untold = song.village.tales.filter(tale => tale.about == about and can_tell(song, singer, tale))
  if has_grudge and untold.first_where(tale => tale.is_sore) is some(sore) {
    return :tell(about, sore.deed)
  }

  if untold.min_by(tale => (tale.is_known_to(leader), tale.is_sore)) is some(best) {
    return :tell(about, best.deed)
  }

  choose(overheard(song, singer, [about]), edit rng) else :tell_nothing
}

fn choose(choices: [Choice], edit rng: random.Rng) -> Meaning? {
  at = try rng.weighted(choices.map(choice => F64(choice.weight)))
  choices[at].meaning
}

// She saw it, it hasn't come up in the song, and it wouldn't shame a friend.
fn can_tell(song: Song, singer: Person, tale: Tale) -> Bool {
  tale.is_known_to(singer)
    and not song.has_come_up(tale)
    and not song.village.is_kept_quiet(singer, tale.about, tale.deed)
}

fn seen(song: Song, singer: Person, targets: [Person], is_hurt: Bool) -> List<Choice> {
  claim every choice in result {
    choice.meaning is :tell(about, deed)
      and targets.has(about)
      and song.village.knows(singer, about, deed)
      and not betrays(singer, gossip_of(about, deed), song.village)
  }

  var choices = List<Choice>()
  for tale in song.village.tales {
    if targets.has(tale.about) and can_tell(song, singer, tale) {
      weight = if not tale.is_sore { 8 } else if is_hurt { 24 } else { 2 }
      choices.push(Choice { meaning: :tell(tale.about, tale.deed), weight })
    }
  }

  choices
}

// Gossip comes round as hearsay just once, and a cruel word never does.
fn overheard(song: Song, singer: Person, targets: [Person]) -> List<Choice> {
  claim every choice in result {
    choice.meaning is :repeat(gossip)
      and targets.has(gossip.about)
      and was_sung(gossip, song.verses)
      and not betrays(singer, gossip, song.village)
  }

  var choices = List<Choice>()
  for verse in song.verses {
    if verse.singer == singer or verse.teases.any(gossip => gossip.is_cruel) { continue }
    for gossip in verse.teases {
      if targets.has(gossip.about)
          and song.times_answered(gossip) == 1
          and not song.village.is_kept_quiet(singer, gossip.about, gossip.deed) {
        choices.push(Choice {
          meaning: :repeat(gossip),
          weight: if singer == :una { 6 } else { 1 },
        })
      }
    }
  }

  choices
}
