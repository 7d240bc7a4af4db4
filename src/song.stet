// The song so far, and the rules that every verse of it keeps.
import ./beats
import ./deeds { Deed }
import ./village { Person, Tale, Village, leader }

// What a verse says about someone. It has no deed if it's banter that matches none, and its word
// is the one that an answer can throw back.
pub data Gossip { about: Person, deed: Deed?, word: Text?, is_cruel: Bool = false }

// The leader asks one neighbor about another.
pub data Question { asked: Person, about: Person }

// What a neighbor can mean by a verse. Only the meanings that hold a Deed put one into words. The
// others can give nothing away but the word that they throw back.
pub type Meaning =
  | tell(Person, Deed)
  | vouch(Person, Deed)
  | repeat(Gossip)
  | confess(Deed)
  | volunteer(Deed)
  | unburden(Deed)
  | deny(Gossip)
  | protest(Gossip)
  | brush_off(Gossip)
  | wave_away(Gossip)
  | thank
  | doubt_flattery
  | leave_be
  | tell_nothing
  | work

pub data Verse {
  singer: Person,
  words: Text,
  meaning: Meaning? = none,   // A verse in the leader's own words has none, whoever sings it.
  teases: List<Gossip> = [],  // Each woman in here is owed an answering verse.
  mentions: Gossip? = none,   // What the singer says about herself, to own it or to deny it.
  question: Question? = none,
}

// Gossip in the neighbors' own words for a deed.
pub fn gossip_of(about: Person, deed: Deed) -> Gossip { Gossip { about, deed, word: deed.topic } }

// A tease that's waiting for its answer. It's testimony if its singer vouched for what she saw.
pub data Tease { by: Person, gossip: Gossip, is_testimony: Bool }

pub type Song {
  pub readonly village: Village,
  pub readonly refrain: Text,
  pub readonly beats: Int,
  pub readonly verses: List<Verse>,
  pub readonly waiting: List<Tease>,  // The teases that are still to be answered, oldest first.
}
  // Every verse has the beats of the opening line.
  claim @verses.size > 0 and every verse in @verses { beats.count(verse.words) == @beats }
  // A neighbor tells or owns only what she did or saw, and echoes only what has been sung.
  claim every at, verse in @verses { is_honest(verse, @village, @verses[..at]) }
  // No neighbor ever confesses to something that she didn't do, however often it's sung of her.
  claim every verse in @verses {
    if verse.singer != leader
        and verse.meaning is some(:confess(deed) | :volunteer(deed) | :unburden(deed)) {
      any tale in @village.tales { tale.about == verse.singer and tale.deed == deed }
    }
  }
  // No neighbor ever teases her friend with that friend's sore tale.
  claim every verse in @verses {
    every gossip in verse.teases { not betrays(verse.singer, gossip, @village) }
  }
  // No verse teases one woman twice, or teases its own singer.
  claim every verse in @verses {
    teases_each_once(verse.teases) and not is_teased(verse.singer, verse)
  }
  // Once a woman is teased, she isn't teased again until she has answered, and she sings nothing
  // else before that answer.
  claim every later in 0..@verses.size {
    every earlier in 0..later {
      every gossip in @verses[earlier].teases {
        if is_teased(gossip.about, @verses[later])
            or (@verses[later].singer == gossip.about and not answers(@verses[later], gossip)) {
          any between in earlier + 1..later { answers(@verses[between], gossip) }
        }
      }
    }
  }
  // Every tease has since been answered, or is still waiting.
  claim every at, verse in @verses {
    every gossip in verse.teases {
      (any tease in @waiting { tease.gossip == gossip })
        or any later in at + 1..@verses.size { answers(@verses[later], gossip) }
    }
  }
  // Only what was sung waits for an answer, and no woman has two answers to give.
  claim every tease in @waiting { was_sung(tease.gossip, @verses) }
  claim every later in 0..@waiting.size {
    every earlier in 0..later {
      @waiting[earlier].gossip.about != @waiting[later].gossip.about
    }
  }
  claim every method {
    @refrain == old @refrain and @beats == old @beats and @village == old @village
  }

// A neighbor answers by denying that very gossip, brushing it off or confessing its deed. Banter
// has no deed, so there she may own up to another. Any words of the leader's will do.
pub spec fn answers(verse: Verse, gossip: Gossip) -> Bool {
  verse.singer == gossip.about and match verse.meaning {
    some(meaning) => is_reply(meaning, gossip)
    none => verse.singer == leader and verse.mentions == gossip
  }
}

pub spec fn is_reply(meaning: Meaning, gossip: Gossip) -> Bool {
  match meaning {
    :deny(heard) | :protest(heard) | :brush_off(heard) | :wave_away(heard) => heard == gossip
    :confess(deed) | :unburden(deed) => gossip.deed == deed
    :volunteer(_) => gossip.deed is none
    :tell(_, _) | :vouch(_, _) | :repeat(_) => false
    :thank | :doubt_flattery | :leave_be | :tell_nothing | :work => false
  }
}

pub spec fn are_friends(one: Person, other: Person) -> Bool {
  (one, other) is (:morag, :effie) | (:effie, :morag) | (:kirsty, :una) | (:una, :kirsty)
}

pub spec fn betrays(singer: Person, gossip: Gossip, village: Village) -> Bool {
  are_friends(singer, gossip.about) and any tale in village.tales {
    tale.is_sore and tale.about == gossip.about and gossip.deed == tale.deed
  }
}

pub spec fn teases_each_once(teases: [Gossip]) -> Bool {
  every later in 0..teases.size {
    every earlier in 0..later { teases[earlier].about != teases[later].about }
  }
}

spec fn is_teased(person: Person, verse: Verse) -> Bool {
  any gossip in verse.teases { gossip.about == person }
}

pub spec fn was_sung(gossip: Gossip, verses: [Verse]) -> Bool {
  any verse in verses { verse.teases.has(gossip) }
}

// A deed is put into words only by someone who did it or saw it. Anything else is an echo of an
// earlier verse.
pub spec fn has_source(
  singer: Person,
  meaning: Meaning,
  village: Village,
  earlier: [Verse],
) -> Bool {
  match meaning {
    :tell(about, deed) | :vouch(about, deed) => village.knows(singer, about, deed)
    :confess(deed) | :volunteer(deed) | :unburden(deed) => village.knows(singer, singer, deed)
    :repeat(gossip) | :deny(gossip) | :protest(gossip) | :brush_off(gossip) | :wave_away(gossip) =>
      was_sung(gossip, earlier)
    :thank | :doubt_flattery | :leave_be | :tell_nothing | :work => true
  }
}

// The record of a verse has all the gossip that its meaning holds, and no more.
spec fn is_true_to(verse: Verse, meaning: Meaning) -> Bool {
  match meaning {
    :tell(about, deed) | :vouch(about, deed) =>
      verse.teases == [gossip_of(about, deed)] and verse.mentions is none
    :repeat(gossip) => verse.teases == [gossip] and verse.mentions is none
    :confess(deed) | :volunteer(deed) | :unburden(deed) =>
      verse.teases.is_empty() and verse.mentions == gossip_of(verse.singer, deed)
    :deny(gossip) | :protest(gossip) | :brush_off(gossip) | :wave_away(gossip) =>
      verse.teases.is_empty() and verse.mentions == gossip
    :thank | :doubt_flattery | :leave_be | :tell_nothing | :work =>
      verse.teases.is_empty() and verse.mentions is none
  }
}

// A neighbor sings the opening line again, word for word. It teases the same women as before,
// though she can't tease herself.
pub spec fn gives_back(verse: Verse, opening: Verse) -> Bool {
  verse.singer != leader
    and verse.words == opening.words
    and verse.meaning is none
    and verse.mentions is none
    and verse.teases == opening.teases.filter(gossip => gossip.about != verse.singer)
}

pub spec fn is_honest(verse: Verse, village: Village, earlier: [Verse]) -> Bool {
  verse.singer == leader
    or (earlier.first() is some(opening) and gives_back(verse, opening))
    or (verse.meaning is some(meaning)
      and has_source(verse.singer, meaning, village, earlier)
      and is_true_to(verse, meaning))
}

// The leader's opening line sets the beat.
pub fn Song.open(take village: Village, take refrain: Text, take opening: Verse) -> Song {
  proved require opening.singer == leader
  proved require teases_each_once(opening.teases) and not is_teased(leader, opening)
  claim result.refrain == old refrain and result.verses == [old opening]

  waiting = teases_in(opening)
  Song { village, refrain, beats: beats.count(opening.words), verses: [opening], waiting }
}

fn teases_in(verse: Verse) -> List<Tease> {
  is_testimony = verse.meaning is some(:vouch(_, _))
  verse.teases.map(gossip => Tease { by: verse.singer, gossip, is_testimony })
}

// It's the same song in the same village, and no verse has been changed or taken back.
pub spec fn Song.continues(self, before: Song) -> Bool {
  before.verses.is_prefix_of(@verses)
    and @village == before.village
    and @refrain == before.refrain
    and @beats == before.beats
}

// The song has gained this one verse. Its singer waits no longer, and those whom it teases do.
pub spec fn Song.follows_from(self, before: Song, verse: Verse) -> Bool {
  @verses == before.verses + [verse]
    and @continues(before)
    and @waiting.size
      == before.waiting.size
        + verse.teases.size
        - (if before.is_waiting(verse.singer) { 1 } else { 0 })
    and every person: Person {
      @is_waiting(person)
        == (is_teased(person, verse) or (person != verse.singer and before.is_waiting(person)))
    }
}

// Adds a verse. If its singer is owed an answer, it has to be her turn, and this her answer.
pub fn Song.sing(edit self, take verse: Verse) {
  require beats.count(verse.words) == @beats
  proved require is_honest(verse, @village, @verses)
  proved require teases_each_once(verse.teases) and not is_teased(verse.singer, verse)
  proved require every gossip in verse.teases { not @is_waiting(gossip.about) }
  proved require every gossip in verse.teases { not betrays(verse.singer, gossip, @village) }
  proved require if @is_waiting(verse.singer) { answers(verse, @waiting[0].gossip) }
  claim @follows_from(old self, old verse)

  if @is_waiting(verse.singer) { @waiting.remove(0) }
  @waiting.append(teases_in(verse))
  @verses.push(verse)
}

// Whether she has been teased, and has yet to answer.
pub fn Song.is_waiting(self, person: Person) -> Bool {
  claim result == any tease in @waiting { tease.gossip.about == person }

  @waiting.any(tease => tease.gossip.about == person)
}

// Returns the tease that has waited longest for its answer.
pub fn Song.due(self) -> Tease? { @waiting.first() }

// Counts the times that its subject has owned or denied this gossip, in whatever words it came.
pub fn Song.times_answered(self, gossip: Gossip) -> Int {
  @verses.count(verse => {
    verse.mentions is some(own)
      and own.about == gossip.about
      and own.deed == gossip.deed
      and (own.deed is not none or own.word == gossip.word)
  })
}

// Whether its woman has answered a tease with this tale, even by denying it, or has owned up to it.
pub fn Song.has_come_up(self, tale: Tale) -> Bool {
  @times_answered(gossip_of(tale.about, tale.deed)) > 0
}

// Returns the first neighbor who told this tale, vouched for it or confessed it.
pub fn Song.first_teller(self, tale: Tale) -> Person? {
  claim (result is none) == every verse in @verses { not affirms(verse, tale) }
  claim if result is some(teller) {
    any at, verse in @verses {
      verse.singer == teller
        and affirms(verse, tale)
        and every earlier in 0..at { not affirms(@verses[earlier], tale) }
    }
  }

  first = try @verses.first_where(verse => match verse.meaning {
    some(:tell(about, deed) | :vouch(about, deed)) => about == tale.about and deed == tale.deed
    some(:confess(deed) | :volunteer(deed) | :unburden(deed)) =>
      verse.singer == tale.about and deed == tale.deed
    else => false
  })

  first.singer
}

// The verse gives this tale as the truth, which a guess, a denial or hearsay doesn't.
pub spec fn affirms(verse: Verse, tale: Tale) -> Bool {
  verse.meaning == :tell(tale.about, tale.deed)
    or verse.meaning == :vouch(tale.about, tale.deed)
    or (verse.singer == tale.about
      and verse.meaning is some(:confess(deed) | :volunteer(deed) | :unburden(deed))
      and deed == tale.deed)
}

// Whether this neighbor has confessed the deed, teased with it or not.
pub fn Song.has_owned(self, person: Person, deed: Deed) -> Bool {
  @verses.any(verse => {
    verse.singer == person
      and verse.meaning is some(:confess(owned) | :volunteer(owned) | :unburden(owned))
      and owned == deed
  })
}

// Returns where her last verse is, or -1 if she hasn't sung.
pub fn Song.last_sang(self, person: Person) -> Int {
  @verses.find_last_where(verse => verse.singer == person) else -1
}

pub fn Song.lyrics(self) -> Text { @verses.map(verse => verse.words).join("\n") }

// Whether the leader has sung these words before. She's free to borrow a neighbor's.
pub fn Song.has_led(self, words: Str) -> Bool {
  @verses.any(verse => verse.singer == leader and beats.words(verse.words) == beats.words(words))
}
