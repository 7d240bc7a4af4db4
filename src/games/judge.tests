// Judges a game by what was printed. It counts and reads each verse by hand, and asks the program
// only who really did and saw what.
import ../by_hand
import ../game { village_of }
import ../village { Person, Tale, Village, leader, neighbors }
import ./play { Play, Printed, homecoming, teased_in }

pub fn expect_rules(play: Play) {
  verses = play.verses()
  expect_verses_fair(play, verses)
  expect_turns(play, verses)
  expect_grudges(play, verses)
  expect_homecoming(play, verses)
  if play.is_over() { expect_ending(play) } else { expect_learned(play, verses) }
}

// Each verse keeps the beat, and a neighbor's is honest and loyal.
fn expect_verses_fair(play: Play, verses: [Printed]) {
  (village, taken_up_at) = (village_of(play.game), play.taken_up_at())
  for at, verse in verses {
    expect by_hand.beats(verse.words) == play.length()
    if at == taken_up_at {
      expect verse.words == verses[0].words
    } else if verse.singer != leader {
      expect_honest(verse, verses[..at], village)
    }

    expect_loyal(verse, village)
  }
}

fn expect_honest(verse: Printed, earlier: [Printed], village: Village) {
  expect verse.reading.gist is not :praise and verse.reading.named.size <= 1
  about = teased_in(verse).first() else verse.singer
  for deed in verse.reading.deeds {
    expect village.tales.any(tale => {
      tale.about == about
        and tale.deed == deed
        and (about == verse.singer or tale.witnesses.has(verse.singer))
    })
  }

  word = verse.reading.echo else return
  expect earlier.any(heard => teased_in(heard).has(about) and is_echo_of(word, heard))
}

// An echo is a word of an earlier verse, or sums up its deed.
fn is_echo_of(word: Text, heard: Printed) -> Bool {
  by_hand.words(heard.words).has(word) or heard.reading.deeds.any(deed => deed.topic == word)
}

fn expect_loyal(verse: Printed, village: Village) {
  about = teased_in(verse).first() else return
  for tale in sore_tales_of_friend(verse.singer, village).filter(tale => tale.about == about) {
    expect not verse.reading.deeds.has(tale.deed)
    if verse.reading.echo is some(word) {
      expect word != tale.deed.topic and not by_hand.words(tale.deed.versions()[0]).has(word)
    }
  }
}

fn shames_friend(singer: Person, verse: Printed, village: Village) -> Bool {
  sore_tales_of_friend(singer, village).any(tale => {
    verse.reading.named.has(tale.about) and verse.reading.deeds.has(tale.deed)
  })
}

fn sore_tales_of_friend(singer: Person, village: Village) -> List<Tale> {
  village.tales.filter(tale => tale.is_sore and are_friends(singer, tale.about))
}

// The judge keeps its own list of friends, apart from the game's and from the claims'.
fn are_friends(one: Person, other: Person) -> Bool {
  [one.called, other.called].sorted().join(" ") is "Effie Morag" | "Kirsty Una"
}

data Debt { to: Person, tease: Printed }

// Answers come in turn, and nobody answers who wasn't teased.
fn expect_turns(play: Play, verses: [Printed]) {
  taken_up_at = play.taken_up_at()
  var owed = List<Debt>()
  for at, verse in verses {
    expect_offers_judged(play, verses, at, owed)
    if owed.any(debt => debt.to == verse.singer) {
      debt = owed.remove(0)
      expect debt.to == verse.singer
      if verse.singer != leader { expect_answer(verse, debt.tease) }
    } else if verse.singer == leader {
      expect owed.is_empty()
      if verse.reading.gist is :question { expect_reply(verses[at + 1], verse) }
    } else if at != taken_up_at and verses[at - 1].reading.gist is not :question {
      expect verse.reading.gist is :tease | :small_talk
    }

    for person in teased_in(verse) {
      expect not owed.any(debt => debt.to == person)
      owed.push(Debt { to: person, tease: verse })
    }
  }

  expect_offers_judged(play, verses, verses.size, owed)
  expect owed.is_empty() or owed[0].to == leader
  if owed.first() is some(debt) {
    expect (play.game.prompt() else "").starts_with("{debt.tease.singer.called} means you!")
  }

  if play.is_over() { expect owed.is_empty() }
}

// A line is sung at once if it has the beats, names nobody who is owed an answer, and isn't a
// question in place of an answer. Otherwise it's refused.
fn expect_offers_judged(play: Play, verses: [Printed], at: Int, owed: [Debt]) {
  for index, offer in play.offers {
    if offer.at != at { continue }
    reading = by_hand.read(leader, offer.line)
    is_fair = by_hand.beats(offer.line) == play.length()
      and not owed.any(debt => reading.named.has(debt.to) or reading.gist is :question)
    is_sung = play.offers.get(index + 1)?.at != at and verses.get(at)?.singer == leader
    expect is_sung == is_fair
    if is_sung { expect verses[at].words == offer.line }
  }
}

// A neighbor answers the tease that she was given, and not some other.
fn expect_answer(verse: Printed, tease: Printed) {
  expect verse.reading.gist is :denial | :confession | :brush_off
  if verse.reading.gist is :confession and not tease.reading.deeds.is_empty() {
    expect verse.reading.deeds == tease.reading.deeds
  }

  // Hearsay may have no room for its word, which the answer then recalls.
  is_bare = tease.singer != leader and tease.reading.deeds.is_empty() and tease.reading.echo is none
  if verse.reading.echo is some(word) and not is_bare { expect is_echo_of(word, tease) }
}

// The woman asked replies at once, and about the right woman.
fn expect_reply(verse: Printed, question: Printed) {
  expect verse.singer == question.reading.named[0]
  expect verse.reading.gist is :mercy | :no_news or teased_in(verse) == question.reading.named[1..]
}

// Works out the grudges from the verses and the stings, and expects each status to list just those.
fn expect_grudges(play: Play, verses: [Printed]) {
  var grudges = List<(Person, Person)>(), sung = 0
  for at, line in play.printed {
    if line.starts_with("  All ") {
      praise = verses[sung].reading
      sung += 1
      if praise.gist is :praise {
        grudges.retain(
          ((bearer, teller)) => not (praise.named.has(bearer) and praise.named.has(teller))
        )
      }
    } else if line.ends_with("reddens: that was a sore point.)") {
      bearer = verses[sung - 1].singer
      tease =
        verses[..sung].last_where(verse => teased_in(verse).has(bearer)) else panic("no tease")
      if tease.singer != leader { grudges.push((bearer, tease.singer)) }
      expect (play.printed[at + 1].trim()
          == "({bearer.called} bears {tease.singer.called} a grudge for that.)")
        == (tease.singer != leader)
    } else if line.starts_with("Cloth [") {
      listed = grudges.map(((bearer, teller)) => "{bearer.called} against {teller.called}")
      shown = play.printed[at..].first_items(3).filter(status => status.starts_with("Grudges"))
      expect shown == if listed.is_empty() { [] } else { ["Grudges: {listed.join(", ")}"] }
    }
  }

  expect play.has_printed("aren't speaking") == (play.is_won() and not grudges.is_empty())
}

// A song that's won is brought home once, and no other is.
fn expect_homecoming(play: Play, verses: [Printed]) {
  expect play.printed.count(line => line.ends_with(homecoming)) == if play.is_won() { 1 } else { 0 }
  at = play.taken_up_at() else return
  loyal = neighbors.filter(singer => not shames_friend(singer, verses[0], village_of(play.game)))
  singer = longest_silent(loyal, verses[..at])
  ending = play.from_homecoming()
  expect ending[..2]
    == ["          ({singer.called}{homecoming}", "  {singer.called.pad_end(8)}{verses[0].words}"]

  // Only the answers that it's owed come after it, and with no asides.
  teased = teased_in(verses[0]).filter(person => person != singer)
  expect verses[at + 1..].map(verse => verse.singer) == teased
  expect ending[3 + 2 * teased.size].starts_with("Cloth [")
  expect play.has_printed("The cloth is done, in {verses.size} verses:")
}

// Strikes out each woman as the verses are read backward, until one is left or the verses run out.
fn longest_silent(among: [Person], verses: [Printed]) -> Person {
  var left = copy among
  for verse in reverse verses {
    if left.size > 1 { left.retain(person => person != verse.singer) }
  }

  left[0]
}

// A song is lost just when the status has someone leaving, and otherwise the cloth is done.
fn expect_ending(play: Play) {
  for line in play.printed {
    if line.cut_text(" lets go of the cloth") is (name, some(_)) {
      expect play.has_printed("{name} leaving")
    }
  }

  expect play.is_won() == not play.has_printed(" leaving")
  if play.is_won() {
    expect play.printed.any(line => line.starts_with("Cloth [{"#".repeat(30)}]"))
  }
}

// Beside what the leader saw, /who lists just the true tales that she has heard a neighbor affirm.
pub fn expect_learned(play: Play, verses: [Printed]) {
  for person in neighbors {
    var learned = List<Text>()
    for tale in village_of(play.game).tales {
      if tale.about != person or tale.witnesses.has(leader) { continue }
      for at, verse in verses {
        if is_affirmed_at(verses, at, tale) {
          learned.push("{tale.deed.story()} (heard from {verse.singer.called})")
          break
        }
      }
    }

    listed = play.listed(person)
    expect listed.filter(line => line.contains("heard from")) == learned
    expect listed.size == 2 + learned.size
  }
}

// A challenge may have no room for its deed, which is then the one that has just been denied.
fn is_affirmed_at(verses: [Printed], at: Int, tale: Tale) -> Bool {
  verse = verses[at]
  if verse.singer == leader { return false }
  if (teased_in(verse).first() else verse.singer) != tale.about { return false }
  if verse.reading.deeds.has(tale.deed) { return true }
  by_hand.is_testimony(verse.words)
    and verses[..at].last_where(other => teased_in(other).has(tale.about)) is some(tease)
    and is_echo_of(tale.deed.topic, tease)
}
