// What the tests of the parts in session/ share.
import ./village { Tale }

// Nobody here knows anything of anyone else, so at first there's nothing to divert with.
const unseen_tales: List<Tale> = [
  Tale { about: :morag, deed: :goat, is_sore: false, witnesses: [] },
  Tale { about: :effie, deed: :cake, is_sore: true, witnesses: [] },
]

// Opening lines that name nobody.
const five_beats = "Thump the cloth along"
const seven_beats = "Thump the cloth and pass it on"

fn opened(
  line: Str,
  tales: List<Tale> = unseen_tales,
  seed: Int = 1,
  refrain: Str = "Hi ro",
) -> Session {
  Session.open(Village { tales }, refrain, line, random.new(u64(seed)))
}

fn invented_tales(seed: Int) -> List<Tale> {
  var rng = random.new(u64(seed))
  Village.invent(edit rng).tales
}

fn Session.singers(self) -> List<Person> { @song.verses.map(verse => verse.singer) }
fn Session.wills(self) -> List<Int> { @moods.map(mood => Int(mood.will)) }

// Kirsty has only the leader to divert to, and Una is named after her.
fn leader_teased() -> Session {
  tales: List<Tale> = [Tale { about: leader, deed: :pipe, is_sore: false, witnesses: [:kirsty] }]
  for seed in 0..20 {
    var session = opened("Morag is so kind", tales, seed)
    session.lead("Effie is so kind")
    session.lead("Kirsty, Una, well!")
    if session.song.waiting.map(tease => tease.gossip.about) == [leader] { return session }
  }

  panic("Kirsty never diverted")
}
