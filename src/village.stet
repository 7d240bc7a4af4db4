// The women of Ardvannay: who did what, and who knows about it.
import random
import ./deeds { Deed }

// Every name has two beats, with the stress on the first. They sit sunwise in this order.
pub table Person | called: Str | nature: Str {
  mairi          | "Mairi"     | "is you, and leads the song"
  morag          | "Morag"     | "is bold, and can't bear to be left out"
  effie          | "Effie"     | "is shy, and needs a rest between teasings"
  ishbel         | "Ishbel"    | "is proud, and hates a lie about her"
  kirsty         | "Kirsty"    | "is sly, and quick to point elsewhere"
  una            | "Una"       | "forgets nothing, and repeats it all"
}

pub const leader = Person.mairi
pub const neighbors: List<Person> = [:morag, :effie, :ishbel, :kirsty, :una]

// Takes a name in lower case.
pub fn neighbor_called(word: Str) -> Person? {
  claim result != leader

  person = try Person.from_name(word)
  if person == leader { none } else { person }
}

pub table friend(person: Person) -> Person? {
  :morag            => :effie
  :effie            => :morag
  :kirsty           => :una
  :una              => :kirsty
  :ishbel or :mairi => none
}

// Something that really happened. A sore tale is one that its subject is ashamed of.
pub data Tale { about: Person, deed: Deed, is_sore: Bool, witnesses: List<Person> }

pub data Village { tales: List<Tale> }

const tales_each = 3

// Deals out the deeds. Each neighbor has one sore tale, and the leader has seen two of her three.
pub fn Village.invent(edit rng: random.Rng) -> Village {
  var deeds: List<Deed> = copy Deed.all[..], tales = List<Tale>()
  rng.shuffle(edit deeds)
  for about in Person.all {
    others = neighbors.filter(other => other != about)
    unseen = rng.below(tales_each)
    for index in 0..tales_each {
      var witnesses = rng.sample(others, 1 + rng.below(2))
      if about != leader and index != unseen { witnesses.push(leader) }
      deed = deeds.pop() else panic("there are enough deeds to go round")
      tales.push(Tale { about, deed, is_sore: about != leader and index == 0, witnesses })
    }
  }

  Village { tales }
}

pub fn Tale.is_known_to(self, person: Person) -> Bool { person == @about or @witnesses.has(person) }

// Whether `person` did this deed herself, or saw it done.
pub fn Village.knows(self, person: Person, about: Person, deed: Deed) -> Bool {
  claim result == any tale in @tales {
    tale.about == about and tale.deed == deed and (person == about or tale.witnesses.has(person))
  }

  @tales.any(tale => tale.about == about and tale.deed == deed and tale.is_known_to(person))
}

// Returns none if it never happened.
pub fn Village.tale(self, about: Person, deed: Deed) -> Tale? {
  @tales.first_where(tale => tale.about == about and tale.deed == deed)
}

// Whether this is the sore tale of a friend of hers, which she passes over.
pub fn Village.is_kept_quiet(self, singer: Person, about: Person, deed: Deed?) -> Bool {
  friend(singer) == about
    and @tales.any(tale => tale.about == about and tale.deed == deed and tale.is_sore)
}
