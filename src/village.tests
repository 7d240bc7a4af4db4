import ./beats

test "every name has two beats" { expect beats.count(each(Person.all).called) == 2 }

test "every village gives the table something to sing about" (seed: u32) {
  var rng = random.new(seed)
  village = Village.invent(edit rng)
  expect Set.of(village.tales.map(tale => tale.deed.name)).size == village.tales.size
  for tale in village.tales {
    expect not tale.witnesses.has(tale.about)
    expect neighbors.any(neighbor => tale.witnesses.has(neighbor))
  }

  for neighbor in neighbors {
    own = village.tales.filter(tale => tale.about == neighbor)
    expect own.size == 3
    expect own.count(tale => tale.is_sore) == 1
    expect own.count(tale => tale.is_known_to(leader)) == 2
  }
}

test "a tale is known to its subject and its witnesses alone" {
  tale = Tale { about: :morag, deed: :goat, is_sore: false, witnesses: [:una] }
  village = Village { tales: [tale] }
  expect Person.all.filter(person => village.knows(person, :morag, :goat)) == [:morag, :una]
  expect not village.knows(:una, :morag, :cake)
  expect village.tale(:una, :goat) is none
}
