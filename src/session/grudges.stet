// How a grudge between two neighbors starts and ends.
part of session

// The bearer was stung by the other woman's telling.
pub data Grudge { bearer: Person, against: Person }

// This is for the claims, and is kept apart from is_mended_by, which it checks.
spec fn praises_both(heard: Heard, grudge: Grudge) -> Bool {
  heard.praised.has(grudge.bearer) and heard.praised.has(grudge.against)
}

fn Session.bears_grudge(self, bearer: Person, against: Person) -> Bool {
  @grudges.has(Grudge { bearer, against })
}

fn Session.bears_any_grudge(self, person: Person) -> Bool {
  @grudges.any(grudge => grudge.bearer == person)
}

// Returns the grudge that she now bears, if a neighbor's tease has stung her.
fn Session.start_grudge(edit self, tease: Tease, feeling: Feeling) -> Grudge? {
  if feeling is not :stung or tease.by == leader { return none }
  grudge = Grudge { bearer: tease.gossip.about, against: tease.by }
  @grudges.push_unique(grudge)
  grudge
}

fn Session.make_peace(edit self, praised: [Person]) {
  for grudge in @grudges {
    if grudge.is_mended_by(praised) { @events.push(:forgave(grudge)) }
  }

  @grudges.retain(grudge => not grudge.is_mended_by(praised))
}

fn Grudge.is_mended_by(self, praised: [Person]) -> Bool {
  praised.has(@bearer) and praised.has(@against)
}
