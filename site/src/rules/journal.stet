// All that's kept between visits: the current egg, and the species that have been identified.
import json { Json }
import ./round { Round }
import ./species { Species }
import ./specimen { Test }

pub type Journal {
  pub readonly round: Round,
  pub readonly egg_number: Int,
  pub readonly collection: Set<Species>,
}

pub Journal is Json

pub fn Journal.new(first: Species) -> Journal {
  Journal { round: Round(first), egg_number: 1, collection: Set() }
}

// A second tab may have got there first, so each of these moves does nothing if it's too late.
pub fn Journal.run(edit self, test: Test) {
  @round.run(test) catch _ {}
}

pub fn Journal.name(edit self, name: Species) {
  // Nothing leaves the collection, and neither a guess nor a mistake gets in.
  claim every species in old @collection { @collection.has(species) }
  claim every species in @collection {
    (old @collection).has(species)
      or (species == name and @round.ending()?.outcome == some(:identified))
  }

  @round.name(name) catch _ { return }
  if @round.ending()?.outcome == some(:identified) { @collection.add(name) }
}

// Deals the first of these random draws that isn't collected yet, or else the last of them. That
// makes new species likelier without ever making an old one impossible.
pub fn Journal.find_egg(edit self, draws: [Species]) {
  require not draws.is_empty()

  // A damaged egg can't be traded for a whole one until it has been named.
  claim if old @round.named is none { identical(self, old self) }

  if @round.named is none { return }
  @round =
    Round(draws.first_where(species => not @collection.has(species)) else draws[draws.size - 1])
  @egg_number += 1
}
