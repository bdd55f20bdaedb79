// How the field guide weighs the evidence. It sees only the notes, and never the egg.
import ./species { Species }
import ./traits { Reading, Trait }

pub fn contradicts(species: Species, note: Reading) -> Bool {
  claim result == every trait: Trait { species.reading(trait) != note }

  species.reading(note.trait()) != note
}

// A filter, with claims that are quicker to prove of any list than of the forty one by one. The
// page counts species by the size of a list, so it matters that none is repeated.
fn sift(among: [Species], keeps: fn(Species) -> Bool) -> List<Species> {
  claim every species: Species {
    result.has(species) == (among.has(species) and keeps(species))
  }

  claim if among.all_distinct(species => species) { result.all_distinct(species => species) }

  among.filter(keeps)
}

// The species that the guide hasn't crossed off.
pub fn candidates(notes: [Reading]) -> List<Species> {
  claim every species: Species {
    result.has(species) == every note in notes { species.reading(note.trait()) == note }
  }

  claim result.all_distinct(species => species)

  sift(Species.all, species => not notes.any(note => contradicts(species, note)))
}

// Whether the species differs from this note, and agrees with all that were made before it.
spec fn is_first_against(species: Species, note: Reading, notes: [Reading]) -> Bool {
  species.reading(note.trait()) != note and any index in 0..notes.size {
    notes[index] == note
      and every earlier in 0..index { species.reading(notes[earlier].trait()) == notes[earlier] }
  }
}

// The earliest note that rules a species out, if any does.
pub fn objection(species: Species, notes: [Reading]) -> Reading? {
  claim (result is none) == every note in notes { species.reading(note.trait()) == note }
  claim if result is some(note) { is_first_against(species, note, notes) }

  notes.first_where(note => contradicts(species, note))
}

// The species that were still possible until this note was made.
pub fn crossed_off_by(note: Reading, notes: [Reading]) -> List<Species> {
  claim every species: Species {
    result.has(species) == is_first_against(species, note, notes)
  }

  claim result.all_distinct(species => species)

  sift(Species.all, species => objection(species, notes) == note)
}

// No species drops out of the guide, or is shown in two of its lists.
pub proof fn each_species_is_in_one_list(species: Species, notes: [Reading]) {
  claim candidates(notes).has(species)
    != any note in notes { crossed_off_by(note, notes).has(species) }
  claim every first in notes {
    every second in notes {
      if crossed_off_by(first, notes).has(species) and crossed_off_by(second, notes).has(species) {
        first == second
      }
    }
  }

  if objection(species, notes) is some(note) {
    prove notes.has(note) and crossed_off_by(note, notes).has(species)
  }
}

pub data Group { key reading: Reading, members: List<Species> }

// Sorts species by what a look at one trait would show.
pub fn split(among: [Species], trait: Trait) -> List<Group> {
  // Each group is just what that result would leave, and no possible result is left out.
  claim every group in result {
    not group.members.is_empty()
      and group.members == among.filter(species => species.reading(trait) == group.reading)
  }

  claim every species in among { result.any(group => group.reading == species.reading(trait)) }
  claim result.all_distinct(group => group.reading)

  // The results keep one order, whichever species are left.
  claim every index in 1..result.size {
    result[index - 1].reading.rank() <= result[index].reading.rank()
  }

  var groups = Map<Reading, List<Species>>()
  for at, species in among {
    invariant every reading, members in groups {
      not members.is_empty()
        and members == among[..at].filter(other => other.reading(trait) == reading)
    }

    invariant every other in among[..at] { groups.has(other.reading(trait)) }

    groups.get_or_insert(species.reading(trait), []).push(species)
  }

  groups
    .map((reading, members) => Group { reading, members })
    .sorted_by(group => group.reading.rank())
}
