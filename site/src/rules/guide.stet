// How the field guide weighs the evidence. It sees only the notes, and never the egg.
import ./species { Species }
import ./traits { Reading, Trait }

pub fn contradicts(species: Species, note: Reading) -> Bool {
  species.reading(note.trait()) != note
}

// The species that the guide hasn't crossed off.
pub fn candidates(notes: [Reading]) -> List<Species> {
  claim every species: Species {
    result.has(species) == every note in notes { species.reading(note.trait()) == note }
  }

  Species.all.filter(species => not notes.any(note => contradicts(species, note)))
}

// The earliest note that rules a species out, if any does.
pub fn objection(species: Species, notes: [Reading]) -> Reading? {
  notes.first_where(note => contradicts(species, note))
}

// The species that were still possible until this note was made.
pub fn crossed_off_by(note: Reading, notes: [Reading]) -> List<Species> {
  claim every species in result { notes.has(note) and species.reading(note.trait()) != note }

  Species.all.filter(species => objection(species, notes) == note)
}

pub data Group { key reading: Reading, members: List<Species> }

// Sorts species by what a look at one trait would show.
pub fn split(among: [Species], trait: Trait) -> List<Group> {
  var groups = Map<Reading, List<Species>>()
  for species in among {
    groups.get_or_insert(species.reading(trait), []).push(species)
  }

  groups.map((reading, members) => Group { reading, members })
}
