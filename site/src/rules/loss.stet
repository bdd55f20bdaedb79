// What can be made of a saved game that can't be read.
import json { Json }
import ./joining { join }
import ./journal { Journal, marks_in }
import ./species { Species }
import ./stored_copy { StoredCopy }
import ./weather { Weather }

// The parts of a journal that outlast its egg.
pub data Remains {
  egg_number: Int,
  collection: Set<Species>,
  marks: Map<Species, List<Weather>> = Map(),
}
  where egg_number < Int.max_value()  // The next egg needs a number.

pub Remains is Json

pub type Loss = egg(Remains) | game

// Goes by the copy that got furthest, but by a damaged file only if neither file is sound. It's
// none if that copy is sound, or if nothing was saved.
pub fn loss_in(save: StoredCopy, backup: StoredCopy, second: StoredCopy) -> Loss? {
  // A sound save is always played on, whatever has become of the files.
  require save is not :sound(_)

  var copies = [backup, second].filter_map(salvage)
  if copies.any(file => file.is_sound) { copies.retain(file => file.is_sound) }
  if salvage(save) is some(saved) { copies.insert(0, saved) }

  furthest = try copies.max_by(one => one.progress())
  if furthest.is_sound { return none }
  remains = furthest.remains else return :game
  :egg(rescue(remains, backup.journal(), second.journal()))
}

// As much as can be read of one copy.
data Salvage { remains: Remains?, is_sound: Bool }

fn salvage(stored: StoredCopy) -> Salvage? {
  match stored {
    :refused | :missing => none
    :damaged(text) => Salvage { remains: json.try_decode<Remains>(text), is_sound: false }
    :sound(journal) => Salvage { remains: remains_of(journal), is_sound: true }
  }
}

fn remains_of(journal: Journal) -> Remains? {
  if journal.egg_number == Int.max_value() { return none }
  Remains {
    egg_number: journal.egg_number,
    collection: journal.collection,
    marks: journal.listed_marks(),
  }
}

// The latest egg is furthest. A tie goes to a sound copy, and then to the one with more marks.
fn Salvage.progress(self) -> (Int, Bool, Int) {
  remains = @remains else return (Int.min_value(), @is_sound, 0)
  mark_count = remains.collection.keys().sum(species => marks_in(remains.marks, species).size)
  (remains.egg_number, @is_sound, mark_count)
}

// What's left of a damaged copy, with the species and marks of sound ones on earlier eggs.
//
// The rule for those is `join`'s, which takes whole games, so the remains are lent an egg. Only its
// number and weather count there. The real one can't be dealt until the whole collection is known,
// since the deal favors species that aren't collected.
fn rescue(remains: Remains, backup: Journal?, second: Journal?) -> Remains {
  any_species = Species.all[0]
  joined = join(Journal.after(:egg(remains), [any_species]), backup, second)
  Remains { ..remains, collection: joined.collection, marks: joined.listed_marks() }
}
