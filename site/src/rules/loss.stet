// What can be made of a saved game that can't be read.
import json { Json }
import ./journal { Journal, rescue }
import ./species { Species }
import ./weather { Weather }

// The parts of a journal that outlast its egg.
pub data Remains {
  egg_number: Int,
  collection: Set<Species>,
  marks: Map<Species, List<Weather>> = Map(),
}
  where egg_number < Int.max_value()  // The next egg needs a number.

pub Remains is Json

pub type Loss = egg(Remains) | game

// Goes by the copy with the latest egg, but by a damaged file only if neither file is sound. A tie
// goes to a sound one, and then to the one with more marks. It's none if that copy can be read, or
// if nothing was saved.
pub fn loss_in(save: Text?, backup: Text?, second: Text?) -> Loss? {
  var copies = [backup, second].filter_map(found => found)
  if copies.any(text => is_sound(text)) { copies.retain(text => is_sound(text)) }
  if save is some(text) { copies.insert(0, text) }

  best = try copies.max_by(text => (number_in(text), is_sound(text), marks_in(text)))
  if is_sound(best) { return none }
  remains = json.try_decode<Remains>(best) else return :game
  :egg(
    rescue(
      remains,
      json.try_decode<Journal>(backup else ""),
      json.try_decode<Journal>(second else ""),
    )
  )
}

fn number_in(text: Str) -> Int {
  json.try_decode<Remains>(text)?.egg_number else Int.min_value()
}

// A species with no entry has just its fair mark.
fn marks_in(text: Str) -> Int {
  remains = json.try_decode<Remains>(text) else return 0
  remains.collection.keys().sum(species => remains.marks.get(species)?.size else 1)
}

fn is_sound(text: Str) -> Bool { json.try_decode<Journal>(text) is not none }
