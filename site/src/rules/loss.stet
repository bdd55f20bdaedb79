// What can be made of a saved game that can't be read.
import json { Json }
import ./journal { Journal }
import ./species { Species }

// The parts of a journal that outlast its egg.
pub data Remains { egg_number: Int, collection: Set<Species> }
  where egg_number < Int.max_value()  // The next egg needs a number.

pub Remains is Json

pub type Loss = egg(Remains) | game

// Goes by the copy that got furthest, and by a sound one if there's a tie. It's none if that copy
// can be read, or if nothing was saved.
pub fn loss_in(copies: [Text]) -> Loss? {
  best = try copies.max_by(text => (number_in(text), is_sound(text)))
  if is_sound(best) { return none }
  if json.try_decode<Remains>(best) is some(remains) { :egg(remains) } else { :game }
}

fn number_in(text: Str) -> Int {
  json.try_decode<Remains>(text)?.egg_number else Int.min_value()
}

fn is_sound(text: Str) -> Bool { json.try_decode<Journal>(text) is not none }
