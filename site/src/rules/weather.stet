// What got to the egg before the player did.
import json { Json }
import ./traits { Trait }

pub table Weather | label: Str | spoils: Trait? {
  fair            | "Fair"     | none
  sun             | "Sun"      | :color
  frost           | "Frost"    | :stain
  wind            | "Wind"     | :scent
  hail            | "Hail"     | :tips
}

pub Weather is Json

// Picks one of the four weathers that an egg doesn't have.
pub type Shift = Int where 1 <= it <= 4

pub fn Weather.shifted(self, shift: Shift) -> Weather {
  claim result != self

  Weather.all[(Int(self) + shift) % Weather.all.size]
}

// Each of the other weathers comes from just one shift, so an even shift gives an even draw.
pub proof fn shifts_are_even(last: Weather, next: Weather) {
  require next != last

  claim [last.shifted(1), last.shifted(2), last.shifted(3), last.shifted(4)].count(
    drawn => drawn == next
  ) == 1
}
