// What got to the egg before the player did.
import json { Json }
import ./traits { Trait }

pub table Weather | label: Str | spoils: Trait? {
  fair            | "Fair"     | none
  sun             | "Sun"      | :color
  frost           | "Frost"    | :stain
  wind            | "Wind"     | :scent
}

pub Weather is Json
