// The egg stands on the origin, and is divided from top to bottom like an orange.
import ../rules/specimen { portion_count }
import ./geometry { Pose }
import ./growth

const bottom = 12.0
const top = -172.0

// How far out the two control points of the egg's side lie.
const hip = 122.0
const shoulder = 76.0

pub fn outline() -> Text { between(-1.0, 1.0) }

pub fn segment(portion: Int) -> Text {
  middle = growth.lean_of(portion)
  half = 1.0 / F64(portion_count)
  between(middle - half, middle + half)
}

fn between(left: F64, right: F64) -> Text {
  up = "C{hip * left} {bottom} {shoulder * left} {top} 0 {top}"
  down = "C{shoulder * right} {top} {hip * right} {bottom} 0 {bottom}"
  "M0 {bottom}{up}{down}Z"
}

// A spot on the middle of a segment, where `rise` is 0 at the bottom and 1 at the top.
pub fn spot(portion: Int, rise: F64) -> Pose {
  lean = growth.lean_of(portion)
  Pose {
    x: 3.0 * lean * rise * (1.0 - rise) * geometry.mix(hip, shoulder, rise),
    y: geometry.mix(bottom, top, geometry.ease(rise, 0.0, 1.0)),
    heading: lean,
  }
}
