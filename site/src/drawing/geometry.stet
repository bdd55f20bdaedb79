// Curves, and the SVG paths that draw them. As in SVG, y grows downward.

// A place and a direction. The heading is in radians, clockwise from straight up.
pub data Pose { x: F64, y: F64, heading: F64 = 0.0 }

pub fn Pose.advanced(self, distance: F64, heading: F64) -> Pose {
  Pose { x: @x + distance * heading.sin(), y: @y - distance * heading.cos(), heading }
}

// The coordinates of the point this far to the right, or to the left if that's negative.
pub fn Pose.beside(self, distance: F64) -> Text {
  x = @x + distance * @heading.cos()
  y = @y + distance * @heading.sin()
  "{tenths(x)} {tenths(y)}"
}

// Moves a shape that's drawn upright at the origin to this pose.
pub fn Pose.transform(self, scale: F64) -> Text {
  "translate({@beside(0.0)}) rotate({tenths(@heading.to_degrees())}) scale({scale.to_fixed(2)})"
}

fn tenths(value: F64) -> F64 { (value * 10.0).round() / 10.0 }

// Walks along a curve, whose heading is given for each fraction of the way from 0 to 1.
pub fn walk(start: Pose, length: F64, steps: Int, heading_at: fn(F64) -> F64) -> List<Pose> {
  var pose = start, curve: List<Pose> = [start]
  for step in 0..steps {
    pose = pose.advanced(length / F64(steps), heading_at((F64(step) + 0.5) / F64(steps)))
    curve.push(pose)
  }

  curve
}

// A tentacle: a curve whose radius changes evenly from one end to the other.
pub data Tube { curve: List<Pose>, from_radius: F64, to_radius: F64 }

pub fn Tube.end(self) -> Pose { @curve[@curve.size - 1] }

fn Tube.radius_at(self, index: Int) -> F64 {
  mix(@from_radius, @to_radius, F64(index) / F64(@curve.size - 1))
}

// A band along the tube, whose edges are fractions of the radius from -1 to 1. It's left open at
// its root, so that no line is drawn where a branch joins on.
fn Tube.band(self, left: F64, right: F64) -> Text {
  var points = List<Text>()
  for index, pose in @curve { points.push(pose.beside(left * @radius_at(index))) }
  for index, pose in reverse @curve { points.push(pose.beside(right * @radius_at(index))) }
  "M{points.join(" ")}"
}

pub fn Tube.outline(self) -> Text { @band(-1.0, 1.0) }

// A streak along one side, which makes the tube look round and wet.
pub fn Tube.sheen(self) -> Text { @band(-0.65, -0.1) }

// Strokes of no length, which round caps turn into dots. `offset` is a fraction of the radius.
pub fn Tube.dots(self, count: Int, offset: F64) -> Text {
  var path = ""
  for dot in 1..=count {
    index = dot * (@curve.size - 1) / (count + 1)
    path.add("M{@curve[index].beside(@radius_at(index) * offset)}h0")
  }

  path
}

pub fn mix(from: F64, to: F64, fraction: F64) -> F64 { from + (to - from) * fraction }

// Rises smoothly from 0 to 1 as `value` goes from `from` to `to`.
pub fn ease(value: F64, from: F64, to: F64) -> F64 {
  fraction = ((value - from) / (to - from)).clamp(0.0, 1.0)
  fraction * fraction * (3.0 - 2.0 * fraction)
}

test "a straight tube has a tapering outline, with dots along it" {
  curve = walk(Pose { x: 5.0, y: 30.0 }, 20.0, 2, _ => 0.0)
  tube = Tube { curve, from_radius: 3.0, to_radius: 1.0 }
  expect tube.outline() == "M2 30 3 20 4 10 6 10 7 20 8 30"
  expect tube.dots(1, 0.5) == "M6 20h0"
}
