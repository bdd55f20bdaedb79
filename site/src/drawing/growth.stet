// Computes the shape of a fungus at any moment of its unfurling. It stands at the origin.
import random
import ../rules/species { Species }
import ../rules/specimen { portion_count }
import ../rules/traits { Arms }
import ./geometry { Pose, Tube, ease, mix, walk }

// Every grown fungus is scaled to reach one of these limits.
pub const half_width = 128.0
pub const height = 225.0

// Where each portion sits, from left to right. Tests take portions from the start of this list, and
// it's scattered so that whatever is left still makes a balanced fungus.
const places = [5, 2, 3, 7, 0, 4, 6, 1]

// The middle of a portion, across an egg whose edges are at -1 and 1.
pub fn lean_of(portion: Int) -> F64 { F64(2 * places[portion] + 1) / F64(portion_count) - 1.0 }

// The proportions that set a species apart from others with the same kind of arms.
pub data Build {
  arms: Arms,
  stem: F64,
  spread: F64,
  curl: F64,
  radius: F64,
  inner_length: F64,
  scale: F64,
}

pub fn build_of(species: Species) -> Build {
  var rng = random.new(Int(species))
  build = Build {
    arms: species.arms,
    stem: mix(18.0, 70.0, rng.float()),
    spread: mix(0.85, 1.2, rng.float()),
    curl: mix(0.8, 1.2, rng.float()),
    radius: mix(8.0, 12.0, rng.float()),
    inner_length: mix(0.52, 0.7, rng.float()),
    scale: 1.0,
  }

  Build { ..build, scale: 1.0 / extent(build) }
}

// How far the grown fungus reaches, as a multiple of the room that it has.
fn extent(build: Build) -> F64 {
  var farthest = 0.0
  for arm in grow(build, List.filled(portion_count, true), 1.0, 16) {
    for tube in arm.tubes {
      for pose in tube.curve {
        farthest = max(farthest, max(pose.x.abs() / half_width, -pose.y / height))
      }
    }
  }

  farthest
}

// Each living portion grows a long outer arm, and a short inner one in front of it.
pub type Ring = outer | inner

pub data Arm { portion: Int, ring: Ring, tubes: List<Tube>, tips: List<Pose>, tip_size: F64 }

// The arms from back to front. `progress` goes from 0 to 1, and more `steps` give smoother curves.
pub fn grow(build: Build, grows: [Bool], progress: F64, steps: Int) -> List<Arm> {
  var arms = List<Arm>()
  for portion, is_alive in grows {
    if not is_alive { continue }
    for ring in Ring.all {
      // The arms come out one after another, starting from the middle.
      delay = 0.15 * lean_of(portion).abs() + if ring == :inner { 0.15 } else { 0.0 }
      arms.push(build.arm(portion, ring, ease(progress, delay, delay + 0.7), steps))
    }
  }

  arms.sorted_by(arm => (Int(arm.ring), -(2 * places[arm.portion] + 1 - portion_count).abs()))
}

fn Build.arm(self, portion: Int, ring: Ring, age: F64, steps: Int) -> Arm {
  size = if ring == :inner { @inner_length } else { 1.0 }
  radius = @radius * size.sqrt() * age.sqrt()
  curve = @spine(lean_of(portion), size, age, steps)
  tip_size = size.sqrt() * ease(age, 0.55, 1.0)
  if @arms != :forked {
    tube = Tube { curve, from_radius: radius, to_radius: 0.18 * radius }
    return Arm { portion, ring, tips: [tube.end()], tubes: [tube], tip_size }
  }

  trunk = Tube { curve, from_radius: radius, to_radius: 0.55 * radius }
  reach = 60.0 * @scale * size * ease(age, 0.3, 1.0)
  prongs = [-1.0, 1.0].map(side => prong(trunk, side * @curl * age, reach, steps / 3))
  Arm {
    portion,
    ring,
    tips: prongs.map(tube => tube.end()),
    tubes: [trunk] + prongs,
    tip_size: 0.8 * tip_size,
  }
}

fn prong(trunk: Tube, turn: F64, length: F64, steps: Int) -> Tube {
  fork = trunk.end()
  curve = walk(fork, length, steps, along => fork.heading + turn * (0.6 - 0.7 * along))
  Tube { curve, from_radius: 0.9 * trunk.to_radius, to_radius: 0.3 * trunk.to_radius }
}

// An arm rises as part of the stem, and then goes its own way. While it's young it's rolled up like
// a fern, and it unrolls from the root to the tip.
fn Build.spine(self, lean: F64, size: F64, age: F64, steps: Int) -> List<Pose> {
  splay = lean.abs() * @spread
  length = @stem + size * @free_length(splay)
  walk(Pose { x: 16.0 * lean, y: 0.0 }, length * @scale * age.sqrt(), steps, fraction => {
    along = max(0.0, (fraction * length - @stem) / (length - @stem))
    roll = 14.0 * max(0.0, along - age).pow(1.5)
    lean.sign() * (@heading(splay, along) * ease(along, 0.0, 0.08) + roll)
  })
}

fn Build.free_length(self, splay: F64) -> F64 {
  match @arms {
    :coiled => 290.0 - 90.0 * splay
    :forked => 140.0 - 30.0 * splay
    :wavy => 220.0 - 50.0 * splay
    :caged => 190.0 + 120.0 * splay * splay
    :weeping => 300.0 - 90.0 * splay
  }
}

// How far outward a grown arm is heading, `along` of the way from the stem to its tip.
fn Build.heading(self, splay: F64, along: F64) -> F64 {
  match @arms {
    :coiled => 1.5 * splay * along.pow(0.3) + 7.0 * @curl * along.powi(5)
    :forked => splay * (1.6 - 0.5 * along)
    :wavy => 1.3 * splay + 0.9 * along.sqrt() * (12.0 * @curl * along).sin()
    :caged => 2.0 * splay * (1.0 - 2.0 * along) + 3.0 * splay * ease(along, 0.8, 1.0)
    :weeping => mix(0.9 * splay, 3.1, ease(along, 0.62 - 0.4 * splay, 0.95))
  }
}
