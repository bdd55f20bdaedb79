// The egg, with the marks of each test. It's drawn from the notes alone, so it gives nothing away.
import ../drawing/egg_shape
import ../drawing/shapes
import ../game
import ../rules/specimen { Test }
import ../rules/traits { Reading, Trait }
import ./symbols { Symbol }

// Where the hail struck, and how hard. Most of it fell on the top.
const dents = [
  (-4, -158, 1.1), (24, -143, 0.9), (-31, -138, 1.0), (4, -124, 1.35), (45, -112, 1.0),
  (-46, -104, 0.85), (-14, -92, 0.7),
]

// A trait shows on the egg from when it's read until it's spoiled.
fn on_show(trait: Trait) -> Reading? {
  if game.round.specimen.is_spoiled(trait) { none } else { game.round.note_on(trait) }
}

pub view Egg() {
  // The dye covers the natural color, even where that had been laid bare.
  live dye = game.round.note_on(:stain)
  live tint: Literal = @dye?.word() else game.round.note_on(:color)?.word() else "unknown"

  <g class="egg is-{@tint}" class.windblown={game.weather == :wind}>
    if on_show(:glow) == some(:glow(:haloed)) {
      <circle class="halo" cy="-75" r="165" fill="url(#halo)"/>
    }
    for portion, used_by in game.round.specimen.portions() key portion {
      <Segment portion={portion} used_by={used_by} is_dyed={@dye is not none}/>
    }
    <Roundness/>
    <Weathering/>
  </g>
}

// Cracks from the sun, rime from the frost, dust and leaves from the wind, or dents from the hail.
view Weathering() {
  match game.weather {
    :fair => {}
    :sun => <path
      class="cracks"
      d="M-4-170l-7 15l6 9l-9 16m3-25l-13 5M22-163l1 14l11 8l-1 13m-10-21l-8 8M-42-143l5 11l-7 12"
    />
    :frost => <path
      class="rime"
      d="M0-174C30-174 50-150 60-124l-8-7l-3 17l-7-23l-8 5l-5 25l-6-29l-9 2l-5 15l-6-17l-9 3l-5 27l-6-27l-8-2l-5 17l-5-18l-8 5l-4 19l-4-17l-9 5C-50-150-30-174 0-174Z"
    />
    :wind => {
      <path class="dust" d="M-56-128q20-8 44-6M-68-96q26-6 52-3M-73-62q18-2 34 2M-68-30q26 8 50 6"/>
      <path class="stuck-leaf" d="M-70-104q4-24 28-26q0 24-28 26ZM-76-44q12-18 32-9q-12 19-32 9Z"/>
    }
    :hail => for index, (x, y, size) in dents key index {
      <g transform="translate({x} {y}) scale({size})">
        <ellipse class="dent" rx="10" ry="7.5"/>
        <path class="dent-shade" d="M-10 0A10 7.5 0 0 1 10 0Q0-6-10 0Z"/>
        <path class="dent-lip" d="M-9 4Q0 12 9 4"/>
      </g>
    }
  }
}

view Segment(portion: Int, used_by: Test?, is_dyed: Bool) {
  <g
    class="segment {used_by?.name else "living"}"
    class.dyed={is_dyed}
    class.at-stake={game.at_stake.has(portion)}
  >
    <path class="skin" d={egg_shape.segment(portion)}/>
    match used_by {
      none => <SignsOfLife portion={portion}/>
      some(test) => for row in 0..3 {
        spot = egg_shape.spot(portion, 0.34 + 0.13 * F64(row))
        <g class="scar" transform="translate({spot.x} {spot.y})"><Scar test={test}/></g>
      }
    }
  </g>
}

view Scar(test: Test) {
  match test {
    :thin_slice | :stain => {}
    :deep_slice => if game.round.note_on(:arms) is some(note) {
      <g transform="scale(0.62)"><Symbol reading={note}/></g>
    }
    :warm => <path class="blister" d="M-4 3L4-1M-4-4L4-8"/>
    :short_wait | :long_wait => <path class="bite" d="M-2-4h0M2 3h0"/>
  }
}

view SignsOfLife(portion: Int) {
  if on_show(:glow) == some(:glow(:speckled)) {
    for row in 0..5 {
      spot = egg_shape.spot(portion, 0.2 + 0.11 * F64(row) + 0.035 * F64((portion + row * row) % 3))
      <circle class="speck" cx={spot.x} cy={spot.y} r="3.2"/>
    }
  }
  if on_show(:tips) is some(:tips(tips)) {
    <g class="bud" transform={egg_shape.spot(portion, 0.8).transform(1.1)}>
      <path d="M-3 0L-1.2-28H1.2L3 0"/>
      <path d={shapes.tip_path(tips)} transform="translate(0 -28)"/>
    </g>
  }
}

// Light and shade, laid over all the segments.
view Roundness() {
  <radialGradient id="roundness" cx="0.36" cy="0.3" r="0.8">
    <stop offset="0" stop-color="#fff" stop-opacity="0.4"/>
    <stop offset="0.35" stop-color="#fff" stop-opacity="0"/>
    <stop offset="0.45" stop-color="#1c1408" stop-opacity="0"/>
    <stop offset="1" stop-color="#1c1408" stop-opacity="0.6"/>
  </radialGradient>
  <path d={egg_shape.outline()} fill="url(#roundness)"/>
}
