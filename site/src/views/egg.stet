// The egg, with the marks of each test. It's drawn from the notes alone, so it gives nothing away.
import ../drawing/egg_shape
import ../drawing/shapes
import ../game
import ../rules/specimen { Test }
import ../rules/traits { Reading, Trait }
import ./symbols { Symbol }

// A trait shows on the egg from when it's read until it's spoiled.
fn on_show(trait: Trait) -> Reading? {
  if game.round.specimen.is_spoiled(trait) { none } else { game.round.note_on(trait) }
}

pub view Egg() {
  // The dye covers the natural color, even where that had been laid bare.
  live dye = game.round.note_on(:stain)
  live tint: Literal = @dye?.word() else game.round.note_on(:color)?.word() else "unknown"

  <g class="egg is-{@tint}">
    if on_show(:glow) == some(:glow(:haloed)) {
      <circle class="halo" cy="-75" r="165" fill="url(#halo)"/>
    }
    for portion, used_by in game.round.specimen.portions() key portion {
      <Segment portion={portion} used_by={used_by} is_dyed={@dye is not none}/>
    }
    <Roundness/>
  </g>
}

view Segment(portion: Int, used_by: Test?, is_dyed: Bool) {
  <g
    class="segment {used_by?.name else "living"}"
    class.dyed={is_dyed}
    class.at-stake={game.at_stake.has(portion)}
  >
    <path class="skin" d={egg_shape.segment(portion)}/>
    match used_by {
      none => <SignsOfLife portion={portion}/>
      some(test) => for row in 0..3 {
        spot = egg_shape.spot(portion, 0.34 + 0.13 * F64(row))
        <g class="scar" transform="translate({spot.x} {spot.y})"><Scar test={test}/></g>
      }
    }
  </g>
}

view Scar(test: Test) {
  match test {
    :thin_slice | :stain => {}
    :deep_slice => if game.round.note_on(:arms) is some(note) {
      <g transform="scale(0.62)"><Symbol reading={note}/></g>
    }
    :warm => <path class="blister" d="M-4 3L4-1M-4-4L4-8"/>
    :short_wait | :long_wait => <path class="bite" d="M-2-4h0M2 3h0"/>
  }
}

view SignsOfLife(portion: Int) {
  if on_show(:glow) == some(:glow(:speckled)) {
    for row in 0..5 {
      spot = egg_shape.spot(portion, 0.2 + 0.11 * F64(row) + 0.035 * F64((portion + row * row) % 3))
      <circle class="speck" cx={spot.x} cy={spot.y} r="3.2"/>
    }
  }
  if on_show(:tips) is some(:tips(tips)) {
    <g class="bud" transform={egg_shape.spot(portion, 0.8).transform(1.1)}>
      <path d="M-3 0L-1.2-28H1.2L3 0"/>
      <path d={shapes.tip_path(tips)} transform="translate(0 -28)"/>
    </g>
  }
}

// Light and shade, laid over all the segments.
view Roundness() {
  <radialGradient id="roundness" cx="0.36" cy="0.3" r="0.8">
    <stop offset="0" stop-color="#fff" stop-opacity="0.4"/>
    <stop offset="0.35" stop-color="#fff" stop-opacity="0"/>
    <stop offset="0.45" stop-color="#1c1408" stop-opacity="0"/>
    <stop offset="1" stop-color="#1c1408" stop-opacity="0.6"/>
  </radialGradient>
  <path d={egg_shape.outline()} fill="url(#roundness)"/>
}
