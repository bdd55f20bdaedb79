// Draws a fungus, whether it's in the guide or hatching in the garden.
import ../drawing/growth { Arm, Build }
import ../drawing/shapes
import ../rules/adult { Adult, hatch }
import ../rules/species { Species }
import ../rules/specimen { Specimen }
import ../rules/traits { Color, Stain }

// The guide's picture of a species, grown from an egg that nobody touched.
pub view Plate(species: Species, steps: Int = 30) {
  <svg class="plate" viewBox="-155 -262 310 290" aria-hidden="true">
    <ellipse class="turf" cy="14" rx="84" ry="9"/>
    <Fungus
      adult={hatch(species, Specimen())}
      build={growth.build_of(species)}
      progress={1.0}
      steps={steps}
    />
  </svg>
}

pub view Fungus(adult: Adult, build: Build, progress: F64, steps: Int) {
  live arms = growth.grow(build, adult.grows, progress, steps)

  <g class="fungus is-{adult.paint.word()}">
    if adult.glow == some(:haloed) {
      <circle class="halo" cy={-120.0 * progress} r={150.0 * progress} fill="url(#halo)"/>
    }
    for index, arm in @arms key index { <Tentacle arm={arm} adult={adult}/> }
    <path
      class="cup"
      d="M-31-17Q-22-15-17-6L-11-19L-1-7L9-21L16-6Q22-15 32-16C34 8 20 17 0 17S-34 8-31-17Z"
    />
  </g>
}

view Tentacle(arm: Arm, adult: Adult) {
  <g
    class="arm {arm.ring.name}"
    data-portion={arm.portion}
    style.animation-delay="{-900 * arm.portion}ms"
  >
    for index, tube in arm.tubes key index {
      <path class="flesh" d={tube.outline()} fill="url(#flesh-{adult.paint.word()})"/>
      <path class="sheen" d={tube.sheen()}/>
      if adult.glow == some(:speckled) {
        <path
          class="speckles"
          d={tube.dots(if index == 0 { 7 } else { 2 }, 0.1)}
          stroke-width={5.0 * arm.tip_size}
        />
      }
    }
    if adult.tips is some(tips) {
      for index, tip in arm.tips key index {
        <path class="tip" d={shapes.tip_path(tips)} transform={tip.transform(arm.tip_size)}/>
      }
    }
  </g>
}

// The gradients that every drawing shares. The page draws this once.
pub view Pigments() {
  <svg class="pigments" aria-hidden="true">
    for color in Color.all { <Flesh word={color.name}/> }
    for stain in Stain.all { <Flesh word={stain.name}/> }
    <Flesh word="bleached"/>
    <radialGradient id="halo">
      <stop offset="0" stop-color="#b8ffe0" stop-opacity="0.75"/>
      <stop offset="0.55" stop-color="#5fe8c0" stop-opacity="0.32"/>
      <stop offset="1" stop-color="#5fe8c0" stop-opacity="0"/>
    </radialGradient>
  </svg>
}

view Flesh(word: Literal) {
  <radialGradient
    id="flesh-{word}"
    class="is-{word}"
    gradientUnits="userSpaceOnUse"
    cx="0"
    cy="0"
    r="200"
  >
    <stop offset="0.05" stop-color="#f6ecd4"/>
    <stop offset="0.3" class="pale"/>
    <stop offset="0.62" class="rich"/>
  </radialGradient>
}
