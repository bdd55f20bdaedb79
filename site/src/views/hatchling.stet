// The egg's skin peels back, and the portions that are left unfurl.
import ../drawing/egg_shape
import ../drawing/geometry { ease }
import ../drawing/growth
import ../hatching
import ../rules/adult { hatch }
import ../rules/species { Species }
import ../rules/specimen { Specimen }
import ../rules/traits { Scent }
import ./egg { Egg }
import ./fungus { Fungus }
import ./symbols { Symbol }

// The egg trembles for this much of the hatching before it splits.
const trembling = 0.12

pub view Hatchling(species: Species, specimen: Specimen) {
  live adult = hatch(species, specimen)
  live build = growth.build_of(species)
  live unfurled = (hatching.progress - trembling) / (1.0 - trembling)

  if @unfurled < 0.0 {
    <g class="trembling"><Egg/></g>
  } else {
    <g class="hatchling is-{@adult.paint.word()}" class.dyed={@adult.paint is :dyed(_)}>
      <Fungus adult={@adult} build={@build} progress={@unfurled} steps={72}/>
      for portion, is_alive in @adult.grows key portion {
        <Peel portion={portion} is_alive={is_alive} opened={ease(@unfurled, 0.0, 0.42)}/>
      }
      if hatching.is_over and @adult.scent is some(scent) { <Whiffs scent={scent}/> }
    </g>
  }
}

view Peel(portion: Int, is_alive: Bool, opened: F64) {
  lean = growth.lean_of(portion)
  degrees = (48.0 * lean.sign() + 40.0 * lean) * opened

  <path
    class="peel"
    class.withered={not is_alive}
    d={egg_shape.segment(portion)}
    transform="rotate({degrees}) scale({1.0 - 0.62 * opened} {1.0 - 0.56 * opened})"
  />
}

view Whiffs(scent: Scent) {
  for index, x in [-175, 160, -150, 178] key index {
    <g transform="translate({x} -110) scale(0.8)">
      <g class="whiff" style.animation-delay="{-1500 * index}ms">
        <Symbol reading={:scent(scent)}/>
      </g>
    </g>
  }
}
