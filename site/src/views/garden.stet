// The picture of the garden.
import ../drawing/geometry { ease, mix }
import ../game
import ../hatching
import ../rules/traits { Reading }
import ./egg { Egg }
import ./hatchling { Hatchling }
import ./scenery { Backdrop, Leavings }
import ./symbols { Symbol }

pub view Garden() {
  live specimen = game.round.specimen
  live answer = game.round.ending()?.answer
  live subject = if @answer is some(species) { "The {species.title}" } else { "An egg" }

  // The view closes in on the egg as it hatches.
  live zoom = if @answer is none { 0.0 } else { ease(hatching.progress, 0.0, 0.25) }
  live width = mix(540.0, 400.0, @zoom)

  <svg
    class="garden in-{game.weather.name}"
    id="garden"
    viewBox="{-@width / 2.0} -272 {@width} 320"
    role="img"
    aria-label="{@subject} in the garden, with {@specimen.living_portions()} living portions"
  >
    <Backdrop
      weather={game.weather}
      is_night={@specimen.tests.has(:short_wait) or @answer is not none}
    />
    for test in @specimen.tests { <Leavings test={test}/> }
    if @answer is some(species) {
      <Hatchling species={species} specimen={@specimen}/>
    } else {
      <Egg/>
      if game.notes.last() is some(note) { <Lens key={note.trait()} note={note}/> }
    }
  </svg>
}

// A magnifying glass that shows the latest result.
view Lens(note: Reading) {
  <g class="lens" transform="translate(168 -196)">
    <path class="handle" d="M38 38L66 66"/>
    <circle class="glass" r="52"/>
    <g transform="translate(0 -10) scale(2.3)"><Symbol reading={note}/></g>
    <text y="33">{note.word()}</text>
  </g>
}
