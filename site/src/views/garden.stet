// The picture of the garden.
import ../game
import ../rules/traits { Reading }
import ./egg { Egg }
import ./scenery { Backdrop, Leavings }
import ./symbols { Symbol }

pub view Garden() {
  live specimen = game.round.specimen

  <svg
    class="garden"
    id="garden"
    viewBox="-270 -272 540 320"
    role="img"
    aria-label="An egg in the garden, with {@specimen.living_portions()} living portions"
  >
    <Backdrop is_night={@specimen.tests.has(:short_wait)}/>
    for test in @specimen.tests { <Leavings test={test}/> }
    <Egg/>
    if game.notes.last() is some(note) { <Lens key={note.trait()} note={note}/> }
  </svg>
}

// A magnifying glass that shows the latest result.
view Lens(note: Reading) {
  <g class="lens" transform="translate(168 -196)">
    <path class="handle" d="M38 38L66 66"/>
    <circle class="glass" r="52"/>
    <g transform="translate(0 -10) scale(2.3)"><Symbol reading={note}/></g>
    <text y="33">{note.word()}</text>
  </g>
}
