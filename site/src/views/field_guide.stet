// The field guide: the species that are still possible, and under them those that are crossed off.
import ../game
import ../rules/guide
import ../rules/species { Species }
import ../rules/traits { Reading, Trait }
import ./fungus { Plate }
import ./symbols { Labeled }

// As the list gets shorter, each entry has room to say more.
type EntrySize = thumbnail | medium | large

table entry_size(count: Size) -> EntrySize {
  0..=6  => :large
  7..=16 => :medium
  else   => :thumbnail
}

pub view FieldGuide() {
  <section class="guide" aria-label="Field guide">
    <header>
      <h2>"Field guide"</h2>
      <p class="tally" aria-live="polite">
        <strong>"{game.candidates.size}"</strong>
        " of {Species.all.size} still possible"
      </p>
    </header>
    <Plates/>
  </section>
}

view Plates() {
  live size = entry_size(game.candidates.size)

  <ul class="possible {@size.name}">
    for species in game.candidates {
      <li>
        <Entry species={species}>
          if @size != :thumbnail { <Traits species={species}/> }
        </Entry>
      </li>
    }
  </ul>
  for note in game.notes.reversed() key note.trait() { <CrossedOff note={note}/> }
}

view CrossedOff(note: Reading) {
  live ruled_out = guide.crossed_off_by(note, game.notes)

  <h3>
    "{note.trait().label}: "
    <Labeled reading={note}/>
    <small>" crossed off {@ruled_out.size}"</small>
  </h3>
  <ul class="crossed-off by-{note.trait().name}">
    for index, species in @ruled_out key species {
      <li>
        <Entry species={species}>
          <svg class="cross" viewBox="0 0 100 94" aria-hidden="true">
            <path d="M14 12Q52 42 88 82M86 12Q46 44 12 84" style.animation-delay="{25 * index}ms"/>
          </svg>
        </Entry>
      </li>
    }
  </ul>
}

view Entry(species: Species, children: view()) {
  <button class="plain entry" on.click={game.look_up(species)}>
    <span class="picture"><Plate species={species}/></span>
    <span class="title">{species.title}</span>
    children()
  </button>
}

// Leaves out what's already noted, since every species that's left agrees on that.
view Traits(species: Species) {
  <span class="traits">
    for trait in Trait.all if game.round.note_on(trait) is none {
      <span
        class="trait"
        class.considered={game.considered?.reads == trait}
        class.spoiled={game.round.specimen.is_spoiled(trait)}
      >
        <small>"{trait.label} "</small>
        <Labeled reading={species.reading(trait)}/>
      </span>
    }
  </span>
}
