// The field guide: the species that are still possible, and under them those that are crossed off.
import widgets/tabs
import ../game
import ../rules/guide
import ../rules/species { Species }
import ../rules/traits { Reading, Trait }
import ./fungus { Plate }
import ./symbols { Labeled }
import ./trait_table { TraitTable }

table Layout | label: Str {
  plates     | "Plates"
  rows       | "Table"
}

// As the list gets shorter, each entry has room to say more.
type EntrySize = thumbnail | medium | large

table entry_size(count: Size) -> EntrySize {
  0..=6  => :large
  7..=16 => :medium
  else   => :thumbnail
}

pub view FieldGuide() {
  var layout = Layout.plates

  <section class="guide" aria-label="Field guide">
    <header>
      <h2>"Field guide"</h2>
      <p class="tally" aria-live="polite">
        <strong>"{game.candidates.size}"</strong>
        " of {Species.all.size} still possible"
      </p>
      <tabs.Tabs
        id="layout"
        aria-label="Layout"
        items={Layout.all}
        selected={@layout}
        on.select={@layout = value}
      >
        view label(choice) { {choice.label} }
      </tabs.Tabs>
    </header>
    <tabs.Panel id="layout">
      match @layout {
        :plates => <Plates/>
        :rows => <TraitTable/>
      }
    </tabs.Panel>
  </section>
}

view Plates() {
  // A new note first crosses species off where they stand, and a moment later they're filed below.
  var filed_count = game.notes.size
  live filed: List<Reading> = game.notes[..min(@filed_count, game.notes.size)]
  live standing = guide.candidates(@filed)
  live size = entry_size(@standing.size)

  task file_notes {
    restart on game.notes

    if game.notes.size > @filed_count { await sleep(1400ms) }
    @filed_count = game.notes.size
  }

  <ul class="possible {@size.name}">
    for index, species in @standing key species {
      <Entry species={species} position={index}>
        if @size != :thumbnail { <Traits species={species} known={@filed}/> }
      </Entry>
    }
  </ul>
  for note in @filed.reversed() key note.trait() { <CrossedOff note={note}/> }
}

view CrossedOff(note: Reading) {
  live ruled_out = guide.crossed_off_by(note, game.notes)

  <h3>
    "{note.trait().label}: "
    <Labeled reading={note}/>
    <small>" crossed off {@ruled_out.size}"</small>
  </h3>
  <ul class="crossed-off by-{note.trait().name}">
    for species in @ruled_out { <Entry species={species}/> }
  </ul>
}

view Entry(species: Species, position: Int = 0, children: view() = view() {}) {
  live is_ruled_out = not game.candidates.has(species)

  <li class.ruled-out={@is_ruled_out}>
    <button class="plain entry" on.click={game.look_up(species)}>
      <span class="picture"><Plate species={species}/></span>
      <span class="title">{species.title}</span>
      if @is_ruled_out {
        <svg class="cross" viewBox="0 0 100 94" role="img" aria-label="Crossed off">
          <path d="M14 12Q52 42 88 82M86 12Q46 44 12 84" style.animation-delay="{15 * position}ms"/>
        </svg>
      }
      children()
    </button>
  </li>
}

// Leaves out what's already noted, since every species that's left agrees on that.
view Traits(species: Species, known: [Reading]) {
  <span class="traits">
    for trait in Trait.all if not known.any(note => note.trait() == trait) {
      <span
        class="trait"
        class.considered={game.considered?.reads == trait}
        class.spoiled={game.round.specimen.is_spoiled(trait)}
      >
        <small>"{trait.label} "</small>
        <Labeled reading={species.reading(trait)}/>
      </span>
    }
  </span>
}
