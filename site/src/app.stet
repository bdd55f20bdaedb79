import ./game
import ./hatching
import ./taps
import ./views/bench { Bench }
import ./views/field_guide { FieldGuide }
import ./views/fungus { Pigments }
import ./views/garden { Garden }
import ./views/masthead { Masthead }
import ./views/species_page { SpeciesPage }
import ./views/verdict { Verdict }
import ./words

// No handler, action or task can save anything, except by making one of the journal's moves, or by
// keeping the save and its backup in step.
claim never uses Storage.set except [game.make_move, game.keep_in_step]

// No control runs a test or names the egg on the second half of a double tap.
claim before game.make_move(move) { move is :find_egg(_, _) or taps.is_second_tap returned false }

view Page() {
  if game.is_loading { <div class="loading"></div> } else { <Game/> }
}

view Game() {
  <div
    class="page light"
    on.pointerup={taps.hear_pointerup(event)}
    on.mouseup={taps.hear_mouseup(event)}
  >
    <Pigments/>
    <Masthead/>
    if game.load_loss is some(loss) { <p class="notice" role="alert">{words.apology(loss)}</p> }
    if game.lacks_backup {
      <p class="notice" role="alert">
        "Your game couldn't be backed up, so a crash may undo some of it."
      </p>
    }
    <main>
      <div class="outdoors">
        <Garden/>
        match game.round.ending() {
          none => {
            <Story/>
            <Bench/>
          }
          some(ending) if hatching.is_over => <Verdict ending={ending}/>
          some(ending) => <div class="suspense">
            <p class="story">"You’ve named it {ending.named.title}. The skin begins to split…"</p>
            <button class="quiet" autofocus on.click={hatching.skip()}>"Skip ahead"</button>
          </div>
        }
      </div>
      <FieldGuide/>
    </main>
    if game.looked_up is some(species) { <SpeciesPage species={species}/> }
  </div>
}

view Story() {
  <p class="story" role="status">
    if game.notes.last() is some(note) {
      {words.observation(note)}
    } else {
      "{words.opening(game.weather)} Test it until one name is left, but mind the order: what’s spoiled stays spoiled."
    }
  </p>
}
