import ./game
import ./hatching
import ./views/bench { Bench }
import ./views/field_guide { FieldGuide }
import ./views/fungus { Pigments }
import ./views/garden { Garden }
import ./views/masthead { Masthead }
import ./views/species_page { SpeciesPage }
import ./views/verdict { Verdict }
import ./words

// No handler, action or task can save anything, except by making one of the journal's moves.
claim never uses Storage.set except [game.make_move]

view Page() {
  <div class="page light">
    <Pigments/>
    <Masthead/>
    <main>
      <div class="outdoors">
        <Garden/>
        match game.round.ending() {
          none => {
            <Story/>
            <Bench/>
          }
          some(ending) if hatching.is_over => <Verdict ending={ending}/>
          some(ending) => <div class="suspense">
            <p class="story">"You’ve named it {ending.named.title}. The skin begins to split…"</p>
            <button class="quiet" autofocus on.click={hatching.skip()}>"Skip ahead"</button>
          </div>
        }
      </div>
      <FieldGuide/>
    </main>
    if game.looked_up is some(species) { <SpeciesPage species={species}/> }
  </div>
}

view Story() {
  <p class="story" role="status">
    if game.notes.last() is some(note) {
      {words.observation(note)}
    } else {
      "A rubbery egg has appeared in the garden. Test it until the guide has one name left, but mind the order: what’s spoiled stays spoiled."
    }
  </p>
}
