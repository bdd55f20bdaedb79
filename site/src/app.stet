import ./game
import ./views/bench { Bench }
import ./views/field_guide { FieldGuide }
import ./views/fungus { Pigments }
import ./views/garden { Garden }
import ./views/species_page { SpeciesPage }
import ./views/verdict { Verdict }
import ./words

view Page() {
  <div class="page light">
    <Pigments/>
    <header>
      <h1>"One Egg, " <em>"Forty Fungi"</em></h1>
    </header>
    <main>
      <div class="outdoors">
        <Garden/>
        if game.round.ending() is some(ending) {
          <Verdict ending={ending}/>
        } else {
          <Story/>
          <Bench/>
        }
      </div>
      <FieldGuide/>
    </main>
    if game.looked_up is some(species) { <SpeciesPage species={species}/> }
  </div>
}

view Story() {
  <p class="story" role="status">
    if game.notes.last() is some(note) {
      {words.observation(note)}
    } else {
      "A rubbery egg has appeared in the garden. Test it until the guide has one name left, but mind the order: what’s spoiled stays spoiled."
    }
  </p>
}
