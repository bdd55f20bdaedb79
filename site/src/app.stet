import ./game
import ./views/bench { Bench }
import ./views/field_guide { FieldGuide }
import ./views/fungus { Pigments }
import ./views/garden { Garden }
import ./words

view Page() {
  <div class="page light">
    <Pigments/>
    <header>
      <h1>"One Egg, " <em>"Forty Fungi"</em></h1>
    </header>
    <main>
      <div class="outdoors">
        <Garden/>
        <p class="story" role="status">
          if game.notes.last() is some(note) {
            {words.observation(note)}
          } else {
            "A rubbery egg has appeared in the garden. Test it until the guide has one name left, but mind the order: what’s spoiled stays spoiled."
          }
        </p>
        <Bench/>
      </div>
      <FieldGuide/>
    </main>
  </div>
}
