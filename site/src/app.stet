import ./views/field_guide { FieldGuide }
import ./views/fungus { Pigments }

view Page() {
  <main>
    <Pigments/>
    <h1>"One Egg, Forty Fungi"</h1>
    <FieldGuide/>
  </main>
}
