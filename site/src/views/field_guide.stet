// The field guide's pages.
import ../rules/species { Species }
import ./fungus { Plate }

pub view FieldGuide() {
  <section class="guide" aria-label="Field guide">
    <ul class="possible">
      for species in Species.all {
        <li><Plate species={species}/><span class="title">{species.title}</span></li>
      }
    </ul>
  </section>
}
