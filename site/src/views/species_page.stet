// One species' page of the guide, where the player can commit to its name.
import icons { Icon }
import widgets/dialog
import ../game
import ../lore
import ../rules/guide
import ../rules/species { Species }
import ../rules/traits { Trait }
import ../words
import ./fungus { Plate }
import ./symbols { Labeled }

pub view SpeciesPage(species: Species) {
  <dialog.Dialog class="leaf" aria-label={species.title} on.close={game.look_up(none)}>
    <article>
      <Plate species={species} steps={72}/>
      <div>
        <h2 tabindex="-1" autofocus>{species.title}</h2>
        <p class="latin">{species.latin_name()}</p>
        <p>{lore.about(species)}</p>
        <dl>
          for trait in Trait.all { <Comparison species={species} trait={trait}/> }
        </dl>
      </div>
      <footer>
        if game.round.named is none { <p class="odds">{words.odds(species, game.notes)}</p> }
        <button on.click={game.look_up(none)}>"Close"</button>
        if game.round.named is none and game.candidates.has(species) {
          <button class="primary" on.click={game.commit_to(species, event)}>
            "Commit to this name"
          </button>
        }
      </footer>
    </article>
  </dialog.Dialog>
}

// One of the species' traits, beside what's known of the egg's.
view Comparison(species: Species, trait: Trait) {
  <div>
    <dt>{trait.label}</dt>
    <dd><Labeled reading={species.reading(trait)}/></dd>
    <dd class="evidence">
      match game.round.note_on(trait) {
        some(note) if guide.contradicts(species, note) => <span class="differs">
          <Icon name={icons.x}/>" yours: {note.word()}"
        </span>
        some(_) => <span class="agrees"><Icon name={icons.check}/>" matches"</span>
        none => if game.round.specimen.is_spoiled(trait) { "spoiled" } else { "not tested" }
      }
    </dd>
  </div>
}
