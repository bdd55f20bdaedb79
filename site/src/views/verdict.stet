// What the egg turned out to be.
import ../game
import ../lore
import ../rules/round { Ending }
import ../words
import ./fungus { Plate }

pub view Verdict(ending: Ending) {
  <section class="verdict {ending.outcome.name}" aria-label="Verdict">
    <figure>
      <Plate species={ending.answer}/>
      <figcaption>"If left untouched"</figcaption>
    </figure>
    <div>
      <p class="outcome">{words.outcome(ending, game.candidates.size)}</p>
      <h2 tabindex="-1" autofocus>{ending.answer.title}</h2>
      <p class="lore">{lore.about(ending.answer)}</p>
      <p class="damage">{words.damage(game.round.specimen)}</p>
    </div>
    <footer>
      <button class="primary" on.click={game.find_egg()}>"Find another egg"</button>
    </footer>
  </section>
}
