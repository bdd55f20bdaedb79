// What the egg turned out to be.
import ../game
import ../lore
import ../rules/guide
import ../rules/key
import ../rules/round { Ending, Round }
import ../words
import ./fungus { Plate }

pub view Verdict(ending: Ending) {
  <section class="verdict {ending.outcome.name}" aria-label="Verdict">
    <figure>
      <Plate species={ending.answer}/>
      <figcaption>
        "If left untouched"
        if game.weather == :sun { ", and in the shade" }
        if game.weather == :hail { ", and under cover" }
      </figcaption>
    </figure>
    <div>
      <p class="outcome">{words.outcome(ending, game.candidates.size)}</p>
      <h2 tabindex="-1" autofocus>{ending.answer.title}</h2>
      <p class="lore">{lore.about(ending.answer)}</p>
      <p class="damage">{words.damage(ending.answer, game.round.specimen)}</p>
      if ending.outcome == :lucky {
        <p class="reminder">"A guess doesn’t count toward your collection."</p>
      }
    </div>
    <footer>
      if key.last_chance(game.round) is some(chance) {
        <p class="lesson">{words.lesson(chance)}</p>
      }
      <dl class="routes">
        <Route who="You" played={game.round}/>
        <Route who="The mycologist" played={key.follow(ending.answer, game.weather)}/>
      </dl>
      <button class="primary" on.click={game.find_egg()}>"Find another egg"</button>
    </footer>
  </section>
}

// The tests of a round, with the number of species that each one left.
view Route(who: Str, played: Round) {
  <div>
    <dt>"{who} kept {played.specimen.living_portions()} portions"</dt>
    <dd>
      if played.specimen.tests.is_empty() { <span class="step">"No tests"</span> }
      for index, test in played.specimen.tests key index {
        <span class="step">
          "{test.label} → " <b>"{guide.candidates(played.notes()[..index + 1]).size}"</b>
        </span>
      }
    </dd>
  </div>
}
