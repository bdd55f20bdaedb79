// Tells the player where they stand, under the tests.
import ../game
import ../rules/key

pub view NextStep() {
  live advice = key.advice_for(game.round)

  <div class="next-step" aria-live="polite">
    if game.candidates is [only] {
      <p>"Only one species fits the evidence."</p>
      <button class="commit" on.click={game.commit_to(only)}>"Name it {only.title}"</button>
    } else if @advice is none {
      <p>
        "No test that’s left can tell these {game.candidates.size} apart. Pick one in the guide, and hope."
      </p>
    } else {
      <p>"{game.candidates.size} species fit. The bars show how many each result would leave."</p>
    }
  </div>
}
