// Tells the player where they stand, and passes on the mycologist's advice if they ask for it.
import icons { Icon }
import ../game
import ../rules/key
import ../words

pub view NextStep() {
  <div class="next-step" aria-live="polite">
    if game.candidates is [only] {
      <p>"Only one species fits the evidence."</p>
      <button class="commit" on.click={game.commit_to(only, event)}>"Name it {only.title}"</button>
    } else if key.advice_for(game.round) is some(advice) {
      <Hint key={game.notes.size} advice={advice}/>
    } else {
      <p class="notable">
        "No test that’s left can tell these {game.candidates.size} apart. "
        "Pick one in the guide, and hope."
      </p>
    }
  </div>
}

view Hint(advice: key.Advice) {
  var has_asked = false

  if @has_asked {
    <p class="notable">{words.hint(advice)}</p>
  } else {
    <p>"{game.candidates.size} species fit. The bars show how many each result would leave."</p>
  }
  <button class="quiet" on.click={@has_asked = true}>
    <Icon name={icons.phone}/>"Ask a mycologist"
  </button>
}
