// The page's state. The journal is saved after every move, so a reload doesn't mend the egg.
import storage
import ./hatching
import ./rules/journal { Journal, Move }
import ./rules/species { Species }
import ./rules/specimen { Test, portion_count }

// More draws make a species that isn't collected yet more likely to be dealt.
const draws_per_egg = 4

// A game begins with this egg whenever nothing is saved, as at first or once the save is cleared.
var spare_egg = random_species()
live saved = storage.slot("journal", Journal(@spare_egg))

pub live egg_number = @saved.value.egg_number
pub live collection = @saved.value.collection
pub live round = @saved.value.round.disguised()
pub live notes = @round.notes()
pub live candidates = @round.candidates()

// Until the egg is named, other files get only a stand-in for its species.
tested claim @round == @round.disguised()

// The species whose page of the guide is open.
pub var looked_up: Species? = none

// The test that the pointer or the keyboard is resting on.
var pointed_at: Test? = none

// The page previews what this test would read, use up and spoil.
pub live considered: Test? = if @pointed_at is some(test)
    and @round.named is none
    and @round.specimen.refusal(test) is none {
  test
} else {
  none
}

// The portions that the considered test would use up.
live first_living = portion_count - @round.specimen.living_portions()

pub live at_stake: List<Int> =
  List.filled_by(@considered?.cost else 0, index => @first_living + index)

fn random_species() -> Species { Species.all[Random.below(Species.all.size)] }

pub fn consider(test: Test?) { @pointed_at = test }

// This is the only function that may save (app.stet), so it should save nothing else.
fn make_move(move: Move) {
  claim Journal.play(_, move, old @saved.value) called

  shown = copy @saved.value
  @saved.change(journal => journal.play(move, shown))

  // That move may have been made on the spare egg, which mustn't come back whole.
  @spare_egg = random_species()
}

pub fn run(test: Test) { make_move(:run(test)) }

pub fn look_up(species: Species?) { @looked_up = species }

pub fn commit_to(name: Species) {
  @looked_up = none
  make_move(:name(name))
  hatching.play()
}

pub fn find_egg() {
  make_move(:find_egg(List.filled_by(draws_per_egg, _ => random_species())))
  @pointed_at = none
  Window.focus("bench")
}
