// The page's state. The journal is saved after every move, so a reload doesn't mend the egg. A
// killed browser can lose a minute of such saves, so backup.stet keeps it in two files as well.
import browser
import storage
import ./backup
import ./hatching
import ./rules/joining { join }
import ./rules/journal { Journal, Move }
import ./rules/loss { Loss, loss_in }
import ./rules/species { Species, dealt_in }
import ./rules/specimen { Test, portion_count }
import ./rules/stored_copy { StoredCopy }
import ./rules/weather { Shift, Weather }
import ./taps

// More draws make a species that isn't collected yet more likely to be dealt.
const draws_per_egg = 4

const save_key = "journal"

// The egg is dealt from these whenever no save can be read, as at first or once it's cleared.
var spare_draws = random_draws(:fair)

// What couldn't be read as the page loaded. It lasts until there's a save that can be.
pub var load_loss: Loss? = none

live saved = storage.slot(
  save_key,
  Journal.after(@load_loss, @spare_draws),
  on.outside_change: hear_of_change(),
)

// Until the backup has been read, the saved game may be an old one, which mustn't be played on.
pub var is_loading = true

var has_backup_failed = false

// If the save itself has failed, the slot's own notice says so.
pub live lacks_backup = @has_backup_failed and @saved.found is not none and not @saved.has_failed

pub live egg_number = @saved.value.egg_number
pub live collection = @saved.value.collection
pub live mark_count = Species.all.sum(species => marks_of(species).size)
pub live round = @saved.value.round.disguised()
pub live weather = @round.specimen.weather
pub live notes = @round.notes()
pub live candidates = @round.candidates()

// Until the egg is named, other files get only a stand-in for its species.
tested claim @round == @round.disguised()

data Bookmark { species: Species, opened_in: Journal }

var bookmark: Bookmark? = none

// The species whose page of the guide is open. A page can name the egg, so it closes with its egg.
pub live looked_up: Species? = if @bookmark is some(mark)
    and @saved.value.has_egg_of(mark.opened_in) {
  mark.species
} else {
  none
}

// Otherwise the page would open again if a new game dealt an egg just like its own.
task forget_bookmark {
  run while @bookmark is not none and @looked_up is none

  @bookmark = none
}

// The test that the pointer or the keyboard is resting on.
var pointed_at: Test? = none

// The page previews what this test would read, use up and spoil.
pub live considered: Test? = if @pointed_at is some(test)
    and @round.named is none
    and @round.specimen.refusal(test) is none {
  test
} else {
  none
}

// The portions that the considered test would use up.
live first_living = portion_count - @round.specimen.living_portions()

live stake = if @considered is some(test) { @round.specimen.cost(test) } else { 0 }

pub live at_stake: List<Int> = List.filled_by(@stake, index => @first_living + index)

pub fn marks_of(species: Species) -> List<Weather> { @saved.value.marks_of(species) }

fn random_species(egg_weather: Weather) -> Species {
  choices = dealt_in(egg_weather)
  choices[Random.below(choices.size)]
}

fn random_draws(egg_weather: Weather) -> List<Species> {
  List.filled_by(draws_per_egg, _ => random_species(egg_weather))
}

fn random_shift() -> Shift { 1 + Random.below(4) }

pub fn consider(test: Test?) { @pointed_at = test }

task load { keep_in_step() }

task forget_loss {
  run while @load_loss is not none and @saved.found is not none

  @load_loss = none
}

fn hear_of_change() {
  keep_in_step(was_cleared: Storage.get(:local, save_key) is none)
}

action keep_in_step(was_cleared: Bool = false) {
  queue if running

  // A game that's been cleared mustn't come back from its backup.
  is_done = if was_cleared { await backup.clear() } else { await reconcile() }
  @has_backup_failed = not is_done
  @is_loading = false
}

// Gives the save any play that only the backup's files have, and then backs it up. Returns false if
// the browser won't read or write them.
fn reconcile() -> Bool {
  files = await backup.read_files()
  if @is_loading and @saved.found is none {
    match (StoredCopy(Storage.get(:local, save_key)), files.backup) {
      // This is a first visit, or else an older page has cleared the game.
      (:missing, :missing) => return await backup.clear_leftover(files.second)
      // Another tab has saved it just now, and this one hasn't yet heard.
      (:sound(_), _) => {}
      (save, _) => @load_loss = loss_in(save, files.backup, files.second)
    }
  }

  catch_up_with(files.backup.journal(), files.second.journal())
  await backup.update(files, @saved.found)
}

// It saves only if that changes the game, so that a spare egg stays unsaved until it's touched.
fn catch_up_with(backed_up: Journal?, second: Journal?) {
  if join(@saved.value, backed_up, second) == @saved.value { return }
  @saved.change(journal => journal = join(journal, backed_up, second))
}

// This is the only function that may save a move (app.stet), so it should save nothing else.
fn make_move(move: Move) {
  claim Journal.play(_, move, old @saved.value) called

  shown = copy @saved.value
  @saved.change(journal => journal.play(move, shown))
  keep_in_step()

  // That move may have been made on the spare egg, which mustn't come back whole.
  @spare_draws = random_draws(:fair)
}

pub fn run(test: Test, click: PointerEvent) {
  if taps.is_second_tap(click) { return }
  make_move(:run(test))
}

pub fn look_up(species: Species?) {
  @bookmark = species.map(chosen => Bookmark { species: chosen, opened_in: @saved.value })
}

pub fn commit_to(name: Species, click: PointerEvent) {
  if taps.is_second_tap(click) { return }
  make_move(:name(name))

  // A tab that was behind has only caught up.
  if @round.named is none { return }
  @bookmark = none
  hatching.play()
}

pub fn find_egg() {
  shift = random_shift()
  make_move(:find_egg(random_draws(@saved.value.next_weather(shift)), shift))
  @pointed_at = none
  Window.focus("bench")
}
