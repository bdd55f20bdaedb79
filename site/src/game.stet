// The page's state. The journal is saved after every move, so a reload doesn't mend the egg. A
// killed browser can lose a minute of such saves, so it's backed up in a file too.
import browser
import json
import storage
import ./hatching
import ./rules/joining { join }
import ./rules/journal { Journal, Move }
import ./rules/loss { Loss, loss_in }
import ./rules/species { Species, dealt_in }
import ./rules/specimen { Test, portion_count }
import ./rules/stored_copy { StoredCopy }
import ./rules/weather { Shift, Weather }
import ./taps

// More draws make a species that isn't collected yet more likely to be dealt.
const draws_per_egg = 4

// This names both the save and its backup.
const save_key = "journal"

// A tab that still has an older page spoils the backup, even if nobody touches it. One from before
// there was weather strips the weather and the marks, and one from before there was hail puts back
// the last game that it could read. Neither knows of this second copy.
const second_key = "journal.hail"

// The page from before there was hail keeps its own second copy here.
const older_second_key = "journal.weather"

// The egg is dealt from these whenever no save can be read, as at first or once it's cleared.
var spare_draws = random_draws(:fair)

// What couldn't be read as the page loaded. It lasts until there's a save that can be.
pub var load_loss: Loss? = none

live saved = storage.slot(
  save_key,
  Journal.after(@load_loss, @spare_draws),
  on.outside_change: hear_of_change(),
)

// Until the backup has been read, the saved game may be an old one, which mustn't be played on.
pub var is_loading = true

var has_backup_failed = false

// If the save itself has failed, the slot's own notice says so.
pub live lacks_backup = @has_backup_failed and @saved.found is not none and not @saved.has_failed

pub live egg_number = @saved.value.egg_number
pub live collection = @saved.value.collection
pub live mark_count = Species.all.sum(species => marks_of(species).size)
pub live round = @saved.value.round.disguised()
pub live weather = @round.specimen.weather
pub live notes = @round.notes()
pub live candidates = @round.candidates()

// Until the egg is named, other files get only a stand-in for its species.
tested claim @round == @round.disguised()

data Bookmark { species: Species, opened_in: Journal }

var bookmark: Bookmark? = none

// The species whose page of the guide is open. A page can name the egg, so it closes with its egg.
pub live looked_up: Species? = if @bookmark is some(mark)
    and @saved.value.has_egg_of(mark.opened_in) {
  mark.species
} else {
  none
}

// Otherwise the page would open again if a new game dealt an egg just like its own.
task forget_bookmark {
  run while @bookmark is not none and @looked_up is none

  @bookmark = none
}

// The test that the pointer or the keyboard is resting on.
var pointed_at: Test? = none

// The page previews what this test would read, use up and spoil.
pub live considered: Test? = if @pointed_at is some(test)
    and @round.named is none
    and @round.specimen.refusal(test) is none {
  test
} else {
  none
}

// The portions that the considered test would use up.
live first_living = portion_count - @round.specimen.living_portions()

live stake = if @considered is some(test) { @round.specimen.cost(test) } else { 0 }

pub live at_stake: List<Int> = List.filled_by(@stake, index => @first_living + index)

pub fn marks_of(species: Species) -> List<Weather> { @saved.value.marks_of(species) }

fn random_species(egg_weather: Weather) -> Species {
  choices = dealt_in(egg_weather)
  choices[Random.below(choices.size)]
}

fn random_draws(egg_weather: Weather) -> List<Species> {
  List.filled_by(draws_per_egg, _ => random_species(egg_weather))
}

fn random_shift() -> Shift { 1 + Random.below(4) }

pub fn consider(test: Test?) { @pointed_at = test }

task load { keep_in_step() }

task forget_loss {
  run while @load_loss is not none and @saved.found is not none

  @load_loss = none
}

fn hear_of_change() {
  keep_in_step(was_cleared: Storage.get(:local, save_key) is none)
}

action keep_in_step(was_cleared: Bool = false) {
  queue if running

  // A game that's been cleared mustn't come back from its backup.
  is_done = if was_cleared { await clear_backup() } else { await reconcile() }
  @has_backup_failed = not is_done
  @is_loading = false
}

// Gives the save any play that only the backup has, and then backs it up. Returns false if the
// browser won't read or write the backup. One that it refuses is never overwritten.
fn reconcile() -> Bool {
  (backup, second) = await all(() => await read_file(save_key), () => await read_second_copy())
  if @is_loading and @saved.found is none {
    save = StoredCopy(Storage.get(:local, save_key))

    // An older page clears the game without knowing of the second copy.
    if save is :missing and backup is :missing {
      return second is not :refused and (second is :missing or await clear_backup())
    }

    if save is not :sound(_) { @load_loss = loss_in(save, backup, second) }
  }

  if join(@saved.value, backup.journal(), second.journal()) != @saved.value {
    @saved.change(journal => journal = join(journal, backup.journal(), second.journal()))
  }

  if backup is :refused or second is :refused { return false }
  latest = @saved.found else return true
  if latest == backup.journal() and latest == second.journal() { return true }
  if backup is :damaged(text) and not text.is_empty() {
    if not await write_file("{save_key}.unread", text) { return false }
  }

  await write_backup(json.encode(latest))
}

// The second copy goes first, so that it's never from an earlier game than the backup.
fn write_backup(text: Str?) -> Bool {
  is_copied = await write_file(second_key, text)
  await write_file(save_key, text) and is_copied
}

fn clear_backup() -> Bool {
  is_cleared = await write_backup(none)
  await write_file(older_second_key, none) and is_cleared
}

fn read_second_copy() -> StoredCopy {
  found = await read_file(second_key)
  if found is :missing { await read_file(older_second_key) } else { found }
}

// A file that's listed but can't be read is damaged, and counts as empty.
fn read_file(name: Str) -> StoredCopy {
  match await Storage.get_file(name) {
    // If the file on disk is shorter than it's listed as, Chromium may never answer `Files` or
    // `file.text()`. A Response reads it as a stream, which does end.
    :found(file) => StoredCopy(await Response(file).text() catch _ { "" })
    :missing => :missing
    :failed(_) => :refused
  }
}

fn write_file(name: Str, text: Str?) -> Bool {
  await Storage.set_file(name, text.map(contents => Files.from_bytes(name, "text/plain", contents)))
}

// This is the only function that may save a move (app.stet), so it should save nothing else.
fn make_move(move: Move) {
  claim Journal.play(_, move, old @saved.value) called

  shown = copy @saved.value
  @saved.change(journal => journal.play(move, shown))
  keep_in_step()

  // That move may have been made on the spare egg, which mustn't come back whole.
  @spare_draws = random_draws(:fair)
}

pub fn run(test: Test, click: PointerEvent) {
  if taps.is_second_tap(click) { return }
  make_move(:run(test))
}

pub fn look_up(species: Species?) {
  @bookmark = species.map(chosen => Bookmark { species: chosen, opened_in: @saved.value })
}

pub fn commit_to(name: Species, click: PointerEvent) {
  if taps.is_second_tap(click) { return }
  make_move(:name(name))

  // A tab that was behind has only caught up.
  if @round.named is none { return }
  @bookmark = none
  hatching.play()
}

pub fn find_egg() {
  shift = random_shift()
  make_move(:find_egg(random_draws(@saved.value.next_weather(shift)), shift))
  @pointed_at = none
  Window.focus("bench")
}
