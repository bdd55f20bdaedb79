// Copies of the game that can't be read. test/damage.py damages the backup's own files on disk.
import json
import test_tabs { css, open_tab }
import ../helpers { earned_marks, name_egg, open_save, saved_journal, species_of }
import ../rules/helpers as rule_helpers { Save }
import ../rules/journal { Journal }
import ../rules/species { Species }
import ./helpers as saving_helpers { after_crash, backed_up, has_one_species_with, open_copies }

with test_tabs

const egg_lost_notice =
  "Your last egg couldn't be read, so here is another. Your collection is safe."

const game_lost_notice = "Your saved game couldn't be read, so this is a new one."

// This save has its number and its collection, and no egg at all.
const eggless_ninth = `{"egg_number":9,"collection":["ossea","avari"]}`

// A damaged save, with no backup.

test "a first visit has no notice" { expect open_tab("/").count(css(".notice")) == 0 }

test "a saved egg that breaks the rules gives way to the next, and the collection is kept" {
  damaged = Save { egg_number: 9, tests: [:stain, :thin_slice], unmarked: [:ossea, :avari] }.text()
  tab = open_save(damaged)
  expect tab.is_visible("Egg no. 10") and tab.count(css(".egg .living")) == 8
  expect tab.is_visible("Collected: 2")
  expect tab.texts(css(".notice")) == [egg_lost_notice]

  tab.click("Warm it")
  scent = tab.texts(css(".result"))
  expect scent.size == 1 and tab.count(css(".notice")) == 0
  tab.reload()
  expect tab.is_visible("Egg no. 10") and tab.texts(css(".result")) == scent
  expect tab.is_visible("Collected: 2") and tab.count(css(".notice")) == 0
  expect tab.stored(:local, "journal.unread") == damaged
}

test "a save that's cut short starts afresh, and the page says so" {
  tab = open_save(`{"egg_number":9,"coll`)
  expect tab.is_visible("Egg no. 1") and tab.count(css(".egg .living")) == 8
  expect tab.is_visible("Collected: 0")
  expect tab.texts(css(".notice")) == [game_lost_notice]
  tab.click("Warm it")
  expect tab.count(css(".notice")) == 0
  expect tab.stored(:local, "journal.unread") == `{"egg_number":9,"coll`
}

// Each part of a save is sound at first, and then spoiled in several ways. An empty one is left
// out.
const saved_eggs: List<Text> = [
  `"round":{"species":"ossea","specimen":{"tests":["warm"]}}`,
  `"round":{"species":"ossea","specimen":{"tests":["warm","warm"]}}`,
  `"round":{"species":"truffle","specimen":{"tests":[]}}`,
  `"round":{"species":"ossea","specimen":{"tests":[]},"named":3}`,
  `"round":null`,
  "",
]

const saved_numbers: List<Text> = [`"egg_number":61`, `"egg_number":"many"`, ""]
const saved_collections: List<Text> = [`"collection":["avari"]`, `"collection":["truffle"]`, ""]

test "whichever parts of a save are bad, only a bad number or collection loses the collection" {
  set_time_limit(300s)
  egg = each(0..saved_eggs.size)
  (number, collected) = each((0, 0), (1, 0), (2, 0), (0, 1), (0, 2))
  parts = [saved_eggs[egg], saved_numbers[number], saved_collections[collected]]
  text = "\{" + parts.filter(part => not part.is_empty()).join(",") + "}"

  tab = open_save(text)
  shown = tab.texts(css(".egg-number, .notice"))
  is_rest_sound = number == 0 and collected == 0
  if not is_rest_sound {
    expect shown == ["Egg no. 1", game_lost_notice]
  } else if egg == 0 {
    expect shown == ["Egg no. 61"]
  } else {
    expect shown == ["Egg no. 62", egg_lost_notice]
  }

  is_sound = is_rest_sound and egg == 0
  expect tab.count(css(".egg .living")) == if is_sound { 7 } else { 8 }
  tab.click("Slice thinly")
  expect tab.count(css(".notice")) == 0
  expect saved_journal(tab).collection.size == if is_rest_sound { 1 } else { 0 }
  expect tab.stored(:local, "journal.unread") == if is_sound { none } else { some(text) }
}

test "the notice outlasts a reload, and goes in every tab at the next move" {
  first = open_save(eggless_ninth)
  first.reload()
  second = open_tab("/")
  expect first.is_visible("Egg no. 10") and first.count(css(".notice")) == 1
  second.click("Warm it")
  expect first.count(css(".notice")) == 0
  expect first.texts(css(".result")) == second.texts(css(".result"))

  // What was rescued is an ordinary game now, and can be cleared like one.
  first.store(:local, "journal", none)
  expect first.is_visible("Egg no. 1") and first.count(css(".notice")) == 0
}

test "the notice goes at the next move even if that can't be saved" {
  tab = open_save(eggless_ninth)
  tab.set_storage_full(true)
  tab.click("Warm it")
  expect tab.count(css(".notice")) == 0 and tab.count(css(".egg .living")) == 7
  expect tab.is_visible("Egg no. 10") and tab.is_visible("Collected: 2")
}

// A save that's damaged while the page is open.

test "if the saved game is damaged while the page is open, the page goes on with the egg it has" {
  damaged: Text = each("\{", Save { tests: [:stain, :thin_slice] }.text())

  tab = open_tab("/")
  tab.click("Stain it")
  dyed = species_of(saved_journal(tab))
  tab.store(:local, "journal", damaged, is_heard: each(true, false))
  expect tab.count(css(".notice")) == 0
  tab.click("Warm it")
  expect saved_journal(tab) == Save { species: dyed, tests: [:stain, :warm] }.journal()
}

test "a page that's open on its first egg takes no notice of a damaged save" {
  tab = open_tab("/")
  tab.store(:local, "journal", eggless_ninth)
  expect tab.is_visible("Egg no. 1") and tab.count(css(".notice")) == 0
}

// Some copies damaged, and some sound.

// How a copy may fall short of the newest game.
type Fault = behind | cut_short | bad_egg

test "whichever copy has the newest game, no fault in the other two hides it" {
  set_time_limit(300s)
  newest = Save { egg_number: 9, weather: :frost, tests: [:warm, :deep_slice], unmarked: [:ossea] }
  var copies = List.filled_by(2, _ => match Fault.all[each(0..Fault.all.size)] {
    :behind => Save { ..newest, tests: [], unmarked: [] }.text()
    :cut_short => newest.cut_short()
    :bad_egg => newest.with_unreadable_egg()
  })

  copies.insert(each(0..3), newest.text())

  tab = open_copies(copies[0], copies[1], copies[2])
  expect tab.texts(css(".egg-number, .notice, #long_wait .excuse"))
    == ["Egg no. 9", "Spoiled by the deep slice"]
  expect tab.is_visible("Collected: 1") and backed_up(tab) == newest.journal()
}

test "a damaged or missing file is made again as the page opens, with no notice" {
  set_time_limit(120s)
  save = Save { egg_number: 8, weather: :frost, named: :ossea, marked: [(:lemurum, [:sun])] }
  damaged: Text? = each(none, some(""), some(save.with_unreadable_egg()))
  tab = if each(true, false) {
    open_copies(save.text(), damaged, save.text())
  } else {
    open_copies(save.text(), save.text(), damaged)
  }

  expect tab.texts(css(".egg-number, .notice")) == ["Egg no. 8"]
  for name in ["journal", "journal.hail"] {
    expect json.try_decode<Journal>(tab.stored_file(name)?.text() else "") == saved_journal(tab)
  }
}

test "a sound save is played on, though both files are damaged and on a later egg" {
  set_time_limit(120s)
  save = Save { egg_number: 5, tests: [:short_wait], marked: [(:avari, [:sun])] }
  damaged = Save { egg_number: 6, unmarked: [:avari, :lugens] }.with_unreadable_egg()
  tab = open_copies(save.text(), damaged, damaged)
  expect tab.texts(css(".egg-number, .notice, .tally strong")) == ["Egg no. 5", "14"]
  expect tab.is_visible("Collected: 1") and tab.stored_file("journal.unread")?.text() == damaged
}

test "a crash that brings a damaged save back doesn't deal yet another egg" {
  damaged: Text = each(eggless_ninth, "\{")
  tab = open_save(damaged)
  tab.click("Stain it")
  stained = saved_journal(tab)
  next = after_crash(tab, damaged)
  expect saved_journal(next) == stained and next.count(css(".notice")) == 0
}

test "a collection that's rescued from a damaged save joins the backup's, under the notice" {
  set_time_limit(120s)
  damaged = Save {
    egg_number: 8,
    weather: :frost,
    marked: [(:porcelli, [:frost]), (:lemurum, [:sun]), (:episcopi, [:frost])],
  }.with_unreadable_egg()

  sound = Save { egg_number: 5, weather: :hail, marked: [(:ossea, [:hail])] }.text()

  tab = open_copies(damaged, sound, sound)
  expect tab.texts(css(".egg-number, .notice")) == ["Egg no. 9", egg_lost_notice]
  tab.click("Warm it")
  expect tab.is_visible("Collected: 4") and earned_marks(tab) == ["sun", "frost", "frost", "hail"]
}

test "a rescued save gains the finds of both files, but no fair mark that stripping made" {
  set_time_limit(120s)
  tab = open_copies(
    Save { egg_number: 8, marked: [(:lemurum, [:wind])] }.with_unreadable_egg(),
    Save { egg_number: 5, unmarked: [:avari, :lugens] }.text(),
    Save { egg_number: 5, marked: [(:avari, [:sun])] }.text(),
  )
  expect tab.texts(css(".egg-number, .weather, .notice"))
    == ["Egg no. 9", "Weather: Fair", egg_lost_notice]
  expect tab.count(css(".egg .living")) == 8
  expect tab.is_visible("Collected: 3") and tab.is_visible("Weather marks: 3 of 192")

  tab.click("Warm it")
  expect [Species.lemurum, :avari, :lugens].map(species => saved_journal(tab).marks_of(species))
    == [[:wind], [:sun], [:fair]]
}

// No sound copy at all.

test "a damaged backup is rescued if it's all that's left, and its text is kept" {
  tab = open_tab("/")
  tab.store_file("journal", eggless_ninth)
  tab.reload()
  expect tab.is_visible("Egg no. 10") and tab.count(css(".notice")) == 1
  tab.click("Warm it")
  expect backed_up(tab).collection.size == 2
    and tab.stored_file("journal.unread")?.text() == eggless_ninth
}

test "if all three copies are damaged, the one with the latest egg is rescued" {
  set_time_limit(120s)
  earlier = Save { egg_number: 5, marked: [(:avari, [:sun])] }
  later = Save { egg_number: 7, marked: [(:avari, [:sun]), (:lemurum, [:frost, :wind])] }
  tab = open_copies(earlier.with_unreadable_egg(), later.cut_short(), later.with_unreadable_egg())
  expect tab.texts(css(".egg-number, .weather, .notice"))
    == ["Egg no. 8", "Weather: Fair", egg_lost_notice]
  expect tab.count(css(".egg .living")) == 8
  expect tab.is_visible("Collected: 2") and tab.is_visible("Weather marks: 3 of 192")
  expect earned_marks(tab) == ["sun", "frost", "wind"]
}

// This damages the text that the page itself wrote, where a Save would only imitate it.
fn with_warming_unreadable(written: Text?) -> Text {
  (written else panic("nothing is saved")).replace(`"warm"`, `"boil"`)
}

test "marks outlast an egg that's unreadable in every copy, and the next egg is fair" {
  set_time_limit(120s)
  tab = open_save(Save { egg_number: 9, weather: :frost, unmarked: [:ossea] }.text())
  for label in ["Warm it", "Slice thinly", "Slice deeply"] { tab.click(label) }
  unnamed = with_warming_unreadable(tab.stored(:local, "journal"))
  name_egg(tab, "Bone Chimes")
  named = with_warming_unreadable(tab.stored(:local, "journal"))
  for name in ["journal", "journal.hail"] { tab.store_file(name, named) }

  // A crash may have put back the save from before the name, as well.
  next = after_crash(tab, each(named, unnamed))
  expect next.texts(css(".egg-number, .weather")) == ["Egg no. 10", "Weather: Fair"]
  expect has_one_species_with(next, ["fair", "frost"])
  next.click("Stain it")
  next.reload()
  expect next.is_visible("Weather: Fair") and has_one_species_with(next, ["fair", "frost"])
}
