// A crash or a reload loses nothing that was backed up. test/crash.py kills a real browser.
import json
import random
import test_tabs { BrowserTab, css, open_tab }
import ../helpers { name_egg, open_egg, open_save, saved_journal, species_of }
import ../rules/helpers as rule_helpers { Save }
import ../rules/specimen { Test }
import ./helpers as saving_helpers { after_crash, backed_up, has_one_species_with, move_unheard }

with test_tabs

type Event = write_out | crash | older_save_returns | reload

// Runs the test if it can be run, and otherwise names the egg, or finds the next.
fn move_on(tab: BrowserTab, test: Test) {
  if tab.is_visible("Find another egg") { return tab.click("Find another egg") }
  if tab.attribute(test.label, "aria-disabled") != some("true") { return tab.click(test.label) }
  name_egg(tab, saved_journal(tab).round.candidates()[0].title)
}

test "neither a crash nor an older save changes the game, whenever they come" {
  set_time_limit(300s)
  var rng = random.new(each(0..4))

  var tab = open_egg(:submersa)
  var written_out = json.encode(saved_journal(tab))
  tab.click("Slice thinly")
  tab.click("Slice deeply")
  tab.click("Name it Drowned Bride")
  tab.click("Skip ahead")
  for _ in 0..10 {
    for _ in 0..rng.below(3) { move_on(tab, Test.all[rng.below(Test.all.size)]) }
    played = saved_journal(tab)
    match Event.all[rng.below(Event.all.size)] {
      :write_out => written_out = json.encode(played)
      :crash => tab = after_crash(tab, written_out)
      :older_save_returns => tab.store(:local, "journal", written_out)
      :reload => tab.reload()
    }

    expect saved_journal(tab) == played
    expect tab.texts(css(".egg-number")) == ["Egg no. {played.egg_number}"]
    expect tab.is_visible("Collected: {played.collection.size}")
    expect tab.is_visible("Weather: {played.round.specimen.weather.label}")
  }
}

test "play on an older save doesn't undo the backup's, even if there's more of it" {
  tab = open_egg(:ossea, clicks: ["Stain it"])
  next = after_crash(tab, Save { tests: [:thin_slice, :deep_slice] }.text())
  expect next.texts(css(".result")) == ["green"]
}

test "a move that the backup missed is kept, and is backed up on the next visit" {
  tab = open_egg(:ossea, clicks: ["Warm it"])
  sliced = move_unheard(tab, [:run(:thin_slice)])
  tab.reload()
  expect saved_journal(tab) == sliced and backed_up(tab) == sliced
}

test "once an egg has been shown, no reload, crash, older save or other tab changes its weather" {
  set_time_limit(120s)
  before = Save { egg_number: 7, named: :ossea }
  tab = open_save(before.text())
  tab.click("Find another egg")
  dealt = saved_journal(tab)
  shown = tab.texts(css(".excuse"))
  expect shown.size == 1

  tab.reload()
  expect tab.texts(css(".excuse")) == shown and open_tab("/").texts(css(".excuse")) == shown

  // Another tab deals the same species from the older save, in each weather that it might draw.
  for shift in 1..=4 {
    var other = before.journal()
    if not species_of(dealt).is_dealt_in(other.next_weather(shift)) { continue }
    other.find_egg([species_of(dealt)], shift)
    tab.store(:local, "journal", json.encode(other))
    expect saved_journal(tab) == dealt
  }

  expect after_crash(tab, before.text()).texts(css(".excuse")) == shown
}

test "a second mark for one species is counted, and outlasts a crash" {
  set_time_limit(120s)
  tab = open_save(Save { egg_number: 9, weather: :frost, unmarked: [:ossea] }.text())
  for label in ["Warm it", "Slice thinly", "Slice deeply"] { tab.click(label) }
  unnamed = tab.stored(:local, "journal")
  name_egg(tab, "Bone Chimes")
  expect has_one_species_with(tab, ["fair", "frost"])
  expect has_one_species_with(after_crash(tab, unnamed), ["fair", "frost"])
}

test "hail outlasts a reload, its mark outlasts a crash, and the next egg has other weather" {
  set_time_limit(120s)
  tab = open_save(Save { egg_number: 5, weather: :hail, unmarked: [:ossea] }.text())
  tab.click("Wait till dark")
  tab.reload()
  expect tab.texts(css(".weather, .tally strong")) == ["Weather: Hail", "14"]
  tab.click("Slice thinly")
  expect tab.texts(css(".tally strong")) == ["4"]
  tab.click("Slice deeply")
  expect tab.texts(css(".tally strong")) == ["1"]
  unnamed = tab.stored(:local, "journal")
  name_egg(tab, "Bone Chimes")
  expect has_one_species_with(tab, ["fair", "hail"])

  next = after_crash(tab, unnamed)
  expect has_one_species_with(next, ["fair", "hail"])
  next.click("Find another egg")
  expect next.is_visible("Egg no. 6") and not next.is_visible("Weather: Hail")
}
