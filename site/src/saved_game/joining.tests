// Sound copies of the game that have gone different ways.
import test_tabs { css }
import ../helpers { earned_marks, open_save, saved_journal }
import ../rules/helpers as rule_helpers { Save }
import ./helpers as saving_helpers { after_crash, open_copies }

with test_tabs

const identified_fifth = Save {
  egg_number: 5,
  weather: :hail,
  tests: [:short_wait, :thin_slice, :deep_slice],
  named: :ossea,
  marked: [(:ossea, [:hail])],
}

test "a save and a backup that have gone different ways keep both collections, and the later egg" {
  set_time_limit(120s)
  eighth = Save {
    egg_number: 8,
    species: :episcopi,
    weather: :frost,
    tests: [:warm, :long_wait, :deep_slice],
    named: :episcopi,
    marked: [(:porcelli, [:frost]), (:lemurum, [:sun]), (:episcopi, [:frost])],
  }

  var tab = open_copies(eighth.text(), identified_fifth.text(), identified_fifth.text())
  match each("nothing", "reload", "crash") {
    "reload" => tab.reload()
    "crash" => tab = after_crash(tab, eighth.text())
    else => {}
  }

  expect tab.texts(css(".egg-number, .weather, .notice, .outcome"))
    == ["Egg no. 8", "Weather: Frost", "Identified beyond doubt!"]
  expect tab.is_visible("Collected: 4") and tab.is_visible("Weather marks: 4 of 192")
  expect saved_journal(tab).marks_of(:ossea) == [:hail]
}

test "on one egg number, the backup's egg is kept with the save's collection" {
  set_time_limit(120s)
  named = Save { ..identified_fifth, weather: :fair, marked: [(:ossea, [:fair])] }.text()
  stained = Save { egg_number: 5, tests: [:short_wait, :stain] }.text()
  tab = open_copies(named, stained, each(some(stained), none))
  expect tab.texts(css(".egg-number, .result, .tally strong"))
    == ["Egg no. 5", "green", "dark", "7"]
  expect tab.is_visible("Collected: 1") and earned_marks(tab) == ["fair"]
}

// The copies share an egg. The backup's is stained, and the second copy's is sliced thinly.
fn shown_after_forking(untouched: Save) -> List<Text> {
  tab = open_copies(
    untouched.text(),
    Save { ..untouched, tests: [:stain] }.text(),
    Save { ..untouched, tests: [:thin_slice] }.text(),
  )
  tab.texts(css(".portions strong, .result, .tally strong"))
}

test "on one egg number, the second copy outranks the backup" {
  set_time_limit(120s)
  expect shown_after_forking(Save { egg_number: 5, marked: [(:avari, [:sun])] })
    == ["4 portions to spare", "ivory", "10"]
}

test "a backup that may have been stripped outranks the second copy, but only on a fair egg" {
  set_time_limit(120s)
  expect shown_after_forking(Save { egg_number: 5 }) == ["4 portions to spare", "green", "13"]
  expect shown_after_forking(Save { egg_number: 5, weather: :wind })
    == ["3 portions to spare", "ivory", "10"]
}

test "an open page joins its collection to a later game that another tab saves" {
  set_time_limit(120s)
  tab = open_save(Save { egg_number: 5, tests: [:short_wait], marked: [(:avari, [:sun])] }.text())
  later = Save { egg_number: 7, weather: :frost, tests: [:warm], marked: [(:lemurum, [:wind])] }
  tab.store(:local, "journal", later.text())

  expect tab.texts(css(".egg-number, .notice, .result, .tally strong"))
    == ["Egg no. 7", "carrion", "13"]
  expect tab.is_visible("Collected: 2") and earned_marks(tab) == ["sun", "wind"]
  expect saved_journal(tab).marks_of(:avari) == [:sun]
}
