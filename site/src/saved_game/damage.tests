// Copies of the game that can't be read. test/damage.py damages the backup's own files on disk.
import test_tabs { css }
import ../helpers { earned_marks, saved_journal }
import ../rules/helpers as rule_helpers { Save }
import ../rules/species { Species }
import ./helpers as saving_helpers { egg_lost_notice, open_copies }

with test_tabs

test "a sound save is played on, though both files are damaged and on a later egg" {
  set_time_limit(120s)
  save = Save { egg_number: 5, tests: [:short_wait], marked: [(:avari, [:sun])] }
  damaged = Save { egg_number: 6, unmarked: [:avari, :lugens] }.with_unreadable_egg()
  tab = open_copies(save.text(), damaged, damaged)
  expect tab.texts(css(".egg-number, .notice, .tally strong")) == ["Egg no. 5", "14"]
  expect tab.is_visible("Collected: 1") and tab.stored_file("journal.unread")?.text() == damaged
}

test "a rescued save gains the finds of both files, but no fair mark that stripping made" {
  set_time_limit(120s)
  tab = open_copies(
    Save { egg_number: 8, marked: [(:lemurum, [:wind])] }.with_unreadable_egg(),
    Save { egg_number: 5, unmarked: [:avari, :lugens] }.text(),
    Save { egg_number: 5, marked: [(:avari, [:sun])] }.text(),
  )
  expect tab.texts(css(".egg-number, .weather, .notice"))
    == ["Egg no. 9", "Weather: Fair", egg_lost_notice]
  expect tab.count(css(".egg .living")) == 8
  expect tab.is_visible("Collected: 3") and tab.is_visible("Weather marks: 3 of 192")

  tab.click("Warm it")
  expect [Species.lemurum, :avari, :lugens].map(species => saved_journal(tab).marks_of(species))
    == [[:wind], [:sun], [:fair]]
}

test "if all three copies are damaged, the one with the latest egg is rescued" {
  set_time_limit(120s)
  earlier = Save { egg_number: 5, marked: [(:avari, [:sun])] }
  later = Save { egg_number: 7, marked: [(:avari, [:sun]), (:lemurum, [:frost, :wind])] }
  tab = open_copies(earlier.with_unreadable_egg(), later.cut_short(), later.with_unreadable_egg())
  expect tab.texts(css(".egg-number, .weather, .notice"))
    == ["Egg no. 8", "Weather: Fair", egg_lost_notice]
  expect tab.count(css(".egg .living")) == 8
  expect tab.is_visible("Collected: 2") and tab.is_visible("Weather marks: 3 of 192")
  expect earned_marks(tab) == ["sun", "frost", "wind"]
}
