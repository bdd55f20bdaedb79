import json
import test_tabs { BrowserTab, css, open_blank_tab, open_tab }
import ./rules/helpers as rule_helpers { Save, round_after }
import ./rules/journal { Journal }
import ./rules/species { Species }
import ./rules/weather { Weather }

// Opens the page on an egg of a known species, and presses these buttons.
pub fn open_egg(species: Species, clicks: [Str] = [], weather: Weather = :fair) -> BrowserTab {
  tab = open_tab("/")
  replace_game(tab, Save { species, weather }.text())
  for label in clicks { tab.click(label) }
  tab
}

// Opens the page with this text already saved.
pub fn open_save(text: Str?) -> BrowserTab {
  tab = open_blank_tab()
  tab.store(:local, "journal", text)
  tab.visit("/")
  tab
}

// Saves another game, and removes the backups that would bring the last one back.
pub fn replace_game(tab: BrowserTab, text: Str, is_heard: Bool = true) {
  for name in ["journal", "journal.hail"] { tab.store_file(name, none) }
  tab.store(:local, "journal", text, is_heard: is_heard)
}

pub fn saved_journal(tab: BrowserTab) -> Journal {
  json.decode<Journal>(tab.stored(:local, "journal") else panic("nothing is saved"))
}

pub fn look_up(tab: BrowserTab, title: Str) { tab.click(css(".entry .title", text: title)) }

// The marks that the collection shows as earned, for all species together.
pub fn earned_marks(tab: BrowserTab) -> List<Text> {
  tab.click(css("header button:has(svg)"))
  earned = Weather.all.flat_map(
    weather => List.filled(
      tab.count(css(".collected [aria-label='{weather.label} mark earned']")),
      Text(weather.name),
    )
  )
  expect tab.count(css(".collection .earned")) == earned.size
  expect tab.count(css(".collection [aria-label$='mark missing']")) == 192 - earned.size
  tab.click("Close")
  earned
}

pub fn name_egg(tab: BrowserTab, title: Str) {
  look_up(tab, title)
  tab.click("Commit to this name")
  tab.click("Skip ahead")
}

pub fn species_of(journal: Journal) -> Species {
  specimen = journal.round.specimen
  Species.all.first_where(
    species => round_after(species, specimen.tests, weather: specimen.weather) == journal.round
  ) else panic("the egg is unnamed")
}
