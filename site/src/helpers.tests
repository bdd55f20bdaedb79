import json
import test_tabs { BrowserTab, css, open_blank_tab, open_tab }
import ./rules/journal { Journal }
import ./rules/species { Species }

// Opens the page on an egg of a known species, and presses these buttons.
pub fn open_egg(species: Species, clicks: [Str] = []) -> BrowserTab {
  tab = open_tab("/")
  replace_game(tab, json.encode(Journal(species)))
  for label in clicks { tab.click(label) }
  tab
}

// Opens the page with this text already saved.
pub fn open_save(text: Str?) -> BrowserTab {
  tab = open_blank_tab()
  tab.store(:local, "journal", text)
  tab.visit("/")
  tab
}

// Saves another game, and removes the backup that would bring the last one back.
pub fn replace_game(tab: BrowserTab, text: Str, is_heard: Bool = true) {
  tab.store_file("journal", none)
  tab.store(:local, "journal", text, is_heard: is_heard)
}

pub fn look_up(tab: BrowserTab, title: Str) { tab.click(css(".entry .title", text: title)) }

pub fn name_egg(tab: BrowserTab, title: Str) {
  look_up(tab, title)
  tab.click("Commit to this name")
  tab.click("Skip ahead")
}
