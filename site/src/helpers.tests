import json
import test_tabs { BrowserTab, css, open_tab }
import ./rules/journal { Journal }
import ./rules/species { Species }

// Opens the page on an egg of a known species, and presses these buttons.
pub fn open_egg(species: Species, clicks: [Str] = []) -> BrowserTab {
  tab = open_tab("/")
  tab.store(:local, "journal", json.encode(Journal(species)))
  for label in clicks { tab.click(label) }
  tab
}

pub fn look_up(tab: BrowserTab, title: Str) { tab.click(css(".entry .title", text: title)) }

pub fn name_egg(tab: BrowserTab, title: Str) {
  look_up(tab, title)
  tab.click("Commit to this name")
  tab.click("Skip ahead")
}
