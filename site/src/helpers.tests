import json
import test_tabs { BrowserTab, open_tab }
import ./rules/journal { Journal }
import ./rules/species { Species }

// Opens the page on an egg of a known species, and presses these buttons.
pub fn open_egg(species: Species, clicks: [Str] = []) -> BrowserTab {
  tab = open_tab("/")
  tab.store(:local, "journal", json.encode(Journal(species)))
  for label in clicks { tab.click(label) }
  tab
}
