import test_tabs { css }
import ../helpers { open_egg }
import ../rules/species { Species }

with test_tabs

// key.stet proves this of all forty species. These few show that the page passes the advice on.
test "whoever follows the advice is left with the right name" {
  set_time_limit(120s)
  species = each(Species.avari, Species.cometes, Species.viduae)
  tab = open_egg(species)
  while tab.is_visible("Ask a mycologist") {
    expect tab.count(css(".notable")) == 0
    tab.click("Ask a mycologist")
    hint = tab.texts(css(".notable"))[0]
    (advised, prospect) = hint.cut('.')
    expect prospect == " Whatever you find, you can still get to one name.”"
    tab.click(advised.replace("“", ""))
  }

  expect tab.is_visible("Name it {species.title}")
}

test "the mycologist admits it when certainty may be out of reach" {
  tab = open_egg(:avari, clicks: ["Slice deeply", "Ask a mycologist"])
  expect tab.has_text(css(".notable"), "But you may have to guess in the end.")
}
