// Clearing the save while the page is open.
import test_tabs { css, open_tab }
import ../helpers { saved_journal, species_of }
import ../rules/species { Species }

with test_tabs

test "clearing the browser's data doesn't bring the first egg back with its color readable" {
  tab = open_tab("/")
  tab.click("Stain it")
  dyed = species_of(saved_journal(tab))
  tab.store(:local, "journal", none)
  tab.click("Slice thinly")
  expect species_of(saved_journal(tab)) != dyed
}

test "each time that the saved game is cleared, the egg that takes its place is dealt afresh" {
  set_time_limit(120s)
  is_heard = each(true, false)

  tab = open_tab("/")
  var dealt = Set<Species>()
  for _ in 0..5 {
    tab.click("Stain it")
    dealt.add(species_of(saved_journal(tab)))
    tab.store(:local, "journal", none, is_heard: is_heard)

    // A tab that's behind only catches up on its first press.
    if not is_heard { tab.click("Warm it") }
    expect tab.count(css(".egg .living")) == 8
  }

  // A fair deal may repeat a species now and then.
  expect dealt.size >= 4
}
