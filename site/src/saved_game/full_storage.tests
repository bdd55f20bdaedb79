// A browser that can't save. test/crash.py has one that refuses the backup.
import test_tabs { css, open_tab }
import ../helpers { open_egg, saved_journal }

with test_tabs

test "the game goes on when the browser can't save" {
  tab = open_egg(:submersa)
  tab.set_storage_full(true)
  tab.click("Slice thinly")
  tab.click("Slice deeply")
  expect tab.is_visible("Name it Drowned Bride")
}

test "the first egg keeps its species and its damage even if nothing can be saved" {
  tab = open_tab("/")
  tab.set_storage_full(true)
  tab.click("Wait till dark")
  tab.click("Slice thinly")
  results = tab.texts(css(".result"))
  expect results.size == 2 and tab.stored(:local, "journal") is none

  tab.set_storage_full(false)
  tab.click("Stain it")
  round_saved = saved_journal(tab).round
  expect round_saved.specimen.tests == [:short_wait, :thin_slice, :stain]
  expect round_saved.notes()[..2].reversed().map(note => "{note.word()}") == results
}
