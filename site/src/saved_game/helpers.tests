import json
import test_tabs { BrowserTab, open_tab }
import ../helpers { earned_marks, open_save, saved_journal }
import ../rules/journal { Journal, Move }

// A crash puts back the text that the browser last wrote out, and keeps its files.
pub fn after_crash(tab: BrowserTab, written_out: Text?) -> BrowserTab {
  tab.close()
  open_save(written_out)
}

// Opens the page with these three copies of the game.
pub fn open_copies(save: Text?, backup: Text?, second: Text?) -> BrowserTab {
  tab = open_tab("/")
  tab.store_file("journal", backup?.bytes)
  tab.store_file("journal.hail", second?.bytes)
  after_crash(tab, save)
}

// Another tab makes these moves, so quickly that this one hasn't heard of them.
pub fn move_unheard(tab: BrowserTab, moves: [Move]) -> Journal {
  var journal = saved_journal(tab)
  for move in moves { journal.play(move, copy journal) }
  tab.store(:local, "journal", json.encode(journal), is_heard: false)
  journal
}

pub fn backed_up(tab: BrowserTab) -> Journal {
  json.decode<Journal>(tab.stored_file("journal")?.text() else panic("nothing is backed up"))
}

// Whether the page shows just one species as collected, with just these marks.
pub fn has_one_species_with(tab: BrowserTab, marks: List<Text>) -> Bool {
  tab.is_visible("Collected: 1")
    and tab.is_visible("Weather marks: {marks.size} of 192")
    and earned_marks(tab) == marks
}
