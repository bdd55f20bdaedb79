// Games from older versions of the page, and tabs that still have one open. What an older page
// wrote is given as its exact text, and never as a Save, which follows today's page.
import json
import test_tabs { BrowserTab, css, open_tab }
import ../helpers { earned_marks, name_egg, open_save, saved_journal }
import ../rules/helpers as rule_helpers { Save }
import ../rules/journal { Journal }
import ./helpers as saving_helpers {
  after_crash, backed_up, has_one_species_with, move_unheard, open_copies,
}

with test_tabs

const tenth_in_wind = Save {
  egg_number: 10,
  species: :avari,
  weather: :wind,
  marked: [(:ossea, [:fair, :frost])],
}

const fifth_in_hail = Save { egg_number: 5, weather: :hail, unmarked: [:ossea] }

// The page from before there was weather strips the weather and marks from any game that it reads.
const stripped_tenth =
  `{"egg_number":10,"collection":["ossea"],"round":{"species":"avari","specimen":{"tests":[]}}}`

// The page from before there was hail wrote these.
const older_fifth_in_sun = `{"egg_number":5,"collection":["ossea"],"round":{"species":"ossea","specimen":{"tests":[],"weather":"sun"}}}`
const older_ninth_in_frost = `{"egg_number":9,"collection":["ossea"],"round":{"species":"ossea","specimen":{"tests":[],"weather":"frost"}}}`

// Before there were backups.

test "a game that was saved before there were backups carries on, and outlasts a crash" {
  older: Text = `{"round":{"species":"submersa","specimen":{"tests":["thin_slice"]}},"egg_number":7,"collection":["ossea"]}`
  tab = open_save(older)
  expect tab.is_visible("Egg no. 7") and tab.is_visible("Collected: 1")
  expect tab.texts(css(".result")) == ["ivory"]
  tab.click("Slice deeply")
  tab.click("Name it Drowned Bride")

  // The browser may never have written out the older save either.
  next = after_crash(tab, each(some(older), none))
  expect next.is_visible("Egg no. 7") and next.is_visible("Collected: 2")
  expect next.texts(css(".outcome")) == ["Identified beyond doubt!"]
}

// Before there was weather.

test "a game from before there was weather carries on with a fair egg and fair marks" {
  set_time_limit(120s)
  older = `{"egg_number":7,"collection":["ossea"],"round":{"species":"submersa","specimen":{"tests":["thin_slice"]}}}`
  is_only_backed_up = each(false, true)
  tab = open_save(if is_only_backed_up { none } else { some(older) })
  if is_only_backed_up {
    tab.store_file("journal", older)
    tab.reload()
  }

  expect tab.texts(css(".egg-number, .weather, .portions strong"))
    == ["Egg no. 7", "Weather: Fair", "4 portions to spare"]
  expect tab.is_visible("Weather marks: 1 of 192")
  tab.click("Slice deeply")
  name_egg(tab, "Drowned Bride")
  expect tab.is_visible("Weather marks: 2 of 192") and earned_marks(tab) == ["fair", "fair"]

  tab.click("Find another egg")
  eighth = tab.texts(css(".egg-number, .weather"))
  expect eighth[0] == "Egg no. 8"
    and eighth[1] is "Weather: Sun" | "Weather: Frost" | "Weather: Wind" | "Weather: Hail"
  tab.reload()
  expect tab.texts(css(".egg-number, .weather")) == eighth
  expect open_tab("/").texts(css(".egg-number, .weather")) == eighth
}

test "a tab of the older page changes no weather and loses no mark, whether it's idle or pressed" {
  set_time_limit(120s)
  tab = open_save(tenth_in_wind.text())
  played = saved_journal(tab)

  // Even an idle one backs up each move that it hears of.
  tab.store_file("journal", stripped_tenth)
  if each(false, true) {
    warmed = `{"egg_number":10,"collection":["ossea"],"round":{"species":"avari","specimen":{"tests":["warm"]}}}`
    tab.store_file("journal", warmed)
    tab.store(:local, "journal", warmed, is_heard: each(true, false))
  }

  next = after_crash(tab, each(tab.stored(:local, "journal"), some(older_ninth_in_frost)))
  expect saved_journal(next) == played and backed_up(next) == played
  expect next.is_visible("Weather: Wind") and has_one_species_with(next, ["fair", "frost"])
}

test "the older page's backup doesn't make an egg fair, even before there's a second copy" {
  tab = open_save(Save { egg_number: 9, named: :ossea }.text())
  dealt = move_unheard(tab, [:find_egg([:avari], 1)])
  tab.store_file("journal.hail", none)
  stripped = `{"egg_number":10,"collection":[],"round":{"species":"avari","specimen":{"tests":[]}}}`
  tab.store_file("journal", stripped)
  tab.reload()
  expect saved_journal(tab) == dealt and tab.is_visible("Weather: Sun")
}

test "later eggs that were played in the older page are kept, and so are the earlier marks" {
  set_time_limit(120s)
  tab = open_save(tenth_in_wind.text())
  later = `{"egg_number":12,"collection":["ossea","lugens"],"round":{"species":"avari","specimen":{"tests":["warm"]}}}`
  tab.store_file("journal", later)
  next = after_crash(tab, later)
  expect next.texts(css(".egg-number, .weather, .result"))
    == ["Egg no. 12", "Weather: Fair", "carrion"]
  expect next.is_visible("Collected: 2") and earned_marks(next) == ["fair", "fair", "frost"]
}

// Before there was hail.

// That page can't read a game that has any hail, and backs up its own instead.
fn back_up_without_hail(tab: BrowserTab, text: Str) {
  for name in ["journal.weather", "journal"] { tab.store_file(name, text) }
}

test "a game from before there was hail carries on, with its egg, its weather and its marks" {
  set_time_limit(120s)
  older = `{"egg_number":9,"collection":["ossea"],"marks":[["ossea",["fair","frost"]]],"round":{"species":"ossea","specimen":{"tests":["short_wait"],"weather":"wind"}}}`
  is_only_backed_up = each(false, true)
  tab = open_save(if is_only_backed_up { none } else { some(older) })
  if is_only_backed_up {
    back_up_without_hail(tab, older)
    tab.reload()
  }

  expect tab.texts(css(".egg-number, .weather, .portions strong, .tally strong"))
    == ["Egg no. 9", "Weather: Wind", "4 portions to spare", "14"]
  expect has_one_species_with(tab, ["fair", "frost"])
  tab.click("Collected: 1")
  expect tab.count(css(".collected [aria-label='Hail mark missing']")) == 1
}

test "a tab from before hail takes back no hail egg or mark, whether it's idle or pressed" {
  set_time_limit(300s)
  tab = open_save(fifth_in_hail.text())
  for label in ["Wait till dark", "Slice thinly", "Slice deeply"] { tab.click(label) }
  is_named = each(false, true)
  if is_named { name_egg(tab, "Bone Chimes") }
  played = saved_journal(tab)

  // It's still on the fourth egg, or has dealt a fifth of its own.
  is_pressed = each(false, true)
  fourth = `{"egg_number":4,"collection":[],"round":{"species":"ossea","named":"ossea","specimen":{"tests":[],"weather":"wind"}}}`
  older: Text = if is_pressed { older_fifth_in_sun } else { fourth }
  back_up_without_hail(tab, older)
  if is_pressed {
    tab.store(:local, "journal", older)
    expect saved_journal(tab) == played
    back_up_without_hail(tab, older)
  }

  next = after_crash(tab, older)
  expect saved_journal(next) == played and backed_up(next) == played
  if is_named { expect has_one_species_with(next, ["fair", "hail"]) }
}

test "a move on a hail egg counts, though a tab from before hail has backed up another egg" {
  tab = open_save(fifth_in_hail.text())
  back_up_without_hail(tab, older_fifth_in_sun)
  tab.click("Warm it")
  expect tab.texts(css(".weather, .result")) == ["Weather: Hail", "carrion"]
}

test "later play in a tab from before hail is kept" {
  tab = open_save(older_ninth_in_frost)
  later = `{"egg_number":12,"collection":["ossea"],"round":{"species":"ossea","specimen":{"tests":[],"weather":"sun"}}}`
  back_up_without_hail(tab, later)
  expect saved_journal(after_crash(tab, older_ninth_in_frost)) == json.decode<Journal>(later)
}

test "the second copy from before hail still mends a backup that was stripped of its weather" {
  tab = open_tab("/")
  tab.store_file("journal.weather", older_ninth_in_frost)
  stripped =
    `{"egg_number":9,"collection":["ossea"],"round":{"species":"ossea","specimen":{"tests":[]}}}`
  tab.store_file("journal", stripped)
  tab.reload()
  expect tab.texts(css(".egg-number, .weather")) == ["Egg no. 9", "Weather: Frost"]
}

// Clearing a game that an older page has had a hand in.

test "clearing the game clears every copy of its backup" {
  tab = open_save(tenth_in_wind.text())
  tab.store_file("journal.weather", older_ninth_in_frost)
  expect tab.stored_file("journal.hail") is not none
  tab.store(:local, "journal", none)
  for name in ["journal", "journal.hail", "journal.weather"] {
    expect tab.stored_file(name) is none
  }
}

test "a game that an older page has cleared doesn't come back from the second copy" {
  set_time_limit(120s)
  tab = open_copies(none, none, Save { egg_number: 8, marked: [(:lemurum, [:sun])] }.text())
  tab.click("Warm it")
  tab.reload()
  expect tab.texts(css(".egg-number, .notice")) == ["Egg no. 1"] and tab.is_visible("Collected: 0")
}
