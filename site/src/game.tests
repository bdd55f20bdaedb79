import json
import test_tabs { BrowserTab, css, open_tab, wait }
import ./helpers {
  earned_marks, name_egg, open_egg, open_save, replace_game, saved_journal, species_of,
}
import ./rules/helpers as rule_helpers { Save, each_weather }
import ./rules/weather { Weather }
import ./saved_game/helpers as saving_helpers {
  after_crash, backed_up, has_one_species_with, move_unheard, open_copies,
}

with test_tabs

// Between them, these run each test.
const routes: List<List<Test>> = [
  [],
  [:deep_slice],
  [:thin_slice, :stain],
  [:warm, :short_wait],
  [:long_wait],
]

fn journal_after(species: Species, tests: [Test]) -> Journal {
  var journal = Journal(species)
  for test in tests { journal.run(test) }
  journal
}

// All the text and controls, and enough of the garden to tell one picture of an egg from another.
fn appearance(tab: BrowserTab) -> (Text, Text?, Int) {
  (tab.screen(), tab.attribute(css(".egg"), "class"), tab.count(css(".garden *")))
}

// round.stet proves this of the round that the page is given. Here it's tried on the page itself.
test "until they're named, eggs with the same notes give the same page" {
  set_time_limit(120s)
  tests = routes[each(0..routes.size)]
  original = journal_after(:lugens, tests)
  lookalikes = original.round.candidates()
  expect lookalikes.size > 1

  tab = open_egg(:lugens, clicks: tests.map(test => test.label) + ["Ask a mycologist"])
  wait(2s)
  expected = appearance(tab)
  for species in lookalikes {
    replace_game(tab, json.encode(journal_after(species, tests)))
    expect appearance(tab) == expected
  }
}

test "eggs are dealt at random, and mostly from the species that aren't collected" {
  set_time_limit(120s)
  collected = Species.all.filter(species => Int(species) % 2 == 0)
  egg = `{"species":"ossea","specimen":{"tests":[]},"named":"ossea"}`
  named = `{"egg_number":1,"collection":` + json.encode(collected) + `,"round":` + egg + "}"

  tab = open_egg(:ossea)
  var dealt = List<Species>()
  for _ in 0..24 {
    replace_game(tab, named)
    tab.click("Find another egg")
    round_dealt = saved_journal(tab).round
    dealt += Species.all.filter(species => round_dealt == Journal(species).round)
  }

  // With no preference, about twelve would be new.
  expect dealt.size == 24 and dealt.count(species => not collected.has(species)) >= 19
  expect Set.of(dealt).size >= 10
}

test "any of the forty can be drawn, or 32 in hail, so every mark can be earned" {
  chosen = each_weather()
  drawn = Set.of(List.filled_by(2000, _ => random_species(chosen)))
  expect drawn.size == if chosen == :hail { 32 } else { 40 }
  expect drawn.all(species => species.is_dealt_in(chosen))
}

fn named_game(number: Int, last: Weather) -> Text {
  egg = `{"species":"ossea","named":"ossea","specimen":{"tests":[],"weather":"` + last.name + `"}}`
  `{"egg_number":` + "{number}" + `,"collection":[],"round":` + egg + "}"
}

test "the page deals each of the four weathers that the last egg didn't have" {
  set_time_limit(120s)
  last = each(Weather.fair, Weather.wind, Weather.hail)
  tab = open_tab("/")
  var dealt = Set<Weather>()
  for _ in 0..40 {
    replace_game(tab, named_game(2, last))
    tab.click("Find another egg")
    dealt.add(saved_journal(tab).round.specimen.weather)
    if dealt.size == 4 { break }
  }

  expect dealt.size == 4 and not dealt.has(last)
}

test "the four shifts of weather are drawn evenly" {
  shifts = List.filled_by(4000, _ => random_shift())
  for shift in 1..=4 { expect 900 < shifts.count(drawn => drawn == shift) < 1100 }
}

test "hail never brings a twin, even if only the twins are left to collect" {
  set_time_limit(120s)
  named =
    named_game(2, :fair).replace(`"collection":[]`, `"collection":` + json.encode(dealt_in(:hail)))
  tab = open_tab("/")
  var hailed = 0
  while hailed < 3 {
    replace_game(tab, named)
    tab.click("Find another egg")
    dealt = saved_journal(tab)
    expect dealt.egg_number == 3
    if dealt.round.specimen.weather == :hail {
      expect dealt.collection.has(species_of(dealt))
      hailed += 1
    }
  }
}

test "a game that was saved before there were backups carries on, and outlasts a crash" {
  egg = `{"species":"submersa","specimen":{"tests":["thin_slice"]}}`
  older: Text = `{"round":` + egg + `,"egg_number":7,"collection":["ossea"]}`
  tab = open_save(older)
  expect tab.is_visible("Egg no. 7") and tab.is_visible("Collected: 1")
  expect tab.texts(css(".result")) == ["ivory"]
  tab.click("Slice deeply")
  tab.click("Name it Drowned Bride")

  // The browser may never have written out the older save either.
  next = after_crash(tab, each(some(older), none))
  expect next.is_visible("Egg no. 7") and next.is_visible("Collected: 2")
  expect next.texts(css(".outcome")) == ["Identified beyond doubt!"]
}

test "a game from before there was weather carries on with a fair egg and fair marks" {
  set_time_limit(120s)
  older = `{"egg_number":7,"collection":["ossea"],"round":{"species":"submersa","specimen":{"tests":["thin_slice"]}}}`
  is_only_backed_up = each(false, true)
  tab = open_save(if is_only_backed_up { none } else { some(older) })
  if is_only_backed_up {
    tab.store_file("journal", older)
    tab.reload()
  }

  expect tab.texts(css(".egg-number, .weather, .portions strong"))
    == ["Egg no. 7", "Weather: Fair", "4 portions to spare"]
  expect tab.is_visible("Weather marks: 1 of 192")
  tab.click("Slice deeply")
  name_egg(tab, "Drowned Bride")
  expect tab.is_visible("Weather marks: 2 of 192") and earned_marks(tab) == ["fair", "fair"]

  tab.click("Find another egg")
  eighth = tab.texts(css(".egg-number, .weather"))
  expect eighth[0] == "Egg no. 8"
    and eighth[1] is "Weather: Sun" | "Weather: Frost" | "Weather: Wind" | "Weather: Hail"
  tab.reload()
  expect tab.texts(css(".egg-number, .weather")) == eighth
  expect open_tab("/").texts(css(".egg-number, .weather")) == eighth
}

const frosted_ninth = `{"egg_number":9,"collection":["ossea"],"round":{"species":"ossea","specimen":{"tests":[],"weather":"frost"}}}`

// Returns the tab, and the save from just before the name.
fn earn_frost_mark() -> (BrowserTab, Text?) {
  tab = open_save(frosted_ninth)
  for label in ["Warm it", "Slice thinly", "Slice deeply"] { tab.click(label) }
  unnamed = tab.stored(:local, "journal")
  name_egg(tab, "Bone Chimes")
  (tab, unnamed)
}

// What the page from before there was weather writes, for a game that it has read.
fn stripped(tests: Str, number: Int = 10, collection: Str = `["ossea"]`) -> Text {
  egg = `{"species":"avari","specimen":{"tests":` + tests + "}}"
  `{"egg_number":` + "{number}" + `,"collection":` + collection + `,"round":` + egg + "}"
}

// Egg no. 10 is Miser's Purse in wind, and Bone Chimes has its fair and frost marks.
fn open_tenth_egg() -> BrowserTab {
  (tab, _) = earn_frost_mark()
  _ = move_unheard(tab, [:find_egg([:avari], 1)])
  tab.reload()
  tab
}

test "a tab of the older page changes no weather and loses no mark, whether it's idle or pressed" {
  set_time_limit(120s)
  tab = open_tenth_egg()
  played = saved_journal(tab)

  // Even an idle one backs up each move that it hears of.
  tab.store_file("journal", stripped("[]"))
  if each(false, true) {
    tab.store_file("journal", stripped(`["warm"]`))
    tab.store(:local, "journal", stripped(`["warm"]`), is_heard: each(true, false))
  }

  next = after_crash(tab, each(tab.stored(:local, "journal"), some(frosted_ninth)))
  expect saved_journal(next) == played and backed_up(next) == played
  expect next.is_visible("Weather: Wind") and has_one_species_with(next, ["fair", "frost"])
}

test "the older page's backup doesn't make an egg fair, even before there's a second copy" {
  tab = open_save(named_game(9, :fair))
  dealt = move_unheard(tab, [:find_egg([:avari], 1)])
  tab.store_file("journal.hail", none)
  tab.store_file("journal", stripped("[]", collection: "[]"))
  tab.reload()
  expect saved_journal(tab) == dealt and tab.is_visible("Weather: Sun")
}

test "later eggs that were played in the older page are kept, and so are the earlier marks" {
  set_time_limit(120s)
  tab = open_tenth_egg()
  later = stripped(`["warm"]`, number: 12, collection: `["ossea","lugens"]`)
  tab.store_file("journal", later)
  next = after_crash(tab, later)
  expect next.texts(css(".egg-number, .weather, .result"))
    == ["Egg no. 12", "Weather: Fair", "carrion"]
  expect next.is_visible("Collected: 2") and earned_marks(next) == ["fair", "fair", "frost"]
}

test "clearing the game clears every copy of its backup" {
  tab = open_tenth_egg()
  tab.store_file("journal.weather", frosted_ninth)
  expect tab.stored_file("journal.hail") is not none
  tab.store(:local, "journal", none)
  for name in ["journal", "journal.hail", "journal.weather"] {
    expect tab.stored_file(name) is none
  }
}

test "a game from before there was hail carries on, with its egg, its weather and its marks" {
  set_time_limit(120s)
  older = `{"egg_number":9,"collection":["ossea"],"marks":[["ossea",["fair","frost"]]],"round":{"species":"ossea","specimen":{"tests":["short_wait"],"weather":"wind"}}}`
  is_only_backed_up = each(false, true)
  tab = open_save(if is_only_backed_up { none } else { some(older) })
  if is_only_backed_up {
    back_up_without_hail(tab, older)
    tab.reload()
  }

  expect tab.texts(css(".egg-number, .weather, .portions strong, .tally strong"))
    == ["Egg no. 9", "Weather: Wind", "4 portions to spare", "14"]
  expect has_one_species_with(tab, ["fair", "frost"])
  tab.click("Collected: 1")
  expect tab.count(css(".collected [aria-label='Hail mark missing']")) == 1
}

const hailed_fifth = `{"egg_number":5,"collection":["ossea"],"round":{"species":"ossea","specimen":{"tests":[],"weather":"hail"}}}`

// The page from before there was hail can't read a game that has any, and backs up its own instead.
fn back_up_without_hail(tab: BrowserTab, text: Str) {
  for name in ["journal.weather", "journal"] { tab.store_file(name, text) }
}

test "a tab from before hail takes back no hail egg or mark, whether it's idle or pressed" {
  set_time_limit(300s)
  tab = open_save(hailed_fifth)
  for label in ["Wait till dark", "Slice thinly", "Slice deeply"] { tab.click(label) }
  is_named = each(false, true)
  if is_named { name_egg(tab, "Bone Chimes") }
  played = saved_journal(tab)

  // It's still on the fourth egg, or has dealt a fifth of its own.
  is_pressed = each(false, true)
  older: Text = if is_pressed { hailed_fifth.replace("hail", "sun") } else { named_game(4, :wind) }
  back_up_without_hail(tab, older)
  if is_pressed {
    tab.store(:local, "journal", older)
    expect saved_journal(tab) == played
    back_up_without_hail(tab, older)
  }

  next = after_crash(tab, older)
  expect saved_journal(next) == played and backed_up(next) == played
  if is_named { expect has_one_species_with(next, ["fair", "hail"]) }
}

test "a move on a hail egg counts, though a tab from before hail has backed up another egg" {
  tab = open_save(hailed_fifth)
  back_up_without_hail(tab, hailed_fifth.replace("hail", "sun"))
  tab.click("Warm it")
  expect tab.texts(css(".weather, .result")) == ["Weather: Hail", "carrion"]
}

test "later play in a tab from before hail is kept" {
  tab = open_save(frosted_ninth)
  later = frosted_ninth.replace("9", "12").replace("frost", "sun")
  back_up_without_hail(tab, later)
  expect saved_journal(after_crash(tab, frosted_ninth)) == json.decode<Journal>(later)
}

test "the second copy from before hail still mends a backup that was stripped of its weather" {
  tab = open_tab("/")
  tab.store_file("journal.weather", frosted_ninth)
  tab.store_file("journal", frosted_ninth.replace(`,"weather":"frost"`, ""))
  tab.reload()
  expect tab.texts(css(".egg-number, .weather")) == ["Egg no. 9", "Weather: Frost"]
}

test "a game that an older page has cleared doesn't come back from the second copy" {
  set_time_limit(120s)
  tab = open_copies(none, none, Save { egg_number: 8, marked: [(:lemurum, [:sun])] }.text())
  tab.click("Warm it")
  tab.reload()
  expect tab.texts(css(".egg-number, .notice")) == ["Egg no. 1"] and tab.is_visible("Collected: 0")
}
