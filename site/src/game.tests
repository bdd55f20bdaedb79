// What the page deals, and what it gives away. saved_game/ has the tests of saving.
import test_tabs { BrowserTab, css, open_tab, wait }
import ./helpers { open_egg, replace_game, saved_journal, species_of }
import ./rules/helpers as rule_helpers { Save, each_weather }
import ./rules/weather { Weather }

with test_tabs

// Between them, these run each test.
const routes: List<List<Test>> = [
  [],
  [:deep_slice],
  [:thin_slice, :stain],
  [:warm, :short_wait],
  [:long_wait],
]

// All the text and controls, and enough of the garden to tell one picture of an egg from another.
fn appearance(tab: BrowserTab) -> (Text, Text?, Int) {
  (tab.screen(), tab.attribute(css(".egg"), "class"), tab.count(css(".garden *")))
}

// round.stet proves this of the round that the page is given. Here it's tried on the page itself.
test "until they're named, eggs with the same notes give the same page" {
  set_time_limit(120s)
  tests = routes[each(0..routes.size)]
  lookalikes = Save { species: :lugens, tests }.journal().round.candidates()
  expect lookalikes.size > 1

  tab = open_egg(:lugens, clicks: tests.map(test => test.label) + ["Ask a mycologist"])
  wait(2s)
  expected = appearance(tab)
  for species in lookalikes {
    replace_game(tab, Save { species, tests }.text())
    expect appearance(tab) == expected
  }
}

test "eggs are dealt at random, and mostly from the species that aren't collected" {
  set_time_limit(120s)
  collected = Species.all.filter(species => Int(species) % 2 == 0)
  named = Save { named: :ossea, unmarked: collected }.text()

  tab = open_egg(:ossea)
  var dealt = List<Species>()
  for _ in 0..24 {
    replace_game(tab, named)
    tab.click("Find another egg")
    round_dealt = saved_journal(tab).round
    dealt += Species.all.filter(species => round_dealt == Journal(species).round)
  }

  // With no preference, about twelve would be new.
  expect dealt.size == 24 and dealt.count(species => not collected.has(species)) >= 19
  expect Set.of(dealt).size >= 10
}

test "any of the forty can be drawn, or 32 in hail, so every mark can be earned" {
  chosen = each_weather()
  drawn = Set.of(List.filled_by(2000, _ => random_species(chosen)))
  expect drawn.size == if chosen == :hail { 32 } else { 40 }
  expect drawn.all(species => species.is_dealt_in(chosen))
}

test "the page deals each of the four weathers that the last egg didn't have" {
  set_time_limit(120s)
  last = each(Weather.fair, Weather.wind, Weather.hail)
  tab = open_tab("/")
  var dealt = Set<Weather>()
  for _ in 0..40 {
    replace_game(tab, Save { egg_number: 2, weather: last, named: :ossea }.text())
    tab.click("Find another egg")
    dealt.add(saved_journal(tab).round.specimen.weather)
    if dealt.size == 4 { break }
  }

  expect dealt.size == 4 and not dealt.has(last)
}

test "the four shifts of weather are drawn evenly" {
  shifts = List.filled_by(4000, _ => random_shift())
  for shift in 1..=4 { expect 900 < shifts.count(drawn => drawn == shift) < 1100 }
}

test "hail never brings a twin, even if only the twins are left to collect" {
  set_time_limit(120s)
  named = Save { egg_number: 2, named: :ossea, unmarked: dealt_in(:hail) }.text()
  tab = open_tab("/")
  var hailed = 0
  while hailed < 3 {
    replace_game(tab, named)
    tab.click("Find another egg")
    dealt = saved_journal(tab)
    expect dealt.egg_number == 3
    if dealt.round.specimen.weather == :hail {
      expect dealt.collection.has(species_of(dealt))
      hailed += 1
    }
  }
}
