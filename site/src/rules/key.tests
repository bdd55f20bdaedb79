import ./species { dealt_in }
import ./traits { Arms, Color, Glow, Scent, Stain }
import ./helpers { all_specimens, each_weather, round_after, specimen_after }

test "the key picks the only test that separates two lookalikes" {
  advice = advise(Specimen(), [:avari, :ferruginea])
  expect advice == Advice { test: :long_wait, outlook: Outlook { in_doubt: 0, portions_used: 4 } }
}

test "the key prefers the cheaper of two tests that would do" {
  // These differ in color and in arms, and in nothing else.
  expect advise(Specimen(), [:leonina, :diaboli])?.test == some(:thin_slice)
}

test "the key has nothing to offer when the telling trait is spoiled, or one species is left" {
  expect advise(specimen_after([:deep_slice]), [:avari, :ferruginea]) is none
  expect advise(Specimen(), [:avari]) is none
}

test "a deep slice is the only first test that gives up certainty, for a fair egg" {
  risky = Test.all.filter(test => outlook_after(test, Specimen(), Species.all)?.in_doubt != 0)
  expect risky == [:deep_slice]
}

test "each other weather has safe openings of its own" {
  expect safe_openings(:sun) == [:stain]
  expect safe_openings(:frost) == [:warm, :long_wait]
  expect safe_openings(:wind) == [:thin_slice, :short_wait]
  expect safe_openings(:hail) == [:short_wait]
}

fn safe_openings(weather: Weather) -> List<Test> {
  whole = Specimen(weather: weather)
  whole.possible_tests().filter(test => outlook_after(test, whole, Species.all)?.in_doubt == 0)
}

test "no fixed list of tests identifies more than 28 species, or 36 in wind" {
  weather = each_weather()
  expect most_identified(weather) == if weather == :wind { 36 } else { 28 }
}

fn most_identified(weather: Weather) -> Int? {
  all_specimens(weather)
    .filter(specimen => specimen.possible_tests().is_empty())
    .map(
      specimen => Species.all.count(
        species => round_after(species, specimen.tests, weather: weather).candidates().size == 1
      )
    )
    .max()
}

test "in any weather, following the key leaves just the right name" {
  weather = each_weather()
  for species in dealt_in(weather) {
    round = follow(species, weather)
    expect round.candidates() == [species] and round.specimen.weather == weather
  }
}

test "in every position that can be reached, the key's advice is as good as any" {
  set_time_limit(120s)
  check_positions_from([], Species.all, each_weather())
}

// `among` is what's left after these tests, for one set of results.
fn check_positions_from(tests: List<Test>, among: [Species], weather: Weather) {
  specimen = specimen_after(tests, weather: weather)
  best = best_play(specimen, among)
  is_dead_end = specimen.possible_tests().all(test => results_of(test, among).size == 1)
  advice = advice_for(round_after(among[0], tests, weather: weather))
  expect (advice is none) == is_dead_end
  if advice is some(given) {
    achieved = best_play_by(given.test, specimen, among)
    expect given.outlook.in_doubt == best.in_doubt and achieved.in_doubt == best.in_doubt
    if best.in_doubt == 0 { expect given.outlook == best and achieved == best }
  }

  for test in specimen.possible_tests() {
    for left in results_of(test, among) { check_positions_from(tests + [test], left, weather) }
  }
}

test "after any guess, the last chance is the last point from which the best play is certain" {
  set_time_limit(120s)
  check_chances_from([], Species.all, each_weather(), none)
}

// `earlier` is the last chance before the latest of these tests.
fn check_chances_from(tests: List<Test>, among: [Species], weather: Weather, earlier: Chance?) {
  // No egg gives these results.
  if eggs_among(among, weather) == 0 { return }
  specimen = specimen_after(tests, weather: weather)
  round = round_after(among[among.size - 1], tests, weather: weather)
  is_certain = among.size > 1 and best_play(specimen, among).in_doubt == 0
  now = if is_certain {
    advice_for(round).map(advice => Chance { advised: advice.test, taken: none })
  } else {
    none
  }

  found = last_chance(round)
  if among.size == 1 {
    expect found is none
  } else {
    expect found == if is_certain { now } else { earlier }

    // Every guess gets a lesson, and it never blames a player for doing as it advises.
    expect found is some(chance) and chance.taken != chance.advised
  }

  for test in specimen.possible_tests() {
    latest = now.map(chance => Chance { ..chance, taken: test }) else earlier
    for left in results_of(test, among) {
      check_chances_from(tests + [test], left, weather, latest)
    }
  }
}

// A slow model of the key, which also tries stopping early, and tests that tell nothing apart.
fn best_play(specimen: Specimen, among: [Species]) -> Outlook {
  eggs = eggs_among(among, specimen.weather)
  var best = Outlook { in_doubt: if among.size > 1 { eggs } else { 0 }, portions_used: 0 }
  for test in specimen.possible_tests() {
    tried = best_play_by(test, specimen, among)
    if (tried.in_doubt, tried.portions_used) < (best.in_doubt, best.portions_used) { best = tried }
  }

  best
}

fn best_play_by(test: Test, specimen: Specimen, among: [Species]) -> Outlook {
  after = specimen_after(specimen.tests + [test], weather: specimen.weather)
  rests = results_of(test, among).map(left => best_play(after, left))
  Outlook {
    in_doubt: rests.sum(rest => rest.in_doubt),
    portions_used: (specimen.living_portions() - after.living_portions()) * eggs_among(
      among, specimen.weather,
    ) + rests.sum(rest => rest.portions_used),
  }
}

// In hail, the egg is never one of two that differ only in their tips.
fn eggs_among(among: [Species], weather: Weather) -> Int {
  if weather != :hail { return among.size }
  among.count(one => among.count(other => all_but_tips(other) == all_but_tips(one)) == 1)
}

fn all_but_tips(species: Species) -> (Color, Arms, Stain, Scent, Glow) {
  (species.color, species.arms, species.stain, species.scent, species.glow)
}

fn results_of(test: Test, among: [Species]) -> List<List<Species>> {
  among.group_by(species => species.reading(test.reads)).values()
}
