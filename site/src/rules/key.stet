// The mycologist's key, which picks each test from the evidence so far. It searches every order of
// tests against every result they might have, and never looks at the answer.
import ./guide
import ./round { Round }
import ./species { Species }
import ./specimen { Specimen, Test }
import ./weather { Weather }

// How the best play turns out, added up over all the species that the egg might be. One that isn't
// dealt in this weather doesn't count, though it still has to be told from those that are.
pub data Outlook { in_doubt: Int, portions_used: Int }

pub data Advice { test: Test, outlook: Outlook }

// The test that leaves the fewest species in doubt in the end, and then uses the fewest portions.
// It's none if no test that can still be run would tell any of them apart.
pub fn advise(specimen: Specimen, among: [Species]) -> Advice? {
  specimen.possible_tests()
    .filter_map(test => Advice { test, outlook: try outlook_after(test, specimen, among) })
    .min_by(advice => (advice.outlook.in_doubt, advice.outlook.portions_used))
}

fn outlook_after(test: Test, before: Specimen, among: [Species]) -> Outlook? {
  groups = guide.split(among, test.reads)
  if groups.size < 2 { return none }
  var specimen = copy before
  specimen.undergo(test) catch _ { panic("only possible tests are tried") }

  var total = Outlook { in_doubt: 0, portions_used: before.cost(test) * count_dealt(among, before) }
  for group in groups {
    rest = advise(specimen, group.members)?.outlook else outlook_at_end(group.members, specimen)
    total.in_doubt += rest.in_doubt
    total.portions_used += rest.portions_used
  }

  total
}

fn outlook_at_end(among: [Species], specimen: Specimen) -> Outlook {
  Outlook {
    in_doubt: if among.size == 1 { 0 } else { count_dealt(among, specimen) },
    portions_used: 0,
  }
}

fn count_dealt(among: [Species], specimen: Specimen) -> Int {
  among.count(species => species.is_dealt_in(specimen.weather))
}

// The first search is by far the largest, and is the same for every egg in one weather.
const openings = Weather.all.map(weather => advise(Specimen(weather: weather), Species.all))

pub fn advice_for(round: Round) -> Advice? {
  if round.specimen.tests.is_empty() { return openings[Int(round.specimen.weather)] }
  advise(round.specimen, round.candidates())
}

// A point at which the key promised one name. `taken` is the test that the player ran next, and is
// none if the name came next.
pub data Chance { advised: Test, taken: Test? }

// The last such point in a round that ended with a guess. A lucky note can bring certainty back, so
// it needn't be where the player first went wrong.
pub fn last_chance(played: Round) -> Chance? {
  if played.candidates().size == 1 { return none }
  tests = played.specimen.tests

  // Any species that fits all the notes gives the same ones again.
  var replay = Round(played.candidates()[0], weather: played.specimen.weather)
  var chance: Chance? = none
  for done in 0..=tests.size {
    taken = tests.get(done)
    if advice_for(replay) is some(advice) and advice.outlook.in_doubt == 0 {
      chance = Chance { advised: advice.test, taken }
    }

    if taken is some(test) {
      replay.run(test) catch _ { panic("it has been run before") }
    }
  }

  chance
}

// An egg of this species, after all the tests that the key advises.
pub fn follow(species: Species, weather: Weather) -> Round {
  var round = Round(species, weather: weather)
  while advice_for(round) is some(advice) {
    round.run(advice.test) catch _ { panic("only possible tests are advised") }
  }

  round
}

// The build plays a real round for each species in each weather, so the search itself needn't be
// trusted.
const identifiable = Weather.all.map(
  weather => Species.all.filter(species => follow(species, weather).candidates() == [species])
)

pub proof fn every_species_can_be_identified(species: Species, weather: Weather) {
  claim if weather != :hail or species.is_dealt_in(:hail) {
    identifiable[Int(weather)].has(species)
  }
}
