import ./round { Round }
import ./species { Species }
import ./specimen { Specimen, Test }
import ./weather { Weather }

pub fn specimen_after(tests: [Test], weather: Weather = :fair) -> Specimen {
  var specimen = Specimen(weather: weather)
  for test in tests { specimen.undergo(test) }
  specimen
}

pub fn round_after(
  species: Species,
  tests: [Test],
  named: Species? = none,
  weather: Weather = :fair,
) -> Round {
  var round = Round(species, weather: weather)
  for test in tests { round.run(test) }
  if named is some(name) { round.name(name) }
  round
}

pub fn each_weather() -> Weather { Weather.all[each(0..Weather.all.size)] }

// The egg after every order of tests that this weather allows, finished or not.
pub fn all_specimens(weather: Weather, after: List<Test> = []) -> List<Specimen> {
  specimen = specimen_after(after, weather: weather)
  [specimen]
    + specimen.possible_tests().flat_map(test => all_specimens(weather, after: after + [test]))
}
