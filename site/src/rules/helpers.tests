import json
import ./journal { Journal }
import ./round { Round }
import ./species { Species }
import ./specimen { Specimen, Test }
import ./weather { Weather }

pub fn specimen_after(tests: [Test], weather: Weather = :fair) -> Specimen {
  var specimen = Specimen(weather: weather)
  for test in tests { specimen.undergo(test) }
  specimen
}

pub fn round_after(
  species: Species,
  tests: [Test],
  named: Species? = none,
  weather: Weather = :fair,
) -> Round {
  var round = Round(species, weather: weather)
  for test in tests { round.run(test) }
  if named is some(name) { round.name(name) }
  round
}

pub fn each_weather() -> Weather { Weather.all[each(0..Weather.all.size)] }

// The egg after every order of tests that this weather allows, finished or not.
pub fn all_specimens(weather: Weather, after: List<Test> = []) -> List<Specimen> {
  specimen = specimen_after(after, weather: weather)
  [specimen]
    + specimen.possible_tests().flat_map(test => all_specimens(weather, after: after + [test]))
}

// A saved game for a test to start from. Left alone, it's a first, untouched egg of Bone Chimes.
pub data Save {
  egg_number: Int = 1,
  species: Species = :ossea,
  weather: Weather = :fair,
  tests: List<Test> = [],
  named: Species? = none,
  // The collection is the species that are listed with their marks, and those that have none
  // listed.
  marked: List<(Species, List<Weather>)> = [],
  unmarked: List<Species> = [],
}

pub fn Save.text(self) -> Text { @text_listing(@tests.map(test => Text(test.name))) }

// The egg lists a test that doesn't exist, but the number and the collection can still be read.
pub fn Save.with_unreadable_egg(self) -> Text {
  @text_listing(@tests.map(test => Text(test.name)) + ["boil"])
}

pub fn Save.cut_short(self) -> Text { @text()[..40] }

pub fn Save.journal(self) -> Journal { json.decode<Journal>(@text()) }

// This is spelled out, so that the tests notice if a journal stops reading it.
fn Save.text_listing(self, tests: List<Text>) -> Text {
  json.fill(
    `{"round":{"species":?,"specimen":{"tests":?,"weather":?},"named":?},"egg_number":?,"collection":?,"marks":?}`,
    @species,
    tests,
    @weather.name,
    @named,
    @egg_number,
    @marked.map(((species, _)) => species) + @unmarked,
    @marked,
  )
}
