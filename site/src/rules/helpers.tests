import ./round { Round }
import ./species { Species }
import ./specimen { Specimen, Test }

pub fn specimen_after(tests: [Test]) -> Specimen {
  var specimen = Specimen()
  for test in tests { specimen.undergo(test) }
  specimen
}

pub fn round_after(species: Species, tests: [Test], named: Species? = none) -> Round {
  var round = Round(species)
  for test in tests { round.run(test) }
  if named is some(name) { round.name(name) }
  round
}
