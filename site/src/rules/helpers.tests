import ./specimen { Specimen, Test }

pub fn specimen_after(tests: [Test]) -> Specimen {
  var specimen = Specimen()
  for test in tests { specimen.undergo(test) }
  specimen
}
