import ./helpers { round_after }

test "a note that was made before its trait was spoiled is kept" {
  round = round_after(:ossea, [:thin_slice, :stain])
  expect round.notes() == [:color(:ivory), :stain(:green)]
  expect round.note_on(:color) == some(:color(:ivory)) and round.note_on(:glow) is none
  expect round.candidates() == [:ossea, :lugens]
  expect round.ending() is none
}

test "a name is judged by the answer and by the evidence" {
  both: List<Test> = [:thin_slice, :stain]
  expect round_after(:ossea, both, named: :lugens).ending()?.outcome == some(:mistaken)
  expect round_after(:ossea, both, named: :ossea).ending()?.outcome == some(:lucky)
  expect round_after(:ossea, both + [:deep_slice], named: :ossea).ending()?.outcome
    == some(:identified)
}

test "once it's named, an egg can't be tested or renamed" {
  var round = round_after(:ossea, [], named: :lugens)
  expect round.run(:warm) fails AlreadyNamed {}
  expect round.name(:ossea) fails AlreadyNamed {}
}

test "the page is given a stand-in for the species, until the egg is named" {
  both: List<Test> = [:thin_slice, :stain]
  expect round_after(:lugens, both).disguised() == round_after(:ossea, both)
  expect round_after(:lugens, both, named: :ossea).disguised().ending()?.answer == some(:lugens)
}
