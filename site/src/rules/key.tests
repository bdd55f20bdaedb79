import ./helpers { round_after, specimen_after }

test "the key picks the only test that separates two lookalikes" {
  advice = advise(Specimen(), [:avari, :ferruginea])
  expect advice == Advice { test: :long_wait, outlook: Outlook { in_doubt: 0, portions_used: 4 } }
}

test "the key prefers the cheaper of two tests that would do" {
  // These differ in color and in arms, and in nothing else.
  expect advise(Specimen(), [:leonina, :diaboli])?.test == some(:thin_slice)
}

test "the key has nothing to offer when the telling trait is spoiled, or one species is left" {
  expect advise(specimen_after([:deep_slice]), [:avari, :ferruginea]) is none
  expect advise(Specimen(), [:avari]) is none
}

test "a deep slice is the only first test that gives up certainty" {
  risky = Test.all.filter(test => outlook_after(test, Specimen(), Species.all)?.in_doubt != 0)
  expect risky == [:deep_slice]
}

test "no fixed list of tests identifies more than 28 species" {
  expect most_identified_after([]) == 28
}

fn most_identified_after(tests: List<Test>) -> Int {
  next = specimen_after(tests).possible_tests()
  next.map(test => most_identified_after(tests + [test])).max()
    else Species.all.count(species => round_after(species, tests).candidates().size == 1)
}
