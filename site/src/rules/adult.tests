import ./helpers { specimen_after }

test "an untouched egg grows into the fungus that the guide shows" {
  expect hatch(:cometes, Specimen()) == Adult {
    paint: :natural(:scarlet),
    scent: :honey,
    glow: :haloed,
    tips: :stars,
    grows: List.filled(8, true),
  }
}

test "an egg that was stained and sliced deeply grows up with the damage" {
  expect hatch(:cometes, specimen_after([:stain, :deep_slice])) == Adult {
    paint: :dyed(:green),
    scent: none,
    glow: none,
    tips: none,
    grows: [false, false, false, true, true, true, true, true],
  }
}
