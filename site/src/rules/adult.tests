import ./helpers { specimen_after }

test "an untouched egg grows into the fungus that the guide shows" {
  expect hatch(:cometes, Specimen()) == Adult {
    paint: :natural(:scarlet),
    scent: :honey,
    glow: :haloed,
    tips: :stars,
    grows: List.filled(8, true),
  }
}

test "an egg that was stained and sliced deeply grows up with the damage" {
  expect hatch(:cometes, specimen_after([:stain, :deep_slice])) == Adult {
    paint: :dyed(:green),
    scent: none,
    glow: none,
    tips: none,
    grows: [false, false, false, true, true, true, true, true],
  }
}

test "the sun bleaches an egg that isn't dyed, the wind takes its scent, and frost takes nothing" {
  whole = hatch(:cometes, Specimen())
  expect hatch(:cometes, Specimen(weather: :sun)) == Adult { ..whole, paint: :bleached }
  expect hatch(:cometes, specimen_after([:stain], weather: :sun)).paint == :dyed(:green)
  expect hatch(:cometes, Specimen(weather: :wind)) == Adult { ..whole, scent: none }
  expect hatch(:cometes, Specimen(weather: :frost)) == whole
}

test "the hail takes the tips, and nothing else" {
  expect hatch(:lemurum, Specimen(weather: :hail))
    == Adult { ..hatch(:lemurum, Specimen()), tips: none }
}
