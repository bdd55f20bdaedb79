test "with no evidence, all forty are possible" { expect candidates([]).size == 40 }

test "each note crosses off only those that the earlier ones left" {
  notes: List<Reading> = [:arms(:forked), :color(:ivory), :glow(:dark)]
  expect candidates(notes) == [:ossea]
  expect crossed_off_by(notes[0], notes).size == 32
  expect crossed_off_by(notes[1], notes)
    == [:favilla, :ioculator, :pyrobola, :diaboli, :fallax, :sepulcralis]
  expect crossed_off_by(notes[2], notes) == [:pruinosa]
}

test "every species is either possible or crossed off by just one note" (notes: List<Reading>) {
  var listed = candidates(notes)
  for note in Set.of(notes) { listed += crossed_off_by(note, notes) }
  expect listed.sorted_by(species => Int(species)) == Species.all
}

test "a split groups species by their reading" {
  expect split([:scorpio, :hamata, :porcelli], :scent) == [
    Group { reading: :scent(:honey), members: [:scorpio, :porcelli] },
    Group { reading: :scent(:aniseed), members: [:hamata] },
  ]
  expect split([], :scent).is_empty()
}
