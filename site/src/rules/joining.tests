import ./helpers { Save }
import ./round { Round }

const identified = Save {
  tests: [:thin_slice, :stain, :deep_slice],
  named: :ossea,
  marked: [(:ossea, [:fair])],
}

fn join_saves(save: Save, backup: Save) -> Journal { join(save.journal(), backup.journal(), none) }

test "a save that's a whole egg ahead keeps its egg, and gains a species that only the backup has" {
  joined = join_saves(Save { egg_number: 2, species: :avari }, identified)
  expect joined.round == Round(:avari) and joined.egg_number == 2
  expect joined.collection == Set.of([Species.ossea]) and joined.marks_of(:ossea) == [:fair]
}

test "a save that's a whole egg ahead gains a mark that only the backup has" {
  save = Save { egg_number: 4, weather: :frost, marked: [(:ossea, [:fair])] }
  backup = Save { egg_number: 3, weather: :sun, marked: [(:ossea, [:fair, :sun])] }
  expect join_saves(save, backup).marks_of(:ossea) == [:fair, :sun]
}

test "a save with the same egg in other weather gives way to the backup" {
  backup = Save { egg_number: 3, weather: :sun }
  expect join_saves(Save { ..backup, weather: :frost, tests: [:warm] }, backup) == backup.journal()
}

test "a backup with a species that the save lacks doesn't mend the egg that they share" {
  save = Save { egg_number: 2, tests: [:stain] }
  joined = join_saves(save, Save { egg_number: 2, marked: [(:ossea, [:fair])] })
  expect joined.round == save.journal().round and joined.collection == Set.of([Species.ossea])
}

test "a copy that's been stripped of its marks earns no fair one, whichever egg it's on" {
  marked = Save { egg_number: 3, weather: :sun, marked: [(:ossea, [:sun])] }.journal()
  stripped =
    Save { egg_number: each(2, 3, 4), species: :avari, unmarked: [:ossea, :lugens] }.journal()

  joined = match each("save", "backup", "both") {
    "save" => join(stripped, marked, marked)
    "backup" => join(marked, stripped, none)
    else => join(stripped, stripped, marked)
  }

  expect joined.marks_of(:ossea) == [:sun] and joined.marks_of(:lugens) == [:fair]
}
