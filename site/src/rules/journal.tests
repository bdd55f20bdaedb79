import ./key
import ./loss { Remains }

fn with_bone_chimes_identified() -> Journal {
  var journal = Journal(:ossea)
  for test in [Test.thin_slice, :stain, :deep_slice] { journal.run(test) }
  journal.name(:ossea)
  journal
}

test "a species is collected when the evidence leaves no other" {
  expect with_bone_chimes_identified().collection == Set.of([Species.ossea])
}

test "a guess isn't collected, whether it's right or wrong" {
  var journal = Journal(:ossea)
  journal.name(each(Species.ossea, Species.lugens))
  expect journal.collection.is_empty()
}

test "the next egg is whole, and is a new species if one was drawn" {
  var journal = with_bone_chimes_identified()
  journal.find_egg([:ossea, :avari, :ignea], 1)
  expect journal.round == Round(:avari) and journal.egg_number == 2
}

test "a collected species can come up again" {
  var journal = with_bone_chimes_identified()
  journal.find_egg([:ossea, :ossea], 1)
  expect journal.round == Round(:ossea)
}

test "a damaged egg can't be swapped for a fresh one before it's named" {
  var journal = Journal(:ossea)
  journal.run(:stain)
  journal.find_egg([:ossea], 1)
  expect journal.round.specimen.tests == [:stain] and journal.egg_number == 1
}

test "a save that's a whole egg ahead keeps its egg, and gains a species that only the backup has" {
  var other = Journal(:ossea)
  other.name(:ossea)
  other.find_egg([:avari], 1)
  joined = other.or_backup(with_bone_chimes_identified())
  expect joined.round == Round(:avari) and joined.egg_number == 2
  expect joined.collection == Set.of([Species.ossea]) and joined.marks_of(:ossea) == [:fair]
}

test "the egg that replaces a lost one is a new species if one was drawn" {
  remains = Remains { egg_number: 9, collection: Set.of([Species.ossea]) }
  expect Journal.after(:egg(remains), [:ossea, :avari, :ignea]).round == Round(:avari)
}

fn go_on(edit journal: Journal, shift: Shift) -> Weather {
  journal.name(:ossea)
  journal.find_egg([:ossea], shift)
  journal.round.specimen.weather
}

test "the second egg is fair, and after that the weather changes with each egg" (
  first: Shift,
  shifts: List<Shift>,
) {
  var journal = Journal(:ossea)
  expect go_on(edit journal, first) == :fair
  for shift in shifts {
    last = journal.round.specimen.weather
    expect go_on(edit journal, shift) != last and journal.round.specimen.living_portions() == 8
  }
}

test "a save with the same egg in other weather gives way to the backup" {
  var backup = Journal(:ossea)
  _ = go_on(edit backup, 1)
  var other = copy backup
  expect go_on(edit backup, 1) == :sun and go_on(edit other, 2) == :frost
  other.run(:warm)
  expect other.or_backup(backup) == backup
}

fn identify(edit journal: Journal) {
  while key.advice_for(journal.round) is some(advice) { journal.run(advice.test) }
  journal.name(journal.round.candidates()[0])
}

test "a species has a mark for just the weathers that it was identified in" (
  eggs: List<(Bool, Bool, Shift)>,
) {
  var journal = Journal(:ossea), species = Species.ossea, earned = Set<(Species, Weather)>()
  for (is_guessed, is_next_lemurum, shift) in eggs {
    if is_guessed {
      journal.name(species)
    } else {
      identify(edit journal)
      earned.add((species, journal.round.specimen.weather))
    }

    species = if is_next_lemurum { :lemurum } else { :ossea }
    journal.find_egg([species], shift)
    journal = json.decode<Journal>(json.encode(journal))
  }

  for one in Species.all {
    expect journal.marks_of(one) == Weather.all.filter(weather => earned.has((one, weather)))
  }
}

test "a save that's a whole egg ahead gains a mark that only the backup has" {
  var backup = with_bone_chimes_identified()
  _ = go_on(edit backup, 1)
  _ = go_on(edit backup, 1)
  var other = copy backup
  identify(edit backup)
  _ = go_on(edit other, 1)
  expect other.collection == backup.collection and other.egg_number > backup.egg_number
  expect other.or_backup(backup).marks_of(:ossea) == [:fair, :sun]
}

test "a backup with a species that the save lacks doesn't mend the egg that they share" {
  var backup = with_bone_chimes_identified(), saved = Journal(:ossea)
  _ = go_on(edit backup, 1)
  _ = go_on(edit saved, 1)
  saved.run(:stain)
  joined = saved.or_backup(backup)
  expect joined.round == saved.round and joined.collection == backup.collection
}

test "a copy that's been stripped of its marks earns no fair one, whichever egg it's on" {
  var marked = Journal(:ossea)
  _ = go_on(edit marked, 1)
  _ = go_on(edit marked, 1)
  identify(edit marked)
  stripped = Journal {
    round: Round(:avari),
    egg_number: each(2, 3, 4),
    collection: Set.of([Species.ossea, :lugens]),
  }

  joined = match each("save", "backup", "both") {
    "save" => stripped.or_backups(marked, marked)
    "backup" => marked.or_backups(stripped, none)
    else => stripped.or_backups(stripped, marked)
  }

  expect joined.marks_of(:ossea) == [:sun] and joined.marks_of(:lugens) == [:fair]
}
