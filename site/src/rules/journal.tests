import ./key
import ./loss { Remains }

fn with_bone_chimes_identified() -> Journal {
  var journal = Journal(:ossea)
  for test in [Test.thin_slice, :stain, :deep_slice] { journal.run(test) }
  journal.name(:ossea)
  journal
}

test "a species is collected when the evidence leaves no other" {
  expect with_bone_chimes_identified().collection == Set.of([Species.ossea])
}

test "a guess isn't collected, whether it's right or wrong" {
  var journal = Journal(:ossea)
  journal.name(each(Species.ossea, Species.lugens))
  expect journal.collection.is_empty()
}

test "the next egg is whole, and is a new species if one was drawn" {
  var journal = with_bone_chimes_identified()
  journal.find_egg([:ossea, :avari, :ignea], 1)
  expect journal.round == Round(:avari) and journal.egg_number == 2
}

test "a collected species can come up again" {
  var journal = with_bone_chimes_identified()
  journal.find_egg([:ossea, :ossea], 1)
  expect journal.round == Round(:ossea)
}

test "a damaged egg can't be swapped for a fresh one before it's named" {
  var journal = Journal(:ossea)
  journal.run(:stain)
  journal.find_egg([:ossea], 1)
  expect journal.round.specimen.tests == [:stain] and journal.egg_number == 1
}

test "the egg that replaces a lost one is a new species if one was drawn" {
  remains = Remains { egg_number: 9, collection: Set.of([Species.ossea]) }
  expect Journal.after(:egg(remains), [:ossea, :avari, :ignea]).round == Round(:avari)
}

fn go_on(edit journal: Journal, shift: Shift) -> Weather {
  journal.name(:ossea)
  journal.find_egg([:ossea], shift)
  journal.round.specimen.weather
}

test "the second egg is fair, and after that the weather changes with each egg" (
  first: Shift,
  shifts: List<Shift>,
) {
  var journal = Journal(:ossea)
  expect go_on(edit journal, first) == :fair
  for shift in shifts {
    last = journal.round.specimen.weather
    expect go_on(edit journal, shift) != last and journal.round.specimen.living_portions() == 8
  }
}

fn identify(edit journal: Journal) {
  while key.advice_for(journal.round) is some(advice) { journal.run(advice.test) }
  journal.name(journal.round.candidates()[0])
}

test "a species has a mark for just the weathers that it was identified in" (
  eggs: List<(Bool, Bool, Shift)>,
) {
  var journal = Journal(:ossea), species = Species.ossea, earned = Set<(Species, Weather)>()
  for (is_guessed, is_next_lemurum, shift) in eggs {
    if is_guessed {
      journal.name(species)
    } else {
      identify(edit journal)
      earned.add((species, journal.round.specimen.weather))
    }

    species = if is_next_lemurum { :lemurum } else { :ossea }
    journal.find_egg([species], shift)
    journal = json.decode<Journal>(json.encode(journal))
  }

  for one in Species.all {
    expect journal.marks_of(one) == Weather.all.filter(weather => earned.has((one, weather)))
  }
}
