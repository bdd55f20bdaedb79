// One egg, from when it's found until it's named. Its species is private to this file, and gets
// out only as the notes from tests, or as the answer once the player has committed to a name.
import json { Json }
import ./guide
import ./species { Species }
import ./specimen { Specimen, Test }
import ./traits { Reading, Trait }
import ./weather { Weather }

pub type Round { species: Species, pub readonly specimen: Specimen, pub readonly named: Species? }
  // No method swaps the egg, mends it or takes back a name, even one that's added later.
  claim every method { @continues(old self) }

pub Round is Json

pub data AlreadyNamed {}

// The species, for other files' claims. No code can call a spec function, so it stays hidden.
pub spec fn Round.secret(self) -> Species { @species }

// Whether this is the same egg as the earlier one, with its weather, its damage and any name.
pub spec fn Round.continues(self, earlier: Round) -> Bool {
  @species == earlier.species
    and @specimen.continues(earlier.specimen)
    and (earlier.named is none or self == earlier)
}

pub fn Round.follows(self, earlier: Round) -> Bool {
  claim result == @continues(earlier)

  if earlier.named is not none { return self == earlier }
  @species == earlier.species
    and @specimen.weather == earlier.specimen.weather
    and @specimen.tests.starts_with(earlier.specimen.tests)
}

pub fn Round.new(species: Species, weather: Weather = :fair) -> Round {
  claim result.species == species and result.specimen.tests.is_empty() and result.named is none
  claim result.specimen.weather == weather

  Round { species, specimen: Specimen(weather: weather), named: none }
}

// What each test showed, in the order that they were run.
pub fn Round.notes(self) -> List<Reading> {
  claim result.size == @specimen.tests.size
  claim every index, test in @specimen.tests { result[index] == @species.reading(test.reads) }

  // What the weather spoiled is never read.
  claim every note in result {
    (@specimen.weather, note.trait()) is not (:sun, :color)
      | (:frost, :stain)
      | (:wind, :scent)
      | (:hail, :tips)
  }

  @specimen.tests.map(test => @species.reading(test.reads))
}

pub fn Round.note_on(self, trait: Trait) -> Reading? {
  claim (result is none) == every test in @specimen.tests { test.reads != trait }
  claim result is none or result == @species.reading(trait)

  @notes().first_where(note => note.trait() == trait)
}

// Whether an egg of this other species would have given the same result in each test so far.
pub spec fn Round.could_be(self, other: Species) -> Bool {
  every test in @specimen.tests { other.reading(test.reads) == @species.reading(test.reads) }
}

// Whether the tests so far tell this egg from every other species.
pub spec fn Round.is_beyond_doubt(self) -> Bool {
  every other: Species { other == @species or not @could_be(other) }
}

pub fn Round.candidates(self) -> List<Species> {
  // The guide never crosses off the right answer.
  claim result.has(@species)

  // It leaves just those that the tests so far can't tell from the right one, each of them once.
  claim every other: Species { result.has(other) == @could_be(other) }
  claim result.all_distinct(species => species)
  claim (result.size == 1) == @is_beyond_doubt() by {
    if result.size > 1 {
      prove result[0] != result[1] and @could_be(result[0]) and @could_be(result[1])
    }
  }

  guide.candidates(@notes())
}

// The round to hand to the page. Until the egg is named, the first species that fits the notes
// stands in for the real one, so nothing that's done with the result can give the answer away.
pub fn Round.disguised(self) -> Round {
  claim result.specimen == @specimen and result.named == @named and result.notes() == @notes()
  claim if @named is not none { result == self }

  if @named is not none { return copy self }
  Round { ..self, species: @candidates()[0] }
}

// Until they're named, two eggs with the same weather and notes are the same to the page.
pub proof fn only_the_notes_show(one: Round, other: Round) {
  require one.named is none and other.named is none and one.notes() == other.notes()
  require one.specimen.weather == other.specimen.weather

  claim one.disguised() == other.disguised()
}

pub fn Round.run(edit self, test: Test) {
  claim succeeds == (old @named is none and old @specimen.refusal(test) is none)
  claim @species == old @species and @named == old @named
  claim @specimen.tests == if succeeds { old @specimen.tests + [test] } else { old @specimen.tests }
  claim @notes()
    == if succeeds { old @notes() + [@species.reading(test.reads)] } else { old @notes() }

  // Nothing new is ever learned about a spoiled trait.
  claim every note in @notes() {
    if (old @specimen).is_spoiled(note.trait()) { (old @notes()).has(note) }
  }

  if @named is not none { fail AlreadyNamed {} }
  @specimen.undergo(test)
}

pub fn Round.name(edit self, name: Species) {
  claim succeeds == (old @named is none)
  claim @named == (old @named else name)
  claim @species == old @species and @specimen == old @specimen

  if @named is not none { fail AlreadyNamed {} }
  @named = name
}

// A right name is only lucky if the evidence allowed another.
pub type Outcome = identified | lucky | mistaken

pub data Ending { answer: Species, named: Species, outcome: Outcome }

pub fn Round.ending(self) -> Ending? {
  claim (result is none) == (@named is none)
  claim if result is some(ending) {
    ending.answer == @species
      and ending.named == @named
      and (ending.outcome == :mistaken) == (@named != @species)
  }

  claim (result?.outcome == some(:identified)) == (@named == @species and @is_beyond_doubt())

  named = try @named
  outcome: Outcome = if named != @species {
    :mistaken
  } else if @candidates().size == 1 {
    :identified
  } else {
    :lucky
  }

  Ending { answer: @species, named, outcome }
}
