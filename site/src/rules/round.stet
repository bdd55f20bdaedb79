// One egg, from when it's found until it's named. Its species is private to this file, and gets
// out only as the notes from tests, or as the answer once the player has committed to a name.
import json { Json }
import ./guide
import ./species { Species }
import ./specimen { Specimen, Test }
import ./traits { Reading, Trait }

pub type Round { species: Species, pub readonly specimen: Specimen, pub readonly named: Species? }

pub Round is Json

pub data AlreadyNamed {}

pub fn Round.new(species: Species) -> Round { Round { species, specimen: Specimen(), named: none } }

// What each test showed, in the order that they were run.
pub fn Round.notes(self) -> List<Reading> {
  @specimen.tests.map(test => @species.reading(test.reads))
}

pub fn Round.note_on(self, trait: Trait) -> Reading? {
  @notes().first_where(note => note.trait() == trait)
}

pub fn Round.candidates(self) -> List<Species> {
  // The guide never crosses off the right answer.
  claim result.has(@species)

  guide.candidates(@notes())
}

pub fn Round.run(edit self, test: Test) {
  claim succeeds == (old @named is none and old @specimen.refusal(test) is none)
  claim @species == old @species and @named == old @named
  claim @notes()
    == if succeeds { old @notes() + [@species.reading(test.reads)] } else { old @notes() }

  // Nothing new is ever learned about a spoiled trait.
  claim every note in @notes() {
    if (old @specimen).is_spoiled(note.trait()) { (old @notes()).has(note) }
  }

  if @named is not none { fail AlreadyNamed {} }
  @specimen.undergo(test)
}

pub fn Round.name(edit self, name: Species) {
  claim @named == (old @named else name)
  claim @species == old @species and @specimen == old @specimen

  if @named is not none { fail AlreadyNamed {} }
  @named = name
}

// A right name is only lucky if the evidence allowed another.
pub type Outcome = identified | lucky | mistaken

pub data Ending { answer: Species, named: Species, outcome: Outcome }

pub fn Round.ending(self) -> Ending? {
  claim (result is none) == (@named is none)
  claim if result is some(ending) {
    ending.answer == @species and (ending.outcome == :mistaken) == (@named != @species)
  }

  claim if result?.outcome == some(:identified) {
    every other in @candidates() { other == @species }
  }

  named = try @named
  outcome: Outcome = if named != @species {
    :mistaken
  } else if @candidates().size == 1 {
    :identified
  } else {
    :lucky
  }

  Ending { answer: @species, named, outcome }
}
