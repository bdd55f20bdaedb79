// The sentences that the page builds from the state of a round.
import ./rules/guide
import ./rules/key { Advice, Chance }
import ./rules/loss { Loss }
import ./rules/round { Ending }
import ./rules/species { Species }
import ./rules/specimen { Refusal, Specimen, Spoiler, portion_count }
import ./rules/traits { Reading, Trait }
import ./rules/weather { Weather }

pub table opening(weather: Weather) -> Str {
  :fair  => "A rubbery egg has appeared in the garden, unspoiled by the weather."
  :sun   => "A rubbery egg has appeared, and the sun has bleached out its color."
  :frost => "A rubbery egg has appeared, and the frost has made it too hard to stain."
  :wind  => "The wind has blown away this egg’s scent, and changed two prices."
  :hail  => "A rubbery egg has appeared, and the hail has battered off its tips."
}

pub fn observation(note: Reading) -> Text {
  match note {
    :color(color) => "Held up to the light, the flesh is {color.name}."
    :arms(arms) => "Folded up in the jelly are tiny {arms.name} arms."
    :stain(stain) => "The drop turns {stain.name}, and soaks through the whole egg."
    :scent(scent) => "As it cooks, it gives off a smell of {scent.name}."
    :glow(:dark) => "Night brings a hungry slug. The egg stays dark."
    :glow(glow) => "Night brings a hungry slug. The egg is {glow.name} with light."
    :tips(tips) => "The slugs have feasted, and {tips.name} poke through the toughened skin."
  }
}

pub fn culprit(spoiler: Spoiler) -> Text {
  match spoiler {
    :weather(weather) => "the {weather.name}"
    :test(:thin_slice) => "the thin slice"
    :test(:deep_slice) => "the deep slice"
    :test(:stain) => "the dye"
    :test(:warm) => "the heat"
    :test(:short_wait | :long_wait) => "the wait"
  }
}

pub fn excuse(refusal: Refusal) -> Text {
  match refusal {
    :already_done => "Done"
    :spoiled(spoiler) => "Spoiled by {culprit(spoiler)}"
    :too_few_portions => "Too few portions to spare"
  }
}

pub fn warning(at_risk: [Trait]) -> Text {
  if at_risk.is_empty() { "Spoils no other test" } else { "Spoils {listed(at_risk)}" }
}

fn listed(traits: [Trait]) -> Text { traits.map(trait => trait.name).join(" and ") }

pub fn odds(species: Species, notes: [Reading]) -> Text {
  if guide.objection(species, notes) is some(note) {
    return "Ruled out by its {note.trait().name}."
  }

  match guide.candidates(notes).size {
    1 => "Nothing else fits the evidence."
    count => "Naming it now would be a guess, as {count} species fit."
  }
}

pub fn outcome(ending: Ending, candidate_count: Int) -> Text {
  match ending.outcome {
    :identified => "Identified beyond doubt!"
    :lucky => "A lucky guess, from {candidate_count} that fit."
    :mistaken => "You said {ending.named.title}, but it was…"
  }
}

pub fn damage(species: Species, specimen: Specimen) -> Text {
  had = [Trait.color, :scent, :glow, :tips].filter(trait => species.reading(trait) != :glow(:dark))
  var sentences: List<Text> = [
    "Yours grew from {specimen.living_portions()} of its {portion_count} portions.",
  ]
  for spoiler in [Spoiler.weather(specimen.weather)]
      + specimen.tests.map(test => Spoiler.test(test)) {
    lost = had.filter(trait => specimen.spoiler(trait) == spoiler)
    if lost.is_empty() { continue }
    sentences.push("It lost its {listed(lost)} to {culprit(spoiler)}.")
  }

  sentences.join(" ")
}

pub fn hint(advice: Advice) -> Text {
  prospect = if advice.outlook.in_doubt == 0 {
    "Whatever you find, you can still get to one name."
  } else {
    "But you may have to guess in the end."
  }

  "“{advice.test.label}. {prospect}”"
}

pub fn lesson(chance: Chance) -> Text {
  missed = match chance.taken {
    some(test) => "You could have been sure until “{test.label}”."
    none => "You could still have been sure."
  }

  "{missed} The mycologist would have chosen “{chance.advised.label}”."
}

pub table apology(loss: Loss) -> Str {
  :egg(_) => "Your last egg couldn't be read, so here is another. Your collection is safe."
  :game   => "Your saved game couldn't be read, so this is a new one."
}
