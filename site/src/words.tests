import ./rules/adult { Adult, hatch }
import ./rules/helpers { specimen_after }

// The traits that someone would notice in a grown fungus.
fn on_show(adult: Adult) -> List<Trait> {
  Trait.all.filter(trait => match trait {
    :color => adult.paint is :natural(_)
    :scent => adult.scent is not none
    :glow => adult.glow is some(:speckled | :haloed)
    :tips => adult.tips is not none
    :arms | :stain => false
  })
}

fn specimens_from(tests: List<Test>) -> List<Specimen> {
  specimen = specimen_after(tests)
  [specimen] + specimen.possible_tests().flat_map(test => specimens_from(tests + [test]))
}

test "the verdict calls a trait lost just if the fungus would have had it, and hasn't" {
  for specimen in specimens_from([]) {
    for species in Species.all {
      untouched = on_show(hatch(species, Specimen()))
      grown = on_show(hatch(species, specimen))
      said = damage(species, specimen)
      expect Trait.all.filter(trait => said.contains(trait.name))
        == untouched.filter(trait => not grown.has(trait))
    }
  }
}
