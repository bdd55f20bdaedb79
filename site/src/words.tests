import ./rules/adult { Adult, hatch }
import ./rules/helpers { all_specimens, each_weather }

// The traits that someone would notice in a grown fungus.
fn on_show(adult: Adult) -> List<Trait> {
  Trait.all.filter(trait => match trait {
    :color => adult.paint is :natural(_)
    :scent => adult.scent is not none
    :glow => adult.glow is some(:speckled | :haloed)
    :tips => adult.tips is not none
    :arms | :stain => false
  })
}

test "the verdict calls a trait lost just if the fungus would have had it, and hasn't" {
  for specimen in all_specimens(each_weather()) {
    for species in Species.all {
      untouched = on_show(hatch(species, Specimen()))
      grown = on_show(hatch(species, specimen))
      said = damage(species, specimen)
      expect Trait.all.filter(trait => said.contains(trait.name))
        == untouched.filter(trait => not grown.has(trait))
    }
  }
}
