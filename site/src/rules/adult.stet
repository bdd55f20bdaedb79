// What a specimen grows into. The drawings are made from this, so hatching can't bring back a
// portion that was used or a trait that was spoiled.
import ./species { Species }
import ./specimen { Specimen, portion_count }
import ./traits { Color, Glow, Scent, Stain, Tips }

pub type Paint = natural(Color) | dyed(Stain) | bleached

pub fn Paint.word(self) -> Literal {
  match self {
    :natural(color) => color.name
    :dyed(stain) => stain.name
    :bleached => "bleached"
  }
}

// A spoiled trait is none. `grows` says, for each portion, whether it puts out arms.
pub data Adult { paint: Paint, scent: Scent?, glow: Glow?, tips: Tips?, grows: List<Bool> }

pub fn hatch(species: Species, specimen: Specimen) -> Adult {
  claim result.grows.size == portion_count
  claim every index, portion in specimen.portions() { result.grows[index] == (portion is none) }
  claim (result.paint is not :natural(_)) == specimen.is_spoiled(:color)
  claim (result.paint is :dyed(_)) == specimen.tests.has(:stain)
  claim (result.scent is none) == specimen.is_spoiled(:scent)
  claim (result.glow is none) == specimen.is_spoiled(:glow)
  claim (result.tips is none) == specimen.is_spoiled(:tips)

  // What it does show is the species' own, and so is the color that the dye turns it.
  claim result.paint == :natural(species.color)
    or result.paint == :dyed(species.stain)
    or result.paint == :bleached
  claim result.scent is none or result.scent == species.scent
  claim result.glow is none or result.glow == species.glow
  claim result.tips is none or result.tips == species.tips

  // What the weather spoiled never shows.
  claim match specimen.weather {
    :fair => true
    :sun => result.paint is not :natural(_)
    :frost => result.paint is not :dyed(_)
    :wind => result.scent is none
    :hail => result.tips is none
  }

  paint: Paint = if specimen.tests.has(:stain) {
    :dyed(species.stain)
  } else if specimen.is_spoiled(:color) {
    :bleached
  } else {
    :natural(species.color)
  }

  Adult {
    paint,
    scent: if specimen.is_spoiled(:scent) { none } else { species.scent },
    glow: if specimen.is_spoiled(:glow) { none } else { species.glow },
    tips: if specimen.is_spoiled(:tips) { none } else { species.tips },
    grows: specimen.portions().map(portion => portion is none),
  }
}
