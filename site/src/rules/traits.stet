// The six traits by which the field guide tells one fungus from another.

pub table Trait | label: Str {
  color         | "Color"
  arms          | "Arms"
  stain         | "Stain"
  scent         | "Scent"
  glow          | "Glow"
  tips          | "Tips"
}

pub type Color = scarlet | amber | ivory | pink
pub type Arms = coiled | forked | wavy | caged | weeping
pub type Stain = blue | green | violet
pub type Scent = honey | aniseed | carrion
pub type Glow = dark | speckled | haloed
pub type Tips = beads | barbs | tufts | bells | stars

// One trait together with its value, such as "the scent is honey".
pub type Reading = color(Color) | arms(Arms) | stain(Stain) | scent(Scent) | glow(Glow) | tips(Tips)

pub fn Reading.trait(self) -> Trait {
  match self {
    :color(_) => :color
    :arms(_) => :arms
    :stain(_) => :stain
    :scent(_) => :scent
    :glow(_) => :glow
    :tips(_) => :tips
  }
}

// No two traits share a word, so the word alone says which reading this is.
pub fn Reading.word(self) -> Literal {
  match self {
    :color(color) => color.name
    :arms(arms) => arms.name
    :stain(stain) => stain.name
    :scent(scent) => scent.name
    :glow(glow) => glow.name
    :tips(tips) => tips.name
  }
}

// Where this comes among its trait's values, as they're listed above.
pub fn Reading.rank(self) -> Int {
  match self {
    :color(color) => Int(color)
    :arms(arms) => Int(arms)
    :stain(stain) => Int(stain)
    :scent(scent) => Int(scent)
    :glow(glow) => Int(glow)
    :tips(tips) => Int(tips)
  }
}
