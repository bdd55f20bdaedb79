// The forty fungi. Their traits were arranged so that no fixed list of tests tells them all apart,
// but choosing each test by the results so far always can. key.stet holds this table to that.
import json { Json }
import ./traits { Arms, Color, Glow, Reading, Scent, Stain, Tips, Trait }
import ./weather { Weather }

pub table Species | title: Str | color: Color | arms: Arms | stain: Stain | scent: Scent
    | glow: Glow | tips: Tips {
  scorpio       | "Honey Scorpion"    | :amber   | :coiled  | :green  | :honey   | :dark     | :barbs
  hamata        | "Brass Fishhook"    | :amber   | :coiled  | :violet | :aniseed | :speckled | :barbs
  leonina       | "Lion's Tail"       | :amber   | :coiled  | :violet | :carrion | :haloed   | :tufts
  episcopi      | "Bishop's Crook"    | :ivory   | :coiled  | :blue   | :aniseed | :dark     | :stars
  iudicis       | "Judge's Wig"       | :ivory   | :coiled  | :blue   | :aniseed | :haloed   | :tufts
  viduae        | "Widow's Pearls"    | :ivory   | :coiled  | :violet | :carrion | :speckled | :beads
  porcelli      | "Piglet's Tail"     | :pink    | :coiled  | :green  | :honey   | :dark     | :tufts
  cochlea       | "Sugar Snail"       | :pink    | :coiled  | :green  | :carrion | :speckled | :beads
  favilla       | "Ember Tree"        | :scarlet | :forked  | :violet | :honey   | :haloed   | :stars
  ioculator     | "Jester's Antlers"  | :scarlet | :forked  | :violet | :aniseed | :speckled | :bells
  pyrobola      | "Firework Coral"    | :scarlet | :forked  | :violet | :aniseed | :speckled | :stars
  diaboli       | "Devil's Broom"     | :scarlet | :forked  | :violet | :carrion | :haloed   | :tufts
  pruinosa      | "Frost Stag"        | :ivory   | :forked  | :blue   | :aniseed | :haloed   | :tufts
  ossea         | "Bone Chimes"       | :ivory   | :forked  | :green  | :carrion | :dark     | :bells
  fallax        | "False Foxglove"    | :pink    | :forked  | :violet | :carrion | :dark     | :bells
  sepulcralis   | "Graveyard Cherry"  | :pink    | :forked  | :violet | :carrion | :speckled | :stars
  saltatrix     | "Dancing Poppy"     | :scarlet | :wavy    | :blue   | :aniseed | :speckled | :bells
  draconis      | "Dragon's Choir"    | :scarlet | :wavy    | :green  | :honey   | :haloed   | :bells
  cometes       | "Red Comet"         | :scarlet | :wavy    | :green  | :honey   | :haloed   | :stars
  ignea         | "Bonfire Sprite"    | :scarlet | :wavy    | :green  | :aniseed | :speckled | :stars
  gorgonea      | "Golden Gorgon"     | :amber   | :wavy    | :blue   | :aniseed | :haloed   | :tufts
  sirenis       | "Siren's Trumpet"   | :amber   | :wavy    | :blue   | :carrion | :haloed   | :bells
  fulminea      | "Electric Eel"      | :amber   | :wavy    | :violet | :aniseed | :speckled | :barbs
  submersa      | "Drowned Bride"     | :ivory   | :wavy    | :violet | :carrion | :speckled | :beads
  avari         | "Miser's Purse"     | :amber   | :caged   | :violet | :carrion | :dark     | :beads
  ferruginea    | "Rusty Rattrap"     | :amber   | :caged   | :violet | :carrion | :dark     | :barbs
  nivalis       | "Snow Crown"        | :ivory   | :caged   | :blue   | :aniseed | :dark     | :stars
  lemurum       | "Ghost Lantern"     | :ivory   | :caged   | :blue   | :aniseed | :haloed   | :barbs
  cupidinis     | "Cupid's Snare"     | :pink    | :caged   | :blue   | :honey   | :haloed   | :barbs
  spinosa       | "Briar Basket"      | :pink    | :caged   | :green  | :honey   | :dark     | :barbs
  plumosa       | "Powder Puff"       | :pink    | :caged   | :green  | :honey   | :dark     | :tufts
  aviaria       | "Goblin's Birdcage" | :pink    | :caged   | :green  | :carrion | :speckled | :beads
  scintilla     | "Falling Sparks"    | :scarlet | :weeping | :blue   | :honey   | :speckled | :stars
  ribesia       | "Currant Fountain"  | :scarlet | :weeping | :green  | :honey   | :speckled | :beads
  lucerna       | "Amber Chandelier"  | :amber   | :weeping | :blue   | :honey   | :haloed   | :beads
  lacrimosa     | "Toffee Tears"      | :amber   | :weeping | :blue   | :aniseed | :dark     | :beads
  piscatoris    | "Angler's Moon"     | :ivory   | :weeping | :blue   | :carrion | :haloed   | :barbs
  lugens        | "Mourning Snowdrop" | :ivory   | :weeping | :green  | :honey   | :dark     | :bells
  salicina      | "Fairy Willow"      | :pink    | :weeping | :blue   | :honey   | :dark     | :bells
  phoenicoptera | "Flamingo Mop"      | :pink    | :weeping | :green  | :honey   | :dark     | :tufts
}

pub Species is Json

table genus(arms: Arms) -> Str {
  :coiled  => "Volutaria"
  :forked  => "Furcella"
  :wavy    => "Undina"
  :caged   => "Caveola"
  :weeping => "Ploraria"
}

pub fn Species.latin_name(self) -> Text { "{genus(@arms)} {@name}" }

// These four pairs differ only in their tips.
const twins: List<Species> = [
  :ioculator, :pyrobola, :draconis, :cometes, :avari, :ferruginea, :spinosa, :plumosa,
]

// An egg is dealt only if it can be identified, and hail leaves nothing to tell twins apart by.
pub fn Species.is_dealt_in(self, weather: Weather) -> Bool {
  weather != :hail or not twins.has(self)
}

pub fn dealt_in(weather: Weather) -> List<Species> {
  claim every species: Species { result.has(species) == species.is_dealt_in(weather) }

  Species.all.filter(species => species.is_dealt_in(weather))
}

// What anyone would find who looked at this trait of an unspoiled specimen.
pub fn Species.reading(self, trait: Trait) -> Reading {
  claim result.trait() == trait
  claim result == :color(@color)
    or result == :arms(@arms)
    or result == :stain(@stain)
    or result == :scent(@scent)
    or result == :glow(@glow)
    or result == :tips(@tips)

  match trait {
    :color => :color(@color)
    :arms => :arms(@arms)
    :stain => :stain(@stain)
    :scent => :scent(@scent)
    :glow => :glow(@glow)
    :tips => :tips(@tips)
  }
}
