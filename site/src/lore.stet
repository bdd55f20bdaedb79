// What the field guide has to say about each species.
import ./rules/species { Species }

pub table about(species: Species) -> Str {
  :scorpio       => "Bees arrive in good faith, and leave with a grievance."
  :hamata        => "Blamed for most of the holes in gardeners’ cardigans."
  :leonina       => "Twitches when watched. Cats will sit facing it all night."
  :episcopi      => "Prefers vicarage lawns, and spreads only diagonally."
  :iudicis       => "Sits for three days, and then adjourns."
  :viduae        => "Comes up each year in the same spot, dressed for dinner."
  :porcelli      => "Pull an arm straight and it springs back, with a small squeal."
  :cochlea       => "Named by someone who saw it only through a window."
  :favilla       => "Cold to the touch, though hedgehogs still gather round it."
  :ioculator     => "Jingles faintly at solemn moments."
  :pyrobola      => "Goes off over about a week. Spectators should bring a chair."
  :diaboli       => "The ground beneath it is always suspiciously tidy."
  :pruinosa      => "Sheds its antlers at the first thaw. Two will never share a bed."
  :ossea         => "Clatters on nights when there is no wind."
  :fallax        => "Has twice won a prize at a flower show, both times outdoors."
  :sepulcralis   => "Blossoms wherever a dog has forgotten a bone."
  :saltatrix     => "Keeps perfect time, though nobody knows with what."
  :draconis      => "Each bell hums one note. Together they can curdle milk."
  :cometes       => "Returns to the same flower bed every seventy-six years."
  :ignea         => "Has been put out with a watering can more often than it deserves."
  :gorgonea      => "Snails that look at it stop moving. It can be hard to tell."
  :sirenis       => "Lures beetles onto the rockery."
  :fulminea      => "Sours radio reception as far as the shed."
  :submersa      => "Drifts in a current of its own, a long way from any pond."
  :avari         => "Makes ten million spores, and parts with none of them."
  :ferruginea    => "Has never caught a rat, but remains hopeful."
  :nivalis       => "Reigns for one morning, and abdicates by lunch."
  :lemurum       => "Always seems to be a few steps farther down the path."
  :cupidinis     => "Moths go in singly and come out in pairs."
  :spinosa       => "Easy to put a finger into."
  :plumosa       => "Dusts every passing nose a becoming shade of rose."
  :aviaria       => "Always found empty, with the perch still swinging."
  :scintilla     => "Best seen from a deck chair, at a prudent distance."
  :ribesia       => "Blackbirds try it once."
  :lucerna       => "Wood lice hold dances under it."
  :lacrimosa     => "Inconsolable, and very hard to get off a sleeve."
  :piscatoris    => "Dangles its hooks over the lawn. Something must be biting."
  :lugens        => "Arrives in autumn, and is sorry to have missed the spring."
  :salicina      => "The tiny picnic things beneath it have never been explained."
  :phoenicoptera => "Stands on one leg, having no choice."
}
