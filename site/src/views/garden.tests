import test_tabs { css }
import ../drawing/shapes
import ../helpers { open_egg }

with test_tabs

test "a fresh egg has eight living segments, and shows no trait" {
  tab = open_egg(:cometes)
  expect tab.count(css(".egg.is-unknown .living")) == 8
  expect tab.count(css(".egg .halo, .egg .bud, .egg .speck, .lens, .night")) == 0
}

test "waiting shows the glow and the tips, and feeds the slugs" {
  tab = open_egg(:cometes, clicks: ["Wait till dark", "Wait three days"])
  expect tab.count(css(".night")) == 1 and tab.count(css(".egg .halo")) == 1
  expect tab.count(css(".egg .short_wait")) == 1 and tab.count(css(".egg .long_wait")) == 2
  expect tab.count(css(".living .bud path[d='{shapes.tip_path(:stars)}']")) == 5
  expect tab.texts(css(".lens text")) == ["stars"]
}

test "a speckled egg shines only where it's alive, and a dark one not at all" {
  expect open_egg(:ignea, clicks: ["Wait till dark"]).count(css(".egg .speck")) == 7 * 5
  expect open_egg(:ossea, clicks: ["Wait till dark"]).count(css(".egg .speck, .egg .halo")) == 0
}

test "the dye covers the color that a slice had shown" {
  tab = open_egg(:cometes, clicks: ["Slice thinly"])
  expect tab.count(css(".egg.is-scarlet")) == 1
  tab.click("Stain it")
  expect tab.count(css(".egg.is-green")) == 1 and tab.count(css(".garden .is-scarlet")) == 0
}

test "the glow and the tips leave the egg when they're spoiled, but stay in the notes" {
  dyed = open_egg(:cometes, clicks: ["Wait till dark", "Stain it"])
  expect dyed.count(css(".egg .halo")) == 0 and dyed.texts(css(".result")) == ["green", "haloed"]
  cut = open_egg(:cometes, clicks: ["Wait three days", "Slice deeply"])
  expect cut.count(css(".egg .bud")) == 0 and cut.texts(css(".result")) == ["wavy", "stars"]
}

test "pointing at a test marks the living segments that it would take" {
  tab = open_egg(:cometes, clicks: ["Warm it"])
  tab.hover("Slice deeply")
  expect tab.count(css(".egg .at-stake")) == 2 and tab.count(css(".egg .living.at-stake")) == 2
}
