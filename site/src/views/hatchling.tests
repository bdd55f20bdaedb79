import test_tabs { BrowserTab, css, wait }
import ../drawing/shapes
import ../helpers { look_up, name_egg, open_egg }

with test_tabs

test "the egg trembles and unfurls before the verdict is given" {
  tab = open_egg(:submersa, clicks: ["Slice thinly", "Slice deeply"])
  tab.set_frame_rate(4)
  tab.click("Name it Drowned Bride")
  expect tab.count(css(".trembling .egg")) == 1 and tab.count(css(".test")) == 0
  wait(3s)
  arm = css(".hatchling .outer[data-portion='7'] .flesh")
  half_grown = tab.attribute(arm, "d")
  expect not tab.is_visible("Identified beyond doubt!")
  wait(5s)
  expect tab.attribute(arm, "d") != half_grown and tab.is_visible("Identified beyond doubt!")
}

test "sliced portions grow no arms, and spoiled traits don't show" {
  tab = open_egg(:cometes, clicks: ["Slice deeply", "Stain it"])
  name_egg(tab, "Red Comet")
  arms = List.filled_by(8, portion => tab.count(css(".hatchling [data-portion='{portion}']")))
  expect arms == [0, 0, 0, 2, 2, 2, 2, 2]
  expect tab.count(css(".hatchling .flesh[fill='url(#flesh-green)']")) == 10
  expect tab.count(css(".garden .tip, .garden .halo, .garden .whiff, .garden .is-scarlet")) == 0
}

test "what hatches is the real species, whatever it was named" {
  tab = open_egg(:cometes)
  name_egg(tab, "Bone Chimes")
  expect tab.count(css(".hatchling .flesh[fill='url(#flesh-scarlet)']")) == 16
  expect tab.count(css(".hatchling .tip[d='{shapes.tip_path(:stars)}']")) == 16
  expect tab.count(css(".hatchling .speckles")) == 0
  expect tab.count(css(".hatchling .halo")) == 1 and tab.count(css(".whiff .is-honey")) == 4
}

test "a reload during the hatching doesn't take the name back" {
  tab = open_egg(:cometes)
  look_up(tab, "Bone Chimes")
  tab.click("Commit to this name")
  tab.reload()
  expect tab.is_visible("You said Bone Chimes, but it was…")
}

test "a forked and speckled species hatches with two prongs on each arm, all speckled" {
  tab = open_egg(:pyrobola)
  name_egg(tab, "Firework Coral")
  expect tab.count(css(".hatchling .tip")) == 16 * 2
  expect tab.count(css(".hatchling .speckles")) == 16 * 3
}

test "with reduced motion, the fungus is fully grown as soon as it's named" {
  set_time_limit(120s)
  tab = open_egg(:cometes, clicks: ["Warm it"])
  tab.set_reduced_motion(true)
  look_up(tab, "Red Comet")
  tab.click("Commit to this name")
  expect tab.count(css(".trembling, .suspense")) == 0 and tab.is_focused(css(".verdict h2"))
  expect tab.texts(css(".outcome, .verdict h2"))
    == ["A lucky guess, from 14 that fit.", "Red Comet"]
  expect tab.count(css(".hatchling .arm")) == 14 and tab.count(css(".whiff")) == 4

  // After a reload a named egg is always fully grown, which gives a shape to compare with.
  arm = css(".hatchling .outer[data-portion='7'] .flesh")
  at_once = tab.attribute(arm, "d")
  tab.reload()
  expect tab.attribute(arm, "d") == at_once
}

test "the hatching waits while its tab is hidden" {
  tab = open_egg(:cometes)
  tab.set_frame_rate(4)
  look_up(tab, "Red Comet")
  tab.click("Commit to this name")
  wait(1s)
  tab.hide()
  wait(1m)
  tab.show()
  wait(1s)
  expect tab.is_visible("Skip ahead")
  wait(6s)
  expect tab.is_visible("A lucky guess, from 40 that fit.")
}

// The four whiffs start level, and only their CSS animation spreads them out.
test "with reduced motion, the styles' animations stop too" {
  set_time_limit(120s)
  tab = open_egg(:cometes)
  name_egg(tab, "Red Comet")
  expect whiff_heights(tab).size == 4
  tab.set_reduced_motion(true)
  expect whiff_heights(tab).size == 1
}

fn whiff_heights(tab: BrowserTab) -> Set<Int> {
  Set.of(tab.bounding_boxes(css(".whiff")).map(box => box.y.to_int() else panic("it has a place")))
}
