import test_tabs { css }
import ../helpers { name_egg, open_egg }

with test_tabs

test "when one species is left, naming it identifies the egg" {
  tab = open_egg(:ossea, clicks: [
    "Slice thinly",
    "Stain it",
    "Slice deeply",
    "Name it Bone Chimes",
    "Skip ahead",
  ])
  expect tab.texts(css(".outcome, .verdict h2")) == ["Identified beyond doubt!", "Bone Chimes"]
  expect tab.texts(css(".damage")) == [
    "Yours grew from 4 of its 8 portions. It lost its scent to the thin slice. It lost its color to the dye. It lost its tips to the deep slice.",
  ]
}

test "a species that glows loses that to the dye, even if it has been read" {
  tab = open_egg(:lemurum, clicks: ["Slice thinly", "Wait till dark", "Slice deeply", "Stain it"])
  name_egg(tab, "Ghost Lantern")
  expect tab.texts(css(".damage")) == [
    "Yours grew from 3 of its 8 portions. It lost its scent to the thin slice. It lost its tips to the deep slice. It lost its color and glow to the dye.",
  ]
}

test "a dark species has no glow to lose, whatever it's named, though the dye still spoils the test" {
  tab = open_egg(:avari)
  expect tab.has_text(css("#stain"), "Spoils color and glow")
  tab.click("Stain it")
  expect tab.is_disabled("Wait till dark")
    and tab.has_text(css("#short_wait"), "Spoiled by the dye")
  name_egg(tab, "Electric Eel")
  expect tab.texts(css(".outcome, .damage")) == [
    "You said Electric Eel, but it was…",
    "Yours grew from 7 of its 8 portions. It lost its color to the dye.",
  ]
}

test "at a dead end the player has to guess, and may be lucky" {
  tab = open_egg(:avari, clicks: ["Slice deeply", "Slice thinly"])
  expect tab.has_text(css(".next-step"), "No test that’s left can tell these 2 apart.")
  name_egg(tab, "Miser's Purse")
  expect tab.texts(css(".outcome")) == ["A lucky guess, from 2 that fit."]
}

test "a wrong name is answered with the right one and its plate" {
  tab = open_egg(:avari)
  name_egg(tab, "Red Comet")
  expect tab.texts(css(".outcome, .verdict h2"))
    == ["You said Red Comet, but it was…", "Miser's Purse"]
  expect tab.count(css(".verdict .is-amber")) == 1
  expect tab.texts(css(".lore")) == ["Makes ten million spores, and parts with none of them."]
}

test "the next egg is whole, even if its button is double-clicked" {
  set_time_limit(120s)
  tab = open_egg(:avari, clicks: ["Stain it"])
  name_egg(tab, "Miser's Purse")
  tab.double_click("Find another egg")
  expect tab.texts(css(".tally")) == ["40 of 40 still possible"]
  expect tab.count(css(".egg .living")) == 8 and not tab.is_disabled("Slice thinly")
}

test "the verdict sets the player's tests beside a route that identifies the egg" {
  tab = open_egg(:avari, clicks: ["Slice deeply", "Slice thinly"])
  name_egg(tab, "Rusty Rattrap")
  expect tab.texts(css(".routes div:first-child :is(dt, .step)"))
    == ["You kept 5 portions", "Slice deeply → 8", "Slice thinly → 2"]
  expect tab.texts(css(".routes div:last-child :is(dt, .step)")) == [
    "The mycologist kept 3 portions",
    "Slice thinly → 10",
    "Wait till dark → 4",
    "Stain it → 2",
    "Wait three days → 1",
  ]
}

test "the mycologist's route is for the real species, and not for the one that was named" {
  tab = open_egg(:avari)
  name_egg(tab, "Drowned Bride")
  expect tab.texts(css(".step")) == [
    "No tests",
    "Slice thinly → 10",
    "Wait till dark → 4",
    "Stain it → 2",
    "Wait three days → 1",
  ]
}
