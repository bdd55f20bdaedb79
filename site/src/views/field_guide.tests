import test_tabs { css, open_tab, wait }
import ../helpers { look_up, name_egg, open_egg }

with test_tabs

test "the guide opens with a plate for each of forty species" {
  tab = open_tab("/")
  expect tab.count(css(".possible .plate")) == 40
  expect tab.count(css(".possible .arm")) == 40 * 16
  expect tab.count(css(".possible .fungus.is-scarlet")) == 10
  expect tab.count(css(".possible .halo")) == 13
}

test "each result crosses off the species that it contradicts, with the latest on top" {
  tab = open_egg(:ossea, clicks: ["Slice deeply", "Slice thinly"])
  wait(2s)
  expect tab.texts(css(".tally")) == ["2 of 40 still possible"]
  expect tab.texts(css(".possible .title")) == ["Frost Stag", "Bone Chimes"]
  expect tab.texts(css(".guide h3"))
    == ["Color: ivory crossed off 6", "Arms: forked crossed off 32"]
  expect tab.texts(css(".by-color .title")) == [
    "Ember Tree", "Jester's Antlers", "Firework Coral", "Devil's Broom", "False Foxglove",
    "Graveyard Cherry",
  ]
  expect tab.count(css(".by-arms .cross")) == 32
}

test "the species that are left show the traits that haven't been read" {
  tab = open_egg(:ossea, clicks: ["Slice deeply", "Slice thinly"])
  wait(2s)
  expect tab.texts(css(".trait:not(.spoiled)"))
    == ["Stain blue", "Glow haloed", "Stain green", "Glow dark"]
  expect tab.texts(css(".trait.spoiled"))
    == ["Scent aniseed", "Tips tufts", "Scent carrion", "Tips bells"]
  tab.hover("Wait till dark")
  expect tab.texts(css(".trait.considered")) == ["Glow haloed", "Glow dark"]
}

test "a result that every remaining species shares crosses off none" {
  tab = open_egg(:submersa, clicks: ["Slice deeply", "Slice thinly", "Stain it"])
  wait(2s)
  expect tab.texts(css(".guide h3"))[0] == "Stain: violet crossed off 0"
  expect tab.texts(css(".possible .title")) == ["Drowned Bride"]
}

test "species are crossed off where they stand before they're filed away" {
  tab = open_egg(:ossea, clicks: ["Slice deeply"])
  expect tab.count(css(".possible .cross")) == 32 and tab.count(css(".crossed-off")) == 0
  wait(2s)
  expect tab.count(css(".possible .cross")) == 0 and tab.count(css(".crossed-off .cross")) == 32
}

test "a new egg wipes the crosses, even those that weren't filed yet" {
  tab = open_egg(:ossea, clicks: ["Slice deeply"])
  name_egg(tab, "Bone Chimes")
  tab.click("Find another egg")
  wait(2s)
  expect tab.count(css(".possible .entry")) == 40 and tab.count(css(".cross")) == 0
}

test "what the weather spoiled is shown as spoiled, in the guide and on a species' page" {
  tab = open_egg(:hamata, clicks: ["Wait till dark"], weather: :sun)
  wait(2s)
  expect tab.texts(css(".trait.spoiled small")) == List.filled(13, Text("Color"))
  look_up(tab, "Brass Fishhook")
  expect tab.texts(css(".evidence"))
    == ["spoiled", "not tested", "not tested", "not tested", "matches", "not tested"]
}
