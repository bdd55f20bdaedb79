import test_tabs { css }
import ../helpers { open_egg }

with test_tabs

test "the table lists the possible species with all their traits, and sorts them" {
  set_time_limit(120s)
  tab = open_egg(:ossea, clicks: ["Table", "Slice thinly", "Stain it"])
  expect tab.texts(css("tbody button")) == ["Bone Chimes", "Mourning Snowdrop"]
  expect tab.texts(css("tbody .labeled")).join(" ")
    == "ivory forked green carrion dark bells ivory weeping green honey dark bells"
  expect tab.texts(css("tbody .spoiled")) == ["carrion", "dark", "honey", "dark"]
  tab.click("Scent")
  expect tab.texts(css("tbody button")) == ["Mourning Snowdrop", "Bone Chimes"]
  tab.click("Bone Chimes")
  expect tab.is_visible("Furcella ossea")
}

test "the table strikes out what the hail or the dye spoiled, but not what was read first" {
  set_time_limit(120s)
  tab = open_egg(:ossea, clicks: ["Table", "Wait till dark"], weather: :hail)
  expect tab.count(css("tbody button")) == 14 and tab.count(css("tbody .spoiled")) == 14
  expect tab.count(css("tbody tr > :last-child .spoiled")) == 14
  tab.click("Stain it")
  expect tab.texts(css("tbody button, tbody .spoiled")).chunks(3).map(row => row.join(", ")) == [
    "Honey Scorpion, amber, barbs",
    "Piglet's Tail, pink, tufts",
    "Bone Chimes, ivory, bells",
    "Briar Basket, pink, barbs",
    "Powder Puff, pink, tufts",
    "Mourning Snowdrop, ivory, bells",
    "Flamingo Mop, pink, tufts",
  ]
}
