import test_tabs { css }
import ../helpers { open_egg }

with test_tabs

test "the table lists the possible species with all their traits, and sorts them" {
  set_time_limit(120s)
  tab = open_egg(:ossea, clicks: ["Table", "Slice thinly", "Stain it"])
  expect tab.texts(css("tbody button")) == ["Bone Chimes", "Mourning Snowdrop"]
  expect tab.texts(css("tbody .labeled")).join(" ")
    == "ivory forked green carrion dark bells ivory weeping green honey dark bells"
  expect tab.texts(css("tbody .spoiled")) == ["carrion", "dark", "honey", "dark"]
  tab.click("Scent")
  expect tab.texts(css("tbody button")) == ["Mourning Snowdrop", "Bone Chimes"]
  tab.click("Bone Chimes")
  expect tab.is_visible("Furcella ossea")
}
