import test_tabs { css, open_tab }
import ../helpers { look_up, name_egg, open_egg }

with test_tabs

test "a species' page compares it with the notes, and can be closed without naming it" {
  tab = open_egg(:ossea, clicks: ["Slice thinly", "Stain it"])
  look_up(tab, "Mourning Snowdrop")
  expect tab.texts(css("dialog .labeled"))
    == ["ivory", "weeping", "green", "honey", "dark", "bells"]
  expect tab.texts(css(".evidence"))
    == ["matches", "not tested", "matches", "spoiled", "spoiled", "not tested"]
  expect tab.is_visible("Naming it now would be a guess, as 2 species fit.")
  expect tab.is_visible("Commit to this name")
  tab.press("escape")
  expect tab.count(css("dialog")) == 0 and not tab.is_disabled("Slice deeply")
}

test "a species that's crossed off says why, and can't be named" {
  tab = open_egg(:ossea, clicks: ["Slice thinly", "Stain it"])
  look_up(tab, "Frost Stag")
  expect tab.is_visible("Ruled out by its stain.") and tab.is_visible("yours: green")
  expect not tab.is_visible("Commit to this name")
}

test "the guide can still be read after naming, but the name can't be changed" {
  tab = open_egg(:ossea)
  name_egg(tab, "Frost Stag")
  look_up(tab, "Bone Chimes")
  expect tab.is_visible("Furcella ossea") and not tab.is_visible("Commit to this name")
}

test "a species' page closes when another tab goes on to the next egg, and names nothing" {
  first = open_egg(:ossea)
  look_up(first, "Bone Chimes")
  second = open_tab("/")
  name_egg(second, "Bone Chimes")
  second.click("Find another egg")
  expect first.count(css("dialog")) == 0
  expect first.is_visible("Egg no. 2") and first.count(css(".egg .living")) == 8
  expect first.count(css(".verdict, .suspense")) == 0 and not first.is_disabled("Slice thinly")
}

test "a species' page stays open when another tab tests the same egg, and shows the new notes" {
  first = open_egg(:submersa)
  look_up(first, "Drowned Bride")
  second = open_tab("/")
  second.click("Slice thinly")
  second.click("Slice deeply")
  expect first.texts(css(".evidence"))
    == ["matches", "matches", "not tested", "spoiled", "not tested", "spoiled"]
  first.click("Commit to this name")
  first.click("Skip ahead")
  expect first.is_visible("Identified beyond doubt!")
}

test "a page that has closed with its egg stays closed if a new game deals one just like it" {
  tab = open_egg(:ossea)
  look_up(tab, "Bone Chimes")
  _ = open_egg(:avari)
  _ = open_egg(:ossea)
  expect tab.count(css("dialog")) == 0
}
