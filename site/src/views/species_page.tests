import test_tabs { css }
import ../helpers { look_up, name_egg, open_egg }

with test_tabs

test "a species' page compares it with the notes, and can be closed without naming it" {
  tab = open_egg(:ossea, clicks: ["Slice thinly", "Stain it"])
  look_up(tab, "Mourning Snowdrop")
  expect tab.texts(css("dialog .labeled"))
    == ["ivory", "weeping", "green", "honey", "dark", "bells"]
  expect tab.texts(css(".evidence"))
    == ["matches", "not tested", "matches", "spoiled", "spoiled", "not tested"]
  expect tab.is_visible("Naming it now would be a guess, as 2 species fit.")
  expect tab.is_visible("Commit to this name")
  tab.press("escape")
  expect tab.count(css("dialog")) == 0 and not tab.is_disabled("Slice deeply")
}

test "a species that's crossed off says why, and can't be named" {
  tab = open_egg(:ossea, clicks: ["Slice thinly", "Stain it"])
  look_up(tab, "Frost Stag")
  expect tab.is_visible("Ruled out by its stain.") and tab.is_visible("yours: green")
  expect not tab.is_visible("Commit to this name")
}

test "the guide can still be read after naming, but the name can't be changed" {
  tab = open_egg(:ossea)
  name_egg(tab, "Frost Stag")
  look_up(tab, "Bone Chimes")
  expect tab.is_visible("Furcella ossea") and not tab.is_visible("Commit to this name")
}
