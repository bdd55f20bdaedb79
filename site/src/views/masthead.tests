import test_tabs { css }
import ../helpers { name_egg, open_egg, open_save }
import ../rules/helpers as rule_helpers { Save }
import ../rules/species { Species }

with test_tabs

test "an identified species is collected, and stays so for the next egg and the next visit" {
  tab = open_egg(:submersa, clicks: ["Slice thinly", "Slice deeply"])
  name_egg(tab, "Drowned Bride")
  tab.click("Find another egg")
  tab.reload()
  expect tab.is_visible("Egg no. 2")
  tab.click("Collected: 1")
  expect tab.texts(css(".collected")) == ["Drowned Bride"] and tab.count(css(".gap")) == 39
}

test "a lucky guess isn't collected, and the verdict says so" {
  tab = open_egg(:submersa)
  name_egg(tab, "Drowned Bride")
  expect tab.is_visible("Collected: 0")
  expect tab.is_visible("A guess doesn’t count toward your collection.")
}

test "the rules can be read in the middle of a round" {
  tab = open_egg(:submersa, clicks: ["Warm it", "How to play"])
  expect tab.has_text(css("dialog"), "The egg has 8, and needs 3 to hatch.")
  expect tab.has_text(
    css("dialog"),
    "Sun spoils the color, frost the stain, wind the scent, and hail the tips.",
  )
  expect tab.has_text(css("dialog"), "they never come up in hail")
  tab.click("Close")
  expect tab.count(css("dialog")) == 0 and tab.texts(css(".result")) == ["carrion"]
}

test "the hail mark comes after the wind mark, and only the twins have none" {
  tab = open_egg(:submersa, clicks: ["Collected: 0"])
  expect tab.texts(css(".legend > span")) == ["Fair", "Sun", "Frost", "Wind", "Hail"]
  expect tab.count(css("[aria-label='Wind mark missing'] + [aria-label='Hail mark missing']")) == 32
  expect tab.texts(css(".collection li:not(:has(.in-hail))")) == [
    "Jester's Antlers", "Firework Coral", "Dragon's Choir", "Red Comet",
    "Miser's Purse", "Rusty Rattrap", "Briar Basket", "Powder Puff",
  ]
  expect tab.has_text(css(".twins"), "have no hail mark")
}

test "the buttons at the top share one row, however narrow the window and however long the game" {
  set_time_limit(120s)
  tab = open_save(Save { egg_number: 1000, weather: :frost, unmarked: Species.all }.text())
  for width in [320, 390, 601, 1001] {
    tab.resize(width, 800)
    buttons = tab.bounding_boxes(css(".buttons button")).filter(box => box.width > 0.0)
    expect buttons.size == if width <= 390 { 2 } else { 3 }
    expect buttons.all(box => box.y == buttons[0].y and box.x + box.width <= F64(width))
  }
}
