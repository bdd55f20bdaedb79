import test_tabs { BrowserTab, css, open_tab }
import ../helpers { open_egg }

with test_tabs

test "each card gives its price, what it spoils, and how it would split the forty" {
  tab = open_egg(:ossea)
  expect tab.texts(css(".terms")) == [
    "Color for 1 portion", "Arms for 2 portions", "Stain for 1 portion",
    "Scent for 1 portion", "Glow for 1 portion", "Tips for 2 portions",
  ]
  expect tab.texts(css(".risk")) == [
    "Spoils scent", "Spoils scent and tips", "Spoils color and glow",
    "Spoils stain", "Spoils no other test", "Spoils stain",
  ]
  expect tab.texts(css("#warm .groups span")) == ["14", "13", "13"]
  expect tab.count(css("#warm [aria-label='honey leaves 14'] .is-honey")) == 1
  expect tab.texts(css(".portions p")) == ["5 portions to spare, and 3 to hatch from"]
}

test "a test shows its result, takes its portions and closes the tests that it spoils" {
  tab = open_egg(:ossea, clicks: ["Slice deeply"])
  expect tab.texts(css(".result")) == ["forked"]
  expect tab.texts(css(".portions strong")) == ["3 portions to spare"]
  expect tab.count(css(".portions .used")) == 2
  expect tab.is_disabled("Warm it") and tab.is_disabled("Wait three days")
  expect tab.texts(css(".excuse")) == ["Spoiled by the deep slice", "Spoiled by the deep slice"]
  expect tab.texts(css("#thin_slice .risk")) == ["Spoils no other test"]
  expect tab.texts(css("#thin_slice .groups span")) == ["4", "2", "2"]
}

test "a test that would eat into the last three portions is closed" {
  tab = open_egg(:ossea, clicks: ["Wait three days", "Warm it", "Slice thinly"])
  expect tab.texts(css("#deep_slice .excuse")) == ["Too few portions to spare"]
  expect not tab.is_disabled("Wait till dark")
}

test "pointing at a test previews its damage, and does none" {
  tab = open_egg(:ossea)
  tab.hover("Slice deeply")
  expect tab.texts(css(".threatened .name")) == ["Warm it", "Wait three days"]
  expect tab.count(css(".portions .at-stake")) == 2 and tab.count(css(".portions .used")) == 0
  tab.hover(css("h1"))
  expect tab.count(css(".threatened")) == 0
}

test "pressing a finished or spoiled test costs nothing" {
  set_time_limit(120s)
  tab = open_egg(:ossea)
  tab.double_click("Stain it")
  tab.focus("Slice thinly")
  tab.press("enter")
  expect tab.texts(css(".result")) == ["green"] and tab.count(css(".portions .used")) == 1
}

test "neither a reload nor a second tab mends the egg" {
  first = open_tab("/")
  second = open_tab("/")
  first.click("Stain it")
  second.click("Warm it")
  first.reload()
  expect first.is_disabled("Slice thinly") and second.is_disabled("Slice thinly")
  expect first.count(css(".result")) == 2
  expect first.texts(css(".result")) == second.texts(css(".result"))
}

test "what the weather spoiled is refused, and no card warns of spoiling it again" {
  sun = open_egg(:lemurum, weather: :sun)
  expect sun.is_disabled("Slice thinly")
  expect sun.texts(css("#thin_slice .excuse, #stain .risk"))
    == ["Spoiled by the sun", "Spoils glow"]

  frost = open_egg(:avari, weather: :frost)
  expect frost.is_disabled("Stain it") and frost.texts(css(".excuse")) == ["Spoiled by the frost"]
  expect frost.texts(css("#warm .risk, #long_wait .risk"))
    == ["Spoils no other test", "Spoils no other test"]

  wind = open_egg(:ossea, weather: :wind)
  expect wind.is_disabled("Warm it") and wind.texts(css(".excuse")) == ["Spoiled by the wind"]
  expect wind.texts(css("#thin_slice .risk, #deep_slice .risk"))
    == ["Spoils no other test", "Spoils tips"]
}

test "the cards give the wind's prices, and mark the two that have changed" {
  tab = open_egg(:ossea, weather: :wind)
  expect tab.texts(css(".terms")) == [
    "Color for 2 portions", "Arms for 2 portions", "Stain for 1 portion",
    "Scent for 1 portion", "Glow for 1 portion", "Tips for 1 portion",
  ]
  expect tab.texts(css(".has-new-price :is(.name, .repriced)"))
    == ["Slice thinly", "usually 1", "Wait three days", "usually 2"]
  expect open_egg(:ossea, weather: :sun).count(css(".has-new-price, .repriced")) == 0
}

test "the previews and the egg go by the wind's prices" {
  tab = open_egg(:ossea, weather: :wind)
  tab.hover("Wait three days")
  expect tab.count(css(".portions .at-stake")) == 1 and tab.count(css(".egg .at-stake")) == 1
  tab.hover("Slice thinly")
  expect tab.count(css(".portions .at-stake")) == 2 and tab.count(css(".egg .at-stake")) == 2
  tab.click("Slice thinly")
  tab.click("Wait three days")
  expect tab.count(css(".egg .thin_slice")) == 2 and tab.count(css(".egg .long_wait")) == 1
}

test "a bar's results stay in one order, whichever species comes first in the guide" {
  tab = open_egg(:ossea)
  expect stain_bar(tab) == ["blue leaves 14", "green leaves 13", "violet leaves 13"]
  tab.click("Slice thinly")
  expect stain_bar(tab) == ["blue leaves 6", "green leaves 2", "violet leaves 2"]
  tab.click("Wait till dark")
  expect stain_bar(tab) == ["blue leaves 2", "green leaves 2"]
}

fn stain_bar(tab: BrowserTab) -> List<Text?> {
  List.filled_by(
    tab.count(css("#stain .groups > span")),
    index => tab.attribute(css("#stain .groups > :nth-child({index + 1})"), "aria-label"),
  )
}
