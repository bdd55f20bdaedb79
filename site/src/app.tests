import test_tabs { BrowserTab, css, open_tab, wait }
import ./helpers { look_up, name_egg, open_egg }
import ./rules/weather { Weather }

with test_tabs

test "a round can be played from the keyboard without losing the focus" {
  tab = open_egg(:submersa)
  tab.press_in("Slice thinly", "enter")
  expect tab.texts(css(".story")) == ["Held up to the light, the flesh is ivory."]
  tab.press("tab")
  tab.press("enter")
  expect tab.texts(css(".story")) == ["Folded up in the jelly are tiny wavy arms."]
  tab.press_in("Name it Drowned Bride", "enter")
  expect tab.is_focused("Skip ahead")
  tab.press("enter")
  expect tab.is_focused(css(".verdict h2"))
  tab.press_in("Find another egg", "enter")
  expect tab.is_focused(css("#bench"))
}

test "the page fits a phone, and scrolls back to the garden for the hatching" {
  set_time_limit(180s)
  tab = open_egg(:lugens)
  tab.resize(360, 700)
  tab.set_frame_rate(4)
  expect not tab.overflows_horizontally(css("html"))
  look_up(tab, "Flamingo Mop")
  tab.click("Commit to this name")
  wait(1s)
  expect -1.0 <= tab.bounding_box(css("#garden")).y < 400.0
  tab.click("Skip ahead")
  expect not tab.overflows_horizontally(css("html"))
}

test "on a phone that's held sideways, the grown fungus is in view" {
  set_time_limit(180s)
  tab = open_egg(:submersa, clicks: ["Slice thinly", "Slice deeply"])
  tab.resize(740, 360)
  tab.set_frame_rate(4)
  tab.click("Name it Drowned Bride")
  wait(8s)
  fungus = tab.bounding_box(css(".hatchling"))
  expect fungus.y >= 0.0 and fungus.y + fungus.height <= 360.0
}

// A phone both ways up, a zoomed laptop, and short and tall windows with two columns.
const windows = [(360, 640), (568, 300), (683, 330), (1100, 450), (1600, 560), (1600, 900)]

test "in a window of any shape, the whole garden is in view from the naming to the verdict" {
  set_time_limit(300s)

  // The page is left near its top by the first species, and scrolled down by the last.
  title = each("Honey Scorpion", "Flamingo Mop")
  tab = open_egg(:lugens)
  tab.set_frame_rate(4)
  for (width, height) in windows {
    tab.resize(width, height)
    tab.hover(css("h1"))
    look_up(tab, title)
    tab.click("Commit to this name")
    wait(2s)
    expect is_in_view(tab, "#garden", height) and is_in_view(tab, ".suspense button", height)
    tab.press("enter")
    expect is_in_view(tab, "#garden", height) and is_in_view(tab, ".verdict h2", height)
    tab.click("Find another egg")
  }
}

// These have the most losses, two lines of lore, four tests, a reminder and a lesson.
test "at 1366×768, the garden and the whole of the longest verdict are in view" {
  set_time_limit(300s)
  (weather, third) = each((Weather.sun, "Warm it"), (Weather.wind, "Wait three days"))
  tab = open_egg(
    :pyrobola,
    clicks: ["Wait till dark", "Stain it", third, "Slice deeply"],
    weather: weather,
  )
  tab.resize(1366, 768)
  tab.set_frame_rate(4)
  name_egg(tab, "Firework Coral")
  expect tab.count(css(".reminder, .lesson")) == 2
  for _ in 0..2 {
    wait(1s)
    expect ["#garden", ".verdict", ".verdict button"].all(part => is_in_view(tab, part, 768))
    tab.reload()
  }

  tab.resize(1366, 620)
  expect is_in_view(tab, ".verdict button", 620)
}

test "at 1366×768, six species are in view with their traits" {
  set_time_limit(120s)
  tab = open_egg(:lemurum, clicks: ["Slice thinly", "Stain it"])
  tab.resize(1366, 768)
  wait(2s)
  expect tab.count(css(".possible .entry")) == 6 and tab.count(css(".possible .trait")) == 24
  expect is_in_view(tab, ".possible", 768)
}

// A page scrolls by whole pixels, so a box may be a fraction of one over the edge.
fn is_in_view(tab: BrowserTab, selector: Str, window_height: Int) -> Bool {
  box = tab.bounding_box(css(selector))
  box.y > -1.0 and box.y + box.height < F64(window_height) + 1.0
}

test "random use doesn't break the page" {
  set_time_limit(300s)
  tab = open_tab("/")
  tab.set_frame_rate(4)
  tab.run_random_steps(30)
}
