import test_tabs { BrowserTab, css, wait }
import ./helpers { open_egg }

with test_tabs

// These are for the taps that have to count. test/taps.py has the double taps on a slow phone.

fn tap_at(tab: BrowserTab, target: Str, x: F64, y: F64) {
  tab.finger_down(target, x, y)
  tab.finger_up()
}

test "quick taps on different cards all count" {
  set_time_limit(120s)
  tab = open_egg(:submersa)
  for label in ["Slice thinly", "Slice deeply", "Name it Drowned Bride"] { tab.tap(label) }
  expect tab.is_visible("Collected: 1")
}

test "a tap beside the last counts only if it's half a second later, or over 60 pixels away" {
  set_time_limit(120s)
  (pause, apart, spare) = each((490ms, 55.0, 4), (510ms, 55.0, 2), (0ms, 65.0, 2))
  tab = open_egg(:submersa)
  first = tab.bounding_box("Slice thinly")
  gap = tab.bounding_box("Slice deeply").x - first.x - first.width
  tap_at(tab, "Slice thinly", first.width - 20.0, 10.0)
  wait(pause)
  tap_at(tab, "Slice deeply", apart - 20.0 - gap, 10.0)
  expect tab.texts(css(".portions strong")) == ["{spare} portions to spare"]
}

test "each quick tap in a run is dropped, until one comes over half a second after the last" {
  set_time_limit(120s)
  tab = open_egg(:submersa)
  first = tab.bounding_box("Slice thinly")
  gap = tab.bounding_box("Slice deeply").x - first.x - first.width
  tap_at(tab, "Slice thinly", first.width - 20.0, 10.0)
  expect tab.texts(css(".portions strong")) == ["4 portions to spare"]
  for (pause, spare) in [(400ms, 4), (400ms, 4), (600ms, 2)] {
    wait(pause)
    tap_at(tab, "Slice deeply", 50.0 - 20.0 - gap, 10.0)
    expect tab.texts(css(".portions strong")) == ["{spare} portions to spare"]
  }
}

test "a key counts, even just after a double tap" {
  set_time_limit(120s)
  tab = open_egg(:submersa)
  for _ in 0..2 { tab.tap("Slice thinly") }
  tab.press_in("Slice deeply", "enter")
  expect tab.texts(css(".result")) == ["ivory", "wavy"]
}
