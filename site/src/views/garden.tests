import test_tabs { css }
import ../drawing/shapes
import ../helpers { open_egg }
import ../rules/weather { Weather }

with test_tabs

test "a fresh egg has eight living segments, and shows no trait" {
  tab = open_egg(:cometes)
  expect tab.count(css(".egg.is-unknown .living")) == 8
  expect tab.count(css(".egg .halo, .egg .bud, .egg .speck, .lens, .night")) == 0
}

test "waiting shows the glow and the tips, and feeds the slugs" {
  tab = open_egg(:cometes, clicks: ["Wait till dark", "Wait three days"])
  expect tab.count(css(".night")) == 1 and tab.count(css(".egg .halo")) == 1
  expect tab.count(css(".egg .short_wait")) == 1 and tab.count(css(".egg .long_wait")) == 2
  expect tab.count(css(".living .bud path[d='{shapes.tip_path(:stars)}']")) == 5
  expect tab.texts(css(".lens text")) == ["stars"]
}

test "a speckled egg shines only where it's alive, and a dark one not at all" {
  expect open_egg(:ignea, clicks: ["Wait till dark"]).count(css(".egg .speck")) == 7 * 5
  expect open_egg(:ossea, clicks: ["Wait till dark"]).count(css(".egg .speck, .egg .halo")) == 0
}

test "the dye covers the color that a slice had shown" {
  tab = open_egg(:cometes, clicks: ["Slice thinly"])
  expect tab.count(css(".egg.is-scarlet")) == 1
  tab.click("Stain it")
  expect tab.count(css(".egg.is-green")) == 1 and tab.count(css(".garden .is-scarlet")) == 0
}

test "the glow and the tips leave the egg when they're spoiled, but stay in the notes" {
  dyed = open_egg(:cometes, clicks: ["Wait till dark", "Stain it"])
  expect dyed.count(css(".egg .halo")) == 0 and dyed.texts(css(".result")) == ["green", "haloed"]
  cut = open_egg(:cometes, clicks: ["Wait three days", "Slice deeply"])
  expect cut.count(css(".egg .bud")) == 0 and cut.texts(css(".result")) == ["wavy", "stars"]
}

test "pointing at a test marks the living segments that it would take" {
  tab = open_egg(:cometes, clicks: ["Warm it"])
  tab.hover("Slice deeply")
  expect tab.count(css(".egg .at-stake")) == 2 and tab.count(css(".egg .living.at-stake")) == 2
}

// Only this weather draws these, in the garden and on the egg.
table signs(weather: Weather) -> (Str, Str) {
  :fair  => (".backdrop.in-fair", ".in-fair .egg")
  :sun   => (".backdrop .sun", ".egg .cracks")
  :frost => (".backdrop .flake", ".egg .rime")
  :wind  => (".backdrop .gust", ".egg.windblown .stuck-leaf")
  :hail  => (".backdrop .hailstone", ".egg .dent")
}

test "the weather is named, and the garden and the egg show it and no other" {
  (weather, name, deed) = each(
    (Weather.fair, "Weather: Fair", "unspoiled by the weather."),
    (Weather.sun, "Weather: Sun", "the sun has bleached out its color."),
    (Weather.frost, "Weather: Frost", "the frost has made it too hard to stain."),
    (Weather.wind, "Weather: Wind", "The wind has blown away this egg’s scent"),
    (Weather.hail, "Weather: Hail", "the hail has battered off its tips."),
  )
  tab = open_egg(:cometes, weather: weather)
  expect tab.is_visible(name) and tab.has_text(css(".story"), deed)
  expect tab.count(css(".egg.is-unknown .living")) == 8
    and tab.is_visible("40 of 40 still possible")
  for other in Weather.all {
    (in_garden, on_egg) = signs(other)
    expect (tab.count(css(in_garden)) > 0) == (other == weather)
    expect (tab.count(css(on_egg)) > 0) == (other == weather)
  }
}
