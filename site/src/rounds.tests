// Whole rounds in each weather, as the owner described them.
import test_tabs { BrowserTab, css }
import ./helpers { earned_marks, name_egg, open_egg, open_save }
import ./rules/weather { Weather }

with test_tabs

// Runs the test, and returns how many species are left.
fn left_after(tab: BrowserTab, label: Str) -> Int? {
  tab.click(label)
  tab.texts(css(".tally strong"))[0].to_int()
}

fn spare(tab: BrowserTab) -> Text { tab.texts(css(".portions strong"))[0] }

fn advice(tab: BrowserTab) -> Text {
  tab.click("Ask a mycologist")
  tab.texts(css(".notable"))[0]
}

test "README.md's example plays as it's shown" {
  tab = open_save(
    `{"egg_number":1,"collection":[],"round":{"species":"ossea","specimen":{"tests":[]}}}`
  )
  expect spare(tab) == "5 portions to spare" and tab.is_visible("40 of 40 still possible")
  expect left_after(tab, "Slice thinly") == 10
  expect tab.texts(css("#warm .excuse")) == ["Spoiled by the thin slice"]
  expect left_after(tab, "Stain it") == 2
  expect left_after(tab, "Slice deeply") == 1
  expect tab.texts(css(".result")) == ["ivory", "forked", "green"]
  tab.click("Name it Bone Chimes")
  tab.click("Skip ahead")
  expect tab.is_visible("Identified beyond doubt!") and tab.is_visible("Collected: 1")
}

test "Ghost Lantern in sun is identified, and grows up dyed" {
  tab = open_egg(:lemurum, weather: :sun)
  expect advice(tab) == "“Stain it. Whatever you find, you can still get to one name.”"
  expect left_after(tab, "Stain it") == 14
  expect left_after(tab, "Wait three days") == 3
  expect left_after(tab, "Warm it") == 1
  expect tab.texts(css(".result")) == ["blue", "aniseed", "barbs"]
  expect tab.texts(css(".excuse"))
    == ["Spoiled by the sun", "Too few portions to spare", "Spoiled by the dye"]
  name_egg(tab, "Ghost Lantern")
  expect tab.texts(css(".outcome, .damage")) == [
    "Identified beyond doubt!",
    "Yours grew from 4 of its 8 portions. It lost its color to the sun. It lost its glow to the dye.",
  ]
  expect tab.count(css(".hatchling .flesh[fill='url(#flesh-blue)']")) == 8
  expect tab.count(css(".lesson")) == 0 and earned_marks(tab) == ["sun"]
}

test "Bone Chimes in wind is identified by four tests" {
  tab = open_egg(:ossea, weather: :wind)
  expect advice(tab) == "“Wait till dark. Whatever you find, you can still get to one name.”"
  expect left_after(tab, "Wait till dark") == 14
  expect left_after(tab, "Stain it") == 7
  expect left_after(tab, "Wait three days") == 2 and spare(tab) == "2 portions to spare"
  expect left_after(tab, "Slice deeply") == 1
  name_egg(tab, "Bone Chimes")
  expect tab.texts(css(".damage")) == [
    "Yours grew from 3 of its 8 portions. It lost its scent to the wind. It lost its color to the dye. It lost its tips to the deep slice.",
  ]
}

test "Bone Chimes in wind runs out of portions, and is guessed" {
  tab = open_egg(:ossea, clicks: ["Slice thinly"], weather: :wind)
  expect spare(tab) == "3 portions to spare"
  tab.click("Wait three days")
  expect spare(tab) == "2 portions to spare"
  tab.click("Wait till dark")
  expect spare(tab) == "1 portion to spare" and tab.is_disabled("Slice deeply")
  expect tab.texts(css("#deep_slice .excuse")) == ["Too few portions to spare"]
  name_egg(tab, "Bone Chimes")
  expect tab.texts(css(".outcome")) == ["A lucky guess, from 2 that fit."]
  expect earned_marks(tab).is_empty()
  expect tab.texts(css(".lesson")) == [
    "You could have been sure until “Wait till dark”. The mycologist would have chosen “Slice deeply”.",
  ]
}

test "Miser's Purse in frost is misnamed, and the mycologist's route is for frost" {
  tab = open_egg(
    :avari,
    clicks: ["Slice thinly", "Wait till dark", "Wait three days"],
    weather: :frost,
  )
  name_egg(tab, "Toffee Tears")
  expect tab.texts(css(".damage"))
    == ["Yours grew from 4 of its 8 portions. It lost its scent to the thin slice."]
  expect tab.texts(css(".lesson")) == [
    "You could have been sure until “Slice thinly”. The mycologist would have chosen “Warm it”.",
  ]
  expect tab.texts(css(".routes div:last-child :is(dt, .step)"))
    == ["The mycologist kept 4 portions", "Warm it → 13", "Slice thinly → 4", "Wait three days → 1"]
}

test "Brass Fishhook in sun is made sure again by its second note, and grows up bleached" {
  tab = open_egg(:hamata, weather: :sun)
  expect left_after(tab, "Wait three days") == 8
  expect left_after(tab, "Wait till dark") == 2
  expect left_after(tab, "Warm it") == 2
  name_egg(tab, "Brass Fishhook")
  expect tab.texts(css(".lesson")) == [
    "You could have been sure until “Warm it”. The mycologist would have chosen “Slice deeply”.",
  ]
  expect tab.texts(css(".damage"))
    == ["Yours grew from 4 of its 8 portions. It lost its color to the sun."]
  expect tab.count(css(".hatchling .flesh[fill='url(#flesh-bleached)']")) == 8
  expect tab.count(css("#flesh-bleached")) == 1 and tab.count(css(".garden .is-amber")) == 0
  expect tab.texts(css(".verdict figcaption")) == ["If left untouched, and in the shade"]
}

test "Miser's Purse in fair weather is named while it could still have been made sure" {
  tab = open_egg(:avari, clicks: ["Slice thinly"])
  name_egg(tab, "Miser's Purse")
  expect tab.texts(css(".outcome, .lesson")) == [
    "A lucky guess, from 10 that fit.",
    "You could still have been sure. The mycologist would have chosen “Wait till dark”.",
  ]
}

test "an untouched egg has no scent in wind, and has it in frost" {
  (weather, whiffs) = each((Weather.wind, 0), (Weather.frost, 4))
  tab = open_egg(:cometes, weather: weather)
  name_egg(tab, "Red Comet")
  expect tab.count(css(".whiff")) == whiffs
}

test "Ghost Lantern in hail can't be waited for, and earns just the hail mark" {
  tab = open_egg(:lemurum, weather: :hail)
  expect tab.is_disabled("Wait three days") and tab.texts(css(".excuse")) == ["Spoiled by the hail"]
  expect tab.texts(css("#deep_slice .risk")) == ["Spoils scent"]
  expect tab.count(css(".repriced")) == 0 and tab.is_visible("40 of 40 still possible")
  expect left_after(tab, "Wait till dark") == 13
  expect left_after(tab, "Warm it") == 4
  expect left_after(tab, "Slice deeply") == 1
  expect tab.texts(css(".result")) == ["caged", "aniseed", "haloed"]
  name_egg(tab, "Ghost Lantern")
  expect tab.texts(css(".outcome, .damage")) == [
    "Identified beyond doubt!",
    "Yours grew from 4 of its 8 portions. It lost its tips to the hail. It lost its scent to the deep slice.",
  ]
  expect earned_marks(tab) == ["hail"] and tab.is_visible("Weather marks: 1 of 192")
}

test "Devil's Broom in hail hatches with no tufts, though it wasn't sliced deeply" {
  tab = open_egg(:diaboli, clicks: ["Wait till dark", "Warm it"], weather: :hail)
  expect left_after(tab, "Slice thinly") == 1 and spare(tab) == "2 portions to spare"
  name_egg(tab, "Devil's Broom")
  expect tab.texts(css(".damage")) == [
    "Yours grew from 5 of its 8 portions. It lost its tips to the hail. It lost its scent to the thin slice.",
  ]
  expect tab.count(css(".hatchling.is-scarlet .halo")) == 1
  expect tab.count(css(".hatchling .arm")) == 10 and tab.count(css(".garden .tip")) == 0
  expect tab.texts(css(".verdict figcaption")) == ["If left untouched, and under cover"]
}

test "Frost Stag in hail is named while it could still have been made sure" {
  tab = open_egg(:pruinosa, clicks: ["Wait till dark", "Warm it", "Slice thinly"], weather: :hail)
  name_egg(tab, "Frost Stag")
  expect tab.texts(css(".outcome, .lesson")) == [
    "A lucky guess, from 3 that fit.",
    "You could still have been sure. The mycologist would have chosen “Slice deeply”.",
  ]
  expect earned_marks(tab).is_empty()
}

test "in hail the mycologist promises one name from the start, though the guide lists the twins" {
  tab = open_egg(:ossea, weather: :hail)
  expect advice(tab) == "“Wait till dark. Whatever you find, you can still get to one name.”"
  tab.click("Stain it")
  name_egg(tab, "Bone Chimes")
  expect tab.texts(css(".lesson")) == [
    "You could have been sure until “Stain it”. The mycologist would have chosen “Wait till dark”.",
  ]
}
