import ./helpers { specimen_after }

test "each test takes its portions in turn" {
  specimen = specimen_after([:warm, :deep_slice])
  expect specimen.living_portions() == 5 and specimen.spare_portions() == 2
  expect specimen.portions()
    == [some(:warm), some(:deep_slice), some(:deep_slice), none, none, none, none, none]
}

test "color can be read before staining, but not after" {
  expect specimen_after([:thin_slice, :stain]).tests.size == 2
  expect specimen_after([:stain, :thin_slice]) fails :spoiled(:test(:stain))
}

test "no order reads color, scent and stain together" {
  first = each(Test.thin_slice, Test.warm, Test.stain)
  second = each(Test.thin_slice, Test.warm, Test.stain)
  third = each(Test.thin_slice, Test.warm, Test.stain)
  expect specimen_after([first, second, third]) fails _
}

test "a test can't be repeated" {
  expect specimen_after([:short_wait, :short_wait]) fails :already_done
}

test "the last three portions are kept for hatching" {
  expect specimen_after([:long_wait, :warm, :thin_slice, :deep_slice]) fails :too_few_portions
  expect specimen_after([:long_wait, :deep_slice, :thin_slice]).possible_tests().is_empty()
}

test "a saved specimen that breaks the rules isn't loaded" {
  expect json.try_decode<Specimen>(`{"tests":["thin_slice","stain"]}`) is not none
  expect json.try_decode<Specimen>(`{"tests":["stain","thin_slice"]}`) is none
  expect json.try_decode<Specimen>(`{"tests":["warm","long_wait","deep_slice","thin_slice"]}`)
    is none
}

test "the weather closes its test from the start, and keeps the blame" {
  expect specimen_after([:thin_slice], weather: :sun) fails :spoiled(:weather(:sun))
  expect specimen_after([:stain, :thin_slice], weather: :sun) fails :spoiled(:weather(:sun))
  expect specimen_after([:warm, :stain], weather: :frost) fails :spoiled(:weather(:frost))
  expect specimen_after([:deep_slice, :warm], weather: :wind) fails :spoiled(:weather(:wind))
  expect specimen_after([:long_wait], weather: :hail) fails :spoiled(:weather(:hail))
  expect specimen_after([:deep_slice, :long_wait], weather: :hail) fails :spoiled(:weather(:hail))
}

test "in wind, a thin slice takes two portions and a long wait takes one" {
  expect specimen_after([:thin_slice, :long_wait], weather: :wind).portions()
    == [some(:thin_slice), some(:thin_slice), some(:long_wait), none, none, none, none, none]
  expect specimen_after([:stain, :long_wait, :deep_slice], weather: :wind).spare_portions() == 1
  expect specimen_after(
    [:short_wait, :long_wait, :deep_slice, :thin_slice],
    weather: :wind,
  ) fails :too_few_portions
}

test "a saved specimen is judged by its own weather, which is fair if it has none" {
  expect json.try_decode<Specimen>(`{"tests":[]}`) == Specimen(weather: :fair)
  expect json.try_decode<Specimen>(`{"tests":["thin_slice"],"weather":"sun"}`) is none
  expect json.try_decode<Specimen>(`{"tests":[],"weather":"fog"}`) is none
  expect json.try_decode<Specimen>(`{"tests":[],"weather":"hail"}`) == Specimen(weather: :hail)
  expect json.try_decode<Specimen>(`{"tests":["long_wait"],"weather":"hail"}`) is none

  only_in_fair = `{"tests":["thin_slice","short_wait","stain","deep_slice"],"weather":"wind"}`
  expect json.try_decode<Specimen>(only_in_fair) is none
  expect json.try_decode<Specimen>(only_in_fair.replace("wind", "fair")) is not none

  only_in_wind = `{"tests":["short_wait","stain","long_wait","deep_slice"],"weather":"wind"}`
  expect json.try_decode<Specimen>(only_in_wind) is not none
  expect json.try_decode<Specimen>(only_in_wind.replace("wind", "fair")) is none
}
