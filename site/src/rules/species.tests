test "there are forty species, and no two share a title or all their traits" {
  expect Species.all.size == 40
  expect Set.of(Species.all.map(species => "{species.title}")).size == 40
  expect Set.of(Species.all.map(words_for)).size == 40
}

test "a species reads as its row of the table says" {
  expect words_for(:ossea) == "ivory forked green carrion dark bells"
  expect Species.ossea.latin_name() == "Furcella ossea"
}

fn words_for(species: Species) -> Text {
  Trait.all.map(trait => "{species.reading(trait).word()}").join(" ")
}

test "a species is left out of a weather just if what that spares can't tell it from another" {
  for weather in Weather.all {
    spared = Trait.all.filter(trait => weather.spoils != trait)
    expect dealt_in(weather) == Species.all.filter(
      species => Species.all.all(
        other => other == species
          or spared.any(trait => other.reading(trait) != species.reading(trait))
      )
    )
  }

  expect Weather.all.map(weather => dealt_in(weather).size) == [40, 40, 40, 40, 32]
}
