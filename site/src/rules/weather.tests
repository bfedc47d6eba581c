// A saved game is only its moves, so a change to the weather would rewrite every game in progress.

test "all six years have the weather that saved games were played in" {
  titles = List.filled_by(season_count, season => weather_in(season).title)
  expect titles.chunks(4).map(year => year.join(" ")) == [
    "Squall Calm Gale Tempest",
    "Squall Calm Gale Tempest",
    "Gale Calm Gale Tempest",
    "Squall Calm Tempest Tempest",
    "Gale Squall Gale Tempest",
    "Gale Calm Tempest Tempest",
  ]
}

test "worse weather brings less sand and more cuts" {
  expect Weather.all.map(weather => "{weather.title} {weather.supply} {weather.force}")
    == ["Calm 4 0", "Squall 3 1", "Gale 2 2", "Tempest 1 3"]
}
