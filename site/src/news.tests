import ./rules/examples { game_after, moves_in, museum_threatened, two_homes_threatened }

test "the news tells what fell, what was found and what was cracked" {
  expect news(Game(:fossil_cliffs)) == [
    "Samphire Cottage fell into the sea.",
    "Uncovered: the right hind paddle.",
    "The storm cracked Blue Lias.",
    "Visitors spent 6 coins.",
  ]

  expect news(game_after(moves_in("m06 e e e"))) == [
    "The steps fell at Black Ven.",
    "Uncovered: the lower back and right front ribs.",
    "The storm cracked West Ness, Black Ven and Crab Hole.",
    "Visitors spent 5 coins.",
  ]
}

test "the news names each building that fell" {
  expect news(game_after(two_homes_threatened()))
      .filter(line => line.contains("into the sea"))
      .sorted()
    == ["Curlew Cottage fell into the sea.", "Tamarisk Cottage fell into the sea."]
  expect news(game_after(museum_threatened()))[0] == "The museum fell into the sea."
}

test "the news counts the bones that the museum took in" {
  expect news(game_after(moves_in("m06"))).has("The museum took in 1 bone.")
}
