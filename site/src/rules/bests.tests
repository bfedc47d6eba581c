import ./examples { game_after, idle, one_move_short, win_on, won_at_the_last }

test "a win scores its stars and its seasons, and no other game scores" {
  won = win_on(:fossil_cliffs)
  expect score_of(game_after(won))?.in_words() == "3 stars in 17 seasons"
  expect score_of(game_after(won_at_the_last()))?.in_words() == "2 stars in 24 seasons"
  expect Score { stars: 1, seasons: 21 }.in_words() == "1 star in 21 seasons"
  expect score_of(game_after(one_move_short(won))) is none
    and score_of(game_after(idle(24))) is none
}

test "stars count before seasons" {
  var bests = Bests()
  for (stars, seasons, best) in [
    (2, 17, "2 stars in 17 seasons"),
    (3, 20, "3 stars in 20 seasons"),
    (2, 16, "3 stars in 20 seasons"),
    (3, 19, "3 stars in 19 seasons"),
    (3, 20, "3 stars in 19 seasons"),
  ] {
    bests.record(:chapel_bay, Score { stars, seasons })
    expect bests.on(:chapel_bay)?.in_words() == best and bests.on(:fossil_cliffs) is none
  }
}
