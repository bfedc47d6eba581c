import ./rules/examples {
  at, crowded_moves, first_seasons, game_after, idle, moves_in, one_move_short,
  three_homes_threatened, win_on, won_at_the_last, won_but_for_a_home, won_but_for_the_museum,
}

test "the advice follows what the village lacks" {
  museum = moves_in("m06")
  expect advice(game_after(moves_in("r2096")))?.starts_with("Build a museum") == true
  expect advice(game_after(moves_in("r2096 m06")))
      ?.starts_with("A town worth staying in needs 12 homes")
    == true
  expect advice(game_after(museum + idle(1)))
    == "Nobody can reach the right hind paddle. Build steps at or beside Seal Point."

  reached = museum + moves_in("r4346 s1")
  expect advice(game_after(reached + idle(2)))?.starts_with("Visitors are being turned away")
    == true
  later = reached + moves_in("e e e e e s3 s5 e")
  expect advice(game_after(later))
    == "The storm will cut Crab Hole and find no bone. Steer it with barriers."
  expect advice(game_after(later + idle(4)))?.starts_with("The storm has force to spare") == true
}

test "the advice is to move a threatened home before anything is built" {
  move_first = "Move what's on cracked ground before you end the season."
  museum = "Build a museum, well back from the brink, to take in the bones."
  for (moves, coins, on_cracks, words) in [
    (three_homes_threatened(), 35, 3, move_first),
    (three_homes_threatened() + moves_in("r6266 r4246"), 19, 1, move_first),
    (three_homes_threatened() + moves_in("r6266 r4246 r0306"), 11, 0, museum),
    (moves_in(""), 40, 1, move_first),
    (moves_in("r2096"), 32, 0, museum),
  ] {
    game = game_after(moves)
    expect (game.coins, warnings(game).size) == (coins, on_cracks) and advice(game) == words
  }
}

test "other advice stays when no move can be paid for, or the chapel needs the coins" {
  poor = game_after(three_homes_threatened() + moves_in("m96 r6266"))
  expect poor.coins == 3 and warnings(poor).size == 2
  expect advice(poor)
    == "Nobody can reach the right hind paddle. Build steps at or beside Seal Point."

  both = game_after(moves_in("r2040 e e e"), coast: :chapel_bay)
  expect both.coins == 63 and warnings(both).size == 1
  expect advice(both) == "Get more sand onto Crab Hole, or draw the storm elsewhere."
}

test "when no move can be paid for and nothing else needs advising, the advice is still to move" {
  game = game_after(crowded_moves() + moves_in("s2 s7 c55 s0 s1"))
  expect game.coins == 6 and warnings(game).size == 2
  expect warnings(game).all(it => it.ends_with("Moving it costs 8 coins, and the village has 6."))
  expect advice(game) == "Move what's on cracked ground before you end the season."
}

// One home has been lost and two are on cracks. Moving either would win the game.
test "the advice doesn't give the all-clear for a season that would empty the village" {
  game = game_after(crowded_moves() + moves_in("s2 s7"))
  expect game.after(:end_season)?.ending() == :abandoned
  expect game.after(:relocate(at(4, 4), at(5, 5)))?.after(:end_season)?.ending() == :won
  expect advice(game) == "Move what's on cracked ground before you end the season."
}

test "the advice promises a win for moving only while that would win" {
  home = won_but_for_a_home()
  promise = "Move what's on cracked ground, and the game is won."
  expect advice(game_after(home)) == promise
    and advice(game_after(won_but_for_the_museum())) == promise

  // These are short of coins, short of a home, and over.
  for moves in [home + moves_in("b5"), one_move_short(home), won_at_the_last()] {
    expect advice(game_after(moves)) != promise
  }
}

test "a win that's there for the moving is advised before the chapel, whose notice stays" {
  moves = first_seasons(win_on(:chapel_bay), 15) + moves_in("e s8 c56 e b5 e e")
  game = game_after(moves, coast: :chapel_bay)
  expect notice(game) is not none
  expect advice(game) == "Move what's on cracked ground, and the game is won."
}

test "the advice puts a barrier on the side that the sand comes from" {
  for (seasons, side) in [(14, "east"), (17, "west")] {
    game = game_after(moves_in("r2096 r4346 b9") + idle(seasons), coast: :turning_sands)
    expect steering_advice(game)
      == "The storm has force to spare. Put a barrier just {side} of some buried bones."
  }
}
