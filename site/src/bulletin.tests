import ./rules/examples {
  at, chapel_cut_at_the_last, crowded_and_out_of_time, crowded_moves, first_seasons, game_after,
  idle, moves_in, museum_threatened, one_move_short, three_homes_threatened, two_homes_threatened,
  win_on, won_at_the_last, won_but_for_a_home, won_but_for_the_chapel, won_but_for_the_museum,
}

test "the news tells what fell, what was found and what was cracked" {
  expect news(Game(:fossil_cliffs)) == [
    "Samphire Cottage fell into the sea.",
    "Uncovered: the right hind paddle.",
    "The storm cracked Blue Lias.",
    "Visitors spent 6 coins.",
  ]

  expect news(game_after(moves_in("m06 e e e"))) == [
    "The steps fell at Black Ven.",
    "Uncovered: the lower back and right front ribs.",
    "The storm cracked West Ness, Black Ven and Crab Hole.",
    "Visitors spent 5 coins.",
  ]
}

test "the news names each building that fell" {
  expect news(game_after(two_homes_threatened()))
      .filter(line => line.contains("into the sea"))
      .sorted()
    == ["Curlew Cottage fell into the sea.", "Tamarisk Cottage fell into the sea."]
  expect news(game_after(museum_threatened()))[0] == "The museum fell into the sea."
}

test "the news counts the bones that the museum took in" {
  expect news(game_after(moves_in("m06"))).has("The museum took in 1 bone.")
}

test "the advice follows what the village lacks" {
  museum = moves_in("m06")
  expect advice(game_after(moves_in("r2096")))?.starts_with("Build a museum") == true
  expect advice(game_after(moves_in("r2096 m06")))
      ?.starts_with("A town worth staying in needs 12 homes")
    == true
  expect advice(game_after(museum + idle(1)))
    == "Nobody can reach the right hind paddle. Build steps at or beside Seal Point."

  reached = museum + moves_in("r4346 s1")
  expect advice(game_after(reached + idle(2)))?.starts_with("Visitors are being turned away")
    == true
  later = reached + moves_in("e e e e e s3 s5 e")
  expect advice(game_after(later))
    == "The storm will cut Crab Hole and find no bone. Steer it with barriers."
  expect advice(game_after(later + idle(4)))?.starts_with("The storm has force to spare") == true
}

test "the advice is to move a threatened home before anything is built" {
  move_first = "Move what's on cracked ground before you end the season."
  museum = "Build a museum, well back from the brink, to take in the bones."
  for (moves, coins, on_cracks, words) in [
    (three_homes_threatened(), 35, 3, move_first),
    (three_homes_threatened() + moves_in("r6266 r4246"), 19, 1, move_first),
    (three_homes_threatened() + moves_in("r6266 r4246 r0306"), 11, 0, museum),
    (moves_in(""), 40, 1, move_first),
    (moves_in("r2096"), 32, 0, museum),
  ] {
    game = game_after(moves)
    expect (game.coins, warnings(game).size) == (coins, on_cracks) and advice(game) == words
  }
}

test "other advice stays when no move can be paid for, or the chapel needs the coins" {
  poor = game_after(three_homes_threatened() + moves_in("m96 r6266"))
  expect poor.coins == 3 and warnings(poor).size == 2
  expect advice(poor)
    == "Nobody can reach the right hind paddle. Build steps at or beside Seal Point."

  both = at_chapel_bay("r2040 e e e")
  expect both.coins == 63 and warnings(both).size == 1
  expect advice(both) == "Get more sand onto Crab Hole, or draw the storm elsewhere."
}

test "when no move can be paid for and nothing else needs advising, the advice is still to move" {
  game = game_after(crowded_moves() + moves_in("s2 s7 c55 s0 s1"))
  expect game.coins == 6 and warnings(game).size == 2
  expect warnings(game).all(it => it.ends_with("Moving it costs 8 coins, and the village has 6."))
  expect advice(game) == "Move what's on cracked ground before you end the season."
}

test "eight coins are enough to be offered a move, and with seven every warning gives the price" {
  exact = game_after(moves_in("m06 b0"))
  expect exact.coins == 8
  expect warnings(exact) == ["Samphire Cottage falls when this season ends, unless you move it."]

  short = game_after(three_homes_threatened() + moves_in("c06 b0"))
  expect warnings(short).sorted() == ["Samphire", "Tamarisk", "Thrift"].map(name => {
    "{name} Cottage falls when this season ends. Moving it costs 8 coins, and the village has 7."
  })
}

test "nobody is warned once the game is over" {
  expect warnings(Game(:fossil_cliffs))
    == ["Samphire Cottage falls when this season ends, unless you move it."]
  expect warnings(game_after(win_on(:fossil_cliffs))) == []

  over = game_after(crowded_and_out_of_time())
  expect over.village.threatened(over.cliff).size == 1 and warnings(over) == []
}

// One home has been lost and two are on cracks. Moving either would win the game.
test "the advice doesn't give the all-clear for a season that would empty the village" {
  game = game_after(crowded_moves() + moves_in("s2 s7"))
  expect game.after(:end_season)?.ending() == :abandoned
  expect game.after(:relocate(at(4, 4), at(5, 5)))?.after(:end_season)?.ending() == :won
  expect advice(game) == "Move what's on cracked ground before you end the season."
}

test "the advice promises a win for moving only while that would win" {
  home = won_but_for_a_home()
  promise = "Move what's on cracked ground, and the game is won."
  expect advice(game_after(home)) == promise
    and advice(game_after(won_but_for_the_museum())) == promise

  // These are short of coins, short of a home, and over.
  for moves in [home + moves_in("b5"), one_move_short(home), won_at_the_last()] {
    expect advice(game_after(moves)) != promise
  }
}

fn at_chapel_bay(moves: Str) -> Game { game_after(moves_in(moves), coast: :chapel_bay) }

test "the notice and its advice come in the season whose storm will crack the chapel's plot" {
  expect notice(at_chapel_bay("r2096 e e")) is none

  winter = at_chapel_bay("r2096 e e e")
  expect notice(winter) == "This season's storm will crack the ground under the chapel."
  expect advice(winter) == "Get more sand onto Crab Hole, or draw the storm elsewhere."
  expect notice(at_chapel_bay("r2096 e e e b6")) is none
}

test "on a crack, the chapel has its own warning whatever the coins, and there's no advice" {
  for game in [
    at_chapel_bay("r2096 e e e e"),
    at_chapel_bay("r2096 e e e e c06 c16 m26"),
    game_after(won_but_for_the_chapel(), coast: :chapel_bay),
  ] {
    expect warnings(game) == ["The chapel falls when this season ends. It can't be moved."]
    expect toll(game) == "1 building will fall" and notice(game) is none and advice(game) is none
    expect news(game)[0] == "The chapel fell into the sea."
  }
}

test "there's no notice of the last storm, whose cracks don't count" {
  game = game_after(chapel_cut_at_the_last(), coast: :chapel_bay)
  expect game.season == 23 and game.after(:end_season)?.is_chapel_on_crack() == true
  expect notice(game) is none and advice(game)?.starts_with("Nobody can reach") == true
}

test "a win that's there for the moving is advised before the chapel, whose notice stays" {
  moves = first_seasons(win_on(:chapel_bay), 15) + moves_in("e s8 c56 e b5 e e")
  game = game_after(moves, coast: :chapel_bay)
  expect notice(game) is not none
  expect advice(game) == "Move what's on cracked ground, and the game is won."
}

test "the advice puts a barrier on the side that the sand comes from" {
  for (seasons, side) in [(14, "east"), (17, "west")] {
    game = game_after(moves_in("r2096 r4346 b9") + idle(seasons), coast: :turning_sands)
    expect steering_advice(game)
      == "The storm has force to spare. Put a barrier just {side} of some buried bones."
  }
}
