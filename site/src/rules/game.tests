import ./examples {
  at, crowded_moves, game_after, idle, moves_in, nearly_won, win_on, won_at_the_last,
  won_but_for_a_home, won_but_for_the_chapel, won_but_for_the_museum,
}

test "a move costs its price, and is refused without it" {
  var game = Game(:fossil_cliffs)
  game.play(:build_cottage(at(0, 6)))
  game.play(:build_barrier(4))
  game.play(:build_barrier(6))
  expect game.coins == 4
  expect game.play(:build_steps(0)) fails Refusal.too_dear
  expect game.play(:build_cottage(at(0, 0))) fails Refusal.in_the_sea
  game.play(:remove_barrier(4))
  expect game.coins == 4 and game.village.homes() == 5
}

test "a season pays, drifts the sand, fells what's cracked and cuts again" {
  game = game_after(idle(1))
  expect game.coins == 46 and game.season == 1
  expect game.shore.beaches == [5, 4, 4, 2, 4, 4, 3, 4, 5, 4]
  expect game.collection.waiting(game.cliff) == [:right_hind_paddle, :right_fore_paddle]
  expect game.homes_lost == 1 and game.village.homes() == 3
  expect game.cliff.is_cracked(at(3, 1)) and game.cliff.cracks.count(it => it) == 1
}

test "a home that's moved in time is saved" {
  game = game_after(moves_in("r2025 e"))
  expect game.homes_lost == 0 and game.village.buildings.get(at(2, 5)) == :cottage(0)
}

test "a bone is brought in once there's a museum, if steps reach it" {
  game = game_after(moves_in("m06 e e"))
  expect game.collection.bones() == [:right_fore_paddle]
  expect game.collection.waiting(game.cliff) == [:right_hind_paddle, :right_rear_ribs]
}

test "a museum that falls keeps its bones for the next one, and isn't counted as a home" {
  var game = game_after(moves_in("m31 e e"))
  expect not game.village.has_museum() and game.homes_lost == 1
  expect game.collection.bones() == [:right_fore_paddle]
}

test "left alone, the sea doesn't dig up the giant" {
  // Black Ven's cottage is moved back, or the village wouldn't last.
  var game = game_after(moves_in("r4346") + idle(season_count))
  expect game.ending() == :out_of_time
  expect game.collection.waiting(game.cliff).size == 9
  expect game.play(:end_season) fails Refusal.game_is_over
}

test "the third lost home empties the village" {
  game = game_after(moves_in("c31") + idle(season_count))
  expect game.ending() == :abandoned and game.homes_lost == 3 and game.season == 6
}

test "the game can be won with three stars, and only by its last move" {
  var game = Game(:fossil_cliffs)
  for move in win_on(:fossil_cliffs) {
    expect game.ending() is none
    game.play(move)
  }

  expect game.ending() == :won and game.season == 17
  expect game.is_unscathed() and game.is_quick()
}

test "a home on a crack holds up the win, until the move that clears it" {
  var game = game_after(won_but_for_a_home())
  expect game.is_skeleton_on_show() and game.village.homes() == 12 and game.coins == 12
  expect game.cliff.is_cracked(at(0, 5)) and game.ending() is none
  game.play(:relocate(at(0, 5), at(4, 6)))
  expect game.ending() == :won and game.coins == 4 and game.is_unscathed() and game.is_quick()
}

test "a home that holds up the win falls like any other, and the game goes on" {
  game = game_after(won_but_for_a_home() + idle(1))
  expect game.ending() is none
  expect game.village.homes() == 11 and game.homes_lost == 1 and game.coins == 46
}

test "the museum on a crack holds up the win too" {
  var game = game_after(won_but_for_the_museum())
  expect game.ending() is none and game.coins == 10
  game.play(:relocate(at(0, 5), at(6, 3)))
  expect game.ending() == :won and game.coins == 2
}

test "homes to spare don't make up for one on a crack" {
  var game = Game { ..game_after(won_but_for_a_home()), coins: 20 }
  game.play(:build_cottage(at(6, 6)))
  expect game.village.homes() == 13 and game.ending() is none
}

// Tries each building that's on a crack on every plot in turn, and leaves the rest to the rules.
fn after_clearing_the_cracks(take game: Game) -> Game {
  for from in all_plots.filter(plot => game.cliff.is_cracked(plot)) {
    for to in all_plots {
      game.play(:relocate(from, to)) catch _ { continue }
    }
  }

  game
}

// A home and the museum are on cracks, and new cottages fill the sound land one plot at a time.
test "a win by moving is promised just when moving wins, whatever the coins and the room" {
  var game = game_after(nearly_won() + moves_in("r4605 r6335 e"))
  expect game.village.threatened(game.cliff).size == 2

  var promises = 0
  for plot in all_plots {
    for coins in [0, 8, 15, 16, 99] {
      trial = Game { ..game, coins }
      expect trial.can_win_by_moving() == (after_clearing_the_cracks(trial).ending() == :won)
      if trial.can_win_by_moving() { promises += 1 }
    }

    game = Game { ..game, coins: 20 }.after(:build_cottage(plot)) else continue
  }

  expect promises > 0 and game.village.free_sites(game.cliff) == 0
}

test "the last storm's cracks don't count" {
  game = game_after(won_at_the_last())
  expect game.cliff.is_cracked(at(3, 6)) and game.village.buildings.has(at(3, 6))
  expect game.ending() == :won and game.season == 24
  expect game.village.homes() == 12 and game.coins == 210
}

test "the last storm may crack the chapel's ground, but a fall in the last season loses" {
  game = game_after(won_but_for_the_chapel(), coast: :chapel_bay)
  expect Game { ..game, season: 24 }.ending() == :won
  expect Game { ..game, season: 23 }.after(:end_season)?.ending() == :chapel_fallen
}

test "a win loses a star for a lost home, and another for taking over five years" {
  won = game_after(win_on(:fossil_cliffs))
  expect not Game { ..won, homes_lost: 1 }.is_unscathed()
  expect Game { ..won, season: 20 }.is_quick() and not Game { ..won, season: 21 }.is_quick()
  expect Game { ..won, season: 24 }.ending() == :won
}

test "twelve homes don't win without the skeleton on show" {
  won = game_after(win_on(:fossil_cliffs))
  expect Game { ..won, collection: Collection() }.ending() is none
}

test "all the bones aren't on show while there's no museum" {
  won = game_after(win_on(:fossil_cliffs))
  expect won.is_skeleton_on_show()

  // A storm over a bare beach at Crab Hole brings the museum down.
  var cliff = copy won.cliff, village = won.village
  cliff.fall()
  cliff.suffer_storm([4, 4, 4, 4, 4, 4, 0, 4, 4, 4], 1)
  village.lose_cracked(cliff)
  expect village.homes() == 12 and Game { ..won, village }.ending() is none
}

// This follows each home by its number, and knows nothing of how the cliff works.
test "a home that's lost was listed as threatened all through that turn" (moves: List<Move>) {
  var game = Game(:fossil_cliffs), warned = game.village.threatened(game.cliff)
  for move in moves.flat_map(move => [move, Move.end_season, move]) {
    next = game.after(move) else continue
    standing = next.village.buildings.values()
    for _, building in game.village.buildings {
      expect standing.has(building) or warned.has(building)
    }

    expect next.village.homes() + next.homes_lost == next.cottages_built

    threatened = next.village.threatened(next.cliff)
    warned = if move == :end_season { threatened } else { warned.filter(it => threatened.has(it)) }
    game = next
  }
}

// These figures came from a version that people have played. If they change, so do saved games.
test "a game in its last season has the coast, coins and buildings that it always had" {
  game = game_after(crowded_moves())
  expect game.ending() is none and game.season == 23 and game.coins == 50
  expect game.shore.beaches == [3, 5, 4, 6, 1, 5, 4, 4, 6, 1]
  expect game.cliff.edges == [7, 4, 5, 6, 4, 5, 3, 4, 4, 5]

  stretches = List.filled_by(stretch_count, stretch => stretch)
  expect stretches.filter(it => game.cliff.cracks[it]) == [4, 9]
  expect stretches.filter(it => game.village.steps[it]) == [4]
  expect stretches.filter(it => game.village.barriers[it]) == [3, 8]
  expect game.village.museum() == at(6, 3)
  expect game.village.buildings.map((plot, _) => "{plot.stretch},{plot.row}").sorted().join(" ")
    == "1,5 1,6 2,6 3,6 4,4 4,5 4,6 5,6 6,3 6,4 6,6 7,4 7,5 7,6 8,4 8,6 9,5"
}
