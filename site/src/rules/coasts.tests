import ./examples { at, game_after, moves_in, win_on, won_but_for_the_chapel }
import ./forecast { forecast }
import ./game { Game }
import ./village { Refusal }

test "the coasts start alike, but for their cliffs and the bones that those have let go" {
  first = Game(:fossil_cliffs)
  for coast in Coast.all {
    game = Game(coast)
    expect (game.shore, game.cliff.cracks, game.coins) == (first.shore, first.cliff.cracks, 40)
    expect game.village.homes() == 4 and game.village.steps == first.village.steps
  }

  sands = Game(:turning_sands)
  expect sands.collection.waiting(sands.cliff)
    == [:right_rear_ribs, :right_front_ribs, :right_fore_paddle]
}

test "each later coast can be won with three stars, as its 19th season ends" {
  (coast, coins) =
    each((Coast.chapel_bay, 144), (Coast.turning_sands, 156), (Coast.wreckers_cove, 122))
  var game = Game(coast)
  for move in win_on(coast) { game.play(move) }
  expect game.ending() == :won and game.season == 19 and game.coins == coins
  expect game.is_unscathed() and game.is_quick()
}

fn cracked(game: Game) -> List<Int> {
  List.filled_by(stretch_count, stretch => stretch).filter(stretch => game.cliff.cracks[stretch])
}

test "on Turning Sands the drift turns west in autumn, and east again in spring" {
  autumn = game_after(moves_in("r2096 e e"), coast: :turning_sands)
  expect autumn.shore.beaches == [6, 5, 4, 3, 3, 4, 3, 4, 4, 5] and autumn.shore.bank == 7

  winter = game_after(moves_in("r2096 e e b5 e"), coast: :turning_sands)
  expect winter.shore.beaches == [6, 4, 4, 3, 1, 6, 3, 4, 5, 4] and winter.shore.bank == 8
  expect winter.coins == 54 and cracked(winter) == [4, 6]
  expect forecast(game_after(moves_in("r2096 e e b5"), coast: :turning_sands)).map(it => it.sand)
    == [6, 4, 4, 3, 1, 6, 3, 4, 5, 4]

  summer = game_after(moves_in("r2096 e e b5 e e e"), coast: :turning_sands)
  expect summer.shore.beaches == [5, 5, 4, 4, 2, 6, 1, 4, 5, 3] and summer.shore.bank == 9
}

test "Wreckers' Cove has timber for one barrier at a time, and the other coasts for more" {
  var game = game_after(moves_in("b6"), coast: :wreckers_cove)
  expect game.play(:build_barrier(1)) fails Refusal.no_timber
  expect game.coins == 32
  for move in moves_in("x6 b1") { game.play(move) }
  expect game.coins == 24

  for coast in [Coast.fossil_cliffs, :chapel_bay, :turning_sands] {
    expect game_after(moves_in("b6 b1"), coast: coast).village.barriers.count(it => it) == 2
  }
}

test "the chapel isn't a home, has no beds, and can't be moved or built over" {
  var game = Game(each(Coast.chapel_bay, Coast.wreckers_cove))
  expect game.village.buildings.get(at(6, 3)) == :chapel and game.village.homes() == 4
  expect game.trade().beds == if game.coast == :chapel_bay { 12 } else { 10 }
  expect game.play(:relocate(at(6, 3), at(6, 6))) fails Refusal.immovable
  expect game.play(:build_cottage(at(6, 3))) fails Refusal.occupied
  expect game.coins == 40
}

test "a barrier at Crab Hole saves the chapel" {
  game = game_after(moves_in("r2096 e e e b6 e"), coast: :chapel_bay)
  expect game.coins == 63 and cracked(game) == [0, 4, 7]
}

test "the chapel's fall loses the game, unless the third home goes with it" {
  var game = game_after(moves_in("r2096 e e e e"), coast: :chapel_bay)
  expect game.coins == 71 and game.is_chapel_on_crack() and game.ending() is none
  game.play(:end_season)
  expect game.ending() == :chapel_fallen and game.village.homes() == 4 and game.homes_lost == 0

  expect game_after(moves_in("e e e c01 e e"), coast: :chapel_bay).ending() == :chapel_fallen
  both = game_after(moves_in("e e e c01 c41 e e"), coast: :chapel_bay)
  expect both.ending() == :abandoned and not both.village.buildings.has(at(6, 3))
}

test "no win is given or promised with the chapel on a crack" {
  game = game_after(won_but_for_the_chapel(), coast: :chapel_bay)
  expect game.is_skeleton_on_show() and game.village.homes() == 12 and game.coins == 134
  expect game.village.threatened(game.cliff) == [:chapel]
  expect game.ending() is none and not game.can_win_by_moving()
  expect game.after(:end_season)?.ending() == :chapel_fallen
}
