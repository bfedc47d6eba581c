import ./examples { at, moves_in, win_on }
import ./forecast { forecast }
import ./game { Game, replay }
import ./village { Refusal }

test "the coasts start alike, but for their cliffs and the bones that those have let go" {
  first = Game()
  for coast in Coast.all {
    game = Game(coast: coast)
    expect (game.shore, game.cliff.cracks, game.coins) == (first.shore, first.cliff.cracks, 40)
    expect game.village.homes() == 4 and game.village.steps == first.village.steps
  }

  sands = Game(coast: :turning_sands)
  expect sands.collection.waiting(sands.cliff)
    == [:right_rear_ribs, :right_front_ribs, :right_fore_paddle]
}

test "each later coast can be won with three stars, as its 19th season ends" {
  (coast, coins) =
    each((Coast.chapel_bay, 144), (Coast.turning_sands, 156), (Coast.wreckers_cove, 122))
  var game = Game(coast: coast)
  for move in win_on(coast) { game.play(move) }
  expect game.ending() == :won and game.season == 19 and game.coins == coins
  expect game.is_unscathed() and game.is_quick()
}

fn cracked(game: Game) -> List<Int> {
  List.filled_by(stretch_count, stretch => stretch).filter(stretch => game.cliff.cracks[stretch])
}

test "on Turning Sands the drift turns west in autumn, and east again in spring" {
  autumn = replay(moves_in("r2096 e e"), coast: :turning_sands)
  expect autumn.shore.beaches == [6, 5, 4, 3, 3, 4, 3, 4, 4, 5] and autumn.shore.bank == 7

  winter = replay(moves_in("r2096 e e b5 e"), coast: :turning_sands)
  expect winter.shore.beaches == [6, 4, 4, 3, 1, 6, 3, 4, 5, 4] and winter.shore.bank == 8
  expect winter.coins == 54 and cracked(winter) == [4, 6]
  expect forecast(replay(moves_in("r2096 e e b5"), coast: :turning_sands)).map(it => it.sand)
    == [6, 4, 4, 3, 1, 6, 3, 4, 5, 4]

  summer = replay(moves_in("r2096 e e b5 e e e"), coast: :turning_sands)
  expect summer.shore.beaches == [5, 5, 4, 4, 2, 6, 1, 4, 5, 3] and summer.shore.bank == 9
}

test "Wreckers' Cove has timber for one barrier at a time, and the other coasts for more" {
  var game = replay(moves_in("b6"), coast: :wreckers_cove)
  expect game.play(:build_barrier(1)) fails Refusal.no_timber
  expect game.coins == 32
  for move in moves_in("x6 b1") { game.play(move) }
  expect game.coins == 24

  for coast in [Coast.fossil_cliffs, :chapel_bay, :turning_sands] {
    expect replay(moves_in("b6 b1"), coast: coast).village.barriers.count(it => it) == 2
  }
}
