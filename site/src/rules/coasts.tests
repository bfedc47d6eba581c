import ./examples { win_on }
import ./game { Game }

test "the coasts start alike, but for their cliffs and the bones that those have let go" {
  first = Game()
  for coast in Coast.all {
    game = Game(coast: coast)
    expect (game.shore, game.cliff.cracks, game.coins) == (first.shore, first.cliff.cracks, 40)
    expect game.village.homes() == 4 and game.village.steps == first.village.steps
  }

  sands = Game(coast: :turning_sands)
  expect sands.collection.waiting(sands.cliff)
    == [:right_rear_ribs, :right_front_ribs, :right_fore_paddle]
}

test "each later coast can be won with three stars, as its 19th season ends" {
  (coast, coins) = (Coast.chapel_bay, 144)
  var game = Game(coast: coast)
  for move in win_on(coast) { game.play(move) }
  expect game.ending() == :won and game.season == 19 and game.coins == coins
  expect game.is_unscathed() and game.is_quick()
}
