import ./advice { advice }
import ./news { news }
import ./rules/examples {
  chapel_cut_at_the_last, crowded_and_out_of_time, game_after, moves_in, three_homes_threatened,
  win_on, won_but_for_the_chapel,
}

test "eight coins are enough to be offered a move, and with seven every warning gives the price" {
  exact = game_after(moves_in("m06 b0"))
  expect exact.coins == 8
  expect warnings(exact) == ["Samphire Cottage falls when this season ends, unless you move it."]

  short = game_after(three_homes_threatened() + moves_in("c06 b0"))
  expect warnings(short).sorted() == ["Samphire", "Tamarisk", "Thrift"].map(name => {
    "{name} Cottage falls when this season ends. Moving it costs 8 coins, and the village has 7."
  })
}

test "nobody is warned once the game is over" {
  expect warnings(Game(:fossil_cliffs))
    == ["Samphire Cottage falls when this season ends, unless you move it."]
  expect warnings(game_after(win_on(:fossil_cliffs))) == []

  over = game_after(crowded_and_out_of_time())
  expect over.village.threatened(over.cliff).size == 1 and warnings(over) == []
}

fn at_chapel_bay(moves: Str) -> Game { game_after(moves_in(moves), coast: :chapel_bay) }

test "the notice and its advice come in the season whose storm will crack the chapel's plot" {
  expect notice(at_chapel_bay("r2096 e e")) is none

  winter = at_chapel_bay("r2096 e e e")
  expect notice(winter) == "This season's storm will crack the ground under the chapel."
  expect advice(winter) == "Get more sand onto Crab Hole, or draw the storm elsewhere."
  expect notice(at_chapel_bay("r2096 e e e b6")) is none
}

test "on a crack, the chapel has its own warning whatever the coins, and there's no advice" {
  for game in [
    at_chapel_bay("r2096 e e e e"),
    at_chapel_bay("r2096 e e e e c06 c16 m26"),
    game_after(won_but_for_the_chapel(), coast: :chapel_bay),
  ] {
    expect warnings(game) == ["The chapel falls when this season ends. It can't be moved."]
    expect toll(game) == "1 building will fall" and notice(game) is none and advice(game) is none
    expect news(game)[0] == "The chapel fell into the sea."
  }
}

test "there's no notice of the last storm, whose cracks don't count" {
  game = game_after(chapel_cut_at_the_last(), coast: :chapel_bay)
  expect game.season == 23 and game.after(:end_season)?.is_chapel_on_crack() == true
  expect notice(game) is none and advice(game)?.starts_with("Nobody can reach") == true
}
