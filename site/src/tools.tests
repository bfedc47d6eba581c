import ./rules/examples { at, game_after, moves_in, museum_threatened, two_homes_threatened }

test "the hint warns of a fall on the cracked plots, and on no others" {
  game = game_after(two_homes_threatened())
  plots = List.filled_by(70, i => at(i / 7, i % 7))
  expect plots.filter(plot => describe(game, plot).contains("It falls")) == [at(3, 2), at(4, 1)]
  expect describe(game_after(museum_threatened()), at(3, 1))
    == "The museum. It's on the brink at Blue Lias, over the right rear ribs. It falls when the season ends!"
}

test "each tool's button has the price that its move costs" {
  expect Tool.all.map(tool => tool.price) == [8, 8, 6, 20, 24]
  for tool in Tool.all {
    expect tool.move_at(Game(:fossil_cliffs), at(0, 6), at(2, 0))?.price() == tool.price
  }
}

test "the hints say which stretch a barrier starves, whichever way the sand drifts" {
  summer = game_after(moves_in("r2096 e"), coast: :turning_sands)
  expect offer(summer, :build_barrier(5)).ends_with("It starves Crab Hole.")
  expect Tool.barrier.purpose(summer).ends_with("the next one to the east.")

  autumn = game_after(moves_in("r2096 e e"), coast: :turning_sands)
  expect offer(autumn, :build_barrier(5)).ends_with("It starves Black Ven.")
  expect offer(autumn, :build_barrier(0)).ends_with("There's no beach beyond it to starve.")
  expect receipt(autumn, :build_barrier(9)).ends_with("It starves Mary's Gap.")
  expect Tool.barrier.purpose(autumn).ends_with("the next one to the west.")
}
