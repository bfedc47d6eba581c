import test_tabs
import ./player { color, finish_season, is_sand, is_sea, is_turf, open_game }
import ./rules/examples { at, idle, winning_moves }

with test_tabs

// A cliff's top is at 404, less 44 for each lost row. Its foot is 76 lower, and a load adds 10.
test "each cliff and beach is drawn as far out as it reaches" {
  tab = open_game()
  expect is_turf(color(tab, 20.0, 264.0)) and not is_turf(color(tab, 20.0, 284.0))
  expect is_sand(color(tab, 20.0, 380.0)) and is_sea(color(tab, 20.0, 402.0))
  expect is_turf(color(tab, 425.0, 350.0)) and not is_turf(color(tab, 425.0, 372.0))
  expect is_sand(color(tab, 450.0, 478.0)) and is_sea(color(tab, 550.0, 478.0))
}

test "the buried giant is marked out on the turf" {
  tab = open_game()
  expect color(tab, 916.0, 258.0).r > 180 and color(tab, 916.0, 200.0).r < 150
}

test "a warning sign hangs over the threatened cottage, until it's moved" {
  sign = color(open_game(), 236.0, 340.0)
  expect sign.r > 200 and sign.g < 90
  expect color(open_game([:relocate(at(2, 0), at(0, 6))]), 236.0, 340.0).g > 140
}

test "the land is drawn afresh after a fall, and after the window changes size" {
  tab = open_game([:relocate(at(2, 0), at(0, 6))])
  expect color(tab, 250.0, 490.0).r > 200
  finish_season(tab)
  expect is_sea(color(tab, 250.0, 497.0)) and is_sand(color(tab, 250.0, 455.0))
  tab.resize(1600, 1000)
  expect is_sand(color(tab, 250.0, 455.0)) and is_turf(color(tab, 20.0, 264.0))
}
