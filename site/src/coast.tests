import test_tabs { BrowserTab, css }
import ./picture/anatomy { figure_of }
import ./player {
  arrow_heads, color, colors, finish_season, is_sand, is_sea, is_turf, open_game, switch_to,
}
import ./rules/coasts { Coast }
import ./rules/examples {
  at, crowded_and_out_of_time, crowded_moves, first_seasons, game_after, idle, moves_in,
  museum_threatened, nearly_won, two_homes_threatened, won_at_the_last,
}
import ./rules/game { Ending, Move }
import ./rules/grid { Plot }
import ./rules/skeleton { Bone }
import ./tools { describe }

with test_tabs

// A cliff's top is at 404, less 44 for each lost row. Its foot is 76 lower, and a load adds 10.
test "each cliff and beach is drawn as far out as it reaches" {
  tab = open_game()
  expect is_turf(color(tab, 20.0, 264.0)) and not is_turf(color(tab, 20.0, 284.0))
  expect is_sand(color(tab, 20.0, 380.0)) and is_sea(color(tab, 20.0, 402.0))
  expect is_turf(color(tab, 425.0, 350.0)) and not is_turf(color(tab, 425.0, 372.0))
  expect is_sand(color(tab, 450.0, 478.0)) and is_sea(color(tab, 550.0, 478.0))
}

test "the buried giant is marked out on the turf" {
  tab = open_game()
  expect color(tab, 916.0, 258.0).r > 180 and color(tab, 916.0, 200.0).r < 150
}

// The skeleton's five rows of 62 are squeezed into rows of 44, from 184 down. Ribs and the
// tail are thin, so this looks along a short line through each bone's middle.
test "each bone that's still buried shows on the turf" {
  set_time_limit(120s)
  tab = open_game(moves_in("r4346 e e"))
  hidden = Bone.all.filter(bone => {
    center = figure_of(bone).center
    (x, y) = (center.x.to_int_clamped(0, 1000), 184 + center.y.to_int_clamped(0, 310) * 44 / 62)
    colors(tab, List.filled_by(5, i => (x - 6 + i * 3, y - 4 + i * 2)))
      .all(it => not (it.r > 195 and it.g > 205 and it.b > 160))
  })

  expect hidden == [:right_hind_paddle, :right_rear_ribs, :right_fore_paddle]
}

test "every crack and every coming cut is marked, when there are several" {
  tab = open_game(idle(3))
  tab.set_reduced_motion(true)
  feet = [348, 392, 436, 392, 436, 436, 392, 392, 348, 392]
  widest_beaches = [50, 50, 50, 40, 30, 40, 30, 40, 40, 40]
  stretches = List.filled_by(10, stretch => stretch)
  undercuts = colors(tab, stretches.map(it => (76 + it * 100, feet[it] - 3)))
  expect stretches.filter(it => undercuts[it].b < 60) == [3, 4]
  signs = colors(tab, stretches.map(it => (41 + it * 100, feet[it] + widest_beaches[it] + 32)))
  expect stretches.filter(it => signs[it].r > 230 and signs[it].b < 100) == [0, 4, 6]
}

test "each building of a crowded village is drawn on its plot" {
  tab = open_game(crowded_moves())
  plots = game_after(crowded_moves()).village.buildings.keys()
  walls = colors(tab, plots.map(plot => (72 + plot.stretch * 100, 382 - plot.row * 44)))
  expect plots.size == 17 and walls.count(wall => wall.r > 200 and wall.g > 195) == 17
}

test "the chapel's spire rises at Crab Hole, on the coasts that have one" {
  spire = color(open_game(coast: :chapel_bay), 615.0, 213.0)
  expect spire.b > spire.r > spire.g and is_turf(color(open_game(), 615.0, 213.0))
}

test "a warning sign hangs over the threatened cottage, until it's moved" {
  sign = color(open_game(), 236.0, 340.0)
  expect sign.r > 200 and sign.g < 90
  expect color(open_game(moves_in("r2006")), 236.0, 340.0).g > 140
}

test "a sign hangs over each threatened building in any row, and over no other" {
  set_time_limit(120s)
  crowded = crowded_moves()
  games: List<(List<Move>, List<Plot>)> = [
    (museum_threatened(), [at(3, 1)]),
    (two_homes_threatened(), [at(3, 2), at(4, 1)]),
    (idle(5), [at(4, 3)]),
    (crowded, [at(4, 4), at(9, 5)]),
    (first_seasons(crowded, 20), [at(0, 6)]),
  ]

  tab = open_game()
  for (moves, threatened) in games {
    switch_to(tab, moves)
    signed = game_after(moves).village.buildings.keys().filter(plot => has_sign(tab, plot))
    expect signed.sorted_by(plot => plot.stretch) == threatened
  }
}

test "no sign says that a home will fall once time has run out" {
  tab = open_game(crowded_and_out_of_time())
  expect not has_sign(tab, at(4, 5))
}

test "however a game ends, its signs, written warnings and hints agree on what will fall" {
  set_time_limit(120s)
  endings: List<(Ending?, List<Move>)> = [
    (none, nearly_won() + moves_in("c05 e c75")),
    (:won, won_at_the_last()),
    (:abandoned, moves_in("c31 c41 e e e r6462 e")),
    (:out_of_time, crowded_and_out_of_time()),
  ]

  tab = open_game()
  var at_odds = List<Ending?>()
  for (ending, moves) in endings {
    last = game_after(moves)
    expect last.ending() == ending and not last.village.threatened(last.cliff).is_empty()
    for played in [moves.size - 1, moves.size] {
      game = game_after(moves[..played])
      switch_to(tab, moves[..played].list())
      plots = game.village.buildings.keys()
      warnings = tab.count(css(".threat"))
      signs = plots.count(plot => has_sign(tab, plot))
      hints = plots.count(plot => describe(game, plot).contains("It falls"))
      if signs != warnings or hints != warnings { at_odds.push(game.ending()) }
    }
  }

  expect at_odds == []
}

fn has_sign(tab: BrowserTab, plot: Plot) -> Bool {
  sign = color(tab, F64(36 + plot.stretch * 100), F64(340 - plot.row * 44))
  sign.r > 200 and sign.g < 90
}

test "the land is drawn afresh after a fall, and after the window changes size" {
  tab = open_game(moves_in("r2006"))
  expect color(tab, 250.0, 490.0).r > 200
  finish_season(tab)
  expect is_sea(color(tab, 250.0, 497.0)) and is_sand(color(tab, 250.0, 455.0))
  tab.resize(1600, 1000)
  expect is_sand(color(tab, 250.0, 455.0)) and is_turf(color(tab, 20.0, 264.0))
}

test "cracks, found bones, steps and barriers are drawn on their own stretches" {
  tab = open_game(moves_in("b7 s9"))
  expect color(tab, 250.0, 475.0).b < 60 and color(tab, 350.0, 431.0).b > 60
  expect color(tab, 790.0, 434.0).r < 100 and is_sand(color(tab, 690.0, 415.0))
  expect color(tab, 935.0, 380.0).r > color(tab, 935.0, 380.0).b
  expect color(tab, 735.0, 380.0).r < color(tab, 735.0, 380.0).b

  // The paddle at Old Nab shines in its cliff until the museum takes it in.
  expect brightest(tab, 556.0, 408.0) > 240
  expect brightest(open_game(moves_in("m06 e")), 556.0, 408.0) < 200
}

fn brightest(tab: BrowserTab, x: F64, y: F64) -> Int {
  [-3.0, 0.0, 3.0].map(aside => color(tab, x + aside, y).r).max() else 0
}

test "where the drift turns, arrows on the water point its way" {
  for (coast, moves, heads) in [
    (Coast.turning_sands, "r2096 e", [false, true]),
    (Coast.turning_sands, "r2096 e e", [true, false]),
    (Coast.fossil_cliffs, "r2096 e e", [false, false]),
  ] {
    tab = open_game(moves_in(moves), coast: coast)
    tab.set_reduced_motion(true)
    expect arrow_heads(tab) == heads
    tab.close()
  }
}

// Whether a barrier's fourth post is in the west half of Old Nab, and whether it's in the east.
fn posts_at_old_nab(tab: BrowserTab, moves: Str, coast: Coast) -> List<Bool> {
  foot = 480 - 44 * game_after(moves_in(moves), coast: coast).cliff.edges[5]
  colors(tab, [(509, foot + 47), (591, foot + 37)]).map(it => it.r < 130 and it.b < 90)
}

test "a barrier and its preview are drawn at the side that it starves" {
  set_time_limit(120s)
  (coast, is_turning) =
    each((Coast.turning_sands, true), (Coast.wreckers_cove, true), (Coast.fossil_cliffs, false))
  tab = open_game(coast: coast)
  tab.set_reduced_motion(true)
  tab.press("2")
  for (before, after, is_late) in [
    ("e", "", false), ("e e", "", true), ("e e", "e", true), ("e e", "e e", false),
  ] {
    is_west = is_turning and is_late
    (built, bare) = ("r2096 {before} b5 {after}", "r2096 {before} {after}")
    switch_to(tab, moves_in(built), coast: coast)
    expect posts_at_old_nab(tab, built, coast) == [is_west, not is_west]
    switch_to(tab, moves_in(bare), coast: coast)
    expect posts_at_old_nab(tab, bare, coast) == [false, false]
    player.point_at(tab, 5, 0)
    expect posts_at_old_nab(tab, bare, coast) == [is_west, not is_west]
    tab.hover(css("h1"))
  }
}

// Black Ven's steps are 28 wide about 424, and end 5 below its cliff's foot, which is at 392.
test "neither a barrier at the west side nor its preview hides any of the steps" {
  set_time_limit(120s)
  tab = open_game(moves_in("r2096 e e"), coast: :turning_sands)
  tab.set_reduced_motion(true)
  tab.press("2")
  if each(false, true) { player.point_at(tab, 4, 0) }
  points = List.filled_by(24, i => (413 + i % 8 * 3, 383 + i / 8 * 7))
  steps = colors(tab, points)
  switch_to(tab, moves_in("r2096 e e b4"), coast: :turning_sands)
  expect colors(tab, points) == steps and color(tab, 409.0, 439.0).r < 130
}
