// A slow, plain second version of the game, from README.md and the help, to play beside the real
// one. It borrows only the moves and the weather, and has to stay apart from the rest of the rules.
import random
import ../waiting
import ./coasts { Coast }
import ./examples {
  at, crowded_moves, game_after, idle, moves_in, win_on, won_at_the_last, won_but_for_a_home,
  won_but_for_the_museum,
}
import ./game { Ending, Game, Move }
import ./grid { Plot }
import ./weather { weather_in }

// A line for each row, with the sea at the bottom. Each `o` is a bone.
const giant: List<Text> = [
  "..........",
  "..........",
  "..o..o....",
  "oooooo.ooo",
  ".ooooooo.o",
  "..oooo....",
  "..o..o....",
]

data Model {
  does_drift_turn: Bool = false,
  timber: Int = 10,
  season: Int = 0,
  coins: Int = 40,
  homes_lost: Int = 0,
  sand: List<Int> = [4, 5, 2, 3, 5, 2, 4, 5, 4, 4],
  bank: Int = 10,
  rows_gone: List<Int>,
  cracks: List<Int> = [2],
  steps: List<Int> = [4],
  barriers: List<Int> = [],
  homes: List<Plot> = [at(2, 0), at(4, 3), at(6, 4), at(8, 4)],
  museum: Plot? = none,
  chapel: Plot? = none,
  has_lost_chapel: Bool = false,
  collected: List<Plot> = [],
}

fn Model.new(coast: Coast) -> Model {
  match coast {
    :fossil_cliffs => Model { rows_gone: [3, 2, 0, 1, 1, 1, 2, 2, 3, 2] }
    :chapel_bay => Model { rows_gone: [1, 1, 0, 2, 0, 1, 2, 3, 3, 1], chapel: at(6, 3) }
    :turning_sands => Model { rows_gone: [3, 1, 0, 2, 2, 1, 2, 1, 2, 0], does_drift_turn: true }
    :wreckers_cove => Model {
      rows_gone: [1, 2, 0, 1, 0, 2, 1, 3, 2, 2],
      does_drift_turn: true,
      timber: 1,
      chapel: at(6, 3),
    }
  }
}

fn stretches() -> List<Int> { List.filled_by(10, stretch => stretch) }

fn plots() -> List<Plot> { List.filled_by(70, i => at(i / 7, i % 7)) }

fn Model.rows_back(self, plot: Plot) -> Int { plot.row - @rows_gone[plot.stretch] }

fn Model.will_fall(self, plot: Plot) -> Bool { @cracks.has(plot.stretch) and @rows_back(plot) == 0 }

fn Model.is_taken(self, plot: Plot) -> Bool {
  @homes.has(plot) or @museum == plot or @chapel == plot
}

fn Model.is_site(self, plot: Plot) -> Bool {
  @rows_back(plot) >= 0 and not @will_fall(plot) and not @is_taken(plot)
}

fn Model.reaches(self, stretch: Int) -> Bool { @steps.any(steps => (steps - stretch).abs() <= 1) }

fn Model.bones_in_reach(self) -> List<Plot> {
  plots().filter(plot => {
    is_showing = giant[6 - plot.row][plot.stretch] == 'o' and @rows_back(plot) < 0
    is_showing and @reaches(plot.stretch) and not @collected.has(plot)
  })
}

fn Model.visitors(self) -> Int {
  beaches = stretches().count(stretch => @reaches(stretch) and @sand[stretch] >= 4)
  on_show = if @museum is none { 0 } else { @collected.size }
  beds = @homes.sum(home => if @rows_back(home) <= 1 { 4 } else { 2 })
  min(2 + 3 * @bones_in_reach().size + on_show + beaches, beds)
}

fn Model.ending(self) -> Ending? {
  if @homes_lost >= 3 { return :abandoned }
  if @has_lost_chapel { return :chapel_fallen }
  is_safe = @season == 24 or not plots().any(plot => @will_fall(plot) and @is_taken(plot))
  if @museum is not none and @collected.size == 25 and @homes.size >= 12 and is_safe { return :won }
  if @season == 24 { :out_of_time } else { none }
}

// Returns false if the move is refused.
fn Model.play(edit self, move: Move) -> Bool {
  (price, is_possible) = match move {
    :build_cottage(plot) => (20, @is_site(plot))
    :build_museum(plot) => (24, @is_site(plot) and @museum is none)
    :relocate(from, to) => (8, @is_taken(from) and @chapel != from and @is_site(to))
    :build_steps(stretch) => (6, not @steps.has(stretch) and not @cracks.has(stretch))
    :build_barrier(stretch) => (8, not @barriers.has(stretch) and @barriers.size < @timber)
    :remove_barrier(stretch) => (0, @barriers.has(stretch))
    :end_season => (0, true)
  }

  if @ending() is not none or not is_possible or price > @coins { return false }
  @coins -= price
  match move {
    :build_cottage(plot) => @homes.push(plot)
    :build_museum(plot) => @museum = plot
    :relocate(from, to) if @museum == from => @museum = to
    :relocate(from, to) => @homes = @homes.map(home => if home == from { to } else { home })
    :build_steps(stretch) => @steps.push(stretch)
    :build_barrier(stretch) => @barriers.push(stretch)
    :remove_barrier(stretch) => @barriers.retain(other => other != stretch)
    :end_season => @end_season()
  }

  true
}

fn Model.end_season(edit self) {
  weather = weather_in(@season)
  @coins += @visitors()
  if @museum is not none { @collected += @bones_in_reach() }
  @drift(weather.supply)
  @fall()
  exposed = stretches().filter(stretch => @sand[stretch] < 4 and @rows_gone[stretch] < 7)
  @cracks = exposed.sorted_by(stretch => (@sand[stretch], @rows_gone[stretch]))
  @cracks.truncate(weather.force)
  @season += 1
}

// Lifts each load that moves, and then carries them along one at a time, to the first beach that
// can take one.
fn Model.drift(edit self, supply: Int) {
  step = if @does_drift_turn and [2, 3].has(@season % 4) { -1 } else { 1 }
  route = stretches().sorted_by(stretch => stretch * step)
  var next_stops = List.filled(min(supply, @bank), route[0])
  @bank -= next_stops.size
  for stretch in route {
    staying = if @barriers.has(stretch) { min(@sand[stretch], 6) } else { @sand[stretch] / 2 }
    next_stops.grow_by(@sand[stretch] - staying, stretch + step)
    @sand[stretch] = staying
  }

  for next_stop in next_stops {
    landing = route.first_where(stretch => {
      is_full = @barriers.has(stretch) and @sand[stretch] == 6
      (stretch - next_stop) * step >= 0 and not is_full and not @barriers.has(stretch - step)
    })

    if landing is some(stretch) { @sand[stretch] += 1 } else { @bank += 1 }
  }
}

fn Model.fall(edit self) {
  @homes_lost += @homes.count(home => @will_fall(home))
  @homes = @homes.filter(home => not @will_fall(home))
  if @museum is some(plot) and @will_fall(plot) { @museum = none }
  if @chapel is some(plot) and @will_fall(plot) {
    @chapel = none
    @has_lost_chapel = true
  }

  @steps = @steps.filter(stretch => not @cracks.has(stretch))
  for stretch in @cracks { @rows_gone[stretch] += 1 }
}

fn Model.has_warning(self) -> Bool {
  var next = self
  next.end_season()
  is_chapel_cut = @season < 23 and next.chapel is some(plot) and next.will_fall(plot)
  is_chapel_cut or plots().any(plot => @will_fall(plot) and @is_taken(plot))
}

fn Model.wait_out_the_year(edit self) {
  while @play(:end_season) {
    if @season % 4 == 0 or @ending() is not none or @has_warning() { return }
  }
}

fn expect_alike(game: Game, model: Model) {
  expect (game.season, game.coins, game.homes_lost) == (model.season, model.coins, model.homes_lost)
  expect game.shore.beaches.list() == model.sand and game.shore.bank == model.bank
  expect game.cliff.edges.list() == model.rows_gone
  for stretch in 0..10 {
    expect game.cliff.cracks[stretch] == model.cracks.has(stretch)
    expect game.village.steps[stretch] == model.steps.has(stretch)
    expect game.village.barriers[stretch] == model.barriers.has(stretch)
  }

  expect Set.of(game.village.buildings.keys())
    == Set.of(plots().filter(plot => model.is_taken(plot)))
  expect Set.of(game.village.buildings.values()).size == game.village.buildings.size
  expect game.village.museum() == model.museum
  expect Set.of(game.collection.bones().map(bone => bone.plot())) == Set.of(model.collected)
  expect game.trade().visitors() == model.visitors() and game.ending() == model.ending()
}

fn play_both(edit game: Game, edit model: Model, move: Move) {
  next = game.after(move)
  expect (next is not none) == model.play(move)
  if next is some(played) { game = played }
  expect_alike(game, model)
}

// Moves that are wholly random are mostly refused, so this picks up real buildings and barriers.
fn choose_move(edit dice: random.Rng, model: Model) -> Move {
  plot = plots()[dice.below(70)]
  match dice.below(13) {
    0 => :build_cottage(plot)
    1 => :build_museum(plot)
    2 => :relocate(model.homes.first_where(home => model.will_fall(home)) else plot, plot)
    3 => :relocate(model.museum else plots()[dice.below(70)], plot)
    4 => :build_steps(plot.stretch)
    5 | 6 | 7 => :build_barrier(plot.stretch)
    8 => :remove_barrier(model.barriers.first() else plot.stretch)
    9 => :relocate(at(6, 3), plot)
    else => :end_season
  }
}

test "the examples play out as the plain version does" {
  games = [
    win_on(:fossil_cliffs),
    crowded_moves(),
    won_but_for_a_home() + idle(1),
    won_but_for_the_museum() + moves_in("r0563"),
    won_at_the_last(),
  ]

  for moves in games {
    var game = Game(:fossil_cliffs), model = Model(:fossil_cliffs)
    for move in moves { play_both(edit game, edit model, move) }
    expect game == game_after(moves) and game.season >= 17
  }
}

// Starting from each point of a good game brings the random moves to a rich village and a worn
// cliff.
test "random games play out to their ends as the plain version does" (seed: u32) {
  coast = each(Coast.all)
  var game = Game(coast), model = Model(coast), dice = random.new(seed)
  opening = win_on(coast)
  for move in opening[..dice.below(opening.size)] { play_both(edit game, edit model, move) }
  while game.ending() is none {
    play_both(edit game, edit model, choose_move(edit dice, model))
  }

  play_both(edit game, edit model, choose_move(edit dice, model))
}

test "a wait from any point of a random game ends where the plain version's does" (seed: u32) {
  coast = each(Coast.all)
  var game = Game(coast), model = Model(coast), dice = random.new(seed)
  opening = win_on(coast)
  for move in opening[..dice.below(opening.size)] { play_both(edit game, edit model, move) }
  while game.ending() is none {
    if dice.below(4) > 0 {
      play_both(edit game, edit model, choose_move(edit dice, model))
      continue
    }

    for season in waiting.seasons_to_end(copy game) {
      expect season == game
      game.play(:end_season)
    }

    model.wait_out_the_year()
    expect_alike(game, model)
  }
}
