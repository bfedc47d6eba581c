// A whole game. `Game.play` is the only way to change one, so its claims cover all that can happen.
import json { Json }
import ./cliff { Cliff }
import ./coasts { Coast, chapel_plot }
import ./grid { Plot, Stretch, all_plots, stretch_count }
import ./shore { Heading, Shore, has_drifted }
import ./skeleton { Bone, Collection, bone_count }
import ./tourism { Trade }
import ./village { Building, Refusal, Village }
import ./weather { Season, season_count, weather_in }

pub const homes_wanted = 12
pub const quick_seasons = 20

// The villagers leave once they've lost this many homes.
pub const losses_to_abandon = 3

pub const cottage_price = 20
pub const museum_price = 24
pub const steps_price = 6
pub const barrier_price = 8
pub const moving_price = 8

pub type Move =
  | build_cottage(Plot)
  | build_museum(Plot)
  | relocate(from: Plot, to: Plot)
  | build_steps(Stretch)
  | build_barrier(Stretch)
  | remove_barrier(Stretch)
  | end_season

pub Move is Json

pub type Ending = won | abandoned | chapel_fallen | out_of_time

pub fn Move.price(self) -> Int {
  match self {
    :build_cottage(_) => cottage_price
    :build_museum(_) => museum_price
    :relocate(_, _) => moving_price
    :build_steps(_) => steps_price
    :build_barrier(_) => barrier_price
    :remove_barrier(_) | :end_season => 0
  }
}

pub type Game {
  pub readonly coast: Coast,
  pub readonly season: Season = 0,
  pub readonly coins: Int = 40,
  pub readonly shore: Shore = Shore(),
  pub readonly cliff: Cliff,
  pub readonly village: Village,
  pub readonly collection: Collection = Collection(),
  pub readonly cottages_built: Size = 4,
  pub readonly homes_lost: Int = 0,
}
  claim @coins >= 0
  // No count can overflow, since a season brings at most 112 visitors.
  claim @coins + @cottages_built * cottage_price <= 120 + @season * 112
  claim @homes_lost >= 0
  // No building hangs over the sea.
  claim every plot, _ in @village.buildings { @cliff.has_land(plot) }
  // A coast's chapel stands for as long as its plot does, and there's no chapel anywhere else.
  claim if @coast.has_chapel and @cliff.has_land(chapel_plot) {
    @village.buildings.get(chapel_plot) == :chapel
  }
  claim every plot, building in @village.buildings {
    if building == :chapel { @coast.has_chapel and plot == chapel_plot }
  }
  // Wreckers' Cove never has two barriers.
  claim if @coast == :wreckers_cove { @village.barriers.count(is_built => is_built) <= 1 }
  // The museum has no bone that's still in the cliff.
  claim every bone: Bone {
    if @collection.has(bone) { bone.is_found(@cliff) }
  }

pub fn Game.new(coast: Coast) -> Game {
  Game { coast, cliff: Cliff(coast), village: Village(coast) }
}

pub fn Game.trade(self) -> Trade { Trade.of(@village, @cliff, @shore, @collection) }

// The way that this season's sand drifts. Once time has run out, it stays as it last was.
pub fn Game.heading(self) -> Heading { @coast.heading_in(min(@season, season_count - 1)) }

pub fn Game.is_skeleton_on_show(self) -> Bool {
  @village.has_museum() and @collection.bones().size == bone_count
}

// All that a win needs, apart from sound ground.
fn Game.has_met_goals(self) -> Bool { @is_skeleton_on_show() and @village.homes() >= homes_wanted }

pub fn Game.ending(self) -> Ending? {
  spec is_whole = @village.has_museum() and every bone: Bone { @collection.has(bone) }
  spec is_sound = every plot, _ in @village.buildings { not @cliff.is_cracked(plot) }
  spec is_chapel_lost = @coast is :chapel_bay | :wreckers_cove and @cliff.edges[6] > 3
  claim (result == :abandoned) == (@homes_lost >= 3)
  claim (result == :chapel_fallen) == (is_chapel_lost and @homes_lost < 3)
  claim (result == :won)
    == (is_whole
      and @village.homes() >= 12
      and @homes_lost < 3
      and not is_chapel_lost
      and (is_sound or @season == 24))
  claim if result is none | some(:out_of_time) { (result is none) == (@season < 24) }

  // No game is won without its chapel.
  claim if result == :won and @coast.has_chapel { @village.buildings.get(chapel_plot) == :chapel }

  if @homes_lost >= losses_to_abandon { return :abandoned }
  if @coast.has_chapel and not @cliff.has_land(chapel_plot) { return :chapel_fallen }

  // No turn is left to answer the last storm, so its cracks don't count.
  if @season == season_count {
    return if @has_met_goals() { :won } else { :out_of_time }
  }

  if @has_met_goals() and @village.threatened(@cliff).is_empty() { return :won }
  none
}

// Once the game is over no season will end, so even cracked ground stays where it is.
pub fn Game.will_fall(self, plot: Plot) -> Bool { @ending() is none and @cliff.is_cracked(plot) }

// The buildings that will fall when this season ends.
pub fn Game.falling(self) -> List<Building> {
  if @ending() is none { @village.threatened(@cliff) } else { [] }
}

pub fn Game.is_chapel_on_crack(self) -> Bool {
  claim result
    == any plot, building in @village.buildings { building == :chapel and @cliff.is_cracked(plot) }

  @coast.has_chapel and @cliff.is_cracked(chapel_plot)
}

// Whether only cracks stand in the way of a win, with the coins and the land to clear them all.
pub fn Game.can_win_by_moving(self) -> Bool {
  spec is_whole = @village.has_museum() and every bone: Bone { @collection.has(bone) }
  spec on_cracks = @village.buildings.count((plot, _) => @cliff.is_cracked(plot))
  spec has_room = all_plots.count(plot => @is_sound_and_empty(plot)) >= on_cracks
  claim result
    == (@ending() is none
      and is_whole
      and @village.homes() >= 12
      and not @is_chapel_on_crack()
      and @coins >= 8 * on_cracks
      and has_room)

  moves = @village.threatened(@cliff).size
  @ending() is none
    and @has_met_goals()
    and not @is_chapel_on_crack()
    and @coins >= moves * moving_price
    and @village.free_sites(@cliff) >= moves
}

// A win earns one star, and each of these earns another.
pub fn Game.is_unscathed(self) -> Bool { @homes_lost == 0 }

pub fn Game.is_quick(self) -> Bool { @season <= quick_seasons }

// When a move is allowed, with README.md's prices.
spec fn Game.allows(self, move: Move) -> Bool {
  @ending() is none and match move {
    :build_cottage(plot) => @coins >= 20 and @is_sound_and_empty(plot)
    :build_museum(plot) => @coins >= 24 and @is_sound_and_empty(plot) and not @village.has_museum()
    :relocate(from, to) => @coins >= 8
      and @village.buildings.get(from) is some(:cottage(_) | :museum)
      and @is_sound_and_empty(to)
    :build_steps(stretch) =>
      @coins >= 6 and not @village.steps[stretch] and not @cliff.cracks[stretch]
    :build_barrier(stretch) => @coins >= 8
      and not @village.barriers[stretch]
      and not (@coast == :wreckers_cove and @village.barriers.has(true))
    :remove_barrier(stretch) => @village.barriers[stretch]
    :end_season => true
  }
}

spec fn Game.is_sound_and_empty(self, plot: Plot) -> Bool {
  brink = @cliff.edges[plot.stretch]
  first_sound_row = if @cliff.cracks[plot.stretch] { brink + 1 } else { brink }
  plot.row >= first_sound_row and not @village.buildings.has(plot)
}

// Fails with a Refusal if the move isn't allowed. The claims come under README.md's rules, in its
// order.
pub fn Game.play(edit self, move: Move) {
  // --- Sand is conserved in whole loads ---

  // Shore's own claim keeps the total. Only the end of a season moves sand, or changes the cliff.
  claim if move != :end_season { @shore == old @shore and @cliff == old @cliff }

  // --- Protecting one stretch starves the next ---

  // Each season's drift goes by the barriers that stood when it ended, and by its own weather.
  claim if succeeds and move == :end_season {
    spec (heading, supply) = (@coast.heading_in(old @season), weather_in(old @season).supply)
    has_drifted(heading, old @village.barriers, supply, old @shore, @shore)
  }

  // Only the player puts a barrier up or takes it down.
  claim every stretch in 0..stretch_count {
    spec is_changed =
      succeeds and (move == :build_barrier(stretch) or move == :remove_barrier(stretch))
    is_changed == (@village.barriers[stretch] != old @village.barriers[stretch])
  }

  // --- Storms cut the least protected cliff first ---

  // The storm has its season's force, and is judged by the beaches that the drift has left, which
  // are the ones on show.
  claim if succeeds and move == :end_season {
    @cliff.is_cut_weakest_first(@shore.beaches)
      and @cliff.is_cut_in_full(@shore.beaches, weather_in(old @season).force)
  }

  // Just the cracked stretches retreat, by one row each.
  claim if succeeds and move == :end_season {
    every stretch in 0..stretch_count {
      @cliff.edges[stretch]
        == old @cliff.edges[stretch] + (if old @cliff.cracks[stretch] { 1 } else { 0 })
    }
  }

  // So the plots that go are the cracked ones. This pins `is_cracked`, which the next rule uses.
  claim if succeeds and move == :end_season {
    every plot: Plot {
      (old @cliff).is_cracked(plot) == ((old @cliff).has_land(plot) and not @cliff.has_land(plot))
    }
  }

  // --- A threatened home always gets a turn's warning ---

  // No building comes under threat during a turn, so one that falls was warned for a whole turn.
  claim every plot, building in @village.buildings {
    if move != :end_season and @cliff.is_cracked(plot) {
      (old @village.buildings).get(plot) == building
    }
  }

  // A warning is never idle: a season takes every building that's on a crack, and no other.
  claim if succeeds and move == :end_season {
    every plot: Plot {
      @village.buildings.get(plot)
        == if (old @cliff).is_cracked(plot) { none } else { (old @village.buildings).get(plot) }
    }
  }

  // A building stays where it is, unless the player moves it or its cracked ground falls.
  claim every plot, building in old @village.buildings {
    @village.buildings.get(plot) == building or match move {
      :relocate(from, to) => from == plot and @village.buildings.get(to) == building
      :end_season => (old @cliff).is_cracked(plot)
      else => false
    }
  }

  // The homes that are counted as lost are just those that have gone from the village.
  claim if move == :end_season {
    @homes_lost - old @homes_lost == old @village.homes() - @village.homes()
  } else {
    @homes_lost == old @homes_lost
  }

  // Steps can't be put on a crack either. They stay until their stretch falls, and go with it.
  claim every stretch in 0..stretch_count {
    spec (had_steps, was_cracked) = (old @village.steps[stretch], old @cliff.cracks[stretch])
    @village.steps[stretch]
      == if succeeds and move == :end_season {
        had_steps and not was_cracked
      } else {
        had_steps or (succeeds and move == :build_steps(stretch) and not was_cracked)
      }
  }

  // --- Each bone is found once and fills its own place ---

  // A bone that has been found stays found.
  claim every bone: Bone {
    if bone.is_found(old @cliff) { bone.is_found(@cliff) }
  }

  // It takes a museum and steps to bring a bone in, and a season with both always does. Nothing
  // takes one out again.
  claim every bone: Bone {
    spec is_fetched = old @village.has_museum() and (old @village.reach())[bone.stretch]
    @collection.has(bone)
      == ((old @collection).has(bone)
        or (succeeds and move == :end_season and is_fetched and bone.is_found(old @cliff)))
  }

  // --- A move is allowed just when it should be ---

  // This also says that a warning can be acted on, by moving any building but the chapel.
  claim succeeds == (old self).allows(move)
  claim if fails { identical(self, old self) }
  claim never panics

  // A move costs its price and no more, and a season brings a coin for each visitor.
  claim if succeeds {
    @coins
      == old @coins + (if move == :end_season { old @trade().visitors() } else { -move.price() })
  }

  // What's paid for is done. So a building that's moved really does leave its plot.
  claim if succeeds {
    match move {
      :build_cottage(plot) => @village.buildings.get(plot) is some(:cottage(_))
      :build_museum(plot) => @village.buildings.get(plot) == :museum
      :relocate(from, _) => not @village.buildings.has(from)
      else => true
    }
  }

  // Nothing goes up but what the move paid for.
  claim every plot, _ in @village.buildings {
    (old @village.buildings).has(plot) or match move {
      :build_cottage(site) | :build_museum(site) | :relocate(_, site) => site == plot
      else => false
    }
  }

  // Only the end of a season moves the date on, and no move changes which coast it is.
  claim @season == old @season + (if succeeds and move == :end_season { 1 } else { 0 })
  claim @coast == old @coast

  if @ending() is not none { fail Refusal.game_is_over }
  if move == :end_season { return @end_season() }

  // The move is tried on a copy, so that a bad site is reported before a lack of coins.
  var village = @village
  match move {
    :build_cottage(plot) => village.build(@cliff, plot, :cottage(@cottages_built))
    :build_museum(plot) => village.build(@cliff, plot, :museum)
    :relocate(from, to) => village.relocate(@cliff, from, to)
    :build_steps(stretch) => village.build_steps(@cliff, stretch)
    :build_barrier(stretch) => village.build_barrier(@coast, stretch)
    :remove_barrier(stretch) => village.remove_barrier(stretch)
    :end_season => {}
  }

  if move.price() > @coins { fail Refusal.too_dear }
  @village = village
  @coins -= move.price()
  if move is :build_cottage(_) { @cottages_built += 1 }
}

fn Game.end_season(edit self) {
  proved require @season < season_count

  weather = weather_in(@season)
  @coins += @trade().visitors()
  if @village.has_museum() { @collection.gather(@cliff, @village.reach()) }
  @shore.drift(@village.barriers, weather.supply, heading: @coast.heading_in(@season))

  @homes_lost += @village.threatened(@cliff).count(building => building.is_home())
  @village.lose_cracked(@cliff)
  @cliff.fall()

  @cliff.suffer_storm(@shore.beaches, weather.force)
  @season += 1
}

// The game as it would be after a move, or none if that isn't allowed.
pub fn Game.after(self, move: Move) -> Game? {
  claim never panics
  claim (result is not none) == @allows(move)

  var game = self
  game.play(move) catch _ { return none }
  game
}

// Plays moves from the start, and passes over any that are refused.
pub fn replay(moves: [Move], coast: Coast) -> Game {
  claim never panics

  var game = Game(coast)
  for move in moves {
    game.play(move) catch _ { continue }
  }

  game
}
