// What each tool does when it's used on a plot, and how that's put into words.
import ./rules/game {
  Game, Move, barrier_price, cottage_price, moving_price, museum_price, steps_price,
}
import ./rules/grid { Plot, Stretch, stretch_name }
import ./rules/shore { lee_of }
import ./rules/skeleton { bone_under }
import ./rules/tourism { beds_at, has_sea_view }

pub table Tool | title: Str | price: Int {
  move         | "Move"     | moving_price
  barrier      | "Barrier"  | barrier_price
  steps        | "Steps"    | steps_price
  cottage      | "Cottage"  | cottage_price
  museum       | "Museum"   | museum_price
}

pub fn Tool.purpose(self, game: Game) -> Text {
  match self {
    :move => "Choose a building, and then where to roll it."
    :barrier =>
      "A barrier traps sand on its stretch, and starves the next one to the {game.heading().name}."
    :steps => "Steps reach the bones and beaches of three stretches."
    :cottage => "A cottage has 2 beds, or 4 in the two rows nearest the brink."
    :museum => "The museum takes in the bones that steps can reach."
  }
}

pub fn Tool.is_available(self, game: Game) -> Bool {
  self != :museum or not game.village.has_museum()
}

pub fn Tool.works_on_shore(self) -> Bool { self is :barrier | :steps }

// The move that the tool would make. `held` is the building that has been picked up, if any.
pub fn Tool.move_at(self, game: Game, plot: Plot, held: Plot?) -> Move? {
  match self {
    :move => if held is some(from) and from != plot { :relocate(from, plot) } else { none }
    :barrier if game.village.barriers[plot.stretch] => :remove_barrier(plot.stretch)
    :barrier => :build_barrier(plot.stretch)
    :steps => :build_steps(plot.stretch)
    :cottage => :build_cottage(plot)
    :museum => :build_museum(plot)
  }
}

// Says what a move would do, if it's allowed.
pub fn offer(game: Game, move: Move) -> Text {
  cost = "for {move.price()} coins"
  match move {
    :build_cottage(plot) =>
      "Build a cottage with {beds_at(game.cliff, plot)} beds {cost}. {ground(game, plot)}"
    :build_museum(plot) => "Build the museum {cost}. {ground(game, plot)}"
    :relocate(_, to) => "Move it here {cost}. {ground(game, to)}"
    :build_steps(stretch) => "Build steps at {stretch_name(stretch)} {cost}."
    :build_barrier(stretch) =>
      "Build a barrier at {stretch_name(stretch)} {cost}. {lee(game, stretch)}"
    :remove_barrier(stretch) =>
      "Take down the barrier at {stretch_name(stretch)}, and let its sand go."
    :end_season => "End the season."
  }
}

// Says what a move has done.
pub fn receipt(game: Game, move: Move) -> Text {
  match move {
    :build_cottage(plot) => "Built a cottage at {stretch_name(plot.stretch)}."
    :build_museum(plot) => "Built the museum at {stretch_name(plot.stretch)}."
    :relocate(_, to) => "Moved it to {stretch_name(to.stretch)}."
    :build_steps(stretch) => "Built steps at {stretch_name(stretch)}."
    :build_barrier(stretch) => "Built a barrier at {stretch_name(stretch)}. {lee(game, stretch)}"
    :remove_barrier(stretch) => "Took down the barrier at {stretch_name(stretch)}."
    :end_season => "Ended the season."
  }
}

fn lee(game: Game, stretch: Stretch) -> Text {
  starved = lee_of(stretch, game.heading()) else return "There's no beach beyond it to starve."
  "It starves {stretch_name(starved)}."
}

fn ground(game: Game, plot: Plot) -> Text {
  rows = plot.row - game.cliff.edges[plot.stretch]
  place = if rows == 0 { "on the brink" } else { "{rows.with_noun("row", "rows")} back" }
  below = if bone_under(plot) is some(bone) { ", over the {bone.title}" } else { "" }
  "It's {place} at {stretch_name(plot.stretch)}{below}."
}

// Says what's at a plot, for someone who's only looking.
pub fn describe(game: Game, plot: Plot) -> Text {
  if not game.cliff.has_land(plot) {
    loads = game.shore.beaches[plot.stretch].with_noun("load", "loads")
    return "The shore at {stretch_name(plot.stretch)} has {loads} of sand."
  }

  what = match game.village.buildings.get(plot) {
    some(:museum) => "The museum."
    some(:chapel) => "The chapel has no beds, and can't be moved."
    some(cottage) => "{cottage.title()} has {beds_at(game.cliff, plot)} beds."
    none => if has_sea_view(game.cliff, plot) {
      "Open ground, with a sea view."
    } else {
      "Open ground."
    }
  }

  warning = if game.will_fall(plot) { " It falls when the season ends!" } else { "" }
  "{what} {ground(game, plot)}{warning}"
}
