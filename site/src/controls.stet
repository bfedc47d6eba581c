// The tool in the player's hand, and the plot that it's pointed at.
import ./last_press
import ./one_press
import ./playback
import ./rules/forecast { forecast }
import ./rules/game { Game, Move }
import ./rules/grid { Plot, Row, Stretch, row_count, stretch_count }
import ./rules/village { Refusal }
import ./saves
import ./session
import ./tools { Tool }

pub data Hint { text: Text, is_refusal: Bool = false }

pub var tool = Tool.move
pub var cursor: Plot? = none

var picked: Plot? = none

// The move that was just made under the cursor. Until the cursor goes elsewhere, no other is
// offered, or a new barrier would at once be shown as taken down again.
var just_made: Move? = none

// Another tab may have moved the building since it was picked up.
live picked_building = if @picked is some(plot) {
  session.game.village.buildings.get(plot)
} else {
  none
}

pub live held = if @picked_building is some(:cottage(_) | :museum) { @picked } else { none }

// The move that a click would try.
pub live aim = if @just_made is none { move_at_cursor() } else { none }

pub live refusal = if @aim is some(move) {
  refusal_of(move)
} else if @picked_building == :chapel and @cursor == @picked {
  Refusal.immovable
} else {
  none
}

// The forecast allows for the move under the cursor, so a barrier's effect shows before it's paid
// for.
pub live prospects = forecast(playback.passing else with_aim() else session.game)

pub live hint = if @just_made is some(move) {
  Hint { text: tools.receipt(session.game, move) }
} else if @refusal is some(refusal) {
  Hint { text: refusal.reason, is_refusal: true }
} else {
  Hint { text: prompt() }
}

fn move_at_cursor() -> Move? { @tool.move_at(session.game, try @cursor, @held) }

fn with_aim() -> Game? { session.game.after(try @aim) }

fn refusal_of(move: Move) -> Refusal? {
  var trial = copy session.game
  trial.play(move) catch refusal { return refusal }
  none
}

fn prompt() -> Text {
  if playback.shown.ending() is not none { return Refusal.game_is_over.reason }
  if @aim is some(move) { return tools.offer(session.game, move) }
  if @held is some(plot) {
    return "{session.game.village.buildings[plot].title()} is on rollers. Choose where it goes."
  }

  if @cursor is some(plot) {
    tools.describe(session.game, plot)
  } else if last_press.is_wait_stopped and playback.passing is none {
    "The wait stopped early, so that you don't miss this season's warning."
  } else {
    @tool.purpose(session.game)
  }
}

pub fn choose(tool: Tool) {
  if not tool.is_available(session.game) { return }
  @tool = tool
  let_go()
}

// Neither a storm nor what was in hand comes along to another coast, whichever tab chose it.
task arrive {
  restart on saves.chosen

  playback.cut_short()
  look_away()
  choose(:move)
}

fn let_go() {
  @picked = none
  @just_made = none
}

// A finger leaves the cursor where it last touched. If that stayed, the forecast would go on
// allowing for a move that nobody means to make.
pub fn look_away() {
  let_go()
  @cursor = none
}

pub fn point_at(plot: Plot?) {
  is_same_place = if @tool.works_on_shore() {
    plot?.stretch == @cursor?.stretch
  } else {
    plot == @cursor
  }

  if not is_same_place { @just_made = none }
  @cursor = plot
}

// The first press of an arrow key puts the cursor in the middle of the village.
pub fn nudge(east: Int, inland: Int) {
  from = @cursor else return point_at(Plot { stretch: 4, row: 3 })
  point_at(Plot {
    stretch: Stretch((from.stretch + east).clamp(0, stretch_count - 1)),
    row: Row((from.row + inland).clamp(0, row_count - 1)),
  })
}

// Uses the tool at the cursor. If that's refused, the hint says why.
pub fn use_tool() {
  @just_made = none
  move = move_at_cursor() else return pick_up()
  session.play(move) catch _ { return }

  // Whoever builds during a storm has seen enough of it.
  playback.cut_short()
  @picked = none
  @just_made = move
  if @tool == :museum { @tool = :move }
}

// Choosing the building that's already held puts it down again.
fn pick_up() {
  is_building = @cursor is some(plot) and session.game.village.buildings.has(plot)
  @picked = if is_building and @held is none { @cursor } else { none }
}

pub fn undo() {
  look_away()
  session.undo()
}

pub fn start_again() {
  choose(:move)
  playback.cut_short()
  session.start_again()
}

pub fn end_season() {
  look_away()
  one_press.pass(:season)
}

pub fn wait_out_the_year() {
  look_away()
  one_press.pass(:rest_of_year)
}
