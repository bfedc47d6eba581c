// Shows where the tool is pointing, with a ghost of what it would build there.
import browser
import ../rules/game { Game, Move }
import ../rules/grid { Plot, Stretch, stretch_count }
import ../rules/village { Building }
import ./buildings
import ./layout { Outline, center, middle_x, plot_depth, plot_width }
import ./paint { Pen, box, faded, placed }
import ./town { doorstep, steps_x }

pub data Cursor { plot: Plot?, held: Plot?, aim: Move?, is_refused: Bool }

pub fn draw_cursor(pen: Pen, cursor: Cursor, game: Game, outline: Outline, time: F64) {
  if cursor.held is some(plot) { frame_plot(pen, "#ffd45e", plot) }
  plot = cursor.plot else return
  color = if cursor.is_refused { town.danger } else { "#fff" }
  if cursor.aim is some(:build_steps(_) | :build_barrier(_) | :remove_barrier(_))
      or not game.cliff.has_land(plot) {
    frame_shore(pen, color, plot.stretch, outline)
  } else {
    frame_plot(pen, color, plot)
  }

  if cursor.aim is some(move) and not cursor.is_refused {
    faded(pen, 0.75, () => draw_ghost(pen, move, game, outline, time))
  }
}

fn draw_ghost(pen: Pen, move: Move, game: Game, outline: Outline, time: F64) {
  match move {
    :build_cottage(plot) => draw_at(pen, plot, :cottage(game.cottages_built), time)
    :build_museum(plot) => draw_at(pen, plot, :museum, time)
    :relocate(from, to) => draw_at(pen, to, game.village.buildings[from], time)
    :build_steps(stretch) => {
      for near in max(stretch - 1, 0)..min(stretch + 2, stretch_count) {
        frame_shore(pen, "#fff", Stretch(near), outline)
      }

      placed(pen, steps_x(stretch), outline.top(stretch), () => buildings.draw_steps(pen))
    }
    :build_barrier(stretch) => town.draw_barrier(pen, stretch, game.heading(), outline)
    :remove_barrier(_) | :end_season => {}
  }
}

fn draw_at(pen: Pen, plot: Plot, building: Building, time: F64) {
  door = doorstep(plot)
  placed(pen, door.x, door.y, () => buildings.draw_building(pen, building, time))
}

fn frame_plot(pen: Pen, color: Str, plot: Plot) {
  frame(pen, color, plot.stretch, center(plot).y - plot_depth / 2.0, plot_depth)
}

fn frame_shore(pen: Pen, color: Str, stretch: Stretch, outline: Outline) {
  frame(
    pen,
    color,
    stretch,
    outline.top(stretch),
    outline.water(stretch) - outline.top(stretch) + 12.0,
  )
}

fn frame(pen: Pen, color: Str, stretch: Stretch, top: F64, high: F64) {
  pen.begin_path()
  pen.round_rect(middle_x(stretch) - plot_width / 2.0 + 2.0, top, plot_width - 4.0, high, 8)
  pen.stroke_style = color
  pen.line_width = 2.5
  pen.stroke()
  pen.fill_style = color
  faded(pen, 0.14, () => pen.fill())
}
