// Puts the village on the coast, with the cracks and flags that warn it.
import browser
import ../rules/cliff { Cliff }
import ../rules/game { Game }
import ../rules/grid { Plot, Stretch, stretch_count }
import ../rules/shore { Heading }
import ../rules/village { Village }
import ./buildings
import ./layout { Outline, Point, center, cliff_height, eastward, middle_x, noise, plot_depth }
import ./paint { Pen, box, oval, placed, polygon, stroke }

pub const danger = "#e2402f"

pub fn doorstep(plot: Plot) -> Point { Point { ..center(plot), y: center(plot).y + 14.0 } }

pub fn steps_x(stretch: Stretch) -> F64 { middle_x(stretch) - 26.0 }

// A barrier is at the side that it starves.
pub fn draw_barrier(pen: Pen, stretch: Stretch, heading: Heading, outline: Outline) {
  placed(pen, middle_x(stretch) + 30.0 * eastward(heading), outline.foot(stretch), () => {
    // The steps come down at the west side, so there it starts below them, and reaches as far out.
    if heading == :west {
      pen.translate(0, 19)
      pen.scale(-1, 0.76)
    }

    buildings.draw_barrier(pen)
  })
}

pub fn draw_shore_works(pen: Pen, village: Village, heading: Heading, outline: Outline) {
  for stretch in 0..stretch_count {
    if village.steps[stretch] {
      placed(pen, steps_x(stretch), outline.top(stretch), () => buildings.draw_steps(pen))
    }

    if village.barriers[stretch] { draw_barrier(pen, stretch, heading, outline) }
  }
}

pub fn draw_buildings(pen: Pen, village: Village, time: F64) {
  for plot in village.buildings.keys().sorted_by(plot => -plot.row) {
    door = doorstep(plot)
    placed(pen, door.x, door.y, () => buildings.draw_building(pen, village.buildings[plot], time))
  }
}

pub fn draw_cracks(pen: Pen, cliff: Cliff, outline: Outline, land: Path2D) {
  for stretch in 0..stretch_count {
    if not cliff.cracks[stretch] { continue }
    (x, top) = (middle_x(stretch), outline.top(stretch))
    crack = crack_round(x, top)
    pen.save()
    pen.clip(land, :nonzero)
    polygon(pen, "rgb(226 84 40 / 0.42)", crack)
    stroke(pen, "#3a2418", 3.2, crack)
    pen.restore()
    placed(pen, x, top + cliff_height, () => draw_undercut(pen))
  }
}

// The crack goes back from the brink, along the rear of the plot, and out to the brink again.
fn crack_round(x: F64, brink: F64) -> List<(F64, F64)> {
  var points: List<(F64, F64)> = [
    (x - 52.0, brink + 4.0),
    (x - 45.0, brink - 14.0),
    (x - 49.0, brink - 25.0),
  ]
  for i in 0..9 {
    points.push(
      (x - 43.0 + F64(i) * 10.7, brink - plot_depth + F64(i % 2) * 5.0 + 4.0 * noise(x + F64(i)))
    )
  }

  points + [(x + 49.0, brink - 25.0), (x + 45.0, brink - 14.0), (x + 52.0, brink + 4.0)]
}

fn draw_undercut(pen: Pen) {
  polygon(pen, "#1f2430", [
    (-34.0, 1.0), (-25.0, -9.0), (-6.0, -14.0), (8.0, -10.0), (24.0, -11.0), (34.0, 1.0),
  ])
  for side in [-1.0, 1.0] {
    stroke(pen, "#1f2430", 2.0, [
      (24.0 * side, -8.0),
      (33.0 * side, -26.0),
      (28.0 * side, -42.0),
      (37.0 * side, -70.0),
    ])
  }
}

// A red sign bobs over each building that will fall.
pub fn draw_warnings(pen: Pen, game: Game, time: F64) {
  for plot, _ in game.village.buildings {
    if not game.will_fall(plot) { continue }
    door = doorstep(plot)
    placed(pen, door.x - 8.0, door.y - 56.0 + 2.0 * (time * 4.0).sin(), () => {
      oval(pen, "#fff", 0.0, 0.0, 13.0, 13.0)
      polygon(pen, "#fff", [(-6.0, 10.0), (6.0, 10.0), (0.0, 19.0)])
      oval(pen, danger, 0.0, 0.0, 11.0, 11.0)
      box(pen, "#fff", -1.6, -7.0, 3.2, 8.5)
      oval(pen, "#fff", 0.0, 5.4, 1.9, 1.9)
    })
  }
}
