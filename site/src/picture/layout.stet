// Where things are in the picture, which looks down at the coast from over the sea. These units are
// scaled to whatever size the canvas has.
import ../rules/grid { Plot, Row, Stretch, row_count, stretch_count }
import ../rules/shore { Heading }

pub const width = 1000.0
pub const height = 560.0
pub const plot_width = 100.0
pub const plot_depth = 44.0
pub const cliff_height = 76.0

// The bedrock begins here, behind the last row.
pub const inland = 96.0

// How far each load of sand pushes the water out.
const load_depth = 10.0

// The distance between the points of a Line.
pub const line_step = 5.0

pub data Point { x: F64, y: F64 }

// A line across the picture, as its y at each step from the left.
pub type Line = List<F64>

// The cliff's edge and the beach's loads, which are between whole numbers while they change.
pub data Profile { edge: F64, sand: F64 }

pub data Outline { profiles: List<Profile>, brink: Line, waterline: Line }

pub fn middle_x(stretch: Stretch) -> F64 { (F64(stretch) + 0.5) * plot_width }

pub fn eastward(heading: Heading) -> F64 {
  if heading == :east { 1.0 } else { -1.0 }
}

pub fn brink_y(edge: F64) -> F64 { inland + (F64(row_count) - edge) * plot_depth }

pub fn center(plot: Plot) -> Point {
  Point { x: middle_x(plot.stretch), y: brink_y(F64(plot.row) + 0.5) }
}

// The sea in front of a stretch counts as its first row, and the hills belong to no plot.
pub fn plot_at(point: Point) -> Plot? {
  if point.y < inland { return none }
  stretch = (point.x / plot_width).floor().to_int_clamped(0, stretch_count - 1)
  row = ((brink_y(0.0) - point.y) / plot_depth).floor().to_int_clamped(0, row_count - 1)
  Plot { stretch: Stretch(stretch), row: Row(row) }
}

pub fn Outline.of(take profiles: List<Profile>) -> Outline {
  xs = List.filled_by((width / line_step).to_int_clamped(0, 1000) + 1, i => F64(i) * line_step)
  smooth = xs.map(x => brink_y(blend(profiles, x, 14.0, it => it.edge)) + 2.2 * (x * 0.083).sin())
  brink = List.filled_by(xs.size, i => smooth[i] + 3.0 * (noise(xs[i]) - 0.5))
  beach = xs.map(x => beach_depth(blend(profiles, x, 26.0, it => it.sand)))
  Outline { waterline: waterline(smooth, beach), brink, profiles }
}

pub fn Outline.top(self, stretch: Stretch) -> F64 { brink_y(@profiles[stretch].edge) }

pub fn Outline.foot(self, stretch: Stretch) -> F64 { @top(stretch) + cliff_height }

pub fn Outline.water(self, stretch: Stretch) -> F64 {
  @foot(stretch) + beach_depth(@profiles[stretch].sand)
}

// A great heap of sand grows more slowly, so that it stays in the picture.
pub fn beach_depth(sand: F64) -> F64 {
  (if sand > 6.0 { 6.0 + (sand - 6.0).sqrt() * 0.7 } else { sand }) * load_depth
}

// A stretch's value at x, which eases into its neighbor's within `spread` of their border.
fn blend(profiles: [Profile], x: F64, spread: F64, value: fn(Profile) -> F64) -> F64 {
  border = (x / plot_width).round().to_int_clamped(1, stretch_count - 1)
  offset = x - F64(border) * plot_width
  mix(value(profiles[border - 1]), value(profiles[border]), ease(offset, -spread, spread))
}

// Sand spreads a little to each side, which rounds off the beach at the foot of a headland.
fn waterline(brink: Line, beach: Line) -> Line {
  List.filled_by(brink.size, i => {
    var lowest = brink[i]
    for j in max(i - 4, 0)..min(i + 5, brink.size) {
      aside = F64(j - i) * line_step / (beach[j] * 0.45 + 1.0)
      if aside.abs() < 1.0 {
        lowest = max(lowest, brink[j] + beach[j] * (1.0 - aside * aside).sqrt())
      }
    }

    lowest + cliff_height
  })
}

pub fn mix(from: F64, to: F64, share: F64) -> F64 { from + (to - from) * share }

// Goes smoothly from 0 to 1, as the value goes from `start` to `end`.
pub fn ease(value: F64, start: F64, end: F64) -> F64 {
  share = ((value - start) / (end - start)).clamp(0.0, 1.0)
  share * share * (3.0 - 2.0 * share)
}

// A number from 0 to 1 that looks random, and is the same in every frame.
pub fn noise(seed: F64) -> F64 { ((seed * 12.9898 + 4.1).sin() * 43758.5453).floor_mod(1.0) }

test "a plot's center points back at it" (plot: Plot) { expect plot_at(center(plot)) == plot }

test "a point off the grid goes to the nearest plot, unless it's behind the wall" {
  expect plot_at(Point { x: -3.0, y: 559.0 }) == Plot { stretch: 0, row: 0 }
  expect plot_at(Point { x: 1000.0, y: 96.0 }) == Plot { stretch: 9, row: 6 }
  expect plot_at(Point { x: 500.0, y: 95.0 }) is none
}
