// The cliff, the turf on top of it, and the hills behind.
import browser
import ../rules/grid { Plot, row_count, stretch_count }
import ../rules/weather { Quarter }
import ./layout {
  Line, center, cliff_height, inland, line_step, mix, noise, plot_depth, plot_width, width,
}
import ./paint {
  Pen, box, fill_path, oval, placed, polygon, region_above, stroke, stroke_path, wash,
}

table Colors | sky: Str  | turf: Str | hills: Str | downs: Str | trees: Str | flowers: Str {
  fresh      | "#9fd3ea" | "#7db35d" | "#69a35c"  | "#9cc3ad"  | "#4b8a4e"  | "#f7c6dc"
  sunny      | "#7cc4ee" | "#8cb552" | "#7aa650"  | "#a3c49c"  | "#3f7a42"  | "#ffe36e"
  golden     | "#e9c3a0" | "#9fa653" | "#a09650"  | "#bdb79b"  | "#b8642f"  | "#d98238"
  frosty     | "#aebdcf" | "#7f9f83" | "#c5d4cf"  | "#e3eaee"  | "#55705f"  | "#f2f7f8"
}

table colors_in(quarter: Quarter) -> Colors {
  :spring => :fresh
  :summer => :sunny
  :autumn => :golden
  :winter => :frosty
}

// Each layer of rock, from the bottom up, and how far down the cliff it ends.
const strata: List<(Text, F64)> = [
  ("#4a5361", 76.0), ("#7b8490", 68.0), ("#56606e", 65.0), ("#858d97", 54.0), ("#606977", 51.0),
  ("#a39a8a", 40.0), ("#757680", 37.0), ("#e0cda0", 28.0), ("#c98c4e", 24.0), ("#dfa962", 17.0),
  ("#6e5138", 8.0),
]

// The land's shape is stamped once for each layer, a little higher each time.
pub fn draw_cliff(pen: Pen, brink: Line, land: Path2D) {
  placed(pen, 4.0, cliff_height + 4.0, () => fill_path(pen, "rgb(40 45 60 / 0.2)", land))
  for (color, depth) in strata { placed(pen, 0.0, depth, () => fill_path(pen, color, land)) }
  shade_face(pen, brink)
}

// The light comes from the west, so rock that faces east is in shadow.
fn shade_face(pen: Pen, brink: Line) {
  for i in 1..brink.size {
    (left, right) = (F64(i - 1) * line_step, F64(i) * line_step)
    light = ((brink[i] - brink[i - 1]) * 0.045).clamp(-0.36, 0.16)
    color = if light > 0.0 { "rgb(255 240 210 / {light})" } else { "rgb(25 25 55 / {-light})" }
    polygon(pen, color, [
      (left, brink[i - 1]), (right, brink[i]),
      (right, brink[i] + cliff_height), (left, brink[i - 1] + cliff_height),
    ])
  }
}

pub fn draw_turf(pen: Pen, land: Path2D, quarter: Quarter) {
  colors = colors_in(quarter)
  placed(pen, 0.0, 2.5, () => fill_path(pen, "#4f7a40", land))
  fill_path(pen, colors.turf, land)
  pen.save()
  pen.clip(land, :nonzero)
  for stretch in 0..stretch_count {
    for row in 0..row_count { draw_plot(pen, Plot { stretch, row }, colors.flowers) }
  }

  stroke_path(pen, "rgb(255 255 220 / 0.22)", 5.0, land)
  pen.restore()
}

// Every other plot is mown a little lighter, which shows the grid without any lines.
fn draw_plot(pen: Pen, plot: Plot, flowers: Str) {
  middle = center(plot)
  (left, top) = (middle.x - plot_width / 2.0, middle.y - plot_depth / 2.0)
  if (plot.stretch + plot.row) % 2 == 0 {
    box(pen, "rgb(255 255 220 / 0.07)", left, top, plot_width, plot_depth)
  }

  for i in 0..3 {
    seed = middle.x + middle.y * 0.13 + F64(i)
    (x, y) = (left + plot_width * noise(seed), top + plot_depth * noise(seed + 0.5))
    stroke(pen, "rgb(40 80 30 / 0.25)", 1.0, [(x - 2.0, y - 3.0), (x, y), (x + 2.0, y - 4.0)])
    if i == 0 { oval(pen, flowers, x + 2.0, y - 4.5, 1.5, 1.5) }
  }
}

pub fn draw_hills(pen: Pen, quarter: Quarter) {
  colors = colors_in(quarter)
  wash(pen, colors.sky, "#f7f1df", -10.0, inland)
  draw_ridge(pen, colors.downs, 50.0, 2.0)
  draw_ridge(pen, colors.hills, 68.0, 5.0)
  draw_lighthouse(pen, 930.0, 80.0)
  for i in 0..26 {
    seed = F64(i)
    x = F64(i % 7) * 128.0 + 70.0 * noise(seed)
    draw_tree(pen, colors.trees, x, 80.0 + seed * 0.45, mix(5.0, 9.0, noise(seed + 0.2)))
  }

  draw_wall(pen)
}

pub fn draw_clouds(pen: Pen, time: F64) {
  for i in 0..5 {
    seed = F64(i)
    x = (seed * 240.0 + time * mix(2.0, 5.0, noise(seed))).floor_mod(width + 200.0) - 100.0
    draw_cloud(pen, x, mix(14.0, 34.0, noise(seed + 0.4)))
  }
}

fn draw_cloud(pen: Pen, x: F64, y: F64) {
  oval(pen, "#fdfdf8", x, y, 38.0, 6.0)
  oval(pen, "#fdfdf8", x - 9.0, y - 6.0, 15.0, 8.0)
  oval(pen, "#fdfdf8", x + 11.0, y - 4.0, 14.0, 6.0)
}

fn draw_ridge(pen: Pen, color: Str, level: F64, phase: F64) {
  var points: List<(F64, F64)> = [(width + 10.0, inland), (-10.0, inland)]
  for step in 0..=51 {
    x = F64(step) * 20.0 - 10.0
    points.push((x, level + 9.0 * (x * 0.008 + phase).sin() + 4.0 * (x * 0.021 + phase).sin()))
  }

  polygon(pen, color, points)
}

fn draw_tree(pen: Pen, color: Str, x: F64, y: F64, size: F64) {
  box(pen, "#5b4632", x - 1.0, y - size, 2.0, size)
  oval(pen, color, x, y - size * 1.4, size, size * 0.9)
  oval(pen, "rgb(255 255 210 / 0.18)", x - size * 0.3, y - size * 1.7, size * 0.5, size * 0.4)
}

fn draw_lighthouse(pen: Pen, x: F64, y: F64) {
  placed(pen, x, y, () => {
    polygon(pen, "#fbf7ee", [(-8.0, 0.0), (-5.0, -42.0), (5.0, -42.0), (8.0, 0.0)])
    polygon(pen, "#c6483a", [(-7.0, -14.0), (-6.2, -25.0), (6.2, -25.0), (7.0, -14.0)])
    box(pen, "#ffe08a", -3.5, -50.0, 7.0, 7.0)
    box(pen, "#39424e", -7.0, -44.0, 14.0, 2.0)
    polygon(pen, "#39424e", [(-6.0, -50.0), (0.0, -56.0), (6.0, -50.0)])
  })
}

// A dry-stone wall marks where the bedrock begins.
fn draw_wall(pen: Pen) {
  box(pen, "#7d7b72", -10.0, inland - 6.0, width + 20.0, 6.0)
  for i in 0..91 {
    seed = F64(i)
    oval(
      pen,
      if i % 3 == 0 { "#c2beb0" } else { "#a7a497" },
      seed * 11.1,
      inland - 4.0 - 2.5 * noise(seed),
      5.0,
      2.2,
    )
  }
}
