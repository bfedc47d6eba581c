// What's out on the water: stumps of the old coast, sand on the move, a boat and the gulls.
import browser
import ../rules/coasts { Coast }
import ../rules/grid { Marks, stretch_count }
import ../rules/shore { Heading, is_starved }
import ./layout {
  Outline, brink_y, cliff_height, eastward, line_step, middle_x, mix, noise, plot_width, width,
}
import ./paint { Pen, oval, placed, polygon, stroke }

// Rocks are left where the cliff first stood, to show how far it has come.
pub fn draw_stumps(pen: Pen, coast: Coast, outline: Outline, time: F64) {
  for stretch, first_edge in coast.first_edges() {
    foot = brink_y(F64(first_edge)) + cliff_height
    if foot < outline.water(stretch) + 16.0 { continue }
    for rock in 0..2 {
      seed = F64(stretch * 2 + rock)
      x = middle_x(stretch) + 56.0 * (noise(seed) - 0.5)
      placed(
        pen,
        x,
        foot + F64(rock) * 7.0,
        () => draw_rock(pen, mix(4.0, 10.0, noise(seed + 0.5)), time + seed),
      )
    }
  }
}

fn draw_rock(pen: Pen, size: F64, time: F64) {
  oval(pen, "rgb(255 255 255 / 0.5)", 0.0, 0.5, size + 4.0 + (time * 1.6).sin(), 3.0)
  polygon(pen, "#4a5361", [
    (-size, 0.0),
    (-0.5 * size, -1.2 * size),
    (0.3 * size, -1.5 * size),
    (size, 0.0),
  ])
  polygon(pen, "#7b8490", [
    (-size, 0.0),
    (-0.5 * size, -1.2 * size),
    (0.3 * size, -1.5 * size),
    (-0.2 * size, 0.0),
  ])
}

// Grains travel along the waterline, and are missing wherever a barrier holds them back.
pub fn draw_drift(pen: Pen, barriers: Marks, heading: Heading, outline: Outline, time: F64) {
  for grain in 0..120 {
    seed = F64(grain)
    speed = eastward(heading) * mix(11.0, 19.0, noise(seed))
    x = (seed * width / 120.0 + time * speed).floor_mod(width)
    if is_starved(
      barriers,
      (x / plot_width).floor().to_int_clamped(0, stretch_count - 1),
      heading,
    ) {
      continue
    }

    step = (x / line_step).floor().to_int_clamped(0, outline.waterline.size - 2)
    water = mix(outline.waterline[step], outline.waterline[step + 1], x / line_step - F64(step))
    oval(pen, "#f7dd94", x, water + mix(8.0, 20.0, noise(seed + 0.4)), 1.9, 1.2)
  }
}

// Where the drift can turn, arrows on the water show its way, even if the picture is still.
pub fn draw_arrows(pen: Pen, heading: Heading) {
  for i in 0..5 {
    placed(pen, 100.0 + F64(i) * 200.0, 547.0, () => {
      pen.scale(eastward(heading), 1)
      polygon(pen, "#f7dd94", [
        (-22.0, -2.0), (8.0, -2.0), (8.0, -8.0), (22.0, 0.0), (8.0, 8.0), (8.0, 2.0), (-22.0, 2.0),
      ])
    })
  }
}

pub fn draw_boat(pen: Pen, time: F64) {
  placed(pen, (800.0 + time * 5.0).floor_mod(width + 80.0) - 40.0, 546.0, () => {
    oval(pen, "rgb(255 255 255 / 0.35)", -5.0, 2.0, 22.0, 2.5)
    pen.rotate(0.05 * (time * 1.3).sin())
    polygon(pen, "#a83c32", [(-16.0, -5.0), (18.0, -6.0), (11.0, 2.0), (-12.0, 2.0)])
    polygon(pen, "#fbf4e4", [(0.0, -8.0), (0.0, -35.0), (-15.0, -8.0)])
    polygon(pen, "#f2dca4", [(2.0, -8.0), (2.0, -31.0), (16.0, -8.0)])
  })
}

pub fn draw_gulls(pen: Pen, time: F64) {
  for gull in 0..4 {
    seed = F64(gull)
    x = mix(150.0, 850.0, noise(seed)) + 130.0 * (time * 0.13 + seed * 2.0).sin()
    y = 430.0 + 20.0 * seed + 40.0 * (time * 0.21 + seed).cos()
    flap = 2.5 * (time * 5.0 + seed).sin()
    stroke(pen, "#fff", 1.8, [
      (x - 8.0, y + flap),
      (x - 4.0, y - 3.0),
      (x, y),
      (x + 4.0, y - 3.0),
      (x + 8.0, y + flap),
    ])
  }
}
