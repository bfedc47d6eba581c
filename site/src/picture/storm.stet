// The weather and the rockfalls that are shown while a season passes.
import browser
import ./layout { cliff_height, ease, height, mix, noise, plot_depth, width }
import ./paint { Pen, box, faded, oval, placed, polygon, stroke }

// `fury` goes from 0 on a still day to 1 in a tempest.
pub fn draw_weather(pen: Pen, fury: F64, time: F64) {
  if fury <= 0.0 { return }
  box(pen, "rgb(16 26 52 / {0.34 * fury})", 0.0, 0.0, width, height)
  faded(pen, fury * 1.2, () => {
    for i in 0..16 {
      x = (F64(i) * 75.0 + time * 40.0).floor_mod(1200.0) - 100.0
      oval(
        pen,
        if i % 2 == 0 { "#3c475c" } else { "#4b576d" },
        x,
        4.0,
        70.0,
        mix(26.0, 46.0, noise(F64(i))),
      )
    }
  })

  pen.begin_path()
  for i in 0..(fury * 220.0).to_int_clamped(0, 220) {
    y = (noise(F64(i) + 0.5) * height + time * 760.0).floor_mod(height)
    x = (noise(F64(i)) * width + y * 0.45).floor_mod(width)
    pen.move_to(x, y)
    pen.line_to(x + 8.0, y + 18.0)
  }

  pen.stroke_style = "rgb(220 235 255 / 0.5)"
  pen.line_width = 1.1
  pen.stroke()
}

// A wave bursts on the foot of a cliff, which is at the origin. `age` goes from 0 to 1.
pub fn draw_spray(pen: Pen, age: F64) {
  if age <= 0.0 or age >= 1.0 { return }
  faded(pen, 1.6 * (1.0 - age), () => {
    lift = 4.0 * age * (1.0 - age * 0.8)
    oval(pen, "rgb(242 251 255 / 0.8)", 0.0, 8.0, 46.0, 9.0 + 8.0 * lift)
    for i in 0..90 {
      seed = F64(i)
      (aside, reach) = (noise(seed) - 0.5, noise(seed + 0.3))
      (x, y) = (
        aside * mix(70.0, 100.0 + 30.0 * reach, age),
        8.0 - 85.0 * reach * (1.0 - aside.abs() * 1.5) * lift,
      )
      size = mix(7.0, 1.2, reach.sqrt())
      oval(pen, "rgb(242 251 255 / 0.8)", x, y, size, size * 1.7)
    }
  })
}

// A plot breaks into pillars that slump into the sea. The origin is the middle of its old brink.
pub fn draw_collapse(pen: Pen, age: F64) {
  for pillar in 0..4 {
    x = F64(pillar) * 23.0 - 34.5
    slump = ease(age, 0.15 * noise(x), 0.75)
    placed(pen, x * (1.0 + 0.3 * slump), cliff_height, () => {
      pen.rotate(x * 0.012 * slump)
      pen.scale(1, 1.0 - 0.85 * slump)
      faded(pen, 1.0 - ease(age, 0.55, 0.85), () => draw_pillar(pen))
    })
  }

  faded(pen, ease(age, 0.0, 0.3) * (1.0 - ease(age, 0.5, 1.0)), () => draw_dust(pen, age))
}

fn draw_pillar(pen: Pen) {
  box(pen, "#606977", -12.0, -cliff_height, 24.0, cliff_height)
  box(pen, "#858d97", -12.0, -25.0, 24.0, 4.0)
  box(pen, "#dfa962", -12.0, -cliff_height, 24.0, 26.0)
  box(pen, "#6e5138", -12.0, -cliff_height, 24.0, 8.0)
  box(pen, "#8f9a52", -12.0, -cliff_height - plot_depth, 24.0, plot_depth)
}

fn draw_dust(pen: Pen, age: F64) {
  for i in 0..16 {
    seed = F64(i)
    x = (noise(seed) - 0.5) * mix(70.0, 130.0, age)
    size = mix(8.0, 22.0, age) * mix(0.6, 1.0, noise(seed + 0.2))
    oval(
      pen,
      "rgb(226 208 176 / 0.6)",
      x,
      cliff_height - 55.0 * age * noise(seed + 0.4),
      size,
      size * 0.8,
    )
    y = mix(-20.0 + 50.0 * noise(seed + 0.7), cliff_height + 24.0, age * age)
    polygon(pen, "#4a5361", [
      (x - 5.0, y),
      (x - 1.0, y - 5.0),
      (x + 5.0, y - 2.0),
      (x + 3.0, y + 4.0),
    ])
  }
}
