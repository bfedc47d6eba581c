// The forecast, drawn on the shore: where each beach will reach, and where the storm will strike.
import browser
import ../rules/forecast { Prospect }
import ./layout { Outline, beach_depth, height, middle_x }
import ./paint { Pen, oval, placed, polygon, stroke }

pub fn draw_forecast(pen: Pen, prospects: [Prospect], outline: Outline, time: F64) {
  for stretch, prospect in prospects {
    x = middle_x(stretch)
    y = outline.foot(stretch) + beach_depth(F64(prospect.sand))
    if F64(prospect.sand) != outline.profiles[stretch].sand {
      draw_tide_mark(pen, x, y, outline.water(stretch))
    }

    if prospect.fate.is_cut() {
      offshore = min(max(y, outline.water(stretch)) + 32.0, height - 20.0)
      placed(pen, x, offshore + 2.5 * (time * 3.0).sin(), () => draw_storm_sign(pen))
    }
  }
}

fn draw_tide_mark(pen: Pen, x: F64, y: F64, water: F64) {
  pen.set_line_dash([4.0, 6.0])
  stroke(pen, if y < water { "#2a7f9e" } else { "#ffe9ae" }, 2.2, [(x - 30.0, y), (x + 30.0, y)])
  pen.set_line_dash([])
}

fn draw_storm_sign(pen: Pen) {
  polygon(pen, "#fff", [(-8.0, -11.0), (8.0, -11.0), (0.0, -23.0)])
  oval(pen, "#fff", 0.0, 0.0, 15.0, 15.0)
  oval(pen, "#f2b544", 0.0, 0.0, 13.0, 13.0)
  polygon(pen, "#3a2a10", [
    (3.0, -10.0), (-6.0, 2.0), (-1.0, 2.0), (-3.0, 10.0), (6.0, -2.0), (1.0, -2.0),
  ])
}
