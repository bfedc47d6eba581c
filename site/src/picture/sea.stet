// The water and the beaches.
import browser
import ../rules/shore { Heading }
import ./layout { Outline, eastward, height, middle_x, mix, noise, width }
import ./paint { Pen, box, faded, fill_path, placed, region_above, stroke, stroke_path, wash }

// `swell` goes from 0 on a still day to 1 in a tempest.
pub fn draw_water(pen: Pen, heading: Heading, time: F64, swell: F64) {
  wash(pen, "#4db3b8", "#1f6f92", 160.0, height + 10.0)
  for i in 0..70 {
    seed = F64(i)

    // The ripples travel the way that the sand does.
    speed = eastward(heading) * mix(7.0, 13.0, noise(seed + 0.3))
    x = (noise(seed) * width + time * speed).floor_mod(width + 40.0) - 20.0
    y = mix(200.0, height, noise(seed + 0.6))
    size = mix(5.0, 10.0, noise(seed + 0.9)) * (1.0 + swell)
    glint = 0.18 + 0.16 * (time * 0.9 + seed).sin() + 0.3 * swell
    faded(pen, glint, () => stroke(pen, "#fff", 1.4, [
      (x - size, y),
      (x, y - size * 0.3),
      (x + size, y),
    ]))
  }
}

pub fn draw_beaches(pen: Pen, outline: Outline, time: F64, swell: F64) {
  shore = region_above(outline.waterline)
  for reach in [76.0, 46.0, 22.0] {
    placed(pen, 0.0, reach * 0.2, () => stroke_path(pen, "rgb(190 245 230 / 0.13)", reach, shore))
  }

  draw_breakers(pen, shore, time, swell)
  placed(pen, 0.0, 3.0 + (time * 1.6).sin(), () => stroke_path(pen, "#f4fcf9", 4.0, shore))
  fill_path(pen, "#d9bd84", shore)
  placed(pen, 0.0, -6.0, () => fill_path(pen, "#f2dca4", shore))
  for stretch in 0..outline.profiles.size {
    draw_shingle(pen, middle_x(stretch), outline.foot(stretch), outline.water(stretch))
  }
}

// Three lines of surf take turns to roll in.
fn draw_breakers(pen: Pen, shore: Path2D, time: F64, swell: F64) {
  for wave in 0..3 {
    age = (time * 0.16 + F64(wave) / 3.0).floor_mod(1.0)
    placed(pen, 0.0, mix(46.0, 3.0, age), () => {
      pen.set_line_dash([70.0, 16.0, 28.0, 22.0 + 9.0 * F64(wave)])
      stroke_path(pen, "rgb(255 255 255 / {age * (0.45 + 0.5 * swell)})", 1.6 + 3.0 * swell, shore)
    })
  }
}

fn draw_shingle(pen: Pen, x: F64, top: F64, bottom: F64) {
  for i in 0..22 {
    seed = x + F64(i) * 0.37
    y = top + 70.0 * noise(seed + 0.1)
    if y < bottom - 9.0 {
      box(pen, "#cfb277", x + 76.0 * (noise(seed) - 0.5), y, 2.4, 1.4)
    }
  }
}
