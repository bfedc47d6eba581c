// The few shapes that everything is drawn from.
import browser
import math { tau }
import ./layout { Line, height, line_step, width }

pub type Pen = CanvasRenderingContext2D

// Makes the picture's units fill the pen's canvas.
pub fn scale_to(pen: Pen) {
  pen.set_transform(F64(pen.canvas.width) / width, 0, 0, F64(pen.canvas.height) / height, 0, 0)
  pen.line_cap = :round
  pen.line_join = :round
}

pub fn box(pen: Pen, color: Str, x: F64, y: F64, wide: F64, high: F64) {
  pen.fill_style = color
  pen.fill_rect(x, y, wide, high)
}

pub fn oval(pen: Pen, color: Str, x: F64, y: F64, radius_x: F64, radius_y: F64) {
  pen.fill_style = color
  pen.begin_path()
  pen.ellipse(x, y, radius_x, radius_y, 0, 0, tau)
  pen.fill()
}

fn trace_points(pen: Pen, points: [(F64, F64)]) {
  pen.begin_path()
  for (x, y) in points { pen.line_to(x, y) }
}

pub fn polygon(pen: Pen, color: Str, points: [(F64, F64)]) {
  pen.fill_style = color
  trace_points(pen, points)
  pen.fill()
}

pub fn stroke(pen: Pen, color: Str, thickness: F64, points: [(F64, F64)]) {
  pen.stroke_style = color
  pen.line_width = thickness
  trace_points(pen, points)
  pen.stroke()
}

// Draws with the origin moved to x and y, and then puts the pen back as it was.
pub fn placed(pen: Pen, x: F64, y: F64, draw: fn()) {
  pen.save()
  pen.translate(x, y)
  draw()
  pen.restore()
}

// Draws with the given opacity, on top of any that the pen already has.
pub fn faded(pen: Pen, opacity: F64, draw: fn()) {
  if opacity <= 0.0 { return }
  pen.save()
  pen.global_alpha = pen.global_alpha * min(opacity, 1.0)
  draw()
  pen.restore()
}

// All of the picture that's above a line. Its other sides are out of sight.
pub fn region_above(line: Line) -> Path2D {
  path = Path2D()
  path.move_to(-80, -400)
  path.line_to(-80, line[0])
  for i, y in line { path.line_to(F64(i) * line_step, y) }
  path.line_to(width + 80.0, line[line.size - 1])
  path.line_to(width + 80.0, -400)
  path
}

pub fn fill_path(pen: Pen, color: Str, path: Path2D) {
  pen.fill_style = color
  pen.fill(path, :evenodd)
}

pub fn stroke_path(pen: Pen, color: Str, thickness: F64, path: Path2D) {
  pen.stroke_style = color
  pen.line_width = thickness
  pen.stroke(path)
}

// Fills a band across the picture with one color fading down into another.
pub fn wash(pen: Pen, upper: Str, lower: Str, top: F64, bottom: F64) {
  gradient = pen.create_linear_gradient(0, top, 0, bottom)
  gradient.add_color_stop(0, upper)
  gradient.add_color_stop(1, lower)
  pen.fill_style = gradient
  pen.fill_rect(-10, top, width + 20.0, bottom - top)
}
