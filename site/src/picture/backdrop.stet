// The land is most of the work of a frame and seldom changes, so it's kept on a canvas of its own.
import browser
import ../rules/skeleton { Bone }
import ../rules/weather { Quarter }
import ./bones { Casts }
import ./land
import ./layout { Outline, height, width }
import ./paint { Pen, region_above, scale_to }

// All that the land's look depends on.
data Look { brink: List<F64>, buried: List<Bone>, quarter: Quarter, pixels: Int }

pub type Backdrop { canvas: HTMLCanvasElement, drawn: Look? = none }

// When the browser's graphics restart, a canvas comes back blank.
var is_wiped = false

pub fn Backdrop.new() -> Backdrop {
  canvas = document.create_element("canvas")
  canvas.on_contextrestored(_ => @is_wiped = true)
  Backdrop { canvas }
}

pub fn Backdrop.draw(
  edit self,
  pen: Pen,
  casts: Casts,
  outline: Outline,
  buried: [Bone],
  quarter: Quarter,
) {
  look = Look { brink: outline.brink, buried, quarter, pixels: pen.canvas.width }
  if @drawn != look or backdrop.is_wiped {
    @canvas.width = pen.canvas.width
    @canvas.height = pen.canvas.height
    if @canvas.get_context("2d") is some(own_pen) { draw_land(own_pen, casts, look) }
    @drawn = look
    backdrop.is_wiped = false
  }

  pen.draw_image(@canvas, 0, 0, width, height)
}

fn draw_land(pen: Pen, casts: Casts, look: Look) {
  scale_to(pen)
  ground = region_above(look.brink)
  land.draw_cliff(pen, look.brink, ground)
  land.draw_turf(pen, ground, look.quarter)
  land.draw_hills(pen, look.quarter)
  bones.draw_buried(pen, casts, look.buried, ground)
}
