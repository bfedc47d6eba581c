// The canvas, and the loop that paints it.
import browser
import ./picture/bones { Casts }
import ./picture/layout
import ./picture/pen { Pen }
import ./picture/scene
import ./session

fn animate(canvas: HTMLCanvasElement) {
  pen = canvas.get_context("2d") else return
  casts = Casts()
  loop {
    now = await Window.next_frame()
    fit(canvas, pen)
    scene.draw(pen, casts, session.game, now / 1000.0)
  }
}

// Gives the canvas a pixel for each of the screen's, so that its lines are sharp.
fn fit(canvas: HTMLCanvasElement, pen: Pen) {
  pixels = (F64(canvas.client_width) * min(window.device_pixel_ratio, 2.0)).to_int_clamped(1, 4000)
  scale = F64(pixels) / layout.width
  if canvas.width != pixels {
    canvas.width = pixels
    canvas.height = (layout.height * scale).to_int_clamped(1, 4000)
  }

  pen.set_transform(scale, 0, 0, scale, 0, 0)
  pen.line_cap = :round
  pen.line_join = :round
}

pub view Coast() {
  <canvas id="coast" role="img" aria-label="The coast" on.mount={await animate(element)}></canvas>
}
