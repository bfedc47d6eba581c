// The canvas, the loop that paints it, and the pointer and keys that work on it.
import browser
import page
import ./alarm
import ./controls
import ./one_press { is_first_click, is_first_stroke }
import ./picture/cursor { Cursor }
import ./picture/layout { Point }
import ./picture/paint { Pen, scale_to }
import ./picture/scene { Painter, Scene }
import ./playback
import ./session

live scene = Scene {
  game: session.game,
  passage: playback.passage,
  prospects: controls.prospects,
  cursor: Cursor {
    plot: controls.cursor,
    held: controls.held,
    aim: controls.aim,
    is_refused: controls.refusal is not none,
  },
}

fn animate(canvas: HTMLCanvasElement) {
  pen = canvas.get_context("2d") else return
  var painter = Painter()
  loop {
    now = await Window.next_frame()
    fit(canvas, pen)
    painter.draw(pen, @scene, if playback.is_motion_reduced() { 0.0 } else { now / 1000.0 })
  }
}

// Gives the canvas a pixel for each of the screen's, so that its lines are sharp.
fn fit(canvas: HTMLCanvasElement, pen: Pen) {
  pixels = (F64(canvas.client_width) * min(window.device_pixel_ratio, 2.0)).to_int_clamped(1, 4000)
  if canvas.width != pixels {
    canvas.width = pixels
    canvas.height = (F64(pixels) * layout.height / layout.width).to_int_clamped(1, 4000)
  }

  scale_to(pen)
}

fn follow(event: PointerEvent) {
  scale = layout.width / event.width
  controls.point_at(layout.plot_at(Point { x: event.x * scale, y: event.y * scale }))
}

fn click(event: PointerEvent) {
  if not is_first_click(event) { return }
  follow(event)
  controls.use_tool()
}

// In a small window the stage has to follow the cursor sideways, and the page up and down.
fn nudge(east: Int, inland: Int) {
  controls.nudge(east, inland)
  (some(plot), some(stage), some(coast)) = (
    controls.cursor,
    page.rect("#stage"),
    page.rect("#coast"),
  ) else panic("the coast is on the page, and a nudge leaves a cursor")
  scale = coast.width / layout.width
  left = layout.middle_x(plot.stretch) * scale - stage.width / 2.0
  Window.scroll("stage", left.to_int_clamped(0, 4000), 0)
  foot = coast.y + layout.brink_y(F64(plot.row)) * scale
  alarm.scroll_clear(foot - layout.plot_depth * scale, foot)
}

fn press(event: KeyEvent) {
  match event.key {
    "ArrowLeft" => nudge(-1, 0)
    "ArrowRight" => nudge(1, 0)
    "ArrowUp" => nudge(0, 1)
    "ArrowDown" => nudge(0, -1)
    "Enter" | " " => if is_first_stroke(event) { controls.use_tool() }
    else => return
  }

  event.prevent_default()
}

pub view Coast() {
  <canvas
    id="coast"
    role="button"
    tabindex="0"
    aria-label="The coast. The arrow keys choose a plot, and Enter uses the tool there."
    on.mount={await animate(element)}
    on.pointermove={follow(event)}
    on.pointerleave={controls.point_at(none)}
    on.blur={controls.point_at(none)}
    on.click={click(event)}
    on.keydown={press(event)}
  ></canvas>
}
