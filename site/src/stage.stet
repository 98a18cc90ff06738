// The canvas, and the loop that paints it.
import browser
import ./aim
import ./art/brush { Pen }
import ./art/spray
import ./layout { Extent, bottom_y, columns_width }
import ./motion
import ./painting { paint }
import ./scene { Scene }
import ./session
import ./showing { Playback }

pub view Stage(children: view()) {
  <div class="stage" aria-busy={session.is_thinking or showing.playback is not none}>
    <canvas role="img" aria-label="The pool" on.mount={await animate(element)}></canvas>
    <div id="columns">children()</div>
  </div>
}

fn animate(canvas: HTMLCanvasElement) {
  pen = canvas.get_context("2d") else return
  var last_time = 0.0
  var last_picture: Scene? = none
  loop {
    time = await Window.next_frame() / 1000.0
    extent = fit(canvas, pen) else continue

    // The picture chases its goal, which smooths over any jump, such as to a new game.
    goal = goal_picture(extent.seat_x())
    eagerness = if showing.playback?.beat.kind is none | some(:reach) { 11.0 } else { 24.0 }
    share = if wants_stillness() { 1.0 } else { 1.0 - (eagerness * (last_time - time)).exp() }
    picture = (last_picture else goal).toward(goal, share)
    paint(pen, extent, picture, if wants_stillness() { 0.0 } else { time })
    if showing.playback is some(playback) { spray.draw(pen, playback.beat, progress_of(playback)) }
    last_picture = picture
    last_time = time
  }
}

fn wants_stillness() -> Bool { Window.matches_media("(prefers-reduced-motion: reduce)") }

fn progress_of(playback: Playback) -> F64 {
  if wants_stillness() { 1.0 } else { playback.progress() }
}

fn goal_picture(seat_x: F64) -> Scene {
  if showing.playback is some(playback) {
    return motion.during(playback.turn, playback.beat, progress_of(playback), seat_x)
  }

  if aim.forecast is some(turn) { return motion.aiming(turn, seat_x) }
  scene.at_rest(session.shown_pool, seat_x)
}

// Matches the canvas to the screen's pixels, and lines the picture up with the columns' buttons.
fn fit(canvas: HTMLCanvasElement, pen: Pen) -> Extent? {
  density = min(window.device_pixel_ratio, 2.0)
  box = canvas.get_bounding_client_rect()
  width = (box.width * density).round().to_int_clamped(1, 8192)
  height = (box.height * density).round().to_int_clamped(1, 8192)
  if canvas.width != width { canvas.width = width }
  if canvas.height != height { canvas.height = height }

  columns = document.element("div#columns")
  scale = density * columns.get_bounding_client_rect().width / columns_width
  if scale <= 0.0 { return none }
  pen.set_transform(scale, 0, 0, scale, F64(width) / 2.0, F64(height) - bottom_y * scale)
  Extent { half_width: F64(width) / 2.0 / scale, top: bottom_y - F64(height) / scale }
}
