// The canvas, and the loop that paints it.
import browser
import ./aim
import ./art/arms
import ./art/balls
import ./art/bathers { Mood }
import ./art/brush { Pen }
import ./art/confetti
import ./art/forecast
import ./art/garden
import ./art/spray
import ./art/water
import ./layout { Extent, bottom_y, columns_width }
import ./motion
import ./pieces { Player }
import ./scene { Scene }
import ./session { Playback }

pub view Stage(children: view()) {
  <div class="stage" aria-busy={session.is_thinking or session.playback is not none}>
    <canvas role="img" aria-label="The pool" on.mount={await animate(element)}></canvas>
    <div id="columns">children()</div>
  </div>
}

fn animate(canvas: HTMLCanvasElement) {
  pen = canvas.get_context("2d") else return
  var last_time = 0.0
  var last_picture: Scene? = none
  loop {
    time = await Window.next_frame() / 1000.0
    extent = fit(canvas, pen) else continue

    // The picture chases its goal, which smooths over any jump, such as to a new game.
    goal = goal_picture(extent.seat_x())
    eagerness = if session.playback?.beat.kind is none | some(:reach) { 11.0 } else { 24.0 }
    share = if wants_stillness() { 1.0 } else { 1.0 - (eagerness * (last_time - time)).exp() }
    picture = (last_picture else goal).toward(goal, share)
    paint(pen, extent, picture, if wants_stillness() { 0.0 } else { time })
    last_picture = picture
    last_time = time
  }
}

fn wants_stillness() -> Bool { Window.matches_media("(prefers-reduced-motion: reduce)") }

fn progress_of(playback: Playback) -> F64 {
  if wants_stillness() { 1.0 } else { playback.progress() }
}

fn goal_picture(seat_x: F64) -> Scene {
  if session.playback is some(playback) {
    return motion.during(playback.turn, playback.beat, progress_of(playback), seat_x)
  }

  if aim.forecast is some(turn) { return motion.aiming(turn, seat_x) }
  scene.at_rest(session.shown_pool, seat_x)
}

fn mood_of(player: Player) -> Mood {
  if session.position.winner() is some(winner) {
    return if player == winner { :delighted } else { :glum }
  }

  if aim.forecast is some(turn) and turn.after.pool.score(player) < turn.before.pool.score(player) {
    return :worried
  }

  if session.is_thinking and player == :plum { return :thinking }
  playback = session.playback else return :calm
  beat = playback.beat
  match beat.kind {
    :reach | :push => :calm
    :strain => :worried
    :burst => if beat.to.score(player) < beat.from.score(player) { :glum } else { :delighted }
  }
}

fn paint(pen: Pen, extent: Extent, picture: Scene, time: F64) {
  garden.draw(pen, extent, time)
  for player in Player.all { bathers.draw_chair(pen, picture, player) }
  water.draw_basin(pen, time)
  if aim.forecast is some(turn) { forecast.draw_lanes(pen, turn) }
  for pose in picture.balls.filter(pose => not pose.is_near()) { balls.draw(pen, pose) }
  for pose in picture.hands { arms.draw_arm(pen, picture, pose, time) }
  for player in Player.all { bathers.draw(pen, picture, player, mood_of(player), time) }
  for pose in picture.balls.filter(pose => pose.is_near()) { balls.draw(pen, pose) }
  water.draw_surface(pen, time)
  for pose in picture.hands { arms.draw_glove(pen, pose) }
  if session.position.winner() is some(winner) { confetti.draw(pen, extent, winner, time) }
  if aim.forecast is some(turn) { forecast.draw_routes(pen, turn, time) }
  if session.playback is some(playback) { spray.draw(pen, playback.beat, progress_of(playback)) }
}

// Matches the canvas to the screen's pixels, and lines the picture up with the columns' buttons.
fn fit(canvas: HTMLCanvasElement, pen: Pen) -> Extent? {
  density = min(window.device_pixel_ratio, 2.0)
  box = canvas.get_bounding_client_rect()
  width = (box.width * density).round().to_int_clamped(1, 8192)
  height = (box.height * density).round().to_int_clamped(1, 8192)
  if canvas.width != width { canvas.width = width }
  if canvas.height != height { canvas.height = height }

  columns = document.element("div#columns")
  scale = density * columns.get_bounding_client_rect().width / columns_width
  if scale <= 0.0 { return none }
  pen.set_transform(scale, 0, 0, scale, F64(width) / 2.0, F64(height) - bottom_y * scale)
  Extent { half_width: F64(width) / 2.0 / scale, top: bottom_y - F64(height) / scale }
}
