// The canvas, and the loop that paints it.
import browser
import ./art/arms
import ./art/balls
import ./art/bathers
import ./art/brush { Pen }
import ./art/garden
import ./art/water
import ./layout { Extent, bottom_y, columns_width }
import ./pieces { Player }
import ./scene { Scene }
import ./session

pub view Stage(children: view()) {
  <div class="stage">
    <canvas role="img" aria-label="The pool" on.mount={await animate(element)}></canvas>
    <div id="columns">children()</div>
  </div>
}

fn animate(canvas: HTMLCanvasElement) {
  pen = canvas.get_context("2d") else return
  loop {
    time = await Window.next_frame() / 1000.0
    extent = fit(canvas, pen) else continue
    paint(pen, extent, scene.at_rest(session.position.pool, extent.seat_x()), time)
  }
}

fn paint(pen: Pen, extent: Extent, picture: Scene, time: F64) {
  garden.draw(pen, extent, time)
  for player in Player.all { bathers.draw_chair(pen, picture, player) }
  water.draw_basin(pen, time)
  for pose in picture.balls.sorted_by(pose => pose.scale > 0.6) { balls.draw(pen, pose) }
  water.draw_surface(pen, time)
  for pose in picture.hands { arms.draw_arm(pen, picture, pose, time) }
  for player in Player.all { bathers.draw(pen, picture, player, :calm, time) }
  for pose in picture.hands { arms.draw_glove(pen, pose) }
}

// Matches the canvas to the screen's pixels, and lines the picture up with the columns' buttons.
fn fit(canvas: HTMLCanvasElement, pen: Pen) -> Extent? {
  density = min(window.device_pixel_ratio, 2.0)
  box = canvas.get_bounding_client_rect()
  width = (box.width * density).round().to_int_clamped(1, 8192)
  height = (box.height * density).round().to_int_clamped(1, 8192)
  if canvas.width != width { canvas.width = width }
  if canvas.height != height { canvas.height = height }

  columns = document.element("div#columns")
  scale = density * columns.get_bounding_client_rect().width / columns_width
  if scale <= 0.0 { return none }
  pen.set_transform(scale, 0, 0, scale, F64(width) / 2.0, F64(height) - bottom_y * scale)
  Extent { half_width: F64(width) / 2.0 / scale, top: bottom_y - F64(height) / scale }
}
