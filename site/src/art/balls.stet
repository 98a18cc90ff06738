// The beach balls. Each player's have their own stripes, so color isn't all that tells them apart.
import browser
import math { tau }
import ../layout { Point, row_height }
import ../pieces { Ball }
import ../scene { BallPose, radius }
import ./brush { Pen, color_of, disc, fill, ink, label, shade_of, stroke, trim_of, white }

pub fn draw(pen: Pen, pose: BallPose) {
  size = radius(pose.ball)

  // A ball that's taller than its row bulges sideways.
  bulge = pose.flattening * max(1.0 - row_height / 2.0 / size, 0.0)
  pen.save()
  pen.translate(pose.at.x, pose.at.y)
  pen.scale(pose.scale * (1.0 + 0.8 * bulge), pose.scale * (1.0 - bulge))
  disc(pen, Point {}, size, color_of(pose.ball.owner))
  stripes(pen, pose.ball, pose.spin)
  gloss(pen, size)
  stroke(pen, 2.5, shade_of(pose.ball.owner))
  disc(pen, Point {}, 12.5, white)
  if pose.is_near() { label(pen, "{pose.ball.size.lift}", Point {}, 19.0, ink) }
  pen.restore()
}

fn stripes(pen: Pen, ball: Ball, spin: F64) {
  pen.save()
  pen.rotate(spin + 0.9 * F64(ball.number + ball.size.lift))
  pen.begin_path()
  match ball.owner {
    :coral => trace_wedges(pen, radius(ball))
    :plum => trace_crescents(pen, radius(ball))
  }

  fill(pen, trim_of(ball.owner))
  pen.restore()
}

fn trace_wedges(pen: Pen, size: F64) {
  for wedge in 0..4 {
    start = tau * F64(wedge) / 4.0
    pen.move_to(0, 0)
    pen.arc(0, 0, size, start, start + tau / 12.0)
  }
}

fn trace_crescents(pen: Pen, size: F64) {
  for turn in [0.0, tau / 2.0] {
    pen.ellipse(0, 0, size * 0.76, size, turn, -tau / 4.0, tau / 4.0)
    pen.ellipse(0, 0, size * 0.52, size, turn, tau / 4.0, -tau / 4.0, counterclockwise: true)
  }
}

fn gloss(pen: Pen, size: F64) {
  light =
    pen.create_radial_gradient(-size * 0.4, -size * 0.5, 1, -size * 0.15, -size * 0.2, size * 1.25)
  light.add_color_stop(0, "rgb(255 255 255 / 0.6)")
  light.add_color_stop(0.35, "rgb(255 255 255 / 0)")
  light.add_color_stop(0.7, "rgb(20 30 80 / 0)")
  light.add_color_stop(1, "rgb(20 30 80 / 0.3)")
  pen.begin_path()
  pen.arc(0, 0, size, 0, tau)
  pen.fill_style = light
  pen.fill()
}
