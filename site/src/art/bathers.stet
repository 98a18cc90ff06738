// The two bathers, on the tall chairs where they keep their balls.
import browser
import math { pi }
import ../layout { Point }
import ../pieces { Player }
import ../scene { Scene, seat_y, shelf_heights, side }
import ./brush {
  Pen, color_of, disc, fill, ink, line, oval, shade_of, slab, stroke, trim_of, white,
}

pub type Mood = calm | thinking | worried | delighted | glum

pub fn draw_chair(pen: Pen, picture: Scene, player: Player) {
  x = picture.body_of(player).x
  oval(pen, Point(x, -20.0), 76.0, 5.0, "rgb(150 95 40 / 0.2)")
  slab(pen, x - 52.0, seat_y, 104.0, -20.0 - seat_y, "rgb(255 253 247 / 0.55)")
  for y in shelf_heights {
    plank(pen, Point(x - 54.0, y + 3.0), Point(x + 54.0, y + 3.0))
  }

  for leg in [-1.0, 1.0] {
    plank(pen, Point(x + 51.0 * leg, seat_y), Point(x + 58.0 * leg, -18.0))
  }

  slab(pen, x - 62.0, seat_y, 124.0, 11.0, white, radius: 5.0)
  stroke(pen, 2.0, "#b98a58")
}

fn plank(pen: Pen, from: Point, to: Point) {
  line(pen, from, to, 7.0, "#b98a58")
  stroke(pen, 3.5, white)
}

pub fn draw(pen: Pen, picture: Scene, player: Player, mood: Mood, time: F64) {
  center = picture.body_of(player)
  hop = if mood == :delighted { 9.0 * (time * 7.0).sin().abs() } else { 0.0 }
  breath = 0.015 * (time * 2.0 + side(player)).sin()
  pen.save()
  pen.translate(center.x, center.y - hop - 48.0 * breath)
  pen.scale(1.0 - breath, 1.0 + breath)
  body(pen, player)
  cap(pen, player)
  pen.translate(-7.0 * side(player), 0)
  gaze = if mood == :thinking { Point((time * 3.0).sin(), -1.0) } else { picture.focus - center }
  for x in [-15.0, 15.0] { eye(pen, Point(x, -8.0), gaze, mood) }
  mouth(pen, mood)
  pen.restore()
}

fn body(pen: Pen, player: Player) {
  pen.begin_path()
  pen.round_rect(-46, -62, 92, 110, [46.0, 46.0, 26.0, 26.0])
  fill(pen, color_of(player))
  stroke(pen, 3.0, shade_of(player))

  // A rubber ring.
  slab(pen, -57.0, 27.0, 114.0, 22.0, trim_of(player), radius: 11.0)
  stroke(pen, 2.5, shade_of(player))
  for x in [-36.0, -7.0, 22.0] { slab(pen, x, 28.3, 14.0, 19.4, "#35bfd6") }
}

fn cap(pen: Pen, player: Player) {
  pen.begin_path()
  pen.arc(0, -17, 48, pi + 0.14, -0.14)
  pen.quadratic_curve_to(0, -38, -47.5, -23.7)
  fill(pen, trim_of(player))
  stroke(pen, 2.5, shade_of(player))

  flower = Point(24.0 * side(player), -48.0)
  for petal in 0..5 {
    angle = F64(petal) * 0.4 * pi
    disc(pen, flower + Point(angle.cos(), angle.sin()) * 8.0, 6.0, "#35bfd6")
  }

  disc(pen, flower, 4.5, color_of(player))
}

fn eye(pen: Pen, at: Point, gaze: Point, mood: Mood) {
  if mood == :delighted {
    pen.begin_path()
    pen.arc(at.x, at.y + 2.0, 8, pi, 0)
    stroke(pen, 4.0, ink)
    return
  }

  pupil = at + gaze * (5.0 / max(gaze.x.hypot(gaze.y), 1.0))
  oval(pen, at, 12.0, if mood == :worried { 15.0 } else { 13.0 }, white)
  disc(pen, pupil, if mood == :worried { 3.5 } else { 6.0 }, ink)
  disc(pen, pupil + Point(-1.5, -2.0), 1.6, white)
}

fn mouth(pen: Pen, mood: Mood) {
  pen.begin_path()
  match mood {
    :calm => pen.arc(0, 6, 11, 0.2 * pi, 0.8 * pi)
    :thinking => pen.arc(4, -24, 39, 0.45 * pi, 0.56 * pi)
    :glum => pen.arc(0, 24, 11, 1.2 * pi, 1.8 * pi)
    :worried => oval(pen, Point(0.0, 16.0), 4.0, 5.0, ink)
    :delighted => {
      pen.arc(0, 6, 13, 0, pi)
      pen.close_path()
      fill(pen, white)
    }
  }

  stroke(pen, 3.5, ink)
}
