// Everything around the pool: the sky, the hedge, the palms and the deck.
import browser
import ../layout { Extent, Point, bottom_y, far_deck_y }
import ./brush { Pen, disc, fill, fraction, line, scatter, slab, stroke, use_fade, white }

pub fn draw(pen: Pen, extent: Extent, time: F64) {
  sky(pen, extent, time)
  for index, x in [-790.0, -600.0, -170.0, 215.0, 610.0, 770.0] { palm(pen, x, index, time) }
  hedge(pen, extent, -84.0, "#8fd9ae")
  hedge(pen, extent, -58.0, "#62c596")
  deck(pen, extent)
}

fn sky(pen: Pen, extent: Extent, time: F64) {
  use_fade(pen, extent.top, "#6ccbf5", far_deck_y, "#f2fbf4")
  pen.fill_rect(-extent.half_width, extent.top, 2.0 * extent.half_width, -extent.top)

  sun = Point(60.0, extent.top * 0.5 - 62.0)
  disc(pen, sun, 66.0 + 3.0 * time.sin(), "rgb(255 248 205 / 0.3)")
  disc(pen, sun, 49.0, "rgb(255 244 180 / 0.55)")
  disc(pen, sun, 35.0, "#ffe680")

  for index in 0..7 {
    drift = fraction(F64(index) / 7.0 + time * (0.002 + 0.002 * scatter(index)))
    height = -175.0 + (extent.top + 215.0) * scatter(index + 20)
    cloud(pen, Point(2200.0 * drift - 1100.0, height), 0.6 + 0.5 * scatter(index + 40))
  }
}

fn cloud(pen: Pen, at: Point, size: F64) {
  slab(pen, at.x - 62.0 * size, at.y, 124.0 * size, 26.0 * size, white, radius: 13.0 * size)
  disc(pen, at + Point(-18.0, 0.0) * size, 25.0 * size, white)
  disc(pen, at + Point(18.0, 4.0) * size, 19.0 * size, white)
}

fn palm(pen: Pen, x: F64, seed: Int, time: F64) {
  // Those behind the pool are further off, so that they don't compete with the game.
  is_distant = x.abs() < 400.0
  size = if is_distant { 0.5 } else { 0.85 + 0.2 * scatter(seed) }
  crown = Point(x * 0.96, -70.0 - 160.0 * size)
  pen.begin_path()
  pen.move_to(x, far_deck_y)
  pen.quadratic_curve_to(x, crown.y * 0.7, crown.x, crown.y)
  stroke(pen, 13.0 * size, if is_distant { "#d5cdb2" } else { "#c79b6b" })

  for index, tip in [
    Point(-88.0, 34.0), Point(-84.0, -14.0), Point(-40.0, -46.0), Point(44.0, -44.0),
    Point(86.0, -10.0), Point(84.0, 38.0),
  ] {
    sway = Point(0.0, 4.0 * (time * 1.2 + F64(index + seed)).sin())
    frond(pen, crown, crown + (tip + sway) * size, 40.0 * size)
    fill(pen, if is_distant { "#a3dfc3" } else { "#3fb285" })
  }
}

fn frond(pen: Pen, root: Point, tip: Point, arch: F64) {
  middle = root.toward(tip, 0.5)
  pen.begin_path()
  pen.move_to(root.x, root.y)
  pen.quadratic_curve_to(middle.x, middle.y - arch, tip.x, tip.y)
  pen.quadratic_curve_to(middle.x, middle.y, root.x, root.y + 6.0)
}

fn hedge(pen: Pen, extent: Extent, y: F64, color: Str) {
  bushes = (extent.half_width / 44.0).to_int_clamped(0, 100) + 1
  for index in -bushes..=bushes {
    radius = 28.0 + 13.0 * scatter(index + y.to_int_clamped(-999, 0))
    disc(pen, Point(F64(index) * 44.0, y), radius, color)
  }
}

fn deck(pen: Pen, extent: Extent) {
  (left, width) = (-extent.half_width, 2.0 * extent.half_width)
  slab(pen, left, far_deck_y, width, -far_deck_y, "#ffeccb")
  joints = (extent.half_width / 70.0).to_int_clamped(0, 100)
  for index in -joints..=joints {
    x = F64(index) * 70.0
    line(pen, Point(x, far_deck_y + 1.0), Point(x * 1.16, -14.0), 1.5, "#f0d5aa")
  }

  use_fade(pen, 0.0, "#f7d7a4", bottom_y, "#eebb86")
  pen.fill_rect(left, -1, width, bottom_y + 2.0)
  slab(pen, left, -16.0, width, 16.0, white)
  slab(pen, left, 0.0, width, 4.0, "rgb(150 95 40 / 0.15)")
}
