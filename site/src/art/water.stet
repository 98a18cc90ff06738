// The pool, seen from the side.
import browser
import ../layout { Point, bottom_y, column_width, column_x, floor_y, row_height, row_y, wall_x }
import ../pieces { column_count, pool_depth }
import ./brush {
  Pen, disc, fill, fraction, ink, label, line, scatter, slab, stroke, use_fade, white,
}

// This goes behind the balls.
pub fn draw_basin(pen: Pen, time: F64) {
  slab(pen, -wall_x - 10.0, -16.0, 2.0 * wall_x + 20.0, bottom_y + 17.0, white)
  slab(pen, -wall_x, -12.0, 2.0 * wall_x, 30.0, "#c9f1f2")
  slab(pen, -wall_x, floor_y, 2.0 * wall_x, bottom_y - floor_y + 1.0, ink)

  pen.save()
  trace_water(pen, floor_y, time)
  use_fade(pen, 0.0, "#5fdfe3", floor_y, "#1479bd")
  pen.fill()
  pen.clip()
  tiles(pen)
  sunbeams(pen, time)
  bubbles(pen, time)
  pen.restore()
  depth_marks(pen)
  label(pen, "lift /", Point(23.0 - wall_x, floor_y + 39.0), 13.0, "#b9cbdc")
  label(pen, "grip", Point(23.0 - wall_x, floor_y + 55.0), 13.0, "#b9cbdc")
}

// This goes in front of the balls and the fingers, so that they look wet.
pub fn draw_surface(pen: Pen, time: F64) {
  trace_water(pen, 26.0, time)
  use_fade(pen, -6.0, "rgb(120 232 236 / 0.55)", 26.0, "rgb(120 232 236 / 0)")
  pen.fill()
  trace_waves(pen, time)
  stroke(pen, 3.0, "rgb(255 255 255 / 0.85)")
}

fn trace_waves(pen: Pen, time: F64) {
  pen.begin_path()
  for step in -35..=35 {
    x = wall_x * F64(step) / 35.0
    pen.line_to(x, 2.2 * (x / 26.0 + time * 1.7).sin() + 1.6 * (x / 61.0 - time).sin() - 3.0)
  }
}

fn trace_water(pen: Pen, depth: F64, time: F64) {
  trace_waves(pen, time)
  pen.line_to(wall_x, depth)
  pen.line_to(-wall_x, depth)
}

fn tiles(pen: Pen) {
  grout = "rgb(255 255 255 / 0.16)"
  for column in 0..=column_count {
    x = column_x(column) - column_width / 2.0
    line(pen, Point(x, 0.0), Point(x, floor_y), 2.0, grout)
  }

  for row in 1..pool_depth {
    y = row_y(row) - row_height / 2.0
    line(pen, Point(-wall_x, y), Point(wall_x, y), 1.0, grout)
  }
}

fn sunbeams(pen: Pen, time: F64) {
  use_fade(pen, 0.0, "rgb(255 255 255 / 0.17)", floor_y, "rgb(255 255 255 / 0)")
  for index in 0..6 {
    x = F64(index) * 125.0 - 290.0 + 18.0 * (time * 0.4 + F64(index) * 2.0).sin()
    width = 18.0 + 34.0 * scatter(index)
    pen.begin_path()
    pen.move_to(x, -8)
    pen.line_to(x + width, -8)
    pen.line_to(x + 2.0 * width - 90.0, floor_y)
    pen.line_to(x - 90.0, floor_y)
    pen.fill()
  }
}

fn bubbles(pen: Pen, time: F64) {
  for index in 0..16 {
    risen = fraction(scatter(index) + time * (0.04 + 0.05 * scatter(index + 30)))
    x = wall_x * (2.0 * scatter(index + 60) - 1.0) + 5.0 * (time * 2.0 + F64(index)).sin()
    radius = 1.5 + 3.0 * scatter(index + 90)
    disc(pen, Point(x, floor_y * (1.0 - risen)), radius, "rgb(255 255 255 / 0.3)")
  }
}

// The marks on the walls say what a ball scores at each depth.
fn depth_marks(pen: Pen) {
  for row in 0..pool_depth {
    color = if row < 3 { "#0d5586" } else { white }
    for x in [21.0 - wall_x, wall_x - 21.0] {
      label(pen, "{row + 1}", Point(x, row_y(row) - 6.0), 22.0, color)
      label(pen, if row == 0 { "pt" } else { "pts" }, Point(x, row_y(row) + 12.0), 12.0, color)
    }
  }
}
