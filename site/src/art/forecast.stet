// The marks that show what a move would do: any pry or squeeze, and then which columns go, in what
// order, and where to.
import browser
import math { tau }
import ../game { Turn }
import ../layout { Point, cell, column_width, column_x, floor_y }
import ../motion { pinched, pried_spot }
import ../scene { BallPose, radius }
import ../story { Hop, hops, squeezed_hop }
import ./balls
import ./brush { Pen, disc, fill, ink, label, slab, stroke, white }

// A pry and a squeeze have their own color, here and in the commentary.
const pink = "#ff9ad5"

// This goes behind the balls.
pub fn draw_lanes(pen: Pen, turn: Turn) {
  lane(pen, turn.move.column, "rgb(255 255 255 / 0.22)")
  for escape in turn.escapes { lane(pen, escape.column, "rgb(255 236 160 / 0.55)") }
  if turn.move.pries { halo(pen, pried_spot(turn), 31.0) }
  if squeezed_hop(turn) is some(hop) {
    halo(pen, pinched(hop).at, 0.6 * radius(hop.ball) + 5.0)
    ghost(pen, hop)
  }

  for link in 0..turn.escapes.size {
    for hop in hops(turn, link) { ghost(pen, hop) }
  }
}

pub fn draw_routes(pen: Pen, turn: Turn, time: F64) {
  if turn.move.pries {
    spot = pried_spot(turn)
    hold = Point((column_x(turn.move.column) + spot.x) / 2.0, -4.0)
    arrow(pen, hold, hold.toward(spot, 0.72), color: pink)
  }

  if squeezed_hop(turn) is some(hop) { squeeze_route(pen, hop) }
  for link, escape in turn.escapes {
    for hop in hops(turn, link) { route(pen, hop, time) }

    // The waiting ball is in the way over its own column, but leaves a gap beneath it.
    row = if escape.column == turn.move.column { 0 } else { -1 }
    badge(pen, cell(escape.column, row) + Point(0.0, 26.0 * F64(row)), link + 1)
  }
}

fn lane(pen: Pen, column: Int, color: Str) {
  left = column_x(column) - column_width / 2.0
  slab(pen, left + 2.0, 0.0, column_width - 4.0, floor_y - 2.0, color, radius: 10.0)
}

fn halo(pen: Pen, center: Point, size: F64) {
  disc(pen, center, size, pink)
  stroke(pen, 2.0, ink)
}

fn ghost(pen: Pen, hop: Hop) {
  :water(column, row) = hop.to else return
  disc(pen, cell(column, row), 28.0, "rgb(255 255 255 / 0.4)")
  pen.set_line_dash([4.0, 7.0])
  stroke(pen, 2.5, white)
  pen.set_line_dash(List<F64>())
  balls.draw(pen, BallPose { ball: hop.ball, at: cell(column, row), scale: 0.6 })
}

fn route(pen: Pen, hop: Hop, time: F64) {
  from = cell(hop.column, hop.row)
  nudge = 2.5 * (time * 6.0).sin()
  if hop.to is :water(column, row) {
    to = cell(column, row)
    heading = (to - from).unit()
    arrow(pen, from + heading * (24.0 + nudge), to - heading * (24.0 - nudge))
  } else {
    arrow(pen, from + Point(27.0, 14.0 - nudge), from + Point(27.0, -22.0 - nudge))
  }
}

fn squeeze_route(pen: Pen, hop: Hop) {
  from = pinched(hop).at
  to = if hop.to is :water(column, row) { cell(column, row) } else { Point(from.x, -40.0) }
  heading = (to - from).unit()
  arrow(pen, from + heading * 16.0, to - heading * 18.0, color: pink)
}

fn arrow(pen: Pen, from: Point, to: Point, color: Str = white) {
  back = (from - to).unit() * 9.0
  pen.begin_path()
  pen.move_to(from.x, from.y)
  pen.line_to(to.x, to.y)
  pen.move_to(to.x + back.x - back.y, to.y + back.y + back.x)
  pen.line_to(to.x, to.y)
  pen.line_to(to.x + back.x + back.y, to.y + back.y - back.x)
  stroke(pen, 9.0, ink)
  stroke(pen, 4.5, color)
}

fn badge(pen: Pen, center: Point, order: Int) {
  pen.begin_path()
  for corner in 0..20 {
    angle = tau * F64(corner) / 20.0
    reach = if corner % 2 == 0 { 23.0 } else { 16.0 }
    pen.line_to(center.x + reach * angle.cos(), center.y + reach * angle.sin())
  }

  pen.close_path()
  fill(pen, "#ffd25e")
  stroke(pen, 2.0, ink)
  label(pen, "{order}", center, 20.0, ink)
}
