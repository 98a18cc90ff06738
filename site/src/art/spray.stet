// The water that a push or a burst throws up. It depends only on how far along the beat is.
import browser
import math { tau }
import ../beats { Beat }
import ../layout { Point, column_x, row_y }
import ../motion { phase, push_within_rough }
import ./brush { Pen, disc, scatter, stroke }

// How far through a plain push the ball hits the water.
const splashdown = 0.45

pub fn draw(pen: Pen, beat: Beat, progress: F64) {
  x = column_x(beat.column)
  depth = row_y(beat.from.columns[beat.column].size)
  match beat.kind {
    :push => splash(pen, x, depth, phase(progress, splashdown, 1.0), 0)
    :rough_push => splash(pen, x, depth, phase(push_within_rough(progress), splashdown, 1.0), 0)
    :reach | :strain => return
    :burst =>
      splash(pen, x, depth, phase(progress, 0.08, 0.9), min(2 + beat.from.lift(beat.column), 11))
  }
}

fn splash(pen: Pen, x: F64, depth: F64, age: F64, force: Int) {
  if age <= 0.0 or age >= 1.0 { return }
  pen.global_alpha = min(3.0 * (1.0 - age), 1.0)
  drops(pen, x, age, force)
  froth(pen, x, depth, age, force)
  pen.begin_path()
  pen.ellipse(x, 0, 30.0 + 55.0 * age, 4.0 + 8.0 * age, 0, 0, tau)
  stroke(pen, 5.0 * (1.0 - age), "white")
  pen.global_alpha = 1
}

fn drops(pen: Pen, x: F64, age: F64, force: Int) {
  for index in 0..14 + 7 * force {
    across = (2.0 * scatter(index) - 1.0) * (30.0 + (55.0 + 13.0 * F64(force)) * age)
    peak = (0.25 + 0.75 * scatter(index + 100)) * (65.0 + 20.0 * F64(force))
    size = 2.0 + (3.0 + 0.4 * F64(force)) * scatter(index + 200)
    color = if index % 3 == 0 { "#4cc9e0" } else { "#f0feff" }
    disc(pen, Point(x + across, -4.0 * peak * age * (1.0 - age)), size, color)
  }
}

fn froth(pen: Pen, x: F64, depth: F64, age: F64, force: Int) {
  for index in 0..8 + 3 * force {
    across = 80.0 * (scatter(index + 300) - 0.5)
    y = (depth + 20.0) * scatter(index + 400) * (1.0 - age * age)
    pen.begin_path()
    pen.arc(x + across, y, 2.0 + 6.0 * scatter(index + 500), 0, tau)
    stroke(pen, 1.8, "rgb(255 255 255 / 0.7)")
  }
}
