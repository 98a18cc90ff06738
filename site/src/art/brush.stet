// Shapes and colors that the other drawings share.
import browser
import math { tau }
import ../layout { Point }
import ../pieces { Player }

pub type Pen = CanvasRenderingContext2D

pub const ink = "#17324d"
pub const white = "#fffdf7"

pub fn disc(pen: Pen, center: Point, radius: F64, color: Str) {
  oval(pen, center, radius, radius, color)
}

pub fn oval(pen: Pen, center: Point, across: F64, down: F64, color: Str) {
  pen.begin_path()
  pen.ellipse(center.x, center.y, across, down, 0, 0, tau)
  fill(pen, color)
}

pub fn slab(pen: Pen, x: F64, y: F64, width: F64, height: F64, color: Str, radius: F64 = 0.0) {
  pen.begin_path()
  pen.round_rect(x, y, width, height, radius)
  fill(pen, color)
}

pub fn line(pen: Pen, from: Point, to: Point, width: F64, color: Str) {
  pen.begin_path()
  pen.move_to(from.x, from.y)
  pen.line_to(to.x, to.y)
  stroke(pen, width, color)
}

pub fn fill(pen: Pen, color: Str) {
  pen.fill_style = color
  pen.fill()
}

pub fn stroke(pen: Pen, width: F64, color: Str) {
  pen.line_cap = :round
  pen.line_join = :round
  pen.line_width = width
  pen.stroke_style = color
  pen.stroke()
}

pub fn label(pen: Pen, text: Str, center: Point, size: F64, color: Str) {
  pen.font = "800 {size}px ui-rounded, 'Trebuchet MS', system-ui, sans-serif"
  pen.text_align = :center
  pen.fill_style = color
  pen.fill_text(text, center.x, center.y + size * 0.36)
}

// Sets the pen to fill with one color fading down into another.
pub fn use_fade(pen: Pen, top: F64, top_color: Str, bottom: F64, bottom_color: Str) {
  fade = pen.create_linear_gradient(0, top, 0, bottom)
  fade.add_color_stop(0, top_color)
  fade.add_color_stop(1, bottom_color)
  pen.fill_style = fade
}

// A number from 0 to 1 that looks random, but is the same in every frame.
pub fn scatter(seed: Int) -> F64 { fraction((F64(seed) * 12.9898).sin() * 43758.5453) }

pub fn fraction(number: F64) -> F64 { number - number.floor() }

pub table color_of(player: Player) -> Str {
  :coral => "#ff5d4d"
  :plum  => "#8a4fd8"
}

pub table trim_of(player: Player) -> Str {
  :coral => white
  :plum  => "#ffe066"
}

pub table shade_of(player: Player) -> Str {
  :coral => "#a82a26"
  :plum  => "#48228a"
}
