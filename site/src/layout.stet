// The measurements of the picture. Its origin is the middle of the water's surface, and y points
// down. style.css lays the page's controls over it in the same units.
import ./pieces { column_count, pool_depth }

pub data Point { x: F64 = 0.0, y: F64 = 0.0 }
pub Point is vector

pub fn Point.new(x: F64, y: F64) -> Point { Point { x, y } }
pub fn Point.unit(self) -> Point { self / @x.hypot(@y) }
pub fn Point.toward(self, goal: Point, share: F64) -> Point { self + (goal - self) * share }

pub const column_width = 88.0
pub const row_height = 62.0
pub const columns_width = column_width * F64(column_count)

pub const wall_x = columns_width / 2.0 + 42.0
pub const far_deck_y = -58.0
pub const floor_y = row_height * F64(pool_depth) + 12.0
pub const bottom_y = 400.0

pub fn column_x(column: Int) -> F64 { (F64(column) + 0.5) * column_width - columns_width / 2.0 }
pub fn row_y(row: Int) -> F64 { (F64(row) + 0.5) * row_height + 6.0 }
pub fn cell(column: Int, row: Int) -> Point { Point(column_x(column), row_y(row)) }

// How much of the picture a canvas shows. A larger one gets more sky and more garden.
pub data Extent { half_width: F64, top: F64 }

// The chairs stand beside the pool if there's room, and otherwise behind it.
pub fn Extent.seat_x(self) -> F64 { (@half_width - 92.0).clamp(268.0, 440.0) }
