// What the canvas shows, going by its colors.
import test_tabs { BrowserTab, TestColor, css, wait }
import ./layout { Point, bottom_y, column_width, floor_y, row_y }
import ./pieces { Player }

// The colors at some spots, once the picture has come to rest. A spot is in the units of
// layout.stet, but measured from where the column's button crosses the surface. So a picture that's
// out of line with its buttons gives the wrong colors.
fn colors_at(tab: BrowserTab, column: Int, spots: [Point]) -> List<TestColor> {
  wait(1s)
  (canvas, button) = (tab.bounding_box(css("canvas")), tab.bounding_box("Column {column}"))
  unit = button.width / column_width
  origin = Point(button.x - canvas.x + button.width / 2.0, canvas.height - bottom_y * unit)
  spots.map(spot => tab.color_at(css("canvas"), origin.x + spot.x * unit, origin.y + spot.y * unit))
}

// Any one spot may fall on a stripe, so these go round the ring between a ball's number and its
// edge.
fn spots_on_ball(row: Int) -> List<Point> {
  ring = 17.0
  [0.0, 0.7, 1.4, 2.1, 2.8].map(angle => Point(ring * angle.cos(), row_y(row) + ring * angle.sin()))
}

fn owner_of(color: TestColor) -> Player? {
  if color.r <= color.g + 30 or color.g >= 130 { return none }
  if color.r > color.b { :coral } else { :plum }
}

// Whose balls are in a column, from the surface down.
pub fn painted(tab: BrowserTab, column: Int) -> List<Player> {
  colors = colors_at(tab, column, [0, 1, 2, 3, 4].flat_map(spots_on_ball))
  rows = colors.chunks(spots_on_ball(0).size).map(ball => ball.filter_map(owner_of).first())
  owners = rows.filter_map(owner => owner)
  expect rows[..owners.size].all(owner => owner is not none)
  owners
}

// The columns that a forecast has tinted yellow, since they would escape.
pub fn tinted_columns(tab: BrowserTab) -> List<Int> {
  just_above_floor = Point(0.0, floor_y - 20.0)
  [1, 2, 3, 4, 5, 6, 7].filter(column => colors_at(tab, column, [just_above_floor])[0].r > 120)
}

// This is the color of a forecast's pry and squeeze.
pub fn is_pink(tab: BrowserTab, column: Int, spot: Point) -> Bool {
  color = colors_at(tab, column, [spot])[0]
  color.r > 240 and 140 < color.g < 170 and color.b > 200
}

// Whether a single hand is drawn on the column, going by the white of its glove.
pub fn has_glove_on(tab: BrowserTab, column: Int) -> Bool {
  beside_its_letter = Point(-10.0, -6.0)
  color = colors_at(tab, column, [beside_its_letter])[0]
  (color.r, color.g, color.b) == (255, 253, 247)
}
