// What a tap does has to show without scrolling, even on a short screen.
import test_tabs { BrowserTab, css }
import ./driving { open_on_phone }
import ./notation { moves }
import ./saving { saved_moves }

with test_tabs

const usual = "3a4 1a7 3b4 1b7 1c1 1c7"

fn is_on_screen(tab: BrowserTab, selector: Str, width: Int, height: Int) -> Bool {
  tab.bounding_boxes(css(selector)).all(box => {
    box.x >= 0.0
      and box.x + box.width <= F64(width)
      and box.y >= 0.0
      and box.y + box.height <= F64(height)
  })
}

test "a short phone shows the foretold scores, and says to tap again" {
  set_time_limit(120s)
  (width, height) = each((390, 664), (375, 553), (667, 375))
  tab = open_on_phone(usual)
  tab.resize(width, height)
  tab.tap("Column 2")
  expect tab.texts(css(".swing b")) == ["4", "6"] and tab.is_visible("Tap the column again to push")
  expect is_on_screen(tab, ".swing, .touch-only, #columns", width, height)
  tab.tap("Column 2")
  expect saved_moves(tab) == moves("{usual} 1c2")
}

test "a short phone shows why a pry is refused" {
  set_time_limit(120s)
  (width, height) = each((390, 664), (375, 553), (667, 375))
  tab = open_on_phone(usual)
  tab.resize(width, height)
  tab.press("p")
  for _ in 0..2 { tab.tap("Column 2") }
  expect tab.has_text(css(".objection"), "Plum has no hand on this column.")
  expect is_on_screen(tab, ".objection, #columns", width, height)
  expect saved_moves(tab) == moves(usual)
}
