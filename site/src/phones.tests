// What a tap does has to show without scrolling, even on a short screen.
import test_tabs { BoundingBox, BrowserTab, css }
import ./driving { open_on_phone }
import ./notation { moves, usual }
import ./saving { saved_moves }

with test_tabs

const tap_again = "Tap the column again to push"

fn is_on_screen(box: BoundingBox, screen: (Int, Int)) -> Bool {
  box.x >= 0.0
    and box.x + box.width <= F64(screen.0)
    and box.y >= 0.0
    and box.y + box.height <= F64(screen.1)
}

// Where these words can be read without scrolling, whichever part of the page says them.
fn places_of(tab: BrowserTab, words: Str, screen: (Int, Int)) -> List<BoundingBox> {
  tab.bounding_boxes(css("p, small", text: words)).filter(box => is_on_screen(box, screen))
}

fn pool_of(tab: BrowserTab) -> BoundingBox { tab.bounding_box(css("#columns")) }

test "a short phone shows the foretold scores, and says to tap again" {
  set_time_limit(120s)
  screen = each((390, 664), (375, 553), (667, 375))
  tab = open_on_phone(usual)
  tab.resize(screen.0, screen.1)
  tab.tap("Column 2")
  expect is_on_screen(pool_of(tab), screen)
  for words in ["Coral 4 → 4", "Plum 6 → 6", tap_again] {
    expect not places_of(tab, words, screen).is_empty()
  }

  tab.tap("Column 2")
  expect saved_moves(tab) == moves("{usual} 1c2") and not tab.is_visible(tap_again)
}

test "a short phone shows why a pry is refused" {
  set_time_limit(120s)
  screen = each((390, 664), (375, 553), (667, 375))
  tab = open_on_phone(usual)
  tab.resize(screen.0, screen.1)
  tab.press("p")
  for _ in 0..2 { tab.tap("Column 2") }
  refusal = "Plum has no hand on this column. Switch Pry off, or pry in column 7."
  expect is_on_screen(pool_of(tab), screen) and not places_of(tab, refusal, screen).is_empty()
  expect saved_moves(tab) == moves(usual) and not tab.is_visible(tap_again)
}

test "the caption shows only on a short screen whose panels are below the pool" {
  set_time_limit(120s)
  tab = open_on_phone(usual)
  tab.resize(390, 832)
  tab.tap("Column 2")
  for part in [".caption", ".commentary"] { expect tab.texts(css("{part} b"))[..2] == ["4", "6"] }
  for (width, height) in [(390, 844), (844, 390)] {
    tab.resize(width, height)
    expect tab.is_enabled("Push it") and not tab.is_visible(css(".caption"))
  }
}

const phones: List<(Int, Int)> = [
  (320, 568), (375, 553), (390, 664), (390, 760), (430, 835), (568, 320), (667, 375), (844, 390),
]

// These are the widest scores, a long chain, and each refusal that a tap can get, at its longest.
test "on any phone, the answer to a tap is in view, and covers and moves nothing" {
  set_time_limit(120s)
  (opening, key) = each(
    ("1b2 3a1 1a2 2b1 1c2 2c1 2c6 3b5 3c2 2b1 1c6 1b5 2c2 1b1 2b7 3a6", "s"),
    ("3a4 3a4 1c4 3b5 1b4 2c5 3a3 3b4 3c6", "c"),
    (usual, "a"),
    ("1a4 1a4 1b4 1b1 1c4 1c7", "p"),
    ("1a4 1a1 1b4 1b2 1c4 1c7", "p"),
  )
  tab = open_on_phone(opening)
  tab.press(key)
  for screen in phones {
    tab.resize(screen.0, screen.1)
    tab.press("escape")
    controls = tab.bounding_boxes(css("button"))
    if key != "p" { tab.press(key) }
    tab.tap("Column 4")
    expect is_on_screen(pool_of(tab), screen) and tab.bounding_boxes(css("button")) == controls
    var needed = controls + tab.bounding_boxes(css(".score"))

    // On a wider screen, the side panel rises past the chairs to make room for a long chain.
    if screen.0 < 736 { needed.push(above_water(tab)) }
    answer = if tab.is_enabled("Push it") { ".swing, .touch-only" } else { ".objection" }
    lines = tab.texts(css(".commentary :is({answer})"))
    expect not lines.is_empty()
    for words in lines {
      places = places_of(tab, words, screen)
      expect not places.is_empty() and places.all(box => not needed.any(it => it.overlaps(box)))
    }
  }
}

// The balls that are out of the water are all in this band, on the shelves, the deck or a hand.
fn above_water(tab: BrowserTab) -> BoundingBox {
  (canvas, pool) = (tab.bounding_box(css("canvas")), pool_of(tab))
  BoundingBox { ..canvas, y: pool.y, height: pool.width * 120.0 / 616.0 }
}
