// Steps and questions that the page tests share.
import test_tabs { BrowserTab, css, open_blank_tab, open_tab, role, wait }
import ./notation { moves }
import ./pieces { Player, letter_of }
import ./saving { store_game }

// Every frame has to be painted, so the tests ask for few of them.
pub fn open_page() -> BrowserTab {
  tab = open_tab("/")
  tab.set_frame_rate(2)
  tab
}

// A page on which two people take turns.
pub fn open_for_two() -> BrowserTab {
  tab = open_page()
  start_game(tab, "Friend")
  tab
}

// A page that finds these moves in its save.
pub fn open_after(words: Str, rival: Str = "friend", first: Str = "coral") -> BrowserTab {
  tab = open_page()
  store_game(tab, words, rival: rival, first: first)
  tab.reload()
  tab
}

// The same on a touch screen.
pub fn open_on_phone(words: Str) -> BrowserTab {
  tab = open_blank_tab()
  tab.add_touch_screen()
  tab.visit("/")
  tab.set_frame_rate(2)
  store_game(tab, words)
  tab.reload()
  tab
}

// A small canvas is quicker to paint, which counts in a test that has many frames or many cases.
pub fn shrink_for_speed(tab: BrowserTab) { tab.resize(390, 760) }

pub fn start_game(tab: BrowserTab, rival: Str, first: Str = "Coral") {
  tab.click("New game")
  tab.click(role(:radio, rival))
  tab.click("{first} starts")
  tab.click("Dive in")
}

// Makes each move by its buttons, and waits for it to play out.
pub fn push(tab: BrowserTab, words: Str) {
  for move in moves(words) {
    tab.click("{move.size.label} ball")
    tab.click("Hand {letter_of(move.hand)}")
    if move.pries { tab.click("Pry") }
    tab.click("Column {move.column + 1}")
    wait_for_calm(tab)
  }
}

pub fn take_hint(tab: BrowserTab) {
  tab.click("Hint")
  wait(100ms)
  tab.click("Push it")
}

pub fn wait_for_calm(tab: BrowserTab) {
  for _ in 0..60 {
    if tab.attribute(css(".stage"), "aria-busy") == "false" { return }
    wait(500ms)
  }

  panic("the pool never calmed down")
}

pub fn scores(tab: BrowserTab) -> List<Text> { tab.texts(css(".points")) }
pub fn accounts(tab: BrowserTab) -> List<Text> { tab.texts(css(".account")) }
pub fn pries(tab: BrowserTab) -> List<Text> { tab.texts(css(".pries")) }
pub fn gauges(tab: BrowserTab) -> List<Text> { tab.texts(css(".figures")) }

// The letter of the hand that's marked, if any.
pub fn marked(tab: BrowserTab) -> Text {
  ["A", "B", "C"]
    .filter(letter => tab.attribute("Hand {letter}", "aria-pressed") == "true")
    .join("")
}

// Whose balls the canvas shows in a column, from the surface down, going by their colors.
pub fn painted(tab: BrowserTab, column: Int) -> List<Player> {
  wait(1s)
  canvas = tab.bounding_box(css("canvas"))
  button = tab.bounding_box("Column {column}")
  unit = button.width / 88.0
  rows = [0.0, 1.0, 2.0, 3.0, 4.0].map(row => {
    y = canvas.height - (363.0 - 62.0 * row) * unit
    owner_around(tab, button.x - canvas.x + 44.0 * unit, y, 17.0 * unit)
  })

  owners = rows.filter_map(owner => owner)
  expect rows[..owners.size].all(owner => owner is not none)
  owners
}

// It takes several samples, since any one may fall on a stripe.
fn owner_around(tab: BrowserTab, x: F64, y: F64, radius: F64) -> Player? {
  for angle in [0.0, 0.7, 1.4, 2.1, 2.8] {
    color = tab.color_at(css("canvas"), x + radius * angle.cos(), y + radius * angle.sin())
    if color.r > color.g + 30 and color.g < 130 {
      return if color.r > color.b { :coral } else { :plum }
    }
  }

  none
}
