// Steps and questions that the page tests share.
import test_tabs { BrowserTab, css, open_blank_tab, open_tab, role, wait }
import ./notation { moves }
import ./pieces { letter_of }
import ./saving { store_game }

// Every frame has to be painted, so the tests ask for few of them.
pub fn open_page() -> BrowserTab {
  tab = open_tab("/")
  tab.set_frame_rate(2)
  tab
}

// A page on which two people take turns.
pub fn open_for_two() -> BrowserTab {
  tab = open_page()
  start_game(tab, "Friend")
  tab
}

// A page that finds these moves in its save.
pub fn open_after(words: Str, rival: Str = "friend", first: Str = "coral") -> BrowserTab {
  tab = open_page()
  store_game(tab, words, rival: rival, first: first)
  tab.reload()
  tab
}

// The same on a touch screen.
pub fn open_on_phone(words: Str) -> BrowserTab {
  tab = open_blank_tab()
  tab.add_touch_screen()
  tab.visit("/")
  tab.set_frame_rate(2)
  store_game(tab, words)
  tab.reload()
  tab
}

// A small canvas is quicker to paint, which counts in a test that has many frames or many cases.
pub fn shrink_for_speed(tab: BrowserTab) { tab.resize(390, 760) }

pub fn start_game(tab: BrowserTab, rival: Str, first: Str = "Coral") {
  tab.click("New game")
  tab.click(role(:radio, rival))
  tab.click("{first} starts")
  tab.click("Dive in")
}

// Makes each move by its buttons, and waits for it to play out.
pub fn push(tab: BrowserTab, words: Str) {
  for move in moves(words) {
    tab.click("{move.size.label} ball")
    tab.click("Hand {letter_of(move.hand)}")
    if move.pries { tab.click("Pry") }
    tab.click("Column {move.column + 1}")
    wait_for_calm(tab)
  }
}

pub fn click_without_moving(tab: BrowserTab) {
  tab.pointer_down()
  tab.pointer_up()
}

pub fn take_hint(tab: BrowserTab) {
  tab.click("Hint")
  wait(100ms)
  tab.click("Push it")
}

pub fn wait_for_calm(tab: BrowserTab) {
  for _ in 0..60 {
    if tab.attribute(css(".stage"), "aria-busy") == "false" { return }
    wait(500ms)
  }

  panic("the pool never calmed down")
}

pub fn scores(tab: BrowserTab) -> List<Text> { tab.texts(css(".points")) }
pub fn accounts(tab: BrowserTab) -> List<Text> { tab.texts(css(".account")) }
pub fn pries(tab: BrowserTab) -> List<Text> { tab.texts(css(".pries")) }
pub fn gauges(tab: BrowserTab) -> List<Text> { tab.texts(css(".figures")) }

// What's marked in the picker, as in "Medium", "B" and true. With no hand marked, `hand` is empty.
pub data Marks { ball: Text, hand: Text, pries: Bool }

pub fn picker(tab: BrowserTab) -> Marks {
  Marks {
    ball: ["Small", "Medium", "Large"].filter(size => is_pressed(tab, "{size} ball")).join(""),
    hand: ["A", "B", "C"].filter(letter => is_pressed(tab, "Hand {letter}")).join(""),
    pries: tab.attribute("Pry", "aria-checked") == "true",
  }
}

fn is_pressed(tab: BrowserTab, label: Str) -> Bool {
  tab.attribute(label, "aria-pressed") == "true"
}

// The marks are written like a move with no column, as in "2b!".
pub fn marks(word: Str) -> Marks {
  written = notation.move("{word.first_bytes(2)}1")
  Marks { ball: written.size.label, hand: letter_of(written.hand), pries: word.ends_with("!") }
}

// The marked hand, which the forecast has to name too, and Coral's and Plum's foretold scores.
pub fn foretold(tab: BrowserTab) -> Text {
  hand = picker(tab).hand
  expect tab.is_enabled("Push it") and tab.has_text(css(".push"), "’s hand {hand} ")
  "{hand} for {tab.texts(css(".commentary .swing b")).join(" and ")}"
}
