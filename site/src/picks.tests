// A player's ball, hand and Pry switch stay as they chose them.
import test_tabs { BrowserTab }
import ./driving { marked, open_after, open_page, wait_for_calm }
import ./pieces { BallSize }
import ./saving { saved_moves }

with test_tabs

// The picker's ball, hand and switch, as in "1c!".
fn picker(tab: BrowserTab) -> Text {
  ball = BallSize.all.first_where(size => {
    tab.attribute("{size.label} ball", "aria-pressed") == "true"
  })

  pry = if tab.attribute("Pry", "aria-checked") == "true" { "!" } else { "" }
  "{ball?.lift else 0}{marked(tab).lower_ascii()}{pry}"
}

test "a pick in a second tab outlasts the page's answer, until Undo" {
  set_time_limit(120s)
  (first, second) = (open_after("3a4 1a7 3b4 1b7", rival: "paddler"), open_page())
  first.click("Column 1")

  // After Undo, C is offered as the free hand, so only B shows that the pick has gone.
  hand = each("c", "b")
  for key in [hand, "p"] { second.press(key) }
  expect saved_moves(second).size == 5
  wait_for_calm(first)
  expect second.is_visible("Your turn") and picker(second) == "1{hand}!"
  first.click("Undo")
  expect picker(second) == "1c"
}
