// The hand that the page offers to someone who hasn't picked one.
import test_tabs { css }
import ./canvas { has_glove_on }
import ./driving {
  foretold, gauges, open_after, open_on_phone, open_page, picker, scores, wait_for_calm,
}
import ./notation { fragile, moves, usual }
import ./saving { saved_moves }

with test_tabs

test "the offer keeps the deep stack, and follows the column" {
  set_time_limit(120s)
  tab = open_after(usual, rival: each("friend", "paddler"))
  tab.hover("Column 2")
  expect foretold(tab) == "C for 4 and 6"
  expect gauges(tab)[..4] == ["1 / 0", "1 / 5", "0 / 0", "6 / 10"]
  tab.hover("Column 1")
  expect foretold(tab) == "A for 3 and 6"
  tab.hover("Column 2")
  tab.click("Column 2")
  expect saved_moves(tab) == moves("{usual} 1c2")
}

test "a free hand is offered, though letting go would gain, and the other can still be picked" {
  set_time_limit(120s)
  (opening, column, free, key, gainful) = each(
    ("3b4 3b4 1c5 3a5", 1, "A for 5 and 2", "b", "B for 6 and 1"),
    ("1b1 3a4 3a4 1b7", 2, "C for 3 and 3", "a", "A for 2 and 1"),
  )
  tab = open_after(opening)
  tab.hover("Column {column}")
  expect foretold(tab) == free
  tab.press(key)
  expect foretold(tab) == gainful
}

test "the canvas lifts the offered hand from its column" {
  set_time_limit(120s)
  tab = open_after(usual)
  expect has_glove_on(tab, 1)
  tab.hover("Column 2")
  expect not has_glove_on(tab, 1)
  tab.press("a")
  expect has_glove_on(tab, 1)
}

test "the offer follows the ball, and Enter pushes with the hand that's showing" {
  tab = open_after(fragile)
  for key in ["left", "left"] { tab.press(key) }
  expect foretold(tab) == "C for 5 and 2"
  tab.press("l")
  expect foretold(tab) == "A for 4 and 3"
  tab.press("s")
  expect foretold(tab) == "C for 5 and 2"
  for key in ["l", "enter"] { tab.press(key) }
  expect saved_moves(tab) == moves("{fragile} 3a3")
}

test "the offer follows the Pry switch, and the push keeps its hand when the switch goes off" {
  opening = "3b4 3b4 1c5 3a5 1a2 3a3"
  tab = open_after(opening)
  tab.hover("Column 3")
  expect foretold(tab) == "B for 7 and 3"
  tab.press("p")
  expect foretold(tab) == "C for 7 and 3"
  tab.click("Column 3")
  expect saved_moves(tab) == moves("{opening} 1c3!")
}

test "the offer goes by the lead, and not by the pusher's score" {
  tab = open_after("2a6 2a6 3b2 3b5 3c5 3a2")
  tab.hover("Column 6")
  expect foretold(tab) == "B for 5 and 4"
  tab.press("c")
  expect foretold(tab) == "C for 6 and 7"
}

test "Plum's first tap brings up the offer, and the second makes that push for good" {
  set_time_limit(120s)
  opening = "1c2 3c4 3a2 2b2 2c1 2a5 3b3"
  tab = open_on_phone(opening)
  tab.tap("Column 3")
  expect foretold(tab) == "B for 2 and 3" and saved_moves(tab) == moves(opening)
  expect tab.texts(css(".commentary li b")).map(cause => cause.first_bytes(8))
    == ["Column 2", "Column 1"]
  tab.tap("Column 3")
  wait_for_calm(tab)
  tab.reload()
  expect saved_moves(tab) == moves("{opening} 1b3") and scores(tab) == ["2", "3"]
}

test "with no column aimed at, or equal leads, the hand that has held on longest is marked" {
  tab = open_after("3b2 2a6 2c3 2c4 3a5 1b1")
  expect picker(tab).hand == "B"
  tab.hover("Column 7")
  expect foretold(tab) == "B for 3 and 3"
  tab.hover("Column 2")
  expect foretold(tab) == "C for 4 and 3"
  tab.hover(css("h1"))
  expect picker(tab).hand == "B"
}

test "while no hand may make the push, leads don't count" {
  tab = open_after(usual)
  tab.hover("Column 2")
  tab.press("p")
  expect picker(tab).hand == "A"
  expect tab.texts(css(".objection"))
    == ["Plum has no hand on this column. Switch Pry off, or pry in column 7."]
  tab.press("p")
  expect foretold(tab) == "C for 4 and 6"
}

test "the rules say how the hand is offered" {
  tab = open_page()
  tab.click("Rules")
  for words in [
    "your earliest free one",
    "all three are holding",
    "leaves you the best lead",
    "has held on longest",
    "is never swapped",
  ] {
    expect tab.has_text(css(".rules"), words)
  }
}
