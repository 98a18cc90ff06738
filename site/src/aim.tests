// Aiming at a column: the forecast or the refusal that it brings up, and the press that pushes.
import test_tabs { BrowserTab, css, wait }
import ./canvas { is_pink, painted, tinted_columns }
import ./driving {
  accounts, click_without_moving, foretold, gauges, open_after, open_for_two, open_on_phone,
  open_page, push, scores, shrink_for_speed, wait_for_calm,
}
import ./layout { Point }
import ./opponent { crossroads }
import ./saving { saved_moves }

with test_tabs

test "pointing at a column foretells the whole chain, and the move bears it out" {
  set_time_limit(120s)
  tab = open_for_two()
  push(tab, "3a3 3a2 1b3 1b1 1a7 1c5")
  tab.click("Hand B")
  tab.hover("Column 7")
  expect tab.texts(css(".commentary ol li")) == [
    "Column 3 is abandoned. 1 ball slides under column 2, 1 ball flies.",
    "Column 2 is overloaded, 6 to 5. 1 ball slides under column 1, 1 ball flies.",
  ]
  expect tab.texts(css(".swing")) == ["Coral 4 → 5", "Plum 3 → 2"]
  expect gauges(tab) == ["4 / 5", "6 / 5", "4 / 0", "0 / 0", "1 / 5", "0 / 0", "2 / 10"]
  expect tinted_columns(tab) == [2, 3]
  expect scores(tab) == ["4", "3"]

  tab.click("Column 7")
  wait_for_calm(tab)
  expect scores(tab) == ["5", "2"] and painted(tab, 1) == [:plum, :coral]
  expect tinted_columns(tab) == []
}

test "a squeeze is foretold with the chain that follows it, and the move bears it out" {
  set_time_limit(120s)
  tab = open_after("3a4 3a4 1c4 3b5 1b4 2c5 3a3 3b4 3c6")
  tab.click("Hand C")
  tab.hover("Column 4")
  expect tab.texts(css(".rough, .commentary li")) == [
    "Coral’s large ball is squeezed out, and slides under column 3.",
    "Column 3 is overloaded, 6 to 5. 2 balls fly.",
    "Column 5 is abandoned. 1 ball slides under column 6, 1 ball flies.",
    "Column 6 is overloaded, 6 to 5. 2 balls fly.",
  ]
  expect tab.texts(css(".swing")) == ["Coral 12 → 7", "Plum 8 → 8"]
  expect gauges(tab) == ["0 / 0", "0 / 0", "6 / 5", "9 / 20", "5 / 0", "6 / 5", "0 / 0"]

  tab.click("Column 4")
  wait_for_calm(tab)
  expect scores(tab) == ["7", "8"] and painted(tab, 4) == [:plum, :plum, :coral, :coral, :plum]
  expect accounts(tab) == ["7 left · 2 under · 3 flown", "7 left · 3 under · 2 flown"]
}

test "the canvas marks the pried hand and the way of the squeezed ball" {
  set_time_limit(120s)
  tab = open_after("1b5 2b4 2c4 2a4 3a4 2c4 1c3 1c3")
  tab.click("Hand C")

  // These are halfway along the arrows from column 4 toward Plum, and to row 2 of column 5.
  pry = Point(43.5, -43.0)
  squeeze = Point(65.0, 209.5)
  expect not is_pink(tab, 4, pry) and not is_pink(tab, 4, squeeze)
  tab.hover("Column 4")
  expect not is_pink(tab, 4, pry) and is_pink(tab, 4, squeeze)
  tab.press("p")
  expect is_pink(tab, 4, pry) and is_pink(tab, 4, squeeze)
}

// Each gauge's figures, after the color that its classes give it.
fn colored_gauges(tab: BrowserTab) -> List<Text> {
  [1, 2, 3, 4, 5].map(column => {
    classes = tab.attribute(css("#column-{column} .gauge"), "class") else panic("there's no gauge")
    (_, color) = [("over", "red"), ("tight", "amber"), ("idle", "gray")].first_where(
      ((name, _)) => classes.contains(name)
    ) else ("", "green")
    "{color} {gauges(tab)[column - 1]}"
  })
}

test "a gauge's color says how near its column is to escaping, in a forecast too" {
  tab = open_after("3b4 3b4 1c5 3a5 1a2 3a3")
  expect colored_gauges(tab)
    == ["gray 0 / 0", "green 1 / 5", "green 3 / 5", "green 6 / 10", "amber 4 / 5"]
  for key in ["l", "b"] { tab.press(key) }
  tab.hover("Column 2")
  expect foretold(tab) == "B for 8 and 1"
  expect colored_gauges(tab)[1..4] == ["green 7 / 10", "red 6 / 5", "red 6 / 5"]
}

test "a screen reader is told what's in a column now, even while its gauge looks ahead" {
  tab = open_after("3a4 2a4 1b4")
  contents = "From the top: Coral small, Plum medium, Coral large. Lift 6, grip 15."
  for column in 1..=7 {
    expect tab.attribute("Column {column}", "aria-description")
      == if column == 4 { contents } else { "Empty." }
  }

  tab.hover("Column 4")
  expect tab.attribute("Column 4", "aria-description") == contents and gauges(tab)[3] == "7 / 20"
}

test "the forecast goes when the pointer leaves the pool" {
  tab = open_for_two()
  tab.hover("Column 1")
  expect tab.is_visible("Every column holds.") and gauges(tab)[0] == "1 / 5"
  tab.hover(css("h1"))
  expect not tab.is_visible("Every column holds.") and gauges(tab)[0] == "0 / 0"
}

test "a move that can't be made says why" {
  set_time_limit(120s)
  tab = open_for_two()
  push(tab, "1a1 1a1 1b1 1b1 1c1 1c4")
  push(tab, "1a7 1c4")
  expect tab.is_visible("Hand C is busy holding this column. Pick another hand.")
  expect scores(tab) == ["10", "7"]
}

test "a player whose hands all hold the column is sent to another column" {
  tab = open_after("1a1 1a7 1b1 1b7 1c1 1c7")
  tab.hover("Column 1")
  expect tab.texts(css(".objection"))
    == ["All three hands are busy holding this column. Pick another column."]
}

test "a finger's first tap looks ahead, and its second pushes" {
  tab = open_on_phone("")
  tab.tap("Column 2")
  tab.tap("Column 3")
  tab.tap("Large ball")
  expect gauges(tab)[1..3] == ["0 / 0", "3 / 5"] and scores(tab) == ["0", "0"]
  tab.tap("Column 3")
  wait_for_calm(tab)
  expect gauges(tab)[2] == "3 / 5" and scores(tab) == ["1", "0"]
}

test "a column that's pointed at during the page's turn is foretold when yours comes" {
  tab = open_page()
  tab.click("Column 4")
  tab.hover("Column 2")
  wait_for_calm(tab)
  expect tab.has_text(css(".push"), "Coral’s hand B pushes a small ball into column 2.")
  click_without_moving(tab)
  expect saved_moves(tab).size == 3
}

type Distraction = nothing | arrow | escape | hint | undo | own_push

test "whatever came before it, a press pushes just when its column's forecast was showing" {
  set_time_limit(120s)
  tab = open_after(crossroads)
  shrink_for_speed(tab)
  tab.focus("Column 2")
  tab.hover("Column 2")
  match Distraction.all[each(0..Distraction.all.size)] {
    :nothing => wait(100ms)
    :arrow => tab.press("right")
    :escape => tab.press("escape")
    :hint => tab.press("h")
    :undo => tab.press("u")
    :own_push => click_without_moving(tab)
  }

  wait(100ms)
  wait_for_calm(tab)
  foreseen = if tab.is_enabled("Push it") { tab.texts(css(".push"))[0] } else { "" }
  made = saved_moves(tab).size
  var pressed = 2
  match each("mouse", "finger", "enter") {
    "mouse" => click_without_moving(tab)
    "finger" => tab.tap("Column 2")
    else => {
      pressed = [2, 3, 7].first_where(number => tab.is_focused("Column {number}"))
        else panic("no column has the focus")
      tab.press("enter")
    }
  }

  if foreseen.ends_with("into column {pressed}.") {
    expect saved_moves(tab).size == made + 1 and tab.texts(css(".push")) == [foreseen]
  } else {
    expect saved_moves(tab).size == made and tab.has_text(css(".push"), "into column {pressed}.")
  }
}
