// What Hint lines up, and what cancels it. strength.tests checks that its move is the Lifeguard's.
import test_tabs { BrowserTab, css, wait }
import ./driving {
  click_without_moving, foretold, gauges, marks, open_after, open_for_two, picker, push, scores,
  shrink_for_speed, wait_for_calm,
}
import ./keys
import ./notation { usual }
import ./opponent { crossroads }
import ./saving { saved_moves }

with test_tabs

test "a hint lines up a move, and leaves the making of it to the person" {
  tab = open_for_two()
  tab.click("Hint")
  wait(2s)
  expect tab.texts(css(".swing")) == ["Coral 0 → 1", "Plum 0 → 0"] and scores(tab) == ["0", "0"]
  hinted = gauges(tab)
  tab.click("Push it")
  wait_for_calm(tab)
  expect gauges(tab) == hinted and scores(tab) == ["1", "0"] and tab.is_disabled("Push it")
}

test "Enter makes the move that a hint lined up" {
  tab = open_for_two()
  tab.press("h")
  wait(1s)
  tab.press("enter")
  expect scores(tab) == ["1", "0"]
}

test "Hint turns the switch on for a pry" {
  tab = open_after("3c2 3a4 2a2 2b4 2a4")
  tab.click("Hint")
  wait(100ms)
  expect picker(tab).pries and picker(tab).hand == "C"
  expect tab.has_text(css(".push"), "into column 2")
}

test "Hint turns the switch off for a move that needs no pry" {
  tab = open_after(crossroads)
  tab.click("Pry")
  tab.click("Hint")
  wait(100ms)
  expect not picker(tab).pries and tab.is_enabled("Push it")
}

test "the hand that Hint lined up stays, though another would be offered" {
  set_time_limit(120s)
  tab = open_after(crossroads)
  tab.press("h")
  wait(100ms)
  tab.hover("Column 3")
  expect foretold(tab).starts_with("B ")
  tab.press("escape")
  tab.hover("Column 2")
  tab.hover("Column 3")
  expect not foretold(tab).starts_with("B ")
}

test "a click doesn't push a hint's ball and hand into another column unseen" {
  tab = open_after(crossroads)
  tab.hover("Column 2")
  tab.press("h")
  wait(100ms)
  expect tab.has_text(css(".push"), "into column 7")
  click_without_moving(tab)
  expect saved_moves(tab).size == 11 and tab.has_text(css(".push"), "into column 2")
}

test "a hint that's still being worked out is dropped when the position changes" {
  tab = open_for_two()
  push(tab, "1a1")
  tab.click("Hint")
  tab.click("Undo")
  wait(2s)
  expect tab.is_disabled("Push it") and tab.is_visible("Coral’s turn")
}

test "a late Hint doesn't swap a hand that was picked after it, but the next Hint does" {
  set_time_limit(120s)
  tab = open_after(usual)
  for key in ["h", "a"] { tab.press(key) }
  wait(10s)
  tab.hover("Column 2")
  expect picker(tab) == marks("1a") and tab.texts(css(".swing b")) == ["2", "6"]
  tab.press("h")
  tab.hover("Column 3")
  wait(100ms)
  expect picker(tab) == marks("1c") and tab.has_text(css(".push"), "into column 4")
}

// Hint would line up 1c4, which changes all three of "2b!".
test "whatever is done while Hint thinks, a choice stands, and mere aiming lets the Hint through" {
  set_time_limit(120s)
  tab = open_after(usual)
  shrink_for_speed(tab)
  for command in keys.commands.filter(command => command.id != :undo) {
    ask_after_a_pick(tab)
    tab.press("{command.keys}")
    expect_outcome(tab, is_choice: command.id is not (:step(_) | :hint))
  }

  for button in ["Small ball", "Medium ball", "Large ball", "Hand A", "Hand B", "Hand C", "Pry"] {
    ask_after_a_pick(tab)
    tab.click(button)
    expect_outcome(tab, is_choice: true)
  }

  ask_after_a_pick(tab)
  for target in ["Column 2", "Hand A"] { tab.hover(target) }
  expect_outcome(tab, is_choice: false)
}

fn ask_after_a_pick(tab: BrowserTab) {
  for key in ["escape", "m", "b"] { tab.press(key) }
  if picker(tab) != marks("2b!") { tab.press("p") }
  tab.press("h")
}

fn expect_outcome(tab: BrowserTab, is_choice: Bool) {
  chosen = picker(tab)
  wait(100ms)
  expect chosen != marks("1c") and picker(tab) == if is_choice { chosen } else { marks("1c") }
}

test "a key that can pick nothing doesn't cancel a Hint" {
  tab = open_after("3a1 3a7 3b2 3b6 3c3 3c5")
  for key in ["h", "l"] { tab.press(key) }
  wait(100ms)
  expect tab.is_enabled("Push it")
}
