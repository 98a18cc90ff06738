import test_tabs { BrowserTab, css, wait }
import ./driving { gauges, open_after, open_for_two, scores, shrink_for_speed, wait_for_calm }
import ./saving { saved_moves }

with test_tabs

test "a move can be made and taken back from the keyboard" {
  tab = open_for_two()
  for key in ["right", "right", "l", "c"] { tab.press(key) }
  expect tab.is_visible("Coral’s hand C pushes a large ball into column 5.")
  tab.press("enter")
  wait_for_calm(tab)
  expect gauges(tab)[4] == "3 / 5" and scores(tab) == ["1", "0"]
  tab.press("u")
  expect scores(tab) == ["0", "0"]
}

test "the arrows start in the middle, and wrap round at the walls" {
  tab = open_for_two()
  for (key, column) in [
    ("right", 4), ("right", 5), ("right", 6), ("right", 7), ("right", 1), ("left", 7),
  ] {
    tab.press(key)
    expect tab.has_text(css(".push"), "into column {column}.")
  }
}

test "Enter never makes a move whose forecast isn't showing" {
  tab = open_for_two()
  tab.press("left")
  if each(true, false) { tab.hover("Column 1") } else { tab.press("escape") }
  tab.press("enter")
  expect scores(tab) == ["0", "0"]
  expect tab.is_visible("Coral’s hand A pushes a small ball into column 4.")
}

test "keys do nothing to the game while the rules are open" {
  tab = open_for_two()
  tab.click("Column 1")
  tab.click("Rules")
  expect tab.is_visible("How to play")
  tab.press("u")
  tab.press("escape")
  expect not tab.is_visible("How to play") and scores(tab) == ["1", "0"]
}

// It waits for a push to play out, after which one repeat could aim and a second could push.
fn hold(tab: BrowserTab, key: Str) {
  tab.key_down(key)
  wait(800ms)
  for _ in 0..2 { tab.key_repeat(key) }
  tab.key_up(key)
}

test "holding U takes back one push" {
  tab = open_after("1a1 1a7 1b1 1b7")
  hold(tab, "u")
  expect saved_moves(tab).size == 3
}

test "however long a key is held, it makes or takes back no more than a single press would" {
  set_time_limit(120s)
  all_keys: List<Text> = commands.map(command => "{command.keys}") + ["enter", "space"]
  key = all_keys[each(0..all_keys.size)]
  tab = open_after("1a1 1a7 1b1 1b7")
  shrink_for_speed(tab)
  tab.press("left")
  hold(tab, key)
  expect saved_moves(tab).size == match key {
    "enter" | "space" => 5
    "u" => 3
    else => 4
  }
}

test "a held arrow goes on moving the aim" {
  tab = open_for_two()
  hold(tab, "left")
  expect tab.is_focused("Column 2")
}
