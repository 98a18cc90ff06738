import test_tabs { css, wait }
import ./canvas { painted }
import ./driving { accounts, gauges, open_for_two, open_page, push, scores }
import ./notation { move }

with test_tabs

test "a push sinks the column, in the picture, the gauge and the scores" {
  set_time_limit(120s)
  tab = open_for_two()
  expect scores(tab) == ["0", "0"]
  push(tab, "3a2 1a2 2b2")
  expect painted(tab, 2) == [:coral, :plum, :coral] and painted(tab, 3) == []
  expect gauges(tab)[..3] == ["0 / 0", "6 / 15", "0 / 0"]
  expect scores(tab) == ["4", "2"]
  expect tab.texts(css(".round b")) == ["2"]
  expect tab.texts(css(".choice small")) == ["4 left", "4 left", "3 left", "on 2", "free", "free"]
}

test "the example in README.md runs as shown" {
  set_time_limit(120s)
  tab = open_for_two()
  for (word, gauge, coral, plum) in [
    ("3a4", "3 / 5", "1", "0"),
    ("1a3", "1 / 5", "1", "1"),
    ("3b4", "6 / 10", "3", "1"),
    ("1b3", "2 / 10", "3", "3"),
    ("1a7", "1 / 5", "4", "3"),
  ] {
    push(tab, word)
    expect gauges(tab)[move(word).column] == gauge and scores(tab) == [coral, plum]
  }

  expect tab.texts(css(".commentary li"))
    == ["Column 4 is overloaded, 6 to 5. 1 ball slides under column 3, 1 ball flies."]
  expect painted(tab, 3) == [:plum, :plum, :coral]
}

test "every ball is accounted for after an eruption" {
  set_time_limit(120s)
  tab = open_for_two()
  push(tab, "1a1 1a2 2b1 1b7 1a5 1c7 1b5")
  expect painted(tab, 1) == [] and painted(tab, 2) == [:plum, :coral]
  expect accounts(tab) == ["8 left · 3 under · 1 flown", "9 left · 3 under · 0 flown"]
}

test "a hand can't push into the column that it holds" {
  tab = open_for_two()
  push(tab, "1a1 1a7 1a1")
  expect scores(tab) == ["1", "1"]
}

test "a chain plays out one escape at a time, and takes no move meanwhile" {
  set_time_limit(120s)
  tab = open_for_two()
  push(tab, "3a3 3a2 1b3 1b1 1a7 1c5")
  tab.click("Hand B")
  tab.click("Column 7")
  expect gauges(tab)[..3] == ["1 / 5", "3 / 5", "4 / 0"]
  wait(1500ms)
  expect gauges(tab)[..3] == ["1 / 5", "6 / 5", "0 / 0"]
  tab.click("Column 4")
  tab.hover(css("h1"))
  wait(3s)
  expect gauges(tab) == ["4 / 5", "0 / 0", "0 / 0", "0 / 0", "1 / 5", "0 / 0", "2 / 10"]
}

test "a double click pushes one ball" {
  tab = open_for_two()
  tab.double_click("Column 4")
  wait(2s)
  expect scores(tab) == ["1", "0"]
}

test "the sound stays off after a reload" {
  tab = open_page()
  expect tab.attribute("Sound", "aria-pressed") == "true"
  tab.click("Sound")
  tab.reload()
  expect tab.attribute("Sound", "aria-pressed") == "false"
}

test "the pool and its panels fit the screen, and don't overlap" {
  tab = open_page()
  (width, height) = each((320, 640), (390, 760), (844, 390), (820, 1180), (1024, 768), (1920, 1080))
  tab.resize(width, height)
  expect not tab.overflows_horizontally(css("html"))
  pool = tab.bounding_box(css("#columns"))
  expect pool.y + pool.height <= F64(height) + 1.0
  expect tab.bounding_boxes(css(".panel")).all(panel => not panel.overlaps(pool))
  last_button = tab.bounding_box("Push it")
  expect last_button.y + last_button.height <= F64(height)
  expect not tab.overflows_horizontally(css(".picker"))
  top_bar = tab.bounding_box(css(".top"))
  for line in tab.bounding_boxes(css(".perks, .account")) {
    expect line.y + line.height <= top_bar.height
  }
}

test "the rules teach squeezes, pries and ties" {
  tab = open_page()
  tab.click("Rules")
  for words in ["deepest ball is squeezed out", "not after round 10", "whoever pushed first"] {
    expect tab.has_text(css(".rules"), words)
  }
}

test "random clicks and reloads never break the page" {
  set_time_limit(120s)
  open_page().run_random_steps(80)
}
