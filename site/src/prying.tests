// The Pry switch, and the counts of pries.
import test_tabs { BrowserTab, css }
import ./driving {
  gauges, open_after, open_on_phone, open_page, picker, pries, push, scores, wait_for_calm,
}
import ./notation { moves, seesaw }
import ./saving { saved_moves }

with test_tabs

fn note(tab: BrowserTab) -> Text { tab.texts(css(".pry small"))[0] }

test "a pry is foretold, made and given back by Undo" {
  set_time_limit(120s)
  tab = open_after("3a4")
  tab.click("Large ball")
  tab.hover("Column 4")
  expect gauges(tab)[3] == "6 / 10" and tab.is_visible("Every column holds.")
  tab.press("p")
  expect picker(tab).pries and gauges(tab)[3] == "6 / 5" and pries(tab) == ["2 pries", "2 pries"]
  expect tab.texts(css(".swing, .rough, .commentary li")) == [
    "Coral 1 → 0",
    "Plum 0 → 0",
    "Coral’s hand A is pried off.",
    "Column 4 is overloaded, 6 to 5. 2 balls fly.",
  ]

  tab.click("Column 4")
  expect not picker(tab).pries
  wait_for_calm(tab)
  expect not picker(tab).pries and scores(tab) == ["0", "0"] and pries(tab) == ["2 pries", "1 pry"]

  tab.click("Undo")
  expect not picker(tab).pries
    and gauges(tab)[3] == "3 / 5"
    and pries(tab) == ["2 pries", "2 pries"]
}

test "a pry with no hand to take is refused, and costs nothing" {
  tab = open_after("3a4")
  push(tab, "3a5!")
  expect tab.texts(css(".objection"))
    == ["Coral has no hand on this column. Switch Pry off, or pry in column 4."]
  expect saved_moves(tab) == moves("3a4") and pries(tab) == ["2 pries", "2 pries"]
  tab.click("Pry")
  tab.click("Column 5")
  expect saved_moves(tab) == moves("3a4 3a5")
}

test "a player whose hands all hold the column is told where they could pry" {
  tab = open_after("1a1 1a1 1b1 1b7 1c1 1c6")
  tab.click("Pry")
  tab.hover("Column 1")
  expect tab.texts(css(".objection")) == [
    "All three hands are busy holding this column. "
      + "Switch Pry off and pick another column, or pry in column 6 or 7.",
  ]
}

test "a finger can switch Pry on between its two taps" {
  tab = open_on_phone("1a4")
  for target in ["Column 4", "Pry", "Column 4"] { tab.tap(target) }
  expect saved_moves(tab) == moves("1a4 1a4!")
}

test "with no pry left the switch says so, after a reload and in another tab too" {
  set_time_limit(120s)
  (tab, other) = (open_after("1a4"), open_page())
  push(tab, "1a4! 1a4 1b4! 1a4")
  tab.reload()
  for either in [tab, other] {
    either.press("p")
    expect pries(either) == ["2 pries", "0 pries"]
    expect not picker(either).pries and either.is_disabled("Pry") and note(either) == "None left"
  }

  push(other, "1c4")
  expect scores(tab) == ["6", "9"] and note(tab) == "2 left"
}

test "the switch works in round 10, and then says that it's too late" {
  tab = open_after(seesaw(19))
  push(tab, "3a2!")
  tab.press("p")
  expect pries(tab) == ["2 pries", "1 pry"]
  expect not picker(tab).pries and tab.is_disabled("Pry") and note(tab) == "Not after round 10"
}

test "the switch can't be turned on while a player's last pry or tenth push plays out" {
  (words, keys) = each(("1a4 1a4! 1a4", "p left enter p"), (seesaw(18)[..], "left enter p"))
  tab = open_after(words)
  for key in keys.words() { tab.press(key) }
  expect saved_moves(tab).size == moves(words).size + 1
  expect not picker(tab).pries and tab.is_disabled("Pry")
}

test "the page pries, says so, and gets its pry back on Undo" {
  set_time_limit(120s)
  tab = open_after("3c2 3a4 2a2 2b4 2a4", rival: each("paddler", "swimmer", "lifeguard"))
  wait_for_calm(tab)
  expect saved_moves(tab)[5].column == 1 and pries(tab) == ["2 pries", "1 pry"]
  expect tab.is_visible("Coral’s hand C is pried off.")
  tab.click("Undo")
  expect pries(tab) == ["2 pries", "2 pries"]
}
