import test_tabs { css, wait }
import ../canvas { painted }
import ../driving { accounts, foretold, open_after, picker, push, scores }
import ../notation { seesaw }
import ../saving { saved_moves }

with test_tabs

// The first player leads 15 to 7 in round 6, loses a full column, and ends behind by 11 to 21.
const all_but_the_last =
  "3a7 3a3 1b7 3b3 3c7 2c3 3a6 2a1 2a7 3a7 2a2 1a3 " + "2b2 1a5 2c2 1a3 1a7 1a4 1a2 2b4 1a6 1c7 1a3"

test "the deeper collection wins once the twelfth round is over" {
  tab = open_after(all_but_the_last)
  expect tab.count(css(".banner")) == 0
  push(tab, "2c1")
  expect tab.texts(css(".banner > *")) == ["Plum wins!", "21 to 11"]
  expect painted(tab, 2) == [:coral, :coral, :coral, :coral, :plum]
  expect accounts(tab) == ["0 left · 5 under · 7 flown", "0 left · 7 under · 5 flown"]
  tab.click("Column 6")
  expect scores(tab) == ["11", "21"]
}

test "Hint works for the last push, and after it no key but U does anything" {
  tab = open_after(all_but_the_last)
  tab.press("h")
  wait(100ms)
  expect foretold(tab) == "C for 11 and 22"
  expect tab.has_text(css(".push"), "a medium ball into column 4.")
  push(tab, "2c1")
  words = tab.texts(css(".commentary"))
  for key in ["h", "p", "left", "enter"] {
    tab.press(key)
    wait(100ms)
    expect scores(tab) == ["11", "21"] and saved_moves(tab).size == 24
    expect tab.is_visible("The last push") and tab.texts(css(".commentary")) == words
  }

  tab.press("u")
  expect tab.is_visible("Plum’s turn") and not picker(tab).pries
}

test "the chart follows each score" {
  tab = open_after("{all_but_the_last} 2c1")
  coral = tab.attribute(css("polyline.coral"), "points") else ""
  plum = tab.attribute(css("polyline.plum"), "points") else ""
  expect coral.starts_with("26,110 36,106")
    and coral.contains("136,39 146,106")
    and coral.ends_with("266,58")
  expect plum.starts_with("26,110 36,110 46,106") and plum.ends_with("266,10")
}

test "a person who beats the page is told so" {
  tab = open_after("{all_but_the_last} 2c1", rival: "swimmer", first: "plum")
  expect tab.texts(css(".banner > *")) == ["You win!", "21 to 11"]
}

test "equal scores go to whoever pushed first, and the result says why" {
  (rival, first, verdict) = each(
    ("friend", "Coral", "Coral wins!"),
    ("friend", "Plum", "Plum wins!"),
    ("paddler", "Coral", "You win!"),
  )
  tab = open_after(seesaw(24), rival: rival, first: first.lower_ascii())
  expect tab.texts(css(".banner > *"))
    == [verdict, "1 to 1", "{first} pushed first, and so takes the tie."]
}

test "during the game, the scoreboard shows who would win a tie" {
  (first, made) = each(("coral", 0), ("coral", 3), ("plum", 3))
  tab = open_after(seesaw(made), first: first)
  expect tab.count(css(".tie")) == 1 and tab.texts(css(".score.{first} .tie")) == ["wins a tie"]
}

test "in the next game, the other player starts" {
  tab = open_after("{all_but_the_last} 2c1")
  tab.click("Play again")
  expect scores(tab) == ["0", "0"] and tab.is_visible("Plum’s turn")
}

test "the last push of a game can be taken back without a keyboard" {
  tab = open_after("{all_but_the_last} 2c1")
  tab.click("Undo")
  expect tab.count(css(".banner")) == 0 and tab.is_visible("Plum’s turn")
}

test "at every stage, the Undo button goes back to before a person's last push" {
  set_time_limit(120s)
  (rival, first, made, kept) = each(
    ("friend", "coral", 0, 0),
    ("friend", "coral", 1, 0),
    ("friend", "plum", 23, 22),
    ("friend", "plum", 24, 23),
    ("paddler", "plum", 1, 1),
    ("paddler", "coral", 12, 10),
    ("paddler", "coral", 24, 22),
    ("paddler", "plum", 24, 23),
  )
  words = "{all_but_the_last} 2c1".words().list()[..made].join(" ")
  tab = open_after(words, rival: rival, first: first)
  tab.resize(320, 640)
  expect tab.is_enabled("Undo") == (kept < made)
  if kept < made { tab.click("Undo") }
  expect saved_moves(tab).size == kept
}
