import test_tabs { css, wait }
import ./driving {
  accounts, gauges, open_page, picker, push, scores, shrink_for_speed, start_game, take_hint,
  wait_for_calm,
}
import ./game { Game }

with test_tabs

test "the page answers each push, and nobody can move for it" {
  tab = open_page()
  tab.click("Column 4")
  wait(800ms)
  expect tab.is_visible("Plum is thinking…")
  tab.click("Column 1")
  tab.hover(css("h1"))
  wait_for_calm(tab)
  expect accounts(tab) == ["11 left · 1 under · 0 flown", "11 left · 1 under · 0 flown"]
  expect tab.is_visible("Your turn")
}

test "the page makes the first push if it's asked to" {
  tab = open_page()
  start_game(tab, "Swimmer", first: "Plum")
  wait_for_calm(tab)
  expect scores(tab) == ["0", "1"]
  expect tab.texts(css(".who")) == ["Coral you", "Plum Swimmer"]
}

test "a new game gets nothing from a turn that it interrupts" {
  tab = open_page()
  tab.click("Large ball")
  tab.click("Column 4")
  wait(each(100ms, 800ms, 1500ms))
  start_game(tab, "Paddler")
  wait(10s)
  expect scores(tab) == ["0", "0"] and tab.is_visible("Your turn")
  expect gauges(tab).all(gauge => gauge == "0 / 0")
  expect picker(tab).ball == "Small"
}

test "canceling a new game keeps the old one and its opponent" {
  tab = open_page()
  push(tab, "1a4")
  tab.click("New game")
  tab.click("Lifeguard")
  tab.click("Cancel")
  expect scores(tab) == ["1", "1"] and tab.texts(css(".who"))[1] == "Plum Paddler"
}

test "undo takes back a push and the page's answer, however far they've got" {
  tab = open_page()
  expect tab.is_disabled("Undo")
  push(tab, "1a4")
  before = gauges(tab)
  tab.click("Column 4")
  wait(each(100ms, 800ms, 1500ms, 6s))
  tab.click("Undo")
  wait(600ms)
  expect gauges(tab) == before and tab.is_visible("Your turn")
  wait(5s)
  expect gauges(tab) == before and tab.is_visible("Your turn")
  tab.reload()
  expect gauges(tab) == before
}

test "a whole game can be played against the page" {
  set_time_limit(180s)
  tab = open_page()
  shrink_for_speed(tab)
  start_game(tab, "Lifeguard")
  for round in 1..=12 {
    expect tab.texts(css(".round b")) == ["{round}"]
    take_hint(tab)
    wait_for_calm(tab)
  }

  expect tab.count(css(".banner")) == 1 and accounts(tab).all(text => text.starts_with("0 left"))

  // Every hint and every answer was a best move for someone who looks two rounds ahead.
  var replayed = Game(:coral)
  for move in saving.saved_moves(tab) {
    turn = replayed.play(move)
    expect opponent.is_best(turn, 4)
    replayed = turn.after
  }

  expect replayed.is_over()
}
