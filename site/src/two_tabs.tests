// Two tabs share one save. Each plays a game of its own, and saves all of it at every change.
import test_tabs { BrowserTab, css, wait }
import ./driving { gauges, open_after, open_page, push, scores, start_game, wait_for_calm }
import ./notation { moves }
import ./saving { saved_moves }

with test_tabs

fn shown(tab: BrowserTab) -> List<Text> {
  tab.hover(css("h1"))
  tab.texts(css(".who")) + scores(tab) + gauges(tab)
}

test "the tab that moved last is kept, and neither disturbs the other" {
  set_time_limit(120s)
  (one, other) = (open_after("1a4"), open_page())
  push(one, "3a1 2b1")
  push(other, "2a7")
  expect gauges(one) == ["5 / 10", "0 / 0", "0 / 0", "1 / 5", "0 / 0", "0 / 0", "0 / 0"]
  expect gauges(other) == ["0 / 0", "0 / 0", "0 / 0", "1 / 5", "0 / 0", "0 / 0", "2 / 5"]
  expect saved_moves(one) == moves("1a4 2a7")

  push(one, "1b2")
  expect saved_moves(one) == moves("1a4 3a1 2b1 1b2")
  other.reload()
  expect shown(other) == shown(one)
}

test "a tab that has fallen behind saves nothing when it's looked at, reloaded or closed" {
  set_time_limit(120s)
  (behind, ahead) = (open_after("1a4"), open_page())
  push(ahead, "2a7")
  behind.click("Hint")
  behind.hide()
  behind.show()
  wait(1s)
  if each(true, false) { behind.reload() } else { behind.close() }
  ahead.reload()
  expect scores(ahead) == ["1", "1"] and saved_moves(ahead) == moves("1a4 2a7")
}

test "an undo or a new game is kept like a move, along with its opponent" {
  set_time_limit(120s)
  (one, other) = (open_after("1a4 2a7"), open_page())
  start_game(other, "Swimmer")
  third = open_page()
  expect shown(third)[..4] == ["Coral you", "Plum Swimmer", "0", "0"]
  one.click("Undo")
  third.reload()
  expect shown(third)[..4] == ["Coral", "Plum", "1", "0"]
}

test "when the page is answering in both tabs at once, the later game is kept whole" {
  set_time_limit(120s)
  (early, late) = (open_page(), open_page())
  early.click("Column 1")
  wait(each(100ms, 900ms))
  late.click("Column 7")
  wait_for_calm(early)
  wait_for_calm(late)
  expect scores(early) == ["1", "1"] and gauges(early)[0] == "1 / 5"
  expect saved_moves(late).size == 2 and saved_moves(late)[..1] == moves("1a7")
  early.reload()
  expect shown(early) == shown(late)
}

test "Undo in a tab that was left open takes back one push, and not the game played since" {
  set_time_limit(120s)
  (left_open, played_in) = (open_after("1a4"), open_page())
  push(played_in, "3a1 2b1")
  played_in.close()
  left_open.click("Undo")
  expect saved_moves(left_open) == moves("1a4 3a1")
}

type Deed = push | undo | new_game | reload
data Step { is_in_first_tab: Bool, deed: Deed }

test "whichever tab each thing is done in, they all add up to one game" (steps: [Step; 5]) {
  set_time_limit(120s)
  (first, second) = (open_after("1a4 2a7"), open_page())
  var expected = moves("1a4 2a7")
  for step in steps {
    tab = if step.is_in_first_tab { first } else { second }
    match step.deed {
      :push => {
        word = ["1a4", "2a7", "3b1", "1b1", "2c4", "3c2", "1a6"][expected.size]
        push(tab, word)
        expected.extend(moves(word))
      }
      :undo => {
        tab.press("u")
        _ = expected.pop()
      }
      :new_game => {
        start_game(tab, "Friend")
        expected.clear()
      }
      :reload => tab.reload()
    }

    expect saved_moves(tab) == expected
    expect shown(first) == shown(second)
  }
}
