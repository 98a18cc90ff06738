// Every tab shows the same game, and it can be played in any of them.
import random
import test_tabs { BrowserTab, becomes_true, css, wait }
import ./driving { gauges, open_after, open_page, push, scores, start_game, wait_for_calm }
import ./notation { moves }
import ./saving { saved_moves, store_game }

with test_tabs

type Deed = push | undo | new_game | reload

fn shown(tab: BrowserTab) -> List<Text> {
  tab.hover(css("h1"))
  tab.texts(css(".who")) + scores(tab) + gauges(tab)
}

test "a push in one tab shows in the other, which plays on from it" {
  set_time_limit(120s)
  (one, other) = (open_after("1a4"), open_page())
  push(one, "3a1 2b1")
  push(other, "2b7")
  expect gauges(one) == ["5 / 10", "0 / 0", "0 / 0", "1 / 5", "0 / 0", "0 / 0", "2 / 5"]
  expect saved_moves(one) == moves("1a4 3a1 2b1 2b7")
  other.reload()
  expect shown(other) == shown(one)
}

test "the other tab saves nothing when it's looked at, reloaded or closed" {
  set_time_limit(120s)
  (idle, playing) = (open_after("1a4"), open_page())
  push(playing, "2a7")
  idle.click("Hint")
  idle.hide()
  idle.show()
  wait(1s)
  if each(true, false) { idle.reload() } else { idle.close() }
  playing.reload()
  expect scores(playing) == ["1", "1"] and saved_moves(playing) == moves("1a4 2a7")
}

test "a new game reaches the other tab, along with its opponent, even in the middle of a push" {
  set_time_limit(120s)
  (one, other) = (open_after("1a4 2a7"), open_page())
  one.click("Column 1")
  start_game(other, "Swimmer")
  expect shown(one)[..4] == ["Coral you", "Plum Swimmer", "0", "0"] and one.is_disabled("Undo")
}

test "the page answers once, in the tab that the push was made in" {
  set_time_limit(120s)
  (playing, idle) = (open_page(), open_page())
  playing.click("Column 1")
  wait(each(100ms, 900ms))
  idle.click("Column 7")
  expect saved_moves(idle) == moves("1a1")
  expect becomes_true(2s, () => playing.is_visible("Plum pushes"))
  wait(25s)
  expect saved_moves(idle).size == 2 and shown(idle) == shown(playing)
}

test "if that tab is closed first, the page answers in the other" {
  set_time_limit(120s)
  (closing, other) = (open_page(), open_page())
  closing.click("Column 1")
  closing.close()
  wait_for_calm(other)
  expect saved_moves(other).size == 2 and other.is_visible("Your turn")
}

test "a tab that hasn't yet heard of a change catches up, and doesn't save over it" {
  set_time_limit(120s)
  tab = open_after("1a4")
  newer = "1a4 3a1 2b1"
  store_game(tab, newer, is_heard: false)
  match each(Deed.push, :undo, :new_game, :reload) {
    :push => tab.click("Column 7")
    :undo => tab.click("Undo")
    :new_game => start_game(tab, "Friend")
    :reload => tab.reload()
  }

  expect saved_moves(tab) == moves(newer) and scores(tab) == ["2", "2"]
}

test "Undo in a tab that was left open takes back one push, and not the game played since" {
  set_time_limit(120s)
  (left_open, played_in) = (open_after("1a4"), open_page())
  push(played_in, "3a1 2b1")
  played_in.close()
  left_open.click("Undo")
  expect saved_moves(left_open) == moves("1a4 3a1")
}

// Every frame is painted in Chromium, so this draws a few long runs and not hundreds of short ones.
test "whichever tab each thing is done in, they all add up to one game" {
  set_time_limit(120s)
  script = "3a7 3a3 1b7 3b3 3c7 2c3 3a6 2a1 2a7 3a7 2a2 1a3 2b2 1a5 2c2 1a3".words().list()
  (first, second) = (open_after("3a7 3a3"), open_page())
  var expected = moves("3a7 3a3")
  var rng = random.new(each(0..3))
  for _ in 0..14 {
    tab = [first, second][rng.below(2)]
    match [Deed.push, :push, :push, :undo, :undo, :new_game, :reload][rng.below(7)] {
      :push => {
        word = script[expected.size]
        push(tab, word)
        expected.extend(moves(word))
      }
      :undo => {
        tab.press("u")
        _ = expected.pop()
      }
      :new_game => {
        start_game(tab, "Friend")
        expected.clear()
      }
      :reload => tab.reload()
    }

    expect saved_moves(tab) == expected
    expect shown(first) == shown(second)
  }
}
