// The page has to ask the search for the right foresight, both for its own moves and for hints.
import test_tabs { wait }
import ./driving { open_after, open_for_two, start_game, take_hint, wait_for_calm }
import ./opponent { Opponent, best_at_crossroads, crossroads }
import ./saving { reload_with, saved_moves }

with test_tabs

// These are written out, so that a slip in the table of opponents shows.
const foresights: List<(Opponent, Int)> = [(:paddler, 1), (:swimmer, 2), (:lifeguard, 4)]

test "the page plays at the strength that was picked" {
  set_time_limit(120s)
  (rival, foresight) = foresights[each(0..3)]
  tab = open_for_two()
  start_game(tab, rival.label)
  reload_with(tab, crossroads)
  wait_for_calm(tab)
  expect best_at_crossroads(foresight).has(saved_moves(tab)[11])
}

test "a hint is the Lifeguard's move, whoever the opponent is" {
  // Since Plum starts, it's Coral who comes to the crossroads.
  tab = open_after(crossroads, rival: Opponent.all[each(0..4)].name, first: "plum")
  take_hint(tab)
  expect best_at_crossroads(4).has(saved_moves(tab)[11])
}

test "a friend who plays Plum gets as good a hint, from the keyboard too" {
  tab = open_after(crossroads)
  tab.press("h")
  wait(100ms)
  tab.press("enter")
  expect best_at_crossroads(4).has(saved_moves(tab)[11])
}
