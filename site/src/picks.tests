// A player's ball, hand and Pry switch stay as they chose them, until something takes them away.
import random
import test_tabs { BrowserTab, css }
import ./driving {
  Marks, foretold, marks, open_after, open_for_two, open_page, picker, push, shrink_for_speed,
  start_game, wait_for_calm,
}
import ./duel { Duel }
import ./notation { fragile, moves, usual }
import ./offer { offered_hand }
import ./opponent { Opponent }
import ./pieces { BallSize, Hand, Player, letter_of }
import ./saving { saved_moves, store_game }

with test_tabs

test "a picked hand stays, whatever it costs and even where it can't push" {
  tab = open_after(usual)
  tab.click("Hand A")
  tab.hover("Column 2")
  expect foretold(tab) == "A for 2 and 6"
  tab.press("m")
  expect foretold(tab) == "A for 2 and 6" and tab.has_text(css(".push"), "medium ball")
  tab.hover("Column 3")

  // One ball from the abandoned stack slides under the new one.
  expect foretold(tab) == "A for 4 and 6"
  tab.click("Column 4")
  expect picker(tab).hand == "A" and saved_moves(tab) == moves(usual)
  expect tab.is_visible("Hand A is busy holding this column. Pick another hand.")
}

test "picking the hand that's on offer keeps it" {
  tab = open_after(fragile)
  tab.hover("Column 3")
  for key in ["c", "l"] { tab.press(key) }
  expect foretold(tab) == "C for 1 and 2" and tab.count(css(".commentary li")) == 3
}

test "Escape drops the forecast and the hand, and keeps the ball and the switch" {
  tab = open_after(usual)
  for key in ["m", "a", "p"] { tab.press(key) }
  tab.hover("Column 7")
  expect foretold(tab) == "A for 2 and 9"
  tab.press("escape")
  expect tab.is_disabled("Push it") and picker(tab).ball == "Medium" and picker(tab).pries
  for column in ["Column 6", "Column 7"] { tab.hover(column) }
  expect foretold(tab) == "C for 4 and 9"
}

test "once a size runs out, another is picked" {
  set_time_limit(120s)
  tab = open_for_two()
  push(tab, "3a1 3a7 3b2 3b6 3c3 3c5")
  expect tab.is_disabled("Large ball") and picker(tab).ball == "Small"
}

test "a ball that has run out is still picked when Undo brings it back" {
  set_time_limit(120s)
  tab = open_after("3a1 1a7 3b2 1b6")
  push(tab, "3c3 1c5")
  expect picker(tab).ball == "Small"
  for _ in 0..2 { tab.click("Undo") }
  expect picker(tab).ball == "Large"
}

test "with no small ball left, the medium one is marked" {
  expect picker(open_after("1a1 1a7 1b2 1b6 1c3 1c5 1a4 2a4 1b1 2b7")).ball == "Medium"
}

test "a hand that Coral picks while the push plays out isn't picked for Plum" {
  tab = open_after("1a1 1a7")
  tab.click("Column 3")
  tab.click("Hand A")
  wait_for_calm(tab)
  tab.hover("Column 4")
  expect tab.texts(css(".push")) == ["Plum’s hand B pushes a small ball into column 4."]
}

test "a switch that Coral turns on while the push plays out is Coral's alone" {
  tab = open_after("1a1 1a7")
  tab.click("Column 3")
  tab.click("Pry")
  wait_for_calm(tab)
  expect not picker(tab).pries
  push(tab, "1b7")
  expect picker(tab).pries
}

test "whatever is picked during a push is kept for the player whose picker was showing" {
  set_time_limit(120s)
  tab = open_after("1a1 1a7", rival: each("friend", "paddler"))
  shrink_for_speed(tab)
  (ball, letter) = each(("Medium", "A"), ("Large", "B"), ("Small", "C"))
  tab.click("Column 3")
  tab.click("{ball} ball")
  tab.click("Hand {letter}")
  wait_for_calm(tab)
  if tab.is_visible("Plum’s turn") {
    expect picker(tab) == marks("1b")
    tab.click("Column 5")
    wait_for_calm(tab)
  }

  expect picker(tab).ball == ball and picker(tab).hand == letter
}

test "Undo and a new game turn the switch off, in whichever tab they're done" {
  set_time_limit(120s)
  tab = open_after("1a1 1a7", rival: "paddler")
  tab.click("Pry")
  expect picker(tab).pries
  acting = if each(true, false) { tab } else { open_page() }
  if each(true, false) { acting.click("Undo") } else { start_game(acting, "Paddler") }
  expect not picker(tab).pries
}

test "a pick in a second tab outlasts the page's answer, until Undo" {
  set_time_limit(120s)
  (first, second) = (open_after("3a4 1a7 3b4 1b7", rival: "paddler"), open_page())
  first.click("Column 1")

  // After Undo, C is offered as the free hand, so only B shows that the pick has gone.
  hand = each("c", "b")
  for key in [hand, "p"] { second.press(key) }
  expect saved_moves(second).size == 5
  wait_for_calm(first)
  expect second.is_visible("Your turn") and picker(second) == marks("1{hand}!")
  first.click("Undo")
  expect picker(second) == marks("1c")
}

// A frozen tab hears of several changes at once. And when two tabs answer together, one's push
// takes the place of the other's.
test "a tab that hears late keeps its pick just if nothing but the rival's push has happened" {
  set_time_limit(120s)
  (later, first, expected) = each(
    ("1a1 1a7 1b2 1b6", "coral", "2a!"),
    ("1a1 1a7 1b2 1b6 1c3 1c5", "coral", "2a"),
    ("1a1 1a7 1b3 1b6", "coral", "2c"),
    ("1a1 1a7", "coral", "2b"),
    ("1a1 1a7 1b2", "plum", "2b"),
  )
  tab = open_after("1a1 1a7", rival: "paddler")
  store_game(tab, "1a1 1a7 1b2", rival: "paddler")
  for key in ["m", "a", "p"] { tab.press(key) }
  if each(false, true) { store_game(tab, "1a1 1a7 1b2 1b5", rival: "paddler") }
  store_game(tab, later, rival: "paddler", first: first)
  expect picker(tab) == marks(expected)
}

test "it's the same for a tab that only finds out as it goes to answer" {
  set_time_limit(120s)
  (later, expected) = each(("1a1 1a7 1b2 1b6", "2a!"), ("1a1 1a7", "2b"))
  tab = open_after("1a1 1a7 1b2", rival: "paddler")
  for key in ["m", "a", "p"] { tab.press(key) }
  store_game(tab, later, rival: "paddler", is_heard: false)
  wait_for_calm(tab)
  expect saved_moves(tab) == moves(later) and picker(tab) == marks(expected)
}

// What one player has chosen in one tab, going by README.md.
data Choice { size: BallSize = :small, hand: Hand? = none, pries: Bool = false }

fn Choice.clear(edit self) { self = Choice { size: @size } }

// Presses two of the picker's keys at random.
fn choose(tab: BrowserTab, edit choice: Choice, game: Duel, player: Player, edit rng: random.Rng) {
  hand: Hand = rng.below(3)
  tab.press(letter_of(hand).lower_ascii())
  choice.hand = hand
  if rng.below(2) == 0 {
    tab.press("p")
    if game.position.pool.bar_to_prying(player) is none { choice.pries = not choice.pries }
  } else {
    tab.press("m")
    if game.position.pool.stock(player, :medium) > 0 { choice.size = :medium }
  }
}

type Deed = push | undo | new_game | escape | read_rules

test "in any run of play in two tabs, a pick goes only at its owner's push, Escape, Undo or new game" {
  set_time_limit(300s)
  rival = each(Opponent.friend, :paddler)
  var rng = random.new(each(0..2))
  tabs = [open_after("1a4 1a4", rival: rival.name), open_page()]
  for tab in tabs { shrink_for_speed(tab) }
  var choices = [[Choice {}; 2]; 2]
  var deeds = [Deed.push, :push, :push, :push, :undo, :new_game, :escape, :read_rules]
  rng.shuffle(edit deeds)
  for deed in deeds {
    acting = rng.below(2)
    (tab, other) = (tabs[acting], tabs[1 - acting])
    game = duel.replay(rival, :coral, saved_moves(tab))
    mover = game.position.mover
    choose(other, edit choices[1 - acting][Int(mover)], game, mover, edit rng)
    match deed {
      :push => {
        choice = copy choices[acting][Int(mover)]
        move = game.position.legal_moves().first_where(move => {
          move.hand == (choice.hand else move.hand) and move.pries == choice.pries
        }) else continue

        tab.click("Column {move.column + 1}")
        tab.hover(css("h1"))
        for edit both in choices { both[Int(mover)].clear() }

        // While the push plays out, its own tab still shows the pusher's picker.
        pushed = duel.replay(rival, :coral, saved_moves(tab))
        expect pushed.turns.size == game.turns.size + 1
        next: Player = if rival == :friend { mover.rival() } else { :coral }
        choose(tab, edit choices[acting][Int(mover)], pushed, mover, edit rng)
        choose(other, edit choices[1 - acting][Int(next)], pushed, next, edit rng)
        wait_for_calm(tab)
      }
      :undo | :new_game => {
        if deed == :undo and game.turns.is_empty() { continue }
        if deed == :undo { tab.press("u") } else { start_game(tab, rival.label) }
        for edit both in choices {
          for edit choice in both { choice.clear() }
        }

        if deed == :new_game { choices[acting] = [Choice {}; 2] }
      }
      :escape => {
        tab.press("escape")
        choices[acting][Int(mover)].hand = none
      }
      :read_rules => {
        other.click("Rules")
        other.press("escape")
      }
    }

    now = duel.replay(rival, :coral, saved_moves(tab))
    for index, either in tabs {
      expect picker(either) == choices[index][Int(now.position.mover)].shown(now)
    }
  }
}

fn Choice.shown(self, game: Duel) -> Marks {
  size: BallSize = if game.position.pool.stock(game.position.mover, @size) > 0 {
    @size
  } else {
    :small
  }

  hand = @hand else offered_hand(game, size, none, @pries)
  Marks { ball: size.label, hand: letter_of(hand), pries: @pries }
}
