import test_tabs { BrowserTab, css }
import ./canvas { painted }
import ./driving {
  accounts, open_after, open_for_two, open_page, pries, push, scores, wait_for_calm,
}
import ./notation

with test_tabs

fn save_of(tab: BrowserTab) -> SavedDuel {
  json.decode<SavedDuel>(tab.stored(:local, "duel") else panic("nothing was saved"))
}

pub fn saved_moves(tab: BrowserTab) -> List<Move> { save_of(tab).moves }

// Writes the save as another tab would. The JSON is spelled out, so that a change of format shows.
pub fn store_game(
  tab: BrowserTab,
  words: Str,
  rival: Str = "friend",
  first: Str = "coral",
  is_heard: Bool = true,
) {
  made = json.encode(notation.moves(words))
  save = "\{\"opponent\":\"{rival}\",\"first\":\"{first}\",\"moves\":{made}}"
  tab.store(:local, "duel", save, is_heard: is_heard)
}

// Takes the game to another position, and keeps its opponent and its starter.
pub fn reload_with(tab: BrowserTab, words: Str) {
  setup = save_of(tab)
  store_game(tab, words, rival: setup.opponent.name, first: setup.first.name)
  tab.reload()
}

test "a reload keeps the game" {
  tab = open_for_two()
  push(tab, "3a2 1a2 2b2")
  tab.reload()
  expect scores(tab) == ["4", "2"] and painted(tab, 2) == [:coral, :plum, :coral]
  expect tab.is_visible("Plum’s turn")
}

test "a game saved before there were pries opens as it was, and goes on with squeezes" {
  set_time_limit(120s)
  tab = open_page()
  made = notation.moves("1b2 3a1 1a2 2b1 1c2 2c1 2c6 3b5 3c2 2b1 1c6 1b5 2c2 1b1 2b7 3a6")
  written = made.map(
    move => json.fill(
      `{"size":?,"hand":?,"column":?}`,
      move.size.name,
      Int(move.hand),
      Int(move.column),
    )
  )
  tab.store(
    :local,
    "duel",
    `{"opponent":"friend","first":"coral","moves":[` + written.join(",") + "]}",
  )
  tab.reload()
  expect scores(tab) == ["16", "16"] and pries(tab) == ["2 pries", "2 pries"]
  expect tab.count(css(".coral .tie")) == 1

  push(tab, "1b1")
  tab.reload()
  expect tab.texts(css(".rough, .commentary li b"))
    == ["Plum’s large ball is squeezed out, and flies.", "Column 7 is abandoned."]
  expect scores(tab) == ["16", "15"]
}

test "after a reload in the middle of a push, the push stands and the page answers it once" {
  tab = open_page()
  tab.click("Column 4")
  tab.reload()
  wait_for_calm(tab)
  expect accounts(tab) == ["11 left · 1 under · 0 flown", "11 left · 1 under · 0 flown"]
}

test "a save that can't be read gives a new game" {
  tab = open_page()
  tab.store(:local, "duel", each("splash", `{"moves":[{"size":"small","hand":0,"column":7}]}`))
  tab.reload()
  expect scores(tab) == ["0", "0"] and tab.is_visible("Your turn")
  tab.click("Column 4")
  expect saved_moves(tab).size == 1
}

test "a save that names no starter was started by Coral" {
  tab = open_page()
  tab.store(:local, "duel", `{"opponent":"friend","moves":[{"size":"small","hand":0,"column":3}]}`)
  tab.reload()
  expect scores(tab) == ["1", "0"] and tab.is_visible("Plum’s turn")
}

test "a save is followed only as far as its moves are legal" {
  tab = open_after("1a1 1a1 1a1 1a1")
  expect scores(tab) == ["2", "1"] and tab.texts(css(".round b")) == ["2"]
  tab.click("Column 4")
  expect saved_moves(tab).size == 3
}

test "the game goes on while storage is full, and is saved whole once there's room" {
  set_time_limit(120s)
  tab = open_for_two()
  tab.set_storage_full(true)
  push(tab, "3a2")
  expect scores(tab) == ["1", "0"] and saved_moves(tab).is_empty()
  tab.set_storage_full(false)
  push(tab, "1a2")
  tab.reload()
  expect scores(tab) == ["2", "1"]
}

test "a tab with moves that it couldn't save plays on, and leaves another tab's save alone" {
  set_time_limit(120s)
  tab = open_for_two()
  tab.set_storage_full(true)
  push(tab, "3a2 1a2")
  tab.set_storage_full(false)
  store_game(tab, "1a7")
  push(tab, "2b2")
  expect scores(tab) == ["4", "2"]
  expect save_of(tab) == SavedDuel { opponent: :friend, moves: notation.moves("1a7") }
  expect tab.is_visible("Your changes couldn't be saved on this device.")
}
