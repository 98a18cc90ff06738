import ./notation { duel_of, move, moves }

test "between friends, one push is taken back at a time" {
  var duel = duel_of("1a1 1a7")
  duel.take_back()
  expect duel == duel_of("1a1")
}

test "the page's own opening can't be taken back" {
  var duel = Duel(:paddler, :plum)
  for move in moves("1a1 1a7 1b1") { _ = duel.play(move) }
  duel.take_back()
  expect duel.turns.size == 1 and duel.position.mover == :coral and not duel.can_take_back()
}

test "taking back a pry and the page's answering pry returns both" {
  var duel = replay(:paddler, :plum, moves("1a4 1a4! 1a4!"))
  expect Player.all.map(player => duel.position.pool.pries_left(player)) == [1, 1]
  duel.take_back()
  expect Player.all.map(player => duel.position.pool.pries_left(player)) == [2, 2]
}
