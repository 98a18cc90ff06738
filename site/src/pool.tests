import ./notation { move, moves, sketch }

// Makes Coral's pushes and then Plum's, and lets nothing escape.
fn pushed(coral: Str, plum: Str = "") -> Pool {
  var pool = Pool()
  for each_move in moves(coral) { pool.push(:coral, each_move) }
  for each_move in moves(plum) { pool.push(:plum, each_move) }
  pool
}

test "a push sinks the balls that were there, and deeper balls score more" {
  pool = pushed("1a2 3b2 1c7", plum: "2a2")
  expect sketch(pool) == "|p2 c3 c1|||||c1"
  expect pool.score(:coral) == 2 + 3 + 1 and pool.score(:plum) == 1
  expect pool.stock(:coral, :small) == 3 and pool.stock(:plum, :small) == 5
}

test "lift adds up the balls, and grip adds up both players' hands" {
  pool = pushed("1a2 3b2", plum: "2a2")
  expect pool.lift(1) == 6 and pool.grip(1) == 15
  expect pool.lift(0) == 0 and pool.grip(0) == 0
}

test "a new grip releases the old one" {
  pool = pushed("1a2 1a5")
  expect pool.grip(1) == 0 and pool.grip(4) == 5
}

test "a push needs a ball, room for it, and a hand that isn't holding that column" {
  pool = pushed("3a1 3b1 3c1", plum: "1a1 1b1 1c2")
  expect pool.refusal(:coral, move("3a4")) == :no_such_ball
  expect pool.refusal(:plum, move("1c1")) == :column_full
  expect pool.refusal(:plum, move("1c2")) == :hand_is_there
  expect pool.refusal(:coral, move("1c2")) is none
}
