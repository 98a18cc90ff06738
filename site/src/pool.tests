import ./notation { move, moves, sketch, spell }

// Makes Coral's pushes and then Plum's, and lets nothing escape.
fn pushed(coral: Str, plum: Str = "") -> Pool {
  var pool = Pool()
  for each_move in moves(coral) { pool.push(:coral, each_move) }
  for each_move in moves(plum) { pool.push(:plum, each_move) }
  pool
}

test "a push sinks the balls that were there, and deeper balls score more" {
  pool = pushed("1a2 3b2 1c7", plum: "2a2")
  expect sketch(pool) == "|p2 c3 c1|||||c1"
  expect pool.score(:coral) == 2 + 3 + 1 and pool.score(:plum) == 1
  expect pool.stock(:coral, :small) == 3 and pool.stock(:plum, :small) == 5
}

test "lift adds up the balls, and grip adds up both players' hands" {
  pool = pushed("1a2 3b2", plum: "2a2")
  expect pool.lift(1) == 6 and pool.grip(1) == 15
  expect pool.lift(0) == 0 and pool.grip(0) == 0
}

test "a new grip releases the old one" {
  pool = pushed("1a2 1a5")
  expect pool.grip(1) == 0 and pool.grip(4) == 5
}

test "a push needs a ball and a hand that isn't holding that column, but no room" {
  pool = pushed("3a1 3b1 3c1", plum: "1a1 1b1 1c2")
  expect pool.refusal(:coral, move("3a4")) == :no_such_ball
  expect pool.refusal(:plum, move("1c1")) is none
  expect pool.refusal(:plum, move("1c2")) == :hand_is_there
  expect pool.refusal(:coral, move("1c2")) is none
}

// The columns that escaped, counting from 1, then the pool and the balls that flew.
fn settled(coral: Str, plum: Str = "") -> (List<Int>, Text, Text) {
  var pool = pushed(coral, plum: plum)
  escapes = pool.settle()
  (escapes.map(escape => escape.column + 1), sketch(pool), spell(pool.flown))
}

test "a column holds when lift equals grip, and escapes when it's one more" {
  expect settled("3a1 2b1 1a7") == ([], "c2 c3||||||c1", "")
  expect settled("3a1 3b1 1a7") == ([1], "||||||c1", "c3 c3")
}

test "a rival's hand keeps an abandoned column down" {
  expect settled("1a1 1a7", plum: "1a1") == ([], "p1 c1||||||c1", "")
}

test "the top ball flies, and the rest slide under a neighbor, the deepest first" {
  expect settled("1a2 2b2 3c2 1a5 1b5 1c5", plum: "1a1") == ([2], "p1 c1 c2||||c1 c1 c1||", "c3")
}

test "each ball takes the shorter neighbor, or the left one on a tie" {
  expect settled("1a2 2b2 3c2 1a5 1b5 1c5", plum: "1a1 1b3").1 == "p1 c1||p1 c2||c1 c1 c1||"
  expect settled("1a2 2b2 3c2 1a5 1b5 1c5", plum: "1a1 1b1 1c3").1 == "p1 p1 c2||p1 c1||c1 c1 c1||"
}

test "a ball flies if its only neighbor reaches the floor" {
  expect settled("1a7 1b7 2a6 3b6 2c6 1a1 1b1 1c1", plum: "1a7 1b7")
    == ([6], "c1 c1 c1||||||p1 p1 c1 c1 c2", "c3 c2")
}

test "balls that slide can overload one column after another" {
  expect settled("3a3 1b3 1a7 1b7", plum: "3a2 3b1") == ([3, 2, 1], "||||||c1 c1", "c1 p3 c3 p3")
}

test "of two overloaded columns, the left one escapes first" {
  expect settled("3a1 2b1 1a2 2b2 1a7 1b7", plum: "1a3") == ([1, 2], "||p1 c3 c1||||c1 c1", "c2 c2")
}
