import ./notation { played }

fn chosen_turn(position: Game, foresight: Int, seed: Int = 0) -> Turn {
  position.play(choose(position, foresight, seed: seed) else panic("it found no move"))
}

fn after_picks(picks: [u8]) -> Game {
  var position = Game(:coral)
  for pick in picks {
    legal = position.legal_moves()
    position = position.play(legal[pick % legal.size]).after
  }

  position
}

// Plain minimax, which tries every move and prunes nothing.
fn slow_outlook(position: Game, pushes: Int) -> Int {
  if pushes == 0 or position.is_over() { return position.lead(position.mover) }
  values =
    position.legal_moves().map(move => -slow_outlook(try_out(position, move).after, pushes - 1))
  values.max() else panic("there was no move")
}

fn expect_best_move(position: Game, foresight: Int) {
  turn = chosen_turn(position, foresight)
  lead = slow_outlook(position, foresight)
  expect -slow_outlook(turn.after, foresight - 1) == lead
  if not turn.move.pries { return }
  for move in position.legal_moves().filter(move => not move.pries) {
    expect -slow_outlook(try_out(position, move).after, foresight - 1) < lead
  }
}

type TurnCount = Int where 0 <= it < 24

test "its move is as good as plain minimax's" (picks: [u8; 24], turns: TurnCount) {
  expect_best_move(after_picks(picks[..turns]), 1 + turns % 2)
}

test "it's as good when it looks three or four pushes ahead" {
  set_time_limit(120s)
  var rng = random.new(7)
  for turns in [6, 11, 16, 19, 22] { expect_best_move(after_picks(rng.bytes(turns)), 3) }
  for turns in [19, 20, 21] { expect_best_move(after_picks(rng.bytes(turns)), 4) }
}

// After these moves it's Plum's turn, and no move is best at two foresights. No pry does better
// than these moves, though some do as well.
pub const crossroads = "1c2 3b5 3c7 3b4 1a7 1c4 1b7 3c1 1c6 2b5 1b6"

pub fn best_at_crossroads(foresight: Int) -> List<Move> {
  notation.moves(["1a5 2a5", "1b1 2b1", "1b6 2b6", "1b7 2b7"][foresight - 1])
}

// Whether no other move does better, for someone who looks so many pushes ahead.
pub fn is_best(turn: Turn, foresight: Int) -> Bool {
  -outlook(turn.after, foresight - 1, -unbounded, unbounded)
    == outlook(turn.before, foresight, -unbounded, unbounded)
}

test "at the crossroads, each foresight has best moves of its own" {
  set_time_limit(120s)
  (position, foresight) = (played(crossroads), each(1..=4))
  legal = position.legal_moves()
  values = legal.map(move => -slow_outlook(try_out(position, move).after, foresight - 1))
  for index, move in legal {
    expect (values[index] == values.max() and not move.pries)
      == best_at_crossroads(foresight).has(move)
  }
}

test "it gives up a column when the end of the chain costs its rival more" {
  // Coral's last hand on column 1 holds down two balls. Next to them, one hand holds three of
  // Plum's.
  position = played("1a1 2a2 1b1 2b2 2a7 1c2 2c7 1a4 2a6 1b5")
  turn = chosen_turn(position, 1, seed: each(0..5))
  expect turn.escapes.map(escape => escape.column) == [0, 1]
  expect position.lead(:coral) == -1 and turn.after.lead(:coral) == 5
}

test "every strength pries when that does best" {
  foresight = each(1, 2, 4)
  move = chosen_turn(played("3c2 3a4 2a2 2b4 2a4"), foresight, seed: each(0..3)).move
  expect move.pries and move.column == 1 and (foresight == 1 or move.hand == 2)
}

test "it keeps a pry that gains it nothing" {
  expect not chosen_turn(played("1a1 1a4 1b4"), 1, seed: each(0..100)).move.pries
}

// A search that left out Coral's pries in the first position, or Coral's squeezes in the second,
// would pick none of these moves.
test "it guards against its rival's pries and squeezes" {
  (words, foresight, best) = each(
    ("2c4 3a1 1a4 3b7 3b4 1c1 2b1", 2, "1b1 2b1 3b1"),
    ("2c4 3a1 1a4 3b7 3b4 1c1 2b1", 4, "1b2 2b2"),
    ("1a5 3c4 1c5 2a4 2b5 3c5 3a7", 2, "1b4 2b4 3b4"),
    ("1a5 3c4 1c5 2a4 2b5 3c5 3a7", 4, "1b4 1c4"),
  )
  expect notation.moves(best).has(chosen_turn(played(words), foresight).move)
}

test "it has no move once the game is over" { expect choose(after_picks([0; 24]), 2) is none }

test "looking further ahead wins most games" {
  set_time_limit(120s)
  var wins = 0
  for seed in 0..6 {
    var position = Game(Player.all[seed % 2])
    while not position.is_over() {
      position =
        chosen_turn(position, if position.mover == :plum { 3 } else { 1 }, seed: seed).after
    }

    if position.winner() == :plum { wins += 1 }
  }

  expect wins >= 4
}
