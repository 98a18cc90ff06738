import ./notation { grips, move, played, seesaw, sketch, spell }
import ./pieces { Ball, all_hands }
import ./pool { Refusal }

test "the players take turns, and a round is one push by each" {
  expect Game(:plum).mover == :plum
  expect played("1a1").mover == :plum and played("1a1").round() == 1
  expect played("1a1 1a2").mover == :coral and played("1a1 1a2").round() == 2
  expect played("1a1 1a2").play(move("1a1")) fails Refusal.hand_is_there
}

test "nobody has won before the end" {
  expect played("1a1").lead(:coral) == 1 and played("1a1").winner() is none
}

test "equal scores go to whoever pushed first" {
  first = each(Player.coral, :plum)
  var position = Game(first)
  for next in notation.moves(seesaw(24)) { position = position.play(next).after }
  expect position.lead(first) == 0 and position.winner() == first
}

// The pool, the balls that have flown, and Coral's and Plum's scores.
fn outcome(words: Str) -> (Text, Text, Int, Int) {
  end = played(words).pool
  (sketch(end), spell(end.flown), end.score(:coral), end.score(:plum))
}

// Each escape's column, counting from 1, with its lift and grip.
fn chain_of(words: Str, last: Str) -> List<(Int, Int, Int)> {
  turn = played(words).play(move(last))
  turn.escapes.map(escape => (escape.column + 1, escape.lift(), escape.grip()))
}

test "a squeezed ball with no neighbor flies, and throws off no hands" {
  expect outcome("1a4 1a4 1b4 1b4 1c4 2c4") == ("|||p2 c1 p1 c1 p1|||", "c1", 6, 9)
  expect played("1a4 1a4 1b4 1b4 1c4 2c4").pool.grip(3) == 30
  expect chain_of("1a4 1a4 1b4 1b4 1c4", "2c4") == []
}

test "a squeezed ball slides under the shorter neighbor, or the left one on a tie" {
  expect outcome("2c4 3a4 3a4 3c4 1b4 2c5 1a3 1b4") == ("||c1 c2|p1 c1 p3 c3 p3|p2||", "", 9, 10)
  expect outcome("1b5 2b4 2c4 2a4 3a4 2c4 1c3 1c3 1c4")
    == ("||p1 c1|c1 p2 c3 p2 c2|c1 p2||", "", 12, 9)
}

test "a squeezed ball slides under a stack that was just let go of, and escapes with it" {
  expect chain_of("1a4 1a4 1b4 1c5 1c4 1b4 1a1", "1c4") == [(5, 2, 0)]
}

test "a squeezed ball can set off a chain" {
  opening = "3a4 3a4 1c4 3b5 1b4 2c5 3a3 3b4 3c6"
  expect chain_of(opening, "1c4") == [(3, 6, 5), (5, 5, 0), (6, 6, 5)]
  expect outcome("{opening} 1c4") == ("|||p1 p3 c1 c1 p3|||", "c3 c3 p2 p3 c3", 7, 8)
}

test "a pry frees the rival's earliest hand on the column, and may come with a squeeze" {
  both = "1a4 1a4 1b4 1b4 1c4 2c4!"
  expect outcome(both) == ("|||p2 c1 p1 c1 p1|||", "c1", 6, 9)
  expect grips(played(both).pool) == "-44 444"
  expect Player.all.map(player => played(both).pool.pries_left(player)) == [2, 1]
  expect grips(played("1c4 1a7 1a1 1b7 1b4 1c4!").pool) == "1-4 774"
}

test "escapes are judged after the pry" {
  expect chain_of("3a4", "3a4") == [] and chain_of("3a4", "3a4!") == [(4, 6, 5)]
  expect outcome("3a4 3a4!") == ("||||||", "c3 p3", 0, 0)
}

test "a pry needs a rival's hand on the column, and a pry to spend" {
  expect played("3a4").play(move("3a5!")) fails Refusal.no_hand_to_pry
  expect played("3a4 1a5").play(move("1b4!")) fails Refusal.no_hand_to_pry
  spent = played("1a4 1a4! 1a4 1b4! 1a4")
  expect spent.refusal(move("1c4!")) == :no_pry_left and spent.refusal(move("1c4")) is none
}

test "each player may pry in round 10, and not in rounds 11 and 12" {
  expect played(seesaw(18)).refusal(move("3a7!")) is none
  expect played(seesaw(19)).refusal(move("3a2!")) is none
  (made, pry) = each((20, "3a6!"), (21, "3a1!"), (22, "3a7!"), (23, "3a2!"))
  expect played(seesaw(made)).refusal(move(pry)) == :too_late_to_pry
}

// A second, plainer telling of the rules, which keeps a position for each ball and has no stacks.
data Sunk { ball: Ball, column: Int, depth: Int }

data Model {
  sunk: List<Sunk> = [],
  flown: List<Ball> = [],
  holds: Map<(Player, Int), Int> = Map(),
  priers: List<Player> = [],
}

fn Model.height(self, column: Int) -> Int { @sunk.count(one => one.column == column) }

fn Model.is_overloaded(self, column: Int) -> Bool {
  @sunk.filter(one => one.column == column).sum(one => one.ball.size.lift)
    > 5 * @holds.count((_, held) => held == column)
}

fn Model.escape(edit self, column: Int) {
  loose = @sunk.filter(one => one.column == column).sorted_by(one => -one.depth)
  @sunk.retain(one => one.column != column)
  @holds.retain((_, held) => held != column)
  for one in loose { @rehome(one) }
}

fn Model.rehome(edit self, one: Sunk) {
  sides = [one.column - 1, one.column + 1].filter(side => 1 <= @height(side) <= 4)
  if one.depth > 1 and sides.min_by(side => (@height(side), side)) is some(side) {
    @sunk.push(Sunk { ball: one.ball, column: side, depth: @height(side) + 1 })
  } else {
    @flown.push(one.ball)
  }
}

fn Model.rival_hand(self, owner: Player, column: Int) -> (Player, Int)? {
  @holds.keys().filter(key => key.0 != owner and @holds.get(key) == column).min_by(key => key.1)
}

fn Model.may_pry(self, owner: Player, column: Int) -> Bool {
  @sunk.size + @flown.size < 20
    and @priers.count(prier => prier == owner) < 2
    and @rival_hand(owner, column) is not none
}

fn Model.play(edit self, owner: Player, chosen: Move) {
  for edit one in @sunk {
    if one.column == chosen.column { one.depth += 1 }
  }

  @sunk.push(Sunk {
    ball: Ball { owner, size: chosen.size, number: 0 },
    column: chosen.column,
    depth: 1,
  })

  if @sunk.find_where(one => one.depth == 6) is some(index) { @rehome(@sunk.remove(index)) }
  if chosen.pries and @rival_hand(owner, chosen.column) is some(pried) {
    _ = @holds.swap_remove(pried)
    @priers.push(owner)
  }

  @holds[(owner, chosen.hand)] = chosen.column
  while [0, 1, 2, 3, 4, 5, 6].find_where(column => @is_overloaded(column)) is some(column) {
    @escape(column)
  }
}

fn Model.drawn(self) -> Text {
  by_depth = @sunk.sorted_by(one => one.depth)
  List
    .filled_by(
      7,
      column => spell(by_depth.filter(one => one.column == column).map(one => one.ball)),
    )
    .join("|")
}

test "every game follows the model, and has a move to make until twelve rounds are up" (
  picks: [u8; 24],
  is_crowded: Bool,
) {
  var position = Game(:coral), model = Model {}
  for pick in picks {
    legal = position.legal_moves()
    expect not position.is_over() and not legal.is_empty()
    for one in legal {
      expect legal.has(Move { ..one, pries: true }) == model.may_pry(position.mover, one.column)
    }

    // Columns seldom fill unless the play keeps to a few of them.
    choices = legal.filter(one => not is_crowded or one.column < 3)
    chosen = choices[pick % choices.size]
    model.play(position.mover, chosen)
    position = position.play(chosen).after

    expect sketch(position.pool) == model.drawn()
    expect spell(position.pool.flown) == spell(model.flown)
    for player in Player.all {
      expect position.pool.score(player)
        == model.sunk.filter(one => one.ball.owner == player).sum(one => one.depth)
      expect position.pool.pries_left(player) == 2 - model.priers.count(prier => prier == player)
      for hand in all_hands {
        expect position.pool.held_by(player, hand) == model.holds.get((player, hand))
      }
    }
  }

  expect position.is_over() and position.round() == 12 and position.legal_moves().is_empty()
}
