import ./notation { move, played, sketch, spell }
import ./pieces { Ball }
import ./pool { Refusal }

test "the players take turns, and a round is one push by each" {
  expect Game(:plum).mover == :plum
  expect played("1a1").mover == :plum and played("1a1").round() == 1
  expect played("1a1 1a2").mover == :coral and played("1a1 1a2").round() == 2
  expect played("1a1 1a2").play(move("1a1")) fails Refusal.hand_is_there
}

test "nobody has won before the end" {
  expect played("1a1").lead(:coral) == 1 and played("1a1").winner() is none
}

// A second, plainer telling of the rules, which keeps a position for each ball and has no stacks.
data Sunk { ball: Ball, column: Int, depth: Int }
data Model { sunk: List<Sunk> = [], flown: List<Ball> = [], holds: Map<(Player, Int), Int> = Map() }

fn Model.height(self, column: Int) -> Int { @sunk.count(one => one.column == column) }

fn Model.is_overloaded(self, column: Int) -> Bool {
  @sunk.filter(one => one.column == column).sum(one => one.ball.size.lift)
    > 5 * @holds.count((_, held) => held == column)
}

fn Model.escape(edit self, column: Int) {
  loose = @sunk.filter(one => one.column == column).sorted_by(one => -one.depth)
  @sunk.retain(one => one.column != column)
  @holds.retain((_, held) => held != column)
  for one in loose {
    sides = [column - 1, column + 1].filter(side => 1 <= @height(side) <= 4)
    if one.depth > 1 and sides.min_by(side => (@height(side), side)) is some(side) {
      @sunk.push(Sunk { ball: one.ball, column: side, depth: @height(side) + 1 })
    } else {
      @flown.push(one.ball)
    }
  }
}

fn Model.play(edit self, owner: Player, chosen: Move) {
  for edit one in @sunk {
    if one.column == chosen.column { one.depth += 1 }
  }

  @sunk.push(Sunk {
    ball: Ball { owner, size: chosen.size, number: 0 },
    column: chosen.column,
    depth: 1,
  })

  @holds[(owner, chosen.hand)] = chosen.column
  while [0, 1, 2, 3, 4, 5, 6].find_where(column => @is_overloaded(column)) is some(column) {
    @escape(column)
  }
}

fn Model.drawn(self) -> Text {
  by_depth = @sunk.sorted_by(one => one.depth)
  List
    .filled_by(
      7,
      column => spell(by_depth.filter(one => one.column == column).map(one => one.ball)),
    )
    .join("|")
}

test "every game follows the model, and has a move to make until twelve rounds are up" (
  picks: [u8; 24],
) {
  var position = Game(:coral), model = Model {}
  for pick in picks {
    legal = position.legal_moves()
    expect not position.is_over() and not legal.is_empty()
    chosen = legal[pick % legal.size]
    model.play(position.mover, chosen)
    position = position.play(chosen).after

    expect sketch(position.pool) == model.drawn()
    expect spell(position.pool.flown) == spell(model.flown)
    for player in Player.all {
      expect position.pool.score(player)
        == model.sunk.filter(one => one.ball.owner == player).sum(one => one.depth)
    }
  }

  expect position.is_over() and position.round() == 12 and position.legal_moves().is_empty()
}
