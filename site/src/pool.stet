// Where every ball and hand is, and the steps that move them.
import ./pieces {
  Ball, BallSize, Column, Hand, Player, all_balls, column_count, grip_of_hand, hands_each,
  pool_depth,
}

pub data Move { size: BallSize, hand: Hand, column: Column }

pub type Refusal = no_such_ball | column_full | hand_is_there

pub type Pool {
  // The balls that are still to be played.
  pub readonly supply: List<Ball>,
  // Each column runs from the surface down.
  pub readonly columns: List<List<Ball>>,
  // The balls that have shot into the air, in the order that they landed.
  pub readonly flown: List<Ball>,
  // The column that each of a player's hands is holding, if any.
  holds: [[Column?; hands_each]; 2],
}
  claim @columns.size == column_count
  claim every balls in @columns { balls.size <= pool_depth }
  // Every ball is accounted for. None is lost, doubled, made up or changed into another.
  claim every ball: Ball {
    copies(@supply, ball) + @columns.sum(balls => copies(balls, ball)) + copies(@flown, ball)
      == copies(all_balls, ball)
  }

spec fn copies(balls: [Ball], wanted: Ball) -> Int { balls.count(ball => ball == wanted) }

pub fn Pool.new() -> Pool {
  Pool {
    supply: all_balls,
    columns: List.filled(column_count, List<Ball>()),
    flown: [],
    holds: [[none; hands_each]; 2],
  }
}

pub fn Pool.held_by(self, player: Player, hand: Hand) -> Column? { @holds[Int(player)][hand] }

pub fn Pool.lift(self, column: Column) -> Int { @columns[column].sum(ball => ball.size.lift) }

// Every hand on a column helps to hold it, whoever the hand belongs to.
pub fn Pool.grip(self, column: Column) -> Int {
  grip_of_hand * @holds.sum(hands => hands.count(held => held == column))
}

pub fn Pool.stock(self, player: Player, size: BallSize) -> Int {
  @supply.count(ball => ball.owner == player and ball.size == size)
}

// A ball scores its depth, from 1 at the surface to 5 on the floor.
pub fn Pool.score(self, player: Player) -> Int {
  var points = 0
  for balls in @columns {
    for row, ball in balls {
      if ball.owner == player { points += row + 1 }
    }
  }

  points
}

pub fn Pool.refusal(self, player: Player, move: Move) -> Refusal? {
  if @columns[move.column].size == pool_depth { return :column_full }
  if @held_by(player, move.hand) == move.column { return :hand_is_there }
  if @stock(player, move.size) == 0 { return :no_such_ball }
  none
}

// The hand lets go of whatever it held, and pushes a ball in at the top of the column.
pub fn Pool.push(edit self, player: Player, move: Move) {
  proved require @refusal(player, move) is none

  // The new ball is on top, and those that were there are each one deeper.
  claim @columns[move.column][0].owner == player and @columns[move.column][0].size == move.size
  claim @columns[move.column][1..] == old @columns[move.column]
  claim every other: Column {
    other == move.column or @columns[other] == old @columns[other]
  }

  claim @flown == old @flown and @supply.size == old @supply.size - 1

  // The hand that pushed holds this column in place of its old one, and no other hand moves.
  claim every owner: Player {
    every hand: Hand {
      if owner == player and hand == move.hand {
        @held_by(owner, hand) == move.column
      } else {
        @held_by(owner, hand) == old @held_by(owner, hand)
      }
    }
  }

  position = @supply.find_where(ball => ball.owner == player and ball.size == move.size)
    else panic("the ball was in stock")
  @columns[move.column].insert(0, @supply.remove(position))
  @holds[Int(player)][move.hand] = move.column
}
