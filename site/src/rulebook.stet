// The rules as README.md gives them, for claims to hold the code to. None of this is built.
// The numbers are written out, and the sums are done another way, so that one slip can't change
// both the rule and the code. All that it takes from a pool is where each ball and hand is.
import ./pieces { Ball, BallSize, Column, Hand, Player }
import ./pool { Pool }

spec fn count_of_size(balls: [Ball], size: BallSize) -> Int {
  balls.count(ball => ball.size == size)
}

pub spec fn lift(pool: Pool, column: Column) -> Int {
  balls = pool.columns[column]
  count_of_size(balls, :small)
    + 2 * count_of_size(balls, :medium)
    + 3 * count_of_size(balls, :large)
}

spec fn hands_on(pool: Pool, player: Player, column: Column) -> Int {
  Int(pool.held_by(player, 0) == column)
    + Int(pool.held_by(player, 1) == column)
    + Int(pool.held_by(player, 2) == column)
}

pub spec fn grip(pool: Pool, column: Column) -> Int {
  5 * (hands_on(pool, :coral, column) + hands_on(pool, :plum, column))
}

pub spec fn is_overloaded(pool: Pool, column: Column) -> Bool {
  lift(pool, column) > grip(pool, column)
}

spec fn points_at(balls: [Ball], depth: Int, player: Player) -> Int {
  if 1 <= depth <= balls.size and balls[depth - 1].owner == player { depth } else { 0 }
}

pub spec fn points_in(balls: [Ball], player: Player) -> Int {
  points_at(balls, 1, player)
    + points_at(balls, 2, player)
    + points_at(balls, 3, player)
    + points_at(balls, 4, player)
    + points_at(balls, 5, player)
}

pub spec fn score(pool: Pool, player: Player) -> Int {
  pool.columns.sum(balls => points_in(balls, player))
}
