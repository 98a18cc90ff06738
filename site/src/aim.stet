// The move that a person is putting together: a ball, a hand and a column.
import ./pieces { BallSize, Column, Hand }
import ./pool { Move }
import ./session

var picked_size = BallSize.small
var picked_hand: Hand? = none
pub var column: Column? = none

pub live size = if is_in_stock(@picked_size) {
  @picked_size
} else {
  BallSize.all.first_where(is_in_stock) else @picked_size
}

pub live hand = @picked_hand else session.current.spare_hand(@column)

fn is_in_stock(wanted: BallSize) -> Bool {
  session.position.pool.stock(session.position.mover, wanted) > 0
}

pub fn pick_size(wanted: BallSize) { @picked_size = wanted }
pub fn pick_hand(wanted: Hand) { @picked_hand = wanted }

pub fn push_into(target: Column) {
  if not session.can_move { return }
  @column = target
  move = Move { size: @size, hand: @hand, column: target }
  if session.position.pool.refusal(session.position.mover, move) is not none { return }
  session.play(move)
  reset()
}

pub fn reset() {
  @picked_hand = none
  @column = none
}
