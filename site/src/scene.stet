// Where each ball is drawn when the pool is at rest.
import ./layout { Point, cell }
import ./pieces { Ball, Player, all_balls }
import ./pool { Pool }

pub type Place = shelf | water(column: Int, row: Int) | deck(order: Int)

pub fn place_of(pool: Pool, ball: Ball) -> Place {
  for column, balls in pool.columns {
    if balls.find(ball) is some(row) { return :water(column, row) }
  }

  landed = pool.flown.filter(other => other.owner == ball.owner)
  if landed.find(ball) is some(order) { :deck(order) } else { :shelf }
}

// `squeeze` runs from 0 for a round ball to 1 for a ball that's pressed into a column.
pub data BallPose { ball: Ball, at: Point, scale: F64 = 1.0, squeeze: F64 = 0.0, spin: F64 = 0.0 }

// `balls` is in the order of `all_balls`. `seat_x` is how far the chairs are from the middle.
pub data Scene { seat_x: F64, balls: List<BallPose> }

// Coral sits on the left.
pub table side(player: Player) -> F64 {
  :coral => -1.0
  :plum  => 1.0
}

pub const shelf_heights = [-88.0, -56.0, -22.0]

// Balls that are out of the water are behind the pool, so they look smaller.
const distant = 0.36

pub fn radius(ball: Ball) -> F64 { 20.0 + 5.5 * F64(ball.size.lift) }

pub fn at_rest(pool: Pool, seat_x: F64) -> Scene {
  Scene { seat_x, balls: all_balls.map(ball => ball_pose(ball, place_of(pool, ball), seat_x)) }
}

fn ball_pose(ball: Ball, place: Place, seat_x: F64) -> BallPose {
  height = radius(ball) * distant
  match place {
    :water(column, row) => BallPose { ball, at: cell(column, row), squeeze: 1.0 }
    :deck(order) => {
      x = side(ball.owner) * (seat_x - 80.0) * (1.0 - F64(order) / 12.0)
      BallPose { ball, at: Point(x, -42.0 + 9.0 * F64(order % 2) - height), scale: distant }
    }
    :shelf => {
      along = 92.0 * ((F64(ball.number) + 0.5) / F64(ball.size.stock) - 0.5)
      at = Point(side(ball.owner) * (seat_x + along), shelf_heights[Int(ball.size)] - height)
      BallPose { ball, at, scale: distant }
    }
  }
}
