// Where each ball and hand is drawn when the pool is at rest.
import math { pi }
import ./layout { Point, cell, column_x }
import ./pieces { Ball, Hand, Player, all_balls, all_hands }
import ./pool { Pool }

pub type Place = shelf | water(column: Int, row: Int) | deck(order: Int)

pub fn place_of(pool: Pool, ball: Ball) -> Place {
  for column, balls in pool.columns {
    if balls.find(ball) is some(row) { return :water(column, row) }
  }

  landed = pool.flown.filter(other => other.owner == ball.owner)
  if landed.find(ball) is some(order) { :deck(order) } else { :shelf }
}

// `flattening` runs from 0 for a round ball to 1 for a ball that's pressed into a column.
pub data BallPose {
  ball: Ball,
  at: Point,
  scale: F64 = 1.0,
  flattening: F64 = 0.0,
  spin: F64 = 0.0,
}

pub fn BallPose.is_near(self) -> Bool { @scale > 0.5 }

pub fn BallPose.toward(self, goal: BallPose, share: F64) -> BallPose {
  BallPose {
    ball: @ball,
    at: @at.toward(goal.at, share),
    scale: mix(@scale, goal.scale, share),
    flattening: mix(@flattening, goal.flattening, share),
    spin: mix(@spin, goal.spin, share),
  }
}

// At an angle of 0 the fingers point down.
pub data HandPose { owner: Player, hand: Hand, at: Point, angle: F64 = 0.0 }

pub fn HandPose.toward(self, goal: HandPose, share: F64) -> HandPose {
  HandPose { ..self, at: @at.toward(goal.at, share), angle: mix(@angle, goal.angle, share) }
}

pub data Scene {
  // How far the chairs are from the middle.
  seat_x: F64,
  // Every scene lists the balls and the hands in the same order.
  balls: List<BallPose>,
  hands: List<HandPose>,
  // What the bathers are looking at.
  focus: Point = Point {},
}

pub fn Scene.toward(self, goal: Scene, share: F64) -> Scene {
  Scene {
    seat_x: goal.seat_x,
    balls: List.filled_by(@balls.size, index => @balls[index].toward(goal.balls[index], share)),
    hands: List.filled_by(@hands.size, index => @hands[index].toward(goal.hands[index], share)),
    focus: @focus.toward(goal.focus, share),
  }
}

fn mix(from: F64, to: F64, share: F64) -> F64 { from + (to - from) * share }

pub const seat_y = -126.0

pub fn Scene.body_of(self, player: Player) -> Point { body_at(player, @seat_x) }

fn body_at(player: Player, seat_x: F64) -> Point { Point(side(player) * seat_x, seat_y - 48.0) }

// Coral sits on the left.
pub table side(player: Player) -> F64 {
  :coral => -1.0
  :plum  => 1.0
}

pub const shelf_heights = [-88.0, -56.0, -22.0]

// Balls that are out of the water are behind the pool, so they look smaller.
const distant = 0.36

pub fn radius(ball: Ball) -> F64 { 20.0 + 5.5 * F64(ball.size.lift) }

pub fn at_rest(pool: Pool, seat_x: F64) -> Scene {
  Scene {
    seat_x,
    balls: all_balls.map(ball => ball_pose(ball, place_of(pool, ball), seat_x)),
    hands: every_hand().map(((owner, hand)) => hand_pose(pool, owner, hand, seat_x)),
  }
}

fn every_hand() -> List<(Player, Hand)> {
  Player.all.flat_map(owner => all_hands.map(hand => (owner, hand)))
}

fn hand_pose(pool: Pool, owner: Player, hand: Hand, seat_x: F64) -> HandPose {
  column = pool.held_by(owner, hand) else return free_hand_pose(owner, hand, seat_x)

  // The hands on a column fan out over its top ball.
  holders = every_hand().filter(((other, its_hand)) => pool.held_by(other, its_hand) == column)
  order = holders.find((owner, hand)) else panic("the hand holds this column")
  spacing = min(34.0, 76.0 / F64(holders.size))
  offset = spacing * (F64(order) - F64(holders.size - 1) / 2.0)
  at = Point(column_x(column) + offset, 0.12 * offset.abs() - 6.0)
  HandPose { owner, hand, at, angle: offset / 90.0 }
}

// Where Plum's free hands wait, measured from the body, and their angles. Coral's mirror them.
const waiting_hands = [
  (Point(-88.0, -48.0), 0.85 * pi),
  (Point(-112.0, 6.0), 0.58 * pi),
  (Point(68.0, -52.0), -0.96 * pi),
]

fn free_hand_pose(owner: Player, hand: Hand, seat_x: F64) -> HandPose {
  (offset, angle) = waiting_hands[hand]
  at = body_at(owner, seat_x) + Point(side(owner) * offset.x, offset.y)
  HandPose { owner, hand, at, angle: side(owner) * angle }
}

fn ball_pose(ball: Ball, place: Place, seat_x: F64) -> BallPose {
  height = radius(ball) * distant
  match place {
    :water(column, row) => BallPose { ball, at: cell(column, row), flattening: 1.0 }
    :deck(order) => {
      x = side(ball.owner) * (seat_x - 80.0) * (1.0 - F64(order) / 12.0)
      BallPose { ball, at: Point(x, -42.0 + 9.0 * F64(order % 2) - height), scale: distant }
    }
    :shelf => {
      along = 92.0 * ((F64(ball.number) + 0.5) / F64(ball.size.stock) - 0.5)
      at = Point(side(ball.owner) * (seat_x + along), shelf_heights[Int(ball.size)] - height)
      BallPose { ball, at, scale: distant }
    }
  }
}
