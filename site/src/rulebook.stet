// The rules as README.md gives them, for claims to hold the code to. None of this is built.
// The numbers are written out, and the sums are done another way, so that one slip can't change
// both the rule and the code. All that it takes from a pool is where each ball and hand is, and how
// many pries are left.
import ./pieces { Ball, BallSize, Column, Hand, Player }
import ./pool { Escape, Move, Pool, Refusal }

spec fn count_of_size(balls: [Ball], size: BallSize) -> Int {
  balls.count(ball => ball.size == size)
}

pub proof fn sizes_add_up(balls: [Ball]) {
  claim balls.size
    == count_of_size(balls, :small) + count_of_size(balls, :medium) + count_of_size(balls, :large)
}

pub spec fn is_start(pool: Pool) -> Bool {
  is_dealt = every player: Player {
    balls = pool.supply.filter(ball => ball.owner == player)
    count_of_size(balls, :small) == 5
      and count_of_size(balls, :medium) == 4
      and count_of_size(balls, :large) == 3
      and pool.pries_left(player) == 2
  }

  are_hands_free = every player: Player {
    every hand: Hand { pool.held_by(player, hand) is none }
  }

  is_dealt
    and are_hands_free
    and pool.columns.all(balls => balls.is_empty())
    and pool.flown.is_empty()
}

pub spec fn balls_left(pool: Pool, player: Player) -> Int {
  pool.supply.count(ball => ball.owner == player)
}

pub spec fn lift(pool: Pool, column: Column) -> Int {
  balls = pool.columns[column]
  count_of_size(balls, :small)
    + 2 * count_of_size(balls, :medium)
    + 3 * count_of_size(balls, :large)
}

spec fn hands_on(pool: Pool, player: Player, column: Column) -> Int {
  Int(pool.held_by(player, 0) == column)
    + Int(pool.held_by(player, 1) == column)
    + Int(pool.held_by(player, 2) == column)
}

pub spec fn grip(pool: Pool, column: Column) -> Int {
  5 * (hands_on(pool, :coral, column) + hands_on(pool, :plum, column))
}

pub spec fn is_overloaded(pool: Pool, column: Column) -> Bool {
  lift(pool, column) > grip(pool, column)
}

spec fn points_at(balls: [Ball], depth: Int, player: Player) -> Int {
  if 1 <= depth <= balls.size and balls[depth - 1].owner == player { depth } else { 0 }
}

pub spec fn points_in(balls: [Ball], player: Player) -> Int {
  points_at(balls, 1, player)
    + points_at(balls, 2, player)
    + points_at(balls, 3, player)
    + points_at(balls, 4, player)
    + points_at(balls, 5, player)
}

pub spec fn score(pool: Pool, player: Player) -> Int {
  pool.columns.sum(balls => points_in(balls, player))
}

pub spec fn lead(pool: Pool, player: Player) -> Int {
  margin = score(pool, :coral) - score(pool, :plum)
  if player == :coral { margin } else { -margin }
}

// No ball stays under by itself, and no hand is left holding empty water.
pub spec fn are_hands_on_balls(pool: Pool) -> Bool {
  every column: Column { pool.columns[column].is_empty() == (grip(pool, column) == 0) }
}

// Whether this is a true reason to refuse the move. More than one may be.
pub spec fn forbids(reason: Refusal, pool: Pool, player: Player, move: Move) -> Bool {
  match reason {
    :hand_is_there => pool.held_by(player, move.hand) == move.column
    :all_hands_are_there => hands_on(pool, player, move.column) == 3
    :no_such_ball => every ball in pool.supply { ball.owner != player or ball.size != move.size }
    :no_pry_left => move.pries and pool.pries_left(player) <= 0
    :too_late_to_pry => move.pries and is_past_round_ten(pool, player)
    :no_hand_to_pry => move.pries
      and every owner: Player { owner == player or hands_on(pool, owner, move.column) == 0 }
  }
}

// A player's last two balls are for rounds 11 and 12.
spec fn is_past_round_ten(pool: Pool, player: Player) -> Bool { balls_left(pool, player) <= 2 }

pub spec fn may_still_pry(pool: Pool, player: Player) -> Bool {
  pool.pries_left(player) >= 1 and not is_past_round_ten(pool, player)
}

pub spec fn allows(pool: Pool, player: Player, move: Move) -> Bool {
  not forbids(:hand_is_there, pool, player, move)
    and not forbids(:no_such_ball, pool, player, move)
    and not forbids(:no_pry_left, pool, player, move)
    and not forbids(:too_late_to_pry, pool, player, move)
    and not forbids(:no_hand_to_pry, pool, player, move)
}

pub spec fn allows_some_hand(pool: Pool, player: Player, move: Move) -> Bool {
  any hand: Hand { allows(pool, player, Move { ..move, hand }) }
}

// All that a move does before any escape is judged.
pub spec fn is_push(before: Pool, player: Player, move: Move, after: Pool) -> Bool {
  is_paid_for = every owner: Player {
    after.pries_left(owner) == before.pries_left(owner) - Int(move.pries and owner == player)
  }

  sinks_balls(before, player, move, after)
    and moves_hands(before, player, move, after)
    and is_paid_for
}

// The chosen ball goes in on top, and those under it sink by one. A fifth is squeezed out.
spec fn sinks_balls(before: Pool, player: Player, move: Move, after: Pool) -> Bool {
  (stack, balls) = (before.columns[move.column], after.columns[move.column])
  is_on_top = balls.size > 0
    and balls[0].owner == player
    and balls[0].size == move.size
    and balls[1..] == stack[..min(stack.size, 4)]
  around = surroundings(before.columns, before.flown, move.column)
  squeezed = if stack.size == 5 { after_ball(around, stack[4], false) } else { around }
  others_stay = every other: Column {
    move.column - 1 <= other <= move.column + 1 or after.columns[other] == before.columns[other]
  }

  is_on_top
    and surroundings(after.columns, after.flown, move.column) == squeezed
    and others_stay
    and after.supply.size == before.supply.size - 1
}

pub spec fn is_earliest_on(pool: Pool, owner: Player, hand: Hand, column: Column) -> Bool {
  pool.held_by(owner, hand) == column
    and (hand < 1 or pool.held_by(owner, 0) != column)
    and (hand < 2 or pool.held_by(owner, 1) != column)
}

// The chosen hand moves, a pry frees the rival's earliest on the column, and all the others stay.
spec fn moves_hands(before: Pool, player: Player, move: Move, after: Pool) -> Bool {
  every owner: Player {
    every hand: Hand {
      if owner == player and hand == move.hand {
        after.held_by(owner, hand) == move.column
      } else if move.pries
          and owner != player
          and is_earliest_on(before, owner, hand, move.column) {
        after.held_by(owner, hand) is none
      } else {
        after.held_by(owner, hand) == before.held_by(owner, hand)
      }
    }
  }
}

// A pry costs the rival exactly one hand, from the column pushed into. A squeeze costs them none.
pub proof fn only_a_pry_takes_a_hand(
  before: Pool,
  player: Player,
  move: Move,
  after: Pool,
  rival: Player,
) {
  require rival != player and allows(before, player, move) and is_push(before, player, move, after)
  claim every column: Column {
    hands_on(after, rival, column)
      == hands_on(before, rival, column) - Int(move.pries and column == move.column)
  }
}

// The hands on the column come off, and all the others stay where they were.
pub spec fn throws_off_hands(before: Pool, column: Column, after: Pool) -> Bool {
  every player: Player {
    every hand: Hand {
      held = before.held_by(player, hand)
      if held == column {
        after.held_by(player, hand) is none
      } else {
        after.held_by(player, hand) == held
      }
    }
  }
}

// The places that a loose ball can go to.
pub spec data Surroundings { left: [Ball], right: [Ball], deck: [Ball] }

// A wall is like an empty column.
pub spec fn surroundings(columns: [List<Ball>], deck: [Ball], column: Column) -> Surroundings {
  require columns.size == 7

  Surroundings {
    left: if column == 0 { [] } else { columns[column - 1] },
    right: if column == 6 { [] } else { columns[column + 1] },
    deck,
  }
}

spec fn has_room(stack: [Ball]) -> Bool { 1 <= stack.size <= 4 }

// The top ball flies. Any other slides under the shorter stack that has room, or the left one on a
// tie, and flies if there's none.
spec fn after_ball(around: Surroundings, ball: Ball, is_top: Bool) -> Surroundings {
  (left, right) = (around.left, around.right)
  if is_top or not (has_room(left) or has_room(right)) {
    Surroundings { ..around, deck: around.deck + [ball] }
  } else if has_room(left) and (not has_room(right) or left.size <= right.size) {
    Surroundings { ..around, left: left + [ball] }
  } else {
    Surroundings { ..around, right: right + [ball] }
  }
}

// The balls leave deepest first, until only so many remain.
pub spec fn after_balls(around: Surroundings, balls: [Ball], remaining: Int) -> Surroundings {
  decreases balls.size - remaining

  if not (0 <= remaining < balls.size) { return around }
  after_ball(after_balls(around, balls, remaining + 1), balls[remaining], remaining == 0)
}

pub spec fn scatters_balls(before: Pool, column: Column, after: Pool) -> Bool {
  around = surroundings(before.columns, before.flown, column)
  others_stay = every other: Column {
    column - 1 <= other <= column + 1 or after.columns[other] == before.columns[other]
  }

  after.columns[column].is_empty()
    and others_stay
    and after.supply == before.supply
    and surroundings(after.columns, after.flown, column)
      == after_balls(around, before.columns[column], 0)
}

// The leftmost overloaded column escapes, and nothing else happens.
pub spec fn is_escape(before: Pool, column: Column, after: Pool) -> Bool {
  opaque

  is_leftmost = every other: Column { other >= column or not is_overloaded(before, other) }
  is_overloaded(before, column)
    and is_leftmost
    and throws_off_hands(before, column, after)
    and scatters_balls(before, column, after)
    and every player: Player { after.pries_left(player) == before.pries_left(player) }
}

pub spec fn pool_after(escaped: Int, escapes: [Escape], end: Pool) -> Pool {
  if 0 <= escaped < escapes.size { escapes[escaped].before } else { end }
}

// The escapes lead from `start` to `end`, each from the pool that the one before it left.
pub spec fn is_chain(start: Pool, escapes: [Escape], end: Pool) -> Bool {
  identical(pool_after(0, escapes, end), start) and every link, escape in escapes {
    is_escape(escape.before, escape.column, pool_after(link + 1, escapes, end))
  }
}
