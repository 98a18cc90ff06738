// The hand that the page offers to a mover who hasn't picked one.
import ./duel { Duel }
import ./game { Game, Turn }
import ./pieces { BallSize, Column, Hand, Player, all_hands }
import ./pool { Move }
import ./rulebook

// `column` is none while no column is aimed at.
pub fn offered_hand(duel: Duel, size: BallSize, column: Column?, pries: Bool) -> Hand {
  spec pool = duel.position.pool
  spec mover = duel.position.mover

  // Nobody lets go of a stack by default while they have a hand free.
  claim is_earliest_free_if_any(duel.position, result)

  // It may make the push, unless no hand may.
  claim if column is some(aimed) {
    push = Move { size, hand: result, column: aimed, pries }
    rulebook.allows(pool, mover, push) == rulebook.allows_some_hand(pool, mover, push)
  }

  // If all three are holding, no hand leaves a better lead, and none that leaves the same has held
  // on longer.
  claim if are_all_holding(duel.position) and column is some(aimed) {
    is_best_of_three(duel, Move { size, hand: result, column: aimed, pries })
  }

  // It's only on the column if all three are.
  claim if column is not none and pool.held_by(mover, result) == column {
    every hand: Hand { pool.held_by(mover, hand) == column }
  }

  // With no push to judge by, no other that's off the column has held on longer.
  claim if are_all_holding(duel.position) and not can_push(duel.position, size, column, pries) {
    every hand: Hand {
      hand == result or pool.held_by(mover, hand) == column or has_held_longer(duel, result, hand)
    }
  }

  if earliest_free(duel.position) is some(hand) { return hand }

  // All three are holding.
  by_age = longest_holding_first(duel)
  if column is some(aimed)
      and best_leading(duel.position, by_age, size, aimed, pries) is some(hand) {
    return hand
  }

  // There's no push to judge by. If all three are on the column, none is better than A.
  by_age.first_where(hand => duel.position.pool.held_by(duel.position.mover, hand) != column)
    else all_hands[0]
}

fn earliest_free(position: Game) -> Hand? {
  all_hands.first_where(hand => position.pool.held_by(position.mover, hand) is none)
}

// Of the hands that may make the push, the first that leaves the best lead once the escapes are
// over.
fn best_leading(
  position: Game,
  hands: [Hand],
  size: BallSize,
  column: Column,
  pries: Bool,
) -> Hand? {
  leads = hands.filter_map(hand => {
    turn = position.play(Move { size, hand, column, pries }) catch _ { return none }
    (hand, turn.after.lead(position.mover))
  })

  leads.max_by(((_, lead)) => lead)?.0
}

fn longest_holding_first(duel: Duel) -> List<Hand> {
  proved require are_all_holding(duel.position)
  claim result.size == 3 and every hand: Hand { result.has(hand) }
  claim every later in 0..3 {
    every earlier in 0..later { has_held_longer(duel, result[earlier], result[later]) }
  }

  all_hands.sorted_by(hand => holding_since(duel, hand))
}

// The turn on which the mover's hand took hold.
fn holding_since(duel: Duel, hand: Hand) -> Int {
  proved require duel.position.pool.held_by(duel.position.mover, hand) is not none
  claim 0 <= result < duel.turns.size and every index in result..duel.turns.size {
    is_push_by(duel.turns[index], duel.position.mover, hand) == (index == result)
  }

  mover = duel.position.mover
  duel.turns.find_last_where(turn => turn.before.mover == mover and turn.move.hand == hand)
    else panic("a hand takes hold only by pushing")
}

spec fn are_all_holding(position: Game) -> Bool {
  every hand: Hand { position.pool.held_by(position.mover, hand) is not none }
}

spec fn is_earliest_free_if_any(position: Game, offered: Hand) -> Bool {
  every hand: Hand {
    if position.pool.held_by(position.mover, hand) is none {
      position.pool.held_by(position.mover, offered) is none and offered <= hand
    }
  }
}

spec fn can_push(position: Game, size: BallSize, column: Column?, pries: Bool) -> Bool {
  column is some(aimed) and any hand: Hand {
    rulebook.allows(position.pool, position.mover, Move { size, hand, column: aimed, pries })
  }
}

spec fn is_best_of_three(duel: Duel, offer: Move) -> Bool {
  every hand: Hand {
    if lead_after(duel.position, Move { ..offer, hand }) is some(other) {
      lead_after(duel.position, offer) is some(lead)
        and lead >= other
        and (lead > other or hand == offer.hand or has_held_longer(duel, offer.hand, hand))
    }
  }
}

// The mover's lead once the push and all of its escapes are over, or none if it's refused.
spec fn lead_after(position: Game, move: Move) -> Int? {
  if position.play(move) returns turn {
    rulebook.lead(turn.after.pool, position.mover)
  } else {
    none
  }
}

// Whether the mover's `other` hand has pushed since `one` last did.
spec fn has_held_longer(duel: Duel, one: Hand, other: Hand) -> Bool {
  mover = duel.position.mover
  any index, turn in duel.turns {
    is_push_by(turn, mover, other)
      and every later in index..duel.turns.size { not is_push_by(duel.turns[later], mover, one) }
  }
}

spec fn is_push_by(turn: Turn, player: Player, hand: Hand) -> Bool {
  turn.before.mover == player and turn.move.hand == hand
}
