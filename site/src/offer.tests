// The rule for the offered hand. offering.tests checks that the page follows it.
import ./notation { duel_of, move, usual }
import ./pieces { letter_of }

// The hand that's offered, with Coral's and Plum's scores after it. The push is written with a
// question mark for its hand, as in "3?5".
fn offer(words: Str, push: Str) -> (Text, Int, Int) {
  (duel, aimed) = (duel_of(words), move(push.replace("?", "a")))
  hand = offered_hand(duel, aimed.size, aimed.column, aimed.pries)
  end = duel.position.play(Move { ..aimed, hand }).after.pool
  (letter_of(hand), end.score(:coral), end.score(:plum))
}

test "the offer keeps a deep stack, though its hand has held on longest" {
  expect offer(usual, "1?2") == ("C", 4, 6)
}

test "the offer goes by the ball and the pry" {
  expect offer("1a6 1c7 3c4 3a4 3b2 2b5", "1?3") == ("C", 5, 2)
  expect offer("1a6 1c7 3c4 3a4 3b2 2b5", "3?3") == ("A", 4, 3)
  expect offer("3b4 3b4 1c5 3a5 1a2 3a3", "1?3") == ("B", 7, 3)
  expect offer("3b4 3b4 1c5 3a5 1a2 3a3", "1?3!") == ("C", 7, 3)
}

test "the offer goes by the mover's lead, and not by their score" {
  expect offer("2a6 2a6 3b2 3b5 3c5 3a2", "1?6") == ("B", 5, 4)
  expect offer("1c2 3c4 3a2 2b2 2c1 2a5 3b3", "1?3") == ("B", 2, 3)
}

test "of the hands that leave the best lead, the one that has held on longest is offered" {
  expect offer(usual, "1?1") == ("A", 3, 6)
  expect offer("3b2 2a6 2c3 2c4 3a5 1b1", "1?7") == ("B", 3, 3)
  expect offer("3b2 2a6 2c3 2c4 3a5 1b1", "1?2") == ("C", 4, 3)
}

test "the earliest free hand is offered, whatever letting go would gain" {
  // Plum's ball is the deeper in column 4. Plum can hold a lift of 5 alone, but not one of 6.
  expect offer("1b1 3a4 2a4 1b7", "1?2") == ("C", 3, 3)
  expect offer("1b1 3a4 3a4 1b7", "1?2") == ("C", 3, 3)
  expect offer("3b4 3b4 1c5 3a5", "1?1") == ("A", 5, 2)
  expect offer("1a1 1a7", "1?7!") == ("B", 2, 2)
}

// No rival's hand is on columns 1 to 6 here, so a pry there is refused to every hand.
test "with no push to judge by, the offer is a free hand, or else the one that has held on longest" {
  column: Column? = each(none, some(3))
  expect offered_hand(duel_of("1a1 1a7"), :small, column, true) == 1
  expect offered_hand(duel_of("1c1 1a7 1a2 1b7 1b3 1c7"), :small, column, true) == 2
}

test "that passes over a hand that holds the column, and is A if all three do" {
  expect offered_hand(duel_of("1c1 1a7 1b2 1b7 1a3 1c7"), :small, 0, true) == 1
  expect offered_hand(duel_of("1c1 1a7 1b1 1b7 1a1 1c7"), :small, 0, false) == 0
}

// A plainer telling of the offer. If no hand is free, it takes them from the longest held, and
// keeps the first that no other beats. If none may push, it's the first that's off the column.
fn plain_offer(duel: Duel, aimed: Move) -> Hand {
  (position, mover) = (duel.position, duel.position.mover)
  for hand in all_hands {
    if position.pool.held_by(mover, hand) is none { return hand }
  }

  var by_age = List<Hand>()
  for turn in duel.turns.filter(turn => turn.before.mover == mover) {
    by_age.retain(hand => hand != turn.move.hand)
    by_age.push(turn.move.hand)
  }

  var best: Hand? = none
  var best_lead = -1000
  for hand in by_age {
    if position.refusal(Move { ..aimed, hand }) is not none { continue }
    end = position.play(Move { ..aimed, hand }).after.pool
    lead = end.score(mover) - end.score(mover.rival())
    if lead > best_lead { (best, best_lead) = (some(hand), lead) }
  }

  best else by_age.first_where(hand => position.pool.held_by(mover, hand) != aimed.column) else 0
}

test "throughout any game, the offer is the plain one" (picks: [(u8, u8); 24], is_crowded: Bool) {
  var duel = Duel(:friend, :coral)
  for (aim_pick, play_pick) in picks {
    aimed = Move {
      size: BallSize.all[aim_pick % 3],
      hand: 0,
      column: aim_pick % 7,
      pries: aim_pick % 4 == 0,
    }

    expect offered_hand(duel, aimed.size, aimed.column, aimed.pries) == plain_offer(duel, aimed)
    choices = duel.position.legal_moves().filter(one => not is_crowded or one.column < 3)
    _ = duel.play(choices[play_pick % choices.size])
  }
}
