// A game together with the turns that led to it.
import ./game { Game, Turn }
import ./opponent { Opponent }
import ./pieces { BallSize, Column, Hand, Player, all_hands }
import ./pool { Move }
import ./rulebook

pub type Duel {
  // Who plays Plum.
  pub readonly opponent: Opponent,
  pub readonly first: Player,
  pub readonly position: Game,
  pub readonly turns: List<Turn>,
}
  // Each turn is what its move does to the position that the one before left, and the last one
  // leaves the duel's position.
  claim every index, turn in @turns {
    identical(turn.before, position_after(index, @first, @turns))
  }
  claim every turn in @turns { is_genuine(turn) }
  claim identical(@position, position_after(@turns.size, @first, @turns))

spec fn position_after(count: Int, first: Player, turns: [Turn]) -> Game {
  if 1 <= count <= turns.size { turns[count - 1].after } else { Game(first) }
}

spec fn is_genuine(turn: Turn) -> Bool {
  turn.before.play(turn.move) returns again and identical(again, turn)
}

pub fn Duel.new(rival: Opponent, first: Player) -> Duel {
  claim result.opponent == rival and result.first == first and result.turns.is_empty()

  Duel { opponent: rival, first, position: Game(first), turns: [] }
}

pub fn Duel.is_person(self, player: Player) -> Bool {
  // The page moves for Plum whenever it has a foresight to search with, and for nobody else.
  claim result != (player == :plum and @opponent.foresight is not none)

  player == :coral or @opponent == :friend
}

pub fn Duel.play(edit self, move: Move) -> Turn {
  claim succeeds == old rulebook.allows(@position.pool, @position.mover, move)
  claim if fails { identical(self, old self) }
  claim if succeeds { result.move == move and @turns == old @turns + [result] }
  claim @opponent == old @opponent and @first == old @first

  turn = @position.play(move)
  @position = turn.after
  @turns.push(turn)
  turn
}

pub fn Duel.moves(self) -> List<Move> { @turns.map(turn => turn.move) }

// Plays the moves from the start, up to the first that isn't allowed.
pub fn replay(rival: Opponent, first: Player, moves: [Move]) -> Duel {
  claim result.opponent == rival and result.first == first
  claim result.turns.size <= moves.size
  claim every index, turn in result.turns { turn.move == moves[index] }
  claim if moves.get(result.turns.size) is some(next) {
    not rulebook.allows(result.position.pool, result.position.mover, next)
  }

  var duel = Duel(rival, first)
  for move in moves {
    _ = duel.play(move) catch _ { break }
  }

  duel
}

// So a save needs only the moves.
pub proof fn replay_restores(duel: Duel) {
  claim replay(duel.opponent, duel.first, duel.moves()) == duel

  again = replay(duel.opponent, duel.first, duel.moves())
  same_moves_give_same_turns(again, duel, again.turns.size)
}

proof fn same_moves_give_same_turns(one: Duel, other: Duel, count: Int) {
  require one.first == other.first and 0 <= count <= min(one.turns.size, other.turns.size)
  require every index in 0..count { one.turns[index].move == other.turns[index].move }
  claim every index in 0..count { identical(one.turns[index], other.turns[index]) }
  claim identical(
    position_after(count, one.first, one.turns),
    position_after(count, other.first, other.turns),
  )

  if count > 0 { same_moves_give_same_turns(one, other, count - 1) }
}

spec fn pries_by(player: Player, turns: [Turn]) -> Int {
  turns.count(turn => turn.before.mover == player and turn.move.pries)
}

// These go by the turns that were really made, so they hold after any Undo or reload.
pub proof fn prying_is_limited(duel: Duel, player: Player) {
  claim pries_by(player, duel.turns) <= 2
  claim duel.position.pool.pries_left(player) == 2 - pries_by(player, duel.turns)
  claim every index, turn in duel.turns { index < 20 or not turn.move.pries }

  keeps_count(duel, player, duel.turns.size)
}

pub proof fn first_pusher_wins_a_tie(duel: Duel) {
  claim duel.position.tie_winner == duel.first
  claim if duel.turns.first() is some(opening) { opening.before.mover == duel.first }

  keeps_count(duel, duel.first, duel.turns.size)
}

proof fn keeps_count(duel: Duel, player: Player, count: Int) {
  require 0 <= count <= duel.turns.size

  spec reached = position_after(count, duel.first, duel.turns)
  claim reached.pool.pries_left(player) == 2 - pries_by(player, duel.turns[..count])
  claim reached.pool.supply.size == 24 - count and reached.tie_winner == duel.first
  claim every index in 20..count { not duel.turns[index].move.pries }

  if count > 0 { keeps_count(duel, player, count - 1) }
}

spec fn is_by_page(turn: Turn, rival: Opponent) -> Bool {
  turn.before.mover == :plum and rival != :friend
}

pub fn Duel.can_take_back(self) -> Bool {
  claim result == any turn in @turns { not is_by_page(turn, @opponent) }

  @turns.any(turn => @is_person(turn.before.mover))
}

// Goes back to just before the last push that a person made.
pub fn Duel.take_back(edit self) {
  claim @opponent == old @opponent and @first == old @first
  claim @turns.size <= old @turns.size and @turns == (old @turns)[..@turns.size]
  claim (@turns.size < old @turns.size) == old @can_take_back()

  // Of the turns that go, the first is a person's and any others are the page's.
  claim every index, turn in old @turns {
    if index >= @turns.size { is_by_page(turn, @opponent) == (index > @turns.size) }
  }

  // So the page doesn't get to move again in its place.
  claim if old @can_take_back() { @is_person(@position.mover) and not @position.is_over() }

  last = @turns.find_last_where(turn => @is_person(turn.before.mover)) else return
  @position = @turns[last].before
  @turns.truncate(last)
}

// The player's score at the start, and after each turn.
pub fn Duel.score_history(self, player: Player) -> List<Int> {
  claim result.size == @turns.size + 1
  claim every count, score in result {
    score == rulebook.score(position_after(count, @first, @turns).pool, player)
  }

  claim result[@turns.size] == rulebook.score(@position.pool, player)

  [0] + @turns.map(turn => turn.after.pool.score(player))
}

// The hand to push with when the mover hasn't picked one. That's their earliest free one. If all
// three are holding, it's the one that leaves the best lead once the escapes are over, and of those
// that tie, the one that has held on longest.
pub fn Duel.offered_hand(self, size: BallSize, column: Column, pries: Bool) -> Hand {
  spec pool = @position.pool
  spec mover = @position.mover
  spec offer = Move { size, hand: result, column, pries }

  // It may make the push, unless no hand may.
  claim if rulebook.allows_some_hand(pool, mover, offer) {
    rulebook.allows(pool, mover, offer)
  } else {
    result == @spare_hand(column)
  }

  // Nobody lets go of a stack by default while they have a hand free.
  claim is_earliest_free_if_any(@position, result)

  // If all three are holding, no hand leaves a better lead, and none that leaves the same has held
  // on longer.
  claim if every hand: Hand { pool.held_by(mover, hand) is not none } {
    every hand: Hand {
      if lead_after(@position, Move { ..offer, hand }) is some(other) {
        lead_after(@position, offer) is some(lead)
          and lead >= other
          and (lead > other or hand == result or has_held_longer(self, result, hand))
      }
    }
  }

  if @position.pool.holds_of(@position.mover).has(none) { return @spare_hand(column) }
  leads = all_hands.filter_map(hand => {
    turn = @position.play(Move { size, hand, column, pries }) catch _ { return none }
    (hand, turn.after.lead(@position.mover))
  })

  leads.min_by(((hand, lead)) => (-lead, @busy_since(hand)))?.0 else @spare_hand(column)
}

// The mover's lead once the push and all of its escapes are over, or none if it's refused.
spec fn lead_after(position: Game, move: Move) -> Int? {
  if position.play(move) returns turn {
    rulebook.lead(turn.after.pool, position.mover)
  } else {
    none
  }
}

spec fn is_earliest_free_if_any(position: Game, offered: Hand) -> Bool {
  every hand: Hand {
    if position.pool.held_by(position.mover, hand) is none {
      position.pool.held_by(position.mover, offered) is none and offered <= hand
    }
  }
}

// Whether the mover's `other` hand has pushed since `one` last did.
spec fn has_held_longer(duel: Duel, one: Hand, other: Hand) -> Bool {
  mover = duel.position.mover
  any index, turn in duel.turns {
    is_push_by(turn, mover, other)
      and every later in index..duel.turns.size { not is_push_by(duel.turns[later], mover, one) }
  }
}

spec fn is_push_by(turn: Turn, player: Player, hand: Hand) -> Bool {
  turn.before.mover == player and turn.move.hand == hand
}

// The hand to offer when leads don't decide. That's the earliest free one, or else the one that has
// held on longest, leaving out any that's holding the column itself.
pub fn Duel.spare_hand(self, column: Column?) -> Hand {
  // It's only on the column if all three are.
  claim if column is not none and @position.pool.held_by(@position.mover, result) == column {
    every hand in all_hands { @position.pool.held_by(@position.mover, hand) == column }
  }

  // Nobody lets go of a stack by default while they have a hand free.
  claim is_earliest_free_if_any(@position, result)

  holds = @position.pool.holds_of(@position.mover)
  able = all_hands.filter(hand => column is none or holds[hand] != column)
  able.min_by(hand => @busy_since(hand)) else 0
}

// The turn on which the mover's hand took hold, or -1 if it's free, which puts that first.
fn Duel.busy_since(self, hand: Hand) -> Int {
  claim if @position.pool.held_by(@position.mover, hand) is not none {
    0 <= result < @turns.size and every index in result..@turns.size {
      is_push_by(@turns[index], @position.mover, hand) == (index == result)
    }
  }

  if @position.pool.held_by(@position.mover, hand) is none { return -1 }
  @turns.find_last_where(turn => turn.before.mover == @position.mover and turn.move.hand == hand)
    else panic("a hand takes hold only by pushing")
}
