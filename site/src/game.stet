// Turns, rounds and who wins.
import ./pieces { BallSize, Player, column_count, hands_each, round_count }
import ./pool { Escape, Move, Pool, Refusal }
import ./rulebook

pub type Game { pub readonly pool: Pool, pub readonly mover: Player, turns_taken: Int }
  // There's no such thing as a game in the middle of an eruption.
  claim @pool.is_calm()
  // The twelfth round uses up the last two balls.
  claim @turns_taken >= 0 and @turns_taken + @pool.supply.size == 2 * round_count

// A move, and all that comes of it.
pub data Turn { before: Game, move: Move, escapes: List<Escape>, after: Game }

// The pool once the ball is in, and so many columns have escaped.
pub fn Turn.pool_after(self, escaped: Size) -> Pool {
  @escapes.get(escaped)?.before else @after.pool
}

pub fn Game.new(first: Player) -> Game { Game { pool: Pool(), mover: first, turns_taken: 0 } }

pub fn Game.is_over(self) -> Bool {
  claim result == (@turns_taken == 24) and result == @pool.supply.is_empty()

  @turns_taken == 2 * round_count
}

pub fn Game.round(self) -> Int { min(@turns_taken / 2 + 1, round_count) }

pub fn Game.refusal(self, move: Move) -> Refusal? { @pool.refusal(@mover, move) }

// This is the only way to make a move. The forecast and the opponent's search use it too, so what
// they foresee is what happens.
pub fn Game.play(self, move: Move) -> Turn {
  claim fails == (@refusal(move) is not none)
  claim if @is_over() { fails }
  claim if succeeds {
    result.after.mover != @mover and result.after.turns_taken == @turns_taken + 1
  }

  claim if succeeds {
    every escape in result.escapes { rulebook.is_overloaded(escape.before, escape.column) }
  }

  if @refusal(move) is some(reason) { fail reason }
  var next = @pool
  next.push(@mover, move)
  escapes = next.settle()
  after = Game { pool: next, mover: @mover.rival(), turns_taken: @turns_taken + 1 }
  Turn { before: self, move, escapes, after }
}

pub fn Game.legal_moves(self) -> List<Move> {
  var moves = List<Move>()
  for size in BallSize.all {
    for hand in 0..hands_each {
      for column in 0..column_count {
        move = Move { size, hand, column }
        if @refusal(move) is none { moves.push(move) }
      }
    }
  }

  moves
}

// How far ahead the player is, which is negative for one who's behind.
pub fn Game.lead(self, player: Player) -> Int {
  spec margin = rulebook.score(@pool, :coral) - rulebook.score(@pool, :plum)
  claim result == if player == :coral { margin } else { -margin }

  @pool.score(player) - @pool.score(player.rival())
}

// This is none for a draw, and while the game is going on.
pub fn Game.winner(self) -> Player? {
  spec margin = rulebook.score(@pool, :coral) - rulebook.score(@pool, :plum)
  claim (result == :coral) == (@is_over() and margin > 0)
  claim (result == :plum) == (@is_over() and margin < 0)

  if not @is_over() { return none }
  Player.all.first_where(player => @lead(player) > 0)
}
