// Turns, rounds and who wins.
import ./pieces { BallSize, Column, Hand, Player, column_count, hands_each, round_count }
import ./pool { Escape, Move, Pool, Refusal }
import ./rulebook

pub type Game {
  pub readonly pool: Pool,
  pub readonly mover: Player,
  // This is whoever pushed first, since the other has the last push.
  pub readonly tie_winner: Player,
  turns_taken: Int,
}
  claim (@mover == @tie_winner) == (@turns_taken % 2 == 0)
  // There's no such thing as a game in the middle of an eruption.
  claim @pool.is_calm()
  claim rulebook.are_hands_on_balls(@pool)
  // The twelfth round uses up the last two balls.
  claim @turns_taken >= 0 and @turns_taken + @pool.supply.size == 2 * round_count
  // The mover is never the one who has run out of balls first.
  claim 0 <= rulebook.balls_left(@pool, @mover) - rulebook.balls_left(@pool, @mover.rival()) <= 1

// A move, and all that comes of it. No other file can make one.
pub type Turn {
  pub readonly before: Game,
  pub readonly move: Move,
  pub readonly escapes: List<Escape>,
  pub readonly after: Game,
}
  claim @after.tie_winner == @before.tie_winner
  claim @after.pool.supply.size == @before.pool.supply.size - 1
  claim every player: Player {
    @after.pool.pries_left(player)
      == @before.pool.pries_left(player) - Int(@move.pries and player == @before.mover)
  }
  // The last four balls are those of rounds 11 and 12.
  claim if @move.pries { @before.pool.supply.size > 4 }

// The pool once the push is made, with any pry and squeeze, and so many columns have escaped.
pub fn Turn.pool_after(self, escaped: Size) -> Pool {
  claim identical(result, rulebook.pool_after(escaped, @escapes, @after.pool))

  @escapes.get(escaped)?.before else @after.pool
}

// The rival's hand that this turn pries off, if any.
pub fn Turn.pried_hand(self) -> Hand? {
  claim every hand: Hand {
    (result == hand)
      == (@move.pries
        and rulebook.is_earliest_on(@before.pool, @before.mover.rival(), hand, @move.column))
  }

  if not @move.pries { return none }
  @before.pool.first_hand_on(@before.mover.rival(), @move.column)
}

pub fn Game.new(first: Player) -> Game {
  claim rulebook.is_start(result.pool) and result.mover == first and result.tie_winner == first

  start = Pool()
  prove every player: Player { rulebook.balls_left(start, player) == 12 } by {
    rulebook.sizes_add_up(start.supply.filter(ball => ball.owner == player))
  }

  Game { pool: start, mover: first, tie_winner: first, turns_taken: 0 }
}

pub fn Game.is_over(self) -> Bool {
  claim result == (@turns_taken == 24) and result == @pool.supply.is_empty()

  @turns_taken == 2 * round_count
}

pub fn Game.round(self) -> Int {
  claim result == if @is_over() { 12 } else { 13 - rulebook.balls_left(@pool, @mover) }

  prove rulebook.balls_left(@pool, :coral) + rulebook.balls_left(@pool, :plum) == @pool.supply.size
  min(@turns_taken / 2 + 1, round_count)
}

pub fn Game.refusal(self, move: Move) -> Refusal? {
  // This is the reason that the page shows.
  claim if result is some(reason) { rulebook.forbids(reason, @pool, @mover, move) }
  claim if result == :hand_is_there { rulebook.allows_some_hand(@pool, @mover, move) }

  @pool.refusal(@mover, move)
}

// This is the only way to make a move. The forecast and the opponent's search use it too, so what
// they foresee is what happens.
pub fn Game.play(self, move: Move) -> Turn {
  claim fails == (@refusal(move) is not none)
  claim succeeds == rulebook.allows(@pool, @mover, move)
  claim if @is_over() { fails }
  claim if succeeds {
    result.after.mover != @mover and result.after.turns_taken == @turns_taken + 1
  }

  // The pool afterward comes of this move's push and then the listed escapes, and nothing else.
  claim if succeeds { identical(result.before, self) and result.move == move }
  claim if succeeds { rulebook.is_push(@pool, @mover, move, result.pool_after(0)) }
  claim if succeeds {
    rulebook.is_chain(result.pool_after(0), result.escapes, result.after.pool)
  }

  if @refusal(move) is some(reason) { fail reason }
  proof late_pry_is_refused(self, move)
  var next = @pool
  next.push(@mover, move)
  escapes = next.settle()
  after = Game {
    pool: next,
    mover: @mover.rival(),
    tie_winner: @tie_winner,
    turns_taken: @turns_taken + 1,
  }

  Turn { before: self, move, escapes, after }
}

proof fn late_pry_is_refused(game: Game, move: Move) {
  claim if move.pries and game.pool.supply.size <= 4 {
    not rulebook.allows(game.pool, game.mover, move)
  }

  // The players share what's left almost evenly, so the mover has two balls at most.
  prove rulebook.balls_left(game.pool, :coral) + rulebook.balls_left(game.pool, :plum)
    == game.pool.supply.size
}

pub fn Game.legal_moves(self) -> List<Move> {
  claim every move: Move { result.has(move) == rulebook.allows(@pool, @mover, move) }

  // Nobody is ever left without a move.
  claim result.is_empty() == @is_over()

  if not @is_over() {
    proof there_is_a_move(self)
  }

  var moves = List<Move>()
  for index, size in BallSize.all {
    for hand in 0..hands_each {
      for column in 0..column_count {
        invariant lists_moves_before(self, moves, index, hand, column)

        move = Move { size, hand, column }
        if @refusal(move) is none { moves.push(move) }
        pry = Move { ..move, pries: true }
        if @refusal(pry) is none { moves.push(pry) }
      }
    }
  }

  moves
}

spec fn lists_moves_before(game: Game, moves: [Move], size: Int, hand: Int, column: Int) -> Bool {
  every move: Move {
    is_done = Int(move.size) < size
      or (Int(move.size) == size
        and (move.hand < hand or (move.hand == hand and move.column < column)))
    moves.has(move) == (is_done and rulebook.allows(game.pool, game.mover, move))
  }
}

// The mover has a ball, and hand A can be holding only one of the first two columns.
pub proof fn there_is_a_move(game: Game) {
  require not game.is_over()
  claim any move: Move {
    move.hand == 0 and not move.pries and rulebook.allows(game.pool, game.mover, move)
  }

  if game.pool.supply.first_where(ball => ball.owner == game.mover) is some(ball) {
    column: Column = if game.pool.held_by(game.mover, 0) == 0 { 1 } else { 0 }
    prove rulebook.allows(game.pool, game.mover, Move { size: ball.size, hand: 0, column })
  }
}

// This is what a full pool would score.
pub const widest_lead = 15 * column_count

// How far ahead the player is, which is negative for one who's behind.
pub fn Game.lead(self, player: Player) -> Int {
  claim result == rulebook.lead(@pool, player)
  claim -widest_lead <= result <= widest_lead

  @pool.score(player) - @pool.score(player.rival())
}

// This is none while the game is going on.
pub fn Game.winner(self) -> Player? {
  claim (result is none) == not @is_over()
  claim if result is some(player) {
    margin = rulebook.lead(@pool, player)
    margin > 0 or (margin == 0 and player == @tie_winner)
  }

  if not @is_over() { return none }
  if @lead(@tie_winner) >= 0 { @tie_winner } else { @tie_winner.rival() }
}
