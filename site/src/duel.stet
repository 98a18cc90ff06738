// A game together with the turns that led to it.
import ./game { Game, Turn }
import ./opponent { Opponent }
import ./pieces { Player }
import ./pool { Move }
import ./rulebook

pub type Duel {
  // Who plays Plum.
  pub readonly opponent: Opponent,
  pub readonly first: Player,
  pub readonly position: Game,
  pub readonly turns: List<Turn>,
}
  // Each turn is what its move does to the position that the one before left, and the last one
  // leaves the duel's position.
  claim every index, turn in @turns {
    identical(turn.before, position_after(index, @first, @turns))
  }
  claim every turn in @turns { is_genuine(turn) }
  claim identical(@position, position_after(@turns.size, @first, @turns))

spec fn position_after(count: Int, first: Player, turns: [Turn]) -> Game {
  if 1 <= count <= turns.size { turns[count - 1].after } else { Game(first) }
}

spec fn is_genuine(turn: Turn) -> Bool {
  turn.before.play(turn.move) returns again and identical(again, turn)
}

pub fn Duel.new(rival: Opponent, first: Player) -> Duel {
  claim result.opponent == rival and result.first == first and result.turns.is_empty()

  Duel { opponent: rival, first, position: Game(first), turns: [] }
}

pub fn Duel.is_person(self, player: Player) -> Bool {
  // The page moves for Plum whenever it has a foresight to search with, and for nobody else.
  claim result != (player == :plum and @opponent.foresight is not none)

  player == :coral or @opponent == :friend
}

pub fn Duel.play(edit self, move: Move) -> Turn {
  claim succeeds == old rulebook.allows(@position.pool, @position.mover, move)
  claim if fails { identical(self, old self) }
  claim if succeeds { result.move == move and @turns == old @turns + [result] }
  claim @opponent == old @opponent and @first == old @first

  turn = @position.play(move)
  @position = turn.after
  @turns.push(turn)
  turn
}

pub fn Duel.moves(self) -> List<Move> { @turns.map(turn => turn.move) }

// Plays the moves from the start, up to the first that isn't allowed.
pub fn replay(rival: Opponent, first: Player, moves: [Move]) -> Duel {
  claim result.opponent == rival and result.first == first
  claim result.turns.size <= moves.size
  claim every index, turn in result.turns { turn.move == moves[index] }
  claim if moves.get(result.turns.size) is some(next) {
    not rulebook.allows(result.position.pool, result.position.mover, next)
  }

  var duel = Duel(rival, first)
  for move in moves {
    _ = duel.play(move) catch _ { break }
  }

  duel
}

// So a save needs only the moves.
pub proof fn replay_restores(duel: Duel) {
  claim replay(duel.opponent, duel.first, duel.moves()) == duel

  again = replay(duel.opponent, duel.first, duel.moves())
  same_moves_give_same_turns(again, duel, again.turns.size)
}

proof fn same_moves_give_same_turns(one: Duel, other: Duel, count: Int) {
  require one.first == other.first and 0 <= count <= min(one.turns.size, other.turns.size)
  require every index in 0..count { one.turns[index].move == other.turns[index].move }
  claim every index in 0..count { identical(one.turns[index], other.turns[index]) }
  claim identical(
    position_after(count, one.first, one.turns),
    position_after(count, other.first, other.turns),
  )

  if count > 0 { same_moves_give_same_turns(one, other, count - 1) }
}

spec fn pries_by(player: Player, turns: [Turn]) -> Int {
  turns.count(turn => turn.before.mover == player and turn.move.pries)
}

// These go by the turns that were really made, so they hold after any Undo or reload.
pub proof fn prying_is_limited(duel: Duel, player: Player) {
  claim pries_by(player, duel.turns) <= 2
  claim duel.position.pool.pries_left(player) == 2 - pries_by(player, duel.turns)
  claim every index, turn in duel.turns { index < 20 or not turn.move.pries }

  keeps_count(duel, player, duel.turns.size)
}

pub proof fn first_pusher_wins_a_tie(duel: Duel) {
  claim duel.position.tie_winner == duel.first
  claim if duel.turns.first() is some(opening) { opening.before.mover == duel.first }

  keeps_count(duel, duel.first, duel.turns.size)
}

proof fn keeps_count(duel: Duel, player: Player, count: Int) {
  require 0 <= count <= duel.turns.size

  spec reached = position_after(count, duel.first, duel.turns)
  claim reached.pool.pries_left(player) == 2 - pries_by(player, duel.turns[..count])
  claim reached.pool.supply.size == 24 - count and reached.tie_winner == duel.first
  claim every index in 20..count { not duel.turns[index].move.pries }

  if count > 0 { keeps_count(duel, player, count - 1) }
}

spec fn is_by_page(turn: Turn, rival: Opponent) -> Bool {
  turn.before.mover == :plum and rival != :friend
}

pub fn Duel.can_take_back(self) -> Bool {
  claim result == any turn in @turns { not is_by_page(turn, @opponent) }

  @turns.any(turn => @is_person(turn.before.mover))
}

// Goes back to just before the last push that a person made.
pub fn Duel.take_back(edit self) {
  claim @opponent == old @opponent and @first == old @first
  claim @turns.size <= old @turns.size and @turns == (old @turns)[..@turns.size]
  claim (@turns.size < old @turns.size) == old @can_take_back()

  // Of the turns that go, the first is a person's and any others are the page's.
  claim every index, turn in old @turns {
    if index >= @turns.size { is_by_page(turn, @opponent) == (index > @turns.size) }
  }

  // So the page doesn't get to move again in its place.
  claim if old @can_take_back() { @is_person(@position.mover) and not @position.is_over() }

  last = @turns.find_last_where(turn => @is_person(turn.before.mover)) else return
  @position = @turns[last].before
  @turns.truncate(last)
}

// The player's score at the start, and after each turn.
pub fn Duel.score_history(self, player: Player) -> List<Int> {
  claim result.size == @turns.size + 1
  claim every count, score in result {
    score == rulebook.score(position_after(count, @first, @turns).pool, player)
  }

  claim result[@turns.size] == rulebook.score(@position.pool, player)

  [0] + @turns.map(turn => turn.after.pool.score(player))
}
