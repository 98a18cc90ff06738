// The page's own player, which is a minimax search with alpha-beta pruning.
import random
import ./game { Game, Turn, widest_lead }
import ./pieces { Player }
import ./pool { Move }
import ./rulebook

// No lead comes anywhere near this.
const unbounded = 1000

// `foresight` is how many pushes it looks ahead, counting the one that it's choosing.
pub table Opponent | label: Str  | foresight: Int? | about: Str {
  paddler          | "Paddler"   | 1               | "Grabs what it can now."
  swimmer          | "Swimmer"   | 2               | "Expects your best reply."
  lifeguard        | "Lifeguard" | 4               | "Plans two rounds ahead."
  friend           | "Friend"    | none            | "Takes turns on this screen."
}

// A hint comes from the Lifeguard, so nobody may look further ahead.
claim every other: Opponent {
  (other.foresight else 0) <= (Opponent.lifeguard.foresight else 0)
}

// The seed decides between moves that are equally good. There's no move once the game is over.
pub fn choose(position: Game, foresight: Int, seed: Int = 0) -> Move? {
  // The page never gets stuck thinking, and never cheats.
  claim (result is none) == position.is_over()
  claim if result is some(move) { is_allowed(position, move) }

  var moves = distinct_moves(position), rng = random.new(seed)
  rng.shuffle(edit moves)

  var best: Move? = none
  var best_value = -unbounded
  for turn in greediest_first(position, moves) {
    value = -outlook(turn.after, foresight - 1, -unbounded, -best_value)
    if value > best_value {
      best = turn.move
      best_value = value
    }
  }

  best
}

spec fn is_allowed(position: Game, move: Move) -> Bool {
  rulebook.allows(position.pool, position.mover, move)
}

// Every judgment is made here, and never before the whole chain of escapes has run its course.
fn judge(position: Game, player: Player) -> Int {
  proved require position.pool.is_calm()

  position.lead(player)
}

// The lead that the mover can be sure of after so many pushes, kept within `floor` and `ceiling`.
fn outlook(position: Game, pushes: Int, floor: Int, ceiling: Int) -> Int {
  claim min(ceiling, -widest_lead) <= result <= max(floor, widest_lead)

  if pushes <= 0 or position.is_over() { return judge(position, position.mover) }
  if pushes == 1 { return best_last_push(position, ceiling) }

  var best = floor
  for turn in greediest_first(position, distinct_moves(position)) {
    best = max(best, -outlook(turn.after, pushes - 1, -ceiling, -best))
    if best >= ceiling { break }
  }

  best
}

// Most of the work is here, where putting the moves in order would cost more than it saves.
fn best_last_push(position: Game, ceiling: Int) -> Int {
  proved require not position.is_over()
  claim -widest_lead <= result <= widest_lead

  var best = -unbounded
  for move in distinct_moves(position) {
    best = max(best, judge(try_out(position, move).after, position.mover))
    if best >= ceiling { break }
  }

  best
}

// Trying the likely moves first lets the search rule out the others sooner.
fn greediest_first(position: Game, moves: [Move]) -> List<Turn> {
  claim result.size == moves.size
  claim every turn in result { moves.has(turn.move) }

  var ranked = moves.map(move => {
    turn = try_out(position, move)
    (-judge(turn.after, position.mover), turn)
  })

  ranked.sort_by(entry => entry.0)
  ranked.map(entry => entry.1)
}

// Two hands in the same place would make the same moves, so only the first of them is tried.
fn distinct_moves(position: Game) -> List<Move> {
  claim result.is_empty() == position.is_over()
  claim every move in result { is_allowed(position, move) }

  if not position.is_over() {
    proof game.there_is_a_move(position)
  }

  holds = position.pool.holds_of(position.mover)
  position.legal_moves().filter(move => holds.find(holds[move.hand]) == move.hand)
}

fn try_out(position: Game, move: Move) -> Turn {
  position.play(move) catch _ { panic("the search only tries legal moves") }
}
