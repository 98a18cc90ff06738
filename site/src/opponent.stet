// The page's own player, which is a minimax search with alpha-beta pruning.
import random
import ./game { Game, Turn, widest_lead }
import ./pieces { Hand, Player }
import ./pool { Move }
import ./rulebook

// No lead comes anywhere near this.
const unbounded = 1000

// `foresight` is how many pushes it looks ahead, counting the one that it's choosing.
pub table Opponent | label: Str  | foresight: Int? | about: Str {
  paddler          | "Paddler"   | 1               | "Grabs what it can now."
  swimmer          | "Swimmer"   | 2               | "Expects your best reply."
  lifeguard        | "Lifeguard" | 4               | "Plans two rounds ahead."
  friend           | "Friend"    | none            | "Takes turns on this screen."
}

// A hint comes from the Lifeguard, so nobody may look further ahead.
claim every other: Opponent {
  (other.foresight else 0) <= (Opponent.lifeguard.foresight else 0)
}

// The seed decides between moves that are equally good. There's no move once the game is over.
pub fn choose(position: Game, foresight: Int, seed: Int = 0) -> Move? {
  // The page never gets stuck thinking, and never cheats.
  claim (result is none) == position.is_over()
  claim if result is some(move) { is_allowed(position, move) }

  // Its move makes sure of some lead, and no other that it considers could make sure of more.
  claim if foresight >= 1 and result is some(move) and position.play(move) returns turn {
    any lead: Int {
      secures(turn, foresight, lead) and not can_force(position, foresight, lead + 1)
    }
  }

  // It spends a pry only for a lead that no move without one makes sure of.
  claim if result is some(move) and move.pries and position.play(move) returns turn {
    any lead: Int {
      secures(turn, foresight, lead) and takes_a_pry(position, foresight, lead)
    }
  }

  var moves = distinct_moves(position), rng = random.new(seed)
  rng.shuffle(edit moves)

  var best: Move? = none
  var best_value = -unbounded

  // A move has to beat all those before it, so a pry that only ties is passed over.
  turns = pries_last(position, moves)
  for index, turn in turns {
    invariant -unbounded <= best_value <= widest_lead
    invariant (best is none) == (index == 0)
    invariant if best is none { best_value == -unbounded }
    invariant every tried in turns[..index] {
      every goal in best_value + 1..=unbounded { not secures(tried, foresight, goal) }
    }

    invariant if best is some(move) and position.play(move) returns chosen {
      secures(chosen, foresight, best_value)
    }

    invariant if best is some(move) and move.pries {
      every at, other in turns {
        other.move.pries or (at < index and not secures(other, foresight, best_value))
      }
    }

    value = -outlook(turn.after, foresight - 1, -unbounded, -best_value)
    if value > best_value {
      best = turn.move
      best_value = value
    }
  }

  prove every move: Move {
    if is_considered(position, move) {
      any tried in turns { tried.move == move }
    }
  }

  prove if foresight >= 1 and not position.is_over() {
    not can_force(position, foresight, best_value + 1)
  }

  prove if best is some(move) and move.pries { takes_a_pry(position, foresight, best_value) }

  best
}

spec fn is_allowed(position: Game, move: Move) -> Bool {
  rulebook.allows(position.pool, position.mover, move)
}

// Of the mover's hands that are in the same place, only the first is considered.
spec fn is_considered(position: Game, move: Move) -> Bool {
  (pool, mover) = (position.pool, position.mover)
  is_first = every hand: Hand {
    hand >= move.hand or pool.held_by(mover, hand) != pool.held_by(mover, move.hand)
  }

  is_allowed(position, move) and is_first
}

// Whether the mover can be sure to lead by `goal` or more, once so many pushes and all of their
// escapes are over.
spec fn can_force(position: Game, pushes: Int, goal: Int) -> Bool {
  decreases max(pushes, 0)

  if pushes <= 0 or position.is_over() {
    return rulebook.lead(position.pool, position.mover) >= goal
  }

  any move: Move {
    is_considered(position, move)
      and position.play(move) returns turn
      and not can_force(turn.after, pushes - 1, 1 - goal)
  }
}

// Whether the turn, as the first of so many pushes, makes sure of that lead for its mover.
spec fn secures(turn: Turn, pushes: Int, goal: Int) -> Bool {
  not can_force(turn.after, pushes - 1, 1 - goal)
}

spec fn takes_a_pry(position: Game, pushes: Int, goal: Int) -> Bool {
  every move: Move {
    if not move.pries and is_considered(position, move) and position.play(move) returns turn {
      not secures(turn, pushes, goal)
    }
  }
}

// Every judgment is made here, and never before the whole chain of escapes has run its course.
fn judge(position: Game, player: Player) -> Int {
  proved require position.pool.is_calm()

  position.lead(player)
}

// The lead that the mover can be sure of after so many pushes, kept within `floor` and `ceiling`.
fn outlook(position: Game, pushes: Int, floor: Int, ceiling: Int) -> Int {
  claim min(ceiling, -widest_lead) <= result <= max(floor, widest_lead)
  claim every goal in floor + 1..=ceiling { (result >= goal) == can_force(position, pushes, goal) }

  if pushes <= 0 or position.is_over() { return judge(position, position.mover) }
  if pushes == 1 { return best_last_push(position, ceiling) }

  var best = floor
  turns = greediest_first(position, distinct_moves(position))
  for index, turn in turns {
    invariant every goal in floor + 1..=ceiling {
      (best >= goal) == any tried in turns[..index] { secures(tried, pushes, goal) }
    }

    best = max(best, -outlook(turn.after, pushes - 1, -ceiling, -best))
    if best >= ceiling { break }
  }

  best
}

// Most of the work is here, where putting the moves in order would cost more than it saves.
fn best_last_push(position: Game, ceiling: Int) -> Int {
  proved require not position.is_over()
  claim -widest_lead <= result <= widest_lead
  claim every goal: Int {
    goal > ceiling or (result >= goal) == can_force(position, 1, goal)
  }

  var best = -unbounded
  moves = distinct_moves(position)
  for index, move in moves {
    invariant if index == 0 {
      best == -unbounded
    } else {
      every goal: Int { goal > best or can_force(position, 1, goal) }
    }

    invariant every tried in moves[..index] {
      position.play(tried) returns turn
        and rulebook.lead(turn.after.pool, turn.after.mover) >= -best
    }

    best = max(best, judge(try_out(position, move).after, position.mover))
    if best >= ceiling { break }
  }

  best
}

// Whether these are the turns that the moves make from the position, in any order.
spec fn are_turns_of(turns: [Turn], position: Game, moves: [Move]) -> Bool {
  are_genuine = every turn in turns {
    moves.has(turn.move) and position.play(turn.move) returns again and identical(again, turn)
  }

  is_complete = every move in moves {
    any turn in turns { turn.move == move }
  }

  turns.size == moves.size and are_genuine and is_complete
}

// Trying the likely moves first lets the search rule out the others sooner.
fn greediest_first(position: Game, moves: [Move]) -> List<Turn> {
  claim are_turns_of(result, position, moves)

  var ranked = moves.map(move => {
    turn = try_out(position, move)
    (-judge(turn.after, position.mover), turn)
  })

  ranked.sort_by(entry => entry.0)
  ranked.map(entry => entry.1)
}

fn pries_last(position: Game, moves: [Move]) -> List<Turn> {
  claim are_turns_of(result, position, moves)
  claim every later in 0..result.size {
    every earlier in 0..later { result[later].move.pries or not result[earlier].move.pries }
  }

  var turns = greediest_first(position, moves)
  turns.sort_by(turn => Int(turn.move.pries))
  turns
}

// Two hands in the same place would make the same moves, so only the first of them is tried.
fn distinct_moves(position: Game) -> List<Move> {
  claim result.is_empty() == position.is_over()
  claim every move: Move { result.has(move) == is_considered(position, move) }

  if not position.is_over() {
    proof game.there_is_a_move(position)
  }

  holds = position.pool.holds_of(position.mover)
  position.legal_moves().filter(move => holds.find(holds[move.hand]) == move.hand)
}

fn try_out(position: Game, move: Move) -> Turn {
  position.play(move) catch _ { panic("the search only tries legal moves") }
}
