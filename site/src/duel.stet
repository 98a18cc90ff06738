// A game together with the turns that led to it.
import ./game { Game, Turn }
import ./opponent { Opponent }
import ./pieces { Column, Hand, Player, all_hands }
import ./pool { Move }

pub type Duel {
  // Who plays Plum.
  pub readonly opponent: Opponent,
  pub readonly first: Player,
  pub readonly position: Game,
  pub readonly turns: List<Turn>,
}

pub fn Duel.new(rival: Opponent, first: Player) -> Duel {
  Duel { opponent: rival, first, position: Game(first), turns: [] }
}

pub fn Duel.is_person(self, player: Player) -> Bool { player == :coral or @opponent == :friend }

pub fn Duel.play(edit self, move: Move) -> Turn {
  turn = @position.play(move)
  @position = turn.after
  @turns.push(turn)
  turn
}

pub fn Duel.can_take_back(self) -> Bool { @turns.any(turn => @is_person(turn.before.mover)) }

// Goes back to just before the last push that a person made.
pub fn Duel.take_back(edit self) {
  last = @turns.find_last_where(turn => @is_person(turn.before.mover)) else return
  @position = @turns[last].before
  @turns.truncate(last)
}

// The player's score at the start, and after each turn.
pub fn Duel.score_history(self, player: Player) -> List<Int> {
  [0] + @turns.map(turn => turn.after.pool.score(player))
}

// The hand to push with when the mover hasn't picked one. That's a free hand, or else the one that
// has held on longest, leaving out any that's holding the column itself.
pub fn Duel.spare_hand(self, column: Column?) -> Hand {
  holds = @position.pool.holds_of(@position.mover)
  able = all_hands.filter(hand => column is none or holds[hand] != column)
  able.min_by(hand => if holds[hand] is none { -1 } else { @last_use(hand) }) else 0
}

fn Duel.last_use(self, hand: Hand) -> Int {
  @turns.find_last_where(turn => turn.before.mover == @position.mover and turn.move.hand == hand)
    else -1
}
