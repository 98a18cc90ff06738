// A duel is saved as its moves, and restored by playing them again. So whatever the browser's
// storage holds, it can't lead to a pool that the rules don't allow.
import json { Json }
import storage
import ./duel { Duel }
import ./opponent { Opponent }
import ./pieces { Player }
import ./pool { Move }

data SavedDuel { opponent: Opponent = :paddler, first: Player = :coral, moves: List<Move> = [] }
SavedDuel is Json

live saved = storage.slot("duel", SavedDuel {})

pub fn save(current: Duel) {
  moves = current.turns.map(turn => turn.move)
  @saved.set(SavedDuel { opponent: current.opponent, first: current.first, moves })
}

pub fn restore() -> Duel {
  var restored = Duel(@saved.value.opponent, @saved.value.first)
  for move in @saved.value.moves {
    _ = restored.play(move) catch _ { break }
  }

  restored
}
