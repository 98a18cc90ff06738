// A duel is saved as its moves, and restored by playing them again. So whatever the browser's
// storage holds, it can't lead to a pool that the rules don't allow.
import json { Json }
import storage
import ./duel { Duel }
import ./opponent { Opponent }
import ./pieces { Player }
import ./pool { Move }

data SavedDuel { opponent: Opponent = :paddler, first: Player = :coral, moves: List<Move> = [] }
SavedDuel is Json

live saved = storage.slot("duel", SavedDuel {})

pub fn save(current: Duel) { @saved.set(record_of(current)) }

pub fn restore() -> Duel { @saved.value.replayed() }

fn record_of(current: Duel) -> SavedDuel {
  claim result.replayed() == current by { duel.replay_restores(current) }

  SavedDuel { opponent: current.opponent, first: current.first, moves: current.moves() }
}

fn SavedDuel.replayed(self) -> Duel { duel.replay(@opponent, @first, @moves) }

// The slot keeps its value as JSON.
pub proof fn reads_back(record: SavedDuel) {
  claim json.try_decode<SavedDuel>(json.encode(record)) == record
}
