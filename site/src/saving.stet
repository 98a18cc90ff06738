// A duel is saved as its moves, and restored by playing them again. So whatever the browser's
// storage holds, it can't lead to a pool that the rules don't allow.
import json { Json }
import storage
import ./duel { Duel }
import ./opponent { Opponent }
import ./other_tabs
import ./pieces { Player }
import ./pool { Move }

data SavedDuel { opponent: Opponent = :paddler, first: Player = :coral, moves: List<Move> = [] }
SavedDuel is Json

live saved = storage.slot("duel", SavedDuel {}, on.outside_change: other_tabs.follow())

// The save is the only copy of the duel, so every tab has the same one.
pub live latest = @saved.value.replayed()

// Returns false if another tab has changed the duel, and this one had yet to hear of it.
pub fn save(next: Duel) -> Bool {
  seen = copy @saved.value
  @saved.change(it => it.advance(seen, next))
}

fn SavedDuel.advance(edit self, seen: SavedDuel, next: Duel) -> Bool {
  // Nobody saves over a game that they haven't seen.
  claim result == (old self == seen)
  claim if result { @replayed() == next } else { identical(self, old self) }

  if self != seen { return false }
  self = record_of(next)
  true
}

fn record_of(current: Duel) -> SavedDuel {
  claim result.replayed() == current by { duel.replay_restores(current) }

  SavedDuel { opponent: current.opponent, first: current.first, moves: current.moves() }
}

fn SavedDuel.replayed(self) -> Duel { duel.replay(@opponent, @first, @moves) }

// The slot keeps its value as JSON.
pub proof fn reads_back(record: SavedDuel) {
  claim json.try_decode<SavedDuel>(json.encode(record)) == record
}
