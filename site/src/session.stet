// The duel that's being played.
import ./duel { Duel }
import ./pool { Move }

pub var current = Duel(:coral)

pub live position = @current.position

pub fn play(move: Move) {
  _ = @current.play(move) catch _ { return }
}
