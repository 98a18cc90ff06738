// The duel that's being played, and how far the page has got in showing it.
import ./beats { Beat, beats_of }
import ./duel { Duel }
import ./game { Turn }
import ./pool { Move }

pub data Playback { turn: Turn, beat: Beat, started: MonotonicTime }

// A move counts as soon as it's made. Only the showing of it takes time.
pub var current = Duel(:coral)
pub var playback: Playback? = none

pub live position = @playback?.turn.before else @current.position
pub live shown_pool = @playback?.beat.to else @position.pool
pub live can_move = @playback is none and not @position.is_over()

pub fn play(move: Move) {
  turn = @current.play(move) catch _ { panic("only legal moves are offered") }
  show(turn)
}

action show(turn: Turn) {
  restart if running

  for beat in beats_of(turn) {
    @playback = Playback { turn, beat, started: Clock.monotonic() }
    await sleep(beat.kind.length)
  }

  @playback = none
}

pub fn Playback.progress(self) -> F64 {
  min(F64((Clock.monotonic() - @started).ms()) / F64(@beat.kind.length.ms()), 1.0)
}
