// Plays a turn out, one beat at a time. The move has already counted, and only this takes time.
import ./beats { Beat, beats_of, reach_for }
import ./game { Turn }
import ./sounds

pub data Playback { turn: Turn, beat: Beat, started: MonotonicTime }

pub var playback: Playback? = none

pub action play_out(turn: Turn, is_by_page: Bool) {
  restart if running

  var sequence = beats_of(turn)
  if is_by_page { sequence.insert(0, reach_for(turn)) }
  for beat in sequence {
    @playback = Playback { turn, beat, started: Clock.monotonic() }
    sounds.play(beat)
    await sleep(beat.kind.length)
  }

  @playback = none
  if turn.after.is_over() { sounds.fanfare() }
}

pub fn cut_short() {
  play_out.stop()
  @playback = none
}

pub fn Playback.progress(self) -> F64 {
  min(F64((Clock.monotonic() - @started).ms()) / F64(@beat.kind.length.ms()), 1.0)
}
