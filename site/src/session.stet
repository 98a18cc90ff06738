// The duel that's being played, and how far the page has got in showing it.
import worker
import ./aim
import ./beats { Beat, beats_of, reach_for }
import ./duel { Duel }
import ./game { Turn }
import ./opponent { Opponent }
import ./pieces { Player }
import ./pool { Move }
import ./saving
import ./sounds

pub data Playback { turn: Turn, beat: Beat, started: MonotonicTime }

// A move counts as soon as it's made. Only the showing of it takes time.
pub var current = saving.restore()
pub var playback: Playback? = none

pub live position = @playback?.turn.before else @current.position
pub live shown_pool = @playback?.beat.to else @position.pool
live awaits_move = @playback is none and not @position.is_over()
pub live can_move = @awaits_move and @current.is_person(@position.mover)
pub live is_thinking = @awaits_move and not @can_move

// What's being shown is always the duel's latest turn, and what's foretold could be its next.
tested claim if @playback is some(playback) { @current.turns.last() == playback.turn }
tested claim if aim.forecast is some(turn) { turn.before == @current.position }

pub fn start(rival: Opponent, first: Player) {
  @current = Duel(rival, first)
  cut_to_current()
  aim.pick_size(:small)
}

pub fn undo() {
  if not @current.can_take_back() { return }
  @current.take_back()
  cut_to_current()
}

// Drops whatever was under way, after the duel has jumped to another position.
fn cut_to_current() {
  show.stop()
  @playback = none
  aim.reset()
  saving.save(@current)
}

pub fn play(move: Move) {
  turn = @current.play(move) catch _ { panic("only legal moves are offered") }
  saving.save(@current)
  show(turn)
}

action show(turn: Turn) {
  restart if running

  var sequence = beats_of(turn)
  if not @current.is_person(turn.before.mover) { sequence.insert(0, reach_for(turn)) }
  for beat in sequence {
    @playback = Playback { turn, beat, started: Clock.monotonic() }
    sounds.play(beat)
    await sleep(beat.kind.length)
  }

  @playback = none
  if turn.after.is_over() { sounds.fanfare() }
}

task answer {
  run while @is_thinking
  restart on @current

  await sleep(400ms)
  if await move_of(@current.opponent) is some(move) { play(move) }
}

// The search runs in a worker, so that the picture keeps moving.
pub fn move_of(thinker: Opponent) -> Move? {
  foresight = try thinker.foresight
  (searched, seed) = (@position, Random.below(1_000_000))
  await worker.run(() => opponent.choose(searched, foresight, seed: seed))
    else opponent.choose(searched, foresight, seed: seed)
}

pub fn Playback.progress(self) -> F64 {
  min(F64((Clock.monotonic() - @started).ms()) / F64(@beat.kind.length.ms()), 1.0)
}
