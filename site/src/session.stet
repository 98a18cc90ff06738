// The duel that's being played, and how far the page has got in showing it.
import worker
import ./aim
import ./beats { Beat, beats_of, reach_for }
import ./duel { Duel }
import ./game { Turn }
import ./opponent { Opponent }
import ./picks
import ./pieces { Player }
import ./pool { Move }
import ./saving
import ./sounds

pub data Playback { turn: Turn, beat: Beat, started: MonotonicTime }

// A move counts as soon as it's made. Only the showing of it takes time.
pub live current = saving.latest
pub var playback: Playback? = none

// Whether the duel's last change was made in another tab.
var is_following = false

// The duel as it was before any change that this tab has yet to follow.
var last_seen = copy @current

pub live position = @playback?.turn.before else @current.position
pub live shown_pool = @playback?.beat.to else @position.pool
live awaits_move = @playback is none and not @position.is_over()
pub live can_move = @awaits_move and @current.is_person(@position.mover)
pub live is_thinking = @awaits_move and not @can_move

// What's being shown is always the duel's latest turn, and what's foretold could be its next.
tested claim if @playback is some(playback) { @current.turns.last() == playback.turn }
tested claim if aim.forecast is some(turn) { turn.before == @current.position }

pub fn start(rival: Opponent, first: Player) {
  if not change_to(Duel(rival, first)) { return }
  cut_to_current()
  picks.after_new_game()
}

pub fn undo() {
  if not @current.can_take_back() { return }
  var earlier = copy @current
  earlier.take_back()
  if not change_to(earlier) { return }
  cut_to_current()
  picks.after_undo()
}

pub fn play(move: Move) {
  var next = copy @current
  turn = next.play(move) catch _ { panic("only legal moves are offered") }
  if change_to(next) { show(turn) }
}

// If another tab got in first, this returns false, and shows that tab's duel instead.
fn change_to(next: Duel) -> Bool {
  is_saved = saving.save(next)
  if is_saved { (@is_following, @last_seen) = (false, next) } else { follow_other_tab() }
  is_saved
}

pub fn follow_other_tab() {
  picks.after_change_in_other_tab(@last_seen, @current)
  (@is_following, @last_seen) = (true, @current)
  cut_to_current()
}

// Drops whatever was under way, after the duel has jumped to another position.
fn cut_to_current() {
  show.stop()
  @playback = none
  aim.stop_aiming()
}

action show(turn: Turn) {
  restart if running

  var sequence = beats_of(turn)
  if not @current.is_person(turn.before.mover) { sequence.insert(0, reach_for(turn)) }
  for beat in sequence {
    @playback = Playback { turn, beat, started: Clock.monotonic() }
    sounds.play(beat)
    await sleep(beat.kind.length)
  }

  @playback = none
  if turn.after.is_over() { sounds.fanfare() }
}

task answer {
  run while @is_thinking
  restart on @current, @is_following

  // The answer is left to the tab that the push was made in, unless that seems to have been closed.
  // The longest chain takes it 14 seconds to show.
  await sleep(if @is_following { 20s } else { 400ms })
  if await move_of(@current.opponent) is some(move) { play(move) }
}

// The search runs in a worker, so that the picture keeps moving. Without one, it runs here.
pub fn move_of(thinker: Opponent) -> Move? {
  foresight = try thinker.foresight
  (searched, seed) = (@position, Random.below(1_000_000))
  if await is_worker_ready()
      and await worker.run(() => opponent.choose(searched, foresight, seed: seed)) is some(best) {
    return best
  }

  found = opponent.choose(searched, foresight, seed: seed)

  // Any key or tap that came during the search is heard first, since it may cancel it.
  await sleep(50ms)
  found
}

// A new worker has to fetch its script, which may never come. Only that wait is limited, so that a
// slow device doesn't throw away a search that's under way.
fn is_worker_ready() -> Bool {
  await race(
    () => await worker.run(() => true) else false,
    () => {
      await sleep(1s)
      false
    },
  )
}

pub fn Playback.progress(self) -> F64 {
  min(F64((Clock.monotonic() - @started).ms()) / F64(@beat.kind.length.ms()), 1.0)
}
