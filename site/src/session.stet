// The duel that's being played, the position that's showing, and the three ways to change them.
import ./aim
import ./duel { Duel }
import ./opponent { Opponent }
import ./other_tabs
import ./picks
import ./pieces { Player }
import ./pool { Move }
import ./saving
import ./showing

pub live current = saving.latest

// A move counts as soon as it's made, so these lag behind the duel while its turn plays out.
pub live position = showing.playback?.turn.before else @current.position
pub live shown_pool = showing.playback?.beat.to else @position.pool

live awaits_move = showing.playback is none and not @position.is_over()
pub live can_move = @awaits_move and @current.is_person(@position.mover)
pub live is_thinking = @awaits_move and not @can_move

// What's being shown is always the duel's latest turn, and what's foretold could be its next.
tested claim if showing.playback is some(playback) { @current.turns.last() == playback.turn }
tested claim if aim.forecast is some(turn) { turn.before == @current.position }

pub fn start(rival: Opponent, first: Player) {
  if not other_tabs.share(Duel(rival, first)) { return }
  cut_to_current()
  picks.after_new_game()
}

pub fn undo() {
  if not @current.can_take_back() { return }
  var earlier = copy @current
  earlier.take_back()
  if not other_tabs.share(earlier) { return }
  cut_to_current()
  picks.after_undo()
}

pub fn play(move: Move) {
  var next = copy @current
  turn = next.play(move) catch _ { panic("only legal moves are offered") }
  if not other_tabs.share(next) { return }
  showing.play_out(turn, is_by_page: not next.is_person(turn.before.mover))
}

// Drops whatever was under way, after the duel has jumped to another position.
pub fn cut_to_current() {
  showing.cut_short()
  aim.stop_aiming()
}
