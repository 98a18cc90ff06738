// The move that a person is putting together: a ball, a hand, a column and perhaps a pry.
import ./game { Turn }
import ./offer
import ./picks { Pick }
import ./pieces { BallSize, Column, Hand, Player }
import ./pool { Move }
import ./session
import ./sounds
import ./story
import ./thinking

pub var column: Column? = none

// Whose balls and hands are on offer. While the page takes its turn, they're still the person's.
pub live player = if session.current.opponent == :friend {
  session.position.mover
} else {
  Player.coral
}

live picked = picks.of(@player)

pub live size = if is_in_stock(@picked.size) {
  @picked.size
} else {
  BallSize.all.first_where(is_in_stock) else @picked.size
}

live offered_hand = offer.offered_hand(session.current, @size, @column, @pries)
live hand = @picked.hand else @offered_hand
pub live marked_hand: Hand? = if session.can_move { @hand } else { @picked.hand }

pub live pries = @picked.pries

// A push that's still being shown has already used up its pry and its round.
pub live bar_to_prying = session.current.position.pool.bar_to_prying(@player)

tested claim if @pries { @bar_to_prying is none }

live move: Move? = if session.can_move and @column is some(column) {
  Move { size: @size, hand: @hand, column, pries: @pries }
} else {
  none
}

pub live forecast: Turn? = if @move is some(move) {
  session.position.play(move) catch _ { none }
} else {
  none
}

// A picked hand is never swapped, and the hand that's marked is the one in the forecast.
tested claim if @picked.hand is some(hand) { @marked_hand == hand }
tested claim if @forecast is some(turn) { @marked_hand == turn.move.hand }

// Someone who hasn't picked a hand is offered their earliest free one, if they have any.
tested claim if session.can_move
    and @picked.hand is none
    and session.shown_pool.holds_of(@player).find(none) is some(free) {
  @marked_hand == free
}

pub live objection: Text? = if @move is some(move) {
  session.position.refusal(move).map(reason => story.refusal_text(reason, session.position, move))
} else {
  none
}

fn is_in_stock(wanted: BallSize) -> Bool { session.shown_pool.stock(@player, wanted) > 0 }

// The later choice wins, so this cancels a hint that hasn't arrived.
fn choose(pick: Pick) {
  hint.stop()
  picks.set(@player, pick)
}

pub fn pick_size(wanted: BallSize) {
  if is_in_stock(wanted) { choose(Pick { ..@picked, size: wanted }) }
}

pub fn pick_hand(wanted: Hand) { choose(Pick { ..@picked, hand: wanted }) }

pub fn switch_pry() {
  if @bar_to_prying is none { choose(Pick { ..@picked, pries: not @pries }) }
}

// Someone who aims while they wait gets the forecast when their turn comes.
pub fn point_at(target: Column?) { @column = target }

// Enter presses the column that has the focus, so the focus has to follow the aim.
pub fn focus_on(target: Column) {
  point_at(target)
  Window.focus("column-{target + 1}")
}

// The only move that can be made is the one whose forecast is showing.
pub fn push_as_foretold() {
  turn = @forecast else return
  sounds.wake()
  stop_aiming()
  picks.after_push(@player)
  session.play(turn.move)
}

// Lines up the move that the strongest opponent would make.
pub action hint() {
  skip if running

  claim before thinking.move_of(thinker) { thinker == :lifeguard }

  if not session.can_move { return }
  best = await thinking.move_of(:lifeguard) else return
  picks.set(@player, Pick { size: best.size, hand: best.hand, pries: best.pries })
  focus_on(best.column)
}

// Drops the column, and a hint that hasn't arrived. The whole pick stays.
pub fn stop_aiming() {
  hint.stop()
  @column = none
}

pub fn stop_aiming_and_unpick_hand() {
  stop_aiming()
  picks.after_escape_key(@player)
}
