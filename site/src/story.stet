// What a turn does, as a list of hops and in words.
import ./game { Game, Turn }
import ./pieces { Ball, Column, column_count, last_round_to_pry, letter_of, pool_depth }
import ./pool { Move, Refusal }
import ./scene { Place, place_of }

// One ball's way out of a column that escapes or is squeezed.
pub data Hop { ball: Ball, column: Column, row: Int, to: Place }

// `link` counts along the turn's chain of escapes.
pub fn hops(turn: Turn, link: Size) -> List<Hop> {
  escape = turn.escapes[link]
  balls = escape.before.columns[escape.column]
  next = turn.pool_after(link + 1)
  List.filled_by(balls.size, row => Hop {
    ball: balls[row],
    column: escape.column,
    row,
    to: place_of(next, balls[row]),
  })
}

// The way that the deepest ball goes, if the push is into a full column.
pub fn squeezed_hop(turn: Turn) -> Hop? {
  (column, row) = (turn.move.column, pool_depth - 1)
  ball = try turn.before.pool.columns[column].get(row)
  Hop { ball, column, row, to: place_of(turn.pool_after(0), ball) }
}

pub fn push_text(turn: Turn) -> Text {
  (mover, move) = (turn.before.mover, turn.move)
  release = if turn.before.pool.held_by(mover, move.hand) is some(held) {
    "leaves column {held + 1} and "
  } else {
    ""
  }

  "{mover.label}’s hand {letter_of(move.hand)} {release}"
    + "pushes a {move.size.name} ball into column {move.column + 1}."
}

pub fn pry_text(turn: Turn) -> Text? {
  hand = try turn.pried_hand()
  "{turn.before.mover.rival().label}’s hand {letter_of(hand)} is pried off."
}

pub fn squeeze_text(turn: Turn) -> Text? {
  hop = try squeezed_hop(turn)
  way = if hop.to is :water(column, _) { "slides under column {column + 1}" } else { "flies" }
  "{hop.ball.owner.label}’s {hop.ball.size.name} ball is squeezed out, and {way}."
}

pub fn cause_text(turn: Turn, link: Size) -> Text {
  escape = turn.escapes[link]
  cause = if escape.grip() == 0 {
    "is abandoned"
  } else {
    "is overloaded, {escape.lift()} to {escape.grip()}"
  }

  "Column {escape.column + 1} {cause}."
}

pub fn effect_text(turn: Turn, link: Size) -> Text {
  column = turn.escapes[link].column
  leaving = hops(turn, link)
  var parts = List<Text>()
  for neighbor in [column - 1, column + 1] {
    sliders = leaving.count(hop => hop.to is :water(reached, _) and reached == neighbor)
    if sliders > 0 {
      parts.push("{sliders.with_noun("ball slides", "balls slide")} under column {neighbor + 1}")
    }
  }

  parts.push(leaving.count(hop => hop.to is :deck(_)).with_noun("ball flies", "balls fly"))
  "{parts.join(", ")}."
}

pub fn refusal_text(reason: Refusal, position: Game, move: Move) -> Text {
  match reason {
    :hand_is_there => "Hand {letter_of(move.hand)} is busy holding this column. Pick another hand."
    :all_hands_are_there => "All three hands are busy holding this column. "
      + if move.pries { pry_advice(position, move) } else { "Pick another column." }
    :no_such_ball => "There are no {move.size.name} balls left."
    :no_pry_left => "There are no pries left."
    :too_late_to_pry => "Nobody may pry after round {last_round_to_pry}."
    :no_hand_to_pry =>
      "{position.mover.rival().label} has no hand on this column. {pry_advice(position, move)}"
  }
}

// The ways from a refused pry to a move that's allowed.
fn pry_advice(position: Game, move: Move) -> Text {
  also = match position.refusal(Move { ..move, pries: false }) {
    some(:hand_is_there) => " and pick another hand"
    some(:all_hands_are_there) => " and pick another column"
    else => ""
  }

  var targets = List<Text>()
  for column in 0..column_count {
    if position.refusal(Move { ..move, column }) is none { targets.push("{column + 1}") }
  }

  elsewhere = if targets.is_empty() { "" } else { ", or pry in column {targets.join(" or ")}" }
  "Switch Pry off{also}{elsewhere}."
}
