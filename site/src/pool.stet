// Where every ball and hand is, how many pries are left, and the steps that change them.
import json { Json }
import ./pieces {
  Ball, BallSize, Column, Hand, Player, all_balls, all_hands, column_count, grip_of_hand,
  hands_each, last_round_to_pry, pool_depth, pries_each, round_count,
}
import ./rulebook

pub data Move { size: BallSize, hand: Hand, column: Column, pries: Bool = false }
pub Move is Json

pub type Refusal =
  | no_such_ball
  | hand_is_there
  | all_hands_are_there
  | no_pry_left
  | too_late_to_pry
  | no_hand_to_pry

pub type Pool {
  // The balls that are still to be played.
  pub readonly supply: List<Ball>,
  // Each column runs from the surface down.
  pub readonly columns: List<List<Ball>>,
  // The balls that have shot into the air, in the order that they landed.
  pub readonly flown: List<Ball>,
  // The column that each of a player's hands is holding, if any.
  holds: [[Column?; hands_each]; 2],
  // How many more times each player may pry.
  pries: [Int; 2],
}
  claim every left in @pries { 0 <= left <= 2 }
  claim @columns.size == column_count
  claim every balls in @columns { balls.size <= pool_depth }
  claim @supply.size + @columns.sum(balls => balls.size) + @flown.size == 24
  // Every ball is accounted for. None is lost, doubled, made up or changed into another.
  claim every ball: Ball {
    copies(@supply, ball) + @columns.sum(balls => copies(balls, ball)) + copies(@flown, ball)
      == copies(all_balls, ball)
  }

spec fn copies(balls: [Ball], wanted: Ball) -> Int { balls.count(ball => ball == wanted) }

// No two balls are alike, so each is in exactly one place.
claim every ball in all_balls { copies(all_balls, ball) == 1 }

pub fn Pool.new() -> Pool {
  claim rulebook.is_start(result)

  Pool {
    supply: all_balls,
    columns: List.filled(column_count, List<Ball>()),
    flown: [],
    holds: [[none; hands_each]; 2],
    pries: [pries_each; 2],
  }
}

pub fn Pool.holds_of(self, player: Player) -> [Column?] { @holds[Int(player)] }

pub fn Pool.held_by(self, player: Player, hand: Hand) -> Column? { @holds[Int(player)][hand] }

// Of the player's hands on the column, the earliest in the alphabet.
pub fn Pool.first_hand_on(self, player: Player, column: Column) -> Hand? {
  all_hands.first_where(hand => @held_by(player, hand) == column)
}

pub fn Pool.pries_left(self, player: Player) -> Int { @pries[Int(player)] }

pub fn Pool.is_full(self, column: Column) -> Bool { @columns[column].size == pool_depth }

pub fn Pool.lift(self, column: Column) -> Int {
  claim result == rulebook.lift(self, column)

  @columns[column].sum(ball => ball.size.lift)
}

// Every hand on a column helps to hold it, whoever the hand belongs to.
pub fn Pool.grip(self, column: Column) -> Int {
  claim result == rulebook.grip(self, column)

  grip_of_hand * @holds.sum(hands => hands.count(held => held == column))
}

pub fn Pool.stock(self, player: Player, size: BallSize) -> Int {
  @supply.count(ball => ball.owner == player and ball.size == size)
}

// A ball scores its depth, from 1 at the surface to 5 on the floor.
pub fn Pool.score(self, player: Player) -> Int {
  claim result == rulebook.score(self, player)
  claim 0 <= result <= 15 * column_count
  claim never panics

  var points = 0
  for balls in @columns {
    for row, ball in balls {
      if ball.owner == player { points += row + 1 }
    }
  }

  points
}

// Why the player can't pry on their next push, whichever column it's into.
pub fn Pool.bar_to_prying(self, player: Player) -> Refusal? {
  claim (result is none) == rulebook.may_still_pry(self, player)

  if @pries_left(player) == 0 { return :no_pry_left }

  // A player has one ball for each round that they've yet to push in.
  next_round = round_count + 1 - @supply.count(ball => ball.owner == player)
  if next_round > last_round_to_pry { return :too_late_to_pry }
  none
}

pub fn Pool.refusal(self, player: Player, move: Move) -> Refusal? {
  claim (result is none) == rulebook.allows(self, player, move)
  claim if result is some(reason) { rulebook.forbids(reason, self, player, move) }

  // Nobody is sent to try another hand unless one would do.
  claim if result == :hand_is_there { rulebook.allows_some_hand(self, player, move) }

  if @stock(player, move.size) == 0 { return :no_such_ball }
  if move.pries {
    if @bar_to_prying(player) is some(reason) { return reason }
    if @first_hand_on(player.rival(), move.column) is none { return :no_hand_to_pry }
  }

  if @holds_of(player).all(held => held == move.column) { return :all_hands_are_there }
  if @held_by(player, move.hand) == move.column { return :hand_is_there }
  none
}

// The hand lets go of whatever it held, and pushes a ball in at the top of the column.
pub fn Pool.push(edit self, player: Player, move: Move) {
  proved require @refusal(player, move) is none

  claim rulebook.is_push(old self, player, move, self)
  claim every owner: Player {
    rulebook.balls_left(self, owner) == old rulebook.balls_left(self, owner) - Int(owner == player)
  }

  if move.pries { @pry(player, move.column) }
  if @is_full(move.column) { @squeeze(move.column) }
  position = @supply.find_where(ball => ball.owner == player and ball.size == move.size)
    else panic("the ball was in stock")
  @columns[move.column].insert(0, @supply.remove(position))
  @holds[Int(player)][move.hand] = move.column
}

fn Pool.pry(edit self, player: Player, column: Column) {
  proved require @pries_left(player) > 0

  hand = @first_hand_on(player.rival(), column) else panic("the rival had a hand there")
  @holds[Int(player.rival())][hand] = none
  @pries[Int(player)] -= 1
}

// The deepest ball makes way for a new one. This isn't an escape, so the hands stay on.
fn Pool.squeeze(edit self, column: Column) {
  ball = @columns[column].pop() else panic("only a full column is squeezed")
  slide_or_fly(edit @columns, edit @flown, column, ball)
}

// Whether every column's grip is a match for its lift.
pub spec fn Pool.is_calm(self) -> Bool {
  every column: Column { not rulebook.is_overloaded(self, column) }
}

// One link in a chain of escapes, with the pool as it was just before.
pub data Escape { column: Column, before: Pool }

pub fn Escape.lift(self) -> Int { @before.lift(@column) }
pub fn Escape.grip(self) -> Int { @before.grip(@column) }

// Lets columns escape one at a time, the leftmost first, until the pool is calm.
pub fn Pool.settle(edit self) -> List<Escape> {
  claim terminates
  claim @is_calm()
  claim rulebook.is_chain(old self, result, self)

  claim if old @is_calm() { result.is_empty() and identical(self, old self) }

  // A ball keeps its place unless its own column escapes.
  claim every column: Column {
    has_escaped(result, column) or is_top_of(old @columns[column], @columns[column])
  }

  // A hand comes off if its column escapes, and otherwise stays.
  claim every player: Player {
    every hand: Hand {
      if old @held_by(player, hand) is some(column) and has_escaped(result, column) {
        @held_by(player, hand) is none
      } else {
        @held_by(player, hand) == old @held_by(player, hand)
      }
    }
  }

  claim @supply == old @supply and @pries == old @pries

  var escapes = List<Escape>()
  while @first_overloaded() is some(column) {
    // Each escape empties a column, and no ball ever slides into an empty one.
    decreases columns_in_use(@columns)

    escapes.push(Escape { column, before: self })
    @escape(column)
  }

  escapes
}

spec fn columns_in_use(columns: [List<Ball>]) -> Int { columns.count(balls => balls.size > 0) }

spec fn has_escaped(escapes: [Escape], column: Column) -> Bool {
  any escape in escapes { escape.column == column }
}

spec fn is_top_of(top: [Ball], balls: [Ball]) -> Bool {
  top.size <= balls.size and every row, ball in top { balls[row] == ball }
}

fn Pool.first_overloaded(self) -> Column? {
  for column in 0..column_count {
    if @lift(column) > @grip(column) { return column }
  }

  none
}

// The column throws off its hands, and its balls leave, the deepest first. The top ball always
// shoots into the air, and so does any other that finds no shelter.
fn Pool.escape(edit self, column: Column) {
  proved require @lift(column) > @grip(column)
  claim rulebook.throws_off_hands(old self, column, self)
  claim rulebook.scatters_balls(old self, column, self)
  claim columns_in_use(@columns) < columns_in_use(old @columns)
  claim every other: Column {
    other == column or is_top_of(old @columns[other], @columns[other])
  }

  spec around = rulebook.surroundings(@columns, @flown, column)
  while @columns[column].pop() is some(ball) {
    invariant @columns.size == column_count and is_top_of(@columns[column], old @columns[column])
    invariant rulebook.surroundings(@columns, @flown, column)
      == rulebook.after_balls(around, old @columns[column], @columns[column].size)
    invariant every other: Column {
      column - 1 <= other <= column + 1 or @columns[other] == old @columns[other]
    }

    invariant columns_in_use(@columns) - Int(@columns[column].size > 0)
      < columns_in_use(old @columns)

    is_top = @columns[column].is_empty()
    if is_top { @flown.push(ball) } else { slide_or_fly(edit @columns, edit @flown, column, ball) }
  }

  for edit hands in @holds { let_go(edit hands, column) }
}

fn let_go(edit hands: [Column?; hands_each], column: Column) {
  claim every hand, held in old hands {
    if held == column { hands[hand] is none } else { hands[hand] == held }
  }

  for edit held in hands {
    if held == column { held = none }
  }
}

// A ball that has come loose from the column slides under a neighbor, or flies if none has room.
fn slide_or_fly(
  edit columns: List<List<Ball>>,
  edit flown: List<Ball>,
  column: Column,
  ball: Ball,
) {
  proved require columns.size == column_count

  if shelter(columns, column) is some(neighbor) {
    columns[neighbor].push(ball)
  } else {
    flown.push(ball)
  }
}

// The neighbor that a loose ball slides under. It takes the shorter one, or the left if they tie.
fn shelter(columns: [List<Ball>], column: Column) -> Column? {
  proved require columns.size == column_count

  (left, right) = (column - 1, column + 1)
  match (has_room_under(columns, left), has_room_under(columns, right)) {
    (true, true) => if columns[right].size < columns[left].size { right } else { left }
    (true, false) => left
    (false, true) => right
    (false, false) => none
  }
}

// An empty column has nothing to slide under, and a full one reaches the floor.
fn has_room_under(columns: [List<Ball>], column: Int) -> Bool {
  columns.get(column) is some(balls) and 0 < balls.size < pool_depth
}
