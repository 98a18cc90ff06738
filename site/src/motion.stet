// How the balls and hands move during a beat. `progress` runs from 0 to 1.
import math { pi, tau }
import ./beats { Beat, share_of_push }
import ./game { Turn }
import ./layout { Point, cell, column_x, floor_y, row_height }
import ./scene { BallPose, HandPose, Scene, at_rest, place_of, side }
import ./story { Hop, squeezed_hop }

// How far above its place in the water a ball waits to be pushed.
const poise_height = 92.0

pub fn during(turn: Turn, beat: Beat, progress: F64, seat_x: F64) -> Scene {
  match beat.kind {
    :reach => poised(turn, seat_x)
    :push => pushing(turn, progress, seat_x)
    :rough_push => pushing_roughly(turn, progress, seat_x)
    :strain => straining(beat, progress, seat_x)
    :burst => bursting(beat, progress, seat_x)
  }
}

// The ball waits over its column, which has already sunk to show where it would be. A pried hand
// and a squeezed ball are caught on their way out.
pub fn aiming(turn: Turn, seat_x: F64) -> Scene {
  var picture = lowering(turn, poise_height, 0.0, seat_x)
  for edit pose in picture.hands {
    if is_pried(turn, pose) {
      pose = HandPose { ..pose, at: pried_spot(turn), angle: side(pose.owner) }
    }
  }

  if squeezed_hop(turn) is some(hop) {
    for edit pose in picture.balls {
      if pose.ball == hop.ball { pose = pinched(hop) }
    }
  }

  picture
}

fn is_pried(turn: Turn, pose: HandPose) -> Bool {
  pose.owner != turn.before.mover and turn.pried_hand() == pose.hand
}

// Where a forecast shows the pried hand, which is clear of the waiting ball, on its owner's side.
pub fn pried_spot(turn: Turn) -> Point {
  Point(column_x(turn.move.column) + 64.0 * side(turn.before.mover.rival()), -112.0)
}

// A squeezed ball at the foot of its column, on the side that it leaves by.
pub fn pinched(hop: Hop) -> BallPose {
  across = if hop.to is :water(column, _) and column > hop.column { 42.0 } else { -42.0 }
  BallPose { ball: hop.ball, at: Point(column_x(hop.column) + across, floor_y - 2.0), scale: 0.6 }
}

// The page's ball is ready to go in, and the stage glides it there from its shelf. This is the
// start of a rough push, since a plain one would show a pried hand and a squeezed ball as already
// gone. If the turn has neither, the two are the same.
fn poised(turn: Turn, seat_x: F64) -> Scene { pushing_roughly(turn, 0.0, seat_x) }

fn pushing(turn: Turn, progress: F64, seat_x: F64) -> Scene {
  height = poise_height * (1.0 - ease(phase(progress, 0.25, 0.7)))
  lowering(turn, height, min(height, row_height), seat_x)
}

fn pushing_roughly(turn: Turn, progress: F64, seat_x: F64) -> Scene {
  start = at_rest(turn.before.pool, seat_x)
  var picture = pushing(turn, push_within_rough(progress), seat_x)
  for index, from in start.hands {
    if is_pried(turn, from) {
      picture.hands[index] = flicked_off(from, picture.hands[index], progress)
    }
  }

  hop = squeezed_hop(turn) else return picture
  for index, from in start.balls {
    if from.ball == hop.ball {
      picture.balls[index] = popping_out(hop, from, picture.balls[index], progress)
    }
  }

  picture
}

// How far the plain push has got, at this point of a rough one.
pub fn push_within_rough(progress: F64) -> F64 { phase(progress, 0.0, share_of_push) }

// A pried hand is flicked away as the new ball comes down.
fn flicked_off(from: HandPose, to: HandPose, progress: F64) -> HandPose {
  flicked = phase(progress, 0.15, 0.7)
  var pose = thrown_off(from, to, flicked, 55.0)
  pose.angle += 2.0 * side(from.owner) * (flicked * pi).sin()
  pose
}

// A squeezed ball is pinched out at the floor during the push, and leaves once that's over.
fn popping_out(hop: Hop, from: BallPose, to: BallPose, progress: F64) -> BallPose {
  if progress < share_of_push {
    return from.toward(pinched(hop), ease(phase(progress, 0.17, 0.32)))
  }

  away = phase(progress, share_of_push, 1.0)
  if hop.to is :deck(_) {
    flying(pinched(hop), to, away, force: 650.0)
  } else {
    bobbing_up(pinched(hop), to, ease(away))
  }
}

// The finished push, with the new ball and its hand drawn back up by `height`, and the rest of the
// column by `column_height`.
fn lowering(turn: Turn, height: F64, column_height: F64, seat_x: F64) -> Scene {
  pushed = turn.pool_after(0)
  var picture = at_rest(pushed, seat_x)
  for edit pose in picture.balls {
    row = pushed.columns[turn.move.column].find(pose.ball) else continue
    pose.at.y -= if row == 0 { height } else { column_height }
    if row == 0 { pose.flattening = 1.0 - height / poise_height }
  }

  for edit pose in picture.hands {
    if pose.owner == turn.before.mover and pose.hand == turn.move.hand { pose.at.y -= height }
  }

  picture.focus = cell(turn.move.column, 0) - Point(0.0, height)
  picture
}

fn straining(beat: Beat, progress: F64, seat_x: F64) -> Scene {
  var picture = at_rest(beat.from, seat_x)
  force = 9.0 * (progress * pi).sin()
  for edit pose in picture.balls {
    row = beat.from.columns[beat.column].find(pose.ball) else continue
    pose.at += Point((progress * 26.0 + 2.0 * F64(row)).sin(), -0.8) * force
  }

  for edit pose in picture.hands {
    if beat.from.held_by(pose.owner, pose.hand) == beat.column {
      pose.at += Point(0.7 * (progress * 26.0).sin(), -0.8) * force
    }
  }

  picture.focus = cell(beat.column, 1)
  picture
}

fn bursting(beat: Beat, progress: F64, seat_x: F64) -> Scene {
  start = at_rest(beat.from, seat_x)
  var picture = at_rest(beat.to, seat_x)
  for index, from in start.balls {
    row = beat.from.columns[beat.column].find(from.ball) else continue
    edit pose = picture.balls[index]
    pose = if place_of(beat.to, from.ball) is :deck(_) {
      flying(from, pose, phase(progress, 0.05 * F64(row), 0.8 + 0.05 * F64(row)))
    } else {
      delay = 0.12 * F64(beat.from.columns[beat.column].size - 1 - row)
      sliding(from, pose, ease(phase(progress, delay, delay + 0.55)))
    }

    if row == 0 { picture.focus = picture.balls[index].at }
  }

  thrown = phase(progress, 0.0, 0.6)
  for index, from in start.hands {
    if beat.from.held_by(from.owner, from.hand) != beat.column { continue }
    picture.hands[index] = thrown_off(from, picture.hands[index], thrown, 110.0)
  }

  picture
}

fn thrown_off(from: HandPose, to: HandPose, progress: F64, height: F64) -> HandPose {
  var pose = from.toward(to, ease(progress))
  pose.at.y -= height * (progress * pi).sin()
  pose
}

// The ball skids along the floor, and then floats up under its new stack.
fn bobbing_up(from: BallPose, to: BallPose, progress: F64) -> BallPose {
  corner = BallPose { ..to, at: Point(to.at.x, from.at.y), scale: from.scale }
  from.toward(corner, progress).toward(corner.toward(to, progress), progress)
}

// The ball rises straight out of the water, and then arcs over to the deck.
fn flying(from: BallPose, to: BallPose, progress: F64, force: F64 = 900.0) -> BallPose {
  surface = Point(from.at.x, 0.0)
  if progress < 0.15 {
    return BallPose { ..from, at: from.at.toward(surface, progress / 0.15) }
  }

  flight = phase(progress, 0.15, 1.0)
  var pose = BallPose { ..from, at: surface, spin: -tau }.toward(to, flight * flight)
  pose.at.y -= (force + 0.6 * from.at.y) * flight * (1.0 - flight)
  pose
}

// The ball finds the level of the gap first, so that it goes round its neighbors.
fn sliding(from: BallPose, to: BallPose, progress: F64) -> BallPose {
  corner = Point(from.at.x, to.at.y + 18.0)
  at = from.at.toward(corner, progress).toward(corner.toward(to.at, progress), progress)
  BallPose { ..to, at, spin: (progress * pi).sin() * (to.at.x - from.at.x) / 50.0 }
}

// How far `progress` is through the part of the beat between `start` and `end`.
pub fn phase(progress: F64, start: F64, end: F64) -> F64 {
  ((progress - start) / (end - start)).clamp(0.0, 1.0)
}

fn ease(share: F64) -> F64 { share * share * (3.0 - 2.0 * share) }
