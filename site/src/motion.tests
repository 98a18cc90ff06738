import ./beats { BeatKind, beats_of, reach_for }
import ./notation { move, played }

// Coral abandons column 3, which overloads column 2.
fn chain() -> Turn { played("3a3 3a2 1b3 1b1 1a7 1c5").play(move("1b7")) }

fn is_near(a: Point, b: Point) -> Bool { (a.x - b.x).hypot(a.y - b.y) < 0.01 }

test "the beats lead from the pool before the turn to the pool after it" {
  beats = beats_of(chain())
  expect beats.map(beat => (beat.kind, beat.column))
    == [(:push, 6), (:strain, 2), (:burst, 2), (:strain, 1), (:burst, 1)]
  expect beats[0].from == chain().before.pool and beats[4].to == chain().after.pool
  for index in 1..5 { expect beats[index].from == beats[index - 1].to }
}

test "each beat leaves every ball and hand where the rules put it" {
  beat = beats_of(chain())[each(0..5)]
  (drawn, rest) = (during(chain(), beat, 1.0, 440.0), at_rest(beat.to, 440.0))
  for index, pose in drawn.balls { expect is_near(pose.at, rest.balls[index].at) }
  for index, pose in drawn.hands { expect is_near(pose.at, rest.hands[index].at) }
}

test "halfway through a burst, the top ball is high in the air and the other is still under" {
  beat = beats_of(chain())[2]
  drawn = during(chain(), beat, 0.5, 440.0).balls
  heights =
    beat.from.columns[2].filter_map(ball => drawn.first_where(pose => pose.ball == ball)?.at.y)
  expect heights[0] < -150.0 and heights[1] > 60.0
}

test "the push within a rough push takes about as long as a plain one" {
  within_rough = share_of_push * F64(BeatKind.rough_push.length.ms())
  expect (within_rough - F64(BeatKind.push.length.ms())).abs() < 10.0
}

// Each push both pries and squeezes column 4. The ball flies, goes left or goes right.
fn rough_turn() -> Turn {
  (words, last) = each(
    ("1a4 1a4 1b4 1b4 1c4", "2c4!"),
    ("3a4 3a4 1c4 3b5 1b4 2c5 3a3 3b4 3c6", "1c4!"),
    ("1b5 2b4 2c4 2a4 3a4 2c4 1c3 1c3", "1c4!"),
  )
  played(words).play(move(last))
}

// Where the pried hand and the squeezed ball are.
fn victims(turn: Turn, picture: Scene) -> (Point, Point) {
  hand = picture.hands.first_where(pose => is_pried(turn, pose)) else panic("no hand is pried")
  ball = picture.balls.first_where(pose => pose.ball == turn.before.pool.columns[3][4])
    else panic("the ball isn't drawn")
  (hand.at, ball.at)
}

test "a pried hand and a squeezed ball stay put until the push lands" {
  turn = rough_turn()
  (beat, progress) = if each(true, false) {
    (reach_for(turn), 1.0)
  } else {
    (beats_of(turn)[0], 0.1)
  }

  drawn = victims(turn, during(turn, beat, progress, 440.0))
  rest = victims(turn, at_rest(turn.before.pool, 440.0))
  expect is_near(drawn.0, rest.0) and is_near(drawn.1, rest.1)
}

test "then the hand is flicked into the air, and the ball pops out at the floor" {
  turn = rough_turn()
  (hand, ball) = victims(turn, during(turn, beats_of(turn)[0], 0.4, 440.0))
  expect hand.y < -100.0 and ball.y > 300.0 and ball.x.abs() > 30.0
}

test "they stay within the sky that a phone shows, which is 280 high" {
  turn = rough_turn()
  for step in 0..=50 {
    (hand, ball) = victims(turn, during(turn, beats_of(turn)[0], F64(step) / 50.0, 268.0))
    expect min(hand.y, ball.y) > -255.0
  }
}

test "a rough push leaves every ball and hand where the rules put it" {
  turn = rough_turn()
  (drawn, rest) = (during(turn, beats_of(turn)[0], 1.0, 440.0), at_rest(turn.pool_after(0), 440.0))
  for index, pose in drawn.balls { expect is_near(pose.at, rest.balls[index].at) }
  for index, pose in drawn.hands { expect is_near(pose.at, rest.hands[index].at) }
}
