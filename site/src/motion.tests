import ./beats { beats_of }
import ./notation { move, played }

// Coral abandons column 3, which overloads column 2.
fn chain() -> Turn { played("3a3 3a2 1b3 1b1 1a7 1c5").play(move("1b7")) }

fn is_near(a: Point, b: Point) -> Bool { (a.x - b.x).hypot(a.y - b.y) < 0.01 }

test "the beats lead from the pool before the turn to the pool after it" {
  beats = beats_of(chain())
  expect beats.map(beat => (beat.kind, beat.column))
    == [(:push, 6), (:strain, 2), (:burst, 2), (:strain, 1), (:burst, 1)]
  expect beats[0].from == chain().before.pool and beats[4].to == chain().after.pool
  for index in 1..5 { expect beats[index].from == beats[index - 1].to }
}

test "each beat leaves every ball and hand where the rules put it" {
  beat = beats_of(chain())[each(0..5)]
  (drawn, rest) = (during(chain(), beat, 1.0, 440.0), at_rest(beat.to, 440.0))
  for index, pose in drawn.balls { expect is_near(pose.at, rest.balls[index].at) }
  for index, pose in drawn.hands { expect is_near(pose.at, rest.hands[index].at) }
}

test "halfway through a burst, the top ball is high in the air and the other is still under" {
  beat = beats_of(chain())[2]
  drawn = during(chain(), beat, 0.5, 440.0).balls
  heights =
    beat.from.columns[2].filter_map(ball => drawn.first_where(pose => pose.ball == ball)?.at.y)
  expect heights[0] < -150.0 and heights[1] > 60.0
}
