import ./layout { column_width }
import ./notation { played }

test "a ball is on its shelf, in the water or on the deck" {
  pool = played("1a1 1a2 2b1 1b7 1a5 1c7 1b5").pool
  expect place_of(pool, Ball { owner: :coral, size: :small, number: 0 }) == :water(1, 1)
  expect place_of(pool, Ball { owner: :coral, size: :medium, number: 0 }) == :deck(0)
  expect place_of(pool, Ball { owner: :plum, size: :medium, number: 0 }) == :shelf
}

test "hands that share a column sit side by side on it, and free ones are in the air" {
  hands = at_rest(played("1a3 1a3 1b3 1c3").pool, 440.0).hands
  holding = hands.filter(pose => pose.at.y > -30.0)
  expect holding.map(pose => (pose.owner, pose.hand))
    == [(:coral, 0), (:coral, 1), (:plum, 0), (:plum, 2)]
  expect holding.all(pose => (pose.at.x - column_x(2)).abs() < column_width / 2.0)
  for index in 1..4 { expect holding[index].at.x - holding[index - 1].at.x > 15.0 }
}
