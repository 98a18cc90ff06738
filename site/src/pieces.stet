// The players, their balls and their hands, and the numbers that the game is played by.

pub const round_count = 12
pub const column_count = 7
pub const pool_depth = 5
pub const hands_each = 3
pub const grip_of_hand = 5
pub const pries_each = 2
pub const last_round_to_pry = 10

pub type Column = Int where 0 <= it < column_count
pub type Hand = Int where 0 <= it < hands_each

pub const all_hands: [Hand; hands_each] = [0, 1, 2]

pub fn letter_of(hand: Hand) -> Str { ["A", "B", "C"][hand] }

pub table Player | label: Str {
  coral          | "Coral"
  plum           | "Plum"
}

pub table Player.rival(self) -> Player {
  :coral => :plum
  :plum  => :coral
}

// `stock` is how many balls of the size each player starts with.
pub table BallSize | label: Str | lift: Int | stock: Int {
  small            | "Small"    | 1         | 5
  medium           | "Medium"   | 2         | 4
  large            | "Large"    | 3         | 3
}

// Each player has exactly one ball for each round.
claim BallSize.all.sum(size => size.stock) == round_count

// `number` tells apart a player's balls of one size.
pub data Ball { owner: Player, size: BallSize, number: Int }

pub const all_balls: List<Ball> = inflate_balls()

fn inflate_balls() -> List<Ball> {
  var balls = List<Ball>()
  for owner in Player.all {
    for size in BallSize.all {
      for number in 0..size.stock { balls.push(Ball { owner, size, number }) }
    }
  }

  balls
}

expect all_balls.size == 24 and Set.of(all_balls).size == 24
