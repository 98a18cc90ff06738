// A short way to write moves and pools in tests.
import ./game { Game }
import ./pieces { Ball, BallSize }
import ./pool { Move, Pool }

// "3b5" pushes a ball with a lift of 3, by hand B, into column 5, where the first column is 1.
pub fn move(word: Str) -> Move {
  Move { size: BallSize.all[word[0] - '1'], hand: word[1] - 'a', column: word[2] - '1' }
}

pub fn moves(words: Str) -> List<Move> { words.words().list().map(move) }

// "c1 p3" is a small ball of Coral's and then a large one of Plum's.
pub fn spell(balls: [Ball]) -> Text {
  balls.map(ball => "{ball.owner.name.first_bytes(1)}{ball.size.lift}").join(" ")
}

// The columns from left to right, each from the surface down, with a bar between them.
pub fn sketch(pool: Pool) -> Text { pool.columns.map(balls => spell(balls)).join("|") }

// The game after these moves, of which Coral makes the first.
pub fn played(words: Str) -> Game {
  var position = Game(:coral)
  for next in moves(words) { position = position.play(next).after }
  position
}
