// A short way to write moves and pools in tests.
import ./duel { Duel }
import ./game { Game }
import ./pieces { Ball, BallSize, Column, Player }
import ./pool { Move, Pool }

// "3b5" pushes a ball with a lift of 3, by hand B, into column 5, where the first column is 1.
// "3b5!" also pries.
pub fn move(word: Str) -> Move {
  Move {
    size: BallSize.all[word[0] - '1'],
    hand: word[1] - 'a',
    column: word[2] - '1',
    pries: word.ends_with("!"),
  }
}

pub fn moves(words: Str) -> List<Move> { words.words().list().map(move) }

// "c1 p3" is a small ball of Coral's and then a large one of Plum's.
pub fn spell(balls: [Ball]) -> Text {
  balls.map(ball => "{ball.owner.name.first_bytes(1)}{ball.size.lift}").join(" ")
}

// The columns from left to right, each from the surface down, with a bar between them.
pub fn sketch(pool: Pool) -> Text { pool.columns.map(balls => spell(balls)).join("|") }

// Where Coral's hands are and then Plum's, as in "4-- 45-", with a dash for one that's free.
pub fn grips(pool: Pool) -> Text {
  Player.all.map(player => pool.holds_of(player).map(spell_hold).join("")).join(" ")
}

fn spell_hold(held: Column?) -> Text {
  if held is some(column) { "{column + 1}" } else { "-" }
}

// Coral's hands A and B hold a deep stack in column 4, and C holds a single ball in column 1. All
// of Plum's are on column 7, and it's Coral's turn.
pub const usual = "3a4 1a7 3b4 1b7 1c1 1c7"

// With a small ball in column 3, Coral's best hand is C, and with a large one it's A.
pub const fragile = "1a6 1c7 3c4 3a4 3b2 2b5"

// The first so many moves of a game in which each push abandons the last, so that it ends 1 to 1.
pub fn seesaw(count: Size) -> Text {
  whole = "1a1 1a7 1a2 1a6 1a1 1a7 1a2 1a6 1a1 1a7 2a2 2a6 2a1 2a7 2a2 2a6 2a1 2a7 3a2 3a6 3a1 3a7 3a2 3a6"
  whole.words().list()[..count].join(" ")
}

// The game after these moves, of which Coral makes the first.
pub fn played(words: Str) -> Game {
  var position = Game(:coral)
  for next in moves(words) { position = position.play(next).after }
  position
}

// The same, as a duel between friends.
pub fn duel_of(words: Str) -> Duel {
  var duel = Duel(:friend, :coral)
  for next in moves(words) { _ = duel.play(next) }
  duel
}
