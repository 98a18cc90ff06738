import ./notation { move, played }

test "a push says what the hand lets go of, if anything" {
  expect push_text(played("1a1").play(move("3c4")))
    == "Plum’s hand C pushes a large ball into column 4."
  expect push_text(played("1a1 1a2").play(move("2a7")))
    == "Coral’s hand A leaves column 1 and pushes a medium ball into column 7."
}

test "an escape says where every ball goes" {
  turn = played("1a2 1a1 1b2 1b3 1c2 1c7 1a5 1c6 1b5 1c7").play(move("2c5"))
  expect cause_text(turn, 0) == "Column 2 is abandoned."
  expect effect_text(turn, 0)
    == "1 ball slides under column 1, 1 ball slides under column 3, 1 ball flies."
}

test "an overloaded column with no neighbors flies whole" {
  turn = played("3a2 1a7 3b2 1b7").play(move("1b4"))
  expect cause_text(turn, 0) == "Column 2 is overloaded, 6 to 5."
  expect effect_text(turn, 0) == "2 balls fly."
}

test "a squeeze says whose ball goes, and a push that only fills a column is none" {
  expect squeeze_text(played("1a4 1a4 1b4 1b4 1c4").play(move("2c4")))
    == "Coral’s small ball is squeezed out, and flies."
  expect squeeze_text(played("1a4 1a4 1b4 1b4").play(move("1c4"))) is none
}

test "a pry names the hand that comes off" {
  position = played("1c4 1a7 1a1 1b7 1b4")
  expect pry_text(position.play(move("1c4!"))) == "Coral’s hand B is pried off."
  expect pry_text(position.play(move("1c4"))) is none
}

fn objection(words: Str, refused: Str) -> Text? {
  position = played(words)
  refusal_text(try position.refusal(move(refused)), position, move(refused))
}

test "a refused pry gets advice that leads to an allowed move" {
  expect objection("", "1a4!") == "Plum has no hand on this column. Switch Pry off."
  expect objection("3a4", "3a5!")
    == "Coral has no hand on this column. Switch Pry off, or pry in column 4."
  expect objection("1a1 1a6 1b2 1b7", "1a1!")
    == "Plum has no hand on this column. Switch Pry off and pick another hand, or pry in column 6 or 7."
  expect objection("1a1 1a1", "1a2!") == "Plum has no hand on this column. Switch Pry off."
  expect objection("1a1 1a1 1b1 1b1 1c1 1c1", "1a1!")
    == "All three hands are busy holding this column. Switch Pry off and pick another column."
}
