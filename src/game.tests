import ./samples { cut_move, game_after }

test "potters take turns, and each scores their own cuts" {
  board = game_after([cut_move(0, 2, 2), :tap(3), cut_move(7, 7, 1), cut_move(3, 3, 5)]).board
  expect (board.score(:person), board.score(:computer), board.wall.clay()) == (7, 5, 71)
  expect board.has_tapped(:computer, 3) and not board.has_tapped(:person, 3)
  expect board.winner() is none
}

test "two passes in a row finish the pot, and the most clay wins" {
  expect not game_after([:pass, :tap(1), :pass]).board.is_over()
  expect game_after([cut_move(0, 0, 1), :pass, :pass]).board.winner() == :person
  expect game_after([:pass, cut_move(0, 0, 1), :pass, :pass]).board.winner() == :computer

  drawn = game_after([:pass, :pass]).board
  expect drawn.is_over() and drawn.winner() is none
}

test "whoever collapses the pot loses, even with more clay" {
  board = game_after([cut_move(4, 4, 2)]).board
  expect board.phase == :collapsed(4, :person)
  expect board.lead(:person) == 2
  expect board.winner() == :computer
}

test "impossible moves are refused" {
  expect game_after([cut_move(0, 1, 4)]) fails :cuts_through
  expect game_after([:tap(2), :tap(2), :tap(2)]) fails :already_tapped
  expect game_after([:pass, :pass, :tap(2)]) fails :game_over
}
