import ./samples { card_of, collapsed, cut_move, fired, game_after }

test "the odds are given in their lowest terms" {
  expect odds(Risk { fatal: 90, possible: 210 })
    == "The wall trembles: 3 chances in 7 of a collapse. Cut anyway? (y/n)"
  expect odds(Risk { fatal: 209, possible: 210 })
    == "The wall trembles: 209 chances in 210 of a collapse. Cut anyway? (y/n)"
}

test "a win on points is by the difference between the scores" {
  moves: List<Move> = [cut_move(0, 2, 1), cut_move(0, 0, 1), :pass, :pass]
  expect verdict(game_after(moves).board) == "The bowl goes to the kiln. You win by 2!"
  expect verdict(game_after(moves, first: :computer).board)
    == "The bowl goes to the kiln. The computer wins by 2."
}

test "each kind of move is announced with its potter" {
  expect computers_move(cut_move(1, 3, 2))
    == "The computer shaves 2 layers off rings 2-4: a ribbon of 6."
  expect computers_move(:pass) == "The computer passes."
  expect your_move(:pass, game_after([:pass]).view(:person)) == "You pass."
}

test "a refusal gives its own reason" {
  expect refusal(:already_tapped) == "You've already tapped that ring."
  expect refusal(:cuts_through) == "That would go right through the wall. Leave at least 1 layer."
}

test "the card has a line for each bowl, and then the totals" {
  card = card_of(6, [
    fired(7, 31, 28),
    collapsed(fired(8, 12, 9), :person),
    fired(9, 2, 3),
    collapsed(fired(10, 5, 20), :computer),
    fired(11, 4, 4),
    fired(12, 1, 0),
  ])
  expect card_lines(card).join("\n") == """
    Bowl 1, pot 7: you 31, computer 28. You won.
    Bowl 2, pot 8: you 0, computer 9. You collapsed it.
    Bowl 3, pot 9: you 2, computer 3. The computer won.
    Bowl 4, pot 10: you 5, computer 0. The computer collapsed it.
    Bowl 5, pot 11: you 4, computer 4. A draw.
    Bowl 6, pot 12: you 1, computer 0. You won.
    Bowls: you 3, computer 2, drawn 1. Kept: you 43, computer 44.
    """
}
