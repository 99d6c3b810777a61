import ./samples { LayoutNumber, Step, cut_move, game_after, game_in_progress }

test "no safe cut is bigger than the one that's found" (number: LayoutNumber, steps: List<Step>) {
  view = game_in_progress(number, steps).view(:person)
  safe_cuts = view.board.wall.surviving_cuts(view.worst_case())
  found = biggest_safe_cut(view)
  expect found?.clay() == safe_cuts.map(cut => cut.clay()).max()
  if found is some(cut) { expect view.is_safe(cut) }
}

test "a potter who's ahead answers a pass by finishing the pot" {
  expect careful_move(game_after([cut_move(0, 0, 1), :pass]).view(:person)) == :pass
}

test "two careful potters finish a pot without breaking it" (number: LayoutNumber) {
  var game = game_in_progress(number, [])
  while not game.board.is_over() { game.play(careful_move(game.view(game.board.turn))) }
  expect game.board.phase == :finished
}
