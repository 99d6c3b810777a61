import ./samples { LayoutNumber, Step, cut_move, game_after, game_in_progress }

test "a tap tells only the potter who made it" {
  game = game_after([:tap(2), :tap(3)])
  expect game.view(:person).found == [none, none, some(3), none, none, none, none, none]
  expect game.view(:computer).found == [none, none, none, some(0), none, none, none, none]
}

test "finding the deepest spot makes every other ring safer" {
  game = game_after([:tap(4)])
  cut = Cut { top: 3, bottom: 3, depth: 2 }
  expect game.view(:person).is_safe(cut)
  expect game.view(:computer).risk(cut) == Risk { fatal: 30, possible: 210 }
}

test "what a ring has held up is remembered after its load is lightened" {
  game = game_after([cut_move(3, 3, 4), cut_move(0, 1, 3)])
  expect game.board.wall.spare(3) == 2
  expect game.view(:computer).worst_softness(3) == 0
}

test "a cut is safe exactly when no possible layout breaks" (
  number: LayoutNumber,
  steps: List<Step>,
  potter: Potter,
) {
  view = game_in_progress(number, steps).view(potter)
  expect view.allows(pot.all_layouts[number])
  for step in steps {
    if step.move() is :cut(cut) { expect view.is_safe(cut) == (view.risk(cut).fatal == 0) }
  }
}

test "a ring can be cut to its safe depth, and no deeper" (
  number: LayoutNumber,
  steps: List<Step>,
  ring: Ring,
) {
  view = game_in_progress(number, steps).view(:person)
  for depth in 1..=pot.max_thickness {
    expect view.is_safe(Cut { top: ring, bottom: ring, depth }) == (depth <= view.safe_depth(ring))
  }
}
