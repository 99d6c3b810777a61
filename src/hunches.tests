import ./game { Game }
import ./samples { LayoutNumber, Step, cut_move, game_after, game_in_progress }

// Returns the computer's guess for the ring, in percent. The person moves first.
fn guess_after(moves: [Move], ring: Ring) -> F64 {
  var game = game_after([]), hunches = Hunches()
  for move in moves {
    if game.board.turn is :person { hunches.watch(game.board, move) }
    game.play(move)
  }

  (100.0 * hunches.guess(game.view(:computer), ring)).round()
}

test "at first, each ring below the rim has 3 chances in 7" {
  expect guess_after([], 0) == 0.0
  expect guess_after([], each(1..8)) == 43.0
}

test "the cuts of a rival who has tapped nothing say nothing" {
  expect guess_after([cut_move(0, 0, 1)], 3) == 43.0
}

test "tapping a ring and then shying from it makes it suspect, even as a bluff" {
  soft_or_firm = each(4, 3)
  expect guess_after([:tap(soft_or_firm), cut_move(3, 5, 1), cut_move(0, 0, 1)], soft_or_firm)
    > 43.0
}

test "a timid cut says nothing if the same 6 layers were safe whatever the tap found" {
  expect guess_after([:tap(3), :pass, cut_move(0, 0, 1)], 3) == 43.0
}

test "a bold cut away from the tapped ring suggests that the deepest spot was found there" {
  expect guess_after([:tap(4), :pass, cut_move(3, 3, 2)], 4) > 65.0
}

test "the computer's own tap outweighs any hunch" {
  expect guess_after([:tap(3), :tap(3), cut_move(0, 0, 1)], 3) == 0.0
  expect guess_after([:pass, :tap(4)], 4) == 100.0
}

// No potter has more moves than this, since each round but the last uses up a layer or a tap.
fn room_for_moves(thrown: pot.Wall) -> Size { thrown.clay() + 2 * pot.ring_count }

test "no play rules out the truth" (number: LayoutNumber, steps: List<Step>) {
  game = game_in_progress(number, steps)
  var hunches = Hunches()
  for step in steps.first_items(room_for_moves(game.board.thrown)) {
    hunches.watch(game.board, step.move())
  }

  layouts = hunches.weighted_layouts(game.view(game.board.turn.rival()))
  truth = pot.all_layouts[number]
  expect layouts.any(weighted => weighted.layout == truth and weighted.chance > 0.0)
}

// Each move shrinks the weights, and if they all reached 0, the chances would be 0 / 0.
test "the chances still add up after as many timid moves as a game has room for" {
  stoutest = pot.Wall { rings: [7, 8, 9, 11, 13, 16, 19, 23] }
  game = Game(stoutest, samples.sample_layout, :person)
  var hunches = Hunches()
  for _ in 0..room_for_moves(stoutest) { hunches.watch(game.board, :pass) }
  total = hunches.weighted_layouts(game.view(:computer)).sum(weighted => weighted.chance)
  expect (total - 1.0).abs() < 1e-9
}
