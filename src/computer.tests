import random
import ./samples { LayoutNumber, Step, cut_move, game_after, game_in_progress }
import ./wheel

test "it takes a win that's offered" {
  game = game_after([cut_move(0, 0, 1), :pass], first: :computer)
  expect choose(game.view(:computer), Hunches(), :master) == :pass
}

test "its move is allowed, and never a sure collapse" (number: LayoutNumber, steps: List<Step>) {
  var game = game_in_progress(number, steps)
  view = game.view(game.board.turn)
  move = choose(view, Hunches(), :master)
  if move is :cut(cut) { expect view.risk(cut).fatal < view.risk(cut).possible }
  game.play(move)
}

fn gambles(view: View, skill: Skill) -> Bool {
  choose(view, Hunches(), skill) is :cut(cut) and not view.is_safe(cut)
}

test "it doesn't stake a new pot on its first cut" {
  expect not gambles(game_after([], first: :computer).view(:computer), :master)
}

// The last spot is in one of two rings. The person knows which, and will take what's left next
// turn.
fn last_chance_board(computer_score: Size) -> Board {
  var board = game_after([:tap(6), :tap(4), :tap(7), :tap(5)], first: :computer).board
  board.wall.rings = [1, 1, 1, 1, 3, 4, 6, 8]
  board.limits = [0, 0, 0, 0, 2, 2, 3, 4]
  board.scores = [58 - computer_score, computer_score]
  board
}

const last_chance_layout: Layout = [0, 0, 0, 0, 2, 0, 3, 4]

fn last_chance(computer_score: Size) -> View {
  Game.suppose(last_chance_board(computer_score), last_chance_layout).view(:computer)
}

test "the board of its last chance is one that a game could have" {
  board = last_chance_board(each(28, 29, 30, 35))
  claim board.is_in_play() and board.could_hide(last_chance_layout)
}

test "at its last chance, it gambles if it's behind and not if it's level or ahead" {
  expect gambles(last_chance(28), :master)
  expect not gambles(last_chance(each(29, 30, 35)), :master)
}

test "a journeyman doesn't gamble even then" { expect not gambles(last_chance(28), :journeyman) }

// The wall that this cut leaves with just the layers that each ring needs.
fn wall_before_last_cut(layout: Layout, cut: Cut) -> pot.Wall {
  var wall = pot.Wall { rings: [1; ring_count] }
  for ring in 1..ring_count {
    wall.rings[ring] = wall.load(ring).ceil_div(5) + layout[ring]
  }

  for ring in cut.top..=cut.bottom { wall.rings[ring] += cut.depth }
  wall
}

test "a winning last cut is made, and wins whatever I do next" (
  number: LayoutNumber,
  lasts: [Step; 10],
  answers: List<Step>,
) {
  skill = each(Skill.journeyman, Skill.master)
  layout = pot.all_layouts[number]
  for last in lasts {
    :cut(cut) = last.move() else continue
    wall = wall_before_last_cut(layout, cut)
    if wall.failing_ring(layout) is not none { continue }

    // We both tap the three soft rings.
    var game = Game(wall, layout, :computer)
    for ring in 0..ring_count {
      if layout[ring] == 0 { continue }
      for _ in Potter.all { game.play(:tap(ring)) }
    }

    expect choose(game.view(:computer), Hunches(), skill) == :cut(cut)
    game.play(:cut(cut))
    for answer in answers + [:pass] {
      game.play(answer.move()) catch _ { continue }
      if not game.board.is_over() { game.play(choose(game.view(:computer), Hunches(), skill)) }
    }

    expect game.board.winner() == :computer
  }
}

fn game_with_careful_person(seed: Int, skill: Skill) -> Board {
  var rng = random.new(seed), hunches = Hunches()
  var game = wheel.new_game(edit rng, Potter.all[seed % 2])
  while not game.board.is_over() {
    view = game.view(game.board.turn)
    if game.board.turn is :computer {
      game.play(choose(view, hunches, skill))
    } else {
      move = habits.careful_move(view)
      hunches.watch(game.board, move)
      game.play(move)
    }
  }

  game.board
}

test "it wins most games against a merely careful potter" {
  set_time_limit(120s)
  var wins = 0
  for seed in 0..10 {
    if game_with_careful_person(seed, :master).winner() == :computer { wins += 1 }
  }

  expect wins >= 7
}

// This has to be from 40 to 80, and README.md gives the figure.
test "a careful potter wins 54 of pots 0 to 199 against the journeyman" {
  set_time_limit(120s)
  var wins = 0
  for seed in 0..200 {
    if game_with_careful_person(seed, :journeyman).winner() == :person { wins += 1 }
  }

  expect wins == 54
}
