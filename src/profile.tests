import ./game { Potter }
import ./samples { LayoutNumber, Step, cut_move, game_after }

test "the profile shows my finds, but only the place of the computer's" {
  game = game_after([:tap(2), :tap(4), :tap(3), cut_move(0, 2, 1)])
  expect in_play(game.view(:person)).join("\n") == """
                                                      thick  load holds  safe  taps
     1    .###                                ###.        3     0    15     2
     2   .#????                              ????#.       5     3    5+     0
     3    .###~~~                          ~~~###.        6     8    15     1   Y
     4     #########                    #########         9    14    45     6   Y
     5      #######????              ????#######         11    23   35+     2     C
     6       #########????        ????#########          13    34   45+     2
     7        ###########????  ????###########           15    47   55+     1
     8      ##############????????##############         18    62   70+     1
    """
}

test "a ring that must hide one of two spots is partly sure and partly in doubt" {
  game = game_after([:tap(1), :pass, :tap(3), :pass, :tap(5), :pass, :tap(6), :pass, :tap(7)])
  expect in_play(game.view(:person))[3..6].join("\n") == """
     3    ###?~~~                          ~~~?###        7    10   15+     1
     4     #########                    #########         9    17    45     5   Y
     5      #######?~~~              ~~~?#######         11    26   35+     1
    """
}

test "the profile says just what follows from my taps and from the loads that stood" (
  number: LayoutNumber,
  steps: List<Step>,
  me: Potter,
) {
  (game, notebook) = samples.game_and_notebook(number, steps, me)
  notebook.expect_drawn(in_play(game.view(me))[1..])
}

test "the last profile shows the soft spots, and the ring that failed" {
  board = game_after([cut_move(4, 4, 2)]).board
  expect revealed(board, samples.sample_layout, _ => 0.5)[3..6].join("\n") == """
     3    ####~~~                          ~~~####        7    10    20     3   50%
     4     #########                    #########         9    17    45     -   50%
     5      ..XXXXXXXXX              XXXXXXXXX..          9    26    25     4   50%
    """
}

test "a ring that carries exactly what it holds isn't marked as failed" {
  board = game_after([cut_move(2, 2, 2), :pass, :pass]).board
  expect revealed(board, samples.sample_layout, _ => 0.5)[3]
    == " 3    ..##~~~                          ~~~##..        5    10    10     3   50%"
}

test "the last profile has an X in just those rings that carry more than they hold" (
  number: LayoutNumber,
  steps: List<Step>,
) {
  layout = pot.all_layouts[number]
  var game = game_after([], layout)
  for step in steps {
    game.play(step.move()) catch _ {}
  }

  rings = game.board.wall.rings
  for ring, line in revealed(game.board, layout, _ => 0.5)[1..] {
    load = rings[..ring].sum()
    holds = 5 * max(rings[ring] - layout[ring], 0)
    expect line.count("X") == if load > holds { 2 * rings[ring] } else { 0 }
    expect line[49..].words().list()[..3].join(" ") == "{rings[ring]} {load} {holds}"
  }
}

test "a wreck has all of the pot's clay" {
  board = game_after([cut_move(0, 2, 1)]).board
  broken = each(1..ring_count)
  drawing = wreck(board, broken).join("\n")
  expect drawing.count("%") == 2 * board.wall.rings[..=broken].sum()
  expect drawing.count("%") + drawing.count("#") == 2 * board.wall.clay()
}
