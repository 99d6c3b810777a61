import ./samples { cut_move, game_after }

test "the profile shows my finds, but only the place of the computer's" {
  game = game_after([:tap(2), :tap(4), :tap(3), cut_move(0, 2, 1)])
  expect in_play(game.view(:person)).join("\n") == """
                                                      thick  load holds  safe  taps
     1     .###                              ###.         3     0    15     2
     2    .#????                            ????#.        5     3    5+     0
     3    .###~~~                          ~~~###.        6     8    15     1   Y
     4    #########                      #########        9    14    45     6   Y
     5    #######????                  ????#######       11    23   35+     2     C
     6    #########????              ????#########       13    34   45+     2
     7     ###########????        ????###########        15    47   55+     1
     8      ##############????????##############         18    62   70+     1
    """
}
