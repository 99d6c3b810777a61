One More Clay Ribbon, pot 1
Trim more clay than the computer does. Whoever collapses the bowl loses.
  cut 2-4 1   shave 1 layer off each of rings 2 to 4 (up to 3 rings, any depth)
  tap 5       spend your turn to learn whether ring 5 has a soft spot
  pass        two passes in a row finish the bowl
  help        the full rules, and the other commands

# firm   ~ soft   ? may be soft   . trimmed   taps: Y yours, C the computer's

                                                  thick  load holds  safe  taps
 1 #######                                #######     7     0    35     6
 2  ###????                              ????###      7     7   15+     1
 3   ####????                          ????####       8    14   20+     1
 4    ######????                    ????######       10    22   30+     1
 5    #########????              ????#########       13    32   45+     2
 6       #########????        ????#########          13    45   45+     0
 7       ############????  ????############          16    58   60+     0
 8    ################????????################       20    74   80+     1
Clay: you 0 + computer 0 + bowl 94 = 94.
Your move?
You shave 6 layers off ring 1: a ribbon of 6.
The computer shaves 1 layer off rings 4-6: a ribbon of 3.

                                                  thick  load holds  safe  taps
 1 ......#                                #......     1     0     5     0
 2  ###????                              ????###      7     1   15+     2
 3   ####????                          ????####       8     8   20+     2
 4    .#####????                    ????#####.        9    16   25+     1
 5    .########????              ????########.       12    25   40+     3
 6       .########????        ????########.          12    37   40+     0
 7       ############????  ????############          16    49   60+     2
 8    ################????????################       20    65   80+     3
Clay: you 6 + computer 3 + bowl 85 = 94.
Your move?
You shave 2 layers off rings 3-5: a ribbon of 6.
The computer shaves 3 layers off rings 7-8: a ribbon of 6.

                                                  thick  load holds  safe  taps
 1 ......#                                #......     1     0     5     0
 2  ###????                              ????###      7     1   15+     2
 3   ..##????                          ????##..       6     8   10+     0
 4    ...###????                    ????###...        7    14   15+     0
 5    ...######????              ????######...       10    21   30+     1
 6       .########????        ????########.          12    31   40+     1
 7       ...#########????  ????#########...          13    43   45+     0
 8    ...#############????????#############...       17    56   65+     1
Clay: you 12 + computer 9 + bowl 73 = 94.
Your move?
You shave 1 layer off rings 5-6: a ribbon of 2.
The computer taps ring 2, and listens.

                                                  thick  load holds  safe  taps
 1 ......#                                #......     1     0     5     0
 2  ###????                              ????###      7     1   15+     2     C
 3   ..##????                          ????##..       6     8   10+     0
 4    ...###????                    ????###...        7    14   15+     0
 5    ....#####????              ????#####....        9    21   25+     0
 6       ..#######????        ????#######..          11    30   35+     1
 7       ...#########????  ????#########...          13    41   45+     0
 8    ...#############????????#############...       17    54   65+     2
Clay: you 14 + computer 9 + bowl 71 = 94.
Your move?
You shave 1 layer off rings 6-8: a ribbon of 3.
The computer taps ring 6, and listens.

                                                  thick  load holds  safe  taps
 1 ......#                                #......     1     0     5     0
 2  ###????                              ????###      7     1   15+     2     C
 3   ..##????                          ????##..       6     8   10+     0
 4    ...###????                    ????###...        7    14   15+     0
 5    ....#####????              ????#####....        9    21   25+     0
 6       ...######????        ????######...          10    30   30+     0     C
 7       ....########????  ????########....          12    40   40+     0
 8    ....############????????############....       16    52   60+     1
Clay: you 17 + computer 9 + bowl 68 = 94.
Your move?
You shave 2 layers off ring 2: a ribbon of 2.
The computer taps ring 5, and listens.

                                                  thick  load holds  safe  taps
 1 ......#                                #......     1     0     5     0
 2  ..#????                              ????#..      5     1    5+     0     C
 3   ..##????                          ????##..       6     6   10+     0
 4    ...###????                    ????###...        7    12   15+     0
 5    ....#####????              ????#####....        9    19   25+     1     C
 6       ...######????        ????######...          10    28   30+     0     C
 7       ....########????  ????########....          12    38   40+     0
 8    ....############????????############....       16    50   60+     2
Clay: you 19 + computer 9 + bowl 66 = 94.
Your move?
You shave 2 layers off ring 8: a ribbon of 2.
The computer taps ring 3, and listens.

                                                  thick  load holds  safe  taps
 1 ......#                                #......     1     0     5     0
 2  ..#????                              ????#..      5     1    5+     0     C
 3   ..##????                          ????##..       6     6   10+     0     C
 4    ...###????                    ????###...        7    12   15+     0
 5    ....#####????              ????#####....        9    19   25+     1     C
 6       ...######????        ????######...          10    28   30+     0     C
 7       ....########????  ????########....          12    38   40+     0
 8    ......##########????????##########......       14    50   50+     0
Clay: you 21 + computer 9 + bowl 64 = 94.
Your move?
You shave 1 layer off ring 5: a ribbon of 1.
The computer shaves 3 layers off rings 6-8: a ribbon of 9.

                                                  thick  load holds  safe  taps
 1 ......#                                #......     1     0     5     0
 2  ..#????                              ????#..      5     1    5+     0     C
 3   ..##????                          ????##..       6     6   10+     0     C
 4    ...###????                    ????###...        7    12   15+     0
 5    .....####????              ????####.....        8    19   20+     0     C
 6       ......#######        #######......           7    27    35     1     C
 7       .......#######??  ??#######.......           9    34   35+     0
 8    .........#########????#########.........       11    43   45+     0
Clay: you 22 + computer 18 + bowl 54 = 94.
Your move?
You shave 1 layer off ring 6: a ribbon of 1.
The computer shaves 3 layers off rings 3-4: a ribbon of 6.

                                                  thick  load holds  safe  taps
 1 ......#                                #......     1     0     5     0
 2  ..#?~~~                              ~~~?#..      5     1    5+     0     C
 3   .....###                          ###.....       3     6    15     1     C
 4    ......##??                    ??##......        4     9   10+     0
 5    .....####?~~~              ~~~?####.....        8    13   20+     1     C
 6       .......######        ######.......           6    21    30     1     C
 7       .......#######??  ??#######.......           9    27   35+     1
 8    .........#########????#########.........       11    36   45+     1
Clay: you 23 + computer 24 + bowl 47 = 94.
Your move?
You shave 1 layer off rings 6-8: a ribbon of 3.
The computer shaves 1 layer off rings 5-7: a ribbon of 3.

                                                  thick  load holds  safe  taps
 1 ......#                                #......     1     0     5     0
 2  ..#?~~~                              ~~~?#..      5     1    5+     0     C
 3   .....###                          ###.....       3     6    15     1     C
 4    ......##??                    ??##......        4     9   10+     0
 5    ......###?~~~              ~~~?###......        7    13   15+     0     C
 6       .........####        ####.........           4    20    20     0     C
 7       .........#####??  ??#####.........           7    24   25+     0
 8    ..........########????########..........       10    31   40+     1
Clay: you 26 + computer 27 + bowl 41 = 94.
Your move?
You shave 1 layer off ring 8: a ribbon of 1.
The computer shaves 1 layer off ring 3: a ribbon of 1.

                                                  thick  load holds  safe  taps
 1 ......#                                #......     1     0     5     0
 2  ..#?~~~                              ~~~?#..      5     1    5+     0     C
 3   ......##                          ##......       2     6    10     0     C
 4    ......##??                    ??##......        4     8   10+     0
 5    ......###?~~~              ~~~?###......        7    12   15+     0     C
 6       .........####        ####.........           4    19    20     0     C
 7       .........#####??  ??#####.........           7    23   25+     0
 8    ...........#######????#######...........        9    30   35+     1
Clay: you 27 + computer 28 + bowl 39 = 94.
Your move?
You shave 1 layer off ring 8: a ribbon of 1.
The computer shaves 1 layer off rings 2-3: a ribbon of 2.

                                                  thick  load holds  safe  taps
 1 ......#                                #......     1     0     5     0
 2  ...#~~~                              ~~~#...      4     1     5     0     C
 3   .......#                          #.......       1     5     5     0     C
 4    ......##??                    ??##......        4     6   10+     0
 5    ......###~~~~              ~~~~###......        7    10    15     1     C
 6       .........####        ####.........           4    17    20     0     C
 7       .........#####??  ??#####.........           7    21   25+     0
 8    ............######????######............        8    28   30+     0
Clay: you 28 + computer 30 + bowl 36 = 94.
Your move?
You shave 1 layer off ring 5: a ribbon of 1.
The computer taps ring 7, and listens.

                                                  thick  load holds  safe  taps
 1 ......#                                #......     1     0     5     0
 2  ...#~~~                              ~~~#...      4     1     5     0     C
 3   .......#                          #.......       1     5     5     0     C
 4    ......##??                    ??##......        4     6   10+     0
 5    .......##~~~~              ~~~~##.......        6    10    10     0     C
 6       .........####        ####.........           4    16    20     0     C
 7       .........#####??  ??#####.........           7    20   25+     1     C
 8    ............######????######............        8    27   30+     0
Clay: you 29 + computer 30 + bowl 35 = 94.
Your move?
You shave 1 layer off ring 7: a ribbon of 1.
The computer shaves 2 layers off ring 7: a ribbon of 2.

                                                  thick  load holds  safe  taps
 1 ......#                                #......     1     0     5     0
 2  ...#~~~                              ~~~#...      4     1     5     0     C
 3   .......#                          #.......       1     5     5     0     C
 4    ......##??                    ??##......        4     6   10+     0
 5    .......##~~~~              ~~~~##.......        6    10    10     0     C
 6       .........####        ####.........           4    16    20     0     C
 7       ............####  ####............           4    20    20     0     C
 8    ............######????######............        8    24   30+     1
Clay: you 30 + computer 32 + bowl 32 = 94.
Your move?
You shave 1 layer off ring 8: a ribbon of 1.
The computer taps ring 8, and listens.

                                                  thick  load holds  safe  taps
 1 ......#                                #......     1     0     5     0
 2  ...#~~~                              ~~~#...      4     1     5     0     C
 3   .......#                          #.......       1     5     5     0     C
 4    ......##??                    ??##......        4     6   10+     0
 5    .......##~~~~              ~~~~##.......        6    10    10     0     C
 6       .........####        ####.........           4    16    20     0     C
 7       ............####  ####............           4    20    20     0     C
 8    .............#####????#####.............        7    24   25+     0     C
Clay: you 31 + computer 32 + bowl 31 = 94.
Your move?
You tap ring 4. A clear note: it's firm right through.
The computer shaves 2 layers off ring 4: a ribbon of 2.

                                                  thick  load holds  safe  taps
 1 ......#                                #......     1     0     5     0
 2  ...#~~~                              ~~~#...      4     1     5     0     C
 3   .......#                          #.......       1     5     5     0     C
 4    ........##                    ##........        2     6    10     0   Y
 5    .......##~~~~              ~~~~##.......        6     8    10     0     C
 6       .........####        ####.........           4    14    20     1     C
 7       ............####  ####............           4    18    20     0     C
 8    .............#####~~~~#####.............        7    22    25     0     C
Clay: you 31 + computer 34 + bowl 29 = 94.
Your move?
You shave 1 layer off ring 6: a ribbon of 1.
The computer passes.

                                                  thick  load holds  safe  taps
 1 ......#                                #......     1     0     5     0
 2  ...#~~~                              ~~~#...      4     1     5     0     C
 3   .......#                          #.......       1     5     5     0     C
 4    ........##                    ##........        2     6    10     0   Y
 5    .......##~~~~              ~~~~##.......        6     8    10     0     C
 6       ..........###        ###..........           3    14    15     0     C
 7       ............####  ####............           4    17    20     0     C
 8    .............#####~~~~#####.............        7    21    25     0     C
Clay: you 32 + computer 34 + bowl 28 = 94.
Your move? A pass now finishes the bowl.
That cut is sure to collapse the bowl. Cut anyway? (y/n)
You lift the tool. Your move? A pass now finishes the bowl.

                                                  thick  load holds  safe  taps
 1 ......#                                #......     1     0     5     0
 2  ...#~~~                              ~~~#...      4     1     5     0     C
 3   .......#                          #.......       1     5     5     0     C
 4    ........##                    ##........        2     6    10     0   Y
 5    .......##~~~~              ~~~~##.......        6     8    10     0     C
 6       ..........###        ###..........           3    14    15     0     C
 7       ............####  ####............           4    17    20     0     C
 8    .............#####~~~~#####.............        7    21    25     0     C
Clay: you 32 + computer 34 + bowl 28 = 94.
Your move? A pass now finishes the bowl.
You pass.

                                                  thick  load holds  soft guess
 1 ......#                                #......     1     0     5     -    0%
 2  ...#~~~                              ~~~#...      4     1     5     3  100%
 3   .......#                          #.......       1     5     5     -    0%
 4    ........##                    ##........        2     6    10     -    0%
 5    .......##~~~~              ~~~~##.......        6     8    10     4  100%
 6       ..........###        ###..........           3    14    15     -    0%
 7       ............####  ####............           4    17    20     -    0%
 8    .............#####~~~~#####.............        7    21    25     2  100%
The guess is how likely the computer thought each ring was to be soft.

Clay: you 32 + computer 34 + bowl 28 = 94.
The bowl goes to the kiln. The computer wins by 2.
