One More Clay Ribbon, pot 38
Trim more clay than the computer does. Whoever collapses the bowl loses.
  cut 2-4 1   shave 1 layer off each of rings 2 to 4 (up to 3 rings, any depth)
  tap 5       spend your turn to learn whether ring 5 has a soft spot
  pass        two passes in a row finish the bowl
  help        the full rules, and the other commands

# firm   ~ soft   ? may be soft   . trimmed   taps: Y yours, C the computer's

                                                  thick  load holds  safe  taps
 1   #####                                #####       5     0    25     4
 2    #????                              ????#        5     5    5+     0
 3     ##????                          ????##         6    10   10+     0
 4    ######????                    ????######       10    16   30+     2
 5       ######????              ????######          10    26   30+     0
 6        ########????        ????########           12    36   40+     0
 7         ##########????  ????##########            14    48   50+     0
 8      ##############????????##############         18    62   70+     1
Clay: you 0 + computer 0 + bowl 80 = 80.
Your move?
Your biggest safe ribbon is 4, by: cut 1 4
You shave 4 layers off ring 1: a ribbon of 4.
The computer shaves 2 layers off rings 4-6: a ribbon of 6.

                                                  thick  load holds  safe  taps
 1   ....#                                #....       1     0     5     0
 2    #????                              ????#        5     1    5+     0
 3     ##????                          ????##         6     6   10+     0
 4    ..####????                    ????####..        8    12   20+     1
 5       ..####????              ????####..           8    20   20+     0
 6        ..######????        ????######..           10    28   30+     0
 7         ##########????  ????##########            14    38   50+     2
 8      ##############????????##############         18    52   70+     3
Clay: you 4 + computer 6 + bowl 70 = 80.
Your move?
You shave 2 layers off rings 7-8: a ribbon of 4.
The computer shaves 2 layers off ring 8: a ribbon of 2.

                                                  thick  load holds  safe  taps
 1   ....#                                #....       1     0     5     0
 2    #????                              ????#        5     1    5+     0
 3     ##????                          ????##         6     6   10+     0
 4    ..####????                    ????####..        8    12   20+     1
 5       ..####????              ????####..           8    20   20+     0
 6        ..######????        ????######..           10    28   30+     0
 7         ..########????  ????########..            12    38   40+     0
 8      ....##########????????##########....         14    50   50+     0
Clay: you 8 + computer 8 + bowl 64 = 80.
Your move?
You shave 1 layer off ring 4: a ribbon of 1.
The computer taps ring 2, and listens.

                                                  thick  load holds  safe  taps
 1   ....#                                #....       1     0     5     0
 2    #????                              ????#        5     1    5+     0     C
 3     ##????                          ????##         6     6   10+     0
 4    ...###????                    ????###...        7    12   15+     0
 5       ..####????              ????####..           8    19   20+     0
 6        ..######????        ????######..           10    27   30+     0
 7         ..########????  ????########..            12    37   40+     0
 8      ....##########????????##########....         14    49   50+     0
Clay: you 9 + computer 8 + bowl 63 = 80.
Your move?
No cut is sure to be safe. Tap, pass or take a chance.
You tap ring 2. A dull thud: 2 of its layers are soft.
The computer shaves 1 layer off rings 2-4: a ribbon of 3.

                                                  thick  load holds  safe  taps
 1   ....#                                #....       1     0     5     0
 2    .##~~                              ~~##.        4     1    10     1   Y C
 3     .#????                          ????#.         5     5    5+     0
 4    ....##????                    ????##....        6    10   10+     0
 5       ..####????              ????####..           8    16   20+     0
 6        ..######????        ????######..           10    24   30+     1
 7         ..########????  ????########..            12    34   40+     1
 8      ....##########????????##########....         14    46   50+     0
Clay: you 9 + computer 11 + bowl 60 = 80.
Your move?
You shave 1 layer off rings 6-8: a ribbon of 3.
The computer taps ring 3, and listens.

                                                  thick  load holds  safe  taps
 1   ....#                                #....       1     0     5     0
 2    .##~~                              ~~##.        4     1    10     1   Y C
 3     .#????                          ????#.         5     5    5+     0     C
 4    ....##????                    ????##....        6    10   10+     0
 5       ..####????              ????####..           8    16   20+     0
 6        ...#####????        ????#####...            9    24   25+     0
 7         ...#######????  ????#######...            11    33   35+     0
 8      .....#########????????#########.....         13    44   45+     0
Clay: you 12 + computer 11 + bowl 57 = 80.
Your move?
You shave 1 layer off ring 2: a ribbon of 1.
The computer shaves 1 layer off rings 6-8: a ribbon of 3.

                                                  thick  load holds  safe  taps
 1   ....#                                #....       1     0     5     0
 2    ..#~~                              ~~#..        3     1     5     0   Y C
 3     .#????                          ????#.         5     4    5+     0     C
 4    ....##????                    ????##....        6     9   10+     0
 5       ..####????              ????####..           8    15   20+     1
 6        ....#####???        ???#####....            8    23   25+     0
 7         ....#######???  ???#######....            10    31   35+     0
 8      ......#########??????#########......         12    41   45+     0
Clay: you 13 + computer 14 + bowl 53 = 80.
Your move?
You shave 1 layer off ring 5: a ribbon of 1.
The computer shaves 1 layer off rings 4-6: a ribbon of 3.

                                                  thick  load holds  safe  taps
 1   ....#                                #....       1     0     5     0
 2    ..#~~                              ~~#..        3     1     5     0   Y C
 3     .#~~~~                          ~~~~#.         5     4     5     0     C
 4    .....##???                    ???##.....        5     9   10+     0
 5       ....###???              ???###....           6    14   15+     0
 6        .....####???        ???####.....            7    20   20+     0
 7         ....#######???  ???#######....            10    27   35+     1
 8      ......#########??????#########......         12    37   45+     1
Clay: you 14 + computer 17 + bowl 49 = 80.
Your move?
You shave 1 layer off rings 7-8: a ribbon of 2.
The computer taps ring 4, and listens.

                                                  thick  load holds  safe  taps
 1   ....#                                #....       1     0     5     0
 2    ..#~~                              ~~#..        3     1     5     0   Y C
 3     .#~~~~                          ~~~~#.         5     4     5     0     C
 4    .....##???                    ???##.....        5     9   10+     0     C
 5       ....###???              ???###....           6    14   15+     0
 6        .....####???        ???####.....            7    20   20+     0
 7         .....######???  ???######.....             9    27   30+     0
 8      .......########??????########.......         11    36   40+     0
Clay: you 16 + computer 17 + bowl 47 = 80.
Your move?
You tap ring 4. A dull thud: 3 of its layers are soft.
The computer shaves 3 layers off rings 6-8: a ribbon of 9.

                                                  thick  load holds  safe  taps
 1   ....#                                #....       1     0     5     0
 2    ..#~~                              ~~#..        3     1     5     0   Y C
 3     .#~~~~                          ~~~~#.         5     4     5     0     C
 4    .....##~~~                    ~~~##.....        5     9    10     0   Y C
 5       ....######              ######....           6    14    30     3
 6        ........####        ####........            4    20    20     0
 7         ........######  ######........             6    24    30     1
 8      ..........################..........          8    30    40     2
Clay: you 16 + computer 26 + bowl 38 = 80.
Your move?
You shave 3 layers off ring 5: a ribbon of 3.
The computer shaves 2 layers off ring 8: a ribbon of 2.

                                                  thick  load holds  safe  taps
 1   ....#                                #....       1     0     5     0
 2    ..#~~                              ~~#..        3     1     5     0   Y C
 3     .#~~~~                          ~~~~#.         5     4     5     0     C
 4    .....##~~~                    ~~~##.....        5     9    10     0   Y C
 5       .......###              ###.......           3    14    15     0
 6        ........####        ####........            4    17    20     0
 7         ........######  ######........             6    21    30     1
 8      ............############............          6    27    30     0
Clay: you 19 + computer 28 + bowl 33 = 80.
Your move?
You shave 1 layer off ring 7: a ribbon of 1.
The computer passes.

                                                  thick  load holds  safe  taps
 1   ....#                                #....       1     0     5     0
 2    ..#~~                              ~~#..        3     1     5     0   Y C
 3     .#~~~~                          ~~~~#.         5     4     5     0     C
 4    .....##~~~                    ~~~##.....        5     9    10     0   Y C
 5       .......###              ###.......           3    14    15     0
 6        ........####        ####........            4    17    20     0
 7         .........#####  #####.........             5    21    25     0
 8      ............############............          6    26    30     0
Clay: you 20 + computer 28 + bowl 32 = 80.
Your move? A pass now finishes the bowl.
The bowl can't spare another layer, so it's time to pass.
You pass.

                                                  thick  load holds  soft guess
 1   ....#                                #....       1     0     5     -    0%
 2    ..#~~                              ~~#..        3     1     5     2  100%
 3     .#~~~~                          ~~~~#.         5     4     5     4  100%
 4    .....##~~~                    ~~~##.....        5     9    10     3  100%
 5       .......###              ###.......           3    14    15     -    0%
 6        ........####        ####........            4    17    20     -    0%
 7         .........#####  #####.........             5    21    25     -    0%
 8      ............############............          6    26    30     -    0%
The guess is how likely the computer thought each ring was to be soft.

Clay: you 20 + computer 28 + bowl 32 = 80.
The bowl goes to the kiln. The computer wins by 8.
