One More Clay Ribbon, bowl 1 of 2, pot 41
Trim more clay than the computer does. Whoever collapses the bowl loses.
  cut 2-4 1   shave 1 layer off each of rings 2 to 4 (up to 3 rings, any depth)
  tap 5       spend your turn to learn whether ring 5 has a soft spot
  pass        two passes in a row finish the bowl
  help        the full rules, and the other commands

# firm   ~ soft   ? may be soft   . trimmed   taps: Y yours, C the computer's

                                                  thick  load holds  safe  taps
 1 #######                                #######     7     0    35     6
 2   ##????                              ????##       6     7   10+     0
 3   ####????                          ????####       8    13   20+     1
 4   #######????                    ????#######      11    21   35+     2
 5     ########????              ????########        12    32   40+     1
 6       #########????        ????#########          13    44   45+     0
 7     ##############????  ????##############        18    57   70+     2
 8   #################????????#################      21    75   85+     2
Clay: you 0 + computer 0 + bowl 96 = 96.
Your move?
You shave 4 layers off ring 1: a ribbon of 4.
The computer shaves 2 layers off rings 1-3: a ribbon of 6.

                                                  thick  load holds  soft guess
 1 ......#                                #......     1     0     5     -    0%
 2   ..XXXX                              XXXX..       4     1     0     4   43%
 3   ..######                          ######..       6     5    30     -   43%
 4   #########~~                    ~~#########      11    11    45     2   43%
 5     ############              ############        12    22    60     -   43%
 6       #############        #############          13    34    65     -   43%
 7     ###############~~~  ~~~###############        18    47    75     3   43%
 8   ##########################################      21    65   105     -   43%
The guess is how likely the computer thought each ring was to be soft.

Ring 2 carries 1, but holds only 0. It sags, leans, and folds.

 3     ######                          ######
 4   ###########                    ###########
 5     ############              ############
 6       #############%%%%%%%%#############
 7     ##################%%##################
 8   ##########################################

Clay: you 4 + computer 6 + bowl 86 = 96.
The computer collapsed the bowl, so you win!

Bowl 1, pot 41: you 4, computer 0. The computer collapsed it.
Bowls: you 1, computer 0, drawn 0. Kept: you 4, computer 0.
Type next for bowl 2 of 2, or quit.

Bowl 2 of 2, pot 42
The computer shaves 2 layers off rings 5-7: a ribbon of 6.

                                                  thick  load holds  safe  taps
 1   #####                                #####       5     0    25     4
 2   ##????                              ????##       6     5   10+     1
 3  #####????                          ????#####      9    11   25+     2
 4    ######????                    ????######       10    20   30+     2
 5     ..######????              ????######..        10    30   30+     0
 6     ..#########????        ????#########..        13    40   45+     1
 7     ..############????  ????############..        16    53   60+     1
 8   #################????????#################      21    69   85+     3
Clay: you 0 + computer 6 + bowl 90 = 96.
Your move?
That cut is sure to collapse the bowl. Cut anyway? (y/n)
You shave 8 layers off rings 6-8: a ribbon of 24.

                                                  thick  load holds  soft guess
 1   #####                                #####       5     0    25     -    0%
 2   ######                              ######       6     5    30     -   43%
 3  ######~~~                          ~~~######      9    11    30     3   43%
 4    ##########                    ##########       10    20    50     -   43%
 5     ..##########              ##########..        10    30    50     -   43%
 6     ..........XXXXX        XXXXX..........         5    40    25     -   43%
 7     ..........XXXXXXXX  XXXXXXXX..........         8    45    30     2   43%
 8   ........XXXXXXXXXXXXXXXXXXXXXXXXXX........      13    53    45     4   43%
The guess is how likely the computer thought each ring was to be soft.

Ring 6 carries 40, but holds only 25. It sags, leans, and folds.

                        %%%%
                    %%%%%%%%%%%%
                 %%%%%%%%%%%%%%%%%%
                 %%%%%%%%%%%%%%%%%%
                 %%%%%%%%%%%%%%%%%%
                 %%%%%%%%%%%%%%%%%%
 7               ########%%########
 8           ##########################

Clay: you 24 + computer 6 + bowl 66 = 96.
You collapsed the bowl, so the computer wins.

Bowl 1, pot 41: you 4, computer 0. The computer collapsed it.
Bowl 2, pot 42: you 0, computer 6. You collapsed it.
Bowls: you 1, computer 1, drawn 0. Kept: you 4, computer 6.
The computer wins the match on clay.
