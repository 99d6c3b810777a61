One More Clay Ribbon, pot 7
Trim more clay than the computer does. Whoever collapses the bowl loses.
  cut 2-4 1   shave 1 layer off each of rings 2 to 4 (up to 3 rings, any depth)
  tap 5       spend your turn to learn whether ring 5 has a soft spot
  pass        two passes in a row finish the bowl
  help        the full rules, and the other commands

# firm   ~ soft   ? may be soft   . trimmed   taps: Y yours, C the computer's

                                                  thick  load holds  safe  taps
 1 #######                                #######     7     0    35     6
 2   ##????                              ????##       6     7   10+     0
 3  #####????                          ????#####      9    13   25+     2
 4   #######????                    ????#######      11    22   35+     2
 5    #########????              ????#########       13    33   45+     2
 6    ############????        ????############       16    46   60+     2
 7      #############????  ????#############         17    62   65+     0
 8    ################????????################       20    79   80+     0
Clay: you 0 + computer 0 + bowl 99 = 99.
Your move?
You shave 1 layer off ring 1: a ribbon of 1.
The computer shaves 2 layers off rings 4-6: a ribbon of 6.

                                                  thick  load holds  safe  taps
 1 .######                                ######.     6     0    30     5
 2   ##????                              ????##       6     6   10+     0
 3  #####????                          ????#####      9    12   25+     2
 4   ..#####????                    ????#####..       9    21   25+     0
 5    ..#######????              ????#######..       11    30   35+     1
 6    ..##########????        ????##########..       14    41   50+     1
 7      #############????  ????#############         17    55   65+     2
 8    ################????????################       20    72   80+     1
Clay: you 1 + computer 6 + bowl 92 = 99.
Your move?
That cut is sure to collapse the bowl. Cut anyway? (y/n)
You lift the tool. Your move?

                                                  thick  load holds  safe  taps
 1 .######                                ######.     6     0    30     5
 2   ##????                              ????##       6     6   10+     0
 3  #####????                          ????#####      9    12   25+     2
 4   ..#####????                    ????#####..       9    21   25+     0
 5    ..#######????              ????#######..       11    30   35+     1
 6    ..##########????        ????##########..       14    41   50+     1
 7      #############????  ????#############         17    55   65+     2
 8    ################????????################       20    72   80+     1
Clay: you 1 + computer 6 + bowl 92 = 99.
Your move?

                                                  thick  load holds  safe  taps
 1 .######                                ######.     6     0    30     5
 2   ##????                              ????##       6     6   10+     0
 3  #####????                          ????#####      9    12   25+     2
 4   ..#####????                    ????#####..       9    21   25+     0
 5    ..#######????              ????#######..       11    30   35+     1
 6    ..##########????        ????##########..       14    41   50+     1
 7      #############????  ????#############         17    55   65+     2
 8    ################????????################       20    72   80+     1
Clay: you 1 + computer 6 + bowl 92 = 99.
Your move?
That cut is sure to collapse the bowl. Cut anyway? (y/n)
That cut is sure to collapse the bowl. Cut anyway? (y/n)
You shave 8 layers off rings 6-8: a ribbon of 24.

                                                  thick  load holds  soft guess
 1 .######                                ######.     6     0    30     -    0%
 2   ######                              ######       6     6    30     -   43%
 3  #########                          #########      9    12    45     -   43%
 4   ..#######~~                    ~~#######..       9    21    35     2   43%
 5    ..###########              ###########..       11    30    55     -   43%
 6    ..........XXXXXX        XXXXXX..........        6    41    30     -   43%
 7      ........XXXXXXXXX  XXXXXXXXX........          9    47    30     3   43%
 8    ........XXXXXXXXXXXXXXXXXXXXXXXX........       12    56    40     4   43%
The guess is how likely the computer thought each ring was to be soft.

Ring 6 carries 41, but holds only 30. It sags, leans, and folds.

                         %%
                    %%%%%%%%%%%%
                 %%%%%%%%%%%%%%%%%%
                %%%%%%%%%%%%%%%%%%%%
                %%%%%%%%%%%%%%%%%%%%
                %%%%%%%%%%%%%%%%%%%%
 7              #########%%#########
 8            ########################

Clay: you 25 + computer 6 + bowl 68 = 99.
You collapsed the bowl, so the computer wins.
