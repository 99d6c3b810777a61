One More Clay Ribbon, pot 7
Trim more clay than the computer does. Whoever collapses the bowl loses.
  cut 2-4 1   shave 1 layer off each of rings 2 to 4 (up to 3 rings, any depth)
  tap 5       spend your turn to learn whether ring 5 has a soft spot
  pass        two passes in a row finish the bowl
  help        the full rules, and the other commands

# firm   ~ soft   ? may be soft   . trimmed   taps: Y yours, C the computer's

                                                  thick  load holds  safe  taps
 1 #######                                #######     7     0    35     6
 2   ##????                              ????##       6     7   10+     0
 3  #####????                          ????#####      9    13   25+     2
 4   #######????                    ????#######      11    22   35+     2
 5    #########????              ????#########       13    33   45+     2
 6    ############????        ????############       16    46   60+     2
 7      #############????  ????#############         17    62   65+     0
 8    ################????????################       20    79   80+     0
Clay: you 0 + computer 0 + bowl 99 = 99.
Your move?
Say which rings and how deep, as in cut 2-4 1 or cut 6 2.
Say which rings and how deep, as in cut 2-4 1 or cut 6 2.
Say which ring, as in tap 5.
The rings run from 1 at the rim to 8 at the foot.
The rings run from 1 at the rim to 8 at the foot.
Your tool spans 3 rings at most.
A cut takes at least 1 layer from each ring, and has to leave at least 1.
A cut takes at least 1 layer from each ring, and has to leave at least 1.
That would go right through the wall. Leave at least 1 layer.
Try cut 2-4 1, tap 5, pass, hint, look, help or quit.
Try cut 2-4 1, tap 5, pass, hint, look, help or quit.
Try cut 2-4 1, tap 5, pass, hint, look, help or quit.
You tap ring 2. A clear note: it's firm right through.
The computer shaves 2 layers off rings 4-6: a ribbon of 6.

                                                  thick  load holds  safe  taps
 1 #######                                #######     7     0    35     6
 2   ######                              ######       6     7    30     4   Y
 3  #####????                          ????#####      9    13   25+     2
 4   ..#####????                    ????#####..       9    22   25+     0
 5    ..#######????              ????#######..       11    31   35+     0
 6    ..##########????        ????##########..       14    42   50+     1
 7      #############????  ????#############         17    56   65+     1
 8    ################????????################       20    73   80+     1
Clay: you 0 + computer 6 + bowl 93 = 99.
Your move?
You've already tapped that ring.
You shave 1 layer off rings 7-8: a ribbon of 2.
The computer shaves 6 layers off ring 1: a ribbon of 6.

                                                  thick  load holds  safe  taps
 1 ......#                                #......     1     0     5     0
 2   ######                              ######       6     1    30     5   Y
 3  #####????                          ????#####      9     7   25+     3
 4   ..#####????                    ????#####..       9    16   25+     1
 5    ..#######????              ????#######..       11    25   35+     2
 6    ..##########????        ????##########..       14    36   50+     2
 7      .############????  ????############.         16    50   60+     2
 8    .###############????????###############.       19    66   75+     1
Clay: you 2 + computer 12 + bowl 85 = 99.
Your move?
You leave the bowl on the wheel. Clay: you 2 + computer 12 + bowl 85 = 99.
