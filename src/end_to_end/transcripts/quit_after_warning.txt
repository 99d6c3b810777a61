One More Clay Ribbon, bowl 1 of 2, pot 8
Trim more clay than the computer does. Whoever collapses the bowl loses.
  cut 2-4 1   shave 1 layer off each of rings 2 to 4 (up to 3 rings, any depth)
  tap 5       spend your turn to learn whether ring 5 has a soft spot
  pass        two passes in a row finish the bowl
  help        the full rules, and the other commands

# firm   ~ soft   ? may be soft   . trimmed   taps: Y yours, C the computer's
The computer shaves 6 layers off ring 1: a ribbon of 6.

                                                  thick  load holds  safe  taps
 1 ......#                                #......     1     0     5     0
 2  ###????                              ????###      7     1   15+     2
 3   ####????                          ????####       8     8   20+     2
 4   #######????                    ????#######      11    16   35+     3
 5     ########????              ????########        12    27   40+     2
 6       #########????        ????#########          13    39   45+     1
 7      #############????  ????#############         17    52   65+     2
 8    ################????????################       20    69   80+     2
Clay: you 0 + computer 6 + bowl 89 = 95.
Your move?
That cut is sure to collapse the bowl. Cut anyway? (y/n)
You leave the bowl on the wheel. Clay: you 0 + computer 6 + bowl 89 = 95.
You leave the match unfinished.
