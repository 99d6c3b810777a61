One More Clay Ribbon, bowl 1 of 3, pot 7
Trim more clay than the computer does. Whoever collapses the bowl loses.
  cut 2-4 1   shave 1 layer off each of rings 2 to 4 (up to 3 rings, any depth)
  tap 5       spend your turn to learn whether ring 5 has a soft spot
  pass        two passes in a row finish the bowl
  help        the full rules, and the other commands

# firm   ~ soft   ? may be soft   . trimmed   taps: Y yours, C the computer's

                                                  thick  load holds  safe  taps
 1 #######                                #######     7     0    35     6
 2   ##????                              ????##       6     7   10+     0
 3  #####????                          ????#####      9    13   25+     2
 4   #######????                    ????#######      11    22   35+     2
 5    #########????              ????#########       13    33   45+     2
 6    ############????        ????############       16    46   60+     2
 7      #############????  ????#############         17    62   65+     0
 8    ################????????################       20    79   80+     0
Clay: you 0 + computer 0 + bowl 99 = 99.
Your move?
That cut is sure to collapse the bowl. Cut anyway? (y/n)
You and the computer take turns at one bowl. Each layer you shave off scores 1.
A ring carries all the clay above it, and each of its firm layers holds up 5,
so thinning the top allows deeper cuts below. If a ring carries more than it
holds, the bowl collapses and whoever made that cut loses.

Three of rings 2 to 8 hide soft spots, of 2, 3 and 4 layers, which hold nothing.
A tap tells you about one ring. Your rival sees where you tapped but not what
you heard, and watches what you cut next. You can bluff.

  cut 2-4 1   shave 1 layer off each of rings 2 to 4 (3 rings at most)
  cut 6 2     shave 2 layers off ring 6
  tap 5       learn whether ring 5 has a soft spot
  pass        after two passes in a row, the most clay wins
  hint        name the biggest cut that you know is safe
  guess       see what the computer makes of your play
  look        draw the bowl again
  quit        leave the game
c, t, p, l and q are short for those.

  thick       the ring's layers
  load        the clay above it
  holds       the most it can carry, with + if it may be more
  safe        the layers you can surely take from that ring alone
# firm   ~ soft   ? may be soft   . trimmed   taps: Y yours, C the computer's

In a match, you take turns to start. Most bowls wins, and then most clay kept.
You each keep the clay you scored from a bowl, but whoever collapses it keeps
none. The match stops early once a lead in bowls is more than the bowls left.

  score       show the card: each finished bowl, and the totals
  next        start the next bowl, once this one is finished
Try cut 2-4 1, tap 5, pass, hint, look, help or quit.
That cut is sure to collapse the bowl. Cut anyway? (y/n)
You shave 8 layers off rings 6-8: a ribbon of 24.

                                                  thick  load holds  soft guess
 1 #######                                #######     7     0    35     -    0%
 2   ######                              ######       6     7    30     -   43%
 3  #########                          #########      9    13    45     -   43%
 4   #########~~                    ~~#########      11    22    45     2   43%
 5    #############              #############       13    33    65     -   43%
 6    ........XXXXXXXX        XXXXXXXX........        8    46    40     -   43%
 7      ........XXXXXXXXX  XXXXXXXXX........          9    54    30     3   43%
 8    ........XXXXXXXXXXXXXXXXXXXXXXXX........       12    63    40     4   43%
The guess is how likely the computer thought each ring was to be soft.

Ring 6 carries 46, but holds only 40. It sags, leans, and folds.

                     %%%%%%%%%%
                  %%%%%%%%%%%%%%%%
                %%%%%%%%%%%%%%%%%%%%
                %%%%%%%%%%%%%%%%%%%%
                %%%%%%%%%%%%%%%%%%%%
                %%%%%%%%%%%%%%%%%%%%
 7              #########%%#########
 8            ########################

Clay: you 24 + computer 0 + bowl 75 = 99.
You collapsed the bowl, so the computer wins.

Bowl 1, pot 7: you 0, computer 0. You collapsed it.
Bowls: you 0, computer 1, drawn 0. Kept: you 0, computer 0.
Type next for bowl 2 of 3, or quit.
Type next for bowl 2 of 3, or quit.
Type next for bowl 2 of 3, or quit.
You leave the match unfinished.
