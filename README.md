# One More Clay Ribbon

This is a game for the terminal, in which you and the computer take turns trimming one clay bowl.
Each layer that you shave off scores 1, but every ring of the wall still has to hold up the clay
above it, and some rings hide soft spots. Whoever collapses the bowl loses. If it stands until you
both pass, the most clay wins.

Build it, and then start it in any of these ways:

    stet build -o tmp/ribbon
    tmp/ribbon --easy            # the gentlest rival, and the one to start with
    tmp/ribbon --medium          # a stronger one
    tmp/ribbon                   # the strongest
    tmp/ribbon --pot 7 --second  # the same pot every time, and the computer starts
    tmp/ribbon --match 4         # a match of up to 4 bowls, against any of the rivals

## How to play
The bowl has 8 rings, numbered from the rim. A layer weighs 1, and each firm layer of a ring holds
up 5, so thinning the top allows deeper cuts below, for your rival too. Three of rings 2 to 8 hide
soft spots, of 2, 3 and 4 layers, which hold up nothing.

| Type | To |
|-|-|
| `cut 2-4 1`, `cut 6 2` | shave that many layers off each of up to 3 neighboring rings |
| `tap 5` | learn how soft a ring is. Your rival sees only where you tapped |
| `pass` | do nothing. Two passes in a row finish the bowl |
| `guess` | see what the computer makes of your play |
| `hint`, `look`, `help`, `quit` | name your biggest safe cut, draw the bowl, read the rules or leave |

Only a cut, a tap or a pass spends your turn.

### A short game
Run `tmp/ribbon --pot 12 --easy`, and type `tap 3`, `cut 5 4` and `y`. Your screen will show this:

    One More Clay Ribbon, pot 12
    Trim more clay than the computer does. Whoever collapses the bowl loses.
      cut 2-4 1   shave 1 layer off each of rings 2 to 4 (up to 3 rings, any depth)
      tap 5       spend your turn to learn whether ring 5 has a soft spot
      pass        two passes in a row finish the bowl
      help        the full rules, and the other commands

    # firm   ~ soft   ? may be soft   . trimmed   taps: Y yours, C the computer's

                                                      thick  load holds  safe  taps
     1   #####                                #####       5     0    25     4
     2  ###????                              ????###      7     5   15+     2
     3  #####????                          ????#####      9    12   25+     2
     4   #######????                    ????#######      11    21   35+     2
     5      #######????              ????#######         11    32   35+     0
     6       #########????        ????#########          13    43   45+     0
     7     ##############????  ????##############        18    56   70+     2
     8   #################????????#################      21    74   85+     2
    Clay: you 0 + computer 0 + bowl 95 = 95.
    Your move?
    tap 3
    You tap ring 3. A dull thud: 4 of its layers are soft.
    The computer shaves 2 layers off rings 2-4: a ribbon of 6.

                                                      thick  load holds  safe  taps
     1   #####                                #####       5     0    25     4
     2  ..##???                              ???##..      5     5   10+     1
     3  ..###~~~~                          ~~~~###..      7    10    15     1   Y
     4   ..######???                    ???######..       9    17   30+     2
     5      ########???              ???########         11    26   40+     2
     6       ##########???        ???##########          13    37   50+     2
     7     ###############???  ???###############        18    50   75+     5
     8   ##################??????##################      21    68   90+     4
    Clay: you 0 + computer 6 + bowl 89 = 95.
    Your move?
    cut 5 4
    The wall trembles: 1 chance in 3 of a collapse. Cut anyway? (y/n)
    y
    You shave 4 layers off ring 5: a ribbon of 4.

                                                      thick  load holds  soft guess
     1   #####                                #####       5     0    25     -    0%
     2  ..#####                              #####..      5     5    25     -   43%
     3  ..###~~~~                          ~~~~###..      7    10    15     4   40%
     4   ..#########                    #########..       9    17    45     -   43%
     5      ....XXXXXXX              XXXXXXX....          7    26    25     2   43%
     6       #############        #############          13    33    65     -   43%
     7     ##################  ##################        18    46    90     -   43%
     8   ##################~~~~~~##################      21    64    90     3   43%
    The guess is how likely the computer thought each ring was to be soft.

    Ring 5 carries 26, but holds only 25. It sags, leans, and folds.

                             %%
                        %%%%%%%%%%%%
                     %%%%%%%%%%%%%%%%%%
                  %%%%%%%%%%%%%%%%%%%%%%%%
     6       #############%%%%%%%%#############
     7     ##################%%##################
     8   ##########################################

    Clay: you 4 + computer 6 + bowl 85 = 95.
    You collapsed the bowl, so the computer wins.

The drawing is a slice through the bowl, so each ring's layers appear on both sides, with one
character for each layer.

| Mark | What it means |
|-|-|
| `#` | The layer is firm. |
| `~` | The layer is soft. |
| `?` | The layer may be soft, for all that you know. |
| `.` | The layer has been shaved off. |
| `X` | The ring carried more than it could hold. |
| `%` | This clay fell when the bowl collapsed. |

| Column | What it shows |
|-|-|
| `thick` | This is the number of layers in the ring. |
| `load` | This is the weight of the clay above it. |
| `holds` | The ring can surely carry this much. A `+` means that it may carry more. |
| `safe` | You can surely take this many layers from that ring alone. |
| `taps` | A `Y` means that you've tapped the ring, and a `C` that the computer has. |
| `soft` | At the end, this is how many of the ring's layers were really soft. |
| `guess` | At the end, this is how likely the computer thought the ring was to be soft. |

### Risky cuts
If a cut might collapse the bowl, you're given the odds and asked first. The odds ignore how the
computer has played, and a ring that it has tapped and then left alone is often soft. So if the cut
could break a ring that's marked `C`, you're cautioned that they may be worse.

### Bluffing
The computer watches what you cut after you tap, and what you leave. Shy away from a ring that you
know is firm, and it may believe that the ring is soft. `guess` shows whether that's working. Run
`tmp/ribbon --pot 59`, and type `tap 2`, `cut 1 1` and `guess`:

    How likely each ring is to be soft, as the computer reads your play:
    1: 0%  2: 65%  3: 39%  4: 39%  5: 39%  6: 39%  7: 39%  8: 39%

`guess` won't tell you what the computer's own taps found. A ring that's marked `C` counts as
untapped until you know just how soft it is, so the computer may know better than `guess` shows. The
reply names those rings. Run `tmp/ribbon --pot 3 --second`, and type `tap 5` and `guess`:

    How likely each ring is to be soft, as the computer reads your play:
    1: 0%  2: 43%  3: 43%  4: 43%  5: 43%  6: 43%  7: 43%  8: 43%
    This leaves out what the computer heard in rings 2, 7.

The rival of `--easy` doesn't play by these guesses, so bluffing it is wasted, and `guess` says so.

### A match
`--match N` plays up to N bowls, from 2 to 10, on pots with consecutive numbers. You take turns to
start. You each keep the clay that you scored from a bowl, but whoever collapses it keeps none. Most
bowls wins, and then most clay kept. The match stops early once a lead in bowls is more than the
bowls left.

A match has two more commands. `next` starts the next bowl, and `score` shows the card, which also
follows each bowl. Run `tmp/ribbon --match 2 --pot 41`, and type `cut 1 4`, `next`, `cut 6-8 8` and
`y`. The match ends like this:

    Bowl 1, pot 41: you 4, computer 0. The computer collapsed it.
    Bowl 2, pot 42: you 0, computer 6. You collapsed it.
    Bowls: you 1, computer 1, drawn 0. Kept: you 4, computer 6.
    The computer wins the match on clay.

### The rivals
A *layout* is one way that the soft spots could lie.

- The **apprentice** of `--easy` makes only safe cuts, and doesn't look ahead.
- The **journeyman** of `--medium` makes only safe cuts too, and looks ahead on just the three
  layouts that it thinks likeliest. Someone who plays as the apprentice does wins 54 of pots 0 to
  199 against it, starting the even ones.
- The **master** is the default. It looks ahead on every possible layout, and may gamble while it
  has scored less than you in the bowl.

A *winning last cut* is a safe cut that leaves the computer ahead, when it can tell beforehand that
the bowl then couldn't spare another layer. The master and the journeyman always make one, unless a
pass wins at once. They may still miss a longer win.

## What's proved
`stet prove` shows that these hold in every game. They're about the moves and the numbers, and not
the words or the drawings.

- **No clay is lost.** The two scores and the bowl always add up to the starting amount. A cut takes
  just the layers that it names, and its potter scores them all.
- **The bowl collapses exactly when a ring carries more than it holds,** and whoever made that cut
  loses. Otherwise two passes in a row finish it, and the most clay wins. A new bowl always stands.
- **Only a move changes the bowl.** A line that costs no turn leaves it, the scores, the taps and
  the computer's guesses as they were. No line changes your rival.
- **Taps are secret.** Until the bowl is over, the computer knows only what you both see and what
  its own taps found, and you're shown only what you both see and what yours found. `guess` adds how
  it reads your moves, and counts one of its taps just when you can already tell what that found.
- **The advice is exact,** given your taps and the loads that the bowl has held. A cut is judged safe
  just when it would stand in every possible layout, and no other is made without your yes. The odds
  count those layouts. The search behind `hint` finds a biggest safe cut if there is one, and the
  numbers behind `safe`, `~`, `?` and `+` are right.
- **The rivals keep to their limits.** Only the master gambles, and only while it's behind. The
  apprentice can't be bluffed, and the other two never miss a winning last cut, unless a pass wins.
- **Each bowl of a match goes as a single game would,** and goes on the card once. The match ends
  and is won by the rules above, going by the card's totals. Stopping early never changes the winner.
- **No game has an endless run of moves,** and the computer always finds one that's allowed. No input
  crashes the program, except a line that's too long to fit in memory.

## What's only tested
`stet test --scripts` checks the rest on examples and on generated games.

- Your commands and options are read correctly, so you get the pot, the rival, the match and the
  starter that you asked for. The exit codes are right.
- The words and drawings match the game, including the last profile, the verdicts, the replies
  between bowls and the examples on this page. Drawings, hints, warnings and the rings that `guess`
  leaves out are compared with a plain model of what you can work out.
- A caution, an offer to take a chance and the line about a wasted bluff each come just when due.
- The odds are fair: each layout is counted once, and is thrown about as often as any other.
- The computer guesses sensibly from what it knows, and plays well, including the 54 wins above.
- The card's totals add up.
