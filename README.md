# One More Clay Ribbon

You and the computer take turns trimming one bowl. Each layer of clay that you shave off scores 1,
but every ring of the wall still has to hold up the clay above it. Whoever collapses the bowl loses.

    stet build -o tmp/ribbon
    tmp/ribbon                   # a new pot
    tmp/ribbon --easy            # a gentler rival, and the one to start with
    tmp/ribbon --pot 7 --second  # the same pot every time, and the computer starts

## How to play
The bowl has 8 rings, numbered from the rim. A layer weighs 1, and each firm layer of a ring holds
up 5, so thinning the top allows deeper cuts below, for your rival too. Three of rings 2 to 8 hide
soft spots, of 2, 3 and 4 layers, which hold up nothing.

| Type | To |
|-|-|
| `cut 2-4 1`, `cut 6 2` | shave that many layers off each of up to 3 neighboring rings |
| `tap 5` | spend your turn to learn how soft a ring is. Your rival sees only where you tapped |
| `pass` | do nothing. After two passes in a row, the most clay wins |
| `hint`, `look`, `help`, `quit` | name your biggest safe cut, draw the bowl, read the rules or leave |

If a cut might collapse the bowl, you're given the odds and asked first. The game ends with a profile
that shows the soft spots, what the computer had guessed, and any collapse.

The computer watches what you cut after you tap, and what you leave. Shy away from a ring that you
know is firm, and it may believe that the ring is soft.

## What's proved
- The two scores and the clay in the bowl always add up to the starting amount.
- A cut takes just the layers that it names, and its potter scores them all. A refused move leaves
  the game as it was.
- The bowl collapses exactly when a ring carries more than its strength allows, and whoever made
  that cut loses.
- The computer is handed its own view of the game, which has the softness of just the rings that it
  has tapped. While the bowl stands, moving the other spots would change nothing in that view.
- A new bowl stands wherever its soft spots are, and a cut that's judged safe never collapses it.
- No game has an endless run of moves.

## What's only tested
- That you're asked before each cut that isn't judged safe, and that the odds, the hint and the
  `safe` column are right.
- That neither the computer's hunches nor the printed lines give away an untapped spot.
- Reading commands, the drawings, finishing by two passes, and who wins on points.
- How well the computer guesses and plays. That its move is allowed is also checked on every turn.
