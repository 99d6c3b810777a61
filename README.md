# One More Clay Ribbon

You and the computer take turns trimming one bowl. Each layer of clay that you shave off scores 1,
but every ring of the wall still has to hold up the clay above it. Whoever collapses the bowl loses.

    stet build -o tmp/ribbon
    tmp/ribbon                   # a new pot
    tmp/ribbon --easy            # a gentler rival, and the one to start with
    tmp/ribbon --medium          # a rival between that one and the default
    tmp/ribbon --pot 7 --second  # the same pot every time, and the computer starts
    tmp/ribbon --match 4         # a match of up to 4 bowls, against any of the rivals

## How to play
The bowl has 8 rings, numbered from the rim. A layer weighs 1, and each firm layer of a ring holds
up 5, so thinning the top allows deeper cuts below, for your rival too. Three of rings 2 to 8 hide
soft spots, of 2, 3 and 4 layers, which hold up nothing.

| Type | To |
|-|-|
| `cut 2-4 1`, `cut 6 2` | shave that many layers off each of up to 3 neighboring rings |
| `tap 5` | spend your turn to learn how soft a ring is. Your rival sees only where you tapped |
| `pass` | do nothing. After two passes in a row, the most clay wins |
| `guess` | see what the computer makes of your play. It costs no turn |
| `hint`, `look`, `help`, `quit` | name your biggest safe cut, draw the bowl, read the rules or leave |

If a cut might collapse the bowl, you're given the odds and asked first. The game ends with a profile
that shows the soft spots, what the computer had guessed, and any collapse.

The odds ignore how the computer has played, and a ring that it has tapped and then left alone is
often soft. So if the cut could break a ring that's marked `C`, you're told that they may be worse.

The computer watches what you cut after you tap, and what you leave. Shy away from a ring that you
know is firm, and it may believe that the ring is soft. `guess` shows whether that's working. On
pot 59, after `tap 2` and `cut 1 1`:

    How likely each ring is to be soft, as the computer reads your play:
    1: 0%  2: 65%  3: 39%  4: 39%  5: 39%  6: 39%  7: 39%  8: 39%

It won't tell you what the computer's own taps found. A ring that's marked `C` counts as untapped
until you know just how soft it is, so the computer may know better than `guess` shows. A line after
the figures names those rings:

    This leaves out what the computer heard in rings 2, 3, 7.

The apprentice doesn't play by these guesses, so bluffing it is wasted. With `--easy`, the reply to
`guess` ends by saying so.

## A match
`--match N` plays up to N bowls, from 2 to 10, on pots with consecutive numbers. You take turns to
start. You each keep the clay that you scored from a bowl, but whoever collapses it keeps none. Most
bowls wins, and then most clay kept. The match stops early once a lead in bowls is more than the
bowls left.

The card follows each bowl, and `score` shows it at any time. Type `next` for the next bowl.

    Bowl 1, pot 7: you 31, computer 28. You won.
    Bowl 2, pot 8: you 0, computer 9. You collapsed it.
    Bowls: you 1, computer 1, drawn 0. Kept: you 31, computer 37.

## The rivals
The default is a master, who looks ahead on every layout that the soft spots could have, and may
gamble while it has scored less than you in the bowl. The journeyman of `--medium` looks ahead on
only the three layouts that it thinks likeliest, and makes only safe cuts. The apprentice of
`--easy` makes only safe cuts too, and doesn't look ahead.

A *winning last cut* is a safe cut that leaves the computer ahead, when it can tell beforehand that
the bowl then couldn't spare another layer. The master and the journeyman always make one, unless a
pass wins at once. They may still miss a longer win.

Someone who plays as the apprentice does wins 54 of pots 0 to 199 against the journeyman, starting
the even ones.

## What's proved
The proofs cover the moves and the numbers. Reading what you type, and putting the answers into
words and drawings, are only tested. Below, a *layout* is one way that the soft spots could lie, and
the computer's *hunches* are how likely it thinks each layout is, from your play.

**The rules**
- The two scores and the clay in the bowl always add up to the starting amount.
- A cut takes just the layers that it names, and its potter scores them all.
- A refused move, or any other line that costs no turn, leaves the bowl, the scores, the taps and
  the hunches as they were.
- No line that you type changes which rival you face.
- `guess` only prints its reply, and drops a risky cut that's waiting. It changes nothing else.
- The bowl collapses exactly when a ring carries more than its strength allows, and whoever made
  that cut loses. Otherwise two passes in a row finish it, and the most clay wins.
- A line that spends your turn makes just the move that it was read as, and then the computer makes
  one move if the game is still on.
- A new bowl stands wherever its soft spots are, no game has an endless run of moves, and the
  computer always comes to a decision.
- No input crashes the program, except a line that's too long to fit in memory.

**Who knows what**
- Each potter is told the softness of just the rings that they have tapped. While the bowl stands,
  moving the other spots would change nothing that they're told about it.
- The computer chooses its move from what it's been told and from its hunches, and makes that move.
- Only your moves change its hunches. It watches each one, and sees only what you both see.
- While the game is on, the drawings, hints, warnings and other replies come only from what you've
  been told and from the moves. `guess` also uses the hunches, and which rival you chose.
- `guess` counts what a tap of the computer's found just when you can already tell exactly how soft
  that ring is.

**The advice**
- The real layout always counts as possible. Another is ruled out just when one of your own taps
  contradicts it, or the bowl has held a load that it couldn't have.
- A cut is judged safe exactly when it can be made and the bowl would stand in every possible
  layout. Any other cut is refused, or made only by a yes on the line after its warning.
- The odds count the possible layouts, and those in which the cut would collapse the bowl.
- A cut is judged able to break a ring exactly when it would overload that ring in a possible
  layout. Whether that earns a caution before the odds is only tested.
- If any cut is safe, the search behind `hint` finds a safe cut, and no safe cut is bigger.
- Each ring's deepest safe cut, and the least and the most that it could be soft, are exact. These
  are the numbers behind `safe`, `~`, `?` and `+`.

**The rivals**
- The computer only chooses moves that are allowed. The apprentice and the journeyman only choose
  safe cuts, and so does the master unless it has scored less than you in this bowl.
- The apprentice's moves don't depend on its hunches.
- The computer never collapses a bowl in which it's level or ahead.
- The computer passes whenever that wins at once. Otherwise the master and the journeyman make a
  winning last cut whenever there is one.

**A match**
- Each bowl starts as a new single game on its pot, against the same rival. Nothing that was learned
  in an earlier bowl carries over.
- During a bowl, `score`, `next` and `help` only reply, and drop a risky cut that's waiting. Any other
  line does and prints just what it would in that single game, before the match adds its own lines.
- Between bowls, only `next` starts a bowl, and no other line changes the card.
- A bowl goes on the card once, when it's finished, and counts as one win or one draw. Its potters
  keep what they scored, except that whoever collapsed it keeps none.
- Unless you leave, the match ends just after its last bowl, or once a lead in bowls is more than
  the bowls left. The card's totals decide it: most bowls wins, and then most clay kept. Adding up
  each potter's totals is only tested.
- Stopping early never changes the winner, however the other bowls would have gone.

## What's only tested
- Reading commands and options, the exit codes, the wording and the drawings. Generated games check
  each `~`, `?`, `+`, column of numbers, hint and warning against a plain model of what you can work
  out.
- That you get the pot, the rival and the match that you asked for.
- That the right potter starts. In a match, you take turns.
- The profile at the end of a bowl, including that its guesses use only what the computer knew.
- That the verdict of a bowl or a match names the potter who won.
- That a hint with no safe cut to name offers a tap or a gamble just when some cut could stand.
- That the odds are fair: each layout is counted once, and is thrown about as often as any other.
- How the computer's hunches change, and how well it guesses and plays, including the 54 above.
- Turning the hunches into percentages, for `guess` and at the end.
- Naming the rings that `guess` leaves out. Generated games check them against the plain model.
- That `guess` calls a bluff wasted just when you face the apprentice.
- The replies between bowls, and the card's lines and totals. Generated matches check the totals
  against the verdicts and scores of single games.
