# Reviews

## 2027-01-08, at 8d7da3e
**I found no bug.**

### What I tried
- 3,000 games against all three rivals, with careful, random, timid and passing play. A model that
  I wrote apart from the code checked every drawing, score, hint, warning and verdict, and the clay
  in each wreck. The computer never made a cut that it knew was fatal, and never passed while it was
  behind and had a safe cut. Its slowest reply took 0.3 s.
- The final guesses of 300 of those games, worked out again by Bayes' rule. They all agreed.
- 290 matches of 2 to 10 bowls, with `guess` typed between moves, against the same bowls played
  singly. They reached all five endings, and included the step from the largest pot to 0.
- The README's 54 wins against `--medium`, and its bluff on pot 59. Both are right.
- Wrong and repeated options, malformed and huge numbers, CR LF, a byte-order mark, a last line with
  no newline, a yes after other lines, closed input and output, and the game piped into itself.
- A line of 100 MB, which took 1.7 s and 1.1 GB. No player would meet that limit.

### For the owner to decide
Both of these are in NOTES.md, and look deliberate.

1. **`guess` can differ from what the computer believes, and its reply doesn't say so.** With
   `--pot 3 --second`, the computer taps ring 2. `guess` gives 43% for rings 2 to 8, while the
   computer has 0% for ring 2 and 50% for the rest. That keeps its secret. But a tap is also left out
   when I know that the ring is soft, and just not how soft. With `--pot 645163 --second`, type
   `cut 4-6 3`, `cut 1 3`, `tap 2`, `tap 1`, `cut 2 4`, `cut 3-5 1`, `cut 8 2`, `tap 8`, `tap 4` and
   `guess`. Ring 3 is drawn with `~~~` and marked `C`, so I know that the computer is sure of it, yet
   `guess` says `3: 67%`. Should it count what I do know of such a tap, or mark the rings that it
   leaves out?
2. **Against `--easy`, `guess` shows a bluff working that can't change a move.** With
   `--pot 59 --easy`, `tap 2`, `cut 1 1` and `guess` give `2: 65%`, but the apprentice doesn't play by
   its guesses. README.md tells a newcomer to start with that rival, and that `guess` shows whether
   a bluff is working. Should the reply, the help or README.md say that bluffing it is wasted?

## 2027-01-08, a second review, at 2732472
**I found no bug.** I looked where the review above didn't. Its two questions are still open.

### What I tried
- A real terminal: Ctrl-D at a prompt, in mid-line and between bowls, Ctrl-C, arrow keys, input that
  doesn't block, and stopping and resuming while a risky cut waits. A yes still worked after 11 minutes.
- The figures of `guess` during play, at 15,656 turns of 1,120 games, worked out again by Bayes' rule
  from just what the player knows. They all agreed.
- 510 games replayed with `hint`, `look`, `?`, `score`, `next`, `guess`, mistakes, dropped warnings and
  stray yeses between the moves, both singly and as a match's first bowl. No move or ending changed.
- 5,600 games, by a careful player, a bluffer, one who slips and one who knows the soft spots. The
  rivals rank as README.md says: the careful player won 44% against the apprentice, 27% against the
  journeyman and 6% against the master. Only the master ever collapsed a bowl. I searched the last
  8 moves of each game that it or the journeyman didn't win for a sure win that was thrown away, and
  found four (the first question below).
- 2,000 collapses, 691 of them with several rings overloaded. The X marks, the ring that folds and
  the clay in the wreck were right.
- 90,000 pots, for whether a pot's shape or the two pots before it give its soft spots away. I found
  nothing that a player could use.

### For the owner to decide
NOTES.md or README.md allows each of these, so I don't count them as bugs.

1. **The master can throw away a sure win, by tapping a ring that it could have worked out.** With
   `--pot 198`, type `cut 1-2 3`, `cut 7-8 3`, `cut 8 2`, `cut 1 2`, `tap 6`, `cut 6 4`, `cut 5 1`,
   `tap 2`, `cut 2 4`, `cut 8 3`, `cut 4-5 1`, `tap 4`, `cut 6 1`, `cut 4 2` and `tap 5`. It's 33 all, and
   both potters can tell where every soft spot is. The bowl can spare one more layer, in ring 7, which
   the computer has tapped. It taps ring 5 instead, and `cut 7 1` and `pass` beat it by 1. That was 1
   of the master's 2,400 games, and the journeyman did the like in 3 of its 2,400. NOTES.md allows such
   a tap, but doesn't say that it can cost the game. Should the computer always take a sure win?
2. **The odds on a risky cut are too hopeful in a ring that the computer has tapped.** NOTES.md says
   that they count every possible layout alike. But when the computer taps a ring and then leaves its
   `?` layers alone, they're often soft. I made the smallest risky cut in such a ring in 970 games
   against the master and the journeyman. The warnings averaged 28%, and 51% of the cuts collapsed the
   bowl. In rings that it hadn't tapped, both figures were 20%, over 1,198 games. For one such cut,
   play `--pot 379 --second`, and type `cut 6-8 2`, `cut 5 1` and `y`. The warning is `1 chance in 6`,
   and the bowl collapses. Should the warning or the help say that the odds ignore how the computer
   has played?
3. **The master can lose a bowl before I've made a move.** With `--pot 158 --second`, its first cut
   collapses the bowl, and I win without typing a line. That happens on 4 of pots 0 to 999. It also
   gambles while it's ahead: with `--pot 506`, after `tap 7` and `tap 6`, it leads by 5 and collapses
   the bowl with a cut that's fatal in 2 layouts of 7. Against the careful player, 30 of its 33 losses
   in 600 games were its own collapses. README.md says that it may gamble. Should it, so early?
