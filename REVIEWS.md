# Reviews

## 2027-01-08, at 8d7da3e
**I found no bug.**

### What I tried
- 3,000 games against all three rivals, with careful, random, timid and passing play. A model that
  I wrote apart from the code checked every drawing, score, hint, warning and verdict, and the clay
  in each wreck. The computer never made a cut that it knew was fatal, and never passed while it was
  behind and had a safe cut. Its slowest reply took 0.3 s.
- The final guesses of 300 of those games, worked out again by Bayes' rule. They all agreed.
- 290 matches of 2 to 10 bowls, with `guess` typed between moves, against the same bowls played
  singly. They reached all five endings, and included the step from the largest pot to 0.
- The README's 54 wins against `--medium`, and its bluff on pot 59. Both are right.
- Wrong and repeated options, malformed and huge numbers, CR LF, a byte-order mark, a last line with
  no newline, a yes after other lines, closed input and output, and the game piped into itself.
- A line of 100 MB, which took 1.7 s and 1.1 GB. No player would meet that limit.

### For the owner to decide
Both of these are in NOTES.md, and look deliberate.

1. **`guess` can differ from what the computer believes, and its reply doesn't say so.** With
   `--pot 3 --second`, the computer taps ring 2. `guess` gives 43% for rings 2 to 8, while the
   computer has 0% for ring 2 and 50% for the rest. That keeps its secret. But a tap is also left out
   when I know that the ring is soft, and just not how soft. With `--pot 645163 --second`, type
   `cut 4-6 3`, `cut 1 3`, `tap 2`, `tap 1`, `cut 2 4`, `cut 3-5 1`, `cut 8 2`, `tap 8`, `tap 4` and
   `guess`. Ring 3 is drawn with `~~~` and marked `C`, so I know that the computer is sure of it, yet
   `guess` says `3: 67%`. Should it count what I do know of such a tap, or mark the rings that it
   leaves out?
2. **Against `--easy`, `guess` shows a bluff working that can't change a move.** With
   `--pot 59 --easy`, `tap 2`, `cut 1 1` and `guess` give `2: 65%`, but the apprentice doesn't play by
   its guesses. README.md tells a newcomer to start with that rival, and that `guess` shows whether
   a bluff is working. Should the reply, the help or README.md say that bluffing it is wasted?
