# Notes

## Open questions about the spec
None.

## Rules that must always hold
1. No clay appears or vanishes: the two scores and the clay in the pot add up to the starting amount.
2. A cut scores just the clay that it takes, for the potter who made it.
3. The pot collapses exactly when a ring carries more than its strength allows.
4. A new pot stands, and a cut that the game calls safe never brings it down.
5. Every game comes to an end.
6. Each potter knows only the soft spots that they have tapped. The drawing, the hint and the odds
   say just what follows from my own taps and from the loads that the pot has held, and no caution
   or line of `guess` gives away what the computer's taps found.
7. A line that costs no turn, such as a refused move, `hint` or `guess`, changes nothing, except to
   drop a risky cut that's waiting. The same moves give the same game, against the same rival.
8. Neither the master nor the journeyman misses a winning last cut, unless a pass wins at once.
9. The master makes a cut that it doesn't know is safe only while it has scored less than I have in
   this bowl.
10. Each bowl of a match goes exactly as a single game would, with the same pot, starter, rival and
    moves. Nothing that either potter learned carries over.
11. The card counts each finished bowl once. The match ends just when its bowls have all been played
    or a lead in bowls is more than the bowls left, with the winner that the card shows.

## Other rules that a player would notice
**Moves**
- A cut has to leave at least 1 layer in each ring, and a potter can tap each ring only once.
- Equal scores are a draw.
- Only a yes on the very next line makes a risky cut. Any other line is then read as usual.
- During a bowl, a blank line draws it again. `quit` and the end of the input leave with no winner,
  and don't reveal the soft spots. In a match they then say that it's unfinished.

**What I'm shown**
- The pot's number is shown at the start, though a second game on that pot would reveal its spots.
- A layer is drawn as `~` if it's soft in every layout that I can't rule out, even in an untapped
  ring, and as `?` if it's soft in only some. A ring has a `+` just when it has a `?`.
- The odds treat every layout that I can't rule out as equally likely. They follow a caution if the
  cut overloads a ring marked `C` in any of those layouts, even if a higher ring would fold first.
  A cut that's sure to collapse the bowl gets no caution.
- With no safe cut, the hint offers a tap or a gamble only if some cut could stand. Otherwise it
  says to pass.
- `guess` lists all eight rings, with no drawing or prompt, and has no short form.
- The guesses are rounded, by `guess` just as at the end, so one of 0% or 100% can be wrong. They
  weigh every layout, whichever rival I face.
- If several rings are overloaded, the profile marks them all with X, and the bowl folds at the highest.

**The computer**
- Its play has no randomness. It may reason from what both potters see, such as a thin ring that
  still stands, and may tap a ring whose softness it could have worked out.
- Someone who plays as the apprentice does wins 40 to 80 of pots 0 to 199 against `--medium`,
  starting the even ones.

**A match**
- Pot 0 follows the largest, and `--second` gives the computer the first bowl.
- During a bowl, `next` is refused.
- Between bowls, only `next` goes on. `score`, and `help` or `?`, are answered and followed by the
  prompt. `quit` or `q` leaves, and any other line, even `guess`, just repeats the prompt.

**Options and exit codes**
- `--medium` with `--easy` is a wrong option.
- The exit code is 0 whoever wins, and 2 for a wrong option or input that can't be read. It's
  101 if the output can't be written, and 141 if its reader goes away.
