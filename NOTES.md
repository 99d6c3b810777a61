# Notes

## Open questions about the spec
None.

## Rules that must always hold
1. No clay appears or vanishes: the two scores and the clay in the pot add up to the starting amount.
2. A cut scores just the clay that it takes, for the potter who made it. A refused move changes nothing.
3. The pot collapses exactly when a ring carries more than its strength allows.
4. The computer knows only the soft spots that it has tapped, and so do I.
5. A new pot stands, and a cut that the game calls safe never brings it down.
6. Every game comes to an end.
7. The drawing, the hint and the odds say just what follows from my own taps and from the loads that
   the pot has held. No caution and no line of `guess` gives away what the computer's taps found.
8. Each bowl of a match goes exactly as a single game would, with the same pot, starter, rival and
   moves. Nothing that either potter learned carries over.
9. The card counts each finished bowl once. The match ends just when its bowls have all been played
   or a lead in bowls is more than the bowls left, with the winner that the card shows.
10. Asking changes nothing. However often I type `guess`, the same moves give the same game.
11. Neither the master nor the journeyman misses a winning last cut, unless a pass wins at once.
12. The master makes a cut that it doesn't know is safe only while it has scored less than I have in
    this bowl.
13. A line that costs no turn, such as `hint`, never changes which rival I face.

## Other rules that a player would notice
- The computer may reason from what both potters see, such as a thin ring that still stands. It may
  also tap a ring whose softness it could have worked out, so long as rule 11 is kept.
- The pot's number is shown at the start, though a second game on that pot would reveal its spots.
- A cut has to leave at least 1 layer in each ring, and a potter can tap each ring only once. A line
  that's refused costs no turn.
- Equal scores are a draw.
- The odds on a risky cut treat every layout that the player can't rule out as equally likely. Only
  a yes on the very next line makes the cut. Any other line drops it, and is then read as usual.
- The odds follow a caution if the cut overloads a ring marked `C` in any of those layouts, even if
  a higher ring would fold first. A cut that's sure to collapse the bowl gets no caution.
- A layer is drawn as `~` if it's soft in every layout that the player can't rule out, even in an
  untapped ring, and as `?` if it's soft in only some. A ring has a `+` just when it has a `?`.
- With no safe cut, the hint offers a tap or a gamble only if some cut could stand. Otherwise it
  says to pass.
- If several rings are overloaded, the profile marks them all with X, and the bowl folds at the highest.
- The computer's play has no randomness, so the same pot and the same moves give the same game.
- During a bowl, `guess` lists all eight rings, with no drawing or prompt. It costs no turn, drops a
  risky cut that's waiting for a yes, and has no short form.
- The guesses are rounded, by `guess` just as at the end, so one of 0% or 100% can be wrong.
- With `--medium` the computer shows all its guesses, though it plays by just the three likeliest
  layouts. With `--easy` it shows them at the end of a bowl too, with no word that it ignores them.
- During a bowl, a blank line draws it again. `quit` and the end of the input leave with no winner,
  and don't reveal the soft spots. In a match they then say that it's unfinished.
- Someone who plays as the apprentice does wins 40 to 80 of pots 0 to 199 against `--medium`,
  starting the even ones. `--medium` with `--easy` is a wrong option.
- In a match, each pot has the number after the last one's, with 0 after the largest. The potters
  take turns to start, and `--second` gives the computer the first bowl.
- The card follows each verdict. It shows the clay kept, which is none for whoever collapsed a bowl.
- Between bowls, only `next` goes on. `score`, and `help` or `?`, are answered and followed by the
  prompt. `quit` or `q` leaves, and any other line, even `guess`, just repeats the prompt.
- During a bowl of a match, `score` prints the card and `next` is refused. Neither costs a turn, and
  each drops a risky cut that's waiting for a yes. Outside a match, both are unknown.
- The exit code is 0 whoever wins, and 2 for a wrong option or input that can't be read. It's
  101 if the output can't be written, and 141 if its reader goes away.
