# Notes

## Open questions about the spec
- Are the two potters always a person and the computer? We assume so, since two people at one
  terminal would see what each other's taps found.
- What does a collapse cost? We assume that whoever made the cut loses, whatever the score.
- May the computer reason from what both potters see, such as a thin ring that still stands? We
  assume so. It's never told a ring's softness unless it has tapped that ring.
- May the computer tap a ring whose softness it could have worked out? It does, in about 1 tap in 6,
  or 1 in 3 with `--easy`. Ruling that out would change its play, and should make `--easy` harder.
- Should the pot's number be shown at the start? It is, so a player can learn the soft spots by
  ending a second game on the same pot. It could be shown at the end instead.

## Rules that must always hold
1. No clay appears or vanishes: the two scores and the clay in the pot add up to the starting amount.
2. A cut scores just the clay that it takes, for the potter who made it. A refused move changes nothing.
3. The pot collapses exactly when a ring carries more than its strength allows.
4. The computer knows only the soft spots that it has tapped, and so do I.
5. A new pot stands, and a cut that the game calls safe never brings it down.
6. Every game comes to an end.
7. The drawing, the hint and the odds say just what follows from my own taps and from the loads that
   the pot has held.

## Other rules that a player would notice
- A cut has to leave at least 1 layer in each ring, and a potter can tap each ring only once. A line
  that's refused costs no turn.
- Equal scores are a draw.
- The odds on a risky cut treat every layout that the player can't rule out as equally likely. Only
  a yes on the very next line makes the cut. Any other line drops it, and is then read as usual.
- A layer is drawn as `~` if it's soft in every layout that the player can't rule out, even in an
  untapped ring, and as `?` if it's soft in only some. A ring has a `+` just when it has a `?`.
- With no safe cut, the hint offers a tap or a gamble only if some cut could stand. Otherwise it
  says to pass.
- If several rings are overloaded, the profile marks them all with X, and the bowl folds at the highest.
- The computer's play has no randomness, so the same pot and the same moves give the same game.
- The guesses at the end are rounded, so one of 0% or 100% can be wrong.
- With `--easy` the computer still shows its guesses at the end, but doesn't play by them.
- A blank line draws the bowl again. `quit` and the end of the input leave with no winner, and
  don't reveal the soft spots.
- The exit code is 0 whoever wins, and 2 for a wrong option or input that can't be read. It's
  101 if the output can't be written, and 141 if its reader goes away.
