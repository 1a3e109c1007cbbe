# Notes

## Open questions
- **Is "the point margin" that of one possession?** It's taken to be the offense's points minus the
  defense's on that possession, a whole number, and not the game's running score.
- **One effect for each player, or one for each end of the court?** One. It's added to the margin
  when the player is on offense, and subtracted on defense.
- **Is the whole league a collinear group?** With five a side, everyone's appearances add up to
  zero, so strictly it always is. Calling that one group would hide the ones that matter, so the
  report names it as a *pool*, and goes on to name the groups inside it.

## Rules that must always hold
1. A game is never split between fitting and validation, and each game is held out exactly once.
2. The effects are the ridge regression's answer, on all my games, at the penalty that was chosen.
3. The chosen penalty is one of my candidates, and no other predicted the held-out games better.
4. Players whose appearances are exactly collinear are named, and those who are only nearly so aren't.
5. The same data and seed give the same report, in whatever order the rows come.
6. A row that can't be understood stops the run. It's never skipped or guessed at.
