# Notes

## Open questions
- **Is "the point margin" that of one possession?** It's taken to be the offense's points minus the
  defense's on that possession, a whole number, and not the game's running score.
- **One effect for each player, or one for each end of the court?** One. It's added to the margin
  when the player is on offense, and subtracted on defense.
- **Is the whole league a collinear group?** With five a side, everyone's appearances add up to
  zero, so strictly it always is. Calling that one group would hide the ones that matter, so the
  report names it as a *pool*, and goes on to name the groups inside it.
- **Which side of a relation is the group?** Inside a pool, any relation among some players implies
  one among the rest. The largest set of players who can all be compared with each other is left out
  of the groups, and the others are named. If that's a tie, the whole pool is named as a group.
  Players who are always on court together are named in either case.
- **Should a league that's almost a pool be reported as one?** If a player's only possession has
  unequal sides, the league's appearances no longer add up to a constant, but are still collinear.
  So everyone is marked as one group, though most can be compared. The alternative is to widen what
  "pool" means, and mark only the newcomer.
- **How many of the groups inside a group are named?** There can be too many to list. If more than
  half of a group's players can all be compared with each other, the groups among the rest are named
  as well. Otherwise only those who are always on court together are.
- **Should IDs that are nearly the same be refused?** They're taken as written. So `G1` and `g1` are
  two games, as are Unicode's two spellings of `é`, and those can fall in different folds. A lineup
  written `1-2-3` is one player, and `[1 2 3]` has the players `[1` and `3]`. Refusing these would
  catch slips, but would also refuse IDs that are meant that way.
- **When do two candidates tie?** Errors that are equal on paper can differ in a float's last bits, so
  one that's within a part in 10^12 of the least ties with it. Rule 3 allows that much. With margins
  far beyond basketball's, such as a million, rounding can exceed it and still break a tie.

## Rules that must always hold
1. A game is never split between fitting and validation, and each game is held out exactly once.
2. The effects are the ridge regression's answer, on all my games, at the penalty that was chosen.
3. The chosen penalty is one of my candidates, and no other predicted the held-out games better.
4. Players whose appearances are exactly collinear are named, and those who are only nearly so aren't.
5. The same data and seed give the same report, in whatever order the rows come.
6. A row that can't be understood stops the run. It's never skipped or guessed at.

## Other rules
- Columns are found by name, in any order or case, and other columns are ignored.
- Spaces around a cell are dropped. Otherwise IDs are compared exactly, so `7` and `07` differ.
- A game's rows needn't be adjacent. A repeated row is another possession.
- Each side has one or more players, and the sides may differ in size. No player is in a row twice.
- A player ID can't contain `,`, `;` or `|`, since that's probably a lineup with the wrong separator.
- No ID can contain an invisible character, such as a no-break or zero-width space, a control
  character or a direction mark. A game's ID may have plain spaces inside it.
- There must be at least two games, and at least as many games as `--folds`.
- Penalties are positive, and a repeated one counts once. One below 1e-11 times the busiest player's
  possessions stops the run even if it would lose, since rounding would decide the effects. So does
  one whose fit can't be corrected to 12 digits.
- A tie in held-out error goes to the larger penalty. The report says if the smallest or largest
  candidate won, unless all of them tied.
- A player who is only in held-out games is predicted to have no effect.
- Players are ranked by their printed effect, and then by ID as text.
- Players who are always on court together may also be in a wider group, whose equations use the
  first of them. A group of more than 12 is named in full, but its equations are only counted.
- A pool of more than half the players is described by who it leaves out, and isn't marked beside
  their effects.
