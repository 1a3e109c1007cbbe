# Notes

## Open questions
None.

## Rules that must always hold
1. A game is never split between fitting and validation, and each game is held out exactly once.
2. The effects are the ridge regression's answer, on all my games, at the penalty that was chosen.
3. The chosen penalty is one of my candidates, and no other predicted the held-out games better.
   Errors within a part in 10^12 tie.
4. Every player whose appearances are exactly collinear with others' is in a named group or pool.
   Those who are only nearly so aren't named.
5. The same data and seed give the same report, in whatever order the rows come.
6. A row that can't be understood stops the run. It's never skipped or guessed at.
7. Two players who are in no group can be compared, unless a pool has one and not the other.
8. A file that's refused gets a reason, and no part of a report.
9. A file with more than 10,000 players is refused before any fit is begun.

## Other rules
- The margin is that of one possession, and is a whole number. A player has one effect, for both ends
  of the court.
- Columns are found by name, in any order or case, and other columns are ignored.
- Spaces around a cell are dropped. Otherwise IDs are taken as written, so `7` and `07` differ, as do
  Unicode's two spellings of `é`.
- A game's rows needn't be adjacent. A repeated row is another possession.
- Each side has one or more players, and the sides may differ in size. No player is in a row twice.
- No ID can contain an invisible character, such as a no-break or zero-width space, a control
  character or a direction mark. A game's ID may have plain spaces inside it.
- A bad row is reported before too many players, and too many players before too few games.
- There must be at least two games, and at least as many games as `--folds`.
- Penalties are positive, and a repeated one counts once. One below 1e-11 times the busiest player's
  possessions stops the run even if it would lose, since rounding would decide the effects. So does
  one whose fit can't be corrected to 12 digits.
- A tie in held-out error goes to the larger penalty. The report says if the smallest or largest
  candidate won, unless all of them tied.
- A player who is only in held-out games is predicted to have no effect.
- Players are ranked by their printed effect, and then by ID as text.
- With equal sides, the whole league is a pool, and not a group. The groups inside it are named.
- Inside a pool, a relation among some players implies one among the rest. The largest set of players
  who can all be compared with each other is left out of the groups, and the others are named. If
  that's a tie, the whole pool is named as a group.
- If more than half of a group's players can all be compared with each other, the groups among the
  rest are named as well. Players who are always on court together are named in every case.
- Players who are always on court together may also be in a wider group, whose equations use the
  first of them.
- A group of more than 12 that's tied by equations is split if it lies inside no pool and no wider
  group, and more than half of its players, but not all, can be compared with each other. That
  majority is a pool, numbered after the other pools, in the order of the groups. The group names and
  marks only the rest, even if that's one player. Any other group of more than 12 is named in full,
  but its equations are only counted.
- A pool of more than half the players is described by who it leaves out, and isn't marked beside
  their effects.
