# Notes

## Open questions
None.

## Rules that must always hold
1. A game is never split between fitting and validation, and each game is held out exactly once.
2. The effects are the ridge regression's answer, on all my games, at the penalty that was chosen.
   With `--split`, each end is at its own chosen penalty.
3. The chosen penalty is one of my candidates, and no other predicted the held-out games better.
   Errors within a part in 10^12 tie. With `--split`, that holds of every ordered pair of them.
4. Every player whose appearances are exactly collinear with others' is in a named group or pool.
   Those who are only nearly so aren't named. With `--split`, that holds of every effect.
5. The same data and seed give the same report, in whatever order the rows come.
6. A row that can't be understood stops the run. It's never skipped or guessed at.
7. Two players who are in no group can be compared, unless a pool has one and not the other.
   With `--split`, that holds of two effects at one end.
8. A file that's refused gets a reason, and no part of a report.
9. A file with more than 10,000 players, or 5,000 with `--split`, is refused before any fit is begun.
10. Every player with at least `--min-possessions` is ranked, with the same numbers as without the option.
11. The count of those left out, plus the number ranked, is the number of players in the file.
12. In a file that's accepted, every line after the header that isn't blank is one possession.
13. No accepted file has two games with the same 10 or more possessions.

## Other rules
- The margin is that of one possession, and is a whole number. Without `--split`, a player has one
  effect, for both ends of the court.
- Columns are found by name, in any order or case, and other columns are ignored.
- A line feed or carriage return in any cell is refused, even in the header or an ignored column, with
  the line where its row begins. That comes before the row's other faults, unless it isn't valid CSV.
- Spaces around a cell are dropped. Otherwise IDs are taken as written, so `7` and `07` differ, as do
  Unicode's two spellings of `é`.
- A game's rows needn't be adjacent. A repeated row is another possession.
- Each side has one or more players, and the sides may differ in size. No player is in a row twice.
- A row with no line ending is a bad row if its last cell is a lineup with fewer players than the other
  side, since the file seems to be cut short. Any other fault in that row comes first.
- No ID can contain an invisible character, such as a no-break or zero-width space, a control
  character or a direction mark. A game's ID may have plain spaces inside it.
- Two games are copies if they have the same offense, defense and margin equally often, in any order
  of rows or players. The refusal names the first game that has a copy and its first copy, by ID as text.
- A bad row is reported first, then too many players, then a copied game, and then too few games.
- There must be at least two games, and at least as many games as `--folds`.
- Penalties are positive, and a repeated one counts once. One below 1e-11 times the busiest player's
  possessions stops the run even if it would lose, since rounding would decide the effects. So does
  one whose fit can't be corrected to 12 digits.
- A tie in held-out error goes to the larger penalty. The report says if the smallest or largest
  candidate won, unless all of them tied.
- A player who is only in held-out games is predicted to have no effect.
- Players are ranked by their printed effect, and then by ID as text.
- With equal sides, the whole league is a pool, and not a group. The groups inside it are named.
- Inside a pool, a relation among some players implies one among the rest. The largest set of players
  who can all be compared with each other is left out of the groups, and the others are named. If
  that's a tie, the whole pool is named as a group.
- If more than half of a group's players can all be compared with each other, the groups among the
  rest are named as well. Players who are always on court together are named in every case.
- Players who are always on court together may also be in a wider group, whose equations use the
  first of them.
- A group of more than 12 that's tied by equations is split if it lies inside no pool and no wider
  group, and more than half of its players, but not all, can be compared with each other. That
  majority is a pool, numbered after the other pools, in the order of the groups. The group names and
  marks only the rest, even if that's one player. Any other group of more than 12 is named in full,
  but its equations are only counted.
- A pool of more than half the players is described by who it leaves out, and isn't marked beside
  their effects.
- `--min-possessions` shortens only the ranking, and groups and pools still name those left out.
- The minimum counts offense and defense together. Those it leaves out still count in the fit, the choice
  of penalty, the totals, the limit on players and a pool's "everyone" and "more than half".
- The ranking's columns are as wide as its titles and the ranked players need. Its heading and titles
  are printed even if nobody is ranked.
- The `Left out:` line comes straight after the ranking, and only if someone was. Its numbers have no
  commas. Like the other options' whole numbers, the minimum has to fit in 64 bits.

## Other rules with `--split`
The rules above hold, except as follows.
- A player has an effect for each end at which they played. One that's only in held-out games is
  predicted as 0. Effects are ordered with all offense first, and then by ID.
- The folds are the same as without the flag. Pairs are listed rising by offense and then by defense,
  and a tie goes to the last. Unless all pairs tie, each end gets its own advice, offense first.
- The smallest accepted penalty goes by the busiest effect's possessions. If a pair's fit can't be
  corrected, the refusal names its smaller penalty.
- Net is added before rounding. Players are ranked by printed net, and then by ID. Those who lack an
  end have `-` there and for net, and come last, by ID.
- A player has the marks of both their effects, each once, in order, groups before pools.
- Two effects can be compared if the data fixes their difference. Those that are always on court
  together can be compared with none.
- A pool is six or more effects at one end that can all be compared with each other and with no other
  at that end, and whose level the data can't fix. Pools are numbered by their first effect.
- A pool is described by its players. "More than half" counts all the file's players, even those who
  lack that end, and "another pool" means one at that end.
- Groups are named among the effects in no pool: those always on court together, and then those tied
  by equations. A group may span both ends, and never becomes a pool. Its limit of 12 counts effects.
- The groups inside a wider group are named as they are without the flag. Whether more than half of it
  can be compared goes by the group's own equations, and there effects that are always on court together
  are judged as one, and each counts toward the half.
- Any collinear effects still unnamed form one last group, tied to the pools' levels.
