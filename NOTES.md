# Notes

## Open questions
None.

## Rules that must always hold
1. A game is never split between fitting and validation, and each game is held out exactly once.
2. The effects are the ridge regression's answer, on all my games, at the penalty that was chosen.
   With `--split`, each end is at its own chosen penalty.
3. The chosen penalty is one of my candidates, and no other predicted the held-out games better.
   Errors within a part in 10^12 tie, and a tie goes to the larger penalty. With `--split`, that holds
   of every ordered pair of them, and a tie goes by offense and then by defense.
4. Every player whose appearances are exactly collinear with others' is in a named group or pool.
   Those who are only nearly so aren't named. With `--split`, that holds of every effect.
5. The same data and seed give the same report, in whatever order the rows come.
6. A row that can't be understood stops the run, and is never skipped or guessed at. In a file that's
   accepted, every line after the header that isn't blank is one possession, so no cell has a line feed
   or a carriage return.
7. Two players who are in no group can be compared, unless a pool has one and not the other.
   With `--split`, that holds of two effects at one end.
8. A file that's refused gets a reason, and no part of a report.
9. A file with more than 10,000 players, or 5,000 with `--split`, is refused before any fit is begun.
10. Every player with at least `--min-possessions` is ranked, with the same numbers as without the
    option. The count of those left out, plus the number ranked, is the number of players in the file.
11. No accepted file has two games with the same 10 or more possessions, which means the same offense,
    defense and margin equally often, in any order of rows or players.

## Other rules
These are the ones that neither SPEC.md nor README.md gives.

### The file
- Columns are found by name, in any order or case, and other columns are ignored.
- Spaces around a cell are dropped. `7` and `07` are two IDs, and so are Unicode's two spellings of `é`.
- No ID can contain an invisible character, such as a no-break or zero-width space, a control
  character or a direction mark. A game's ID may have plain spaces inside it.
- A game's rows needn't be adjacent. A repeated row is another possession.
- Each side has one or more players, and the sides may differ in size. No player is in a row twice.
- There must be at least two games, and at least as many games as `--folds`.

### Which fault is reported
- A bad row is reported first, then too many players, then a copied game, and then too few games.
- A bad row is given by the line where it begins. Within a row, invalid CSV comes first, then a line
  break, then any other fault, and last that it seems to be cut short.
- Of copied games, the first that has a copy is named with its first copy, by ID as text.

### The options and the fit
- An option's whole number has to fit in 64 bits.
- Penalties are positive, and a repeated one counts once. One below 1e-11 times the busiest effect's
  possessions stops the run even if it would lose, since rounding would decide the effects. So does
  one whose fit can't be corrected to 12 digits, and with `--split` the refusal names that pair's
  smaller penalty.
- An effect that's only in held-out games is predicted as 0.

### The report
- Candidates are listed rising, and pairs by offense and then by defense. Unless all of them tied, the
  report says if the smallest or largest won. With `--split` it does so for each end, offense first.
- Players are ranked by their printed effect or net, and then by ID as text. Net is added before
  rounding. Those who have no net are in order of ID.
- A player has the marks of all their effects, each once, in order, groups before pools.
- A pool of more than half the players is described by who it leaves out, and isn't marked beside
  their effects. That half and "everyone" count all the file's players, even those who lack the pool's
  end or are left out of the ranking. "Another pool" means one at the same end.
- The ranking's columns are as wide as its titles and the ranked players need, and its heading and
  titles are printed even if nobody is ranked. The `Left out:` line comes straight after it, with no
  commas in its numbers.

### Groups and pools
- Players who are always on court together are named as a group in every case. They may also be in a
  wider group, whose equations use the first of them.
- If more than half of a group can all be compared with each other, the groups among the rest are
  named as well. Those who are always on court together are judged as one, and each counts toward
  the half.

Without `--split`:
- With equal sides, the whole league is a pool, and not a group.
- Inside a pool, a relation among some players implies one among the rest. The largest set of players
  who can all be compared with each other is left out of the groups, and the others are named. If
  that's a tie, the whole pool is named as a group.
- A group of more than 12 that's tied by equations gives up its majority if it lies inside no pool and
  no wider group, and more than half of its players, but not all, can be compared with each other. That
  majority is a pool, numbered after the other pools, in the order of the groups. The group names and
  marks only the rest, even if that's one player.

With `--split`:
- Effects are listed with all offense first, and then by ID. Pools are numbered by their first effect.
- Two effects can be compared if the data fixes their difference. Those that are always on court
  together can be compared with none.
- Groups are named among the effects in no pool: those always on court together, and then those tied
  by equations. A group never becomes a pool, and whether more than half of it can be compared goes by
  its own equations.
