# Reviews

## 2027-01-06, at f121f71
**No bug found.**

### What was tried
- 2,000 drawn seasons, with and without `--split`, against a model written for this review. They had
  inseparable pairs, fixed lineups, players who never rest, teams that never meet and short-handed
  newcomers. Errors (with a fold for each game), the chosen penalty, effects, counts, order, group marks
  and equations agreed, and rules 4 and 7 of NOTES.md held. Each was run again with shuffled rows and
  `--min-possessions` at, or just above, a player's count.
- 1,000 tiny files against exact fractions, about half of them with tied candidates.
- Odd input: quotes, byte-order marks, line endings, repeated columns, short and long rows, one file
  after another, Unicode IDs, and the edges of the margin and of each option. Also a link, a named pipe,
  a full disk, and the report piped back in.
- Size, on four cores. 10,000 players, with one candidate and two folds, took 12 minutes and 2.6 GB, and
  10,001 were refused at once. 3,068 players with `--split` and one candidate took 4 minutes. A season
  with 1,230 folds took 37 s. A fit at the limit of 5,000 with `--split` wasn't run.

### For the owner to decide
These look deliberate or are known gaps, but each could hurt a user. The likeliest come first. "The
example" is examples/scrimmages.csv.

1. **With `--split`, the sentence above the pools can be untrue.** The example's report says "Adding the
   same amount to everyone in a pool fits as well". But one, three or five of pool 1's players are on
   offense in a possession, so that holds only if effects among p01 to p05 move too, and no group is
   shown as tied to the pool. The advice to compare within a pool is still right. Your ticket's case
   has this wording. Should it mention the groups?
2. **Players who are left out are still named.** With `--min-possessions 50`, the example leaves out
   p04 and p05, but prints `group 2: p03 p04 p05`. This is the open question in NOTES.md.
3. **Lineups in single quotes make false players,** as brackets once did. With each lineup written as
   `'p01 p02 p08 p11 p14'`, the example has 25 players in place of 14, with no warning. An ID can also
   hold U+2800, a Braille cell that's drawn blank. Should these be refused too?
4. **A game that's in the file twice isn't noticed.** Repeat the example's rows with `G1` for `g1`, and
   so on, and a game can be predicted from its own copy. With the README's options, the best error
   falls from 1.210314 to 1.132130. Repeated under the same IDs, every count doubles. Should it warn?
5. **Two stray quotes in an ignored column swallow the rows between them.** Give the example a `note`
   column, with `"big stop` on line 3 and `he is 6-8"` on line 60. That's valid CSV for one long note,
   so the report has 4 games and 39 possessions in place of 6 and 96, with no warning. Should a cell
   with a line break be refused?
6. **A file that's cut inside its last lineup is accepted,** if that's the last column. Order the
   example's columns as `game,margin,offense,defense` and drop its last 6 bytes, and it gains a player
   `p1` and a group. Should uneven sides, or a last line with no line ending, get a warning?
7. **Few lineups are slow.** With `--split` and one candidate, about 1,200 players in 800 games took
   77 s with one matchup a game, and 6 s with twenty. README.md warns of this.

The README's warning about ties at margins near a million is right (1 of 485 ties was broken), but no
real possession has such a margin.

### What's called proved
README.md said that with `--split`, every effect that's found to be collinear is proved to be in a group
or a pool. The claim covers only the last step, and would still hold if that step were skipped or given
the wrong effects. The README now says which part is proved. It also says that a crash is outside the
proof that a failure gets a message, and that printing the `Left out:` line is only tested. The other
rules match their claims, and are only reworded.

## 2027-01-06, a second review, at 8565129
**No bug found.** This review looked where the one above didn't.

### What was tried
- Folds of several games. Six games of unequal length were run with 2 to 5 folds and 600 seeds, including
  the least and the greatest. The errors always matched an even deal of whole games, worked in exact
  fractions. The deal was the same with `--split`, and every possible deal came up, about equally often.
- 1,500 drawn seasons, with and without `--split`, against exact fractions. They had fixed positions,
  mixed teams with a quota, players who always oppose each other, and up to three leagues. Rules 4 and 7
  of NOTES.md held, and each group's number of equations and the split pools were right. Whether each
  pool can really rise alone led to point 8.
- 196 files with an effect exactly halfway between two printed values. Inseparable teammates always got
  the same number.
- Size, on four cores, with one candidate. A college season of 400 teams, at the limit of 5,000 players,
  took 61 s. With `--split` and two folds it took 7 minutes and 2.7 GB, and those ranked and left out
  added up to 5,000. An opening round with 2,997 players took 9 s. The example, padded to 4.4 GB by an
  ignored column, gave the same report.
- A file replaced during the run, a folder, a name that isn't UTF-8, closed input and output, UTF-16,
  wide characters in the ranking, and the line numbers of errors after blank lines and multi-line cells.

### For the owner to decide
Points 1 to 7 are still open. These too look deliberate or are known gaps, but could hurt a user.

8. **Mentioning the groups wouldn't settle point 1.** Take two teams of six, with every five playing every
   five at both ends. `--split` finds four pools and no groups, and says "Adding the same amount to
   everyone in a pool fits as well". That's true of none of the four alone: another pool has to move
   too, such as the other team's defense. The advice to compare within a pool is still right. Should
   the sentence say only that?
9. **Lineups joined by hyphens are rated as players.** Write the example's lineups as
   `p01-p02-p08-p11-p14`, and it ranks 84 "players" in place of 14, with no warning. README.md says so
   of hyphens, and `/`, `:` and the full-width comma do the same. Should it warn if every side has just
   one player?
10. **One possession removes a pair's warning.** Add `g1,p01 p09 p08 p11 p14,p03 p04 p06 p07 p13,2` to
    the example. With `--penalties 30`, p01 has +12.62 and p02 +11.30, and neither is marked, though they
    shared 76 of 77 possessions. That follows rule 4, but one mistyped ID is enough to cause it. Should
    pairs who are almost never apart be named?
11. **A game that's spelled two ways can be split between folds.** Change `g1` to `G1` on the example's
    lines 2 to 9, and it has 7 games in place of 6. Commenting those lines out with `#` does the same,
    and they still count. Should IDs that differ only in case, or that begin with `#`, be refused?
12. **A large group can hide three inseparable players.** Take five positions with six players each, and
    two of each position on court, on either side. Let `[pg1] = [c1] + [c2]` in all 2,000 possessions.
    The report names those three, but with `--split` it gives only a group of 24 effects, "tied by 4
    exact equations". README.md warns of this. Should a large group's short equations be printed?
13. **A comma for thousands changes the candidates.** `--penalties 1,500,2,500` scores 1, 2 and 500,
    which the report's table does show. `1,000` is refused. Should the help warn of this?

More on point 7: about 2,000 players in 1,400 random matchups took 162 s, against 4 s in 4,000 matchups.
But a three-a-side league with a few regulars and many occasional players was quick (1,469 players in
1,400 matchups took 1 s), so a real file may seldom be this slow.

## 2027-01-07, the owner's answers
The ticket "Refuse damaged files, and say what's true of pools" settled points 1 to 8. Points 9 to 13
weren't changed, though README.md now says that any allowed punctuation is part of an ID.
