# impact

Estimates each basketball player's effect on scoring by ridge regression. It picks the penalty by
holding out whole games, and names the players that the data can't tell apart.

    stet build -o tmp/impact
    tmp/impact examples/scrimmages.csv --penalties 1,10,30,100,1000 --seed 7

`--penalties` lists your candidates. `--seed` (default 0) shuffles the games into `--folds` groups
(default 5, or one for each game if there are fewer). A file named `-` is standard input. The exit
code is 1 if the input can't be analyzed, and 2 for a wrong option. `--split` rates offense and
defense separately, and `--min-possessions` leaves out players who barely played.

## Input
A CSV file with a row for each possession. Spaces separate the player IDs, and the margin is the
offense's points minus the defense's on that possession.

    game,offense,defense,margin
    g1,p01 p02 p08 p11 p14,p03 p04 p06 p07 p13,2
    g1,p03 p04 p06 p07 p13,p01 p02 p08 p11 p14,2

IDs are taken as written, so `G1` and `g1` are two games, and `1-2-3` is one player. But a player's
ID can't contain any of `, ; | [ ] ( ) { }`, so a lineup such as `[a b c]` is refused. A game's ID can.
Any other punctuation is part of an ID, and so are quote marks, apart from the CSV's own around a cell.
So `'a b c'` has the players `'a`, `b` and `c'`.

The limit is 10,000 players, or 5,000 with `--split`, and a file with more is refused as soon as it
has been read.

### Damaged files
These are refused, with exit code 1 and no report:
- **A cell with a line break,** even in the header or a column that's ignored. Two stray quotes would
  otherwise make one cell of all the rows between them.
- **Two games with exactly the same possessions,** at least 10 each, in any order of rows or players.
  One would be predicted from its own copy.
- **A file that seems to be cut short:** its last row has no line ending, and its last cell is a lineup
  with fewer players than the other side. If that row is complete, end its line.

These checks have limits. They don't notice a partial copy of a game, a copy of one with fewer than 10
possessions, or rows that are repeated under one ID. Nor do they notice every cut: one between two rows,
or inside a row's last ID, margin or ignored cell, can pass. So **check the report's first line,** which
counts the games, possessions and players, against what you expect.

## The model
A margin is predicted as a baseline, plus the offense's effects, minus the defense's. The fit
minimizes the sum of squared errors plus the penalty times the sum of squared effects, and leaves
the baseline unpenalized. Each group of games is predicted from a fit to the others. The candidate
with the least mean squared error over all possessions is then fitted to every game. Errors within a
part in 10^12 tie, and the larger penalty wins. Rounding can break a tie when margins are near a
million.

## Reading the report
It shows each candidate's error, the collinear players, and everyone's effect in points per 100
possessions. For the example, it includes:

    group 1: p01 p02
      always play together
    group 2: p03 p04 p05
      in every possession, [p03] = [p04] + [p05]

- A **group** is a set of players whose appearances are exactly collinear. Each member gets a number,
  but the penalty decided how they share it. `[p03]` is 1 when p03 is on offense, -1 on defense and
  0 on the bench, so p03 always plays beside one of p04 and p05. One group may lie inside another.
  A large group may hold smaller relations that aren't listed.
- A **pool** is a set of players whose common level is set by the penalty, and not by the data.
  With five a side that's true of everyone, which is harmless: effects are relative to the average
  player. But with several pools, as when two leagues never meet, don't compare across them.
- A group that's **tied to the level of** a pool is collinear together with it: the pool's effects
  could all rise and fit as well, if the group's moved to make up for that. This is how a league of
  more than 12 is reported when most of it can still be compared, as when a newcomer's only
  possession was short-handed.

Two players who are in no group can be compared, unless a pool has one and not the other.

## Offense and defense
    tmp/impact examples/scrimmages.csv --split --penalties 10,30,100 --seed 7

With `--split`, a player `a` has the effects `a(off)` and `a(def)`, and positive is good at both ends.
Each end has its own penalty, so every ordered pair of your candidates is scored, on the same folds. A
tie goes to the larger offense penalty, and then the larger defense penalty. This example chooses 100
for offense and 10 for defense, and its report includes:

    group 1: p01(off) p02(off)
      always play together

    pool 1: offense of everyone except p01 p02 p03 p04 p05
    pool 2: defense of everyone except p01 p02 p03 p04 p05

    player     net  offense  defense  off possessions  def possessions
    p01     +21.11    +2.17   +18.94               38               38  group 1, group 2
    p02     +21.11    +2.17   +18.94               38               38  group 1, group 2
    p06     +18.43    +5.31   +13.12               36               36

Net is offense plus defense. **The single effect is about half of net,** since it's per 100
possessions at either end, and net is per 100 at each. The two differ more in a small file like this
one, where the penalties weigh more. A player who never played an end has `-` there and for net, and
comes last.

- Groups and pools are of effects, since two players may be inseparable at one end alone. A group may
  span both ends. `[a(off)]` is 1 when a is on offense, `[a(def)]` is -1 on defense, and both are
  otherwise 0.
- A pool is six or more effects at one end that can all be compared with each other and with no other
  at that end, and whose level the data can't fix. An ordinary season has two, and a series between
  two teams has four. A pool's level may be free to move only together with another pool's, or a
  group's effects. No effect is in both a pool and a group.
- A last group that's **tied to the pools' levels** has any other collinear effects. They'd have to
  move if the pools' levels did.

Two effects at one end that are in no group can be compared, unless a pool has one and not the other.

## Leaving out players who barely played
    tmp/impact examples/scrimmages.csv --penalties 30 --min-possessions 50

`--min-possessions N` leaves out of the ranking everyone who was on court for fewer than N possessions.
Offense and defense count together, with or without `--split`. N is a whole number, 0 or more, and is 0
by default. If anyone is left out, the report ends by saying how many:

    Left out: 2 players with fewer than 50 possessions.

They still count in the fit, the choice of penalty, the first line's totals and the limit on players,
so the others keep their numbers and their order. **The groups and pools still name them.** Here p04 and
p05 are left out, but group 2 is still `p03 p04 p05`, since the data can't tell p03's effect from theirs.

## How sure it is
**Proved,** for every input that's accepted. The proofs stop short of both ends of the command. It's only
tested that valid input is accepted, that your file and options reach these steps unchanged, and that
the report and the error messages are printed correctly.
- *No row is lost.* Every row has a game ID and a whole number for its margin, and becomes one
  possession of that game, with that margin. There are no other possessions, and no cell of a row or the
  header has a line break. That the rows are then just the lines that aren't blank is only tested. So is
  reading a row's players, and refusing a bad ID, a player who's listed twice or a file that's cut short.
- *No game is a copy of another.* No two games have the same 10 or more possessions, in any order of
  rows, with or without `--split`. That the order of a lineup's players can't hide a copy is only tested,
  and so is which two games the refusal names.
- *`--split` loses nothing.* Each possession keeps its game, its margin and its players, and each player
  gets the effect for the end that they're playing. That a player has just one effect for each end they
  played, and no others, is only tested.
- *At most 10,000 players, or 5,000 with `--split`.* No accepted season has more, and a refusal for too
  many gives a count above the limit. Counting the file's players is only tested.
- *No game is split between fitting and validation.* Every game is held out in exactly one fold, and
  fitted in all the others. Every fold has at least one game to fit and one to predict.
- *A fit sees only its own games.* It's given exactly the totals of those games' possessions. The final
  fit uses every game, at the chosen penalty, or with `--split`, at each end's own. Solving for the
  effects isn't proved.
- *The penalty is your best candidate.* Each candidate is scored once, on every fold, by a fit to the
  other folds at that penalty. The least error wins, and a tie (within a part in 10^12) goes to the
  larger penalty. With `--split`, the same holds of every ordered pair, and a tie goes by offense and
  then by defense. Predicting a fold's margins and adding up its errors is only tested.
- *Everyone with enough possessions is ranked, once, and no other player is.* Offense and defense count
  together. The number ranked plus the number left out is the number of players. The names, numbers and
  order of the printed rows are only tested, and so is printing the `Left out:` line.
- *A refused file gets a reason, and no report.* The report is printed only after the whole analysis has
  succeeded, and any other run ends with a message, unless it crashes, as it may if memory runs out.
  The exit code is only tested.

*That every collinear player is named* in a group or a pool is **tested, and not proved,** apart from
the last step with `--split`: given a list of collinear effects, that step leaves none of them unnamed.

**Checked on every run.** Collinearity is decided in integers, with no tolerance and nothing left to
chance. Arithmetic modulo a prime proposes the groups and who can be compared, and that's used only if an
exact count of their equations agrees. Each printed equation is checked against the appearance counts.
Each fit is put back into its equations and corrected, until a correction is below 1e-12 of its largest
number, or of one point.

**Only tested.**
- Drawn seasons are run through the command: small ones, five a side with up to 32 players, and
  leagues with short-handed newcomers. Each printed count, error, effect, mark, group, pool and equation
  is checked against a plain model of the rows, which fits in exact fractions. That includes that no
  collinear player goes unnamed, and which groups' majorities are pools. The same seasons are run with
  `--split`, where the model also works out the pools, and which effects can be compared.
- That's also done at the smallest accepted penalty, where a fit of single effects is right to 13
  digits of its largest number. The next float below that penalty is refused.
- In one full simulated season, every single effect and count is checked against a 36-digit solution.
  With `--split`, its groups, pools and counts are checked, and that net is about twice the single effect.
- Without `--split`, a possession among other players doesn't hide a group, in a pool where most are
  in no group.
- With `--min-possessions`, a drawn season's report is the one without it, less the lines of those who
  are left out, plus their count. So the others keep their numbers, marks and order.
- Who's tied to whom, by how many equations, and who can be compared are checked against a slow model
  that finds every equation in full. That includes small pickup leagues, and primes small enough to mislead.
- Files are damaged by quotes and line breaks at every two places, by copies and near copies of games,
  and by a cut at every byte of the last row.
- Pickup leagues of seven kinds take at most ten times the CPU time that as many players do with
  twenty matchups a game.
- The order of the rows and the number of cores don't change the report.

## Size
With five candidates on four cores, a season (246,000 possessions, 540 players) took half a second.
Ten times the possessions with 3,000 players took 32 s and 1 GB. Memory grows with the square of the
number of players, and time with its cube. At the limit of 10,000 players, one candidate and two folds
took 5 minutes and 2.6 GB.

`--split` doubles the effects and squares the number of fits, so that season took 5 s. At the limit of
5,000 players, with two million possessions, one candidate and two folds took 6 minutes and 3 GB.

Having fewer lineups than players usually costs little more. With `--split` and one candidate, a pickup
league of 1,200 players in 800 random matchups took 5 s, against 4 s with twenty matchups a game, and
3,000 players in 2,000 matchups took 105 s and 1.8 GB. Exactness can still be slow if one group has both
a part with too few lineups and a part with plenty, whose players still can't be compared. A file that was
built that way, with 1,220 players, took 79 s with `--split`.
