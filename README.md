# impact

`impact` is a command that estimates how much each basketball player helps their team. You give it a
file of possessions, which says who was on court and what was scored, and it ranks the players by their
effect on scoring. It also names the players whom the data can't tell apart, so that you know which
numbers not to trust.

The estimates come from ridge regression, which is a least squares fit with a penalty that pulls every
effect toward zero. You list some penalties, and the command picks the one that best predicts games
that it has held out of the fit.

## Ranking the players
Build the command, and run it on the example of six scrimmages:

```
stet build -o tmp/impact
tmp/impact examples/scrimmages.csv --penalties 1,10,30,100,1000 --seed 7
```

It prints this report:

```
6 games, 96 possessions, 14 players

Validation on whole games (5 folds, seed 7)
penalty  mean squared error
      1            1.276233
     10            1.228820
     30            1.210314  chosen
    100            1.244578
   1000            1.362993

Players the data can't tell apart
The penalty, and not the data, decides how each group shares its effect.
group 1: p01 p02
  always play together
group 2: p03 p04 p05
  in every possession, [p03] = [p04] + [p05]

Pools whose level the data can't fix
The penalty, and not the data, sets each pool's level, so compare only within a pool.
pool 1: everyone

Effects in points per 100 possessions (baseline 110.42)
player  effect  possessions
p06     +13.11           72
p08     +11.90           66
p01     +11.78           76  group 1
p02     +11.78           76  group 1
p11     +11.12           62
p05      +7.40           32  group 2
p03      +5.66           70  group 2
p12      +2.04           68
p09      -0.09           80
p04      -1.74           38  group 2
p13     -10.85           74
p14     -12.70           84
p10     -20.23           74
p07     -29.17           88
```

The ranking is the last table. The best player is p06, who was on court for 72 possessions. With p06 in
place of an average player, a team does about 13 points better per 100 possessions, counting both the
points that it scores and those that it prevents. With p07, it does about 29 points worse. The baseline
says that between average lineups, the offense gains about 110 points per 100 possessions.

These effects were fitted with the penalty 30, which had the least error on held-out games. The note
`group 1` is a warning. p01 and p02 always played together, so the data shows what they're worth as a
pair, but not which of them earned it.

| Option | What it does |
|-|-|
| `--penalties LIST` | Lists the penalties to choose from, separated by commas. It's required. |
| `--folds N` | Sets how many sets of games are held out in turn. The default is 5, or one for each game if there are fewer. |
| `--seed N` | Sets the seed that shuffles the games into folds. The default is 0. |
| `--split` | Rates offense and defense separately. |
| `--min-possessions N` | Leaves players with fewer than N possessions out of the ranking. The default is 0. |

A file named `-` is standard input. The exit code is 1 if the input can't be analyzed, and 2 for a
wrong option.

## Your own file
The input is a CSV file with a row for each possession. Spaces separate the players' IDs. The margin is
the offense's points minus the defense's on that possession, and is a whole number.

```
game,offense,defense,margin
g1,p01 p02 p08 p11 p14,p03 p04 p06 p07 p13,2
g1,p03 p04 p06 p07 p13,p01 p02 p08 p11 p14,2
```

A player's ID can't contain any of `, ; | [ ] ( ) { }`, so a lineup such as `[a b c]` is refused. A
game's ID can contain them. Some mistakes in a file aren't noticed, so **check the report's first line,**
which counts the games, possessions and players, against what you expect.
[Limits to know about](#limits-to-know-about) lists those mistakes.

## Groups and pools
A **group** is a set of players whose appearances are exactly collinear, which means that an equation
ties them together in every possession. Each member gets a number, but the penalty decided how they
share it. In an equation, `[p03]` is 1 when p03 is on offense, -1 on defense and 0 on the bench. So the
example's group 2 says that p03 always plays beside one of p04 and p05. One group may lie inside another.

A **pool** is a set of players whose common level is set by the penalty, and not by the data. With five
a side that's true of everyone, and it's harmless, since effects are then relative to the average
player. But if there are several pools, as when two leagues never meet, don't compare across them.

A group that's **tied to the level of** a pool is collinear together with it. The pool's effects could
all rise and fit as well, if the group's moved to make up for that. This is how a league of more than 12
is reported when most of it can still be compared, as when a newcomer's only possession was short-handed.

Two players who are in no group can be compared, unless a pool has one and not the other.

## How the effects are fitted
A margin is predicted as a baseline, plus the offense's effects, minus the defense's. A player has one
effect, for both ends of the court. The fit minimizes the sum of squared errors plus the penalty times
the sum of squared effects, and leaves the baseline unpenalized.

Each fold of games is predicted from a fit to the others. The candidate with the least mean squared
error over all possessions is then fitted to every game. Errors within a part in 10^12 tie, and the
larger penalty wins.

## Offense and defense
With `--split`, a player `a` has the effects `a(off)` and `a(def)`, and positive is good at both ends.
Each end has its own penalty, so every ordered pair of your candidates is scored, on the same folds as
without the flag. A tie goes to the larger offense penalty, and then to the larger defense penalty.

```
tmp/impact examples/scrimmages.csv --split --penalties 10,30,100 --seed 7
```

This chooses 100 for offense and 10 for defense, and its report includes these lines:

```
group 1: p01(off) p02(off)
  always play together

pool 1: offense of everyone except p01 p02 p03 p04 p05
pool 2: defense of everyone except p01 p02 p03 p04 p05

player     net  offense  defense  off possessions  def possessions
p01     +21.11    +2.17   +18.94               38               38  group 1, group 2
p02     +21.11    +2.17   +18.94               38               38  group 1, group 2
p06     +18.43    +5.31   +13.12               36               36
```

Net is offense plus defense. **The single effect is about half of net,** since it's per 100 possessions
at either end, and net is per 100 at each. The two differ more in a small file like this one, where the
penalties weigh more. A player who never played an end has no effect there, so they have `-` for it and
for net, and come last.

- Groups and pools are made of effects, since two players may be inseparable at one end alone. A group
  may span both ends. `[a(off)]` is 1 when a is on offense, `[a(def)]` is -1 on defense, and both are
  otherwise 0.
- A pool is six or more effects at one end that can all be compared with each other and with no other
  at that end, and whose level the data can't fix. An ordinary season has two, and a series between
  two teams has four. A pool's level may be free to move only together with another pool's, or a
  group's effects. No effect is in both a pool and a group.
- A last group that's **tied to the pools' levels** has any other collinear effects. They'd have to
  move if the pools' levels did.

Two effects at one end that are in no group can be compared, unless a pool has one and not the other.

## Leaving out players who barely played
`--min-possessions N` leaves out of the ranking everyone who was on court for fewer than N possessions.
Offense and defense count together, with or without `--split`. N is a whole number, 0 or more.

```
tmp/impact examples/scrimmages.csv --penalties 30 --min-possessions 50
```

If anyone is left out, the report ends by saying how many:

```
Left out: 2 players with fewer than 50 possessions.
```

They still count in the fit, the choice of penalty, the first line's totals and the limit on players,
so the others keep their numbers and their order. **The groups and pools still name them.** Here p04 and
p05 are left out, but group 2 is still `p03 p04 p05`, since the data can't tell p03's effect from theirs.

## Files that are refused
A file that's refused gets a reason and exit code 1, and no report. That happens if a row can't be
understood, and in these cases too:
- **It has more than 10,000 players,** or 5,000 with `--split`. You're told as soon as it has been read.
- **A cell has a line break,** even in the header or a column that's ignored. Two stray quotes would
  otherwise make one cell of all the rows between them.
- **Two games have exactly the same possessions,** at least 10 each, in any order of rows or players.
  One would otherwise be predicted from its own copy.
- **It seems to be cut short,** because its last row has no line ending, and its last cell is a lineup
  with fewer players than the other side. If that row is complete, end its line.

## Limits to know about
- **IDs are taken as written.** `G1` and `g1` are two games, so a game that's spelled both ways can land
  in two folds. Hyphens and any other punctuation that isn't refused are part of an ID, so `1-2-3` is one
  player. So are quote marks, apart from the CSV's own around a cell, so the lineup `'a b c'` has the
  players `'a`, `b` and `c'`.
- **The checks for damaged files miss some damage.** They don't notice a partial copy of a game, a copy
  of one with fewer than 10 possessions, or rows that are repeated under one ID. Nor do they notice every
  cut. One between two rows, or inside a row's last ID, margin or ignored cell, can pass.
- **A large group may hide smaller relations.** If a group has more than 12 members, its equations are
  only counted, so a few players in it may be tied to each other without being listed.
- **One possession apart is enough for a pair to go unnamed.** Only exact collinearity is reported. Two
  players who shared all but one of their possessions get no warning, though the data says very little
  about which is better. One mistyped ID can cause that.
- **Rounding can break a tie** between penalties when margins are near a million.

### Time and memory
With five candidates on four cores, a season (246,000 possessions, 540 players) took half a second.
Ten times the possessions with 3,000 players took 32 s and 1 GB. Memory grows with the square of the
number of players, and time with its cube. At the limit of 10,000 players, one candidate and two folds
took 5 minutes and 2.6 GB.

`--split` doubles the effects and squares the number of fits, so that season took 5 s. At the limit of
5,000 players, with two million possessions, one candidate and two folds took 6 minutes and 3 GB.

Having fewer lineups than players usually costs little more. With `--split` and one candidate, a pickup
league of 1,200 players in 800 random matchups took 5 s, against 4 s with twenty matchups a game, and
3,000 players in 2,000 matchups took 105 s and 1.8 GB. Exactness can still be slow if one group has both
a part with too few lineups and a part with plenty, whose players still can't be compared. A file that was
built that way, with 1,220 players, took 79 s with `--split`.

## What is proved
The compiler proves these rules for every input that's accepted. They're about the steps between
reading the file and printing the report, and [What is only tested](#what-is-only-tested) has the rest.

- **No row is lost.** Every CSV row has a game ID and a whole number for its margin, and becomes one
  possession of that game, with that margin. There are no other possessions, and no cell of a row or the
  header has a line break.
- **No game is a copy of another.** No two games have the same 10 or more possessions, in any order of
  rows, with or without `--split`.
- **`--split` loses nothing.** Each possession keeps its game, its margin and its players, and each player
  gets the effect for the end that they're playing.
- **A season has at most 10,000 players, or 5,000 with `--split`.** A refusal for too many gives a count
  above the limit.
- **No game is split between fitting and validation.** Every game is held out in exactly one fold, and
  fitted in all the others. Every fold has at least one game to fit and one to predict.
- **A fit sees only its own games.** It's given exactly the totals of those games' possessions. The final
  fit uses every game, at the chosen penalty, or with `--split`, at each end's own.
- **The penalty is your best candidate.** Each candidate is scored once, on every fold, by a fit to the
  other folds at that penalty. The least error wins, and a tie goes to the larger penalty. With `--split`,
  the same holds of every ordered pair, and a tie goes by offense and then by defense.
- **Everyone with enough possessions is ranked once, and no other player is.** Offense and defense count
  together. The number ranked plus the number left out is the number of players.
- **A refused file gets a reason, and no report.** The report is printed only after the whole analysis has
  succeeded. Any other run ends with a message, unless it crashes, as it may if memory runs out.

## What is checked on every run
Solving for the effects and finding the collinear players aren't proved, but the command checks its work.

- Each fit is put back into its equations and corrected, until a correction is below 1e-12 of its largest
  number, or of one point.
- Collinearity is decided in integers, with no tolerance and nothing left to chance. Arithmetic modulo a
  prime proposes the groups and who can be compared, and that's used only if an exact count of their
  equations agrees. Each printed equation is checked against the appearance counts.

## What is only tested
No proof covers these jobs:
- **Reading the file.** It's only tested that valid input is accepted, that your file and options reach
  the proved steps unchanged, and that the rows are just the lines that aren't blank. The same goes for
  reading and counting the players, and for refusing a bad ID, a player who's listed twice or a cut file.
- **Part of finding a copy.** It's only tested that the order of a lineup's players can't hide one, and
  that the refusal names the right two games.
- **The numbers.** Solving for the effects, predicting a fold's margins and adding up its errors are only
  tested. So is that with `--split`, a player has just one effect for each end they played, and no others.
- **Naming every collinear player** in a group or a pool. A proof covers just the last step with
  `--split`, which leaves none unnamed of the collinear effects that it's given.
- **The output.** The report's names, numbers and order, its `Left out:` line, the wording of the errors
  and the exit codes are only tested.

`stet test --thorough --scripts` runs the tests, which check those jobs in these ways:
- Drawn seasons are run through the command, with and without `--split`. There are small ones, five a
  side with up to 32 players, and leagues with short-handed newcomers. Each printed count, error, effect,
  mark, group, pool and equation is checked against a plain model of the rows, which fits in exact
  fractions. That includes that no collinear player goes unnamed, and who can be compared.
- The same is done at the smallest accepted penalty, where a fit of single effects is right to 13 digits
  of its largest number. The next float below that penalty is refused.
- In one full simulated season, every single effect and count is checked against a 36-digit solution.
  With `--split`, its groups, pools and counts are checked, and so is that net is about twice the single
  effect.
- Who's tied to whom, by how many equations, and who can be compared are checked against a slow model
  that finds every equation in full. That includes small pickup leagues, and primes small enough to mislead.
- Without `--split`, a possession is added among players in a pool where most are in no group, and it
  mustn't hide a group.
- With `--min-possessions`, a drawn season's report has to be the one without it, less the lines of those
  who are left out, plus their count.
- Files are damaged by quotes and line breaks at every two places, by copies and near copies of games,
  and by a cut at every byte of the last row.
- Pickup leagues of seven kinds have to take at most ten times the CPU time that as many players do with
  twenty matchups a game.
- The order of the rows and the number of cores are changed, and the report has to stay the same.
