# impact

Estimates each basketball player's effect on scoring by ridge regression. It picks the penalty by
holding out whole games, and names the players that the data can't tell apart.

    stet build -o tmp/impact
    tmp/impact examples/scrimmages.csv --penalties 1,10,30,100,1000 --seed 7

`--penalties` lists your candidates. `--seed` (default 0) shuffles the games into `--folds` groups
(default 5, or one for each game if there are fewer). A file named `-` is standard input. The exit
code is 1 if the input can't be analyzed, and 2 for a wrong option.

## Input
A CSV file with a row for each possession. Spaces separate the player IDs, and the margin is the
offense's points minus the defense's on that possession.

    game,offense,defense,margin
    g1,p01 p02 p08 p11 p14,p03 p04 p06 p07 p13,2
    g1,p03 p04 p06 p07 p13,p01 p02 p08 p11 p14,2

## The model
A margin is predicted as a baseline, plus the offense's effects, minus the defense's. The fit
minimizes the sum of squared errors plus the penalty times the sum of squared effects, and leaves
the baseline unpenalized. Each group of games is predicted from a fit to the others. The candidate
with the least mean squared error over all possessions is then fitted to every game.

## Reading the report
It shows each candidate's error, the collinear players, and everyone's effect in points per 100
possessions. For the example, it includes:

    group 1: p01 p02
      always play together
    group 2: p03 p04 p05
      in every possession, [p03] = [p04] + [p05]

- A **group** is a set of players whose appearances are exactly collinear. Each member gets a number,
  but the penalty decided how they share it. `[p03]` is 1 when p03 is on offense, -1 on defense and
  0 on the bench, so p03 always plays beside one of p04 and p05.
- A **pool** is a set of players whose effects could all rise by the same amount and fit as well.
  With five a side that's true of everyone, which is harmless: effects are relative to the average
  player. But with several pools, as when two leagues never meet, don't compare across them.

Two players who are in no group can be compared, unless a pool has one and not the other.

## How sure it is
**Proved.** Every game is held out in exactly one fold and fitted in all the others, and no fold has
a game on both sides or an empty side. The function that picks the penalty returns one of the scores
that it's given, and none of them has a lower error.

**Checked on every run.** Collinearity is decided in integers, with no tolerance, and each equation
is checked against the appearance counts before it's used.

**Only tested.** Reading rows into games; that each fit reads only its own games; the effects and
errors, which are floats and are compared with a plain model; sorting players into groups and pools;
the report; and that the order of rows and the number of cores don't change it.

## Size
With five candidates on four cores, a season (246,000 possessions, 540 players) took half a second.
Ten times the possessions with 3,000 players took 32 s and 1 GB. Memory grows with the square of the
number of players, and time with its cube. Having fewer distinct lineups than players is slower:
1,200 players in 800 random matchups took 67 s.
