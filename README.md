# impact

Estimates each basketball player's effect on scoring by ridge regression. It picks the penalty by
holding out whole games, and names the players that the data can't tell apart.

    stet build -o tmp/impact
    tmp/impact examples/scrimmages.csv --penalties 1,10,30,100,1000 --seed 7

`--penalties` lists your candidates. `--seed` (default 0) shuffles the games into `--folds` groups
(default 5, or one for each game if there are fewer). A file named `-` is standard input. The exit
code is 1 if the input can't be analyzed, and 2 for a wrong option.

## Input
A CSV file with a row for each possession. Spaces separate the player IDs, and the margin is the
offense's points minus the defense's on that possession.

    game,offense,defense,margin
    g1,p01 p02 p08 p11 p14,p03 p04 p06 p07 p13,2
    g1,p03 p04 p06 p07 p13,p01 p02 p08 p11 p14,2

IDs are taken as written, so `G1` and `g1` are two games, and `1-2-3` is one player. But a player's
ID can't contain any of `, ; | [ ] ( ) { }`, so a lineup such as `[a b c]` is refused. A game's ID can.

The limit is 10,000 players, and a file with more is refused as soon as it has been read.

## The model
A margin is predicted as a baseline, plus the offense's effects, minus the defense's. The fit
minimizes the sum of squared errors plus the penalty times the sum of squared effects, and leaves
the baseline unpenalized. Each group of games is predicted from a fit to the others. The candidate
with the least mean squared error over all possessions is then fitted to every game. Errors within a
part in 10^12 tie, and the larger penalty wins. Rounding can break a tie when margins are near a
million.

## Reading the report
It shows each candidate's error, the collinear players, and everyone's effect in points per 100
possessions. For the example, it includes:

    group 1: p01 p02
      always play together
    group 2: p03 p04 p05
      in every possession, [p03] = [p04] + [p05]

- A **group** is a set of players whose appearances are exactly collinear. Each member gets a number,
  but the penalty decided how they share it. `[p03]` is 1 when p03 is on offense, -1 on defense and
  0 on the bench, so p03 always plays beside one of p04 and p05. One group may lie inside another.
  A large group may hold smaller relations that aren't listed.
- A **pool** is a set of players whose effects could all rise by the same amount and fit as well.
  With five a side that's true of everyone, which is harmless: effects are relative to the average
  player. But with several pools, as when two leagues never meet, don't compare across them.
- A group that's **tied to the level of** a pool is collinear together with it: the pool's effects
  could all rise and fit as well, if the group's moved to make up for that. This is how a league of
  more than 12 is reported when most of it can still be compared, as when a newcomer's only
  possession was short-handed.

Two players who are in no group can be compared, unless a pool has one and not the other.

## How sure it is
**Proved,** for every input that's accepted. That valid input is accepted is only tested.
- *Rows become games.* The rows with one game ID become one game, which has a possession for each of
  them, with its margin, and no others. Every row has a game ID, and a number for its margin. Reading
  each row's players is only tested, and so is refusing an ID with a bracket or an invisible character.
- *At most 10,000 players.* No season that's read has more, and a refusal for too many gives a count
  above that. Counting the file's players is only tested.
- *No game is split.* Every game is held out in exactly one fold and fitted in all the others. No
  fold has one game ID on both sides, or an empty side.
- *A fit reads only its own games.* It's given the penalty and sums, which are exactly the totals of
  those games' possessions. The final fit is to every game, at the chosen penalty. Solving for the
  effects is in floats, and isn't proved.
- *The penalty is your best candidate.* Each candidate is scored once, and nothing else is. Its score
  comes from every fold, as predicted by a fit to the others at that penalty. The chosen penalty is
  the largest candidate whose score is within a part in 10^12 of the least. Predicting a fold's
  margins and adding up its errors is only tested.

It's also proved that the call that prints the report is made only after the whole analysis has
succeeded, and that a run that fails calls for an error message. Its words and exit code are only tested.

**Checked on every run.** Collinearity is decided in integers, with no tolerance, and each equation
is checked against the appearance counts before it's used. Each fit is put back into its equations
and corrected, until a correction is below 1e-12 of its largest number, or of one point.

**Only tested.** The proofs cover the parts above, and not the command that passes them your file and
options, or the report.
- Drawn seasons are run through the command: small ones, five a side with up to 32 players, and
  leagues with short-handed newcomers. Each printed count, error, effect, mark, group, pool and equation
  is checked against a plain model of the rows, which fits in exact fractions. That includes that no
  collinear player goes unnamed, and which groups' majorities are pools.
- That's also done at the smallest accepted penalty, where a fit is right to 13 digits of its largest
  number. The next float below that penalty is refused.
- In one full simulated season, every effect and count is checked against a 36-digit solution.
- A possession among other players doesn't hide a group, in a pool where most are in no group.
- The order of the rows and the number of cores don't change the report.

## Size
With five candidates on four cores, a season (246,000 possessions, 540 players) took half a second.
Ten times the possessions with 3,000 players took 32 s and 1 GB. Memory grows with the square of the
number of players, and time with its cube. Having fewer distinct lineups than players is slower:
1,200 players in 800 random matchups took 39 s. At the limit of 10,000 players, one candidate and two
folds took 9 minutes and 2.5 GB.
