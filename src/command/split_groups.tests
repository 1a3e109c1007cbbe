// The groups and pools that are named with --split.
import server/scenarios
import ../main { expect_report }

const paired_on_offense: Str = embed "rows/paired_on_offense.csv"

test "two players can be inseparable at one end alone" with scenarios {
  expected = """
    2 games, 24 possessions, 8 players

    Validation on whole games (2 folds, seed 0)
    offense penalty  defense penalty  mean squared error
                  5                5            1.739887  chosen

    Players the data can't tell apart
    The penalty, and not the data, decides how each group shares its effect.
    group 1: a(off) b(off)
      always play together

    Pools whose level the data can't fix
    The penalty, and not the data, sets each pool's level, so compare only within a pool.
    pool 1: offense of everyone except a b
    pool 2: defense of everyone

    Effects in points per 100 possessions (baseline 142.55)
    player     net  offense  defense  off possessions  def possessions
    e       +28.06   +19.57    +8.49               10                9
    d       +17.37    +9.80    +7.57               12                8
    h       +16.29   -26.92   +43.21               10                5
    a        +5.86    +6.95    -1.09                6               13  group 1
    c        -7.32    -3.94    -3.38                9               11
    f       -11.73    +0.11   -11.84               13                5
    g       -16.71   -12.53    -4.18                6                9
    b       -31.83    +6.95   -38.78                6               12  group 1

    """
  expect_report("--split --penalties 5", paired_on_offense, expected)
}

test "without --split, one end apart is enough to tell two players apart" with scenarios {
  expected = """
    2 games, 24 possessions, 8 players

    Validation on whole games (2 folds, seed 0)
    penalty  mean squared error
          5            1.763632  chosen

    Players the data can't tell apart
    No groups found.

    Pools whose level the data can't fix
    The penalty, and not the data, sets each pool's level, so compare only within a pool.
    pool 1: everyone

    Effects in points per 100 possessions (baseline 146.35)
    player  effect  possessions
    e       +15.96           19
    a        +9.35           19
    d        +9.07           20
    h        +6.34           15
    c        +0.45           20
    f        -3.74           18
    g        -8.14           15
    b       -29.27           18

    """
  expect_report("--penalties 5", paired_on_offense, expected)
}

const uneven_series: Str = embed "rows/uneven_series.csv"

test "a series between two teams has four pools" with scenarios {
  expected = """
    2 games, 32 possessions, 13 players

    Validation on whole games (2 folds, seed 0)
    offense penalty  defense penalty  mean squared error
                 10               10            2.629308  chosen

    Players the data can't tell apart
    No groups found.

    Pools whose level the data can't fix
    The penalty, and not the data, sets each pool's level, so compare only within a pool.
    pool 1: offense of everyone who isn't in another pool
    pool 2: offense of b1 b2 b3 b4 b5 b6
    pool 3: defense of everyone who isn't in another pool
    pool 4: defense of b1 b2 b3 b4 b5 b6

    Effects in points per 100 possessions (baseline 131.93)
    player     net  offense  defense  off possessions  def possessions
    a5      +31.07   +14.29   +16.78                8                8
    a4      +27.38   +32.46    -5.08                9                9
    a3      +21.25   +12.31    +8.94               14               14
    b2       +9.72    +7.69    +2.03               10               10  pool 2, pool 4
    b3       +8.35    +5.52    +2.84               15               15  pool 2, pool 4
    b6       +6.15   +13.62    -7.46               14               14  pool 2, pool 4
    b5       -7.29    -0.70    -6.59               14               14  pool 2, pool 4
    a1       -7.88    -5.54    -2.34               12               12
    a2       -7.91    -6.81    -1.10               10               10
    a7      -11.38   -21.52   +10.15               13               13
    a6      -20.62    -9.23   -11.39               14               14
    b1      -23.02   -16.60    -6.42               13               13  pool 2, pool 4
    b4      -25.81   -25.48    -0.34               14               14  pool 2, pool 4

    """
  expect_report("--split --penalties 10", uneven_series, expected)
}

const full_series: Str = embed "rows/full_series.csv"

test "no pool of a series is said to be free to rise alone" with scenarios {
  expected = """
    3 games, 72 possessions, 12 players

    Validation on whole games (3 folds, seed 0)
    offense penalty  defense penalty  mean squared error
                 10               10            1.367938  chosen

    Players the data can't tell apart
    No groups found.

    Pools whose level the data can't fix
    The penalty, and not the data, sets each pool's level, so compare only within a pool.
    pool 1: offense of a b c d e f
    pool 2: offense of u v w x y z
    pool 3: defense of a b c d e f
    pool 4: defense of u v w x y z

    Effects in points per 100 possessions (baseline 165.28)
    player     net  offense  defense  off possessions  def possessions
    c       +37.80   +21.51   +16.30               30               30  pool 1, pool 3
    d       +25.30   +27.76    -2.45               30               30  pool 1, pool 3
    u       +18.45   +21.20    -2.76               30               30  pool 2, pool 4
    z       +12.20    +8.70    +3.49               30               30  pool 2, pool 4
    a        +6.55    -3.49   +10.05               30               30  pool 1, pool 3
    x        -0.30   +14.95   -15.26               30               30  pool 2, pool 4
    y        -0.30   -22.55   +22.24               30               30  pool 2, pool 4
    b       -12.20    -9.74    -2.45               30               30  pool 1, pool 3
    e       -18.45    -9.74    -8.70               30               30  pool 1, pool 3
    v       -19.05   -22.55    +3.49               30               30  pool 2, pool 4
    w       -19.05    -3.80   -15.26               30               30  pool 2, pool 4
    f       -30.95   -22.24    -8.70               30               30  pool 1, pool 3

    """
  expect_report("--penalties 10 --folds 3 --split", full_series, expected)
}

const few_lineups: Str = embed "rows/few_lineups.csv"

test "with too few lineups, both ends are one large group" with scenarios {
  expected = """
    5 games, 10 possessions, 9 players

    Validation on whole games (5 folds, seed 0)
    offense penalty  defense penalty  mean squared error
                  3                3            1.380740  chosen

    Players the data can't tell apart
    The penalty, and not the data, decides how each group shares its effect.
    group 1: a(off) b(off) c(off) d(off) e(off) f(off) g(off) h(off) i(off) a(def) b(def) c(def) d(def) e(def) f(def) g(def) h(def) i(def)
      their appearances are tied by 9 exact equations

    Effects in points per 100 possessions (baseline 117.57)
    player     net  offense  defense  off possessions  def possessions
    e       +31.61   +15.80   +15.80                5                5  group 1
    d       +23.69   +23.67    +0.02                2                2  group 1
    h       +15.92    -3.86   +19.78                3                3  group 1
    b       +14.64   -10.91   +25.55                2                2  group 1
    g       +12.98   +28.37   -15.39                4                4  group 1
    a       +10.26   +11.12    -0.87                4                4  group 1
    f       -23.32   -11.66   -11.66                5                5  group 1
    i       -26.56   -41.15   +14.59                2                2  group 1
    c       -59.23   -11.39   -47.84                3                3  group 1

    """
  expect_report("--split --penalties 3", few_lineups, expected)
}

const five_on_offense: Str = embed "rows/five_on_offense.csv"

test "five comparable effects are a group, which names the group inside it" with scenarios {
  expected = """
    2 games, 27 possessions, 9 players

    Validation on whole games (2 folds, seed 0)
    offense penalty  defense penalty  mean squared error
                  3                3            1.377334  chosen

    Players the data can't tell apart
    The penalty, and not the data, decides how each group shares its effect.
    group 1: a(off) b(off) c(off) d(off) e(off) p(off) q(off) r(off)
      in every possession, 1 = [a(off)] + [b(off)] + [c(off)] + [d(off)] + [e(off)] + [p(off)]
      in every possession, 1 = [a(off)] + [b(off)] + [c(off)] + [d(off)] + [e(off)] + [q(off)] + [r(off)]
    group 2: p(off) q(off) r(off)
      in every possession, [p(off)] = [q(off)] + [r(off)]

    Pools whose level the data can't fix
    The penalty, and not the data, sets each pool's level, so compare only within a pool.
    pool 1: defense of everyone except p q r

    Effects in points per 100 possessions (baseline 135.86)
    player     net  offense  defense  off possessions  def possessions
    e       +80.93   +19.96   +60.97                5                4  group 1
    d        +8.20    +1.78    +6.42                5                4  group 1
    b        +4.57   +30.87   -26.31                5                4  group 1
    a        +0.36   -25.67   +26.03                5                6  group 1
    c       -13.61   -23.67   +10.06                5                4  group 1
    f            -        -   -77.18                0                5
    p            -    -3.28        -                2                0  group 1, group 2
    q            -   +23.36        -                1                0  group 1, group 2
    r            -   -26.64        -                1                0  group 1, group 2

    """
  expect_report("--split --penalties 3", five_on_offense, expected)
}
