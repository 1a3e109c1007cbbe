// Who is ranked, in what order, and who --min-possessions leaves out.
import random
import server/scenarios { run_command }
import ../main { expect_report, report_on, with_tool }
import ../plain
import ../read_back
import ../samples { League, csv_of }

test "a minimum that isn't a whole number, 0 or more, is a wrong option" with scenarios {
  input = csv_of(["g1,a b,c d,2", "g2,a c,b d,0"])
  with_tool(() => {
    for minimum in ["-1", "2.5", "1e3", "1,000", "many", "1 --min-possessions 2"] {
      refused = run_command("- --penalties 3 --min-possessions {minimum}", input: input)
      expect refused.exit_code == 2 and refused.stdout == ""
      expect refused.stderr.lines()[0].contains("--min-possessions")
    }

    expect run_command("--help").stdout.contains("\n  --min-possessions N  leave out ")
  })
}

// Other tests check the report without the option. Each minimum here is on one side or the other of
// a drawn player's count.
test "a minimum drops just the lines of those below it, and counts them" (seed: Int)
    with scenarios {
  lines = each(League.all).rows(seed)
  flag: Str = each("", " --split")
  rows = plain.rows_of(lines)
  players = plain.players_in(rows)
  var rng = random.new(seed)
  drawn = plain.possessions_of(players[rng.below(players.size)], rows)
  command = "- --penalties 1,10 --folds 2 --seed {seed}{flag}"
  with_tool(() => {
    whole = run_command(command, input: csv_of(lines))
    for minimum in [0, drawn, drawn + 1] {
      ran = run_command("{command} --min-possessions {minimum}", input: csv_of(lines))
      below = players.filter(player => plain.possessions_of(player, rows) < minimum)
      if below.is_empty() { expect ran == whole }
      expect ran.exit_code == 0
      read_back.expect_left_out(ran.stdout, whole.stdout, below, minimum)
    }
  })
}

test "a player who's left out of the ranking is still named in their group or pool" with scenarios {
  with_tool(() => {
    text = report_on(["a b,v w", "a c,v w", "d e,x y"], "--min-possessions 3")
    expect text.contains("group 1: d e\n  always play together\n")
    expect text.contains("group 2: a b c\n  in every possession, [a] = [b] + [c]\n")
    expect text.contains("\na         0.00            4  group 2\nv ")
    expect text.ends_with("\nLeft out: 5 players with fewer than 3 possessions.\n")
    expect report_on(["a,b", "b,c"], "--min-possessions 3").contains("pool 1: a b c\n")
  })
}

const three_who_barely_played: Str = embed "rows/three_who_barely_played.csv"

// Only the ranking depends on the minimum.
fn expect_ranking_at(minimum: Int, ranking: Str) {
  above = """
    3 games, 39 possessions, 9 players

    Validation on whole games (3 folds, seed 0)
    penalty  mean squared error
          3            1.273291  chosen
         30            1.298468
    The smallest candidate won, so a smaller one may do better.

    Players the data can't tell apart
    No groups found.

    Pools whose level the data can't fix
    The penalty, and not the data, sets each pool's level, so compare only within a pool.
    pool 1: everyone

    Effects in points per 100 possessions (baseline 136.60)

    """
  options = "--penalties 3,30 --folds 3 --min-possessions {minimum}"
  expect_report(options, three_who_barely_played, above + ranking)
}

test "a player with exactly the minimum stays, and the columns fit those who do" with scenarios {
  ranking = """
    player  effect  possessions
    a       +23.13           21
    e        +5.29           31
    f        -0.04           25
    d       -19.99           23
    b       -30.28           24
    c       -31.21           23
    y       -45.22            4
    Left out: 2 players with fewer than 4 possessions.

    """
  expect_ranking_at(4, ranking)
}

test "one player is left out" with scenarios {
  ranking = """
    player  effect  possessions
    x       +58.17            3
    a       +23.13           21
    e        +5.29           31
    f        -0.04           25
    d       -19.99           23
    b       -30.28           24
    c       -31.21           23
    y       -45.22            4
    Left out: 1 player with fewer than 3 possessions.

    """
  expect_ranking_at(3, ranking)
}

test "if nobody is left out, no line says so" with scenarios {
  ranking = """
    player          effect  possessions
    x               +58.17            3
    tenday-signing  +40.14            2
    a               +23.13           21
    e                +5.29           31
    f                -0.04           25
    d               -19.99           23
    b               -30.28           24
    c               -31.21           23
    y               -45.22            4

    """
  expect_ranking_at(2, ranking)
}

test "if everyone is left out, the ranking still has its heading and titles" with scenarios {
  ranking = """
    player  effect  possessions
    Left out: 9 players with fewer than 1000 possessions.

    """
  expect_ranking_at(1000, ranking)
}

const pair_above_the_minimum: Str = embed "rows/pair_above_the_minimum.csv"

test "those who stay keep their marks" with scenarios {
  expected = """
    3 games, 39 possessions, 9 players

    Validation on whole games (3 folds, seed 0)
    penalty  mean squared error
          3            1.171597
         30            1.093745  chosen
    The largest candidate won, so a larger one may do better.

    Players the data can't tell apart
    The penalty, and not the data, decides how each group shares its effect.
    group 1: t u
      always play together

    Pools whose level the data can't fix
    The penalty, and not the data, sets each pool's level, so compare only within a pool.
    pool 1: everyone

    Effects in points per 100 possessions (baseline 156.95)
    player  effect  possessions
    d       +11.66           26
    t        +3.95            6  group 1
    u        +3.95            6  group 1
    e        +3.84           26
    f        +0.09           28
    b        -4.64           18
    c       -12.17           23
    a       -15.89           20
    Left out: 1 player with fewer than 5 possessions.

    """
  expect_report("--penalties 3,30 --folds 3 --min-possessions 5", pair_above_the_minimum, expected)
}

const minimum_at_both_ends: Str = embed "rows/minimum_at_both_ends.csv"

test "with --split, both ends count toward the minimum" with scenarios {
  expected = """
    3 games, 41 possessions, 9 players

    Validation on whole games (3 folds, seed 0)
    offense penalty  defense penalty  mean squared error
                  3                3            1.649298
                  3               30            1.529383
                 30                3            1.558233
                 30               30            1.470595  chosen
    The largest candidate won for offense, so a larger one may do better.
    The largest candidate won for defense, so a larger one may do better.

    Players the data can't tell apart
    No groups found.

    Pools whose level the data can't fix
    The penalty, and not the data, sets each pool's level, so compare only within a pool.
    pool 1: offense of everyone
    pool 2: defense of everyone except z

    Effects in points per 100 possessions (baseline 156.19)
    player     net  offense  defense  off possessions  def possessions
    e       +33.73   +18.35   +15.38               12               15
    a        -0.53   -10.91   +10.37               15                6
    f        -0.58    +2.10    -2.68               13               16
    d        -3.00    +0.50    -3.50                9               16
    y        -8.97    -5.37    -3.60                2                2
    b       -13.18    -5.24    -7.93               12               14
    c       -22.41    -9.46   -12.95               13               12
    z            -    +4.85        -                4                0
    Left out: 1 player with fewer than 4 possessions.

    """
  expect_report(
    "--penalties 3,30 --folds 3 --split --min-possessions 4",
    minimum_at_both_ends,
    expected,
  )
}

const one_end_only: Str = embed "rows/one_end_only.csv"

test "a player who lacks an end has no net, and comes last" with scenarios {
  expected = """
    2 games, 18 possessions, 9 players

    Validation on whole games (2 folds, seed 0)
    offense penalty  defense penalty  mean squared error
                  3                3            1.370693  chosen

    Players the data can't tell apart
    The penalty, and not the data, decides how each group shares its effect.
    group 1: y(off) x(def)
      always on court together, y(off) against x(def)
    group 2: new(off)
      tied to the pools' levels

    Pools whose level the data can't fix
    The penalty, and not the data, sets each pool's level, so compare only within a pool.
    pool 1: offense of everyone except new x y
    pool 2: defense of everyone except new x y

    Effects in points per 100 possessions (baseline 198.71)
    player     net  offense  defense  off possessions  def possessions
    e       +23.88   +20.16    +3.72                6                5
    d       +19.28   -15.20   +34.48                4               10
    f       +13.56    -6.32   +19.87                5                5
    b        +7.36   -17.37   +24.73                4                5
    c       -26.23    +4.61   -30.83                7                6
    a       -40.32   -16.93   -23.39                7                4
    new          -    +1.24        -                1                0  group 2
    x            -        -   -28.59                0                1  group 1
    y            -   +28.59        -                1                0  group 1

    """
  expect_report("--split --penalties 3", one_end_only, expected)
}
