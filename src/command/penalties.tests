// The candidates, the folds, and which penalty is chosen.
import server/scenarios { run_command }
import ../main { expect_report, expect_true_report, failed, with_tool }
import ../plain
import ../samples { League, csv_of }

test "a wrong option is refused by name" with scenarios {
  with_tool(() => {
    for list in ["0", "-1", "1,,2", "nan", "inf", "1e999", "1e-999", "1 --penalties 2"] {
      refused = run_command("duel.csv --penalties {list}")
      expect refused.exit_code == 2 and refused.stderr.lines()[0].contains("--penalties")
    }

    refused = run_command("duel.csv --penalties 1 --folds 1")
    expect refused.exit_code == 2 and refused.stderr.contains("must be at least 2")
  })
}

test "too many folds are refused, and so is a tiny penalty that would lose" with scenarios {
  input = csv_of(["g1,a,b,3", "g1,b,a,0", "g2,a,b,0", "g2,b,a,3"])
  with_tool(() => {
    expect run_command("- --penalties 1 --folds 3", input: input)
      == failed("3 folds need at least 3 games, but the input has 2")
    expect run_command("- --penalties 1,3e-11", input: input)
      == failed("the penalty 3e-11 is too small to fit this data accurately")
  })
}

test "the seed and the number of folds each change the held-out error" with scenarios {
  input = csv_of(List.filled_by(12, game => "g{game},a,b,{game * game}"))
  with_tool(() => {
    errors = ["", "--seed 1", "--folds 3"].map(options => {
      copy run_command("- --penalties 1 {options}".trim(), input: input).stdout.lines()[4]
    })

    expect Set.of(errors).size == 3
  })
}

test "the report is true at the smallest accepted penalty" (seed: Int) with scenarios {
  lines = each(League.all).rows(seed)
  with_tool(
    () => expect_true_report(lines, :single, [plain.smallest_penalty(plain.rows_of(lines))], seed)
  )
}

test "with --split, the busiest effect sets the smallest penalty" (seed: Int) with scenarios {
  lines = each(League.all).rows(seed)
  limit = plain.smallest_penalty(plain.split(plain.rows_of(lines)))
  below = limit.nextafter(0.0)
  with_tool(() => {
    expect_true_report(lines, :split, [limit, 30.0], seed)
    expect run_command("- --split --penalties 30,{below}", input: csv_of(lines))
      == failed("the penalty {below} is too small to fit this data accurately")
  })
}

// Each game's matchups say nothing about the other's, so every penalty has the same error. In
// floats they differ in the last bit, on either side of a number with 40 bits.
test "a tie goes to the larger penalty, wherever the error's last bits fall" with scenarios {
  stints = [
    ("g1,c e a,d b f", "22330"),
    ("g1,e f a,c", "23121"),
    ("g2,a d e,f", "22231111031023312"),
  ]
  lines =
    stints.flat_map(((stint, margins)) => margins.char_list().map(margin => "{stint},{margin}"))
  with_tool(() => expect_true_report(lines, :single, [1.0, 10.0, 100.0], 0))
}

const mirrored_pairs: Str = embed "rows/mirrored_pairs.csv"

test "a tie between mirrored pairs goes to the larger offense penalty" with scenarios {
  expected = """
    2 games, 20 possessions, 5 players

    Validation on whole games (2 folds, seed 0)
    offense penalty  defense penalty  mean squared error
                  1                1            0.919854
                  1                4            0.843830
                  4                1            0.843830  chosen
                  4                4            0.869103
    The largest candidate won for offense, so a larger one may do better.
    The smallest candidate won for defense, so a smaller one may do better.

    Players the data can't tell apart
    The penalty, and not the data, decides how each group shares its effect.
    group 1: a(off) b(off) c(off) d(off) e(off)
      in every possession, 2 = [a(off)] + [b(off)] + [c(off)] + [d(off)] + [e(off)]
    group 2: a(def) b(def) c(def) d(def) e(def)
      in every possession, 0 = [a(def)] + [b(def)] + [c(def)] + [d(def)] + [e(def)] + 2

    Effects in points per 100 possessions (baseline 149.76)
    player      net  offense  defense  off possessions  def possessions
    a       +106.69   +30.42   +76.28                9                9  group 1, group 2
    c        +92.96   +35.61   +57.35                6                6  group 1, group 2
    b        -14.42    -4.19   -10.23                9                9  group 1, group 2
    d        -73.36   -21.03   -52.33                9                9  group 1, group 2
    e       -111.87   -40.81   -71.06                7                7  group 1, group 2

    """
  expect_report("--split --penalties 1,4", mirrored_pairs, expected)
}

const uneven_ends: Str = embed "rows/uneven_ends.csv"

test "each end gets its own penalty and advice" with scenarios {
  expected = """
    3 games, 24 possessions, 6 players

    Validation on whole games (3 folds, seed 0)
    offense penalty  defense penalty  mean squared error
                  1                1            0.809116
                  1               20            0.625487  chosen
                 20                1            1.555547
                 20               20            1.463394
    The smallest candidate won for offense, so a smaller one may do better.
    The largest candidate won for defense, so a larger one may do better.

    Players the data can't tell apart
    No groups found.

    Pools whose level the data can't fix
    The penalty, and not the data, sets each pool's level, so compare only within a pool.
    pool 1: offense of everyone
    pool 2: defense of everyone

    Effects in points per 100 possessions (baseline 153.23)
    player      net  offense  defense  off possessions  def possessions
    a       +114.26  +119.34    -5.08                7                8
    c        +45.68   +40.54    +5.14                9               10
    f         -5.03   -10.82    +5.79                8                7
    d        -12.56   -10.68    -1.88                8               12
    e        -24.08   -17.41    -6.66                9                6
    b       -118.28  -120.97    +2.69                7                5

    """
  expect_report("--split --penalties 20,1,20", uneven_ends, expected)
}

const a_league_in_each_game: Str = embed "rows/a_league_in_each_game.csv"

test "if every candidate ties, the largest is chosen with no advice" with scenarios {
  expected = """
    2 games, 18 possessions, 7 players

    Validation on whole games (2 folds, seed 0)
    penalty  mean squared error
          1            1.270833
         10            1.270833
        100            1.270833  chosen

    Players the data can't tell apart
    No groups found.

    Pools whose level the data can't fix
    The penalty, and not the data, sets each pool's level, so compare only within a pool.
    pool 1: a b c
    pool 2: everyone who isn't in another pool

    Effects in points per 100 possessions (baseline 133.33)
    player  effect  possessions
    a        +0.94            4  pool 1
    z        +0.93            6
    b         0.00            4  pool 1
    x         0.00            6
    y         0.00            6
    w        -0.93            6
    c        -0.94            4  pool 1

    """
  expect_report("--penalties 10,1,100", a_league_in_each_game, expected)
}
