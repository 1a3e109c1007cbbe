// These tests run the real main on a simulated machine.
import random
import server/scenarios { CommandResult, run_command, write_file }
import ./plain
import ./read_back
import ./read_back_split
import ./samples { League, csv_of }
import ./seasons { Rating }

pub fn with_tool(scene: fn()) {
  duel = csv_of(["g1,a,b,3", "g1,b,a,-1", "g2,a,b,3", "g2,b,a,-1"])
  scenarios.run(main, autostart: false, files: [("duel.csv", duel)], scene)
}

pub fn failed(message: Str) -> CommandResult {
  CommandResult { exit_code: 1, stderr: "impact: {message}\n" }
}

// The command reads the input, and prints this report and nothing else.
pub fn expect_report(options: Str, input: Str, expected: Str) {
  with_tool(() => {
    expect run_command("- {options}", input: input) == CommandResult { stdout: expected }
  })
}

// Runs the command, and checks all that it prints against a model of the rows. The command gets
// them shuffled, so that it can't rely on the order in which they were drawn.
pub fn expect_true_report(lines: [Text], rating: Rating, penalties: [F64], seed: Int) {
  var rng = random.new(seed)
  input = csv_of(rng.sample(lines, lines.size))
  list = penalties.map(penalty => "{penalty}").join(",")
  flag: Str = if rating is :split { " --split" } else { "" }
  ran = run_command("- --penalties {list} --folds 2 --seed {seed}{flag}", input: input)
  expect ran.exit_code == 0
  match rating {
    :single => read_back.expect_report(ran.stdout, plain.rows_of(lines), penalties, seed)
    :split => read_back_split.expect_report(ran.stdout, plain.rows_of(lines), penalties, seed)
  }
}

// Plays the matchups, such as "a b,c d", in each of two games, beside five well-mixed players. The
// margins cancel out, so every effect is zero, but neither game is a copy of the other.
pub fn report_on(matchups: [Text], options: Str = "") -> Text {
  mixed: List<Text> = ["v w,x y", "v x,w y", "v y,w x", "v z,x y", "x y,v w"]
  rows = (mixed + matchups).map(matchup => "g1,{matchup},1\ng2,{matchup},-1")
  run_command("- --penalties 1 {options}".trim(), input: csv_of(rows)).stdout
}

// On n games of the duel, the effects are 8n / (8n + 2 * penalty) and its negative. So a fit to one
// game misses the other's margins by 1 at a penalty of 4, and by 1.5 at 12.
test "a report that was worked out by hand" with scenarios {
  expected = """
    2 games, 4 possessions, 2 players

    Validation on whole games (2 folds, seed 0)
    penalty  mean squared error
          4            1.000000  chosen
         12            2.250000
    The smallest candidate won, so a smaller one may do better.

    Players the data can't tell apart
    The penalty, and not the data, decides how each group shares its effect.
    group 1: a b
      always on court together, a against b

    Effects in points per 100 possessions (baseline 100.00)
    player  effect  possessions
    a       +66.67            4  group 1
    b       -66.67            4  group 1

    """
  with_tool(() => {
    expect run_command("duel.csv --penalties 12,4") == CommandResult { stdout: expected }
  })
}

pub const scrimmages: Str = embed "../examples/scrimmages.csv"

// The error was recorded from a run, to catch any change in how a seed deals the games.
test "the README's example" with scenarios {
  with_tool(() => {
    write_file("scrimmages.csv", scrimmages)
    text = run_command("scrimmages.csv --penalties 1,10,30,100,1000 --seed 7").stdout
    expect text.contains("(5 folds, seed 7)\n")
    expect text.contains(" 30            1.210314  chosen\n")
    expect text.contains("group 1: p01 p02\n  always play together\n")
    expect text.contains("group 2: p03 p04 p05\n  in every possession, [p03] = [p04] + [p05]\n")
  })
}

test "the order of the rows and of the candidates doesn't matter" (seed: Int) with scenarios {
  rows = each(League.all).rows(seed)
  var rng = random.new(seed)
  shuffled = rng.sample(rows, rows.size)
  flag: Str = each("", " --split")
  with_tool(() => {
    first = run_command("- --penalties 1,10 --folds 2 --seed {seed}{flag}", input: csv_of(rows))
    expect first.exit_code == 0
    expect run_command("- --penalties 10,1 --folds 2 --seed {seed}{flag}", input: csv_of(shuffled))
      == first
  })
}

test "all that the report says is true of the rows" (seed: Int) with scenarios {
  lines = each(League.all).rows(seed)
  with_tool(() => expect_true_report(lines, :single, [0.5, 4.0, 30.0], seed))
}

pub const cut_short = "the file seems to be cut short (end the line if it's complete)"

test "the README's example, split" with scenarios {
  expected = """
    6 games, 96 possessions, 14 players

    Validation on whole games (5 folds, seed 7)
    offense penalty  defense penalty  mean squared error
                 10               10            1.307404
                 10               30            1.289067
                 10              100            1.293997
                 30               10            1.265935
                 30               30            1.261417
                 30              100            1.284726
                100               10            1.250547  chosen
                100               30            1.255478
                100              100            1.296692
    The largest candidate won for offense, so a larger one may do better.
    The smallest candidate won for defense, so a smaller one may do better.

    Players the data can't tell apart
    The penalty, and not the data, decides how each group shares its effect.
    group 1: p01(off) p02(off)
      always play together
    group 2: p01(def) p02(def)
      always play together
    group 3: p03(off) p04(off) p05(off)
      in every possession, [p03(off)] = [p04(off)] + [p05(off)]
    group 4: p03(def) p04(def) p05(def)
      in every possession, [p03(def)] = [p04(def)] + [p05(def)]

    Pools whose level the data can't fix
    The penalty, and not the data, sets each pool's level, so compare only within a pool.
    pool 1: offense of everyone except p01 p02 p03 p04 p05
    pool 2: defense of everyone except p01 p02 p03 p04 p05

    Effects in points per 100 possessions (baseline 102.51)
    player     net  offense  defense  off possessions  def possessions
    p01     +21.11    +2.17   +18.94               38               38  group 1, group 2
    p02     +21.11    +2.17   +18.94               38               38  group 1, group 2
    p06     +18.43    +5.31   +13.12               36               36
    p11     +15.99    +3.67   +12.32               31               31
    p08     +15.63    +4.97   +10.66               33               33
    p05     +14.39    +0.91   +13.47               16               16  group 3, group 4
    p03     +13.44    -0.47   +13.91               35               35  group 3, group 4
    p12      +0.36    +1.60    -1.24               34               34
    p09      -0.92    -1.10    +0.18               40               40
    p04      -0.95    -1.38    +0.43               19               19  group 3, group 4
    p13      -9.99    -5.38    -4.60               37               37
    p14     -16.32    -4.67   -11.65               42               42
    p10     -34.23    -4.68   -29.56               37               37
    p07     -58.05    -3.12   -54.93               44               44

    """
  expect_report("--split --penalties 10,30,100 --seed 7", scrimmages, expected)
}

test "all that a split report says is true of the rows" (seed: Int) with scenarios {
  lines = each(League.all).rows(seed)
  with_tool(() => expect_true_report(lines, :split, [0.5, 4.0, 30.0], seed))
}

test "the README's example, with a minimum" with scenarios {
  with_tool(() => {
    input = scrimmages
    text = run_command("- --penalties 30 --min-possessions 50", input: input).stdout
    expect text.contains("\ngroup 2: p03 p04 p05\n")
    expect not text.contains("\np04 ") and not text.contains("\np05 ")
    expect text.ends_with("\nLeft out: 2 players with fewer than 50 possessions.\n")
  })
}
