// These tests run the real main on a simulated machine, and check a report as a whole. The tests of
// each subject are in command/, and share the helpers here.
import random
import server/scenarios { CommandResult, run_command }
import ./plain
import ./read_back_single
import ./read_back_split
import ./samples { League, csv_of }
import ./seasons { Rating }

pub const scrimmages: Str = embed "../examples/scrimmages.csv"

pub fn with_tool(scene: fn()) {
  duel = csv_of(["g1,a,b,3", "g1,b,a,-1", "g2,a,b,3", "g2,b,a,-1"])
  scenarios.run(main, autostart: false, files: [("duel.csv", duel)], scene)
}

pub fn failed(message: Str) -> CommandResult {
  CommandResult { exit_code: 1, stderr: "impact: {message}\n" }
}

pub const cut_short = "the file seems to be cut short (end the line if it's complete)"

// The command reads the input, and prints this report and nothing else.
pub fn expect_report(options: Str, input: Str, expected: Str) {
  with_tool(() => {
    expect run_command("- {options}", input: input) == CommandResult { stdout: expected }
  })
}

// Runs the command, and checks all that it prints against a model of the rows. The command gets
// them shuffled, so that it can't rely on the order in which they were drawn.
pub fn expect_true_report(lines: [Text], rating: Rating, penalties: [F64], seed: Int) {
  var rng = random.new(seed)
  input = csv_of(rng.sample(lines, lines.size))
  list = penalties.map(penalty => "{penalty}").join(",")
  flag: Str = if rating is :split { " --split" } else { "" }
  ran = run_command("- --penalties {list} --folds 2 --seed {seed}{flag}", input: input)
  expect ran.exit_code == 0
  match rating {
    :single => read_back_single.expect_true(ran.stdout, plain.rows_of(lines), penalties, seed)
    :split => read_back_split.expect_true(ran.stdout, plain.rows_of(lines), penalties, seed)
  }
}

// Plays the matchups, such as "a b,c d", in each of two games, beside five well-mixed players. The
// margins cancel out, so every effect is zero, but neither game is a copy of the other.
pub fn report_on(matchups: [Text], options: Str = "") -> Text {
  mixed: List<Text> = ["v w,x y", "v x,w y", "v y,w x", "v z,x y", "x y,v w"]
  rows = (mixed + matchups).map(matchup => "g1,{matchup},1\ng2,{matchup},-1")
  run_command("- --penalties 1 {options}".trim(), input: csv_of(rows)).stdout
}

// On n games of the duel, the effects are 8n / (8n + 2 * penalty) and its negative. So a fit to one
// game misses the other's margins by 1 at a penalty of 4, and by 1.5 at 12.
test "a report that was worked out by hand" with scenarios {
  expected = """
    2 games, 4 possessions, 2 players

    Validation on whole games (2 folds, seed 0)
    penalty  mean squared error
          4            1.000000  chosen
         12            2.250000
    The smallest candidate won, so a smaller one may do better.

    Players the data can't tell apart
    The penalty, and not the data, decides how each group shares its effect.
    group 1: a b
      always on court together, a against b

    Effects in points per 100 possessions (baseline 100.00)
    player  effect  possessions
    a       +66.67            4  group 1
    b       -66.67            4  group 1

    """
  with_tool(() => {
    expect run_command("duel.csv --penalties 12,4") == CommandResult { stdout: expected }
  })
}

test "the order of the rows and of the candidates doesn't matter" (seed: Int) with scenarios {
  rows = each(League.all).rows(seed)
  var rng = random.new(seed)
  shuffled = rng.sample(rows, rows.size)
  flag: Str = each("", " --split")
  with_tool(() => {
    first = run_command("- --penalties 1,10 --folds 2 --seed {seed}{flag}", input: csv_of(rows))
    expect first.exit_code == 0
    expect run_command("- --penalties 10,1 --folds 2 --seed {seed}{flag}", input: csv_of(shuffled))
      == first
  })
}

test "all that the report says is true of the rows" (seed: Int) with scenarios {
  lines = each(League.all).rows(seed)
  with_tool(() => expect_true_report(lines, :single, [0.5, 4.0, 30.0], seed))
}

test "all that a split report says is true of the rows" (seed: Int) with scenarios {
  lines = each(League.all).rows(seed)
  with_tool(() => expect_true_report(lines, :split, [0.5, 4.0, 30.0], seed))
}
