// These tests run the real main on a simulated machine.
import random
import server/scenarios { CommandResult, run_command, write_file }
import ./plain
import ./read_back
import ./read_back_split
import ./samples { League, csv_of }
import ./seasons { Rating }

pub fn with_tool(scene: fn()) {
  duel = csv_of(["g1,a,b,3", "g1,b,a,-1", "g2,a,b,3", "g2,b,a,-1"])
  scenarios.run(main, autostart: false, files: [("duel.csv", duel)], scene)
}

pub fn failed(message: Str) -> CommandResult {
  CommandResult { exit_code: 1, stderr: "impact: {message}\n" }
}

// The command reads the input, and prints this report and nothing else.
pub fn expect_report(options: Str, input: Str, expected: Str) {
  with_tool(() => {
    expect run_command("- {options}", input: input) == CommandResult { stdout: expected }
  })
}

// Runs the command, and checks all that it prints against a model of the rows. The command gets
// them shuffled, so that it can't rely on the order in which they were drawn.
pub fn expect_true_report(lines: [Text], rating: Rating, penalties: [F64], seed: Int) {
  var rng = random.new(seed)
  input = csv_of(rng.sample(lines, lines.size))
  list = penalties.map(penalty => "{penalty}").join(",")
  flag: Str = if rating is :split { " --split" } else { "" }
  ran = run_command("- --penalties {list} --folds 2 --seed {seed}{flag}", input: input)
  expect ran.exit_code == 0
  match rating {
    :single => read_back.expect_report(ran.stdout, plain.rows_of(lines), penalties, seed)
    :split => read_back_split.expect_report(ran.stdout, plain.rows_of(lines), penalties, seed)
  }
}

// Plays the matchups, such as "a b,c d", in each of two games, beside five well-mixed players. The
// margins cancel out, so every effect is zero, but neither game is a copy of the other.
pub fn report_on(matchups: [Text], options: Str = "") -> Text {
  mixed: List<Text> = ["v w,x y", "v x,w y", "v y,w x", "v z,x y", "x y,v w"]
  rows = (mixed + matchups).map(matchup => "g1,{matchup},1\ng2,{matchup},-1")
  run_command("- --penalties 1 {options}".trim(), input: csv_of(rows)).stdout
}

// On n games of the duel, the effects are 8n / (8n + 2 * penalty) and its negative. So a fit to one
// game misses the other's margins by 1 at a penalty of 4, and by 1.5 at 12.
test "a report that was worked out by hand" with scenarios {
  expected = """
    2 games, 4 possessions, 2 players

    Validation on whole games (2 folds, seed 0)
    penalty  mean squared error
          4            1.000000  chosen
         12            2.250000
    The smallest candidate won, so a smaller one may do better.

    Players the data can't tell apart
    The penalty, and not the data, decides how each group shares its effect.
    group 1: a b
      always on court together, a against b

    Effects in points per 100 possessions (baseline 100.00)
    player  effect  possessions
    a       +66.67            4  group 1
    b       -66.67            4  group 1

    """
  with_tool(() => {
    expect run_command("duel.csv --penalties 12,4") == CommandResult { stdout: expected }
  })
}

pub const scrimmages: Str = embed "../examples/scrimmages.csv"

// The error was recorded from a run, to catch any change in how a seed deals the games.
test "the README's example" with scenarios {
  with_tool(() => {
    write_file("scrimmages.csv", scrimmages)
    text = run_command("scrimmages.csv --penalties 1,10,30,100,1000 --seed 7").stdout
    expect text.contains("(5 folds, seed 7)\n")
    expect text.contains(" 30            1.210314  chosen\n")
    expect text.contains("group 1: p01 p02\n  always play together\n")
    expect text.contains("group 2: p03 p04 p05\n  in every possession, [p03] = [p04] + [p05]\n")
  })
}

test "the order of the rows and of the candidates doesn't matter" (seed: Int) with scenarios {
  rows = each(League.all).rows(seed)
  var rng = random.new(seed)
  shuffled = rng.sample(rows, rows.size)
  flag: Str = each("", " --split")
  with_tool(() => {
    first = run_command("- --penalties 1,10 --folds 2 --seed {seed}{flag}", input: csv_of(rows))
    expect first.exit_code == 0
    expect run_command("- --penalties 10,1 --folds 2 --seed {seed}{flag}", input: csv_of(shuffled))
      == first
  })
}

test "all that the report says is true of the rows" (seed: Int) with scenarios {
  lines = each(League.all).rows(seed)
  with_tool(() => expect_true_report(lines, :single, [0.5, 4.0, 30.0], seed))
}

pub const cut_short = "the file seems to be cut short (end the line if it's complete)"

test "the README's example, split" with scenarios {
  expected = """
    6 games, 96 possessions, 14 players

    Validation on whole games (5 folds, seed 7)
    offense penalty  defense penalty  mean squared error
                 10               10            1.307404
                 10               30            1.289067
                 10              100            1.293997
                 30               10            1.265935
                 30               30            1.261417
                 30              100            1.284726
                100               10            1.250547  chosen
                100               30            1.255478
                100              100            1.296692
    The largest candidate won for offense, so a larger one may do better.
    The smallest candidate won for defense, so a smaller one may do better.

    Players the data can't tell apart
    The penalty, and not the data, decides how each group shares its effect.
    group 1: p01(off) p02(off)
      always play together
    group 2: p01(def) p02(def)
      always play together
    group 3: p03(off) p04(off) p05(off)
      in every possession, [p03(off)] = [p04(off)] + [p05(off)]
    group 4: p03(def) p04(def) p05(def)
      in every possession, [p03(def)] = [p04(def)] + [p05(def)]

    Pools whose level the data can't fix
    The penalty, and not the data, sets each pool's level, so compare only within a pool.
    pool 1: offense of everyone except p01 p02 p03 p04 p05
    pool 2: defense of everyone except p01 p02 p03 p04 p05

    Effects in points per 100 possessions (baseline 102.51)
    player     net  offense  defense  off possessions  def possessions
    p01     +21.11    +2.17   +18.94               38               38  group 1, group 2
    p02     +21.11    +2.17   +18.94               38               38  group 1, group 2
    p06     +18.43    +5.31   +13.12               36               36
    p11     +15.99    +3.67   +12.32               31               31
    p08     +15.63    +4.97   +10.66               33               33
    p05     +14.39    +0.91   +13.47               16               16  group 3, group 4
    p03     +13.44    -0.47   +13.91               35               35  group 3, group 4
    p12      +0.36    +1.60    -1.24               34               34
    p09      -0.92    -1.10    +0.18               40               40
    p04      -0.95    -1.38    +0.43               19               19  group 3, group 4
    p13      -9.99    -5.38    -4.60               37               37
    p14     -16.32    -4.67   -11.65               42               42
    p10     -34.23    -4.68   -29.56               37               37
    p07     -58.05    -3.12   -54.93               44               44

    """
  expect_report("--split --penalties 10,30,100 --seed 7", scrimmages, expected)
}

test "a player who lacks an end has no net, and comes last" with scenarios {
  rows = """
    g1,d f,a b,2
    g1,d f,b c,1
    g1,b e,d f,0
    g1,a e,c d,3
    g1,b e,a c,3
    g1,a c,d e,0
    g1,c d,e f,3
    g1,b e,d f,2
    g2,a c,d e,3
    g2,a d,b f,0
    g2,c f,a d,2
    g2,b f,c e,2
    g2,a f,c d,2
    g2,a c,d e,0
    g2,c e,b f,2
    g2,c e,a d,2
    g1,a y,b x,3
    g2,new,c d,2
    """
  expected = """
    2 games, 18 possessions, 9 players

    Validation on whole games (2 folds, seed 0)
    offense penalty  defense penalty  mean squared error
                  3                3            1.370693  chosen

    Players the data can't tell apart
    The penalty, and not the data, decides how each group shares its effect.
    group 1: y(off) x(def)
      always on court together, y(off) against x(def)
    group 2: new(off)
      tied to the pools' levels

    Pools whose level the data can't fix
    The penalty, and not the data, sets each pool's level, so compare only within a pool.
    pool 1: offense of everyone except new x y
    pool 2: defense of everyone except new x y

    Effects in points per 100 possessions (baseline 198.71)
    player     net  offense  defense  off possessions  def possessions
    e       +23.88   +20.16    +3.72                6                5
    d       +19.28   -15.20   +34.48                4               10
    f       +13.56    -6.32   +19.87                5                5
    b        +7.36   -17.37   +24.73                4                5
    c       -26.23    +4.61   -30.83                7                6
    a       -40.32   -16.93   -23.39                7                4
    new          -    +1.24        -                1                0  group 2
    x            -        -   -28.59                0                1  group 1
    y            -   +28.59        -                1                0  group 1

    """
  expect_report("--split --penalties 3", csv_of([rows]), expected)
}

test "all that a split report says is true of the rows" (seed: Int) with scenarios {
  lines = each(League.all).rows(seed)
  with_tool(() => expect_true_report(lines, :split, [0.5, 4.0, 30.0], seed))
}

const three_who_barely_played = """
  g1,b e,a f,0
  g1,d e,a c,2
  g1,b d,a c,0
  g1,d e,a f,3
  g1,b c,e d,2
  g1,c e,f a,2
  g1,d a,c f,2
  g1,e f,b d,2
  g1,e b,f d,0
  g1,e f,c b,2
  g1,a tenday-signing,b c,3
  g1,x b,c d,2
  g1,y c,a e,0
  g2,d f,e c,2
  g2,c b,a e,0
  g2,d f,b e,0
  g2,f c,a e,1
  g2,e d,a b,0
  g2,f e,a d,2
  g2,e f,d c,0
  g2,c e,f b,1
  g2,d c,b e,2
  g2,a b,e c,2
  g2,d e,tenday-signing f,0
  g2,x e,a f,3
  g2,b d,y a,2
  g3,b a,d e,2
  g3,a f,e b,3
  g3,f b,d e,0
  g3,f e,d c,3
  g3,f d,e c,0
  g3,d c,f e,0
  g3,b e,f a,0
  g3,f e,a b,3
  g3,d c,f b,0
  g3,b a,c e,3
  g3,c f,x d,0
  g3,y f,b e,1
  g3,a c,y b,2
  """

// Only the ranking depends on the minimum.
fn expect_ranking_at(minimum: Int, ranking: Str) {
  above = """
    3 games, 39 possessions, 9 players

    Validation on whole games (3 folds, seed 0)
    penalty  mean squared error
          3            1.273291  chosen
         30            1.298468
    The smallest candidate won, so a smaller one may do better.

    Players the data can't tell apart
    No groups found.

    Pools whose level the data can't fix
    The penalty, and not the data, sets each pool's level, so compare only within a pool.
    pool 1: everyone

    Effects in points per 100 possessions (baseline 136.60)

    """
  options = "--penalties 3,30 --folds 3 --min-possessions {minimum}"
  expect_report(options, csv_of([three_who_barely_played]), above + ranking)
}

test "a player with exactly the minimum stays, and the columns fit those who do" with scenarios {
  ranking = """
    player  effect  possessions
    a       +23.13           21
    e        +5.29           31
    f        -0.04           25
    d       -19.99           23
    b       -30.28           24
    c       -31.21           23
    y       -45.22            4
    Left out: 2 players with fewer than 4 possessions.

    """
  expect_ranking_at(4, ranking)
}

test "one player is left out" with scenarios {
  ranking = """
    player  effect  possessions
    x       +58.17            3
    a       +23.13           21
    e        +5.29           31
    f        -0.04           25
    d       -19.99           23
    b       -30.28           24
    c       -31.21           23
    y       -45.22            4
    Left out: 1 player with fewer than 3 possessions.

    """
  expect_ranking_at(3, ranking)
}

test "if nobody is left out, no line says so" with scenarios {
  ranking = """
    player          effect  possessions
    x               +58.17            3
    tenday-signing  +40.14            2
    a               +23.13           21
    e                +5.29           31
    f                -0.04           25
    d               -19.99           23
    b               -30.28           24
    c               -31.21           23
    y               -45.22            4

    """
  expect_ranking_at(2, ranking)
}

test "if everyone is left out, the ranking still has its heading and titles" with scenarios {
  ranking = """
    player  effect  possessions
    Left out: 9 players with fewer than 1000 possessions.

    """
  expect_ranking_at(1000, ranking)
}

test "with --split, both ends count toward the minimum" with scenarios {
  rows = """
    g1,a f,e b,0
    g1,d e,c f,2
    g1,b e,f a,0
    g1,e b,d f,3
    g1,b d,c f,2
    g1,b c,f e,1
    g1,b d,c e,2
    g1,b a,f d,0
    g1,f a,e d,0
    g1,a d,f e,0
    g1,x b,c d,2
    g1,y c,a e,0
    g1,z a,b f,3
    g2,f c,e d,0
    g2,e c,a d,1
    g2,a b,c f,0
    g2,e c,f b,2
    g2,e c,d b,1
    g2,d c,e f,2
    g2,a c,f d,3
    g2,b a,d c,0
    g2,a f,e b,1
    g2,a f,c d,3
    g2,x e,a f,3
    g2,b d,y a,2
    g2,z c,d e,2
    g3,e a,b d,3
    g3,d c,f b,2
    g3,e f,c d,3
    g3,b d,e c,2
    g3,e f,d b,3
    g3,e f,d b,3
    g3,a f,e b,2
    g3,a c,e f,0
    g3,b f,e c,3
    g3,f a,c b,2
    g3,c f,x d,0
    g3,y f,b e,1
    g3,a c,y b,2
    g3,z d,a b,0
    g3,z e,c f,3
    """
  expected = """
    3 games, 41 possessions, 9 players

    Validation on whole games (3 folds, seed 0)
    offense penalty  defense penalty  mean squared error
                  3                3            1.649298
                  3               30            1.529383
                 30                3            1.558233
                 30               30            1.470595  chosen
    The largest candidate won for offense, so a larger one may do better.
    The largest candidate won for defense, so a larger one may do better.

    Players the data can't tell apart
    No groups found.

    Pools whose level the data can't fix
    The penalty, and not the data, sets each pool's level, so compare only within a pool.
    pool 1: offense of everyone
    pool 2: defense of everyone except z

    Effects in points per 100 possessions (baseline 156.19)
    player     net  offense  defense  off possessions  def possessions
    e       +33.73   +18.35   +15.38               12               15
    a        -0.53   -10.91   +10.37               15                6
    f        -0.58    +2.10    -2.68               13               16
    d        -3.00    +0.50    -3.50                9               16
    y        -8.97    -5.37    -3.60                2                2
    b       -13.18    -5.24    -7.93               12               14
    c       -22.41    -9.46   -12.95               13               12
    z            -    +4.85        -                4                0
    Left out: 1 player with fewer than 4 possessions.

    """
  expect_report("--penalties 3,30 --folds 3 --split --min-possessions 4", csv_of([rows]), expected)
}

test "those who stay keep their marks" with scenarios {
  rows = """
    g1,b e,f d,2
    g1,d e,f b,3
    g1,a c,f b,2
    g1,a b,d f,1
    g1,d e,b f,3
    g1,b e,c f,0
    g1,d f,a e,2
    g1,a c,f d,0
    g1,a c,e b,0
    g1,c d,b e,2
    g1,x b,c d,2
    g1,t u,a b,2
    g1,c d,t u,0
    g2,d e,a c,0
    g2,b f,e c,2
    g2,e d,f b,3
    g2,f d,c b,2
    g2,a c,b e,1
    g2,a d,e f,1
    g2,e a,d c,2
    g2,e f,a d,2
    g2,d f,e c,2
    g2,c e,f d,1
    g2,x e,a f,3
    g2,t u,e f,3
    g2,a e,t u,2
    g3,d c,b a,3
    g3,f a,e d,2
    g3,e d,b f,0
    g3,d e,c f,2
    g3,e f,a c,3
    g3,a d,b f,1
    g3,c e,f d,0
    g3,c e,f a,3
    g3,f e,a c,2
    g3,a d,c f,2
    g3,c f,x d,0
    g3,t u,b d,0
    g3,c f,t u,1
    """
  expected = """
    3 games, 39 possessions, 9 players

    Validation on whole games (3 folds, seed 0)
    penalty  mean squared error
          3            1.171597
         30            1.093745  chosen
    The largest candidate won, so a larger one may do better.

    Players the data can't tell apart
    The penalty, and not the data, decides how each group shares its effect.
    group 1: t u
      always play together

    Pools whose level the data can't fix
    The penalty, and not the data, sets each pool's level, so compare only within a pool.
    pool 1: everyone

    Effects in points per 100 possessions (baseline 156.95)
    player  effect  possessions
    d       +11.66           26
    t        +3.95            6  group 1
    u        +3.95            6  group 1
    e        +3.84           26
    f        +0.09           28
    b        -4.64           18
    c       -12.17           23
    a       -15.89           20
    Left out: 1 player with fewer than 5 possessions.

    """
  expect_report("--penalties 3,30 --folds 3 --min-possessions 5", csv_of([rows]), expected)
}

test "a player who's left out of the ranking is still named in their group or pool" with scenarios {
  with_tool(() => {
    text = report_on(["a b,v w", "a c,v w", "d e,x y"], "--min-possessions 3")
    expect text.contains("group 1: d e\n  always play together\n")
    expect text.contains("group 2: a b c\n  in every possession, [a] = [b] + [c]\n")
    expect text.contains("\na         0.00            4  group 2\nv ")
    expect text.ends_with("\nLeft out: 5 players with fewer than 3 possessions.\n")
    expect report_on(["a,b", "b,c"], "--min-possessions 3").contains("pool 1: a b c\n")
  })
}

test "the README's example, with a minimum" with scenarios {
  with_tool(() => {
    input = scrimmages
    text = run_command("- --penalties 30 --min-possessions 50", input: input).stdout
    expect text.contains("\ngroup 2: p03 p04 p05\n")
    expect not text.contains("\np04 ") and not text.contains("\np05 ")
    expect text.ends_with("\nLeft out: 2 players with fewer than 50 possessions.\n")
  })
}

test "a minimum that isn't a whole number, 0 or more, is a wrong option" with scenarios {
  input = csv_of(["g1,a b,c d,2", "g2,a c,b d,0"])
  with_tool(() => {
    for minimum in ["-1", "2.5", "1e3", "1,000", "many", "1 --min-possessions 2"] {
      refused = run_command("- --penalties 3 --min-possessions {minimum}", input: input)
      expect refused.exit_code == 2 and refused.stdout == ""
      expect refused.stderr.lines()[0].contains("--min-possessions")
    }

    expect run_command("--help").stdout.contains("\n  --min-possessions N  leave out ")
  })
}

// Other tests check the report without the option. Each minimum here is on one side or the other of
// a drawn player's count.
test "a minimum drops just the lines of those below it, and counts them" (seed: Int)
    with scenarios {
  lines = each(League.all).rows(seed)
  flag: Str = each("", " --split")
  rows = plain.rows_of(lines)
  players = plain.players_in(rows)
  var rng = random.new(seed)
  drawn = plain.possessions_of(players[rng.below(players.size)], rows)
  command = "- --penalties 1,10 --folds 2 --seed {seed}{flag}"
  with_tool(() => {
    whole = run_command(command, input: csv_of(lines))
    for minimum in [0, drawn, drawn + 1] {
      ran = run_command("{command} --min-possessions {minimum}", input: csv_of(lines))
      below = players.filter(player => plain.possessions_of(player, rows) < minimum)
      if below.is_empty() { expect ran == whole }
      expect ran.exit_code == 0
      read_back.expect_left_out(ran.stdout, whole.stdout, below, minimum)
    }
  })
}
