// The groups and pools that are named without --split.
import server/scenarios { run_command }
import ../main { expect_report, report_on, scrimmages, with_tool }
import ../samples { csv_of }

test "groups are named and explained, and marked beside their effects" with scenarios {
  with_tool(() => {
    expect report_on([]).contains("No groups found.\n")

    text = report_on(["a b,v w", "a c,v w", "d e,x y"])
    expect text.contains("group 1: d e\n  always play together\n")
    expect text.contains("group 2: a b c\n  in every possession, [a] = [b] + [c]\n")
    expect text.contains("pool 1: everyone\n")
    expect text.contains("\na         0.00            4  group 2\n")
    expect text.contains("\ne         0.00            2  group 1\n")
    expect text.contains("\nz         0.00            2\n")
  })
}

test "an equation can have weights and a constant" with scenarios {
  with_tool(() => {
    expect report_on(["a b c,v w x", "a b d,v w x", "a c d,v w x"])
      .contains(" 2[a] = [b] + [c] + [d]\n")
    input = csv_of(["g1,a,x,0", "g1,a,y,0", "g2,a,x y,0"])
    expect run_command("- --penalties 1", input: input).stdout.contains(" 1 = [a]\n")
  })
}

fn twelve_partners() -> List<Text> { "bcdefghijklm".char_list().map(partner => "a {partner},v w") }

test "a large group is named in full, and its equations are counted" with scenarios {
  with_tool(() => {
    text = report_on(twelve_partners() + List.filled_by(10, extra => "x{extra} x,v w"))
    expect text.contains("group 1: a b c d e f g h i j k l m\n")
    expect text.contains("\n  their appearances are tied by 1 exact equation\n")
  })
}

// Subtracting [a] = [b] + ... + [m] from the pool's own equation says the same of fewer players.
test "a relation among most of a pool is reported from the smaller side" with scenarios {
  with_tool(() => {
    text = report_on(twelve_partners())
    expect text.contains("group 1: a v w x y z\n")
    expect text.contains(" 0 = 2[a] + [v] + [w] + [x] + [y] + [z]\n")
  })
}

test "players who never meet the rest of the league are marked as a pool" with scenarios {
  with_tool(() => {
    text = report_on(["a,b", "b,c"])
    expect text.contains("pool 1: a b c\npool 2: everyone who isn't in another pool\n")
    expect text.contains("\na         0.00            2  pool 1\n")
    expect report_on(["a v,b w", "b x,a y"]).contains("pool 1: everyone except a b\n")
  })
}

const twelve_and_a_newcomer: Str = embed "rows/twelve_and_a_newcomer.csv"

test "a short-handed newcomer is the only one of 13 who's marked" with scenarios {
  expected = """
    2 games, 17 possessions, 13 players

    Validation on whole games (2 folds, seed 0)
    penalty  mean squared error
          3            2.140415  chosen

    Players the data can't tell apart
    The penalty, and not the data, decides how each group shares its effect.
    group 1: new
      tied to the level of pool 1

    Pools whose level the data can't fix
    The penalty, and not the data, sets each pool's level, so compare only within a pool.
    pool 1: everyone except new

    Effects in points per 100 possessions (baseline 172.56)
    player  effect  possessions
    k       +54.25            7
    l       +28.33            6
    c       +23.62            7
    e       +16.69            3
    d        +5.50            4
    g        -0.96            3
    f        -5.03            9
    new      -5.24            1  group 1
    j       -11.59            4
    b       -19.74            2
    i       -22.94            9
    a       -28.65            5
    h       -29.00            7

    """
  expect_report("--penalties 3 --folds 2", twelve_and_a_newcomer, expected)
}

const two_leagues_and_a_newcomer: Str = embed "rows/two_leagues_and_a_newcomer.csv"

test "a group's majority is numbered after the other pools" with scenarios {
  expected = """
    3 games, 32 possessions, 24 players

    Validation on whole games (3 folds, seed 0)
    penalty  mean squared error
          3            1.443985  chosen

    Players the data can't tell apart
    The penalty, and not the data, decides how each group shares its effect.
    group 1: new
      tied to the level of pool 2

    Pools whose level the data can't fix
    The penalty, and not the data, sets each pool's level, so compare only within a pool.
    pool 1: o p q r s t u v w x y
    pool 2: a b c d e f g h i j k l

    Effects in points per 100 possessions (baseline 171.12)
    player  effect  possessions
    k       +54.48            7  pool 2
    s       +38.23           10  pool 1
    l       +28.08            6  pool 2
    p       +25.41            6  pool 1
    c       +23.69            7  pool 2
    q       +17.49            6  pool 1
    e       +16.15            3  pool 2
    w       +14.90            7  pool 1
    d        +5.97            4  pool 2
    o        +4.65            5  pool 1
    x        +4.49            3  pool 1
    g        -1.33            3  pool 2
    u        -3.27            4  pool 1
    t        -3.48            3  pool 1
    new      -4.90            1  group 1
    f        -5.65            9  pool 2
    j       -11.37            4  pool 2
    y       -19.23            5  pool 1
    b       -19.69            2  pool 2
    i       -22.59            9  pool 2
    a       -28.81            5  pool 2
    h       -29.13            7  pool 2
    r       -39.13            8  pool 1
    v       -40.06            3  pool 1

    """
  expect_report("--penalties 3 --folds 3", two_leagues_and_a_newcomer, expected)
}

const eleven_and_a_newcomer: Str = embed "rows/eleven_and_a_newcomer.csv"

test "a group of 12 keeps all its players, and its equation" with scenarios {
  expected = """
    2 games, 16 possessions, 12 players

    Validation on whole games (2 folds, seed 0)
    penalty  mean squared error
          3            1.504958  chosen

    Players the data can't tell apart
    The penalty, and not the data, decides how each group shares its effect.
    group 1: a b c d e f g h i j k new
      in every possession, 0 = [a] + [b] + [c] + [d] + [e] + [f] + [g] + [h] + [i] + [j] + [k] + 2[new]

    Effects in points per 100 possessions (baseline 179.45)
    player  effect  possessions
    g       +44.94            4  group 1
    f       +34.99            4  group 1
    i       +22.84            5  group 1
    c        +4.66            6  group 1
    new      -0.95            1  group 1
    d        -5.80            6  group 1
    a        -6.86            6  group 1
    j       -16.33           10  group 1
    k       -16.37            8  group 1
    b       -17.47            4  group 1
    e       -19.43            5  group 1
    h       -23.27            4  group 1

    """
  expect_report("--penalties 3 --folds 2", eleven_and_a_newcomer, expected)
}

test "a newcomer to the README's example leaves its groups named" with scenarios {
  input = "{scrimmages}g1,p06 p07 p08 new,p09 p10 p11 p12 p13,2\n"
  expected = """
    6 games, 97 possessions, 15 players

    Validation on whole games (6 folds, seed 0)
    penalty  mean squared error
         30            1.221061  chosen

    Players the data can't tell apart
    The penalty, and not the data, decides how each group shares its effect.
    group 1: p01 p02
      always play together
    group 2: new p03 p04 p05
      tied to the level of pool 1
    group 3: p03 p04 p05
      in every possession, [p03] = [p04] + [p05]

    Pools whose level the data can't fix
    The penalty, and not the data, sets each pool's level, so compare only within a pool.
    pool 1: everyone except new p03 p04 p05

    Effects in points per 100 possessions (baseline 111.12)
    player  effect  possessions
    p06     +13.42           73
    p08     +12.41           67
    p01     +11.57           76  group 1
    p02     +11.57           76  group 1
    p11     +10.21           63
    p05      +7.35           32  group 2, group 3
    p03      +5.40           70  group 2, group 3
    new      +2.24            1  group 2
    p12      +1.09           69
    p09      -0.97           81
    p04      -1.95           38  group 2, group 3
    p13     -11.75           75
    p14     -13.07           84
    p10     -21.03           75
    p07     -28.72           89

    """
  expect_report("--penalties 30 --folds 6", input, expected)
}
