// The examples that README.md shows.
import server/scenarios { run_command, write_file }
import ../main { expect_report, scrimmages, with_tool }

const readme: Str = embed "../../README.md"

// The error was recorded from a run, to catch any change in how a seed deals the games.
test "the README's example" with scenarios {
  with_tool(() => {
    write_file("scrimmages.csv", scrimmages)
    text = run_command("scrimmages.csv --penalties 1,10,30,100,1000 --seed 7").stdout
    expect text.contains("(5 folds, seed 7)\n")
    expect text.contains(" 30            1.210314  chosen\n")
    expect text.contains("group 1: p01 p02\n  always play together\n")
    expect text.contains("group 2: p03 p04 p05\n  in every possession, [p03] = [p04] + [p05]\n")
    expect readme.contains("```\n{text}```")
  })
}

test "the README's example, with a minimum" with scenarios {
  with_tool(() => {
    text = run_command("- --penalties 30 --min-possessions 50", input: scrimmages).stdout
    expect text.contains("\ngroup 2: p03 p04 p05\n")
    expect not text.contains("\np04 ") and not text.contains("\np05 ")
    expect text.ends_with("\nLeft out: 2 players with fewer than 50 possessions.\n")
  })
}

test "the README's example, split" with scenarios {
  expected = """
    6 games, 96 possessions, 14 players

    Validation on whole games (5 folds, seed 7)
    offense penalty  defense penalty  mean squared error
                 10               10            1.307404
                 10               30            1.289067
                 10              100            1.293997
                 30               10            1.265935
                 30               30            1.261417
                 30              100            1.284726
                100               10            1.250547  chosen
                100               30            1.255478
                100              100            1.296692
    The largest candidate won for offense, so a larger one may do better.
    The smallest candidate won for defense, so a smaller one may do better.

    Players the data can't tell apart
    The penalty, and not the data, decides how each group shares its effect.
    group 1: p01(off) p02(off)
      always play together
    group 2: p01(def) p02(def)
      always play together
    group 3: p03(off) p04(off) p05(off)
      in every possession, [p03(off)] = [p04(off)] + [p05(off)]
    group 4: p03(def) p04(def) p05(def)
      in every possession, [p03(def)] = [p04(def)] + [p05(def)]

    Pools whose level the data can't fix
    The penalty, and not the data, sets each pool's level, so compare only within a pool.
    pool 1: offense of everyone except p01 p02 p03 p04 p05
    pool 2: defense of everyone except p01 p02 p03 p04 p05

    Effects in points per 100 possessions (baseline 102.51)
    player     net  offense  defense  off possessions  def possessions
    p01     +21.11    +2.17   +18.94               38               38  group 1, group 2
    p02     +21.11    +2.17   +18.94               38               38  group 1, group 2
    p06     +18.43    +5.31   +13.12               36               36
    p11     +15.99    +3.67   +12.32               31               31
    p08     +15.63    +4.97   +10.66               33               33
    p05     +14.39    +0.91   +13.47               16               16  group 3, group 4
    p03     +13.44    -0.47   +13.91               35               35  group 3, group 4
    p12      +0.36    +1.60    -1.24               34               34
    p09      -0.92    -1.10    +0.18               40               40
    p04      -0.95    -1.38    +0.43               19               19  group 3, group 4
    p13      -9.99    -5.38    -4.60               37               37
    p14     -16.32    -4.67   -11.65               42               42
    p10     -34.23    -4.68   -29.56               37               37
    p07     -58.05    -3.12   -54.93               44               44

    """
  expect_report("--split --penalties 10,30,100 --seed 7", scrimmages, expected)
}
