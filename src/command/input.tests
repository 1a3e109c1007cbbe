// What a file and its IDs may hold, and the reasons that are given for the rest.
import server/scenarios { CommandResult, run_command, write_file }
import ../main { expect_report, failed, with_tool }
import ../samples { csv_of }

test "input that can't be analyzed gets a reason, and no report" with scenarios {
  with_tool(() => {
    write_file("latin1.csv", [u8(0xe9)])
    expect run_command("latin1.csv --penalties 1") == failed("the input isn't UTF-8 text")
    expect run_command("x --penalties 1") == failed("\"x\": no such file or folder")
    expect run_command("- --penalties 1", input: csv_of(["g1,a,b,2", "g2,a,a,2"]))
      == failed("line 3: player a is listed twice")
    expect run_command("- --penalties 1", input: csv_of([]))
      == failed("2 folds need at least 2 games, but the input has 0")
    expect run_command("- --penalties 1", input: csv_of(["g,a,b,2", "g,b,a,2"]))
      == failed("2 folds need at least 2 games, but the input has 1")
    expect run_command("duel.csv --penalties 1 --folds 3")
      == failed("3 folds need at least 3 games, but the input has 2")
    expect run_command("duel.csv --penalties 1,1e-20")
      == failed("the penalty 1e-20 is too small to fit this data accurately")
  })
}

test "an ID can't send control characters to the terminal, or pass for another" with scenarios {
  with_tool(() => {
    for (id, code) in [("a\u{1b}c", "001B"), ("z\u{200e}", "200E")] {
      expect run_command("- --penalties 1", input: csv_of(["g1,z,v,0", "g2,{id} b,v w,0"]))
        == failed("line 3: an ID has the invisible character U+{code}")
    }
  })
}

test "a bad row's line counts the blank lines above it" with scenarios {
  with_tool(() => {
    expect run_command("- --penalties 1", input: csv_of([
      "g1,a b,c d,2",
      "",
      "g2,a\u{200b} b,c d,0",
    ])) == failed("line 4: an ID has the invisible character U+200B")
  })
}

test "a player can't be on both sides" with scenarios {
  with_tool(() => {
    expect run_command("- --penalties 1", input: csv_of(["g1,a b,c d,2", "g1,a b,c b,0"]))
      == failed("line 3: player b is listed twice")
  })
}

test "a lineup in brackets is refused" with scenarios {
  with_tool(() => {
    expect run_command("- --penalties 1", input: csv_of(["g1,[1 2],[3 4],2", "g2,[2 1],[4 3],0"]))
      == failed(`line 2: players must be separated by spaces alone, but found "[1"`)
    expect run_command("- --penalties 1", input: csv_of(["g1,a b,c d,2", `g2,a c,b d},0`]))
      == failed(`line 3: players must be separated by spaces alone, but found "d}"`)
  })
}

test "hyphens, capitals and a game's brackets are taken as written" with scenarios {
  input = """
    game,offense,defense,margin
    G1 (OT),1-2-3 a,c d,2
    G1 (OT),c d,a b,0
    G1 (OT),1-2-3 c,a d,2
    G1 (OT),1-2-3 d,a b,2
    g1 (OT),1-2-3 a,c d,0
    g1 (OT),1-2-3 d,a c,2
    g1 (OT),1-2-3 a,b c,3
    g1 (OT),a b,1-2-3 c,2

    """
  expected = """
    2 games, 8 possessions, 5 players

    Validation on whole games (2 folds, seed 0)
    penalty  mean squared error
          3            1.702356  chosen

    Players the data can't tell apart
    No groups found.

    Pools whose level the data can't fix
    The penalty, and not the data, sets each pool's level, so compare only within a pool.
    pool 1: everyone

    Effects in points per 100 possessions (baseline 145.79)
    player  effect  possessions
    1-2-3   +13.92            7
    d        +5.27            6
    b        +2.60            4
    a        +1.30            8
    c       -23.10            7

    """
  expect_report("--penalties 3 --folds 2", input, expected)
}

test "a note can have commas and quotes" with scenarios {
  lines: List<Text> = [
    "note,game,margin,offense,defense",
    `"a stop, at last",g1,0,b e,d a`,
    `"he is 6-8""",g2,3,d a,c e`,
    ",g1,3,d b,c e",
    ",g2,0,b a,c d",
    ",g1,2,b e,c d",
    ",g2,0,c b,e a",
    ",g1,3,c a,e d",
    ",g2,1,a d,c b",
    ",g1,0,d e,c a",
    ",g2,2,c b,e d",
  ]

  expected = """
    2 games, 10 possessions, 5 players

    Validation on whole games (2 folds, seed 0)
    penalty  mean squared error
          3            1.970290  chosen

    Players the data can't tell apart
    No groups found.

    Pools whose level the data can't fix
    The penalty, and not the data, sets each pool's level, so compare only within a pool.
    pool 1: everyone

    Effects in points per 100 possessions (baseline 122.45)
    player  effect  possessions
    a       +43.11            7
    d        +5.94            9
    b        +4.94            7
    c        -5.64            9
    e       -48.35            8

    """
  expect_report("--penalties 3 --folds 2", lines.join("\r\n"), expected)
}

// It has a byte-order mark, CR LF, a blank line, an extra column, spare spaces and plus signs.
const export: [u8] = embed "rows/export.csv"

test "a spreadsheet's export is read from a folder" with scenarios {
  expected = """
    3 games, 15 possessions, 7 players

    Validation on whole games (3 folds, seed 0)
    penalty  mean squared error
        0.5            2.506103
          3            1.556876  chosen
         30            1.625722

    Players the data can't tell apart
    The penalty, and not the data, decides how each group shares its effect.
    group 1: x y
      always on court together, x against y

    Pools whose level the data can't fix
    The penalty, and not the data, sets each pool's level, so compare only within a pool.
    pool 1: everyone except x y

    Effects in points per 100 possessions (baseline 140.56)
    player  effect  possessions
    x       +40.85            3  group 1
    a       +34.05           13
    e       +31.13            9
    d        -2.24           12
    c       -21.65            9
    y       -40.85            3  group 1
    b       -41.29           11

    """
  with_tool(() => {
    write_file("exports/week1.csv", export)
    expect run_command("exports/week1.csv --penalties 30,0.5,3,30")
      == CommandResult { stdout: expected }
  })
}
