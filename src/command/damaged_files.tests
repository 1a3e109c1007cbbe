// Stray quotes, copied games and files that are cut short.
import server/scenarios { run_command }
import ../main { cut_short, expect_report, failed, scrimmages, with_tool }
import ../plain
import ../samples { csv_of }

test "two stray quotes in a note don't swallow the rows between them" with scenarios {
  input = """
    game,offense,defense,margin,note
    g1,a b,c d,2,
    g1,c d,a b,0,"big stop
    g1,a c,b d,3,
    g2,b d,a c,2,he is 6-8"
    g2,a d,b c,0,

    """
  with_tool(() => {
    expect run_command("- --penalties 3", input: input)
      == failed("line 3: a cell has a line break (is there a stray quote?)")
  })
}

const copied_games: Str = embed "rows/copied_games.csv"

// Games 08 and 8 are copies too, and 70 is a second copy of 007.
test "a game under two IDs is refused, by the first that has a copy and its first copy"
    with scenarios {
  flag: Str = each("", " --split")
  with_tool(() => {
    expect run_command("- --penalties 3{flag}", input: copied_games)
      == failed("games 007 and 7 have the same 10 possessions (is one a copy?)")
  })
}

test "a file is refused exactly if a game of 10 or more possessions has a copy" (seed: Int)
    with scenarios {
  lines = samples.copied_rows(seed)
  flag: Str = each("", " --split")
  with_tool(() => {
    ran = run_command("- --penalties 1{flag}", input: csv_of(lines))
    if plain.first_copy(plain.rows_of(lines)) is some((id, other, count)) {
      expect ran
        == failed("games {id} and {other} have the same {count} possessions (is one a copy?)")
    } else {
      expect ran.exit_code == 0
    }
  })
}

const near_copies: Str = embed "rows/near_copies.csv"

test "games may share all of nine possessions, or all but one of ten" with scenarios {
  expected = """
    4 games, 38 possessions, 5 players

    Validation on whole games (4 folds, seed 0)
    penalty  mean squared error
          3            1.210929  chosen
         30            1.251248
    The smallest candidate won, so a smaller one may do better.

    Players the data can't tell apart
    No groups found.

    Pools whose level the data can't fix
    The penalty, and not the data, sets each pool's level, so compare only within a pool.
    pool 1: everyone

    Effects in points per 100 possessions (baseline 152.12)
    player  effect  possessions
    c       +19.36           32
    e       +18.58           34
    b        +4.97           32
    d        +4.07           24
    a       -46.98           30

    """
  expect_report("--penalties 3,30 --folds 4", near_copies, expected)
}

// Its last line has no ending.
const ends_short_handed = """
  game,margin,offense,defense
  g1,0,b d,e c
  g2,0,d a,b c
  g1,1,c b,e a
  g2,0,e b,c d
  g1,0,d a,c b
  g2,3,d e,b a
  g1,0,d e,b a
  g2,2,a c,e d
  g1,3,b a,d e
  g2,1,b d,a c
  g2,2,a b,c
  """

test "a file that's cut in its last lineup is refused" with scenarios {
  example = plain.rows_of(scrimmages.lines()[1..].map(line => "{line}"))
  reordered = samples.csv_with(["game", "margin", "offense", "defense"], example)
  with_tool(() => {
    expect run_command("- --penalties 3", input: ends_short_handed)
      == failed("line 12: {cut_short}")
    expect run_command("- --penalties 3", input: reordered[..reordered.size - 6])
      == failed("line 97: {cut_short}")
  })
}

test "a last row can be short-handed if it has a line ending" with scenarios {
  expected = """
    2 games, 11 possessions, 5 players

    Validation on whole games (2 folds, seed 0)
    penalty  mean squared error
          3            2.157039  chosen

    Players the data can't tell apart
    No groups found.

    Effects in points per 100 possessions (baseline 128.02)
    player  effect  possessions
    c       +40.35            8
    b        +7.33           10
    a        +7.16            9
    e        +0.50            7
    d       -22.74            9

    """
  expect_report("--penalties 3 --folds 2", "{ends_short_handed}\n", expected)
}
