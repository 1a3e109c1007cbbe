// The limit on players, and which refusals come before and after it.
import server/scenarios { run_command }
import ../main { cut_short, failed, with_tool }
import ../samples { csv_of }

// With just one game, a file whose players are accepted stops at the next check, before any fit.
test "10,001 players are refused, and 10,000 aren't" with scenarios {
  rows = List.filled_by(5000, at => "g1,a-{at},b-{at},2")
  with_tool(() => {
    expect run_command("- --penalties 1", input: csv_of(rows + ["g1,b-1,a-0,2"]))
      == failed("2 folds need at least 2 games, but the input has 1")
    expect run_command("- --penalties 1", input: csv_of(rows + ["g1,b-1,new,2"])) == failed(
      "the input has 10001 players, but at most 10000 can be fitted (spaces separate players)"
    )
  })
}

// As above, a file whose players are accepted stops at having just one game.
test "with --split, 5,001 players are refused, after a bad row and before too few games"
    with scenarios {
  rows = List.filled_by(6000, at => "g1,a-{at},b-{at},2")
  reason = "players, but at most 5000 can be fitted (spaces separate players)"
  cases: List<(List<Text>, Text)> = [
    (rows[..2500] + ["g1,b-1,a-0,2"], "2 folds need at least 2 games, but the input has 1"),
    (rows[..2500] + ["g1,b-1,new,2"], "the input has 5001 {reason}"),
    (rows[..2500] + ["g2,b-1,new,2"], "the input has 5001 {reason}"),
    (rows, "the input has 12000 {reason}"),
    (rows[..2501] + ["g2,a,a,2"], "line 2503: player a is listed twice"),
  ]

  with_tool(() => {
    for (lines, message) in cases {
      expect run_command("- --split --penalties 1", input: csv_of(lines)) == failed(message)
    }
  })
}

test "those who would be left out count toward the limit on players" with scenarios {
  input = csv_of(List.filled_by(5001, at => "g{at % 2},a-{at},b-{at},2"))
  with_tool(() => {
    for (flag, limit) in [("", 10_000), (" --split", 5000)] {
      expect run_command("- --penalties 1 --min-possessions 2{flag}", input: input) == failed(
        "the input has 10002 players, but at most {limit} can be fitted (spaces separate players)"
      )
    }
  })
}

test "a cut is refused after its row's other faults, and before too many players" with scenarios {
  crowd = List.filled_by(5001, at => "g1,2,a-{at},b-{at}\n").join("")
  cases: List<(Text, Text)> = [
    ("g1,2,a b,a", "line 2: player a is listed twice"),
    ("g1,2,a b,", "line 2: the defense is empty"),
    ("g1,,a b,c", "line 2: the margin is empty"),
    ("{crowd}g2,2,a b,c", "line 5003: {cut_short}"),
  ]

  with_tool(() => {
    for (rows, message) in cases {
      expect run_command("- --penalties 1", input: "game,margin,offense,defense\n{rows}")
        == failed(message)
    }
  })
}

test "a copied game is refused after a bad row and too many players, and before too few games"
    with scenarios {
  copies = List.filled_by(20, at => "g{at % 2},a,b,2")
  crowd = List.filled_by(5000, at => "g2,a-{at},b-{at},2")
  cases: List<(List<Text>, Text)> = [
    (["g2,a,a,2"], "line 22: player a is listed twice"),
    (
      crowd,
      "the input has 10002 players, but at most 10000 can be fitted (spaces separate players)",
    ),
    ([], "games g0 and g1 have the same 10 possessions (is one a copy?)"),
  ]

  with_tool(() => {
    for (lines, message) in cases {
      expect run_command("- --penalties 1 --folds 9", input: csv_of(copies + lines))
        == failed(message)
    }
  })
}
