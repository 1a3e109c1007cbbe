// These tests run the real main on a simulated machine.
import random
import server/scenarios { CommandResult, run_command, write_file }
import ./samples { csv_of, random_rows }

fn with_tool(scene: fn()) {
  duel = csv_of(["g1,a,b,3", "g1,b,a,-1", "g2,a,b,3", "g2,b,a,-1"])
  scenarios.run(main, autostart: false, files: [("duel.csv", duel)], scene)
}

// On n games of the duel, the effects are 8n / (8n + 2 * penalty) and its negative. So a fit to one
// game misses the other's margins by 1 at a penalty of 4, and by 1.5 at 12.
test "a report that was worked out by hand" with scenarios {
  expected = """
    2 games, 4 possessions, 2 players

    Validation on whole games (2 folds, seed 0)
    penalty  mean squared error
          4            1.000000  chosen
         12            2.250000
    The smallest candidate won, so a smaller one may do better.

    Effects in points per 100 possessions (baseline 100.00)
    player  effect  possessions
    a       +66.67            4
    b       -66.67            4

    """
  with_tool(() => {
    expect run_command("duel.csv --penalties 12,4") == CommandResult { stdout: expected }
  })
}

test "the order of the rows and of the candidates doesn't matter" (seed: Int) with scenarios {
  rows = random_rows(seed)
  var rng = random.new(seed)
  shuffled = rng.sample(rows, rows.size)
  with_tool(() => {
    first = run_command("- --penalties 1,10 --folds 2 --seed {seed}", input: csv_of(rows))
    expect first.exit_code == 0
    expect run_command("- --penalties 10,1 --folds 2 --seed {seed}", input: csv_of(shuffled))
      == first
  })
}

test "the seed and the number of folds each change the held-out error" with scenarios {
  input = csv_of(List.filled_by(12, game => "g{game},a,b,{game * game}"))
  with_tool(() => {
    errors = ["", "--seed 1", "--folds 3"].map(options => {
      copy run_command("- --penalties 1 {options}".trim(), input: input).stdout.lines()[4]
    })

    expect Set.of(errors).size == 3
  })
}

fn failed(message: Str) -> CommandResult {
  CommandResult { exit_code: 1, stderr: "impact: {message}\n" }
}

test "input that can't be analyzed gets a reason, and no report" with scenarios {
  with_tool(() => {
    write_file("latin1.csv", [u8(0xe9)])
    expect run_command("latin1.csv --penalties 1") == failed("the input isn't UTF-8 text")
    expect run_command("x --penalties 1") == failed("\"x\": no such file or folder")
    expect run_command("- --penalties 1", input: csv_of(["g1,a,b,2", "g2,a,a,2"]))
      == failed("line 3: player a is listed twice")
    expect run_command("- --penalties 1", input: csv_of([]))
      == failed("2 folds need at least 2 games, but the input has 0")
    expect run_command("- --penalties 1", input: csv_of(["g,a,b,2", "g,b,a,2"]))
      == failed("2 folds need at least 2 games, but the input has 1")
    expect run_command("duel.csv --penalties 1 --folds 3")
      == failed("3 folds need at least 3 games, but the input has 2")
    expect run_command("duel.csv --penalties 1,1e-20")
      == failed("the penalty 1e-20 is too small to fit this data accurately")
  })
}

test "a wrong option is refused by name" with scenarios {
  with_tool(() => {
    for list in ["0", "-1", "1,,2", "nan", "inf", "1e999", "1e-999", "1 --penalties 2"] {
      refused = run_command("duel.csv --penalties {list}")
      expect refused.exit_code == 2 and refused.stderr.lines()[0].contains("--penalties")
    }

    refused = run_command("duel.csv --penalties 1 --folds 1")
    expect refused.exit_code == 2 and refused.stderr.contains("must be at least 2")
  })
}
