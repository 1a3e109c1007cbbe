// Lays out the results as text.
import unicode
import ./folds { Folds }
import ./ridge { Model }
import ./seasons { Season }
import ./validation { Estimate }

pub fn summary(season: Season) -> Text {
  possessions = season.possession_count()
  "{season.games.size} games, {possessions} possessions, {season.players.size} players\n"
}

pub fn penalties(estimate: Estimate, dealt: Folds, seed: Int) -> Text {
  var rows: List<List<Text>> = [["penalty", "mean squared error"]]
  for score in estimate.scores {
    var row: List<Text> = ["{score.penalty}", score.error.to_fixed(6)]
    if score.penalty == estimate.penalty { row.push("chosen") }
    rows.push(row)
  }

  "Validation on whole games ({dealt.count} folds, seed {seed})\n"
    + unicode.format_table(rows, [:right, :right])
    + advice(estimate)
}

fn advice(estimate: Estimate) -> Text {
  scores = estimate.scores
  if scores.all(score => score.error == scores[0].error) {
    ""
  } else if estimate.penalty == scores[0].penalty {
    "The smallest candidate won, so a smaller one may do better.\n"
  } else if estimate.penalty == scores[scores.size - 1].penalty {
    "The largest candidate won, so a larger one may do better.\n"
  } else {
    ""
  }
}

pub fn effects(season: Season, model: Model) -> Text {
  // Ranking by what's printed keeps rounding noise from ordering players whose effects are equal.
  printed = model.effects.map(effect => per_hundred(effect))
  ranking = season.every_player().sorted_by(player => -printed[player])
  appearances = season.appearances()
  var rows: List<List<Text>> = [["player", "effect", "possessions"]]
  for player in ranking {
    rows.push([season.players[player], signed(printed[player]), "{appearances[player]}"])
  }

  "Effects in points per 100 possessions (baseline {per_hundred(model.baseline).to_fixed(2)})\n"
    + unicode.format_table(rows, [:left, :right, :right])
}

// Rounds to two places, and never returns a negative zero.
fn per_hundred(points: F64) -> F64 {
  rounded = (points * 100.0).round_to(2)
  if rounded == 0.0 { 0.0 } else { rounded }
}

fn signed(points: F64) -> Text {
  (if points > 0.0 { "+" } else { "" }) + points.to_fixed(2)
}

expect [0.01234, -0.01236, -1e-9].map(points => signed(per_hundred(points)))
  == ["+1.23", "-1.24", "0.00"]
