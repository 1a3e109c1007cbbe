// Lays out the results as text.
import unicode
import ./collinearity { Equation, Findings, Group, max_effects_for_equations }
import ./folds { Folds }
import ./ridge { Model }
import ./seasons { Effect, Player, Season }
import ./validation { Estimate }

pub fn summary(season: Season) -> Text {
  possessions = season.possession_count()
  "{season.games.size} games, {possessions} possessions, {season.players.size} players\n"
}

pub fn penalties(estimate: Estimate, dealt: Folds, seed: Int) -> Text {
  var rows: List<List<Text>> = [["penalty", "mean squared error"]]
  for score in estimate.scores {
    var row: List<Text> = ["{score.pair.at(:both)}", score.error.to_fixed(6)]
    if score.pair == estimate.pair { row.push("chosen") }
    rows.push(row)
  }

  "Validation on whole games ({dealt.count} folds, seed {seed})\n"
    + unicode.format_table(rows, [:right, :right])
    + advice(estimate)
}

fn advice(estimate: Estimate) -> Text {
  scores = estimate.scores
  if scores.all(score => score.is_best(scores)) {
    ""
  } else if estimate.pair == scores[0].pair {
    "The smallest candidate won, so a smaller one may do better.\n"
  } else if estimate.pair == scores[scores.size - 1].pair {
    "The largest candidate won, so a larger one may do better.\n"
  } else {
    ""
  }
}

pub fn groups(season: Season, found: [Group]) -> Text {
  var text = "Players the data can't tell apart\n"
  if found.is_empty() { return text + "No groups found.\n" }

  text.add("The penalty, and not the data, decides how each group shares its effect.\n")
  for at, group in found {
    text.add("group {at + 1}: {effect_names(season, group.effects())}\n")
    for line in explanation(season, group) { text.add("  {line}\n") }
  }

  text
}

fn explanation(season: Season, group: Group) -> List<Text> {
  match group {
    :together(unit) if unit.opponents.is_empty() => ["always play together"]
    :together(unit) => [
      "always on court together, {effect_names(season, unit.side)}"
        + " against {effect_names(season, unit.opponents)}",
    ]
    :linked(linked) if linked.effects.size > max_effects_for_equations => [
      "their appearances are tied by {linked.equations.size.with_noun("exact equation", "exact equations")}",
    ]
    :linked(linked) =>
      linked.equations.map(equation => "in every possession, {equation_text(season, equation)}")
    :tied(tied) => ["tied to the level of pool {tied.pool + 1}"]
    :tied_to_pools(_) => ["tied to the pools' levels"]
  }
}

// Moves the negative terms to the left, so that no weight needs a sign. The brackets keep an ID
// that's a number from looking like a weight.
fn equation_text(season: Season, equation: Equation) -> Text {
  var left = List<Text>(), right = List<Text>()
  for effect, weight in equation.weights {
    factor = if weight.magnitude.to_u64() == 1 { "" } else { "{weight.magnitude}" }
    edit side = if weight.negative { left } else { right }
    side.push("{factor}[{season.effect_name(effect)}]")
  }

  if not equation.constant.is_zero() {
    edit side = if equation.constant.negative { left } else { right }
    side.push("{equation.constant.magnitude}")
  }

  [left, right].map(terms => if terms.is_empty() { "0" } else { terms.join(" + ") }).join(" = ")
}

pub fn pools(season: Season, found: [List<Player>]) -> Text {
  if found.is_empty() { return "" }

  var text = "Pools whose level the data can't fix\n"
    + "Adding the same amount to everyone in a pool fits as well, so compare only within a pool.\n"
  for at, pool in found {
    text.add("pool {at + 1}: {pool_members(season, pool, found)}\n")
  }

  text
}

fn pool_members(season: Season, pool: [Player], all_pools: [List<Player>]) -> Text {
  if not is_most_of_league(season, pool) { return names(season, pool) }

  others = season.every_player().filter(player => not pool.has(player))
  if others.is_empty() { return "everyone" }
  if others.all(player => all_pools.any(other => other.has(player))) {
    return "everyone who isn't in another pool"
  }

  "everyone except {names(season, others)}"
}

fn is_most_of_league(season: Season, pool: [Player]) -> Bool { 2 * pool.size > season.players.size }

fn names(season: Season, players: [Player]) -> Text {
  players.map(player => season.players[player]).join(" ")
}

fn effect_names(season: Season, members: [Effect]) -> Text {
  members.map(effect => season.effect_name(effect)).join(" ")
}

// Returns the groups and pools to mention beside each player's effect.
fn cautions(season: Season, findings: Findings) -> List<Text> {
  var labels = List.filled(season.players.size, List<Text>())
  for at, group in findings.groups {
    for player in group.effects() { labels[player].push("group {at + 1}") }
  }

  for at, pool in findings.pools {
    if is_most_of_league(season, pool) { continue }
    for player in pool { labels[player].push("pool {at + 1}") }
  }

  labels.map(own => own.join(", "))
}

pub fn effects(season: Season, model: Model, findings: Findings) -> Text {
  // Ranking by what's printed keeps rounding noise from ordering players whose effects are equal.
  printed = model.effects.map(effect => per_hundred(effect))
  ranking = season.every_player().sorted_by(player => -printed[player])
  appearances = season.appearances()
  notes = cautions(season, findings)
  var rows: List<List<Text>> = [["player", "effect", "possessions"]]
  for player in ranking {
    var row: List<Text> = [
      names(season, [player]),
      signed(printed[player]),
      "{appearances[player]}",
    ]
    if not notes[player].is_empty() { row.push(notes[player]) }
    rows.push(row)
  }

  "Effects in points per 100 possessions (baseline {per_hundred(model.baseline).to_fixed(2)})\n"
    + unicode.format_table(rows, [:left, :right, :right])
}

// Rounds to two places, and never returns a negative zero.
fn per_hundred(points: F64) -> F64 {
  rounded = (points * 100.0).round_to(2)
  if rounded == 0.0 { 0.0 } else { rounded }
}

fn signed(points: F64) -> Text {
  (if points > 0.0 { "+" } else { "" }) + points.to_fixed(2)
}

expect [0.01234, -0.01236, -1e-9].map(points => signed(per_hundred(points)))
  == ["+1.23", "-1.24", "0.00"]
