// Lays out the results as text.
import unicode
import ./collinearity { Findings, Group }
import ./components { Equation }
import ./folds { Folds }
import ./ridge { Model }
import ./seasons { Effect, End, Player, Rating, Role, Season, Workload }
import ./validation { Estimate }

pub fn summary(season: Season) -> Text {
  possessions = season.possession_count()
  "{season.games.size} games, {possessions} possessions, {season.players.size} players\n"
}

pub fn penalties(rating: Rating, estimate: Estimate, dealt: Folds, seed: Int) -> Text {
  ends = rating.ends()
  titles: List<Text> = ends.map(end => if end is :both { "penalty" } else { "{end.name} penalty" })
  var rows: List<List<Text>> = [titles + ["mean squared error"]]
  for score in estimate.scores {
    var row: List<Text> = ends.map(end => "{score.pair.at(end)}") + [score.error.to_fixed(6)]
    if score.pair == estimate.pair { row.push("chosen") }
    rows.push(row)
  }

  "Validation on whole games ({dealt.count} folds, seed {seed})\n"
    + unicode.format_table(rows, List.filled(ends.size + 1, unicode.Align.right))
    + ends.map(end => advice(estimate, end)).join("")
}

fn advice(estimate: Estimate, end: End) -> Text {
  scores = estimate.scores
  won: Text = if end is :both { "won" } else { "won for {end.name}" }
  if scores.all(score => score.is_best(scores)) {
    ""
  } else if estimate.pair.at(end) == scores[0].pair.at(end) {
    "The smallest candidate {won}, so a smaller one may do better.\n"
  } else if estimate.pair.at(end) == scores[scores.size - 1].pair.at(end) {
    "The largest candidate {won}, so a larger one may do better.\n"
  } else {
    ""
  }
}

pub fn groups(season: Season, found: [Group]) -> Text {
  var text = "Players the data can't tell apart\n"
  if found.is_empty() { return text + "No groups found.\n" }

  text.add("The penalty, and not the data, decides how each group shares its effect.\n")
  for at, group in found {
    text.add("group {at + 1}: {effect_names(season, group.effects())}\n")
    for line in explanation(season, group) { text.add("  {line}\n") }
  }

  text
}

fn explanation(season: Season, group: Group) -> List<Text> {
  match group {
    :together(unit) if unit.opponents.is_empty() => ["always play together"]
    :together(unit) => [
      "always on court together, {effect_names(season, unit.side)}"
        + " against {effect_names(season, unit.opponents)}",
    ]
    :linked(linked) => match linked.equations {
      :listed(equations) =>
        equations.map(equation => "in every possession, {equation_text(season, equation)}")
      :counted(count) => [
        "their appearances are tied by {count.with_noun("exact equation", "exact equations")}",
      ]
    }
    :tied(tied) => ["tied to the level of pool {tied.pool + 1}"]
    :tied_to_pools(_) => ["tied to the pools' levels"]
  }
}

// Moves the negative terms to the left, so that no weight needs a sign. The brackets keep an ID
// that's a number from looking like a weight.
fn equation_text(season: Season, equation: Equation) -> Text {
  var left = List<Text>(), right = List<Text>()
  for effect, weight in equation.weights {
    factor = if weight.magnitude.to_u64() == 1 { "" } else { "{weight.magnitude}" }
    edit side = if weight.negative { left } else { right }
    side.push("{factor}[{season.effect_name(effect)}]")
  }

  if not equation.constant.is_zero() {
    edit side = if equation.constant.negative { left } else { right }
    side.push("{equation.constant.magnitude}")
  }

  [left, right].map(terms => if terms.is_empty() { "0" } else { terms.join(" + ") }).join(" = ")
}

pub fn pools(season: Season, found: [List<Effect>]) -> Text {
  if found.is_empty() { return "" }

  var text = "Pools whose level the data can't fix\n"
    + "The penalty, and not the data, sets each pool's level, so compare only within a pool.\n"
  for at, pool in found {
    text.add("pool {at + 1}: {pool_description(season, pool, found)}\n")
  }

  text
}

fn pool_description(season: Season, pool: [Effect], all_pools: [List<Effect>]) -> Text {
  end = season.roles[pool[0]].end
  at_end = all_pools.filter(other => season.roles[other[0]].end == end)
  members =
    pool_members(season, players_of(season, pool), at_end.map(other => players_of(season, other)))
  if end is :both { members } else { "{end.name} of {members}" }
}

fn players_of(season: Season, members: [Effect]) -> List<Player> {
  members.map(effect => season.roles[effect].player)
}

fn pool_members(season: Season, pool: [Player], all_pools: [List<Player>]) -> Text {
  if not is_most_of_league(season, pool) { return names(season, pool) }

  others = season.every_player().filter(player => not pool.has(player))
  if others.is_empty() { return "everyone" }
  if others.all(player => all_pools.any(other => other.has(player))) {
    return "everyone who isn't in another pool"
  }

  "everyone except {names(season, others)}"
}

fn is_most_of_league(season: Season, pool: [Player]) -> Bool { 2 * pool.size > season.players.size }

fn names(season: Season, players: [Player]) -> Text {
  players.map(player => season.players[player]).join(" ")
}

fn effect_names(season: Season, members: [Effect]) -> Text {
  members.map(effect => season.effect_name(effect)).join(" ")
}

// Returns the groups and pools to mention beside each player's effect.
fn cautions(season: Season, findings: Findings) -> List<Text> {
  var labels = List.filled(season.players.size, List<Text>())
  for at, group in findings.groups {
    for player in players_of(season, group.effects()) {
      labels[player].push_unique("group {at + 1}")
    }
  }

  for at, pool in findings.pools {
    players = players_of(season, pool)
    if is_most_of_league(season, players) { continue }
    for player in players { labels[player].push("pool {at + 1}") }
  }

  labels.map(own => own.join(", "))
}

// A player's line in the ranking. `printed` is the number that ranks them, if they have one.
data Line { printed: F64?, cells: List<Text> }

// The ranking's columns of numbers, before anyone is ranked or left out. `lines` has one for each
// player, in the order of `Season.players`.
data Figures { titles: List<Text>, lines: List<Line> }

spec fn count_below(season: Season, minimum: Int) -> Int {
  range_list(0, season.players.size).count(player => season.times_on_court(player) < minimum)
}

pub fn effects(season: Season, model: Model, findings: Findings, min_possessions: Int) -> Text {
  // The last line is given the number of players below the minimum, and the table has its titles
  // and a row for each of the rest.
  claim before left_out(count, minimum) {
    minimum == min_possessions and count == count_below(season, minimum)
  }

  claim before unicode.format_table(table, _) {
    table.size - 1 + count_below(season, min_possessions) == season.players.size
  }

  workloads = season.workloads()
  by_role = effects_by_role(season, model)
  Figures { titles, lines } = match season.rating {
    :single => single_figures(by_role, workloads)
    :split => split_figures(by_role, workloads)
  }

  ranked = rank(season, lines, workloads.map(workload => workload.total()), min_possessions)
  notes = cautions(season, findings)
  var rows: List<List<Text>> = [["player"] + titles]
  for player in ranked {
    var row: List<Text> = [names(season, [player])] + lines[player].cells
    if not notes[player].is_empty() { row.push(notes[player]) }
    rows.push(row)
  }

  "Effects in points per 100 possessions (baseline {per_hundred(model.baseline).to_fixed(2)})\n"
    + unicode.format_table(
      rows,
      [unicode.Align.left] + List.filled(titles.size, unicode.Align.right),
    )
    + left_out(season.players.size - ranked.size, min_possessions)
}

// Returns the players who have enough possessions, best first.
fn rank(season: Season, lines: [Line], possessions: [Int], min_possessions: Int) -> List<Player> {
  proved require possessions.size == season.players.size
  proved require every player, count in possessions { count == season.times_on_court(player) }

  // Everyone with enough possessions is ranked once, and nobody else is.
  claim every player in 0..season.players.size {
    result.count_of(player) == Int(season.times_on_court(player) >= min_possessions)
  }

  // Those who are ranked and those who have too few are all the players.
  claim result.size + count_below(season, min_possessions) == season.players.size

  // Ranking by what's printed keeps rounding noise from ordering players whose effects are equal.
  order = season.every_player().sorted_by(player => match lines[player].printed {
    some(points) => -points
    none => F64.infinity()
  })

  prove every player in 0..season.players.size { order.count_of(player) == 1 }
  prove order.count(player => season.times_on_court(player) < min_possessions)
    == count_below(season, min_possessions)
  prove order.count(player => possessions[player] >= min_possessions)
      + order.count(player => season.times_on_court(player) < min_possessions)
    == order.size
  order.filter(player => possessions[player] >= min_possessions)
}

// `with_noun` would put commas in the count, which the report's other numbers don't have.
fn left_out(count: Int, min_possessions: Int) -> Text {
  if count == 0 { return "" }

  noun = if count == 1 { "player" } else { "players" }
  "Left out: {count} {noun} with fewer than {min_possessions} possessions.\n"
}

expect left_out(1200, 1500) == "Left out: 1200 players with fewer than 1500 possessions.\n"

fn effects_by_role(season: Season, model: Model) -> Map<Role, F64> {
  var by_role = Map<Role, F64>()
  for effect, role in season.roles { by_role[role] = model.effects[effect] }
  by_role
}

fn single_figures(by_role: Map<Role, F64>, workloads: [Workload]) -> Figures {
  lines = List.filled_by(workloads.size, player => {
    points = by_role.get(Role { player, end: :both }) else panic("every player has an effect")
    printed = per_hundred(points)
    Line { printed, cells: [signed(printed), "{workloads[player].total()}"] }
  })

  Figures { titles: ["effect", "possessions"], lines }
}

fn split_figures(by_role: Map<Role, F64>, workloads: [Workload]) -> Figures {
  lines = List.filled_by(workloads.size, player => {
    points: List<F64?> = Rating.split.ends().map(end => by_role.get(Role { player, end }))
    counts: List<Text> = ["{workloads[player].offense}", "{workloads[player].defense}"]
    net = if points is [some(offense), some(defense)] { some(offense + defense) } else { none }
    printed = ([net] + points).map(value => value.map(per_hundred))
    Line { printed: printed[0], cells: printed.map(value => value.map(signed) else "-") + counts }
  })

  Figures { titles: ["net", "offense", "defense", "off possessions", "def possessions"], lines }
}

// Rounds to two places, and never returns a negative zero.
fn per_hundred(points: F64) -> F64 {
  rounded = (points * 100.0).round_to(2)
  if rounded == 0.0 { 0.0 } else { rounded }
}

fn signed(points: F64) -> Text {
  (if points > 0.0 { "+" } else { "" }) + points.to_fixed(2)
}

expect [0.01234, -0.01236, -1e-9].map(points => signed(per_hundred(points)))
  == ["+1.23", "-1.24", "0.00"]
