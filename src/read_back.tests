// Reads a printed report as the analyst would, and checks it against the rows. These are the checks
// that read_back_single.tests and read_back_split.tests share.
import ./folds
import ./plain { Row, are_inseparable, column, is_determined, players_in, rank_of, sort_key }

// Checks the counts and the seed, and returns the rows of each fold.
pub fn read_folds(sections: [List<Str>], rows: [Row], seed: Int) -> List<List<Row>> {
  games = Set.of(rows.map(row => row.game)).keys().sorted()
  expect sections[0]
    == ["{games.size} games, {rows.size} possessions, {players_in(rows).size} players"]

  expect sections[1][0] == "Validation on whole games (2 folds, seed {seed})"
  of_game = folds.deal(games.size, 2, seed).of_game
  [0, 1].map(fold => rows.filter(row => games.find(row.game) is some(at) and of_game[at] == fold))
}

pub fn words(text: Str) -> List<Text> { text.words().map(word => "{word}") }

pub fn number(text: Str) -> F64 { text.to_float() else panic("not a number: {text}") }

// A number that's halfway between two that can be printed may go either way.
pub fn expect_rounded(printed: Str, exact: F64, last_place: F64) {
  expect (number(printed) - exact).abs() <= last_place / 2.0 + 1e-10
}

// Checks each candidate's error and the advice, and returns the one that's marked as chosen. A
// candidate is one penalty, or one for offense and one for defense. They have to be in order.
pub fn read_scores(lines: [Str], halves: [List<Row>], candidates: [List<F64>]) -> List<F64> {
  errors = candidates.map(candidate => plain.held_out_error(halves, candidate))
  tied = plain.tied_for_least(errors)
  chosen = candidates[tied[tied.size - 1]]
  for at, candidate in candidates {
    cells = words(lines[at])
    expect cells[..candidate.size].map(cell => number(cell)) == candidate
    expect_rounded(cells[candidate.size], errors[at], 1e-6)
    expect cells[candidate.size + 1..].join(" ") == if candidate == chosen { "chosen" } else { "" }
  }

  have_all_tied = tied.size == candidates.size
  expect lines[candidates.size..].join("\n")
    == if have_all_tied { "" } else { advice(chosen, candidates) }
  chosen
}

fn advice(chosen: [F64], candidates: [List<F64>]) -> Text {
  outcomes: List<Text> = if chosen.size == 1 {
    ["won"]
  } else {
    ["won for offense", "won for defense"]
  }

  var lines = List<Text>()
  for end, won in outcomes {
    if chosen[end] == candidates[0][end] {
      lines.push("The smallest candidate {won}, so a smaller one may do better.")
    } else if chosen[end] == candidates[candidates.size - 1][end] {
      lines.push("The largest candidate {won}, so a larger one may do better.")
    }
  }

  lines.join("\n")
}

pub data PrintedGroup { members: List<Text>, explanation: List<Text> }

// Checks that the groups are numbered in order.
pub fn printed_groups(lines: [Str]) -> List<PrintedGroup> {
  var groups = List<PrintedGroup>()
  if lines == ["No groups found."] { return groups }

  for entry in lines[1..].join("\n").split_text("group ").list()[1..] {
    entry_lines: List<Text> = entry.lines().map(line => "{line.trim()}")
    names = entry_lines[0].strip_prefix("{groups.size + 1}: ") else panic("a wrong number: {entry}")
    groups.push(PrintedGroup { members: words(names), explanation: entry_lines[1..] })
  }

  expect not groups.is_empty()
  groups
}

pub fn expect_explanation(printed: PrintedGroup, rows: [Row]) {
  (group, lines) = (printed.members, printed.explanation)
  for player in group { expect is_determined(player, group, rows) }
  if lines == ["always play together"] {
    expect group.size > 1 and group.all(player => column(player, rows) == column(group[0], rows))
    return
  }

  if lines is [line] and line.strip_prefix("always on court together, ") is some(matchup) {
    (left, some(right)) = matchup.cut_text(" against ") else panic("no opponents: {line}")
    expect (words(left) + words(right)).sorted_by(name => sort_key(name)) == group
    for a in words(left) {
      for b in words(right) { expect rows.all(row => row.sign(a) == -row.sign(b)) }
    }

    return
  }

  // The equations use only the first of any players who are always on court together.
  firsts =
    group.filter(a => not group.any(b => sort_key(b) < sort_key(a) and are_inseparable(a, b, rows)))
  count = firsts.size - rank_of(firsts, rows)
  if group.size > 12 {
    expect lines
      == ["their appearances are tied by {count} exact equation{if count > 1 { "s" } else { "" }}"]
    return
  }

  expect lines.size == count
  for player in group {
    expect lines.any(line => line.contains("[{player}]")) == firsts.has(player)
  }

  for line in lines {
    equation = line.strip_prefix("in every possession, ") else panic("not an equation: {line}")
    (left, some(right)) = equation.cut_text(" = ") else panic("not an equation: {line}")
    expect rows.all(row => value_of(left, row) == value_of(right, row))
  }
}

// Works out a sum such as "2[a] + [b] + 1" for one possession.
fn value_of(sum: Str, row: Row) -> Int {
  sum.split_text(" + ").list().sum(term => {
    (digits, player) = term.trim_suffix("]").cut('[')
    factor = if digits.is_empty() { 1 } else { digits.to_int() else panic("not a term: {term}") }
    if player is some(id) { factor * row.sign("{id}") } else { factor }
  })
}

// The heading has to be true of every pool. If the data fixed a pool's level, then a copy of the
// first row with that level added would add nothing to the rank.
pub fn expect_pool_heading(lines: [Str], pools: [List<Text>], rows: [Row]) {
  expect lines == [
    "Pools whose level the data can't fix",
    "The penalty, and not the data, sets each pool's level, so compare only within a pool.",
  ]

  everyone = players_in(rows)
  for pool in pools {
    with_level =
      everyone.map(player => column(player, rows) + [rows[0].sign(player) + Int(pool.has(player))])
    expect plain.rank(with_level) > rank_of(everyone, rows)
  }
}

pub fn expect_nobody_is_missing(groups: [List<Text>], pools: [List<Text>], rows: [Row]) {
  everyone = players_in(rows)
  named = (groups + pools).flat_map(players => players)
  for at, a in everyone {
    expect named.has(a) == is_determined(a, everyone, rows)
    for b in everyone[..at] {
      if are_inseparable(a, b, rows) { expect groups.any(group => group.has(a) and group.has(b)) }
    }
  }
}

// Checks the baseline in the ranking's heading, and returns each effect per 100 possessions.
pub fn read_baseline(heading: Str, rows: [Row], chosen: [F64]) -> Map<Text, F64> {
  fit = plain.fit(rows, chosen)
  baseline = heading.trim_prefix("Effects in points per 100 possessions (baseline ")
  expect_rounded(baseline.trim_suffix(")"), 100.0 * fit.baseline, 0.01)
  Map.of_pairs(fit.effects.map((effect, points) => (effect, 100.0 * points)))
}

// Returns what belongs beside a player who has these effects.
pub fn marks_of(
  own: [Text],
  groups: [List<Text>],
  pools: [List<Text>],
  player_count: Size,
) -> Text {
  var marks = List<Text>()
  for at, group in groups {
    if share_any(group, own) { marks.push("group {at + 1}") }
  }

  for at, pool in pools {
    if share_any(pool, own) and 2 * pool.size <= player_count { marks.push("pool {at + 1}") }
  }

  marks.join(", ")
}

pub fn share_any(some_effects: [Text], others: [Text]) -> Bool {
  some_effects.any(effect => others.has(effect))
}

// The report is the whole one less these players' lines in the ranking, whose columns may narrow.
pub fn expect_left_out(report: Str, whole: Str, players: [Text], minimum: Int) {
  (above, some(ranking)) = report.cut_text("\nplayer ") else panic("no ranking: {report}")
  (whole_above, some(whole_ranking)) = whole.cut_text("\nplayer ") else panic("no ranking: {whole}")
  expect above == whole_above

  entries = whole_ranking.lines().map(line => words(line))
  var expected = entries.filter(cells => not players.has(cells[0]))
  if not players.is_empty() {
    count = "{players.size} player{if players.size > 1 { "s" } else { "" }}"
    expected.push(words("Left out: {count} with fewer than {minimum} possessions."))
  }

  expect ranking.lines().map(line => words(line)) == expected
}
