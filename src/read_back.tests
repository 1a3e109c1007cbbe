// Reads a printed report as the analyst would, and checks each statement in it against the rows.
import ./folds
import ./plain {
  Row, are_inseparable, column, exact_fit, is_determined, players_in, possessions_of, rank_of,
  sort_key,
}

// The report has to be for two folds, and the penalties have to be in order.
pub fn expect_report(report: Str, rows: [Row], penalties: [F64], seed: Int) {
  sections = report.split_text("\n\n").map(section => section.lines())
  halves = read_folds(sections, rows, seed)
  chosen = read_scores(sections[1][2..], rows, halves, penalties)

  groups = read_groups(sections[2][1..], rows)
  expect sections.size is 4 | 5
  pools = if sections.size == 5 { read_pools(sections[3][2..], rows) } else { [] }
  if not pools.is_empty() { expect_pool_heading(sections[3][..2], pools, rows) }
  expect_levels(groups, pools, rows)

  members = groups.map(group => group.players)
  expect_nobody_is_missing(members, pools, rows)
  expect_effects(sections[sections.size - 1], rows, chosen, members, pools)
}

// Checks the counts and the seed, and returns the rows of each fold.
pub fn read_folds(sections: [List<Str>], rows: [Row], seed: Int) -> List<List<Row>> {
  games = Set.of(rows.map(row => row.game)).keys().sorted()
  expect sections[0]
    == ["{games.size} games, {rows.size} possessions, {players_in(rows).size} players"]

  expect sections[1][0] == "Validation on whole games (2 folds, seed {seed})"
  of_game = folds.deal(games.size, 2, seed).of_game
  [0, 1].map(fold => rows.filter(row => games.find(row.game) is some(at) and of_game[at] == fold))
}

pub fn words(text: Str) -> List<Text> { text.words().map(word => "{word}") }

pub fn number(text: Str) -> F64 { text.to_float() else panic("not a number: {text}") }

// A number that's halfway between two that can be printed may go either way.
pub fn expect_rounded(printed: Str, exact: F64, last_place: F64) {
  expect (number(printed) - exact).abs() <= last_place / 2.0 + 1e-10
}

// Checks each candidate's error, and returns the penalty that's marked as chosen.
fn read_scores(lines: [Str], rows: [Row], halves: [List<Row>], penalties: [F64]) -> F64 {
  players = players_in(rows)
  errors = penalties.map(penalty => {
    var total = 0.0
    for fold, held_out in halves {
      weights = exact_fit(halves[1 - fold], players, penalty)
      for row in held_out {
        var error = F64(row.margin) - weights[players.size]
        for at, player in players { error -= F64(row.sign(player)) * weights[at] }
        total += error * error
      }
    }

    total / F64(rows.size)
  })

  least = errors.min() else panic("there's a candidate")
  winners = List.filled_by(errors.size, at => at).filter(at => errors[at] <= least * (1.0 + 1e-12))
  winner = winners[winners.size - 1]
  for at, penalty in penalties {
    cells = words(lines[at])
    expect number(cells[0]) == penalty
    expect_rounded(cells[1], errors[at], 1e-6)
    expect cells[2..].join(" ") == if at == winner { "chosen" } else { "" }
  }

  advice = lines[penalties.size..].join("\n")
  have_all_tied = winners.size == penalties.size
  expect advice.contains("smallest") == (winner == 0 and not have_all_tied)
  expect advice.contains("largest") == (winner == penalties.size - 1 and not have_all_tied)
  penalties[winner]
}

// `tied_to` is a position among the pools.
data Group { players: List<Text>, is_unit: Bool, tied_to: Int? }

// Checks each group's explanation, unless it's a tie to a pool.
fn read_groups(lines: [Str], rows: [Row]) -> List<Group> {
  var groups = List<Group>()
  if lines == ["No groups found."] { return groups }

  for entry in lines[1..].join("\n").split_text("group ").list()[1..] {
    entry_lines = entry.lines()
    names = entry_lines[0].strip_prefix("{groups.size + 1}: ") else panic("a wrong number: {entry}")
    players = words(names)
    explanation = entry_lines[1..].map(line => line.trim())
    tied_to = read_tie(explanation)
    if tied_to is none { expect_explanation(explanation, players, rows) }
    groups.push(Group { players, is_unit: explanation[0].starts_with("always"), tied_to })
  }

  expect not groups.is_empty()
  groups
}

fn read_tie(explanation: [Str]) -> Int? {
  [line] = explanation else return none
  digits = try line.strip_prefix("tied to the level of pool ")
  digits.to_int().map(pool => pool - 1)
}

pub fn expect_explanation(lines: [Str], group: [Text], rows: [Row]) {
  for player in group { expect is_determined(player, group, rows) }
  if lines == ["always play together"] {
    expect group.size > 1 and group.all(player => column(player, rows) == column(group[0], rows))
    return
  }

  if lines is [line] and line.strip_prefix("always on court together, ") is some(matchup) {
    (left, some(right)) = matchup.cut_text(" against ") else panic("no opponents: {line}")
    expect (words(left) + words(right)).sorted_by(name => sort_key(name)) == group
    for a in words(left) {
      for b in words(right) { expect rows.all(row => row.sign(a) == -row.sign(b)) }
    }

    return
  }

  // The equations use only the first of any players who are always on court together.
  firsts =
    group.filter(a => not group.any(b => sort_key(b) < sort_key(a) and are_inseparable(a, b, rows)))
  count = firsts.size - rank_of(firsts, rows)
  if group.size > 12 {
    expect lines
      == ["their appearances are tied by {count} exact equation{if count > 1 { "s" } else { "" }}"]
    return
  }

  expect lines.size == count
  for player in group {
    expect lines.any(line => line.contains("[{player}]")) == firsts.has(player)
  }

  for line in lines {
    equation = line.strip_prefix("in every possession, ") else panic("not an equation: {line}")
    (left, some(right)) = equation.cut_text(" = ") else panic("not an equation: {line}")
    expect rows.all(row => value_of(left, row) == value_of(right, row))
  }
}

// Works out a sum such as "2[a] + [b] + 1" for one possession.
fn value_of(sum: Str, row: Row) -> Int {
  sum.split_text(" + ").list().sum(term => {
    (digits, player) = term.trim_suffix("]").cut('[')
    factor = if digits.is_empty() { 1 } else { digits.to_int() else panic("not a term: {term}") }
    if player is some(id) { factor * row.sign("{id}") } else { factor }
  })
}

// The heading has to be true of every pool. If the data fixed a pool's level, then a copy of the
// first row with that level added would add nothing to the rank.
pub fn expect_pool_heading(lines: [Str], pools: [List<Text>], rows: [Row]) {
  expect lines == [
    "Pools whose level the data can't fix",
    "The penalty, and not the data, sets each pool's level, so compare only within a pool.",
  ]

  everyone = players_in(rows)
  for pool in pools {
    with_level =
      everyone.map(player => column(player, rows) + [rows[0].sign(player) + Int(pool.has(player))])
    expect plain.rank(with_level) > rank_of(everyone, rows)
  }
}

// Checks how each pool is described, and returns the players of each.
fn read_pools(lines: [Str], rows: [Row]) -> List<List<Text>> {
  everyone = players_in(rows)
  descriptions = List.filled_by(lines.size, at => {
    lines[at].strip_prefix("pool {at + 1}: ") else panic("a wrong number: {lines[at]}")
  })

  listed =
    descriptions.filter(text => not text.starts_with("everyone")).flat_map(text => words(text))
  descriptions.map(text => {
    pool = match text {
      "everyone" => everyone
      "everyone who isn't in another pool" => everyone.filter(player => not listed.has(player))
      else => match text.strip_prefix("everyone except ") {
        some(others) => everyone.filter(player => not words(others).has(player))
        none => words(text)
      }
    }

    expect text.starts_with("everyone") == (2 * pool.size > everyone.size)
    expect pool.size > 1
    pool
  })
}

// The first pools' appearances add up to a constant. The others are the comparable majorities of
// the large, outermost groups, in order, and no such majority is left in its group.
fn expect_levels(groups: [Group], pools: [List<Text>], rows: [Row]) {
  ties = groups.filter_map(group => group.tied_to)
  untied = pools[..pools.size - ties.size]
  expect ties == List.filled_by(ties.size, at => untied.size + at)
  for pool in untied {
    expect Set.of(rows.map(row => pool.sum(player => row.sign(player)))).size == 1
  }

  tied_pools: List<List<Text>> =
    groups.map(group => if group.tied_to is some(at) { pools[at] } else { [] })
  wholes = List.filled_by(groups.size, at => (groups[at].players + tied_pools[at]).sorted())
  for at, whole in wholes {
    if groups[at].tied_to is not none {
      for player in whole { expect is_determined(player, whole, rows) }
    }

    wider = wholes.filter(other => other.size > whole.size)
    is_inside = (wider + untied).any(other => whole.all(player => other.has(player)))
    stays_whole = whole.size <= 12 or groups[at].is_unit or is_inside
    majority = if stays_whole { [] } else { comparable_majority(whole, rows) }
    expect tied_pools[at] == if majority == whole { [] } else { majority }
  }
}

// Returns nobody unless more than half of the players can be compared with each other.
fn comparable_majority(players: [Text], rows: [Row]) -> List<Text> {
  full_rank = rank_of(players_in(rows), rows)
  for a in players[..players.size.ceil_div(2)] {
    alike = players.filter(b => plain.can_compare_units(a, b, rows, full_rank))
    if 2 * alike.size > players.size { return alike }
  }

  []
}

pub fn expect_nobody_is_missing(groups: [List<Text>], pools: [List<Text>], rows: [Row]) {
  everyone = players_in(rows)
  named = (groups + pools).flat_map(players => players)
  for at, a in everyone {
    expect named.has(a) == is_determined(a, everyone, rows)
    for b in everyone[..at] {
      if are_inseparable(a, b, rows) { expect groups.any(group => group.has(a) and group.has(b)) }
    }
  }
}

fn expect_effects(
  lines: [Str],
  rows: [Row],
  penalty: F64,
  groups: [List<Text>],
  pools: [List<Text>],
) {
  players = players_in(rows)
  weights = exact_fit(rows, players, penalty)
  baseline = lines[0].trim_prefix("Effects in points per 100 possessions (baseline ")
  expect_rounded(baseline.trim_suffix(")"), 100.0 * weights[players.size], 0.01)

  entries = lines[2..].map(line => words(line))
  expect entries.map(cells => cells[0]).sorted() == players
  expect entries == entries.sorted_by(cells => (-number(cells[1]), cells[0]))
  for cells in entries {
    player = cells[0]
    expect_rounded(cells[1], 100.0 * weights[players.find(player) else panic("it's there")], 0.01)
    expect cells[2] == "{possessions_of(player, rows)}"

    var marks = List<Text>()
    for at, group in groups {
      if group.has(player) { marks.push("group {at + 1}") }
    }

    for at, pool in pools {
      if pool.has(player) and 2 * pool.size <= players.size { marks.push("pool {at + 1}") }
    }

    expect cells[3..].join(" ") == marks.join(", ")
  }
}

// The report is the whole one less these players' lines in the ranking, whose columns may narrow.
pub fn expect_left_out(report: Str, whole: Str, players: [Text], minimum: Int) {
  (above, some(ranking)) = report.cut_text("\nplayer ") else panic("no ranking: {report}")
  (whole_above, some(whole_ranking)) = whole.cut_text("\nplayer ") else panic("no ranking: {whole}")
  expect above == whole_above

  entries = whole_ranking.lines().map(line => words(line))
  var expected = entries.filter(cells => not players.has(cells[0]))
  if not players.is_empty() {
    count = "{players.size} player{if players.size > 1 { "s" } else { "" }}"
    expected.push(words("Left out: {count} with fewer than {minimum} possessions."))
  }

  expect ranking.lines().map(line => words(line)) == expected
}
