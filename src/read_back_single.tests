// Reads a report that was printed without --split, and checks each statement in it against the
// rows.
import ./plain { Row, is_determined, players_in, possessions_of, rank_of }
import ./read_back { expect_rounded, number, words }

// The report has to be for two folds, and the penalties have to be in order.
pub fn expect_true(report: Str, rows: [Row], penalties: [F64], seed: Int) {
  sections = report.split_text("\n\n").map(section => section.lines())
  halves = read_back.read_folds(sections, rows, seed)
  candidates: List<List<F64>> = penalties.map(penalty => [penalty])
  chosen = read_back.read_scores(sections[1][2..], halves, candidates)

  groups = read_groups(sections[2][1..], rows)
  expect sections.size is 4 | 5
  pools = if sections.size == 5 { read_pools(sections[3][2..], rows) } else { [] }
  if not pools.is_empty() { read_back.expect_pool_heading(sections[3][..2], pools, rows) }
  expect_levels(groups, pools, rows)

  members = groups.map(group => group.players)
  read_back.expect_nobody_is_missing(members, pools, rows)
  expect_ranking(sections[sections.size - 1], rows, chosen, members, pools)
}

// `tied_to` is a position among the pools.
data Group { players: List<Text>, is_unit: Bool, tied_to: Int? }

// Checks each group's explanation, unless it's a tie to a pool.
fn read_groups(lines: [Str], rows: [Row]) -> List<Group> {
  read_back.printed_groups(lines).map(printed => {
    tied_to = read_tie(printed.explanation)
    if tied_to is none { read_back.expect_explanation(printed, rows) }
    Group {
      players: printed.members,
      is_unit: printed.explanation[0].starts_with("always"),
      tied_to,
    }
  })
}

fn read_tie(explanation: [Text]) -> Int? {
  [line] = explanation else return none
  digits = try line.strip_prefix("tied to the level of pool ")
  digits.to_int().map(pool => pool - 1)
}

// Checks how each pool is described, and returns the players of each.
fn read_pools(lines: [Str], rows: [Row]) -> List<List<Text>> {
  everyone = players_in(rows)
  descriptions = List.filled_by(lines.size, at => {
    lines[at].strip_prefix("pool {at + 1}: ") else panic("a wrong number: {lines[at]}")
  })

  listed =
    descriptions.filter(text => not text.starts_with("everyone")).flat_map(text => words(text))
  descriptions.map(text => {
    pool = match text {
      "everyone" => everyone
      "everyone who isn't in another pool" => everyone.filter(player => not listed.has(player))
      else => match text.strip_prefix("everyone except ") {
        some(others) => everyone.filter(player => not words(others).has(player))
        none => words(text)
      }
    }

    expect text.starts_with("everyone") == (2 * pool.size > everyone.size)
    expect pool.size > 1
    pool
  })
}

// The first pools' appearances add up to a constant. The others are the comparable majorities of
// the large, outermost groups, in order, and no such majority is left in its group.
fn expect_levels(groups: [Group], pools: [List<Text>], rows: [Row]) {
  ties = groups.filter_map(group => group.tied_to)
  untied = pools[..pools.size - ties.size]
  expect ties == List.filled_by(ties.size, at => untied.size + at)
  for pool in untied {
    expect Set.of(rows.map(row => pool.sum(player => row.sign(player)))).size == 1
  }

  tied_pools: List<List<Text>> =
    groups.map(group => if group.tied_to is some(at) { pools[at] } else { [] })
  wholes = List.filled_by(groups.size, at => (groups[at].players + tied_pools[at]).sorted())
  for at, whole in wholes {
    if groups[at].tied_to is not none {
      for player in whole { expect is_determined(player, whole, rows) }
    }

    wider = wholes.filter(other => other.size > whole.size)
    is_inside = (wider + untied).any(other => whole.all(player => other.has(player)))
    stays_whole = whole.size <= 12 or groups[at].is_unit or is_inside
    majority = if stays_whole { [] } else { comparable_majority(whole, rows) }
    expect tied_pools[at] == if majority == whole { [] } else { majority }
  }
}

// Returns nobody unless more than half of the players can be compared with each other.
fn comparable_majority(players: [Text], rows: [Row]) -> List<Text> {
  full_rank = rank_of(players_in(rows), rows)
  for a in players[..players.size.ceil_div(2)] {
    alike = players.filter(b => plain.can_compare_units(a, b, rows, full_rank))
    if 2 * alike.size > players.size { return alike }
  }

  []
}

fn expect_ranking(
  lines: [Str],
  rows: [Row],
  chosen: [F64],
  groups: [List<Text>],
  pools: [List<Text>],
) {
  players = players_in(rows)
  points = read_back.read_baseline(lines[0], rows, chosen)
  entries = lines[2..].map(line => words(line))
  expect entries.map(cells => cells[0]).sorted() == players
  expect entries == entries.sorted_by(cells => (-number(cells[1]), cells[0]))
  for cells in entries {
    player = cells[0]
    expect_rounded(cells[1], points.get(player) else panic("it's there"), 0.01)
    expect cells[2] == "{possessions_of(player, rows)}"
    expect cells[3..].join(" ") == read_back.marks_of([player], groups, pools, players.size)
  }
}
