// Reads a report that was printed with --split, and checks each statement in it against the rows.
import ./plain {
  Row, are_inseparable, can_compare, is_determined, players_in, possessions_of, rank_of, sort_key,
}
import ./read_back { expect_rounded, number, words }

// The report has to be for two folds, and the penalties have to be in order.
pub fn expect_report(report: Str, unsplit: [Row], penalties: [F64], seed: Int) {
  sections = report.split_text("\n\n").map(section => section.lines())
  halves = read_back.read_folds(sections, unsplit, seed).map(half => plain.split(half))
  players = players_in(unsplit)
  rows = plain.split(unsplit)
  chosen = read_scores(sections[1][2..], rows, halves, penalties)

  pools = pools_in(rows)
  expect sections.size == if pools.is_empty() { 4 } else { 5 }
  if not pools.is_empty() {
    read_back.expect_pool_heading(sections[3][..2], pools, rows)
    expect sections[3][2..].join("\n") == describe(pools, players)
  }

  groups = read_groups(sections[2][1..], rows, pools)
  read_back.expect_nobody_is_missing(groups, pools, rows)
  expect_ungrouped_can_be_compared(groups, pools, rows)
  expect_ranking(sections[sections.size - 1], players, rows, chosen, groups, pools)
}

data Pair { offense: F64, defense: F64 }

fn is_defense(effect: Str) -> Bool { effect.ends_with("(def)") }

fn player_of(effect: Str) -> Text { effect.cut('(').0 }

fn fit(rows: [Row], effects: [Text], pair: Pair) -> List<F64> {
  penalties = effects.map(effect => if is_defense(effect) { pair.defense } else { pair.offense })
  plain.exact_fit_each(rows, effects, penalties)
}

// Checks each pair's error and the advice, and returns the pair that's marked as chosen.
fn read_scores(lines: [Str], rows: [Row], halves: [List<Row>], penalties: [F64]) -> Pair {
  pairs = penalties.flat_map(offense => penalties.map(defense => Pair { offense, defense }))
  errors = pairs.map(pair => {
    var total = 0.0
    for fold, held_out in halves {
      seen = players_in(halves[1 - fold])
      weights = fit(halves[1 - fold], seen, pair)
      for row in held_out {
        var error = F64(row.margin) - weights[seen.size]
        for at, effect in seen { error -= F64(row.sign(effect)) * weights[at] }
        total += error * error
      }
    }

    total / F64(rows.size)
  })

  least = errors.min() else panic("there's a candidate")
  has_tied = errors.map(error => error <= least * (1.0 + 1e-12))
  winner = pairs[has_tied.find_last_where(tied => tied) else panic("the least ties with itself")]
  for at, pair in pairs {
    cells = words(lines[at])
    expect Pair { offense: number(cells[0]), defense: number(cells[1]) } == pair
    expect_rounded(cells[2], errors[at], 1e-6)
    expect cells[3..].join(" ") == if pair == winner { "chosen" } else { "" }
  }

  var advice = List<Text>()
  for (end, penalty) in [("offense", winner.offense), ("defense", winner.defense)] {
    if penalty == penalties[0] {
      advice.push("The smallest candidate won for {end}, so a smaller one may do better.")
    } else if penalty == penalties[penalties.size - 1] {
      advice.push("The largest candidate won for {end}, so a larger one may do better.")
    }
  }

  expect lines[pairs.size..].join("\n") == if has_tied.has(false) { advice.join("\n") } else { "" }
  winner
}

fn pools_in(rows: [Row]) -> List<List<Text>> {
  effects = players_in(rows)
  rank = rank_of(effects, rows)
  var sets = List<List<Text>>()
  for a in effects {
    found = sets.find_where(
      set => is_defense(set[0]) == is_defense(a) and can_compare(a, set[0], rows, rank)
    )
    if found is some(at) { sets[at].push(a) } else { sets.push([a]) }
  }

  sets.filter(set => set.size >= 6 and is_determined(set[0], effects, rows))
}

fn describe(pools: [List<Text>], players: [Text]) -> Text {
  var lines = List<Text>()
  for at, pool in pools {
    end: Str = if is_defense(pool[0]) { "defense" } else { "offense" }
    others = players.filter(player => not pool.has("{player}({end[..3]})"))
    members: Text = if pool.size <= others.size {
      pool.map(effect => player_of(effect)).join(" ")
    } else if others.is_empty() {
      "everyone"
    } else if others.all(player => pools.any(other => other.has("{player}({end[..3]})"))) {
      "everyone who isn't in another pool"
    } else {
      "everyone except {others.join(" ")}"
    }

    lines.push("pool {at + 1}: {end} of {members}")
  }

  lines.join("\n")
}

// Checks each group's members, place and explanation, and returns the effects of each.
fn read_groups(lines: [Str], rows: [Row], pools: [List<Text>]) -> List<List<Text>> {
  var groups = List<List<Text>>()
  if lines == ["No groups found."] { return groups }

  var explained = List<List<Text>>()
  entries = lines[1..].join("\n").split_text("group ").map(entry => "{entry}")[1..]
  for at, entry in entries {
    entry_lines = entry.lines().map(line => line.trim())
    group = words(entry_lines[0].strip_prefix("{at + 1}: ") else panic("a wrong number: {entry}"))
    expect group.size > 0 and group == group.sorted_by(effect => sort_key(effect))
    expect not pools.any(pool => share_any(pool, group))
    if entry_lines[1..] == ["tied to the pools' levels"] {
      expect at == entries.size - 1 and not groups.any(other => share_any(other, group))
    } else {
      read_back.expect_explanation(entry_lines[1..], group, rows)
      explained.push(group)
    }

    groups.push(group)
  }

  unpooled = players_in(rows).filter(effect => not pools.any(pool => pool.has(effect)))
  expect_every_relation(explained, unpooled, rows)
  groups
}

fn share_any(some_effects: [Text], others: [Text]) -> Bool {
  some_effects.any(effect => others.has(effect))
}

// Those always on court together come first. After them, the groups that lie inside no other have
// between them every independent equation among the effects.
fn expect_every_relation(groups: [List<Text>], effects: [Text], rows: [Row]) {
  units = effects.group_by(a => effects.find_where(b => are_inseparable(a, b, rows))).values()
  together = units.filter(unit => unit.size > 1)
  expect groups[..together.size] == together

  firsts = units.map(unit => unit[0])
  linked = groups[together.size..]
  var equation_count = 0
  for at, group in linked {
    if linked[..at].any(wider => share_any(wider, group)) { continue }
    equation_count += group.count(effect => firsts.has(effect)) - rank_of(group, rows)
  }

  expect equation_count == firsts.size - rank_of(firsts, rows)
}

fn expect_ungrouped_can_be_compared(groups: [List<Text>], pools: [List<Text>], rows: [Row]) {
  effects = players_in(rows)
  rank = rank_of(effects, rows)
  ungrouped = effects.filter(effect => not groups.any(group => group.has(effect)))
  for at, a in ungrouped {
    for b in ungrouped[..at].filter(b => is_defense(b) == is_defense(a)) {
      expect can_compare(a, b, rows, rank) == pools.all(pool => pool.has(a) == pool.has(b))
    }
  }
}

fn expect_ranking(
  lines: [Str],
  players: [Text],
  rows: [Row],
  chosen: Pair,
  groups: [List<Text>],
  pools: [List<Text>],
) {
  effects = players_in(rows)
  points = fit(rows, effects, chosen).map(weight => 100.0 * weight)
  baseline = lines[0].trim_prefix("Effects in points per 100 possessions (baseline ")
  expect_rounded(baseline.trim_suffix(")"), points[effects.size], 0.01)

  entries = lines[2..].map(line => words(line))
  expect entries.map(cells => cells[0]).sorted() == players
  rated = entries.filter(cells => cells[1] != "-").sorted_by(cells => (-number(cells[1]), cells[0]))
  expect entries == rated + entries.filter(cells => cells[1] == "-").sorted()

  for cells in entries {
    own: List<Text> = ["{cells[0]}(off)", "{cells[0]}(def)"]
    var values = List<F64>()
    for end, effect in own {
      expect cells[4 + end] == "{possessions_of(effect, rows)}"
      if effects.find(effect) is some(at) {
        expect_rounded(cells[2 + end], points[at], 0.01)
        values.push(points[at])
      } else {
        expect cells[2 + end] == "-"
      }
    }

    if values.size == 2 {
      expect_rounded(cells[1], values.sum(), 0.01)
    } else {
      expect cells[1] == "-"
    }

    var marks = List<Text>()
    for at, group in groups {
      if share_any(group, own) { marks.push("group {at + 1}") }
    }

    for at, pool in pools {
      if share_any(pool, own) and 2 * pool.size <= players.size { marks.push("pool {at + 1}") }
    }

    expect cells[6..].join(" ") == marks.join(", ")
  }
}
