// Reads a report that was printed with --split, and checks each statement in it against the rows.
import ./plain {
  Row, are_inseparable, can_compare, is_defense, is_determined, players_in, possessions_of, rank_of,
  sort_key,
}
import ./read_back { expect_rounded, number, share_any, words }

// The report has to be for two folds, and the penalties have to be in order.
pub fn expect_true(report: Str, unsplit: [Row], penalties: [F64], seed: Int) {
  sections = report.split_text("\n\n").map(section => section.lines())
  halves = read_back.read_folds(sections, unsplit, seed).map(half => plain.split(half))
  players = players_in(unsplit)
  rows = plain.split(unsplit)
  candidates: List<List<F64>> =
    penalties.flat_map(offense => penalties.map(defense => [offense, defense]))
  chosen = read_back.read_scores(sections[1][2..], halves, candidates)

  pools = pools_in(rows)
  expect sections.size == if pools.is_empty() { 4 } else { 5 }
  if not pools.is_empty() {
    read_back.expect_pool_heading(sections[3][..2], pools, rows)
    expect sections[3][2..].join("\n") == describe(pools, players)
  }

  groups = read_groups(sections[2][1..], rows, pools)
  read_back.expect_nobody_is_missing(groups, pools, rows)
  expect_ungrouped_can_be_compared(groups, pools, rows)
  expect_ranking(sections[sections.size - 1], players, rows, chosen, groups, pools)
}

fn player_of(effect: Str) -> Text { effect.cut('(').0 }

fn pools_in(rows: [Row]) -> List<List<Text>> {
  effects = players_in(rows)
  rank = rank_of(effects, rows)
  var sets = List<List<Text>>()
  for a in effects {
    found = sets.find_where(
      set => is_defense(set[0]) == is_defense(a) and can_compare(a, set[0], rows, rank)
    )
    if found is some(at) { sets[at].push(a) } else { sets.push([a]) }
  }

  sets.filter(set => set.size >= 6 and is_determined(set[0], effects, rows))
}

fn describe(pools: [List<Text>], players: [Text]) -> Text {
  var lines = List<Text>()
  for at, pool in pools {
    end: Str = if is_defense(pool[0]) { "defense" } else { "offense" }
    others = players.filter(player => not pool.has("{player}({end[..3]})"))
    members: Text = if pool.size <= others.size {
      pool.map(effect => player_of(effect)).join(" ")
    } else if others.is_empty() {
      "everyone"
    } else if others.all(player => pools.any(other => other.has("{player}({end[..3]})"))) {
      "everyone who isn't in another pool"
    } else {
      "everyone except {others.join(" ")}"
    }

    lines.push("pool {at + 1}: {end} of {members}")
  }

  lines.join("\n")
}

// Checks each group's members, place and explanation, and returns the effects of each.
fn read_groups(lines: [Str], rows: [Row], pools: [List<Text>]) -> List<List<Text>> {
  var groups = List<List<Text>>(), explained = List<List<Text>>()
  entries = read_back.printed_groups(lines)
  for at, printed in entries {
    group = printed.members
    expect group.size > 0 and group == group.sorted_by(effect => sort_key(effect))
    expect not pools.any(pool => share_any(pool, group))
    if printed.explanation == ["tied to the pools' levels"] {
      expect at == entries.size - 1 and not groups.any(other => share_any(other, group))
    } else {
      read_back.expect_explanation(printed, rows)
      explained.push(group)
    }

    groups.push(group)
  }

  unpooled = players_in(rows).filter(effect => not pools.any(pool => pool.has(effect)))
  expect_every_relation(explained, unpooled, rows)
  groups
}

// Those always on court together come first. After them, the groups that lie inside no other have
// between them every independent equation among the effects.
fn expect_every_relation(groups: [List<Text>], effects: [Text], rows: [Row]) {
  units = effects.group_by(a => effects.find_where(b => are_inseparable(a, b, rows))).values()
  together = units.filter(unit => unit.size > 1)
  expect groups[..together.size] == together

  firsts = units.map(unit => unit[0])
  linked = groups[together.size..]
  var equation_count = 0
  for at, group in linked {
    if linked[..at].any(wider => share_any(wider, group)) { continue }
    equation_count += group.count(effect => firsts.has(effect)) - rank_of(group, rows)
  }

  expect equation_count == firsts.size - rank_of(firsts, rows)
}

fn expect_ungrouped_can_be_compared(groups: [List<Text>], pools: [List<Text>], rows: [Row]) {
  effects = players_in(rows)
  rank = rank_of(effects, rows)
  ungrouped = effects.filter(effect => not groups.any(group => group.has(effect)))
  for at, a in ungrouped {
    for b in ungrouped[..at].filter(b => is_defense(b) == is_defense(a)) {
      expect can_compare(a, b, rows, rank) == pools.all(pool => pool.has(a) == pool.has(b))
    }
  }
}

fn expect_ranking(
  lines: [Str],
  players: [Text],
  rows: [Row],
  chosen: [F64],
  groups: [List<Text>],
  pools: [List<Text>],
) {
  points = read_back.read_baseline(lines[0], rows, chosen)
  entries = lines[2..].map(line => words(line))
  expect entries.map(cells => cells[0]).sorted() == players
  rated = entries.filter(cells => cells[1] != "-").sorted_by(cells => (-number(cells[1]), cells[0]))
  expect entries == rated + entries.filter(cells => cells[1] == "-").sorted()

  for cells in entries {
    own: List<Text> = ["{cells[0]}(off)", "{cells[0]}(def)"]
    var values = List<F64>()
    for end, effect in own {
      expect cells[4 + end] == "{possessions_of(effect, rows)}"
      if points.get(effect) is some(value) {
        expect_rounded(cells[2 + end], value, 0.01)
        values.push(value)
      } else {
        expect cells[2 + end] == "-"
      }
    }

    if values.size == 2 {
      expect_rounded(cells[1], values.sum(), 0.01)
    } else {
      expect cells[1] == "-"
    }

    expect cells[6..].join(" ") == read_back.marks_of(own, groups, pools, players.size)
  }
}
