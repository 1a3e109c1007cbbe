import random
import ./plain { Row, column, is_determined, rank }
import ./samples { League, season_of }
import ./seasons { Player, Rating, Season }

// Each matchup is an offense and a defense, as in "a b,c d".
fn described(matchups: [Text], rating: Rating = :single) -> List<Text> {
  season = season_of(matchups.map(matchup => "g,{matchup},0"), rating)
  findings = find(season)
  groups = findings.groups.map(group => match group {
    :together(unit) => "together {names(season, unit.side)}/{names(season, unit.opponents)}"
    :linked(linked) => "linked {names(season, linked.effects)}"
    :tied(tied) =>
      "{names(season, tied.effects)} tied to {names(season, findings.pools[tied.pool])}"
    :tied_to_pools(effects) => "{names(season, effects)} tied to the pools"
  })

  groups + findings.pools.map(pool => "pool {names(season, pool)}")
}

// A defense effect is written in capitals.
fn names(season: Season, effects: [Effect]) -> Text {
  effects
    .map(effect => {
      role = season.roles[effect]
      id = season.players[role.player]
      if role.end is :defense { id.upper_ascii() } else { id }
    })
    .join("")
}

// These five players can all be compared with each other.
const mixed: List<Text> = ["v w,x y", "v x,w y", "v y,w x", "v z,x y", "x y,v w"]

expect described(mixed) == ["pool vwxyz"]

test "players who always play together are a group" {
  expect described(mixed + ["a b,v w", "x y,a b"]) == ["together ab/", "pool abvwxyz"]
}

test "one possession apart is enough to tell two players apart" {
  expect described(mixed + List.filled(5000, "a b,v w") + ["a x,v w"]) == ["pool abvwxyz"]
}

test "players who always face each other are a group" {
  expect described(mixed + ["a v,b w", "b x,a y"]) == ["together a/b", "pool vwxyz"]
}

test "a player who always has one of two partners is in a group with both" {
  expect described(mixed + ["a b,v w", "a c,v w"]) == ["linked abc", "pool abcvwxyz"]
}

test "separate groups aren't merged by the pool that they share" {
  expect described(mixed + ["a b,v w", "a c,v w", "d e,x y", "d f,x y", "g h,v z"])
    == ["together gh/", "linked abc", "linked def", "pool abcdefghvwxyz"]
}

test "a pair inside a wider group is named in both" {
  expect described(["a b c,x y z", "a b d,x y z"] + mixed)
    == ["together ab/", "linked abcd", "pool abcdvwxyz"]
}

test "teams that never substitute are a group each" {
  expect described(["a b,c d", "c d,e f", "e f,a b"])
    == ["together ab/", "together cd/", "together ef/", "pool abcdef"]
}

test "leagues that never meet are separate pools" {
  expect described(mixed + ["a,b", "b,c"]) == ["pool abc", "pool vwxyz"]
}

test "a short-handed possession fixes the level, and leaves the groups" {
  expect described(mixed + ["v w,x", "a b,v w", "a c,v w"]) == ["linked abc"]
}

test "a newcomer's one short-handed possession doesn't hide a group" {
  expect described(mixed + ["a b,v w", "a c,v w", "n,x y"]) == ["linked abcnvwxyz", "linked abc"]
}

test "a player who's always on offense can't be told from the baseline" {
  expect described(["a,x", "a,y", "a,x y"]) == ["linked a"]
}

test "a pool with too few lineups to have a core is one group" {
  expect described(["a b,c d", "c d,a b", "a c,b e", "b e,a c"])
    == ["together b/c", "linked abcde", "pool abcde"]
}

// Returns one-a-side matchups that compare all these players with each other.
fn league(ids: Str) -> List<Text> {
  (first, others) = (ids[..1], ids[1..].char_list())
  others.map(id => "{first},{id}") + others.map(id => "{id},{first}")
}

test "a large group's comparable players are a pool only if they're more than half" {
  expect described(league("abcdefg") + ["n o p q r s,a"])
    == ["together nopqrs/", "nopqrs tied to abcdefg", "pool abcdefg"]
  expect described(league("abcdefg") + ["n o p q,a", "r s t,a"])
    == ["together nopq/", "together rst/", "linked abcdefgnopqrst"]
}

test "a large group whose players can all be compared stays a group" {
  expect described(["x", "y", "x y"].map(defense => "a b c d e f g h i j k l m,{defense}"))
    == ["together abcdefghijklm/", "linked abcdefghijklm"]
}

test "a large group inside a pool or a wider group stays whole" {
  matchups =
    league("ABCDEFGHIJKLMNO") + "bcdefghijklm".char_list().map(partner => "a {partner},A B")
  expect described(matchups) == ["linked abcdefghijklm", "pool ABCDEFGHIJKLMNOabcdefghijklm"]
  expect described(matchups + ["n,A B"])
    == ["abcdefghijklmn tied to ABCDEFGHIJKLMNO", "linked abcdefghijklm", "pool ABCDEFGHIJKLMNO"]
}

test "pools that have a group tied to them come last, in the order of their groups" {
  matchups = league("BCDEFGHIJKLM") + league("abcdefghijkl") + ["n,B C", "A,a b"] + mixed
  expect described(matchups) == [
    "A tied to abcdefghijkl",
    "n tied to BCDEFGHIJKLM",
    "pool vwxyz",
    "pool abcdefghijkl",
    "pool BCDEFGHIJKLM",
  ]
}

test "a group that cancels out is a pool of its own, once the others' level is fixed" {
  matchups = league("abcdefghijkl") + ["n a,o", "o a,p"]
  expect described(matchups) == ["nop tied to abcdefghijkl", "linked nop", "pool abcdefghijkl"]
  expect described(matchups + ["a b,c"]) == ["pool nop"]
}

// Each of the first players attacks each of the second, one a side.
fn round_robin(offense: Str, defense: Str) -> List<Text> {
  offense.char_list().flat_map(a => defense.char_list().filter(b => b != a).map(b => "{a},{b}"))
}

const six: List<Text> = round_robin("abcdef", "abcdef")

test "six comparable effects at one end are a pool, and five are a group" {
  expect described(six, :split) == ["pool abcdef", "pool ABCDEF"]
  expect described(round_robin("abcde", "abcdef"), :split) == ["linked abcde", "pool ABCDEF"]
}

test "an end whose level is fixed has no pool" {
  expect described(six + ["a b,c"], :split) == ["pool ABCDEF"]
}

test "a pool stays at one end, even if the two ends can be compared" {
  expect described(six + ["a b,c d"], :split) == ["pool abcdef", "pool ABCDEF"]
  expect described(round_robin("abcd", "abcd") + ["a b,c d"], :split) == ["linked abcdABCD"]
}

test "pools of effects are numbered by their first effect" {
  series = round_robin("ahijkl", "bcdefg") + round_robin("bcdefg", "ahijkl")
  expect described(series, :split) == ["pool ahijkl", "pool bcdefg", "pool AHIJKL", "pool BCDEFG"]
}

test "effects that are always on court together are in no pool" {
  expect described(six + ["a b,c d", "x y,a b"], :split)
    == ["together xy/", "pool abcdef", "pool ABCDEF"]
}

// An extra player on a full side, like k or l, has an effect that the data fixes.
test "the last group has just the collinear effects that nothing else names" {
  matchups = six + ["a,b c m", "a b n,c", "a,b k", "a l,b", "p q,a", "p r,a", "x y,a"]
  expect described(matchups, :split)
    == ["together xy/", "linked pqr", "nM tied to the pools", "pool abcdef", "pool ABCDEF"]
}

test "a group of effects that's mostly comparable has the groups inside it named too" {
  expect described(round_robin("abcde", "abcdef") + ["p q,a", "p r,a"], :split)
    == ["linked abcdepqr", "linked pqr", "pool ABCDEF"]
}

// The first and last trios take a regular's place, which ties them to the pool. The other is extra.
test "the groups outside the pools are in order, whichever of them are tied to a pool" {
  matchups = six + ["m n,a", "m o,a", "a p q,b", "a p r,b", "s t,a", "s u,a"]
  expect described(matchups, :split)
    == ["linked mno", "linked pqr", "linked stu", "pool abcdef", "pool ABCDEF"]
}

// No two of a to f can be compared alone, but the three pairs can, and they're six of the nine.
test "effects that are always on court together count toward a group's comparable half" {
  pairs: List<Text> = ["a b", "c d", "e f", "p q", "p r"]
  matchups = pairs.flat_map(pair => "uvwxyz".char_list().map(defender => "{pair},{defender}"))
  expect described(matchups, :split) == [
    "together ab/",
    "together cd/",
    "together ef/",
    "linked abcdefpqr",
    "linked pqr",
    "pool UVWXYZ",
  ]
}

// The tests below check drawn seasons against the plain model, which knows players by their IDs.
fn ids_of(season: Season, players: [Player]) -> List<Text> {
  players.map(player => season.players[player])
}

fn draw(league: League, seed: Int) -> (Season, List<Row>) {
  lines = league.rows(seed)
  (season_of(lines), plain.rows_of(lines))
}

test "a player is named exactly if the others' appearances determine theirs" (seed: Int) {
  (season, rows) = draw(each(League.all), seed)
  findings = find(season)
  named = findings.groups.map(group => group.effects()) + findings.pools
  for player, id in season.players {
    expect named.any(players => players.has(player)) == is_determined(id, season.players, rows)
  }
}

test "players outside the groups can be compared, unless a pool divides them" (seed: Int) {
  (season, rows) = draw(each(League.all), seed)
  findings = find(season)
  grouped = findings.groups.flat_map(group => group.effects())
  rest = season.every_player().filter(player => not grouped.has(player))
  full_rank = plain.rank_of(season.players, rows)
  for at, a in rest {
    for b in rest[..at] {
      expect plain.can_compare(season.players[a], season.players[b], rows, full_rank)
        == findings.pools.all(pool => pool.has(a) == pool.has(b))
    }
  }
}

test "two players share a unit exactly if their columns are equal or opposite" (seed: Int) {
  (season, rows) = draw(each(League.all), seed)
  units = find(season).groups.filter(group => group is :together(_)).map(group => group.effects())
  for a in season.every_player() {
    for b in 0..a {
      alike = plain.are_inseparable(season.players[a], season.players[b], rows)
      expect units.any(players => players.has(a) and players.has(b)) == alike
    }
  }
}

fn with_its_pool(group: Group, findings: Findings) -> List<Player> {
  if group is :tied(tied) { tied.effects + findings.pools[tied.pool] } else { group.effects() }
}

test "each group is collinear, with any pool it's tied to, and its equations are true" (seed: Int) {
  (season, rows) = draw(each(League.all), seed)
  findings = find(season)
  columns = Columns(season)
  for group in findings.groups {
    players = with_its_pool(group, findings)
    ids = ids_of(season, players)
    for id in ids { expect is_determined(id, ids, rows) }

    :linked(linked) = group else continue
    units = components.find_units(columns).filter(unit => players.has(unit.leader()))
    equations = components.find_equations(columns, units)
    expected: Equations = if players.size > 12 {
      :counted(equations.size)
    } else {
      :listed(equations)
    }

    expect linked.equations == expected
    for equation in equations {
      var totals = List.filled(rows.size, equation.constant)
      for player, weight in equation.weights {
        for at, value in column(season.players[player], rows) {
          totals[at] = totals[at].add(weight.mul_int(value))
        }
      }

      expect totals.all(total => total.is_zero())
    }
  }
}

// The possession's sides have any sizes. Its players are up to two newcomers, and others from a
// pool in which most are in no group. A group that's tied to the pool counts as part of it.
test "a possession that no group plays in leaves every group named" (seed: Int) {
  var rng = random.new(seed)
  lines = each(League.all).rows(seed)
  (before, rows) = (season_of(lines), plain.rows_of(lines))
  findings = find(before)
  newcomers = List.filled_by(each(0..=2), number => "new{number}")
  for pool in findings.pools {
    others = pool.filter(player => not findings.groups.any(group => group.effects().has(player)))
    own_group = findings.groups.first_where(
      group => group is :tied(tied) and findings.pools[tied.pool] == pool
    )
    whole = if own_group is some(group) { with_its_pool(group, findings) } else { pool }
    if others.size < 2 or 2 * others.size <= whole.size + newcomers.size { continue }

    var playing = newcomers + ids_of(before, rng.sample(others, 2 + rng.below(others.size - 1)))
    rng.shuffle(edit playing)
    defense = playing.split_off(1 + rng.below(playing.size - 1))
    after = season_of(lines + ["g0,{playing.join(" ")},{defense.join(" ")},0"])
    later = find(after)
    named = later.groups.map(group => ids_of(after, group.effects()))
    pooled = later.pools.map(players => ids_of(after, players))
    for group in findings.groups {
      if group == own_group { continue }

      // Sitting out a possession does break an equation that has a constant.
      columns = with_its_pool(group, findings).map(player => column(before.players[player], rows))
      has_constant = rank(columns.map(values => values + [0])) > rank(columns)
      if has_constant and group is not :together(_) { continue }

      ids = ids_of(before, group.effects())
      expect named.has(ids) or (group is :linked(_) and pooled.has(ids))
    }
  }
}

test "the drawn five-a-side seasons have every kind of finding" {
  found = List.filled_by(100, seed => find(season_of(League.five_a_side.rows(seed))))
  for pool_count in 0..=2 {
    expect found.any(findings => findings.pools.size == pool_count)
  }

  expect found.any(findings => findings.groups.is_empty())

  groups = found.flat_map(findings => findings.groups)
  expect groups.any(group => group is :together(unit) and unit.opponents.is_empty())
  expect groups.any(group => group is :together(unit) and not unit.opponents.is_empty())
  expect groups.any(group => group is :linked(linked) and linked.effects.size == 3)
  expect groups.any(group => group is :linked(linked) and linked.effects.size > 12)
}

test "the drawn seasons with newcomers have large groups, tied and whole" {
  found = List.filled_by(100, seed => find(season_of(League.newcomers.rows(seed))))
  for tied_count in 0..=2 {
    expect found.any(findings => findings.groups.count(group => group is :tied(_)) == tied_count)
  }

  groups = found.flat_map(findings => findings.groups)
  expect groups.any(group => group is :linked(linked) and linked.effects.size == 12)
  expect groups.any(group => group is :linked(linked) and linked.effects.size > 12)
}

test "the drawn seasons have every kind of finding about split effects" {
  drawn =
    League.all.flat_map(kind => List.filled_by(100, seed => season_of(kind.rows(seed), :split)))
  found = drawn.map(season => find(season))
  for pool_count in 0..=4 {
    expect found.any(findings => findings.pools.size == pool_count)
  }

  groups = found.filter(findings => findings.pools.size > 0).flat_map(findings => findings.groups)
  expect groups.any(group => group is :together(unit) and unit.opponents.is_empty())
  expect groups.any(group => group is :together(unit) and not unit.opponents.is_empty())
  expect groups.any(group => group is :linked(linked) and linked.effects.size <= 12)
  expect groups.any(group => group is :linked(linked) and linked.effects.size > 12)
  expect groups.any(group => group is :tied_to_pools(_))
}
