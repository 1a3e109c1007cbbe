import random
import ./plain { rank }
import ./samples { League, season_of }
import ./seasons { Player, Season }

fn findings_of(season: Season) -> Findings {
  find(design.products(season, season.every_game()).gram)
}

// Each matchup is an offense and a defense, as in "a b,c d".
fn described(matchups: [Text]) -> List<Text> {
  season = season_of(matchups.map(matchup => "g,{matchup},0"))
  findings = findings_of(season)
  groups = findings.groups.map(group => match group {
    :together(unit) => "together {names(season, unit.side)}/{names(season, unit.opponents)}"
    :linked(linked) => "linked {names(season, linked.effects)}"
    :tied(tied) =>
      "{names(season, tied.effects)} tied to {names(season, findings.pools[tied.pool])}"
  })

  groups + findings.pools.map(pool => "pool {names(season, pool)}")
}

fn names(season: Season, players: [Player]) -> Text {
  players.map(player => season.players[player]).join("")
}

// These five players can all be compared with each other.
const mixed: List<Text> = ["v w,x y", "v x,w y", "v y,w x", "v z,x y", "x y,v w"]

expect described(mixed) == ["pool vwxyz"]

test "players who always play together are a group" {
  expect described(mixed + ["a b,v w", "x y,a b"]) == ["together ab/", "pool abvwxyz"]
}

test "one possession apart is enough to tell two players apart" {
  expect described(mixed + List.filled(5000, "a b,v w") + ["a x,v w"]) == ["pool abvwxyz"]
}

test "players who always face each other are a group" {
  expect described(mixed + ["a v,b w", "b x,a y"]) == ["together a/b", "pool vwxyz"]
}

test "a player who always has one of two partners is in a group with both" {
  expect described(mixed + ["a b,v w", "a c,v w"]) == ["linked abc", "pool abcvwxyz"]
}

test "separate groups aren't merged by the pool that they share" {
  expect described(mixed + ["a b,v w", "a c,v w", "d e,x y", "d f,x y", "g h,v z"])
    == ["together gh/", "linked abc", "linked def", "pool abcdefghvwxyz"]
}

test "a pair inside a wider group is named in both" {
  expect described(["a b c,x y z", "a b d,x y z"] + mixed)
    == ["together ab/", "linked abcd", "pool abcdvwxyz"]
}

test "teams that never substitute are a group each" {
  expect described(["a b,c d", "c d,e f", "e f,a b"])
    == ["together ab/", "together cd/", "together ef/", "pool abcdef"]
}

test "leagues that never meet are separate pools" {
  expect described(mixed + ["a,b", "b,c"]) == ["pool abc", "pool vwxyz"]
}

test "a short-handed possession fixes the level, and leaves the groups" {
  expect described(mixed + ["v w,x", "a b,v w", "a c,v w"]) == ["linked abc"]
}

test "a newcomer's one short-handed possession doesn't hide a group" {
  expect described(mixed + ["a b,v w", "a c,v w", "n,x y"]) == ["linked abcnvwxyz", "linked abc"]
}

test "a player who's always on offense can't be told from the baseline" {
  expect described(["a,x", "a,y", "a,x y"]) == ["linked a"]
}

test "a pool with too few lineups to have a core is one group" {
  expect described(["a b,c d", "c d,a b", "a c,b e", "b e,a c"])
    == ["together b/c", "linked abcde", "pool abcde"]
}

// Returns one-a-side matchups that compare all these players with each other.
fn league(ids: Str) -> List<Text> {
  (first, others) = (ids[..1], ids[1..].char_list())
  others.map(id => "{first},{id}") + others.map(id => "{id},{first}")
}

test "a large group's comparable players are a pool only if they're more than half" {
  expect described(league("abcdefg") + ["n o p q r s,a"])
    == ["together nopqrs/", "nopqrs tied to abcdefg", "pool abcdefg"]
  expect described(league("abcdefg") + ["n o p q,a", "r s t,a"])
    == ["together nopq/", "together rst/", "linked abcdefgnopqrst"]
}

test "a large group whose players can all be compared stays a group" {
  expect described(["x", "y", "x y"].map(defense => "a b c d e f g h i j k l m,{defense}"))
    == ["together abcdefghijklm/", "linked abcdefghijklm"]
}

test "a large group inside a pool or a wider group stays whole" {
  matchups =
    league("ABCDEFGHIJKLMNO") + "bcdefghijklm".char_list().map(partner => "a {partner},A B")
  expect described(matchups) == ["linked abcdefghijklm", "pool ABCDEFGHIJKLMNOabcdefghijklm"]
  expect described(matchups + ["n,A B"])
    == ["abcdefghijklmn tied to ABCDEFGHIJKLMNO", "linked abcdefghijklm", "pool ABCDEFGHIJKLMNO"]
}

test "pools that have a group tied to them come last, in the order of their groups" {
  matchups = league("BCDEFGHIJKLM") + league("abcdefghijkl") + ["n,B C", "A,a b"] + mixed
  expect described(matchups) == [
    "A tied to abcdefghijkl",
    "n tied to BCDEFGHIJKLM",
    "pool vwxyz",
    "pool abcdefghijkl",
    "pool BCDEFGHIJKLM",
  ]
}

test "a group that cancels out is a pool of its own, once the others' level is fixed" {
  matchups = league("abcdefghijkl") + ["n a,o", "o a,p"]
  expect described(matchups) == ["nop tied to abcdefghijkl", "linked nop", "pool abcdefghijkl"]
  expect described(matchups + ["a b,c"]) == ["pool nop"]
}

// The model below works on X itself, and knows nothing but how to find a rank.
fn column(season: Season, player: Player) -> List<Int> {
  possessions = season.games.flat_map(game => game.possessions)
  possessions.map(each => Int(each.offense.has(player)) - Int(each.defense.has(player)))
}

fn rank_of(season: Season, players: [Player]) -> Int {
  rank(players.map(player => column(season, player)))
}

// The data fixes the difference of two effects exactly if forcing them to be equal loses rank.
fn can_compare(season: Season, a: Player, b: Player) -> Bool {
  var merged = column(season, a)
  for at, value in column(season, b) { merged[at] += value }
  others = season.every_player().filter(player => player != a and player != b)
  rank(others.map(player => column(season, player)) + [merged])
    < rank_of(season, season.every_player())
}

test "a player is named exactly if the others' appearances determine theirs" (seed: Int) {
  season = season_of(each(League.all).rows(seed))
  findings = findings_of(season)
  named = findings.groups.map(group => group.effects()) + findings.pools
  everyone = season.every_player()
  for player in everyone {
    is_determined =
      rank_of(season, everyone.filter(other => other != player)) == rank_of(season, everyone)
    expect named.any(players => players.has(player)) == is_determined
  }
}

test "players outside the groups can be compared, unless a pool divides them" (seed: Int) {
  season = season_of(each(League.all).rows(seed))
  findings = findings_of(season)
  grouped = findings.groups.flat_map(group => group.effects())
  rest = season.every_player().filter(player => not grouped.has(player))
  for at, a in rest {
    for b in rest[..at] {
      expect can_compare(season, a, b) == findings.pools.all(pool => pool.has(a) == pool.has(b))
    }
  }
}

test "two players share a unit exactly if their columns are equal or opposite" (seed: Int) {
  season = season_of(each(League.all).rows(seed))
  units =
    findings_of(season).groups.filter(group => group is :together(_)).map(group => group.effects())
  for a in season.every_player() {
    for b in 0..a {
      alike = [column(season, b), column(season, b).map(value => -value)].has(column(season, a))
      expect units.any(players => players.has(a) and players.has(b)) == alike
    }
  }
}

fn with_its_pool(group: Group, findings: Findings) -> List<Player> {
  if group is :tied(tied) { tied.effects + findings.pools[tied.pool] } else { group.effects() }
}

test "each group is collinear, with any pool it's tied to, and its equations are true" (seed: Int) {
  season = season_of(each(League.all).rows(seed))
  findings = findings_of(season)
  for group in findings.groups {
    players = with_its_pool(group, findings)
    for player in players {
      expect rank_of(season, players.filter(other => other != player)) == rank_of(season, players)
    }

    :linked(linked) = group else continue
    for equation in linked.equations {
      var totals = List.filled(season.possession_count(), equation.constant)
      for player, weight in equation.weights {
        for at, value in column(season, player) {
          totals[at] = totals[at].add(weight.mul_int(value))
        }
      }

      expect totals.all(total => total.is_zero())
    }
  }
}

fn ids_of(season: Season, players: [Player]) -> List<Text> {
  players.map(player => season.players[player])
}

// The possession's sides have any sizes. Its players are up to two newcomers, and others from a
// pool in which most are in no group. A group that's tied to the pool counts as part of it.
test "a possession that no group plays in leaves every group named" (seed: Int) {
  var rng = random.new(seed)
  rows = each(League.all).rows(seed)
  before = season_of(rows)
  findings = findings_of(before)
  newcomers = List.filled_by(each(0..=2), number => "new{number}")
  for pool in findings.pools {
    others = pool.filter(player => not findings.groups.any(group => group.effects().has(player)))
    own_group = findings.groups.first_where(
      group => group is :tied(tied) and findings.pools[tied.pool] == pool
    )
    whole = if own_group is some(group) { with_its_pool(group, findings) } else { pool }
    if others.size < 2 or 2 * others.size <= whole.size + newcomers.size { continue }

    var playing = newcomers + ids_of(before, rng.sample(others, 2 + rng.below(others.size - 1)))
    rng.shuffle(edit playing)
    defense = playing.split_off(1 + rng.below(playing.size - 1))
    after = season_of(rows + ["g0,{playing.join(" ")},{defense.join(" ")},0"])
    later = findings_of(after)
    named = later.groups.map(group => ids_of(after, group.effects()))
    pooled = later.pools.map(players => ids_of(after, players))
    for group in findings.groups {
      if group == own_group { continue }

      // Sitting out a possession does break an equation that has a constant.
      columns = with_its_pool(group, findings).map(player => column(before, player))
      has_constant = rank(columns.map(values => values + [0])) > rank(columns)
      if has_constant and group is not :together(_) { continue }

      ids = ids_of(before, group.effects())
      expect named.has(ids) or (group is :linked(_) and pooled.has(ids))
    }
  }
}

test "the drawn five-a-side seasons have every kind of finding" {
  found = List.filled_by(100, seed => findings_of(season_of(League.five_a_side.rows(seed))))
  for pool_count in 0..=2 {
    expect found.any(findings => findings.pools.size == pool_count)
  }

  expect found.any(findings => findings.groups.is_empty())

  groups = found.flat_map(findings => findings.groups)
  expect groups.any(group => group is :together(unit) and unit.opponents.is_empty())
  expect groups.any(group => group is :together(unit) and not unit.opponents.is_empty())
  expect groups.any(group => group is :linked(linked) and linked.effects.size == 3)
  expect groups.any(group => group is :linked(linked) and linked.effects.size > 12)
}

test "the drawn seasons with newcomers have large groups, tied and whole" {
  found = List.filled_by(100, seed => findings_of(season_of(League.newcomers.rows(seed))))
  for tied_count in 0..=2 {
    expect found.any(findings => findings.groups.count(group => group is :tied(_)) == tied_count)
  }

  groups = found.flat_map(findings => findings.groups)
  expect groups.any(group => group is :linked(linked) and linked.effects.size == 12)
  expect groups.any(group => group is :linked(linked) and linked.effects.size > 12)
}
