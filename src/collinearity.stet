// Finds the players whose appearances are exactly collinear, from the design's Gram matrix X'X,
// whose columns have the same linear relations as those of X.
import big { Integer }
import graph
import ./design { column_of }
import ./relations
import ./seasons { Player }

// In every possession, the players' appearances with these weights, plus the constant, make zero.
pub data Equation { weights: Map<Player, Integer>, constant: Integer }

// Players who are all on court, or all off it. The two lists are always on opposite sides.
pub data Unit { side: List<Player>, opponents: List<Player> }

// The equations are independent, and use only the first player of each unit.
pub data Linked { players: List<Player>, equations: List<Equation> }

// Players whose effects can make up for a change in a pool's level. `pool` is a position in
// `Findings.pools`.
pub data Tied { players: List<Player>, pool: Int }

pub type Group = together(Unit) | linked(Linked) | tied(Tied)

// A larger group's equations would be unreadable.
pub const max_players_for_equations = 12

// The data can't fix the level of a pool's effects. Either its appearances add up to a constant, as
// the whole league's do with equal sides, or a group is tied to it. The first kind come first.
pub data Findings { groups: List<Group>, pools: List<List<Player>> }

pub fn Group.players(self) -> List<Player> {
  match self {
    :together(unit) => players_of([unit])
    :linked(linked) => linked.players
    :tied(tied) => tied.players
  }
}

// Units that are connected to each other, and to no others, by sharing equations.
data Component { units: List<Unit> = [], equations: List<Equation> = [] }

pub fn find(gram: [List<Int>]) -> Findings {
  require gram[0][0] > 0  // That's the number of possessions.

  units = find_units(gram)
  var groups = units.filter(unit => unit.size() > 1).map(unit => Group.together(unit))
  outermost = components(gram, units)
  var pools = outermost.filter_map(component => {
    if is_pool(gram, component.units) { some(players_of(component.units)) } else { none }
  })

  for component in outermost {
    players = players_of(component.units)
    core = component.core()
    if pools.has(players) and not core.is_empty() {
      // Naming the pool is enough for its core. A pool that has none is a group as well.
      groups.extend(groups_outside(core, gram, component.units))
    } else if core_becomes_pool(core, players) {
      rest = players.filter(player => not core.has(player))
      groups.push(:tied(Tied { players: rest, pool: pools.size }))
      groups.extend(groups_outside(core, gram, component.units))
      pools.push(core)
    } else {
      groups.extend(component.groups(core, gram))
    }
  }

  Findings { groups, pools }
}

// A large group has no equations to show who in it can be compared, so marking most of a league
// would tell the analyst nothing.
fn core_becomes_pool(core: [Player], players: [Player]) -> Bool {
  players.size > max_players_for_equations and core.size < players.size < 2 * core.size
}

fn Unit.leader(self) -> Player { @side[0] }
fn Unit.size(self) -> Int { @side.size + @opponents.size }

// The unit's columns add up to this many times its leader's.
fn Unit.net_size(self) -> Int { @side.size - @opponents.size }

fn players_of(units: [Unit]) -> List<Player> {
  units.flat_map(unit => unit.side + unit.opponents).sorted()
}

// The component is a group. If it's mostly core, the groups among its other players are named too.
fn Component.groups(self, core: [Player], gram: [List<Int>]) -> List<Group> {
  players = players_of(@units)
  inner = if 2 * core.size > players.size { groups_outside(core, gram, @units) } else { [] }
  [Group.linked(Linked { players, equations: @equations })] + inner
}

// Puts every player in a unit, which is usually theirs alone. Two columns x and y are equal exactly
// if x.x = y.y = x.y, and opposite if x.x = y.y = -x.y.
fn find_units(gram: [List<Int>]) -> List<Unit> {
  var units = List<Unit>()
  for player in 0..gram.size - 1 {
    appearances = overlap(gram, player, player)
    found = units.find_where(unit => {
      overlap(gram, player, unit.leader()).abs() == appearances
        and overlap(gram, unit.leader(), unit.leader()) == appearances
    })

    match found {
      none => units.push(Unit { side: [player], opponents: [] })
      some(at) if overlap(gram, player, units[at].leader()) > 0 => units[at].side.push(player)
      some(at) => units[at].opponents.push(player)
    }
  }

  units
}

// Returns the possessions that two players spent as teammates, less those spent as opponents.
fn overlap(gram: [List<Int>], player: Player, other: Player) -> Int {
  gram[column_of(player)][column_of(other)]
}

// Each equation has a unit that no other has, so the components don't depend on which equations
// were chosen: they're the connected components of the columns' matroid. Units that are in no
// equation are left out.
fn components(gram: [List<Int>], units: [Unit]) -> List<Component> {
  equations = find_equations(gram, units.map(unit => unit.leader()))
  var sets = graph.UnionFind.new()
  for equation in equations {
    players = equation.weights.keys()
    for player in players { _ = sets.union(players[0], player) }
  }

  var by_root = Map<Int, Component>()
  for equation in take equations {
    root = sets.find(equation.weights.keys()[0])
    by_root.get_or_insert(root, Component {}).equations.push(equation)
  }

  for unit in units {
    if edit by_root.get(sets.find(unit.leader())) is some(component) { component.units.push(unit) }
  }

  by_root.values()
}

fn find_equations(gram: [List<Int>], players: [Player]) -> List<Equation> {
  // The baseline comes first, so it's never the column that a relation solves for.
  columns = [0] + players.map(player => column_of(player))
  matrix = columns.map(row => columns.map(column => gram[row][column]))
  relations.find(matrix).map(relation => {
    var weights = Map<Player, Integer>()
    for at, player in players {
      if relation.weights.get(at + 1) is some(weight) { weights[player] = weight }
    }

    Equation { weights, constant: relation.weight(0) }
  })
}

fn is_pool(gram: [List<Int>], units: [Unit]) -> Bool {
  // A lone unit has nobody to be compared with, and units that each cancel out share no level.
  if units.size == 1 or units.all(unit => unit.net_size() == 0) { return false }

  // The sum s of the players' columns is constant over n possessions exactly if n (s.s) = (1.s)^2.
  players = players_of(units)
  total = players.sum(player => gram[0][column_of(player)])
  squares = players.sum(player => players.sum(other => overlap(gram, player, other)))
  i128(gram[0][0]) * squares == i128(total) * total
}

// Returns the largest set of players that the data can compare with each other, or nobody if no one
// set is the largest.
fn Component.core(self) -> List<Player> {
  match comparable_sets(self).sorted_by(players => -players.size) {
    [] => []
    [first, second, ..] if first.size == second.size => []
    [first, ..] => first
  }
}

// The level of a core is tied to every other unit in its component, which would hide the groups
// among them. So this sets the core aside, and looks again.
fn groups_outside(core: [Player], gram: [List<Int>], units: [Unit]) -> List<Group> {
  in_core = Set.of(core)
  rest = units.filter(unit => not in_core.has(unit.leader()))
  components(gram, rest).flat_map(inner => inner.groups(inner.core(), gram))
}

// The data can compare two units exactly if every equation gives them the same weight per player.
fn comparable_sets(component: Component) -> List<List<Player>> {
  units = component.units.filter(unit => unit.net_size() != 0)
  var common = Integer.from_int(1)
  for size in Set.of(units.map(unit => unit.net_size())) { common = common.mul_int(size) }

  by_weights = units.group_by(unit => {
    share = common.div_rem_floor(Integer.from_int(unit.net_size())) else panic("it isn't zero")
    component.equations.map(
      equation => equation.weights.get(unit.leader()).map(weight => weight.mul(share.quotient))
    )
  })

  by_weights.values().map(alike => players_of(alike))
}
