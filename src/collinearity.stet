// Finds the players whose appearances are exactly collinear, from the design's Gram matrix X'X,
// whose columns have the same linear relations as those of X.
import big { Integer }
import graph
import ./design { column_of }
import ./relations
import ./seasons { Player }

// In every possession, the players' appearances with these weights, plus the constant, make zero.
pub data Equation { weights: Map<Player, Integer>, constant: Integer }

// Players who are all on court, or all off it. The two lists are always on opposite sides.
pub data Unit { side: List<Player>, opponents: List<Player> }

// The equations are independent, and use only the first player of each unit.
pub data Linked { players: List<Player>, equations: List<Equation> }

pub type Group = together(Unit) | linked(Linked)

// A pool's appearances add up to a constant, so the data can't fix the level of its effects. With
// equal sides, that's true of the whole league.
pub data Findings { groups: List<Group>, pools: List<List<Player>> }

pub fn Group.players(self) -> List<Player> {
  match self {
    :together(unit) => players_of([unit])
    :linked(linked) => linked.players
  }
}

// Units that are connected to each other, and to no others, by sharing equations.
data Component { units: List<Unit> = [], equations: List<Equation> = [] }

pub fn find(gram: [List<Int>]) -> Findings {
  require gram[0][0] > 0  // That's the number of possessions.

  units = find_units(gram)
  var groups = units.filter(unit => unit.size() > 1).map(unit => Group.together(unit))
  var pools = List<List<Player>>()
  for component in components(gram, units) {
    if is_pool(gram, component.units) {
      pools.push(players_of(component.units))
      for inner in components(gram, without_core(component)) { groups.push(inner.group()) }
    } else {
      groups.push(component.group())
    }
  }

  Findings { groups, pools }
}

fn Unit.leader(self) -> Player { @side[0] }
fn Unit.size(self) -> Int { @side.size + @opponents.size }

// The unit's columns add up to this many times its leader's.
fn Unit.net_size(self) -> Int { @side.size - @opponents.size }

fn players_of(units: [Unit]) -> List<Player> {
  units.flat_map(unit => unit.side + unit.opponents).sorted()
}

fn Component.group(self) -> Group {
  :linked(Linked { players: players_of(@units), equations: @equations })
}

// Puts every player in a unit, which is usually theirs alone. Two columns x and y are equal exactly
// if x.x = y.y = x.y, and opposite if x.x = y.y = -x.y.
fn find_units(gram: [List<Int>]) -> List<Unit> {
  var units = List<Unit>()
  for player in 0..gram.size - 1 {
    appearances = overlap(gram, player, player)
    found = units.find_where(unit => {
      overlap(gram, player, unit.leader()).abs() == appearances
        and overlap(gram, unit.leader(), unit.leader()) == appearances
    })

    match found {
      none => units.push(Unit { side: [player], opponents: [] })
      some(at) if overlap(gram, player, units[at].leader()) > 0 => units[at].side.push(player)
      some(at) => units[at].opponents.push(player)
    }
  }

  units
}

// Returns the possessions that two players spent as teammates, less those spent as opponents.
fn overlap(gram: [List<Int>], player: Player, other: Player) -> Int {
  gram[column_of(player)][column_of(other)]
}

// Each equation has a unit that no other has, so the components don't depend on which equations
// were chosen: they're the connected components of the columns' matroid. Units that are in no
// equation are left out.
fn components(gram: [List<Int>], units: [Unit]) -> List<Component> {
  equations = find_equations(gram, units.map(unit => unit.leader()))
  var sets = graph.UnionFind.new()
  for equation in equations {
    players = equation.weights.keys()
    for player in players { _ = sets.union(players[0], player) }
  }

  var by_root = Map<Int, Component>()
  for equation in take equations {
    root = sets.find(equation.weights.keys()[0])
    by_root.get_or_insert(root, Component {}).equations.push(equation)
  }

  for unit in units {
    if edit by_root.get(sets.find(unit.leader())) is some(component) { component.units.push(unit) }
  }

  by_root.values()
}

fn find_equations(gram: [List<Int>], players: [Player]) -> List<Equation> {
  // The baseline comes first, so it's never the column that a relation solves for.
  columns = [0] + players.map(player => column_of(player))
  matrix = columns.map(row => columns.map(column => gram[row][column]))
  relations.find(matrix).map(relation => {
    var weights = Map<Player, Integer>()
    for at, player in players {
      if relation.weights.get(at + 1) is some(weight) { weights[player] = weight }
    }

    Equation { weights, constant: relation.weight(0) }
  })
}

fn is_pool(gram: [List<Int>], units: [Unit]) -> Bool {
  // A lone unit has nobody to be compared with, and units that each cancel out share no level.
  if units.size == 1 or units.all(unit => unit.net_size() == 0) { return false }

  // The sum s of the players' columns is constant over n possessions exactly if n (s.s) = (1.s)^2.
  players = players_of(units)
  total = players.sum(player => gram[0][column_of(player)])
  squares = players.sum(player => players.sum(other => overlap(gram, player, other)))
  i128(gram[0][0]) * squares == i128(total) * total
}

// A pool's own equation connects all its units, and would hide the groups among them. So this sets
// aside its core: the largest set of players that the data can compare with each other. If no one
// set is the largest, there's no core, and the whole pool stays a group.
fn without_core(pool: Component) -> List<Unit> {
  sets = comparable_sets(pool).sorted_by(players => -players.size)
  if sets.size > 1 and sets[0].size == sets[1].size { return pool.units }

  core = Set.of(sets[0])
  pool.units.filter(unit => not core.has(unit.leader()))
}

// The data can compare two units exactly if every equation gives them the same weight per player.
fn comparable_sets(pool: Component) -> List<List<Player>> {
  units = pool.units.filter(unit => unit.net_size() != 0)
  var common = Integer.from_int(1)
  for size in Set.of(units.map(unit => unit.net_size())) { common = common.mul_int(size) }

  by_weights = units.group_by(unit => {
    share = common.div_rem_floor(Integer.from_int(unit.net_size())) else panic("it isn't zero")
    pool.equations.map(
      equation => equation.weights.get(unit.leader()).map(weight => weight.mul(share.quotient))
    )
  })

  by_weights.values().map(alike => players_of(alike))
}
