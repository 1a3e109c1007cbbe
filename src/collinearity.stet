// Finds the effects whose appearances are exactly collinear, from the design's Gram matrix X'X,
// whose columns have the same linear relations as those of X.
import big { Integer }
import graph
import ./design { column_of }
import ./modular { NullSpace, Prime, Primes, Residue }
import ./nullity
import ./relations
import ./seasons { Effect, Role, Season }

// In every possession, the effects' appearances with these weights, plus the constant, make zero.
pub data Equation { weights: Map<Effect, Integer>, constant: Integer }

// Effects that are all on court, or all off it. The two lists are always on opposite sides.
pub data Unit { side: List<Effect>, opponents: List<Effect> }

// The equations are independent, and use only the first effect of each unit. A large group's are
// only counted, so its list is empty.
pub data Linked { effects: List<Effect>, equation_count: Int, equations: List<Equation> }

// Effects that can make up for a change in a pool's level. `pool` is a position in
// `Findings.pools`.
pub data Tied { effects: List<Effect>, pool: Int }

// Only single effects can be `tied`, and only split ones `tied_to_pools`.
pub type Group = together(Unit) | linked(Linked) | tied(Tied) | tied_to_pools(List<Effect>)

// A larger group's equations would be unreadable.
pub const max_effects_for_equations = 12

// The data can't fix the level of a pool's effects.
pub data Findings { groups: List<Group>, pools: List<List<Effect>> }

pub fn Group.effects(self) -> List<Effect> {
  claim every effect in result { @has(effect) }

  match self {
    :together(unit) => effects_of([unit])
    :linked(linked) => linked.effects
    :tied(tied) => tied.effects
    :tied_to_pools(effects) => effects
  }
}

// Units that are connected to each other, and to no others, by sharing equations. `comparable` has
// the sets of effects that the data can compare with each other. A unit that cancels out is in
// none.
data Component { units: List<Unit>, equation_count: Int, comparable: List<List<Effect>> }

pub fn find(season: Season) -> Findings {
  gram = design.products(season, season.every_game()).gram
  match season.rating {
    :single => find_single(season, gram)
    :split => find_split(season, gram)
  }
}

// Either a pool's appearances add up to a constant, as the whole league's do with equal sides, or a
// group is tied to it. The first kind come first.
fn find_single(season: Season, gram: [List<Int>]) -> Findings {
  require gram[0][0] > 0  // That's the number of possessions.

  units = find_units(gram)
  var groups = together_groups(units)
  outermost = components(season, gram, units)
  var pools = outermost.filter_map(component => {
    if is_pool(gram, component.units) { some(effects_of(component.units)) } else { none }
  })

  for component in outermost {
    effects = effects_of(component.units)
    core = component.core()
    if pools.has(effects) and not core.is_empty() {
      // Naming the pool is enough for its core. A pool that has none is a group as well.
      groups.extend(groups_outside(core, season, gram, component.units))
    } else if core_becomes_pool(core, effects) {
      rest = effects.filter(effect => not core.has(effect))
      groups.push(:tied(Tied { effects: rest, pool: pools.size }))
      groups.extend(groups_outside(core, season, gram, component.units))
      pools.push(core)
    } else {
      groups.extend(component.groups(core, season, gram))
    }
  }

  Findings { groups, pools }
}

// The pools are found first, and then the groups among the other effects.
fn find_split(season: Season, gram: [List<Int>]) -> Findings {
  require gram[0][0] > 0  // That's the number of possessions.

  units = find_units(gram)
  outermost = components(season, gram, units)
  pools = outermost.flat_map(component => component.pools(season.roles)).sorted()
  pooled = pools.flat_map(pool => pool)
  var groups = together_groups(units)
  if pools.is_empty() {
    // A second search would find the same components, and with few lineups it takes most of a run.
    groups.extend(outermost.flat_map(component => component.groups(component.core(), season, gram)))
  } else {
    groups.extend(groups_outside(pooled, season, gram, units))
  }

  var findings = Findings { groups, pools }
  findings.name_the_rest(effects_of(outermost.flat_map(component => component.units)))
  findings
}

spec fn Group.has(self, effect: Effect) -> Bool {
  match self {
    :together(unit) => unit.side.has(effect) or unit.opponents.has(effect)
    :linked(linked) => linked.effects.has(effect)
    :tied(tied) => tied.effects.has(effect)
    :tied_to_pools(effects) => effects.has(effect)
  }
}

spec fn Findings.names(self, effect: Effect) -> Bool {
  (any pool in @pools { pool.has(effect) }) or any group in @groups { group.has(effect) }
}

fn Findings.name_the_rest(edit self, collinear: [Effect]) {
  claim every effect in collinear { @names(effect) }

  named = @pools + @groups.map(group => group.effects())
  unnamed = collinear.filter(effect => not named.any(effects => effects.has(effect)))
  if not unnamed.is_empty() { @groups.push(:tied_to_pools(unnamed)) }
}

const min_split_pool_size = 6

// An effect in a component is in an equation, so the data can't fix its level, or compare it with
// any outside. One that shares a unit can't be compared with any at all.
fn Component.pools(self, roles: [Role]) -> List<List<Effect>> {
  alone = Set.of(effects_of(@units.filter(unit => unit.size() == 1)))
  by_end = @comparable.flat_map(alike => {
    alike.filter(effect => alone.has(effect)).group_by(effect => roles[effect].end).values()
  })

  by_end.filter(effects => effects.size >= min_split_pool_size)
}

fn together_groups(units: [Unit]) -> List<Group> {
  units.filter(unit => unit.size() > 1).map(unit => Group.together(unit))
}

// A large group has no equations to show who in it can be compared, so marking most of a league
// would tell the analyst nothing.
fn core_becomes_pool(core: [Effect], effects: [Effect]) -> Bool {
  effects.size > max_effects_for_equations and core.size < effects.size < 2 * core.size
}

fn Unit.leader(self) -> Effect { @side[0] }
fn Unit.size(self) -> Int { @side.size + @opponents.size }

// The unit's columns add up to this many times its leader's.
fn Unit.net_size(self) -> Int { @side.size - @opponents.size }

fn effects_of(units: [Unit]) -> List<Effect> {
  units.flat_map(unit => unit.side + unit.opponents).sorted()
}

// The component is a group. If it's mostly core, the groups among its other effects are named too.
fn Component.groups(self, core: [Effect], season: Season, gram: [List<Int>]) -> List<Group> {
  effects = effects_of(@units)
  inner = if 2 * core.size > effects.size { groups_outside(core, season, gram, @units) } else { [] }
  is_large = effects.size > max_effects_for_equations
  equations = if is_large { [] } else { find_equations(gram, @units) }
  [Group.linked(Linked { effects, equation_count: @equation_count, equations })] + inner
}

// Puts every effect in a unit, which usually has no other. Two columns x and y are equal exactly
// if x.x = y.y = x.y, and opposite if x.x = y.y = -x.y.
fn find_units(gram: [List<Int>]) -> List<Unit> {
  var units = List<Unit>()
  for effect in 0..gram.size - 1 {
    appearances = overlap(gram, effect, effect)
    found = units.find_where(unit => {
      overlap(gram, effect, unit.leader()).abs() == appearances
        and overlap(gram, unit.leader(), unit.leader()) == appearances
    })

    match found {
      none => units.push(Unit { side: [effect], opponents: [] })
      some(at) if overlap(gram, effect, units[at].leader()) > 0 => units[at].side.push(effect)
      some(at) => units[at].opponents.push(effect)
    }
  }

  units
}

// Returns the possessions that two effects spent as teammates, less those spent as opponents.
fn overlap(gram: [List<Int>], effect: Effect, other: Effect) -> Int {
  gram[column_of(effect)][column_of(other)]
}

// Units that are in no equation are left out. The equations themselves can be very slow to find, so
// arithmetic modulo a prime proposes the components, and an exact count confirms them.
fn components(season: Season, gram: [List<Int>], units: [Unit]) -> List<Component> {
  var primes = Primes()
  loop {
    if confirmed_components(season, gram, units, primes.next()) is some(found) { return found }
  }
}

// There are at least as many equations modulo a prime as there really are. So if each component
// really has as many as were proposed, among its own units and with one weight for each comparable
// set, there are no others. The proposed ones are then their remainders, so units that share an
// equation modulo the prime, or have different weights, really do.
fn confirmed_components(
  season: Season,
  gram: [List<Int>],
  units: [Unit],
  prime: Prime,
) -> List<Component>? {
  proposed = try propose(modular.null_space(products_of(gram, units), prime), units)
  for component in proposed {
    canceling = component.units.filter(unit => unit.net_size() == 0)
    sums = component.comparable + canceling.map(unit => [unit.leader()])
    if nullity.count(season, gram, sums) != component.equation_count { return none }
  }

  proposed
}

// Each vector has a unit that no other has, so the components don't depend on which vectors were
// chosen: they're the connected components of the columns' matroid.
fn propose(space: NullSpace, units: [Unit]) -> List<Component>? {
  if space.free.has(0) { return none }  // The prime divides the number of possessions.

  var sets = graph.UnionFind.new()
  for at, vector in space.vectors {
    for column in 1..vector.size {
      if vector[column] != 0 { _ = sets.union(space.free[at], column) }
    }
  }

  roots = sets.labels(units.size + 1)
  members = List.filled_by(units.size, at => at).group_by(at => roots[at + 1])
  vectors = List.filled_by(space.free.size, at => at).group_by(at => roots[space.free[at]])
  vectors.map((root, own) => {
    positions = members.get(root) else panic("a vector's free column has this root")
    weighted = positions.map(at => (units[at], own.map(vector => space.vectors[vector][at + 1])))
    Component {
      units: positions.map(at => units[at]),
      equation_count: own.size,
      comparable: comparable_sets(weighted, space.prime),
    }
  })
}

// The data can compare two units exactly if every equation gives them the same weight per effect.
fn comparable_sets(weighted: [(Unit, List<Residue>)], prime: Prime) -> List<List<Effect>> {
  counted = weighted.filter(((unit, _)) => unit.net_size() != 0)
  by_weights = counted.group_by(((unit, weights)) => {
    share = modular.inverse(unit.net_size().floor_mod(prime), prime)
    weights.map(weight => Residue(share * weight % prime))
  })

  by_weights.values().map(alike => effects_of(alike.map(((unit, _)) => unit)))
}

// The baseline comes first, so it's never the column that a relation solves for.
fn products_of(gram: [List<Int>], units: [Unit]) -> List<List<Int>> {
  columns = [0] + units.map(unit => column_of(unit.leader()))
  columns.map(row => columns.map(column => gram[row][column]))
}

fn find_equations(gram: [List<Int>], units: [Unit]) -> List<Equation> {
  relations.find(products_of(gram, units)).map(relation => {
    var weights = Map<Effect, Integer>()
    for at, unit in units {
      if relation.weights.get(at + 1) is some(weight) { weights[unit.leader()] = weight }
    }

    Equation { weights, constant: relation.weight(0) }
  })
}

fn is_pool(gram: [List<Int>], units: [Unit]) -> Bool {
  // A lone unit has nobody to be compared with, and units that each cancel out share no level.
  if units.size == 1 or units.all(unit => unit.net_size() == 0) { return false }

  // The sum s of the effects' columns is constant over n possessions exactly if n (s.s) = (1.s)^2.
  effects = effects_of(units)
  total = effects.sum(effect => gram[0][column_of(effect)])
  squares = effects.sum(effect => effects.sum(other => overlap(gram, effect, other)))
  i128(gram[0][0]) * squares == i128(total) * total
}

// Returns the largest set of effects that the data can compare with each other, or none if no one
// set is the largest.
fn Component.core(self) -> List<Effect> {
  match @comparable.sorted_by(effects => -effects.size) {
    [] => []
    [first, second, ..] if first.size == second.size => []
    [first, ..] => first
  }
}

// The level of a core is tied to every other unit in its component, which would hide the groups
// among them. So this sets the core aside, and looks again.
fn groups_outside(core: [Effect], season: Season, gram: [List<Int>], units: [Unit]) -> List<Group> {
  in_core = Set.of(core)
  rest = units.filter(unit => not in_core.has(unit.leader()))
  components(season, gram, rest).flat_map(inner => inner.groups(inner.core(), season, gram))
}
