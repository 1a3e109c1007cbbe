// Finds the effects whose appearances are exactly collinear, from the design's Gram matrix X'X,
// whose columns have the same linear relations as those of X.
import big { Integer }
import graph
import ./design { Columns, baseline_column, column_of }
import ./modular { NullSpace, Prime, Primes, Residue }
import ./nullity
import ./relations
import ./seasons { Effect, Role, Season }

// In every possession, the effects' appearances with these weights, plus the constant, make zero.
pub data Equation { weights: Map<Effect, Integer>, constant: Integer }

// Effects that are all on court, or all off it. The two lists are always on opposite sides.
pub data Unit { side: List<Effect>, opponents: List<Effect> }

pub data Linked { effects: List<Effect>, equations: Equations }

// They're independent, and use only the first effect of each unit.
pub type Equations = listed(List<Equation>) | counted(Int)

// Effects that can make up for a change in a pool's level. `pool` is a position in
// `Findings.pools`.
pub data Tied { effects: List<Effect>, pool: Int }

// Only single effects can be `tied`, and only split ones `tied_to_pools`.
pub type Group = together(Unit) | linked(Linked) | tied(Tied) | tied_to_pools(List<Effect>)

// The data can't fix the level of a pool's effects.
pub data Findings { groups: List<Group>, pools: List<List<Effect>> }

pub fn Group.effects(self) -> List<Effect> {
  claim every effect in result { @has(effect) }

  match self {
    :together(unit) => effects_of([unit])
    :linked(linked) => linked.effects
    :tied(tied) => tied.effects
    :tied_to_pools(effects) => effects
  }
}

// Units that are connected to each other, and to no others, by sharing equations. `comparable` has
// the sets of effects that the data can compare with each other. A unit that cancels out is in
// none.
data Component { units: List<Unit>, equation_count: Int, comparable: List<List<Effect>> }

pub fn find(season: Season) -> Findings {
  require season.games.size > 0

  columns = Columns(season)
  match season.rating {
    :single => find_single(columns)
    :split => find_split(columns)
  }
}

// Either a pool's appearances add up to a constant, as the whole league's do with equal sides, or a
// group is tied to it. The first kind come first.
fn find_single(columns: Columns) -> Findings {
  units = find_units(columns)
  var groups = together_groups(units)
  outermost = components(columns, units)
  var pools = outermost.filter_map(component => {
    if is_pool(columns, component.units) { some(effects_of(component.units)) } else { none }
  })

  for component in outermost {
    effects = effects_of(component.units)
    core = component.core()
    if pools.has(effects) and not core.is_empty() {
      // Naming the pool is enough for its core. A pool that has none is a group as well.
      groups.extend(groups_outside(core, [component], columns))
    } else if core_becomes_pool(core, effects) {
      rest = effects.filter(effect => not core.has(effect))
      groups.push(:tied(Tied { effects: rest, pool: pools.size }))
      groups.extend(groups_outside(core, [component], columns))
      pools.push(core)
    } else {
      groups.extend(component.groups(columns))
    }
  }

  Findings { groups, pools }
}

// The pools are found first, and then the groups among the other effects.
fn find_split(columns: Columns) -> Findings {
  units = find_units(columns)
  outermost = components(columns, units)
  pools = outermost.flat_map(component => component.pools(columns.season.roles)).sorted()
  pooled = pools.flat_map(pool => pool)
  groups = together_groups(units) + groups_outside(pooled, outermost, columns)
  var findings = Findings { groups, pools }
  findings.name_the_rest(effects_of(outermost.flat_map(component => component.units)))
  findings
}

spec fn Group.has(self, effect: Effect) -> Bool {
  match self {
    :together(unit) => unit.side.has(effect) or unit.opponents.has(effect)
    :linked(linked) => linked.effects.has(effect)
    :tied(tied) => tied.effects.has(effect)
    :tied_to_pools(effects) => effects.has(effect)
  }
}

spec fn Findings.names(self, effect: Effect) -> Bool {
  (any pool in @pools { pool.has(effect) }) or any group in @groups { group.has(effect) }
}

fn Findings.name_the_rest(edit self, collinear: [Effect]) {
  claim every effect in collinear { @names(effect) }

  named = @pools + @groups.map(group => group.effects())
  unnamed = collinear.filter(effect => not named.any(effects => effects.has(effect)))
  if not unnamed.is_empty() { @groups.push(:tied_to_pools(unnamed)) }
}

const min_split_pool_size = 6

// An effect in a component is in an equation, so the data can't fix its level, or compare it with
// any outside. One that shares a unit can't be compared with any at all.
fn Component.pools(self, roles: [Role]) -> List<List<Effect>> {
  alone = Set.of(effects_of(@units.filter(unit => unit.size() == 1)))
  by_end = @comparable.flat_map(alike => {
    alike.filter(effect => alone.has(effect)).group_by(effect => roles[effect].end).values()
  })

  by_end.filter(effects => effects.size >= min_split_pool_size)
}

fn together_groups(units: [Unit]) -> List<Group> {
  units.filter(unit => unit.size() > 1).map(unit => Group.together(unit))
}

// A larger group's equations would be unreadable.
const max_effects_for_equations = 12

fn is_large(effects: [Effect]) -> Bool { effects.size > max_effects_for_equations }

// A large group has no equations to show who in it can be compared, so marking most of a league
// would tell the analyst nothing.
fn core_becomes_pool(core: [Effect], effects: [Effect]) -> Bool {
  is_large(effects) and core.size < effects.size < 2 * core.size
}

fn Unit.leader(self) -> Effect { @side[0] }
fn Unit.size(self) -> Int { @side.size + @opponents.size }

// The unit's columns add up to this many times its leader's.
fn Unit.net_size(self) -> Int { @side.size - @opponents.size }

fn effects_of(units: [Unit]) -> List<Effect> {
  units.flat_map(unit => unit.side + unit.opponents).sorted()
}

// The component is a group. If it's mostly core, the groups among its other effects are named too.
fn Component.groups(self, columns: Columns) -> List<Group> {
  effects = effects_of(@units)
  core = @core()
  inner = if 2 * core.size > effects.size { groups_outside(core, [self], columns) } else { [] }
  equations: Equations = if is_large(effects) {
    :counted(@equation_count)
  } else {
    :listed(find_equations(columns, @units))
  }

  [Group.linked(Linked { effects, equations })] + inner
}

// Puts every effect in a unit, which usually has no other. Two columns x and y are equal exactly
// if x.x = y.y = x.y, and opposite if x.x = y.y = -x.y.
fn find_units(columns: Columns) -> List<Unit> {
  var units = List<Unit>()
  for effect in 0..columns.season.roles.size {
    appearances = columns.overlap(effect, effect)
    found = units.find_where(unit => {
      columns.overlap(effect, unit.leader()).abs() == appearances
        and columns.overlap(unit.leader(), unit.leader()) == appearances
    })

    match found {
      none => units.push(Unit { side: [effect], opponents: [] })
      some(at) if columns.overlap(effect, units[at].leader()) > 0 => units[at].side.push(effect)
      some(at) => units[at].opponents.push(effect)
    }
  }

  units
}

// Units that are in no equation are left out. The equations themselves can be very slow to find, so
// arithmetic modulo a prime proposes the components, and an exact count confirms them.
fn components(columns: Columns, units: [Unit]) -> List<Component> {
  var primes = Primes()
  loop {
    if confirmed_components(columns, units, primes.next()) is some(found) { return found }
  }
}

// There are at least as many equations modulo a prime as there really are. So if each component
// really has as many as were proposed, among its own units and with one weight for each comparable
// set, there are no others. The proposed ones are then their remainders, so units that share an
// equation modulo the prime, or have different weights, really do.
fn confirmed_components(columns: Columns, units: [Unit], prime: Prime) -> List<Component>? {
  proposed = try propose(modular.null_space(gram_of_leaders(columns, units), prime), units)
  for component in proposed {
    canceling = component.units.filter(unit => unit.net_size() == 0)
    sums = component.comparable + canceling.map(unit => [unit.leader()])
    if nullity.count(columns, sums) != component.equation_count { return none }
  }

  proposed
}

// Each vector has a unit that no other has, so the components don't depend on which vectors were
// chosen: they're the connected components of the columns' matroid.
fn propose(space: NullSpace, units: [Unit]) -> List<Component>? {
  // The prime divides the number of possessions.
  if space.free.has(baseline_column) { return none }

  var sets = graph.UnionFind.new()
  for at, vector in space.vectors {
    for column, weight in vector {
      if weight != 0 and column != baseline_column { _ = sets.union(space.free[at], column) }
    }
  }

  column_count = units.size + 1
  roots = sets.labels(column_count)
  members = List.filled_by(units.size, at => at).group_by(at => roots[column_of(at)])
  vectors = List.filled_by(space.free.size, at => at).group_by(at => roots[space.free[at]])
  vectors.map((root, own) => {
    positions = members.get(root) else panic("a vector's free column has this root")
    weighted =
      positions.map(at => (units[at], own.map(vector => space.vectors[vector][column_of(at)])))
    Component {
      units: positions.map(at => units[at]),
      equation_count: own.size,
      comparable: comparable_sets(weighted, space.prime),
    }
  })
}

// The data can compare two units exactly if every equation gives them the same weight per effect.
fn comparable_sets(weighted: [(Unit, List<Residue>)], prime: Prime) -> List<List<Effect>> {
  counted = weighted.filter(((unit, _)) => unit.net_size() != 0)
  by_weights = counted.group_by(((unit, weights)) => {
    share = modular.inverse(unit.net_size().floor_mod(prime), prime)
    weights.map(weight => Residue(share * weight % prime))
  })

  by_weights.values().map(alike => effects_of(alike.map(((unit, _)) => unit)))
}

// A unit's other columns are its leader's or the opposite, so they'd add no relation worth finding.
fn gram_of_leaders(columns: Columns, units: [Unit]) -> List<List<Int>> {
  columns.gram_of_sums(units.map(unit => [unit.leader()]))
}

fn find_equations(columns: Columns, units: [Unit]) -> List<Equation> {
  relations.find(gram_of_leaders(columns, units)).map(relation => {
    var weights = Map<Effect, Integer>()
    for at, unit in units {
      if relation.weights.get(column_of(at)) is some(weight) { weights[unit.leader()] = weight }
    }

    Equation { weights, constant: relation.weight(baseline_column) }
  })
}

fn is_pool(columns: Columns, units: [Unit]) -> Bool {
  // A lone unit has nobody to be compared with, and units that each cancel out share no level.
  if units.size == 1 or units.all(unit => unit.net_size() == 0) { return false }

  columns.have_constant_sum(effects_of(units))
}

// Returns the largest set of effects that the data can compare with each other, or none if no one
// set is the largest.
fn Component.core(self) -> List<Effect> {
  match @comparable.sorted_by(effects => -effects.size) {
    [] => []
    [first, second, ..] if first.size == second.size => []
    [first, ..] => first
  }
}

// The level of a core or a pool is tied to every other unit in its component, which would hide the
// groups among them. So this sets those effects aside, and names the groups that are left.
fn groups_outside(aside: [Effect], among: [Component], columns: Columns) -> List<Group> {
  without(columns, among, aside).flat_map(component => component.groups(columns))
}

// Returns the components that are left of these once the units of some effects are taken out.
fn without(columns: Columns, found: [Component], effects: [Effect]) -> List<Component> {
  // With few lineups, a search takes most of a run, so this doesn't repeat one.
  if effects.is_empty() { return found }

  taken_out = Set.of(effects)
  rest =
    found.flat_map(component => component.units).filter(unit => not taken_out.has(unit.leader()))
  components(columns, rest.sorted_by(unit => unit.leader()))
}
