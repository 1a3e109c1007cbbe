// Finds the effects whose appearances are exactly collinear, from the design's Gram matrix X'X,
// whose columns have the same linear relations as those of X.
import big { Integer }
import graph
import ./design { column_of }
import ./relations
import ./seasons { Effect, Role, Season }

// In every possession, the effects' appearances with these weights, plus the constant, make zero.
pub data Equation { weights: Map<Effect, Integer>, constant: Integer }

// Effects that are all on court, or all off it. The two lists are always on opposite sides.
pub data Unit { side: List<Effect>, opponents: List<Effect> }

// The equations are independent, and use only the first effect of each unit.
pub data Linked { effects: List<Effect>, equations: List<Equation> }

// Effects that can make up for a change in a pool's level. `pool` is a position in
// `Findings.pools`.
pub data Tied { effects: List<Effect>, pool: Int }

// Only single effects can be `tied`, and only split ones `tied_to_pools`.
pub type Group = together(Unit) | linked(Linked) | tied(Tied) | tied_to_pools(List<Effect>)

// A larger group's equations would be unreadable.
pub const max_effects_for_equations = 12

// The data can't fix the level of a pool's effects.
pub data Findings { groups: List<Group>, pools: List<List<Effect>> }

pub fn Group.effects(self) -> List<Effect> {
  claim every effect in result { @has(effect) }

  match self {
    :together(unit) => effects_of([unit])
    :linked(linked) => linked.effects
    :tied(tied) => tied.effects
    :tied_to_pools(effects) => effects
  }
}

// Units that are connected to each other, and to no others, by sharing equations.
data Component { units: List<Unit> = [], equations: List<Equation> = [] }

pub fn find(season: Season) -> Findings {
  gram = design.products(season, season.every_game()).gram
  match season.rating {
    :single => find_single(gram)
    :split => find_split(gram, season.roles)
  }
}

// Either a pool's appearances add up to a constant, as the whole league's do with equal sides, or a
// group is tied to it. The first kind come first.
fn find_single(gram: [List<Int>]) -> Findings {
  require gram[0][0] > 0  // That's the number of possessions.

  units = find_units(gram)
  var groups = together_groups(units)
  outermost = components(gram, units)
  var pools = outermost.filter_map(component => {
    if is_pool(gram, component.units) { some(effects_of(component.units)) } else { none }
  })

  for component in outermost {
    effects = effects_of(component.units)
    core = component.core()
    if pools.has(effects) and not core.is_empty() {
      // Naming the pool is enough for its core. A pool that has none is a group as well.
      groups.extend(groups_outside(core, gram, component.units))
    } else if core_becomes_pool(core, effects) {
      rest = effects.filter(effect => not core.has(effect))
      groups.push(:tied(Tied { effects: rest, pool: pools.size }))
      groups.extend(groups_outside(core, gram, component.units))
      pools.push(core)
    } else {
      groups.extend(component.groups(core, gram))
    }
  }

  Findings { groups, pools }
}

// The pools are found first, and then the groups among the other effects.
fn find_split(gram: [List<Int>], roles: [Role]) -> Findings {
  require gram[0][0] > 0  // That's the number of possessions.

  units = find_units(gram)
  outermost = components(gram, units)
  pools = outermost.flat_map(component => component.pools(roles)).sorted()
  pooled = pools.flat_map(pool => pool)
  var groups = together_groups(units)
  if pools.is_empty() {
    // A second search would find the same components, and with few lineups it takes most of a run.
    groups.extend(outermost.flat_map(component => component.groups(component.core(), gram)))
  } else {
    groups.extend(groups_outside(pooled, gram, units))
  }

  var findings = Findings { groups, pools }
  findings.name_the_rest(effects_of(outermost.flat_map(component => component.units)))
  findings
}

spec fn Group.has(self, effect: Effect) -> Bool {
  match self {
    :together(unit) => unit.side.has(effect) or unit.opponents.has(effect)
    :linked(linked) => linked.effects.has(effect)
    :tied(tied) => tied.effects.has(effect)
    :tied_to_pools(effects) => effects.has(effect)
  }
}

spec fn Findings.names(self, effect: Effect) -> Bool {
  (any pool in @pools { pool.has(effect) }) or any group in @groups { group.has(effect) }
}

fn Findings.name_the_rest(edit self, collinear: [Effect]) {
  claim every effect in collinear { @names(effect) }

  named = @pools + @groups.map(group => group.effects())
  unnamed = collinear.filter(effect => not named.any(effects => effects.has(effect)))
  if not unnamed.is_empty() { @groups.push(:tied_to_pools(unnamed)) }
}

const min_split_pool_size = 6

// An effect in a component is in an equation, so the data can't fix its level, or compare it with
// any outside. One that shares a unit can't be compared with any at all.
fn Component.pools(self, roles: [Role]) -> List<List<Effect>> {
  alone = Set.of(effects_of(@units.filter(unit => unit.size() == 1)))
  by_end = comparable_sets(self).flat_map(alike => {
    alike.filter(effect => alone.has(effect)).group_by(effect => roles[effect].end).values()
  })

  by_end.filter(effects => effects.size >= min_split_pool_size)
}

fn together_groups(units: [Unit]) -> List<Group> {
  units.filter(unit => unit.size() > 1).map(unit => Group.together(unit))
}

// A large group has no equations to show who in it can be compared, so marking most of a league
// would tell the analyst nothing.
fn core_becomes_pool(core: [Effect], effects: [Effect]) -> Bool {
  effects.size > max_effects_for_equations and core.size < effects.size < 2 * core.size
}

fn Unit.leader(self) -> Effect { @side[0] }
fn Unit.size(self) -> Int { @side.size + @opponents.size }

// The unit's columns add up to this many times its leader's.
fn Unit.net_size(self) -> Int { @side.size - @opponents.size }

fn effects_of(units: [Unit]) -> List<Effect> {
  units.flat_map(unit => unit.side + unit.opponents).sorted()
}

// The component is a group. If it's mostly core, the groups among its other effects are named too.
fn Component.groups(self, core: [Effect], gram: [List<Int>]) -> List<Group> {
  effects = effects_of(@units)
  inner = if 2 * core.size > effects.size { groups_outside(core, gram, @units) } else { [] }
  [Group.linked(Linked { effects, equations: @equations })] + inner
}

// Puts every effect in a unit, which usually has no other. Two columns x and y are equal exactly
// if x.x = y.y = x.y, and opposite if x.x = y.y = -x.y.
fn find_units(gram: [List<Int>]) -> List<Unit> {
  var units = List<Unit>()
  for effect in 0..gram.size - 1 {
    appearances = overlap(gram, effect, effect)
    found = units.find_where(unit => {
      overlap(gram, effect, unit.leader()).abs() == appearances
        and overlap(gram, unit.leader(), unit.leader()) == appearances
    })

    match found {
      none => units.push(Unit { side: [effect], opponents: [] })
      some(at) if overlap(gram, effect, units[at].leader()) > 0 => units[at].side.push(effect)
      some(at) => units[at].opponents.push(effect)
    }
  }

  units
}

// Returns the possessions that two effects spent as teammates, less those spent as opponents.
fn overlap(gram: [List<Int>], effect: Effect, other: Effect) -> Int {
  gram[column_of(effect)][column_of(other)]
}

// Each equation has a unit that no other has, so the components don't depend on which equations
// were chosen: they're the connected components of the columns' matroid. Units that are in no
// equation are left out.
fn components(gram: [List<Int>], units: [Unit]) -> List<Component> {
  equations = find_equations(gram, units.map(unit => unit.leader()))
  var sets = graph.UnionFind.new()
  for equation in equations {
    effects = equation.weights.keys()
    for effect in effects { _ = sets.union(effects[0], effect) }
  }

  var by_root = Map<Int, Component>()
  for equation in take equations {
    root = sets.find(equation.weights.keys()[0])
    by_root.get_or_insert(root, Component {}).equations.push(equation)
  }

  for unit in units {
    if edit by_root.get(sets.find(unit.leader())) is some(component) { component.units.push(unit) }
  }

  by_root.values()
}

fn find_equations(gram: [List<Int>], effects: [Effect]) -> List<Equation> {
  // The baseline comes first, so it's never the column that a relation solves for.
  columns = [0] + effects.map(effect => column_of(effect))
  matrix = columns.map(row => columns.map(column => gram[row][column]))
  relations.find(matrix).map(relation => {
    var weights = Map<Effect, Integer>()
    for at, effect in effects {
      if relation.weights.get(at + 1) is some(weight) { weights[effect] = weight }
    }

    Equation { weights, constant: relation.weight(0) }
  })
}

fn is_pool(gram: [List<Int>], units: [Unit]) -> Bool {
  // A lone unit has nobody to be compared with, and units that each cancel out share no level.
  if units.size == 1 or units.all(unit => unit.net_size() == 0) { return false }

  // The sum s of the effects' columns is constant over n possessions exactly if n (s.s) = (1.s)^2.
  effects = effects_of(units)
  total = effects.sum(effect => gram[0][column_of(effect)])
  squares = effects.sum(effect => effects.sum(other => overlap(gram, effect, other)))
  i128(gram[0][0]) * squares == i128(total) * total
}

// Returns the largest set of effects that the data can compare with each other, or none if no one
// set is the largest.
fn Component.core(self) -> List<Effect> {
  match comparable_sets(self).sorted_by(effects => -effects.size) {
    [] => []
    [first, second, ..] if first.size == second.size => []
    [first, ..] => first
  }
}

// The level of a core is tied to every other unit in its component, which would hide the groups
// among them. So this sets the core aside, and looks again.
fn groups_outside(core: [Effect], gram: [List<Int>], units: [Unit]) -> List<Group> {
  in_core = Set.of(core)
  rest = units.filter(unit => not in_core.has(unit.leader()))
  components(gram, rest).flat_map(inner => inner.groups(inner.core(), gram))
}

// The data can compare two units exactly if every equation gives them the same weight per effect.
fn comparable_sets(component: Component) -> List<List<Effect>> {
  units = component.units.filter(unit => unit.net_size() != 0)
  var common = Integer.from_int(1)
  for size in Set.of(units.map(unit => unit.net_size())) { common = common.mul_int(size) }

  by_weights = units.group_by(unit => {
    share = common.div_rem_floor(Integer.from_int(unit.net_size())) else panic("it isn't zero")
    component.equations.map(
      equation => equation.weights.get(unit.leader()).map(weight => weight.mul(share.quotient))
    )
  })

  by_weights.values().map(alike => effects_of(alike))
}
