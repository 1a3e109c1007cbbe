// Decides which collinear effects the report calls a group, and which a pool.
import ./components { Component, Equation, Unit, effects_of }
import ./design { Columns }
import ./seasons { Effect, Role, Season }

pub data Linked { effects: List<Effect>, equations: Equations }

// They're independent, and use only the first effect of each unit.
pub type Equations = listed(List<Equation>) | counted(Int)

// Effects that can make up for a change in a pool's level. `pool` is a position in
// `Findings.pools`.
pub data Tied { effects: List<Effect>, pool: Int }

// Only single effects can be `tied`, and only split ones `tied_to_pools`.
pub type Group = together(Unit) | linked(Linked) | tied(Tied) | tied_to_pools(List<Effect>)

// The data can't fix the level of a pool's effects.
pub data Findings { groups: List<Group>, pools: List<List<Effect>> }

pub fn Group.effects(self) -> List<Effect> {
  claim every effect in result { @has(effect) }

  match self {
    :together(unit) => effects_of([unit])
    :linked(linked) => linked.effects
    :tied(tied) => tied.effects
    :tied_to_pools(effects) => effects
  }
}

pub fn find(season: Season) -> Findings {
  require season.games.size > 0

  columns = Columns(season)
  match season.rating {
    :single => find_single(columns)
    :split => find_split(columns)
  }
}

// Either a pool's appearances add up to a constant, as the whole league's do with equal sides, or a
// group is tied to it. The first kind come first.
fn find_single(columns: Columns) -> Findings {
  units = components.find_units(columns)
  var groups = together_groups(units)
  outermost = components.find(columns, units)
  var pools = outermost.filter_map(component => {
    if is_pool(columns, component.units) { some(effects_of(component.units)) } else { none }
  })

  for component in outermost {
    effects = effects_of(component.units)
    core = core_of(component)
    if pools.has(effects) and not core.is_empty() {
      // Naming the pool is enough for its core. A pool that has none is a group as well.
      groups.extend(groups_outside(core, [component], columns))
    } else if core_becomes_pool(core, effects) {
      rest = effects.filter(effect => not core.has(effect))
      groups.push(:tied(Tied { effects: rest, pool: pools.size }))
      groups.extend(groups_outside(core, [component], columns))
      pools.push(core)
    } else {
      groups.extend(linked_groups(component, columns))
    }
  }

  Findings { groups, pools }
}

// The pools are found first, and then the groups among the other effects.
fn find_split(columns: Columns) -> Findings {
  units = components.find_units(columns)
  outermost = components.find(columns, units)
  pools = outermost.flat_map(component => split_pools(component, columns.season.roles)).sorted()
  pooled = pools.flat_map(pool => pool)
  groups = together_groups(units) + groups_outside(pooled, outermost, columns)
  var findings = Findings { groups, pools }
  findings.name_the_rest(effects_of(outermost.flat_map(component => component.units)))
  findings
}

spec fn Group.has(self, effect: Effect) -> Bool {
  match self {
    :together(unit) => unit.side.has(effect) or unit.opponents.has(effect)
    :linked(linked) => linked.effects.has(effect)
    :tied(tied) => tied.effects.has(effect)
    :tied_to_pools(effects) => effects.has(effect)
  }
}

spec fn Findings.names(self, effect: Effect) -> Bool {
  (any pool in @pools { pool.has(effect) }) or any group in @groups { group.has(effect) }
}

fn Findings.name_the_rest(edit self, collinear: [Effect]) {
  claim every effect in collinear { @names(effect) }

  named = @pools + @groups.map(group => group.effects())
  unnamed = collinear.filter(effect => not named.any(effects => effects.has(effect)))
  if not unnamed.is_empty() { @groups.push(:tied_to_pools(unnamed)) }
}

const min_split_pool_size = 6

// An effect in a component is in an equation, so the data can't fix its level, or compare it with
// any outside. One that shares a unit can't be compared with any at all.
fn split_pools(component: Component, roles: [Role]) -> List<List<Effect>> {
  alone = Set.of(effects_of(component.units.filter(unit => unit.size() == 1)))
  by_end = component.comparable.flat_map(alike => {
    alike.filter(effect => alone.has(effect)).group_by(effect => roles[effect].end).values()
  })

  by_end.filter(effects => effects.size >= min_split_pool_size)
}

fn together_groups(units: [Unit]) -> List<Group> {
  units.filter(unit => unit.size() > 1).map(unit => Group.together(unit))
}

// A larger group's equations would be unreadable.
const max_effects_for_equations = 12

fn is_large(effects: [Effect]) -> Bool { effects.size > max_effects_for_equations }

// A large group has no equations to show who in it can be compared, so marking most of a league
// would tell the analyst nothing.
fn core_becomes_pool(core: [Effect], effects: [Effect]) -> Bool {
  is_large(effects) and core.size < effects.size < 2 * core.size
}

// The component is a group. If it's mostly core, the groups among its other effects are named too.
fn linked_groups(component: Component, columns: Columns) -> List<Group> {
  effects = effects_of(component.units)
  core = core_of(component)
  inner = if 2 * core.size > effects.size { groups_outside(core, [component], columns) } else { [] }
  equations: Equations = if is_large(effects) {
    :counted(component.equation_count)
  } else {
    :listed(components.find_equations(columns, component.units))
  }

  [Group.linked(Linked { effects, equations })] + inner
}

fn is_pool(columns: Columns, units: [Unit]) -> Bool {
  // A lone unit has nobody to be compared with, and units that each cancel out share no level.
  if units.size == 1 or units.all(unit => unit.net_size() == 0) { return false }

  columns.have_constant_sum(effects_of(units))
}

// Returns the largest set of effects that the data can compare with each other, or none if no one
// set is the largest.
fn core_of(component: Component) -> List<Effect> {
  match component.comparable.sorted_by(effects => -effects.size) {
    [] => []
    [first, second, ..] if first.size == second.size => []
    [first, ..] => first
  }
}

// The level of a core or a pool is tied to every other unit in its component, which would hide the
// groups among them. So this sets those effects aside, and names the groups that are left.
fn groups_outside(aside: [Effect], among: [Component], columns: Columns) -> List<Group> {
  components.without(columns, among, aside).flat_map(component => linked_groups(component, columns))
}
