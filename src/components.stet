// Finds the effects whose appearances are exactly collinear, and which of them the data can still
// compare. It's for collinearity.stet to say which make a group or a pool.
import big { Integer }
import graph
import ./design { Columns, baseline_column, column_of }
import ./modular { NullSpace, Prime, Primes, Residue }
import ./nullity
import ./relations
import ./seasons { Effect }

// In every possession, the effects' appearances with these weights, plus the constant, make zero.
pub data Equation { weights: Map<Effect, Integer>, constant: Integer }

// Effects that are all on court, or all off it. The two lists are always on opposite sides.
pub data Unit { side: List<Effect>, opponents: List<Effect> }

pub fn Unit.leader(self) -> Effect { @side[0] }
pub fn Unit.size(self) -> Int { @side.size + @opponents.size }

// The unit's columns add up to this many times its leader's.
pub fn Unit.net_size(self) -> Int { @side.size - @opponents.size }

pub fn effects_of(units: [Unit]) -> List<Effect> {
  units.flat_map(unit => unit.side + unit.opponents).sorted()
}

// Units that are connected to each other, and to no others, by sharing equations. `comparable` has
// the sets of effects that the data can compare with each other. A unit that cancels out is in
// none.
pub data Component { units: List<Unit>, equation_count: Int, comparable: List<List<Effect>> }

// Puts every effect in a unit, which usually has no other. Two columns x and y are equal exactly
// if x.x = y.y = x.y, and opposite if x.x = y.y = -x.y.
pub fn find_units(columns: Columns) -> List<Unit> {
  var units = List<Unit>()
  for effect in 0..columns.season.roles.size {
    appearances = columns.overlap(effect, effect)
    found = units.find_where(unit => {
      columns.overlap(effect, unit.leader()).abs() == appearances
        and columns.overlap(unit.leader(), unit.leader()) == appearances
    })

    match found {
      none => units.push(Unit { side: [effect], opponents: [] })
      some(at) if columns.overlap(effect, units[at].leader()) > 0 => units[at].side.push(effect)
      some(at) => units[at].opponents.push(effect)
    }
  }

  units
}

// Units that are in no equation are left out. The equations themselves can be very slow to find, so
// arithmetic modulo a prime proposes the components, and an exact count confirms them.
pub fn find(columns: Columns, units: [Unit]) -> List<Component> {
  var primes = Primes()
  loop {
    if find_modulo(columns, units, primes.next()) is some(found) { return found }
  }
}

// Returns the components that are left of these once the units of some effects are taken out.
pub fn without(columns: Columns, found: [Component], effects: [Effect]) -> List<Component> {
  // With few lineups, a search takes most of a run, so this doesn't repeat one.
  if effects.is_empty() { return found }

  taken_out = Set.of(effects)
  rest =
    found.flat_map(component => component.units).filter(unit => not taken_out.has(unit.leader()))
  find(columns, rest.sorted_by(unit => unit.leader()))
}

// There are at least as many equations modulo a prime as there really are. So if each component
// really has as many as were proposed, among its own units and with one weight for each comparable
// set, there are no others. The proposed ones are then their remainders, so units that share an
// equation modulo the prime, or have different weights, really do.
fn find_modulo(columns: Columns, units: [Unit], prime: Prime) -> List<Component>? {
  proposed = try propose(modular.null_space(gram_of_leaders(columns, units), prime), units)
  for component in proposed {
    canceling = component.units.filter(unit => unit.net_size() == 0)
    sums = component.comparable + canceling.map(unit => [unit.leader()])
    if nullity.count(columns, sums) != component.equation_count { return none }
  }

  proposed
}

// Each vector has a unit that no other has, so the components don't depend on which vectors were
// chosen: they're the connected components of the columns' matroid.
fn propose(space: NullSpace, units: [Unit]) -> List<Component>? {
  // The prime divides the number of possessions.
  if space.free.has(baseline_column) { return none }

  var sets = graph.UnionFind.new()
  for at, vector in space.vectors {
    for column, weight in vector {
      if weight != 0 and column != baseline_column { _ = sets.union(space.free[at], column) }
    }
  }

  column_count = units.size + 1
  roots = sets.labels(column_count)
  members = List.filled_by(units.size, at => at).group_by(at => roots[column_of(at)])
  vectors = List.filled_by(space.free.size, at => at).group_by(at => roots[space.free[at]])
  vectors.map((root, own) => {
    positions = members.get(root) else panic("a vector's free column has this root")
    weighted =
      positions.map(at => (units[at], own.map(vector => space.vectors[vector][column_of(at)])))
    Component {
      units: positions.map(at => units[at]),
      equation_count: own.size,
      comparable: comparable_sets(weighted, space.prime),
    }
  })
}

// The data can compare two units exactly if every equation gives them the same weight per effect.
fn comparable_sets(weighted: [(Unit, List<Residue>)], prime: Prime) -> List<List<Effect>> {
  counted = weighted.filter(((unit, _)) => unit.net_size() != 0)
  by_weights = counted.group_by(((unit, weights)) => {
    share = modular.inverse(unit.net_size().floor_mod(prime), prime)
    weights.map(weight => Residue(share * weight % prime))
  })

  by_weights.values().map(alike => effects_of(alike.map(((unit, _)) => unit)))
}

// A unit's other columns are its leader's or the opposite, so they'd add no relation worth finding.
fn gram_of_leaders(columns: Columns, units: [Unit]) -> List<List<Int>> {
  columns.gram_of_sums(units.map(unit => [unit.leader()]))
}

pub fn find_equations(columns: Columns, units: [Unit]) -> List<Equation> {
  relations.find(gram_of_leaders(columns, units)).map(relation => {
    var weights = Map<Effect, Integer>()
    for at, unit in units {
      if relation.weights.get(column_of(at)) is some(weight) { weights[unit.leader()] = weight }
    }

    Equation { weights, constant: relation.weight(baseline_column) }
  })
}
