import ./samples { League, season_of }
import ./seasons { Rating, Season }

// This slow model finds every equation in full, and reads the components from their weights.
fn plain_components(columns: Columns, units: [Unit]) -> List<Component> {
  equations = find_equations(columns, units)
  var found = List<Component>()
  for first in equations {
    var leaders = Set.of(first.weights.keys()), own = List<Equation>()
    if found.any(other => other.units.any(unit => leaders.has(unit.leader()))) { continue }

    loop {
      reached =
        equations.filter(equation => equation.weights.any((effect, _) => leaders.has(effect)))
      if reached.size == own.size { break }
      for equation in reached { leaders.extend(equation.weights.keys()) }
      own = reached
    }

    members = units.filter(unit => leaders.has(unit.leader()))
    counted = members.filter(unit => unit.net_size() != 0)
    alike = counted.group_by(a => counted.find_where(b => own.all(each => each.weighs_alike(a, b))))
    comparable = alike.values().map(set => effects_of(set))
    found.push(Component { units: members, equation_count: own.size, comparable })
  }

  found
}

fn Equation.weighs_alike(self, a: Unit, b: Unit) -> Bool {
  weights = [a, b].map(unit => @weights.get(unit.leader()) else Integer.from_int(0))
  weights[0].mul_int(b.net_size()) == weights[1].mul_int(a.net_size())
}

fn expect_plain_components(season: Season) {
  columns = Columns(season)
  units = find_units(columns)
  expect find(columns, units) == plain_components(columns, units)
}

test "the components are those of the equations in full" (seed: Int) {
  expect_plain_components(season_of(each(League.all).rows(seed), each(Rating.all)))
}

// Beside the league are a second one and a newcomer. Its regulars may have enough games to be
// compared.
test "the components of pickup leagues are those of their large equations in full" {
  (games, regulars_games) = each((20, 0), (30, 0), (44, 0), (22, 30))
  seed = each(0..3)
  rows = samples.pickup_rows("p", 45, games, seed)
    + samples.pickup_rows("p", 14, regulars_games, seed)
    + samples.pickup_rows("q", 12, 6, seed)
    + ["g,p1 p2 new,p3 p4 p5,0"]
  expect_plain_components(season_of(rows, each(Rating.all)))
}

// Small primes often mislead, as a large one may once in a great while. Each of these is above the
// size of any drawn unit.
const small_primes: List<Prime> = [11, 13, 17]

test "a prime's components are confirmed only if they're right" (seed: Int) {
  season = season_of(each(League.all).rows(seed), each(Rating.all))
  columns = Columns(season)
  units = find_units(columns)
  expected = plain_components(columns, units)
  for prime in small_primes {
    found = find_modulo(columns, units, prime) else continue
    expect found.size == expected.size and found.all(component => expected.has(component))
  }
}

test "in the drawn seasons, a small prime can be right, or wrong even with the right count" {
  var is_ever_confirmed = false, is_ever_subtly_wrong = false
  for seed in 0..100 {
    season = season_of(League.five_a_side.rows(seed))
    columns = Columns(season)
    units = find_units(columns)
    space = modular.null_space(gram_of_leaders(columns, units), 11)
    if find_modulo(columns, units, 11) is not none {
      is_ever_confirmed = true
    } else if space.free.size == find_equations(columns, units).size {
      is_ever_subtly_wrong = true
    }
  }

  expect is_ever_confirmed and is_ever_subtly_wrong
}
