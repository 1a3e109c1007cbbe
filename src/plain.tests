// A slow, plain model of a season. It works on the rows' text, and shares no code with the program.
import big { Integer }

pub data Row { game: Text, offense: List<Text>, defense: List<Text>, margin: Int }

// Reads rows such as "g1,a b,c d,2".
pub fn rows_of(lines: [Text]) -> List<Row> {
  lines.map(line => {
    cells = line.split(',').list()
    Row {
      game: cells[0],
      offense: cells[1].words().map(id => "{id}"),
      defense: cells[2].words().map(id => "{id}"),
      margin: cells[3].to_int() else panic("the margin isn't a number"),
    }
  })
}

// With --split, a player's two effects are like two players, who each keep to one end.
pub fn split(rows: [Row]) -> List<Row> {
  rows.map(row => Row {
    ..row,
    offense: row.offense.map(id => "{id}(off)"),
    defense: row.defense.map(id => "{id}(def)"),
  })
}

pub fn is_defense(effect: Str) -> Bool { effect.ends_with("(def)") }

// Defense effects come last, and the rest of the order is by ID.
pub fn sort_key(name: Str) -> (Bool, Text) { (is_defense(name), name.cut('(').0) }

pub fn players_in(rows: [Row]) -> List<Text> {
  Set.of(rows.flat_map(row => row.offense + row.defense)).keys().sorted_by(name => sort_key(name))
}

pub fn Row.sign(self, player: Text) -> Int { Int(@offense.has(player)) - Int(@defense.has(player)) }

pub fn possessions_of(player: Text, rows: [Row]) -> Int { rows.count(row => row.sign(player) != 0) }

pub fn column(player: Text, rows: [Row]) -> List<Int> { rows.map(row => row.sign(player)) }

fn Row.is_like(self, other: Row) -> Bool {
  @margin == other.margin
    and Set.of(@offense) == Set.of(other.offense)
    and Set.of(@defense) == Set.of(other.defense)
}

// Returns the first game that has a copy, its first copy, and how many possessions each has.
pub fn first_copy(rows: [Row]) -> (Text, Text, Int)? {
  ids = Set.of(rows.map(row => row.game)).keys().sorted()
  for id in ids {
    for other_id in ids.filter(other => other != id) {
      own = rows.filter(row => row.game == id)
      others = rows.filter(row => row.game == other_id)
      are_same = (own + others).all(row => {
        own.count(each => each.is_like(row)) == others.count(each => each.is_like(row))
      })

      if are_same and own.size >= 10 { return (id, other_id, own.size) }
    }
  }

  none
}

// Returns how much these columns add to the rank of a constant one, by fraction-free elimination.
// Each entry is a minor of X, so with five a side, a product of two fits for up to 35 players.
// A split season has more columns, but sparser ones, and an overflow would panic.
pub fn rank(columns: [List<Int>]) -> Int {
  var rest = columns.map(values => values.map(value => i128(value - values[0])))
  var found = 0, divisor = i128(1)
  while rest.pop() is some(pivot) {
    at = pivot.find_where(value => value != 0) else continue
    rest = rest.map(other => {
      List.filled_by(other.size, i => (other[i] * pivot[at] - pivot[i] * other[at]) / divisor)
    })

    divisor = pivot[at]
    found += 1
  }

  found
}

pub fn rank_of(players: [Text], rows: [Row]) -> Int {
  rank(players.map(player => column(player, rows)))
}

pub fn is_determined(player: Text, among: [Text], rows: [Row]) -> Bool {
  rank_of(among.filter(other => other != player), rows) == rank_of(among, rows)
}

pub fn are_inseparable(a: Text, b: Text, rows: [Row]) -> Bool {
  [1, -1].any(side => rows.all(row => row.sign(a) == side * row.sign(b)))
}

// The data fixes the difference of two effects exactly if forcing them to be equal loses rank.
// `full_rank` is that of everyone in the rows, which is too slow to find again for each pair.
pub fn can_compare(a: Text, b: Text, rows: [Row], full_rank: Int) -> Bool {
  rank_if_merged([a, b], rows) < full_rank
}

// The same, but a player is judged as one with any who are inseparable from them, and can't be
// judged if they cancel out.
pub fn can_compare_units(a: Text, b: Text, rows: [Row], full_rank: Int) -> Bool {
  everyone = players_in(rows)
  units = [a, b].map(player => everyone.filter(other => are_inseparable(player, other, rows)))
  if units.any(unit => rows.all(row => unit.sum(player => row.sign(player)) == 0)) { return false }
  units[0] == units[1] or rank_if_merged(units[0] + units[1], rows) < full_rank
}

// The rank of everyone in the rows, if these players have to share one effect.
fn rank_if_merged(players: [Text], rows: [Row]) -> Int {
  merged = rows.map(row => players.sum(player => row.sign(player)))
  others = players_in(rows).filter(other => not players.has(other))
  rank(others.map(other => column(other, rows)) + [merged])
}

// The limit that NOTES.md gives.
pub fn smallest_penalty(rows: [Row]) -> F64 {
  busiest = players_in(rows).map(player => possessions_of(player, rows)).max() else 0
  "{busiest}e-11".to_float() else panic("that's a number")
}

pub data Fit { baseline: F64, effects: Map<Text, F64> }

// Takes one penalty, or for split rows, one for offense and one for defense.
pub fn fit(rows: [Row], penalties: [F64]) -> Fit {
  players = players_in(rows)
  weights = exact_weights(rows, players, players.map(name => penalties[Int(is_defense(name))]))
  var effects = Map<Text, F64>()
  for at, player in players { effects[player] = weights[at] }
  Fit { baseline: weights[players.size], effects }
}

// The mean squared error of predicting each of two halves from the other. A player who isn't in
// the fit counts for nothing.
pub fn held_out_error(halves: [List<Row>], penalties: [F64]) -> F64 {
  var total = 0.0
  for half, held_out in halves {
    model = fit(halves[1 - half], penalties)
    for row in held_out {
      var error = F64(row.margin) - model.baseline
      for player, effect in model.effects { error -= F64(row.sign(player)) * effect }
      total += error * error
    }
  }

  total / F64(halves.sum(half => half.size))
}

// Returns the positions of the errors that are within a part in 10^12 of the least.
pub fn tied_for_least(errors: [F64]) -> List<Int> {
  least = errors.min() else panic("there's a candidate")
  List.filled_by(errors.size, at => at).filter(at => errors[at] <= least * (1.0 + 1e-12))
}

// Returns each player's effect and then the baseline. Nothing is rounded until the last division.
fn exact_weights(rows: [Row], players: [Text], penalties: [F64]) -> List<F64> {
  // A float is a whole number over a power of two, so the equations can be scaled to integers.
  var numerators = copy penalties, shift = 0
  while numerators.any(numerator => numerator != numerator.floor()) {
    for edit numerator in numerators { numerator *= 2.0 }
    shift += 1
  }

  size = players.size + 1
  var sums = List.filled(size, List.filled(size + 1, i128(0)))
  for row in rows {
    values = players.map(player => row.sign(player)) + [1, row.margin]
    for i in 0..size {
      for j in 0..=size { sums[i][j] += i128(values[i]) * values[j] }
    }
  }

  var equations = sums.map(row => row.map(sum => Integer.from_i128(sum).shl(shift)))
  for i, numerator in numerators {
    ridge = Integer.from_float(numerator) else panic("the penalty is finite")
    equations[i][i] = equations[i][i].add(ridge)
  }

  solve(equations)
}

// Fraction-free elimination, with the targets in the last column. The last pivot is the
// determinant, and by Cramer's rule each unknown is a whole number over that.
fn solve(take equations: List<List<Integer>>) -> List<F64> {
  size = equations.size
  var previous = Integer.from_int(1)
  for at in 0..size {
    pivot = equations[at]
    for edit other in equations[at + 1..] {
      for j in at + 1..=size {
        other[j] = divide(other[j].mul(pivot[at]).sub(other[at].mul(pivot[j])), previous)
      }
    }

    previous = pivot[at]
  }

  var numerators = List.filled(size, Integer.from_int(0))
  for at, equation in reverse equations {
    var rest = equation[size].mul(previous)
    for j in at + 1..size { rest = rest.sub(equation[j].mul(numerators[j])) }
    numerators[at] = divide(rest, equation[at])
  }

  numerators.map(numerator => numerator.divide_to_float(previous) else panic("it's finite"))
}

fn divide(number: Integer, divisor: Integer) -> Integer {
  division = number.div_rem_truncated(divisor) else panic("no pivot is zero")
  if not division.remainder.is_zero() { panic("every division here is exact") }
  division.quotient
}

expect fit(rows_of(["g,a,b,3", "g,b,a,-1"]), [4.0])
  == Fit { baseline: 1.0, effects: Map.of_pairs([("a", 0.5), ("b", -0.5)]) }
