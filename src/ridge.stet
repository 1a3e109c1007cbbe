// Ridge regression. A fit minimizes the sum of the squared errors, plus the sum of the squared
// effects, each times its penalty. The baseline isn't penalized.
import math
import ./cholesky
import ./design { Products }
import ./seasons { Possession }

// With no penalty, collinear players would leave the fit without a single answer.
pub type Penalty = F64 where 0.0 < it <= F64.max_value()

// Both are in points per possession, and `effects` has one for each of the season's roles.
pub data Model { baseline: F64, effects: List<F64> }

pub data PenaltyTooSmall { penalty: Penalty }

// Only the penalty decides how collinear players share their effect. Beside a count that's more
// than this many times as large, a float keeps fewer than five of its digits.
const max_appearances_per_penalty = 1e11

// There's a penalty for each effect.
pub fn check_penalties(products: Products, penalties: [Penalty]) {
  require penalties.size == products.gram.size - 1

  for column in 1..products.gram.size {
    penalty = penalties[column - 1]
    limit = F64(products.gram[column][column]) / max_appearances_per_penalty
    if penalty < limit { fail PenaltyTooSmall { penalty } }
  }
}

// A fit is done when a correction changes no number by more than this share of the largest, or of
// one point. Each gains about five digits at the smallest penalty, so a few are enough.
const tolerance = 1e-12
const max_corrections = 20

pub fn fit(products: Products, penalties: [Penalty]) -> Model {
  require products.gram[0][0] > 0  // That's the number of possessions.

  check_penalties(products, penalties)
  smallest = penalties.min() else panic("a possession has players")
  var triangle = List<List<F64>>()
  for column, counts in products.gram {
    var row = counts[..=column].map(count => F64(count))
    if column > 0 { row[column] += penalties[column - 1] }
    triangle.push(row)
  }

  factor = cholesky.factor(triangle) else fail PenaltyTooSmall { penalty: smallest }

  // Iterative refinement: solve again for what rounding left over. With a small penalty, the first
  // solution can be wrong in the digits that are printed.
  var solution = factor.solve(products.moments.map(moment => F64(moment)))
  for _ in 0..max_corrections {
    correction = factor.solve(residuals(products, penalties, solution))
    var largest = 1.0
    for column, change in correction {
      solution[column] += change
      largest = max(largest, solution[column].abs())
    }

    if correction.all(change => change.abs() <= tolerance * largest) {
      return Model { baseline: solution[0], effects: solution[1..] }
    }
  }

  fail PenaltyTooSmall { penalty: smallest }
}

// Returns how far `solution` is from satisfying each normal equation. The terms nearly cancel, so
// they're added up exactly, and only the total is rounded.
fn residuals(products: Products, penalties: [Penalty], solution: [F64]) -> List<F64> {
  List.filled_by(solution.size, column => {
    // A moment can have more bits than a float, but each of these parts fits in one.
    moment = products.moments[column]
    var total = math.ExactSum.new()
    total.add_product(F64(moment / (1 << 53)), F64(1 << 53))
    total.add(F64(moment % (1 << 53)))

    if column > 0 { total.add_product(-penalties[column - 1], solution[column]) }
    for other, count in products.gram[column] {
      if count != 0 { total.add_product(-F64(count), solution[other]) }
    }

    total.value()
  })
}

pub fn Model.predict(self, possession: Possession) -> F64 {
  offense = possession.offense.sum(effect => @effects[effect])
  defense = possession.defense.sum(effect => @effects[effect])
  @baseline + offense - defense
}
