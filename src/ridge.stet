// Ridge regression. A fit minimizes the sum of the squared errors, plus the penalty times the sum
// of the squared effects. The baseline isn't penalized.
import ./cholesky
import ./design { Products }
import ./seasons { Possession }

// With no penalty, collinear players would leave the fit without a single answer.
pub type Penalty = F64 where 0.0 < it <= F64.max_value()

// Both are in points per possession, and `effects` has one for each player.
pub data Model { baseline: F64, effects: List<F64> }

pub data PenaltyTooSmall { penalty: Penalty }

// Only the penalty decides how collinear players share their effect. Beside a count that's more
// than this many times as large, a float keeps fewer than five of its digits.
const max_appearances_per_penalty = 1e11

pub fn fit(products: Products, penalty: Penalty) -> Model {
  require products.gram[0][0] > 0  // That's the number of possessions.

  var triangle = List<List<F64>>()
  for column, counts in products.gram {
    var row = counts[..=column].map(count => F64(count))
    if column > 0 {
      if row[column] / max_appearances_per_penalty > penalty { fail PenaltyTooSmall { penalty } }
      row[column] += penalty
    }

    triangle.push(row)
  }

  solution = cholesky.solve(triangle, products.moments.map(moment => F64(moment)))
    else fail PenaltyTooSmall { penalty }
  Model { baseline: solution[0], effects: solution[1..] }
}

pub fn Model.predict(self, possession: Possession) -> F64 {
  offense = possession.offense.sum(player => @effects[player])
  defense = possession.defense.sum(player => @effects[player])
  @baseline + offense - defense
}
