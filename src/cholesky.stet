// Solves symmetric, positive definite systems of linear equations.
import math

// The lower triangle L for which A = L L'.
pub type Factor { lower: List<List<F64>> }

// `rows[i]` holds row i of A as far as the diagonal. Returns none if A isn't positive definite, as
// far as floats can tell.
pub simd fn factor(take rows: List<List<F64>>) -> Factor? {
  for i in 0..rows.size {
    for j in 0..i {
      rows[i][j] = (rows[i][j] - math.dot(rows[i][..j], rows[j][..j])) / rows[j][j]
    }

    pivot = rows[i][i] - math.dot(rows[i][..i], rows[i][..i])
    if pivot <= 0.0 or pivot.is_nan() { return none }
    rows[i][i] = pivot.sqrt()
  }

  Factor { lower: rows }
}

// Solves A x = `target`.
pub fn Factor.solve(self, target: [F64]) -> List<F64> {
  require @lower.size == target.size

  var x = copy target
  for i, row in @lower { x[i] = (x[i] - math.dot(row[..i], x[..i])) / row[i] }
  for i, row in reverse @lower {
    x[i] /= row[i]
    for j in 0..i { x[j] -= row[j] * x[i] }
  }

  x
}

expect factor([[4.0], [2.0, 10.0], [-2.0, 2.0, 6.0]])?.solve([2.0, 28.0, 20.0]) == [1.0, 2.0, 3.0]
expect factor([[1.0], [1.0, 1.0]]) is none
