// Solves symmetric, positive definite systems of linear equations.
import math

// Solves A x = `target`, where `triangle[i]` holds row i of A as far as the diagonal. Returns none
// if A isn't positive definite, as far as floats can tell.
pub fn solve(take triangle: List<List<F64>>, target: [F64]) -> List<F64>? {
  require triangle.size == target.size

  lower = try factor(triangle)
  var x = copy target
  for i, row in lower { x[i] = (x[i] - math.dot(row[..i], x[..i])) / row[i] }
  for i, row in reverse lower {
    x[i] /= row[i]
    for j in 0..i { x[j] -= row[j] * x[i] }
  }

  x
}

// Returns the lower triangle L for which A = L L'.
simd fn factor(take rows: List<List<F64>>) -> List<List<F64>>? {
  for i in 0..rows.size {
    for j in 0..i {
      rows[i][j] = (rows[i][j] - math.dot(rows[i][..j], rows[j][..j])) / rows[j][j]
    }

    pivot = rows[i][i] - math.dot(rows[i][..i], rows[i][..i])
    if pivot <= 0.0 or pivot.is_nan() { return none }
    rows[i][i] = pivot.sqrt()
  }

  rows
}

expect solve([[4.0], [2.0, 10.0], [-2.0, 2.0, 6.0]], [2.0, 28.0, 20.0]) == [1.0, 2.0, 3.0]
expect solve([[1.0], [1.0, 1.0]], [1.0, 1.0]) is none
