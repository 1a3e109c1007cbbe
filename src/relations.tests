import random

fn weights_of(matrix: [List<Int>]) -> List<Text> {
  find(matrix).map(relation => {
    List.filled_by(matrix.size, column => relation.weight(column).decimal()).join(" ")
  })
}

expect weights_of([[2, 1], [1, 2]]).is_empty()
expect weights_of([[0, 0], [0, 0]]) == ["1 0", "0 1"]
expect weights_of([[2, 0, 1], [0, 3, -1], [2, 3, 0]]) == ["-3 2 6"]

test "columns that floats would take for equal aren't related" {
  large = 1 << 60
  expect weights_of([[large, large], [large, large + 1]]).is_empty()
}

test "a relation that holds only modulo the primes that were tried is rejected" {
  var primes = Primes()
  first: Int = primes.next()
  second: Int = primes.next()
  expect weights_of([[1, 1], [1, 1 + first]]).is_empty()
  expect weights_of([[1, 1], [1, 1 + first * second]]).is_empty()
  expect weights_of([[first, 1], [0, 0]]) == ["-1 {first}"]
  expect weights_of([[1, first], [0, 0]]) == ["-{first} 1"]
}

test "weights can be larger than an Int" {
  n = 1_000_000_000_000
  expect weights_of([[1, -n, 0], [0, 1, n], [0, 0, 0]]) == ["-1{"0".repeat(24)} -{n} 1"]
}

// The first `rank` columns are independent, since their diagonal dominates, and the rest are zero
// below that row.
test "a matrix of known rank has the right number of relations, and each is true" (seed: Int) {
  var rng = random.new(seed), matrix = List.filled(6, List.filled(6, 0))
  rank = rng.below(7)
  for row in 0..rank {
    for column in 0..6 {
      matrix[row][column] = if row == column { 50 } else { rng.between(-9, 9) }
    }
  }

  rng.shuffle(edit matrix)
  found = find(matrix)
  expect found.size == 6 - rank
  for at, relation in found {
    weights = List.filled_by(6, column => relation.weight(column).to_int() else panic("too large"))
    expect matrix.all(row => List.filled_by(6, column => row[column] * weights[column]).sum() == 0)
    for column in rank..6 { expect (weights[column] != 0) == (column == rank + at) }
  }
}
