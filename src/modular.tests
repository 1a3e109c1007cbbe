import random

expect [3, 10, 26, 1 << 31].map(limit => Int(prime_below(limit))) == [2, 7, 23, 2_147_483_647]

test "the primes come from the largest down" {
  var primes = Primes()
  expect List.filled_by(3, _ => Int(primes.next())) == [2_147_483_647, 2_147_483_629, 2_147_483_587]
}

test "a number times its inverse is 1" (drawn: u32) {
  prime = each(2, 7, 2_147_483_647)
  number = 1 + Int(drawn) % (prime - 1)
  expect number * inverse(number, prime) % prime == 1
}

test "a column that's the sum of two others is free" {
  expect null_space([[1, 0, 1], [0, -1, -1], [2, 3, 5]], 7)
    == NullSpace { prime: 7, free: [2], vectors: [[6, 6, 1]] }
}

fn is_null(matrix: [List<Int>], vector: [Int], prime: Int) -> Bool {
  matrix.all(row => List.filled_by(row.size, at => row[at] * vector[at]).sum() % prime == 0)
}

test "the null space modulo 3 is the one that trying every vector finds" (entries: [[i8; 4]; 4]) {
  matrix = entries.map(row => row.map(entry => Int(entry)))
  found = null_space(matrix, 3)
  every_vector: List<List<Int>> = List.filled_by(81, n => [n % 3, n / 3 % 3, n / 9 % 3, n / 27])
  expect every_vector.count(vector => is_null(matrix, vector, 3)) == 3.pow(found.vectors.size)
  for at, vector in found.vectors {
    expect is_null(matrix, vector.map(entry => Int(entry)), 3)
    for other, column in found.free { expect vector[column] == Int(other == at) }
  }
}

// The last columns are sums of two earlier ones. The others are independent, by their diagonal.
test "a matrix of several batches has the null space that it was built with" (seed: Int) {
  var rng = random.new(seed)
  (rank, size) = (2 * rows_per_batch + 5, 3 * rows_per_batch + 1)
  var matrix = List.filled_by(size, row => {
    own = List.filled_by(rank, column => if column > row {
      rng.below(9)
    } else {
      Int(column == row)
    })

    own + List.filled_by(size - rank, at => own[at] + own[at + 1])
  })

  for row in reverse 1..size {
    above = copy matrix[rng.below(row)]
    for column in 0..size { matrix[row][column] += above[column] }
  }

  rng.shuffle(edit matrix)
  found = null_space(matrix, 2_147_483_647)
  expect found.free == List.filled_by(size - rank, at => rank + at)
  for at, vector in found.vectors {
    expect vector[rank + at] == 1 and is_null(matrix, vector.map(entry => Int(entry)), found.prime)
  }
}
