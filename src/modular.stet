// Gaussian elimination modulo a prime, where nothing is rounded and no number grows.
import parallel

// These are small enough that two products of residues add up within an Int.
pub type Prime = Int where 2 <= it < 1 << 31
pub type Residue = u32 where it < 1 << 31

// A column is free if it's a combination of those before it. There's a vector for each free column,
// which is 1 there and 0 in the other free columns.
pub data NullSpace { prime: Prime, free: List<Int>, vectors: List<List<Residue>> }

// Gives the primes to try, from the largest down. A larger one is less likely to mislead.
pub type Primes { limit: Int = 1 << 31 }

pub fn Primes.new() -> Primes { Primes {} }

pub fn Primes.next(edit self) -> Prime {
  prime = prime_below(@limit)
  @limit = prime
  prime
}

fn prime_below(limit: Int) -> Prime {
  require 2 < limit <= 1 << 31

  var candidate = limit - 1
  while has_divisor(candidate) { candidate -= 1 }
  candidate
}

fn has_divisor(number: Int) -> Bool {
  for divisor in 2..=number.isqrt() {
    if number % divisor == 0 { return true }
  }

  false
}

// The matrix has to be square.
pub fn null_space(matrix: [List<Int>], prime: Prime) -> NullSpace {
  pivots = echelon(matrix, prime)
  free = List.filled_by(matrix.size, column => column).filter(column => pivots[column] is none)
  vectors = parallel.map(free, column => back_substitute(pivots, column, prime))
  NullSpace { prime, free, vectors }
}

const rows_per_batch = 32

// For each column that isn't free, returns the row of an echelon form whose leading 1 is there,
// without the zeros before it.
fn echelon(matrix: [List<Int>], prime: Prime) -> List<List<Residue>?> {
  var pivots: List<List<Residue>?> = List.filled(matrix.size, none)
  for batch in matrix.chunks(rows_per_batch) {
    // Most of the work is with the earlier batches' pivots, and the rows can share that out.
    var rows = batch.map(original => original.map(entry => entry.floor_mod(prime)))
    rows.parallel_each((_, edit row) => { _ = reduce(edit row, pivots, prime) })
    for edit row in rows {
      column = reduce(edit row, pivots, prime) else continue
      scale = inverse(row[column] % prime, prime)
      pivots[column] = row[column..].map(entry => Residue(entry % prime * scale % prime))
    }
  }

  pivots
}

// Clears the row's leading entries, and returns the column of the first that has no pivot.
fn reduce(edit row: [Int], pivots: [List<Residue>?], prime: Prime) -> Int? {
  for column in 0..row.size {
    leading = row[column] % prime
    if leading == 0 { continue }
    pivot = pivots[column] else return column
    add_multiple(edit row[column..], pivot, Residue(prime - leading), prime)
  }

  none
}

// Keeps each entry below the prime's square, which takes no division.
simd fn add_multiple(edit row: [Int], other: [Residue], factor: Residue, prime: Prime) {
  require row.size == other.size

  square = prime * prime
  for at in 0..row.size {
    sum = row[at] + Int(factor) * Int(other[at])
    row[at] = if sum >= square { sum - square } else { sum }
  }
}

fn back_substitute(pivots: [List<Residue>?], free: Int, prime: Prime) -> List<Residue> {
  var vector = List.filled(pivots.size, Residue(0)), nonzero: List<Int> = [free]
  vector[free] = 1
  for column in reverse 0..free {
    pivot = pivots[column] else continue
    total = nonzero.sum(later => i128(Int(pivot[later - column]) * vector[later]))
    vector[column] = Residue((-total).floor_mod(prime))
    if vector[column] != 0 { nonzero.push(column) }
  }

  vector
}

// By Fermat's little theorem, the inverse is the number to the power of the prime minus 2.
pub fn inverse(number: Int, prime: Prime) -> Int {
  require 0 < number < prime

  var product = 1, power = number, exponent = prime - 2
  while exponent > 0 {
    if exponent % 2 == 1 { product = product * power % prime }
    power = power * power % prime
    exponent /= 2
  }

  product
}
