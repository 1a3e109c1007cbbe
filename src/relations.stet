// Finds the exact linear relations among the columns of a square matrix of integers.
//
// Floats can't tell an exact relation from a near one, and elimination on big integers is too slow
// for a league. So elimination modulo primes proposes the relations, and big integers check them.
// A matrix has at least as many independent relations modulo a prime as it really has, so if all
// that were proposed are real, then none is missing.
import big { Integer }
import parallel
import ./modular { NullSpace, Prime, Primes }

// The columns add up to zero with these weights. A column whose weight is zero is left out.
pub data Relation { weights: Map<Int, Integer> }

pub fn Relation.weight(self, column: Int) -> Integer {
  @weights.get(column) else Integer.from_int(0)
}

// Returns a relation for each column that's a combination of those before it. No other relation in
// the result has that column, and every relation of the matrix is a combination of these.
pub fn find(matrix: [List<Int>]) -> List<Relation> {
  // One prime is nearly always enough. Large weights need more, and a prime that happens to divide
  // one of the matrix's minors can mislead, so each try has twice as many, all of them new.
  var count = 1, primes = Primes()
  loop {
    if attempt(matrix, List.filled_by(count, _ => primes.next())) is some(found) { return found }
    count *= 2
  }
}

// The same, but gives up unless one prime is enough, as it is for weights of a few digits.
pub fn find_if_small(matrix: [List<Int>]) -> List<Relation>? {
  var primes = Primes()
  attempt(matrix, [primes.next()])
}

fn attempt(matrix: [List<Int>], primes: [Prime]) -> List<Relation>? {
  spaces = parallel.map(primes, prime => modular.null_space(matrix, prime))
  free = spaces[0].free
  if spaces.any(space => space.free != free) { return none }

  modulus = Modulus(primes)
  checked = parallel.filled_by(free.size, at => {
    relation = try modulus.lift(modulus.combine(spaces, at))
    if relation.weights.has(free[at]) and relation.holds(matrix) { some(relation) } else { none }
  })

  var found = List<Relation>()
  for relation in take checked { found.push(try relation) }
  found
}

fn Relation.holds(self, matrix: [List<Int>]) -> Bool {
  matrix.all(row => {
    var total = Integer.from_int(0)
    for column, weight in @weights {
      if row[column] != 0 { total = total.add(weight.mul_int(row[column])) }
    }

    total.is_zero()
  })
}

// The product of some primes, for the Chinese remainder theorem. Each selector is 1 modulo its own
// prime, and 0 modulo the others.
type Modulus { product: Integer, selectors: List<Integer> }

fn Modulus.new(primes: [Prime]) -> Modulus {
  var product = Integer.from_int(1)
  for prime in primes { product = product.mul_int(prime) }
  selectors = primes.map(prime => {
    others = divide(product, Integer.from_int(prime)).quotient
    residue =
      divide(others, Integer.from_int(prime)).remainder.to_int() else panic("it's below the prime")
    others.mul_int(modular.inverse(residue, prime))
  })

  Modulus { product, selectors }
}

// Returns the nonzero entries of a vector that's congruent to each space's vector at `at`.
fn Modulus.combine(self, spaces: [NullSpace], at: Int) -> Map<Int, Integer> {
  var entries = Map<Int, Integer>()
  for which, space in spaces {
    for column, residue in space.vectors[at] {
      if residue == 0 { continue }
      edit entry = entries.get_or_insert(column, Integer.from_int(0))
      entry = entry.add(@selectors[which].mul_int(residue))
    }
  }

  entries
}

// Reads the entries as fractions, and multiplies them by their common denominator. Returns none if
// that's too large for this modulus to determine.
fn Modulus.lift(self, entries: Map<Int, Integer>) -> Relation? {
  half = @product.shr(1)
  bound = half.magnitude.sqrt().to_integer()
  var common = Integer.from_int(1)
  for _, entry in entries {
    common = common.mul(@denominator(entry.mul(common), bound))
    if common.compare(bound) > 0 { return none }
  }

  var weights = Map<Int, Integer>()
  for column, entry in entries {
    weight = divide(entry.mul(common), @product).remainder
    if weight.is_zero() { continue }
    weights[column] = if weight.compare(half) > 0 { weight.sub(@product) } else { weight }
  }

  Relation { weights }
}

// Rational reconstruction, by the extended Euclidean algorithm: returns the denominator of a
// fraction that's congruent to `value`, and whose numerator is no further than `bound` from zero.
fn Modulus.denominator(self, value: Integer, bound: Integer) -> Integer {
  var previous = @product, numerator = divide(value, @product).remainder
  var previous_denominator = Integer.from_int(0), denominator = Integer.from_int(1)
  while numerator.compare(bound) > 0 {
    step = divide(previous, numerator)
    next = previous_denominator.add(step.quotient.mul(denominator))
    (previous, numerator) = (numerator, step.remainder)
    (previous_denominator, denominator) = (denominator, next)
  }

  denominator
}

fn divide(number: Integer, divisor: Integer) -> big.Division {
  number.div_rem_floor(divisor) else panic("every divisor here is positive")
}
