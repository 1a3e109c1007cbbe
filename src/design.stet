// The regression's design matrix X, which has a row for each possession. Its first column is the
// baseline, and is always 1. Each effect's column is 1 on offense, -1 on defense and 0 on the
// bench.
//
// X is never stored, since the fit and the search for collinear effects need only its products.
import ./seasons { Effect, Game, Possession, Season }

// `gram` is X'X, and `moments` is X'y for the margins y. Both are exact.
pub data Products { gram: List<List<Int>>, moments: List<i128> }

pub const baseline_column = 0

// The column of an effect, or of whatever has this position among those after the baseline.
pub fn column_of(position: Int) -> Int { position + 1 }

// The columns of a whole season's X. Their Gram matrix X'X has the same linear relations as they
// do.
pub type Columns { pub readonly season: read Season, pub readonly gram: List<List<Int>> }

pub fn Columns.new(season: Season) -> Columns {
  Columns { season, gram: products(season, season.every_game()).gram }
}

// Returns the possessions that two effects spent as teammates, less those spent as opponents.
pub fn Columns.overlap(self, effect: Effect, other: Effect) -> Int {
  @gram[column_of(effect)][column_of(other)]
}

// Returns the Gram matrix of the baseline and a column for each list, which is the sum of its
// effects' columns. The baseline comes first, so it's never the column that a relation solves for.
pub fn Columns.gram_of_sums(self, sums: [List<Effect>]) -> List<List<Int>> {
  parts: List<List<Int>> =
    [[baseline_column]] + sums.map(effects => effects.map(effect => column_of(effect)))
  parts.map(own => parts.map(others => own.sum(i => others.sum(j => @gram[i][j]))))
}

// The sum s of the effects' columns is constant over n possessions exactly if n (s.s) = (1.s)^2.
pub fn Columns.have_constant_sum(self, effects: [Effect]) -> Bool {
  gram = @gram_of_sums([effects])
  (ones, sum) = (baseline_column, column_of(0))
  i128(gram[ones][ones]) * gram[sum][sum] == i128(gram[ones][sum]) * gram[ones][sum]
}

// The value of X in a possession's row.
spec fn entry(possession: Possession, column: Int) -> Int {
  Int(column == 0)
    + possession.offense.count_of(column - 1)
    - possession.defense.count_of(column - 1)
}

// One game's share of an entry of X'X, and of X'y.
spec fn gram_share(game: Game, i: Int, j: Int) -> Int {
  game.possessions.sum(possession => entry(possession, i) * entry(possession, j))
}

spec fn moment_share(game: Game, i: Int) -> Int {
  game.possessions.sum(possession => entry(possession, i) * possession.margin)
}

spec fn Products.has_size(self, size: Int) -> Bool {
  @moments.size == size and @gram.size == size and every row in @gram { row.size == size }
}

// Each number is a total over all the possessions of these games, and of no others.
pub spec fn Products.are_totals_of(self, games: [Game], effect_count: Int) -> Bool {
  size = effect_count + 1
  @has_size(size) and every i in 0..size {
    @moments[i] == games.sum(game => moment_share(game, i))
      and every j in 0..size { @gram[i][j] == games.sum(game => gram_share(game, i, j)) }
  }
}

// Adds up the possessions of the games at these positions.
pub fn products(season: Season, games: [Int]) -> Products {
  require every game in games { 0 <= game < season.games.size }
  claim result.are_totals_of(games.map(game => season.games[game]), season.roles.size)

  size = season.roles.size + 1
  var total = Products {
    gram: List.filled(size, List.filled(size, 0)),
    moments: List.filled(size, i128(0)),
  }

  spec chosen = games.map(game => season.games[game])
  for at, game in games {
    invariant total.are_totals_of(chosen[..at], season.roles.size)

    total.add_game(season.games[game])
  }

  total
}

fn Products.add_game(edit self, game: Game) {
  spec size = (old @moments).size
  proved require @has_size(@moments.size)
  claim @has_size(size)
  claim every i in 0..size {
    every j in 0..size { @gram[i][j] == (old @gram)[i][j] + gram_share(game, i, j) }
  }

  claim every i in 0..size { @moments[i] == (old @moments)[i] + moment_share(game, i) }

  for at, possession in game.possessions {
    invariant every i in 0..size {
      every j in 0..size {
        @gram[i][j]
          == (old @gram)[i][j] + game.possessions[..at].sum(each => entry(each, i) * entry(each, j))
      }
    }

    @add(possession)
  }
}

fn Products.add(edit self, possession: Possession) {
  spec size = (old @moments).size
  proved require @has_size(@moments.size)
  claim @has_size(size)
  claim every i in 0..size {
    every j in 0..size {
      @gram[i][j] == (old @gram)[i][j] + entry(possession, i) * entry(possession, j)
    }
  }

  claim every i in 0..size {
    @moments[i] == (old @moments)[i] + entry(possession, i) * possession.margin
  }

  entries = nonzero_entries(possession)
  for at, (column, sign) in entries {
    invariant every i in 0..size {
      every j in 0..size {
        @gram[i][j] == (old @gram)[i][j] + value_at(entries[..at], i) * value_at(entries, j)
      }
    }

    invariant every i in 0..size {
      @moments[i] == (old @moments)[i] + value_at(entries[..at], i) * possession.margin
    }

    @moments[column] += i128(sign) * possession.margin
    add_multiple(edit @gram[column], entries, sign)
  }
}

fn add_multiple(edit row: [Int], entries: [(Int, Int)], factor: Int) {
  claim every j in 0..row.size { row[j] == (old row)[j] + factor * value_at(entries, j) }

  for (column, sign) in entries { row[column] += factor * sign }
}

spec fn value_at(entries: [(Int, Int)], column: Int) -> Int {
  entries.sum(pair => if pair.0 == column { pair.1 } else { 0 })
}

// Returns a row of X, as pairs of a column and its value.
fn nonzero_entries(possession: Possession) -> List<(Int, Int)> {
  claim every column: Int { value_at(result, column) == entry(possession, column) }

  var entries: List<(Int, Int)> = [(baseline_column, 1)]
  for effect in possession.offense { entries.push((column_of(effect), 1)) }
  for effect in possession.defense { entries.push((column_of(effect), -1)) }
  entries
}
