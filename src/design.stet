// The regression's design matrix X, which has a row for each possession. Column 0 is the baseline,
// and is always 1. Each player's column is 1 on offense, -1 on defense and 0 on the bench.
//
// X is never stored, since the fit and the search for collinear players need only its products.
import ./seasons { Player, Possession, Season }

// `gram` is X'X, and `moments` is X'y for the margins y. Both are exact.
pub data Products { gram: List<List<Int>>, moments: List<i128> }

pub fn column_of(player: Player) -> Int { player + 1 }

// Adds up the possessions of the games at these positions, and reads no other game.
pub fn products(season: Season, games: [Int]) -> Products {
  size = season.players.size + 1
  var gram = List.filled(size, List.filled(size, 0)), moments = List.filled(size, i128(0))
  for game in games {
    for possession in season.games[game].possessions {
      entries = nonzero_entries(possession)
      for (column, sign) in entries {
        moments[column] += i128(sign) * possession.margin
        edit row = gram[column]
        for (other, other_sign) in entries { row[other] += sign * other_sign }
      }
    }
  }

  Products { gram, moments }
}

// Returns a row of X, as pairs of a column and its value.
fn nonzero_entries(possession: Possession) -> List<(Int, Int)> {
  var entries: List<(Int, Int)> = [(0, 1)]
  for player in possession.offense { entries.push((column_of(player), 1)) }
  for player in possession.defense { entries.push((column_of(player), -1)) }
  entries
}
