// Counts the equations among sums of the design's columns, exactly.
//
// With fewer lineups than players, the equations' weights have hundreds of digits, and take minutes
// to find. But the rows have the same rank as the columns, and their relations are then simple.
import graph
import ./design { Columns }
import ./relations
import ./seasons { Effect, End, Season }

// Takes the baseline, and a column for each list that's the sum of its effects' columns, and
// returns how many independent relations they have. No effect may be in two lists.
pub fn count(columns: Columns, sums: [List<Effect>]) -> Int {
  gram = columns.gram_of_sums(sums)
  if relations.find_if_small(gram) is some(found) { return found.size }
  count_by_rows(columns.season, sums) else relations.find(gram).size
}

// Returns none if the rows are too many, or their relations too large, for this to be quick.
fn count_by_rows(season: Season, sums: [List<Effect>]) -> Int? {
  column_count = sums.size + 1
  rows = spanning_rows(season, sums)

  // A lineup can take a row at each end.
  if rows.size > 2 * column_count { return none }
  found = try relations.find_if_small(row_products(rows, sums.size))
  column_count - (rows.size - found.size)
}

// Each side has the position in `sums` of each of its effects that has one, in order.
data Row { offense: List<Int>, defense: List<Int> }

fn row_products(rows: [Row], sum_count: Size) -> List<List<Int>> {
  rows.map(row => {
    var values = List.filled(sum_count, 0)
    for at in row.offense { values[at] += 1 }
    for at in row.defense { values[at] -= 1 }
    rows.map(other => 1 + other.offense.sum(at => values[at]) - other.defense.sum(at => values[at]))
  })
}

// Returns rows of which every possession's is a combination. Each links an offense to a defense,
// and one whose sides are linked already is the alternating sum of the rows on the path between
// them.
fn spanning_rows(season: Season, sums: [List<Effect>]) -> List<Row> {
  var positions: List<Int?> = List.filled(season.roles.size, none)
  for at, effects in sums {
    for effect in effects { positions[effect] = at }
  }

  var rows = List<Row>(), sides = Map<(End, List<Int>), Int>(), linked = graph.UnionFind.new()
  for game in season.games {
    for possession in game.possessions {
      row = Row {
        offense: possession.offense.filter_map(effect => positions[effect]).sorted(),
        defense: possession.defense.filter_map(effect => positions[effect]).sorted(),
      }

      offense = sides.get_or_insert((:offense, row.offense), sides.size)
      defense = sides.get_or_insert((:defense, row.defense), sides.size)
      if linked.union(offense, defense) { rows.push(row) }
    }
  }

  rows
}
