// Seasons for the other tests to use.
import random
import ./seasons { Season }

pub fn csv_of(rows: [Text]) -> Text { "game,offense,defense,margin\n{rows.join("\n")}\n" }

pub fn season_of(rows: [Text]) -> Season { seasons.parse(csv_of(rows)) }

// Returns the rows of 2 to 7 games. They have few players and possessions, so that collinear
// players are common. About half of the seasons have sides of unequal sizes.
pub fn random_rows(seed: Int) -> List<Text> {
  var rng = random.new(seed), rows = List<Text>()
  var players = List.filled_by(4 + rng.below(5), player => "p{player}")
  has_equal_sides = rng.chance(0.5)
  for game in 0..2 + rng.below(6) {
    for _ in 0..1 + rng.below(3) {
      rng.shuffle(edit players)
      offense = players.first_items(1 + rng.below(2))
      defense = players.last_items(if has_equal_sides { offense.size } else { 1 + rng.below(2) })
      rows.push("g{game},{offense.join(" ")},{defense.join(" ")},{rng.between(-1, 4)}")
    }
  }

  rows
}

pub fn is_close(a: F64, b: F64) -> Bool { (a - b).abs() <= 1e-9 }
