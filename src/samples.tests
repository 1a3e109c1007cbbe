// Seasons for the other tests to use.
import random
import ./plain { Row }
import ./reader
import ./seasons { Rating, Season }

pub fn csv_of(rows: [Text]) -> Text { "game,offense,defense,margin\n{rows.join("\n")}\n" }

// The columns can be in any order, and any with another name holds a word.
pub fn csv_with(columns: [Text], rows: [Row]) -> Text {
  records: List<List<Text>> = rows.map(row => columns.map(column => match column {
    "game" => row.game
    "offense" => row.offense.join(" ")
    "defense" => row.defense.join(" ")
    "margin" => "{row.margin}"
    else => "fine"
  }))

  "{columns.join(",")}\n" + records.map(cells => "{cells.join(",")}\n").join("")
}

pub fn season_of(rows: [Text], rating: Rating = :single) -> Season {
  reader.parse(csv_of(rows), rating)
}

pub type League = small | five_a_side | newcomers

pub fn League.rows(self, seed: Int) -> List<Text> {
  match self {
    :small => small_rows(seed)
    :five_a_side => five_a_side_rows(seed)
    :newcomers => newcomer_rows(seed)
  }
}

// Returns the rows of 2 to 7 games. They have few players and possessions, so that collinear
// players are common. About half of the seasons have sides of unequal sizes.
fn small_rows(seed: Int) -> List<Text> {
  var rng = random.new(seed), rows = List<Text>()
  var players = List.filled_by(4 + rng.below(5), player => "p{player}")
  has_equal_sides = rng.chance(0.5)
  for game in 0..2 + rng.below(6) {
    for _ in 0..1 + rng.below(3) {
      rng.shuffle(edit players)
      offense = players.first_items(1 + rng.below(2))
      defense = players.last_items(if has_equal_sides { offense.size } else { 1 + rng.below(2) })
      rows.push("g{game},{offense.join(" ")},{defense.join(" ")},{rng.between(-1, 4)}")
    }
  }

  rows
}

// How a team uses the first players on its roster: freely, with two who only play together, or with
// a star who always has one of two partners.
type Habit = free | pair | star

data Team { roster: List<Text>, habit: Habit }

fn Team.lineup(self, edit rng: random.Rng) -> List<Text> {
  (fixed, others): (List<Text>, List<Text>) = match @habit {
    :free => ([], @roster)
    :pair => (@roster[..2], @roster[2..])
    :star => ([@roster[0], @roster[1 + rng.below(2)]], @roster[3..])
  }

  if others.size >= 5 and rng.chance(0.5) { return rng.sample(others, 5) }
  fixed + rng.sample(others, 5 - fixed.size)
}

// Returns the rows of 2 to 11 games among 2 to 4 teams, with 12 to 32 players on their rosters.
// Some seasons have fewer lineups than players, two leagues that never meet, or a short-handed
// side. The IDs are numbers, whose order as text is neither their order as numbers nor that of the
// teams.
fn five_a_side_rows(seed: Int) -> List<Text> {
  var rng = random.new(seed), rows = List<Text>()
  var ids = List.filled_by(32, number => "{number}")
  rng.shuffle(edit ids)
  teams = List.filled_by(2 + rng.below(3), team => Team {
    roster: ids[8 * team..][..6 + rng.below(3)],
    habit: Habit.all[rng.below(3)],
  })

  has_two_leagues = teams.size == 4 and rng.chance(0.5)
  short_handed_chance = if rng.chance(0.25) { 0.1 } else { 0.0 }
  max_stints = 1 + rng.below(8)
  for game in 0..2 + rng.below(10) {
    playing = rng.sample(if has_two_leagues { teams[game % 2 * 2..][..2] } else { teams }, 2)
    for _ in 0..1 + rng.below(max_stints) {
      var offense = playing[0].lineup(edit rng), defense = playing[1].lineup(edit rng)
      if rng.chance(short_handed_chance) { defense.truncate(4) }
      for _ in 0..1 + rng.below(2) {
        rows.push("g{game},{offense.join(" ")},{defense.join(" ")},{rng.between(-1, 4)}")
        swap(edit offense, edit defense)
      }
    }
  }

  rows
}

// Returns the rows of two games in each of one or two leagues that never meet. A league has 6 to 13
// regulars, who mix two a side. Then come up to 8 newcomers, often on sides of unequal sizes. So a
// league can be on either side of 12 players, and its regulars on either side of half.
fn newcomer_rows(seed: Int) -> List<Text> {
  var rng = random.new(seed), rows = List<Text>()
  for league in 0..1 + rng.below(2) {
    regulars = List.filled_by(6 + rng.below(8), number => "r{number}-{league}")
    newcomers = List.filled_by(1 + rng.below(8), number => "n{number}-{league}")
    for stint in 0..2 * regulars.size {
      playing = rng.sample(regulars, 4)
      sides = "{playing[..2].join(" ")},{playing[2..].join(" ")}"
      rows.push("g{stint % 2}-{league},{sides},{rng.between(-1, 4)}")
    }

    for _ in 0..rng.below(4) {
      var offense = rng.sample(regulars, 2) + rng.sample(newcomers, 1 + rng.below(newcomers.size))
      rng.shuffle(edit offense)
      defense = offense.split_off(1 + rng.below(offense.size - 1))
      rows.push("g0-{league},{offense.join(" ")},{defense.join(" ")},{rng.between(-1, 4)}")
    }
  }

  rows
}

// Each game has ten players who are drawn at random, and a possession for each side.
pub fn pickup_rows(prefix: Str, player_count: Size, game_count: Size, seed: Int) -> List<Text> {
  var rng = random.new(seed), rows = List<Text>()
  players = List.filled_by(player_count, number => "{prefix}{number}")
  for game in 0..game_count {
    playing = rng.sample(players, 10)
    (home, away) = (playing[..5].join(" "), playing[5..].join(" "))
    rows.extend(["{prefix}{game},{home},{away},2", "{prefix}{game},{away},{home},0"])
  }

  rows
}

// Returns the rows of 2 to 6 games, each made from one of two originals of 9 to 11 possessions,
// with its players in a new order. Half are then changed in one possession, which may become a
// repeat of another. The IDs are numbers, whose order as text isn't their order as numbers.
pub fn copied_rows(seed: Int) -> List<Text> {
  var rng = random.new(seed), rows = List<Text>()
  players: List<Text> = ["a", "b", "c", "d"]
  kinds = List.filled_by(4, _ => (rng.sample(players, 4), rng.below(2)))
  originals = List.filled_by(2, _ => List.filled_by(9 + rng.below(3), _ => kinds[rng.below(4)]))
  for id in rng.sample(List.filled_by(8, number => 5 + number), 2 + rng.below(5)) {
    var game = copy originals[rng.below(2)]
    match rng.below(10) {
      0 => game[0].0.reverse()
      1 => game[0].0[0] = "e"
      2 => game[0].1 += 1
      3 => game[0] = game[1]
      4 => game.push(game[0])
      else => {}
    }

    for (playing, margin) in game {
      (offense, defense) = (rng.sample(playing[..2], 2), rng.sample(playing[2..], 2))
      rows.push("{id},{offense.join(" ")},{defense.join(" ")},{margin}")
    }
  }

  rng.shuffle(edit rows)
  rows
}

pub fn is_close(a: F64, b: F64) -> Bool { (a - b).abs() <= 1e-9 }
