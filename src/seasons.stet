// Reads possessions from CSV, and gathers them into games.
import csv

// A position in `Season.players`.
pub type Player = Int

// The margin is the offense's points minus the defense's.
pub data Possession { offense: List<Player>, defense: List<Player>, margin: Int }

Possession is Ordered

pub data Game { id: Text, possessions: List<Possession> }

// `parse` sorts the players, games, possessions and lineups, so that the order of the file can't
// affect a shuffle, or the rounding of a sum.
pub type Season { pub readonly players: List<Text>, pub readonly games: List<Game> }
  // The games are in order of ID, and no two have the same one.
  claim every later in 0..@games.size {
    every earlier in 0..later { @games[earlier].id < @games[later].id }
  }

pub fn Season.every_game(self) -> List<Int> {
  claim result == range_list(0, @games.size)

  List.filled_by(@games.size, game => game)
}

pub fn Season.every_player(self) -> List<Player> { List.filled_by(@players.size, player => player) }

pub fn Season.possession_count(self) -> Int { @games.sum(game => game.possessions.size) }

// Returns the number of possessions that each player was on court for.
pub fn Season.appearances(self) -> List<Int> {
  var counts = List.filled(@players.size, 0)
  for game in @games {
    for possession in game.possessions {
      for player in possession.offense + possession.defense { counts[player] += 1 }
    }
  }

  counts
}

pub type Problem =
  | invalid_csv(csv.ErrorKind)
  | missing_column(Text)
  | empty_cell(Text)
  | wrong_separator(Text)
  | repeated_player(Text)
  | invalid_margin(Text)

pub data InvalidLine { line: Size, problem: Problem }

pub fn Problem.message(self) -> Text {
  match self {
    :invalid_csv(kind) => "{kind.message()}"
    :missing_column(name) => "the header has no column named {name}"
    :empty_cell(column) => "the {column} is empty"
    :wrong_separator(id) => "players must be separated by spaces alone, but found \"{id}\""
    :repeated_player(id) => "player {id} is listed twice"
    :invalid_margin(cell) => "the margin must be a whole number of up to 64 bits, not \"{cell}\""
  }
}

const columns: List<Text> = ["game", "offense", "defense", "margin"]

// If an ID could hold these, a lineup written as a;b;c would silently count as one player.
const other_separators = ascii_set(",;|")

pub fn parse(text: Str) -> Season {
  var numbers = Map<Text, Player>(), games = Map<Text, List<Possession>>()
  {
    var rows = csv.named_reader(text, ',')
    rows.rename_columns(name => name.trim().lower_ascii())
    if columns.first_where(name => not rows.names.has(name)) is some(name) {
      fail InvalidLine { line: rows.line, problem: :missing_column(name) }
    }

    while rows.next() {
      {
        game = cell(rows, "game")
        games.get_or_insert(game, []).push(parse_possession(rows, edit numbers))
      } catch problem {
        fail InvalidLine { line: rows.line, problem }
      }
    }
  } catch csv.ParseError(e) {
    fail InvalidLine { line: e.line, problem: :invalid_csv(e.kind) }
  }

  sorted_season(numbers.keys(), games)
}

fn cell(row: csv.Reader, column: Str) -> Str {
  text = (row.get(column) else panic("the header was checked")).trim()
  if text.is_empty() { fail Problem.empty_cell(column) }
  text
}

// Numbers each new player in order of first appearance.
fn parse_possession(row: csv.Reader, edit numbers: Map<Text, Player>) -> Possession {
  var on_court = List<Player>()
  add_lineup(cell(row, "offense"), edit numbers, edit on_court)
  offense_size = on_court.size
  add_lineup(cell(row, "defense"), edit numbers, edit on_court)

  digits = cell(row, "margin")
  margin = digits.to_int() else fail Problem.invalid_margin(digits)
  Possession { offense: on_court[..offense_size], defense: on_court[offense_size..], margin }
}

fn add_lineup(ids: Str, edit numbers: Map<Text, Player>, edit on_court: List<Player>) {
  for id in ids.words() {
    if id.find_in(other_separators) is not none { fail Problem.wrong_separator(id) }
    player = numbers.get_or_insert(id, numbers.size)
    if on_court.has(player) { fail Problem.repeated_player(id) }
    on_court.push(player)
  }
}

spec fn margins(possessions: [Possession]) -> List<Int> { possessions.map(each => each.margin) }

// The possessions come in with players numbered by their position in `ids`.
fn sorted_season(ids: [Text], take by_game: Map<Text, List<Possession>>) -> Season {
  claim every id, _ in old by_game {
    any game in result.games { game.id == id }
  }

  claim every game in result.games {
    (old by_game).get(game.id) is some(given)
      and is_permutation(margins(game.possessions), margins(given))
  }

  players = ids.sorted()
  renumbered = ids.map(id => players.partition_point(other => other < id))
  game_ids = sorted_keys(by_game)
  var games = List<Game>()
  for at, id in game_ids {
    invariant games.size == at and every i in 0..at { games[i].id == game_ids[i] }
    invariant every i in at..game_ids.size {
      by_game.get(game_ids[i]) == (old by_game).get(game_ids[i])
    }

    invariant every game in games {
      (old by_game).get(game.id) is some(given)
        and is_permutation(margins(game.possessions), margins(given))
    }

    possessions = by_game.swap_remove(id) else panic("the ID is one of the map's keys")
    games.push(Game { id, possessions: sorted_possessions(possessions, renumbered) })
  }

  Season { players, games }
}

fn sorted_keys(by_game: Map<Text, List<Possession>>) -> List<Text> {
  claim every id, _ in by_game { result.has(id) }
  claim every later in 0..result.size {
    every earlier in 0..later { result[earlier] < result[later] }
  }

  by_game.keys().sorted()
}

fn sorted_possessions(
  take possessions: List<Possession>,
  renumbered: [Player],
) -> List<Possession> {
  claim is_permutation(margins(result), margins(old possessions))

  for edit possession in possessions {
    possession.offense = possession.offense.map(player => renumbered[player]).sorted()
    possession.defense = possession.defense.map(player => renumbered[player]).sorted()
  }

  prove margins(possessions) == margins(old possessions)
  spec unsorted = possessions
  possessions.sort()
  proof permutation_map(possessions, unsorted, each => each.margin)
  possessions
}
