// Reads a season from CSV, or says why the file is refused.
import csv
import unicode
import ./copies
import ./seasons { Player, Possession, Rating, Season, margins }
import ./sorting { Sorted }

part proofs/reader

pub type Problem =
  | invalid_csv(csv.ErrorKind)
  | line_break
  | missing_column(Text)
  | empty_cell(Text)
  | invisible_character(Char)
  | wrong_separator(Text)
  | repeated_player(Text)
  | invalid_margin(Text)
  | cut_short

pub data InvalidLine { line: Size, problem: Problem }

pub fn Problem.message(self) -> Text {
  match self {
    :invalid_csv(kind) => "{kind.message()}"
    :line_break => "a cell has a line break (is there a stray quote?)"
    :missing_column(name) => "the header has no column named {name}"
    :empty_cell(column) => "the {column} is empty"
    :invisible_character(c) => "an ID has the invisible character U+{Int(c).hex(4).upper_ascii()}"
    :wrong_separator(id) => "players must be separated by spaces alone, but found \"{id}\""
    :repeated_player(id) => "player {id} is listed twice"
    :invalid_margin(cell) => "the margin must be a whole number of up to 64 bits, not \"{cell}\""
    :cut_short => "the file seems to be cut short (end the line if it's complete)"
  }
}

pub type TooManyPlayers { pub readonly found: Size, pub readonly rating: Rating }
  claim @found > if @rating is :split { 5000 } else { 10_000 }

const columns: List<Text> = ["game", "offense", "defense", "margin"]

// If an ID could hold these, a lineup written as a;b;c would silently count as one player, and one
// written as [a b c] would have the new players [a and c].
const other_separators = ascii_set(`,;|[](){}`)

// A CSV record, as its cells.
type Record = List<List<u8>>

// The cell in the column with this name, without the spaces around it.
spec fn cell_of(record: Record, names: [List<u8>], column: [u8]) -> List<u8> {
  at = names.find(column) else return []
  if at < record.size { record[at].trim() } else { [] }
}

// The margins of the records that have this game ID.
spec fn margins_in(records: [Record], names: [List<u8>], id: [u8]) -> List<Int> {
  records
    .filter(record => cell_of(record, names, "game") == id)
    .map(record => parsed_int(cell_of(record, names, "margin")) else 0)
}

// The record names its game, and its margin is a number.
spec fn is_complete(record: Record, names: [List<u8>]) -> Bool {
  cell_of(record, names, "game").size > 0
    and parsed_int(cell_of(record, names, "margin")) is not none
}

// `table` is a header and then the records. Every record is complete, and its game is in the
// season. Each game has one possession for each record with its ID, with that record's margin, and
// no others.
spec fn has_games_of(season: Season, table: [Record]) -> Bool {
  if table.size == 0 { return false }
  names = table[0].map(name => name.trim().lower_ascii())
  records = table[1..]
  (every record in records { is_complete(record, names) })
    and (every record in records {
      any game in season.games { game.id == cell_of(record, names, "game") }
    })
    and every game in season.games {
      game.possessions.size > 0
        and is_permutation(margins(game.possessions), margins_in(records, names, game.id))
    }
}

// No cell has a line break, so the record is all on one line of the file.
spec fn is_one_line(record: Record) -> Bool {
  every cell in record { not cell.has('\n') and not cell.has('\r') }
}

pub fn parse(text: Str, rating: Rating = :single) -> Season {
  // The rows with one game ID become one game, and none is lost. Their lineups are only tested.
  claim if succeeds {
    has_games_of(result, csv.table_of(csv.without_bom(text, true), ','))
  }

  // No row, nor the header, has swallowed the lines after it.
  claim if succeeds {
    every record in csv.table_of(csv.without_bom(text, true), ',') { is_one_line(record) }
  }

  claim if succeeds { result.rating == rating }
  claim if fails TooManyPlayers(e) { e.rating == rating }

  var numbers = Map<Text, Player>()
  by_game = {
    var rows = read_header(text)
    read_games(edit rows, line_without_ending(text), edit numbers)
  } catch csv.ParseError(e) {
    fail InvalidLine { line: e.line, problem: :invalid_csv(e.kind) }
  }

  // This waits for the last row, so that it can give the whole file's count.
  if numbers.size > rating.max_players { fail TooManyPlayers { found: numbers.size, rating } }

  Sorted { players, games } = sorting.sort(numbers.keys(), by_game)
  if copies.first_copy(games) is some(found) { fail found }

  season = seasons.with_single_effects(players, games)
  match rating {
    :single => season
    :split => seasons.split_by_end(season)
  }
}

fn read_header(text: Str) -> csv.Reader {
  spec table = csv.table_of(csv.without_bom(text, true), ',')
  claim if succeeds { result.separator_byte() == ',' and not result.is_exact() }
  claim if succeeds { table.size > 0 and records_left(result) == table[1..] }
  claim if succeeds {
    table.size > 0 and names_of(result) == table[0].map(name => name.trim().lower_ascii())
  }

  claim if succeeds { table.size > 0 and is_one_line(table[0]) }

  var rows = csv.named_reader(text, ',')
  if has_line_break(rows.names) { fail InvalidLine { line: rows.line, problem: :line_break } }
  rows.rename_columns(name => name.trim().lower_ascii())
  if columns.first_where(name => not rows.names.has(name)) is some(name) {
    fail InvalidLine { line: rows.line, problem: :missing_column(name) }
  }

  rows
}

// Only the last line can lack an ending.
fn line_without_ending(text: Str) -> Int? {
  if text.ends_with("\n") { none } else { some(text.count("\n") + 1) }
}

fn read_games(
  edit rows: csv.Reader,
  unended_line: Int?,
  edit numbers: Map<Text, Player>,
) -> Map<Text, List<Possession>> {
  proved require rows.separator_byte() == ',' and not rows.is_exact()
  claim if succeeds {
    is_gathered(result, records_left(old rows), names_of(old rows))
  }

  claim if succeeds {
    every record in records_left(old rows) {
      is_complete(record, names_of(old rows)) and is_one_line(record)
    }
  }

  var games = Map<Text, List<Possession>>(), is_on_court = List<Bool>()
  spec var done: List<Record> = []
  while rows.next() {
    invariant rows.separator_byte() == ','
      and not rows.is_exact()
      and rows.names == (old rows).names
    invariant done + records_left(rows) == records_left(old rows)
    invariant is_gathered(games, done, names_of(old rows))
    invariant every record in done {
      is_complete(record, names_of(old rows)) and is_one_line(record)
    }

    {
      if has_line_break(rows.row) { fail Problem.line_break }
      game = cell(rows, "game")
      check_visible(game)
      possession = parse_possession(rows, edit numbers, edit is_on_court)
      if rows.line == unended_line and ends_with_shorter_side(possession, rows.names) {
        fail Problem.cut_short
      }

      games.get_or_insert(game, []).push(possession)
    } catch problem {
      fail InvalidLine { line: rows.line, problem }
    }

    spec done = done + [record_of(rows)]
  }

  games
}

// CSV allows one between quotes, but then two stray quotes make one cell of all the rows between.
fn has_line_break(cells: [Text]) -> Bool {
  claim result or is_one_line(cells.map(each => each.bytes))

  cells.any(each => each.has('\n') or each.has('\r'))
}

fn ends_with_shorter_side(possession: Possession, names: [Text]) -> Bool {
  match names[names.size - 1] {
    "offense" => possession.offense.size < possession.defense.size
    "defense" => possession.defense.size < possession.offense.size
    else => false
  }
}

fn cell(row: csv.Reader, column: Str) -> Str {
  claim if succeeds {
    result == cell_of(record_of(row), names_of(row), column) and result.size > 0
  }

  text = (row.get(column) else panic("the header was checked")).trim()
  if text.is_empty() { fail Problem.empty_cell(column) }
  text
}

// Numbers each new player in order of first appearance. `is_on_court` has a flag for each of them,
// and all are false between rows.
fn parse_possession(
  row: csv.Reader,
  edit numbers: Map<Text, Player>,
  edit is_on_court: List<Bool>,
) -> Possession {
  claim if succeeds {
    result.margin == parsed_int(cell_of(record_of(row), names_of(row), "margin"))
  }

  offense = parse_lineup(cell(row, "offense"), edit numbers, edit is_on_court)
  defense = parse_lineup(cell(row, "defense"), edit numbers, edit is_on_court)
  for player in offense + defense { is_on_court[player] = false }

  digits = cell(row, "margin")
  margin = digits.to_int() else fail Problem.invalid_margin(digits)
  Possession { offense, defense, margin }
}

fn parse_lineup(
  ids: Str,
  edit numbers: Map<Text, Player>,
  edit is_on_court: List<Bool>,
) -> List<Player> {
  ids.words().map(id => {
    check_visible(id)
    if id.find_in(other_separators) is not none { fail Problem.wrong_separator(id) }
    player = numbers.get_or_insert(id, numbers.size)
    is_on_court.grow_to(numbers.size, false)
    if is_on_court[player] { fail Problem.repeated_player(id) }
    is_on_court[player] = true
    player
  })
}

// An invisible character would make two games or players of what the analyst sees as one. Refusing
// them also makes every ID safe to print.
fn check_visible(id: Str) {
  for c in id.chars {
    if c is ' '..='~' { continue }
    if c.is_space() or c.is_unsafe_to_print() or unicode.is_default_ignorable(c) {
      fail Problem.invisible_character(c)
    }
  }
}
