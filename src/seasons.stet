// Reads possessions from CSV, and gathers them into games.
import csv
import unicode
import ./copies
import ./sorting { Sorted }

part proofs/seasons

// A position in `Season.players`.
pub type Player = Int

// A number that the fit estimates, as a position in `Season.roles`.
pub type Effect = Int

// Whether a player has one effect, or one for each end. A fit's memory grows with the square of the
// number of effects.
pub table Rating | max_players: Int {
  single         | 10_000
  split          | 5000
}

pub fn Rating.ends(self) -> List<End> {
  match self {
    :single => [:both]
    :split => [:offense, :defense]
  }
}

pub table End | suffix: Str {
  both        | ""
  offense     | "(off)"
  defense     | "(def)"
}

// What an effect measures.
pub data Role { player: Player, end: End }

// The margin is the offense's points minus the defense's.
pub data Possession { offense: List<Effect>, defense: List<Effect>, margin: Int }

Possession is Ordered

pub spec fn margins(possessions: [Possession]) -> List<Int> { possessions.map(each => each.margin) }

pub data Game { id: Text, possessions: List<Possession> }

pub type Season {
  pub readonly rating: Rating,
  pub readonly players: List<Text>,
  pub readonly roles: List<Role>,
  pub readonly games: List<Game>,
}
  // The games are in order of ID, and no two have the same one.
  claim every later in 0..@games.size {
    every earlier in 0..later { @games[earlier].id < @games[later].id }
  }

  // Nor is one a copy of another, which would let a fit see the game that it predicts.
  claim has_no_copies(@games)

  claim @players.size <= if @rating is :split { 5000 } else { 10_000 }
  // Every matrix is sized by a season's effects, so this bounds them all.
  claim @roles.size <= 10_000

// The games have the same 10 or more possessions, equally often.
pub spec fn are_copies(a: Game, b: Game) -> Bool {
  a.possessions.size >= 10 and is_permutation(a.possessions, b.possessions)
}

pub spec fn has_no_copies(games: [Game]) -> Bool {
  every later in 0..games.size {
    every earlier in 0..later { not are_copies(games[earlier], games[later]) }
  }
}

// Each player gets one effect, which has the same number as they do.
pub fn with_single_effects(take players: List<Text>, take games: List<Game>) -> Season {
  proved require players.size <= Rating.single.max_players and has_no_copies(games)
  proved require every later in 0..games.size {
    every earlier in 0..later { games[earlier].id < games[later].id }
  }

  claim result.rating is :single and result.players == old players and result.games == old games

  roles = List.filled_by(players.size, player => Role { player, end: :both })
  Season { rating: :single, players, roles, games }
}

pub fn Season.every_game(self) -> List<Int> {
  claim result == range_list(0, @games.size)

  List.filled_by(@games.size, game => game)
}

pub fn Season.every_player(self) -> List<Player> { List.filled_by(@players.size, player => player) }

pub fn Season.effect_name(self, effect: Effect) -> Text {
  role = @roles[effect]
  @players[role.player] + role.end.suffix
}

pub fn Season.possession_count(self) -> Int { @games.sum(game => game.possessions.size) }

// How often the player's effects are on court, over both sides of every possession.
pub spec fn Season.times_on_court(self, player: Player) -> Int {
  @games.sum(game => game.possessions.sum(possession => {
    @count_in(possession.offense, player) + @count_in(possession.defense, player)
  }))
}

spec fn Season.count_in(self, side: [Effect], player: Player) -> Int {
  side.count(effect => @roles.get(effect) is some(role) and role.player == player)
}

// The number of possessions that a player was on court for, at each end.
pub data Workload { offense: Int, defense: Int }

pub fn Workload.total(self) -> Int { @offense + @defense }

// Returns one for each player.
pub fn Season.workloads(self) -> List<Workload> {
  claim result.size == @players.size
  claim every player, workload in result { workload.total() == @times_on_court(player) }

  var workloads = List.filled(@players.size, Workload { offense: 0, defense: 0 })
  for game in @games {
    for possession in game.possessions {
      for effect in possession.offense { workloads[@roles[effect].player].offense += 1 }
      for effect in possession.defense { workloads[@roles[effect].player].defense += 1 }
    }
  }

  workloads
}

pub type Problem =
  | invalid_csv(csv.ErrorKind)
  | line_break
  | missing_column(Text)
  | empty_cell(Text)
  | invisible_character(Char)
  | wrong_separator(Text)
  | repeated_player(Text)
  | invalid_margin(Text)
  | cut_short

pub data InvalidLine { line: Size, problem: Problem }

pub fn Problem.message(self) -> Text {
  match self {
    :invalid_csv(kind) => "{kind.message()}"
    :line_break => "a cell has a line break (is there a stray quote?)"
    :missing_column(name) => "the header has no column named {name}"
    :empty_cell(column) => "the {column} is empty"
    :invisible_character(c) => "an ID has the invisible character U+{Int(c).hex(4).upper_ascii()}"
    :wrong_separator(id) => "players must be separated by spaces alone, but found \"{id}\""
    :repeated_player(id) => "player {id} is listed twice"
    :invalid_margin(cell) => "the margin must be a whole number of up to 64 bits, not \"{cell}\""
    :cut_short => "the file seems to be cut short (end the line if it's complete)"
  }
}

pub type TooManyPlayers { pub readonly found: Size, pub readonly rating: Rating }
  claim @found > if @rating is :split { 5000 } else { 10_000 }

const columns: List<Text> = ["game", "offense", "defense", "margin"]

// If an ID could hold these, a lineup written as a;b;c would silently count as one player, and one
// written as [a b c] would have the new players [a and c].
const other_separators = ascii_set(`,;|[](){}`)

// A CSV record, as its cells.
type Record = List<List<u8>>

// The cell in the column with this name, without the spaces around it.
spec fn cell_of(record: Record, names: [List<u8>], column: [u8]) -> List<u8> {
  at = names.find(column) else return []
  if at < record.size { record[at].trim() } else { [] }
}

// The margins of the records that have this game ID.
spec fn margins_in(records: [Record], names: [List<u8>], id: [u8]) -> List<Int> {
  records
    .filter(record => cell_of(record, names, "game") == id)
    .map(record => parsed_int(cell_of(record, names, "margin")) else 0)
}

// The record names its game, and its margin is a number.
spec fn is_complete(record: Record, names: [List<u8>]) -> Bool {
  cell_of(record, names, "game").size > 0
    and parsed_int(cell_of(record, names, "margin")) is not none
}

// `table` is a header and then the records. Every record is complete, and its game is in the
// season. Each game has one possession for each record with its ID, with that record's margin, and
// no others.
spec fn has_games_of(season: Season, table: [Record]) -> Bool {
  if table.size == 0 { return false }
  names = table[0].map(name => name.trim().lower_ascii())
  records = table[1..]
  (every record in records { is_complete(record, names) })
    and (every record in records {
      any game in season.games { game.id == cell_of(record, names, "game") }
    })
    and every game in season.games {
      game.possessions.size > 0
        and is_permutation(margins(game.possessions), margins_in(records, names, game.id))
    }
}

// No cell has a line break, so the record is all on one line of the file.
spec fn is_one_line(record: Record) -> Bool {
  every cell in record { not cell.has('\n') and not cell.has('\r') }
}

pub fn parse(text: Str, rating: Rating = :single) -> Season {
  // The rows with one game ID become one game, and none is lost. Their lineups are only tested.
  claim if succeeds {
    has_games_of(result, csv.table_of(csv.without_bom(text, true), ','))
  }

  // No row, nor the header, has swallowed the lines after it.
  claim if succeeds {
    every record in csv.table_of(csv.without_bom(text, true), ',') { is_one_line(record) }
  }

  claim if succeeds { result.rating == rating }
  claim if fails TooManyPlayers(e) { e.rating == rating }

  var numbers = Map<Text, Player>()
  by_game = {
    var rows = read_header(text)
    read_games(edit rows, line_without_ending(text), edit numbers)
  } catch csv.ParseError(e) {
    fail InvalidLine { line: e.line, problem: :invalid_csv(e.kind) }
  }

  // This waits for the last row, so that it can give the whole file's count.
  if numbers.size > rating.max_players { fail TooManyPlayers { found: numbers.size, rating } }

  Sorted { players, games } = sorting.sort(numbers.keys(), by_game)
  if copies.first_copy(games) is some(found) { fail found }

  season = with_single_effects(players, games)
  match rating {
    :single => season
    :split => split_by_end(season)
  }
}

fn read_header(text: Str) -> csv.Reader {
  spec table = csv.table_of(csv.without_bom(text, true), ',')
  claim if succeeds { result.separator_byte() == ',' and not result.is_exact() }
  claim if succeeds { table.size > 0 and records_left(result) == table[1..] }
  claim if succeeds {
    table.size > 0 and names_of(result) == table[0].map(name => name.trim().lower_ascii())
  }

  claim if succeeds { table.size > 0 and is_one_line(table[0]) }

  var rows = csv.named_reader(text, ',')
  if has_line_break(rows.names) { fail InvalidLine { line: rows.line, problem: :line_break } }
  rows.rename_columns(name => name.trim().lower_ascii())
  if columns.first_where(name => not rows.names.has(name)) is some(name) {
    fail InvalidLine { line: rows.line, problem: :missing_column(name) }
  }

  rows
}

// Only the last line can lack an ending.
fn line_without_ending(text: Str) -> Int? {
  if text.ends_with("\n") { none } else { some(text.count("\n") + 1) }
}

fn read_games(
  edit rows: csv.Reader,
  unended_line: Int?,
  edit numbers: Map<Text, Player>,
) -> Map<Text, List<Possession>> {
  proved require rows.separator_byte() == ',' and not rows.is_exact()
  claim if succeeds {
    is_gathered(result, records_left(old rows), names_of(old rows))
  }

  claim if succeeds {
    every record in records_left(old rows) {
      is_complete(record, names_of(old rows)) and is_one_line(record)
    }
  }

  var games = Map<Text, List<Possession>>(), is_on_court = List<Bool>()
  spec var done: List<Record> = []
  while rows.next() {
    invariant rows.separator_byte() == ','
      and not rows.is_exact()
      and rows.names == (old rows).names
    invariant done + records_left(rows) == records_left(old rows)
    invariant is_gathered(games, done, names_of(old rows))
    invariant every record in done {
      is_complete(record, names_of(old rows)) and is_one_line(record)
    }

    {
      if has_line_break(rows.row) { fail Problem.line_break }
      game = cell(rows, "game")
      check_visible(game)
      possession = parse_possession(rows, edit numbers, edit is_on_court)
      if rows.line == unended_line and ends_with_shorter_side(possession, rows.names) {
        fail Problem.cut_short
      }

      games.get_or_insert(game, []).push(possession)
    } catch problem {
      fail InvalidLine { line: rows.line, problem }
    }

    spec done = done + [record_of(rows)]
  }

  games
}

// CSV allows one between quotes, but then two stray quotes make one cell of all the rows between.
fn has_line_break(cells: [Text]) -> Bool {
  claim result or is_one_line(cells.map(each => each.bytes))

  cells.any(each => each.has('\n') or each.has('\r'))
}

fn ends_with_shorter_side(possession: Possession, names: [Text]) -> Bool {
  match names[names.size - 1] {
    "offense" => possession.offense.size < possession.defense.size
    "defense" => possession.defense.size < possession.offense.size
    else => false
  }
}

fn cell(row: csv.Reader, column: Str) -> Str {
  claim if succeeds {
    result == cell_of(record_of(row), names_of(row), column) and result.size > 0
  }

  text = (row.get(column) else panic("the header was checked")).trim()
  if text.is_empty() { fail Problem.empty_cell(column) }
  text
}

// Numbers each new player in order of first appearance. `is_on_court` has a flag for each of them,
// and all are false between rows.
fn parse_possession(
  row: csv.Reader,
  edit numbers: Map<Text, Player>,
  edit is_on_court: List<Bool>,
) -> Possession {
  claim if succeeds {
    result.margin == parsed_int(cell_of(record_of(row), names_of(row), "margin"))
  }

  offense = parse_lineup(cell(row, "offense"), edit numbers, edit is_on_court)
  defense = parse_lineup(cell(row, "defense"), edit numbers, edit is_on_court)
  for player in offense + defense { is_on_court[player] = false }

  digits = cell(row, "margin")
  margin = digits.to_int() else fail Problem.invalid_margin(digits)
  Possession { offense, defense, margin }
}

fn parse_lineup(
  ids: Str,
  edit numbers: Map<Text, Player>,
  edit is_on_court: List<Bool>,
) -> List<Player> {
  ids.words().map(id => {
    check_visible(id)
    if id.find_in(other_separators) is not none { fail Problem.wrong_separator(id) }
    player = numbers.get_or_insert(id, numbers.size)
    is_on_court.grow_to(numbers.size, false)
    if is_on_court[player] { fail Problem.repeated_player(id) }
    is_on_court[player] = true
    player
  })
}

// An invisible character would make two games or players of what the analyst sees as one. Refusing
// them also makes every ID safe to print.
fn check_visible(id: Str) {
  for c in id.chars {
    if c is ' '..='~' { continue }
    if c.is_space() or c.is_unsafe_to_print() or unicode.is_default_ignorable(c) {
      fail Problem.invisible_character(c)
    }
  }
}

spec fn are_effects_of(effects: [Effect], lineup: [Player], end: End, roles: [Role]) -> Bool {
  effects.size == lineup.size
    and every at, player in lineup { roles.get(effects[at]) == Role { player, end } }
}

// Gives each player an effect for each end at which they played, in place of their single one. All
// the offense effects come first, and each end's are in the order of the players.
fn split_by_end(season: Season) -> Season {
  proved require season.rating is :single and season.players.size <= Rating.split.max_players
  claim result.rating is :split and result.players == season.players
  claim result.games.size == season.games.size
  claim every at, game in season.games {
    result.games[at].id == game.id
      and margins(result.games[at].possessions) == margins(game.possessions)
  }

  // Each side has just its own players' effects, for the end that they're playing.
  claim every at, game in season.games {
    every row, single in game.possessions {
      split = result.games[at].possessions[row]
      are_effects_of(split.offense, single.offense, :offense, result.roles)
        and are_effects_of(split.defense, single.defense, :defense, result.roles)
    }
  }

  offense = season.players_at(possession => possession.offense)
  defense = season.players_at(possession => possession.defense)
  roles = offense.map(player => Role { player, end: :offense })
    + defense.map(player => Role { player, end: :defense })

  var effects = Map<Role, Effect>()
  for effect, role in roles {
    invariant every known: Role {
      if effects.get(known) is some(at) { roles.get(at) == known }
    }

    effects[role] = effect
  }

  games = season.games.map(game => Game {
    id: game.id,
    possessions: game.possessions.map(possession => Possession {
      offense: effects_of(possession.offense, :offense, effects),
      defense: effects_of(possession.defense, :defense, effects),
      margin: possession.margin,
    }),
  })

  proof no_new_copies(season.games, games, roles)
  Season { rating: :split, players: season.players, roles, games }
}

fn Season.players_at(self, lineup: fn(Possession) -> List<Player>) -> List<Player> {
  var has_played = List.filled(@players.size, false)
  for game in @games {
    for possession in game.possessions {
      for player in lineup(possession) { has_played[player] = true }
    }
  }

  @every_player().filter(player => has_played[player])
}

fn effects_of(lineup: [Player], end: End, effects: Map<Role, Effect>) -> List<Effect> {
  claim result.size == lineup.size
  claim every at, player in lineup { effects.get(Role { player, end }) == result[at] }

  lineup.map(player => effects.get(Role { player, end }) else panic("they played at that end"))
}
