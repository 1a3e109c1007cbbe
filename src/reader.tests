import random
import unicode
import ./plain
import ./samples { League, csv_of }

const header = "game,offense,defense,margin\n"

test "a spreadsheet's export reads like a plain file" {
  exported = "\u{feff}Margin, Game ,period,Defense,Offense\r\n +2 , g1 ,4,\"c  d\",a b\r\n\r\n"
  expect parse(exported) == parse("{header}g1,a b,c d,2")
}

test "spaces around a game's ID don't make it a second game" {
  expect parse("{header}g1,a,b,2\n g1 ,b,a,0\n").games.size == 1
}

fn refusal(text: Str) -> InvalidLine? {
  _ = parse(text) catch InvalidLine(e) { return e }
  none
}

test "a bad row is refused, with its line" {
  cases: List<(Text, Problem)> = [
    (",a,b,2", :empty_cell("game")),
    ("g, ,b,2", :empty_cell("offense")),
    ("g,a,,2", :empty_cell("defense")),
    ("g,a,b,", :empty_cell("margin")),
    ("g,a a,b,2", :repeated_player("a")),
    ("g,a b,c b,2", :repeated_player("b")),
    ("g,a;b,c,2", :wrong_separator("a;b")),
    ("g,\"a, b\",c,2", :wrong_separator("a,")),
    ("g,a,b,1.5", :invalid_margin("1.5")),
    ("g,a,b,NaN", :invalid_margin("NaN")),
    ("g,a,b,9223372036854775808", :invalid_margin("9223372036854775808")),
    ("g,a,b", :invalid_csv(:wrong_cell_count)),
    ("g,\"a,b,2", :invalid_csv(:unclosed_quote)),
  ]

  for (row, problem) in cases {
    expect refusal("{header}g,a,b,2\n{row}") == InvalidLine { line: 3, problem }
  }
}

test "the header has to name every column" {
  expect refusal("") == InvalidLine { line: 1, problem: :missing_column("game") }
  expect refusal("game,offense,margin\n")
    == InvalidLine { line: 1, problem: :missing_column("defense") }
}

test "a damaged file is refused, or else no row is lost" (position: u8, new_byte: u8) {
  var bytes = copy "{header}g1,a b,\"c d\",2\ng2,c d,a b,-1\n".bytes
  bytes[Int(position) % bytes.size] = new_byte
  season = parse(bytes.utf8_lossy()) catch _ { return }
  expect season.games.sum(game => game.possessions.size) == 2
}

test "a line break in any cell is refused, with the line where its row begins" {
  var cells: List<List<Text>> = [
    ["game", "offense", "defense", "margin", "note"],
    ["g1", "a b", "c d", "2", ""],
    ["g2", "c d", "a b", "0", "fine"],
  ]

  (row, column) = (each(0..3), each(0..5))
  line_break: Str = each("\n", "\r", "\r\n")
  cells[row][column] = "\"{cells[row][column]}{line_break}\""
  text = cells.map(own => "\n{own.join(",")}\n").join("")
  expect refusal(text) == InvalidLine { line: 2 * row + 2, problem: :line_break }
}

// The marks go in at every two places, in the header and in every kind of cell.
test "in a file that's accepted, each line after the header that isn't blank is a possession" {
  ending: Str = each("\n", "\r\n")
  lines: List<Text> = [
    "x,game,offense,defense,margin,y", "n,g,a,b,2,", "", ",h,b,a,0,n", ",g,a,c,1,",
  ]
  whole = lines.join(ending)
  (opening, closing): (Str, Str) = each(("\"", "\""), ("\"", "\n\""), ("\"\r", "\""), ("\n", "\r"))
  for start in 0..=whole.size {
    for end in start..=whole.size {
      text = "{whole[..start]}{opening}{whole[start..end]}{closing}{whole[end..]}"
      season = parse(text) catch _ { continue }
      filled = text.replace("\r", "\n").lines().count(line => not line.is_empty())
      expect season.possession_count() == filled - 1
    }
  }
}

test "a cut is found however the last column is written, and a header alone isn't one" {
  exported = "\u{feff}game,margin,defense, Offense "
  expect parse(exported).games.is_empty()
  expect refusal("{exported}\r\n\r\ng,2,a b,\" c  \"")
    == InvalidLine { line: 3, problem: :cut_short }
}

fn places_on_court(season: Season) -> Int { season.workloads().sum(workload => workload.total()) }

test "a cut in the last row is refused just if it leaves the last lineup the shorter" (seed: Int) {
  var rng = random.new(seed)
  rows = plain.rows_of(each(League.all).rows(seed))
  last = rows[rows.size - 1]
  order = rng.sample(columns + ["note"], 5)
  whole = samples.csv_with(order, rows)
  for size in samples.csv_with(order, rows[..rows.size - 1]).size + 1..whole.size {
    text = whole[..size]
    ended = refusal("{text}\n")
    left = (text.cut_last(',').1 else panic("the header has commas")).words().count()
    is_shorter = match order[4] {
      "offense" => left < last.defense.size
      "defense" => left < last.offense.size
      else => false
    }

    if ended is not none {
      expect refusal(text) == ended
    } else if is_shorter {
      expect refusal(text)?.line == rows.size + 1
    } else {
      expect parse(text) == parse("{text}\n")
    }

    // So a cut never takes a player from a possession with equal sides.
    if last.offense.size == last.defense.size and refusal(text) is none {
      expect places_on_court(parse(text)) == places_on_court(parse(whole))
    }
  }
}

test "an invisible character doesn't make a second game or player" {
  row: Str = each(
    "g1\u{a0},c d,a b,0",
    "\u{feff}g1,c d,a b,0",
    "g2,c d,a\u{a0}b,0",
    "g2,c d,a\u{200b} b,0",
    "g2,c d,a\u{1} a\u{2},0",
  )

  expect refusal("{header}g1,a b,c d,2\n{row}\n")?.line == 3
}

test "two stray quotes don't turn the rows between them into a game's ID" {
  expect refusal("{header}\"g1,a,b,2\ng1,b,a,0\ng1\",a,b,3\n")?.line == 2
}

// Unicode's own lists of the characters that are drawn as a gap, or not at all.
fn invisible_chars() -> List<Char> {
  var found = List<Char>()
  for property in ["White_Space", "Control", "Default_Ignorable_Code_Point"] {
    ranges = unicode.property_ranges(property) else panic("Unicode has that property")
    for range in ranges.chunks(2) {
      for code in range[0]..=range[1] { found.push(Char.of(u32(code)) else panic("it's valid")) }
    }
  }

  found
}

fn reading(row: Str) -> Season? {
  parse("{header}g1,a b,c d,2\n{row}\n") catch _ { none }
}

test "a row that's accepted means what it looks like, whatever is invisible in it" {
  row = "\"g1\",\"c d\",\"a b\",\"10\""
  at = each(0..=row.size)
  (before, after) = (row[..at], row[at..])
  as_it_looks = [reading(before + after), reading("{before} {after}")]
  for invisible in invisible_chars() {
    read = reading("{before}{invisible}{after}")
    expect read is none or as_it_looks.has(read)
  }
}

test "lineups that are written as lists are refused, or have the same players" (seed: Int) {
  (opening, closing): (Str, Str) = each(("", ""), ("[", "]"), ("[ ", " ]"), ("c(", ")"), (`{`, `}`))
  separator: Str = each(" ", ", ", ";", " | ")
  lines = League.small.rows(seed)
  listed = plain.rows_of(lines).map(row => {
    cells = [row.offense, row.defense].map(ids => "\"{opening}{ids.join(separator)}{closing}\"")
    "{row.game},{cells.join(",")},{row.margin}"
  })

  expect refusal(csv_of(listed)) is not none or parse(csv_of(listed)) == parse(csv_of(lines))
}

const list_marks = `,;|[](){}`

test "just the marks of a list are refused, anywhere in a player's ID and nowhere in a game's" {
  c = Char(u8(each(33..=126)))
  id: Text = each("{c}", "{c}77", "7{c}7", "77{c}")
  escaped = id.replace("\"", "\"\"")
  expect parse("{header}\"{escaped}\",p1,p2,2").games[0].id == id

  for sides in ["\"{escaped} p1\",p2", "p1,\"p2 {escaped}\""] {
    text = "{header}g,p1,p2,2\ng,{sides},2"
    if list_marks.contains("{c}") {
      expect refusal(text) == InvalidLine { line: 3, problem: :wrong_separator(id) }
    } else {
      expect parse(text).players.has(id)
    }
  }
}

test "any other character is kept in an ID" (c: Char) {
  if invisible_chars().has(c) or c == '"' or list_marks.contains("{c}") { return }

  season = parse("{header}game {c},a{c},{c}b,2")
  expect season.games[0].id == "game {c}"
  expect season.players.has("a{c}") and season.players.has("{c}b")
}
