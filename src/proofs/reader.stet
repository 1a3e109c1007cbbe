// For the proof of `parse`.
part of reader

// These describe a reader that's partway through the file.
spec fn names_of(rows: csv.Reader) -> List<List<u8>> { rows.names.map(name => name.bytes) }

spec fn record_of(row: csv.Reader) -> Record { row.row.map(cell => cell.bytes) }

spec fn records_left(rows: csv.Reader) -> List<Record> { csv.table_of(rows.remaining(), ',') }

// The map has just the records' game IDs, and each has its own records' margins, in order.
spec fn is_gathered(
  games: Map<Text, List<Possession>>,
  records: [Record],
  names: [List<u8>],
) -> Bool {
  (every record in records {
    any id, _ in games { id == cell_of(record, names, "game") }
  })
    and (every _, possessions in games { possessions.size > 0 })
    and every id: Text {
      margins(games.get(id) else []) == margins_in(records, names, id)
    }
}
