// What a sheet holds, in the terms of the CSV library's own specification. The claims about reading
// landings and sailings start from here.
part of sheet

// One row below the header.
pub spec data Record { names: List<Text>, note_columns: List<Int>, cells: List<Text> }

// Each row below the header that isn't blank. Whatever isn't in one of `columns` is a note.
pub spec fn records(source: Source, columns: [Str]) -> [Record] {
  separator = find_separator(source.text, columns)
  rows = filled_rows(csv.table_of(csv.without_bom(source.text, true), separator))
  if rows.is_empty() { return [] }
  names = rows[0].map(name => trimmed(name).lower_ascii())
  under(names, note_columns(names, columns), rows[1..])
}

pub spec fn Record.has_column(self, column: Str) -> Bool { @names.has(column) }

pub spec fn Record.cell(self, column: Str) -> Str {
  if @names.find(column) is some(at) { @cell_at(at) } else { "" }
}

// A note for each cell in a note column that isn't blank.
pub spec fn Record.notes(self, place: Str) -> [Note] {
  @note_columns.filter(at => @cell_at(at) != "").map(at => {
    Note { column: as_text(@column_name(at)), text: @cell_at(at), place: as_text(place) }
  })
}

spec fn Record.cell_at(self, at: Int) -> Str {
  if @cells.get(at) is some(cell) { trimmed(cell) } else { "" }
}

spec fn Record.column_name(self, at: Int) -> Text {
  if @names.get(at) is some(name) and name != "" { name } else { "column {at + 1}" }
}

spec fn note_columns(names: [Text], columns: [Str]) -> [Int] {
  range_list(0, names.size).filter(at => not columns.has(names[at]))
}

spec fn under(names: [Text], note_columns: [Int], rows: [List<Text>]) -> [Record] {
  rows.map(cells => Record { names, note_columns, cells })
}

spec fn filled_rows(rows: [List<List<u8>>]) -> [List<Text>] {
  rows.map(row => as_texts(row)).filter(row => is_filled(row))
}

spec fn is_filled(row: [Text]) -> Bool {
  any cell in row { not as_text(cell).is_blank() }
}

spec fn trimmed(cell: Str) -> Str { unicode.trim(as_text(cell)) }

spec fn as_texts(row: [List<u8>]) -> [Text] { row.map(cell => as_text(cell)) }

// The library describes cells as bytes of any length. Those that it reads are always texts.
spec fn as_text(cell: [u8]) -> Text {
  claim result.size <= Size.max_items()

  if is_utf8(cell) and cell.size <= Size.max_items() { cell } else { "" }
}

// The row that the sheet is at.
pub spec fn Sheet.record(self) -> Record {
  Record { names: @names, note_columns: @other_columns, cells: @reader.row }
}

// The rows that it hasn't reached.
pub spec fn Sheet.records_left(self) -> [Record] { under(@names, @other_columns, @rows_left()) }

spec fn Sheet.rows_left(self) -> [List<Text>] {
  filled_rows(csv.table_of(@reader.remaining(), @reader.separator_byte()))
}

proof fn filled_rows_step(first: [List<u8>], rest: [List<List<u8>>]) {
  claim filled_rows([first] + rest)
    == if is_filled(as_texts(first)) {
      [as_texts(first)] + filled_rows(rest)
    } else {
      filled_rows(rest)
    }
}
