// Reads a CSV file whose first row names its columns, and says where any problem is.
import csv
import unicode

part sheet_spec

// A file's contents, and the name by which its problems are reported.
pub data Source { name: Text, text: Text }

pub data Problem { file: Text, line: Int?, message: Text }

pub fn Problem.describe(self) -> Text {
  if @line is some(line) { "{@file}:{line}: {@message}" } else { "{@file}: {@message}" }
}

// Something that the operator wrote in a column that the planner has no field for.
pub data Note { column: Text, text: Text, place: Text }

pub type Sheet {
  file: Str,
  separator: csv.Separator,
  reader: csv.Reader,
  names: List<Text> = [],
  other_columns: List<Size> = [],
}
  claim not @reader.is_exact()

// Columns are found by name, in any order and any case. Those that aren't listed here hold notes.
pub fn open(source: Source, required: [Str], optional: [Str] = []) -> Sheet {
  claim if succeeds {
    result.records_left() == records(source, required + optional)
  }

  separator = find_separator(source.text, required + optional)
  var sheet = Sheet { file: source.name, separator, reader: csv.reader(source.text, separator) }

  spec rows = sheet.rows_left()
  prove rows == filled_rows(csv.table_of(csv.without_bom(source.text, true), separator))
  if not sheet.next_filled_row() {
    fail Problem { file: source.name, line: none, message: "it's empty" }
  }

  sheet.names = column_names(sheet.reader.row)
  spec opened = sheet
  prove rows.size > 0 and rows[0] == sheet.reader.row and rows[1..] == sheet.rows_left()
  prove sheet.names == rows[0].map(name => trimmed(name).lower_ascii())
  for at, name in sheet.names {
    invariant sheet.names == opened.names and identical(sheet.reader, opened.reader)
    invariant sheet.other_columns
      == range_list(0, at).filter(other => not (required + optional).has(opened.names[other]))

    if not required.has(name) and not optional.has(name) {
      sheet.other_columns.push(at)
    } else if sheet.names[..at].has(name) {
      fail sheet.problem("there are two columns named {name}")
    }
  }

  for name in required {
    if not sheet.names.has(name) { fail sheet.problem("there's no column named {name}") }
  }

  prove sheet.other_columns == note_columns(sheet.names, required + optional)
  prove rows[1..] == sheet.rows_left()
  sheet
}

// Where decimals have a comma, as in Italy, spreadsheets separate cells with semicolons.
const separators: List<csv.Separator> = [',', ';', '\t', '|']

// Only the header decides, since the notes below it may hold anything. The separator that finds the
// most of `columns` there wins, and then the one that finds the most cells.
fn find_separator(text: Str, columns: [Str]) -> csv.Separator {
  separators.max_by(separator => {
    names = header_with(separator, text)
    (names.count(name => columns.has(name)), names.size)
  }) else panic("there are separators")
}

// It's empty if the header doesn't parse, as one with quotes may not with the wrong separator.
fn header_with(separator: csv.Separator, text: Str) -> List<Text> {
  var reader = csv.reader(text, separator)
  while (reader.next() catch _ { false }) {
    if reader.row.any(cell => not cell.is_blank()) { return column_names(reader.row) }
  }

  []
}

fn column_names(header: [Text]) -> List<Text> {
  header.map(name => unicode.trim(name).lower_ascii())
}

// Moves to the next row, or returns false if there is none.
pub fn Sheet.next(edit self) -> Bool {
  // No row is skipped or read twice.
  claim if succeeds {
    (old self).records_left() == if result { [@record()] + @records_left() } else { [] }
  }

  if not @next_filled_row() { return false }
  if @reader.row.size != @names.size {
    fail @problem(
      "the row has {@reader.row.size.with_noun("cell", "cells")}, but the first has {@names.size}"
    )
  }

  true
}

fn Sheet.next_filled_row(edit self) -> Bool {
  claim @names == old @names and @other_columns == old @other_columns
  claim if succeeds {
    (old self).rows_left() == if result { [@reader.row] + @rows_left() } else { [] }
  }

  loop {
    invariant not @reader.is_exact() and @rows_left() == (old self).rows_left()

    spec before = csv.table_of(@reader.remaining(), @reader.separator_byte())
    has_row = @reader.next() catch e {
      fail Problem { file: @file, line: e.line, message: "{e.kind.message()}" }
    }

    if not has_row { return false }
    if @reader.row.any(cell => has_stray_quote(cell, @separator)) {
      fail @problem(
        "a cell runs on over the next line: look for a stray quote mark, such as a ditto"
      )
    }

    spec after = csv.table_of(@reader.remaining(), @reader.separator_byte())
    prove before == [before[0]] + after
    prove as_texts(before[0]) == @reader.row
    proof filled_rows_step(before[0], after)
    if @reader.row.any(cell => not cell.is_blank()) { return true }
  }
}

// A quote mark that's typed alone, as a ditto, opens a cell that takes in every row up to the next
// one. Such a cell begins with what was meant to end it.
fn has_stray_quote(cell: Str, separator: csv.Separator) -> Bool {
  if not cell.has('\n') { return false }
  for c in cell.chars {
    if c is '\r' | '\n' or c == Char(separator) { return true }
    if not c.is_space() { break }
  }

  false
}

pub fn Sheet.has_column(self, column: Str) -> Bool {
  claim result == @record().has_column(column)

  @names.has(column)
}

pub fn Sheet.line(self) -> Int { @reader.line }

pub fn Sheet.problem(self, message: Str) -> Problem {
  Problem { file: @file, line: @line(), message }
}

// A problem with one cell of this row. `complaint` follows the cell's text, as in "isn't a date".
pub fn Sheet.bad_cell(self, column: Str, complaint: Str) -> Problem {
  @problem("{column} \"{@cell(column)}\" {complaint}")
}

// The cell without the spaces around it. An optional column that isn't there is blank.
pub fn Sheet.cell(self, column: Str) -> Str {
  claim result == @record().cell(column)

  at = @names.find(column) else return ""
  unicode.trim(@reader.row[at])
}

// A cell that holds a name or an id.
pub fn Sheet.name(self, column: Str) -> Str {
  claim if succeeds { result == @record().cell(column) }

  text = @cell(column)
  if text.is_empty() { fail @problem("{column} is blank") }
  if not is_one_line(text) {
    fail @bad_cell(column, "has a line break or another control character")
  }

  text
}

// GTFS allows no tabs or line breaks in a field.
pub fn is_one_line(text: Str) -> Bool { text.bytes.all(byte => byte >= ' ' and byte != 0x7f) }

// Whatever this row has in the columns that weren't asked for. `place` says what the row is about.
pub fn Sheet.notes(self, place: Str) -> List<Note> {
  claim result == @record().notes(place)

  var notes = List<Note>()
  for at in @other_columns {
    text = unicode.trim(@reader.row[at])
    if text.is_empty() { continue }
    column = if @names[at].is_empty() { "column {at + 1}" } else { @names[at] }
    notes.push(Note { column, text, place })
  }

  notes
}
