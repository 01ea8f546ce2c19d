// Reads a CSV file whose first row names its columns, and says where any problem is.
import csv
import unicode

// A file's contents, and the name by which its problems are reported.
pub data Source { name: Text, text: Text }

pub data Problem { file: Text, line: Int?, message: Text }

pub fn Problem.describe(self) -> Text {
  if @line is some(line) { "{@file}:{line}: {@message}" } else { "{@file}: {@message}" }
}

// Something that the operator wrote in a column that the planner has no field for.
pub data Note { column: Text, text: Text, place: Text }

pub type Sheet {
  file: Str,
  reader: csv.Reader,
  names: List<Text> = [],
  other_columns: List<Size> = [],
}

// Columns are found by name, in any order and any case. Those that aren't listed here hold notes.
pub fn open(source: Source, required: [Str], optional: [Str] = []) -> Sheet {
  // Where decimals have a comma, as in Italy, spreadsheets separate cells with semicolons.
  var sheet = Sheet {
    file: source.name,
    reader: csv.reader(source.text, csv.guess_separator(source.text)),
  }

  if not sheet.next_filled_row() {
    fail Problem { file: source.name, line: none, message: "it's empty" }
  }

  sheet.names = sheet.reader.row.map(name => unicode.trim(name).lower_ascii())
  for at, name in sheet.names {
    if not required.has(name) and not optional.has(name) {
      sheet.other_columns.push(at)
    } else if sheet.names[..at].has(name) {
      fail sheet.problem("there are two columns named {name}")
    }
  }

  for name in required {
    if not sheet.names.has(name) { fail sheet.problem("there's no column named {name}") }
  }

  sheet
}

// Moves to the next row, or returns false if there is none.
pub fn Sheet.next(edit self) -> Bool {
  if not @next_filled_row() { return false }
  if @reader.row.size != @names.size {
    fail @problem(
      "the row has {@reader.row.size.with_noun("cell", "cells")}, but the first has {@names.size}"
    )
  }

  true
}

fn Sheet.next_filled_row(edit self) -> Bool {
  loop {
    has_row = @reader.next() catch e {
      fail Problem { file: @file, line: e.line, message: "{e.kind.message()}" }
    }

    if not has_row { return false }
    if @reader.row.any(cell => not cell.is_blank()) { return true }
  }
}

pub fn Sheet.has_column(self, column: Str) -> Bool { @names.has(column) }

pub fn Sheet.line(self) -> Int { @reader.line }

pub fn Sheet.problem(self, message: Str) -> Problem {
  Problem { file: @file, line: @line(), message }
}

// A problem with one cell of this row. `complaint` follows the cell's text, as in "isn't a date".
pub fn Sheet.bad_cell(self, column: Str, complaint: Str) -> Problem {
  @problem("{column} \"{@cell(column)}\" {complaint}")
}

// The cell without the spaces around it. An optional column that isn't there is blank.
pub fn Sheet.cell(self, column: Str) -> Str {
  at = @names.find(column) else return ""
  unicode.trim(@reader.row[at])
}

// A cell that holds a name or an id.
pub fn Sheet.name(self, column: Str) -> Str {
  text = @cell(column)
  if text.is_empty() { fail @problem("{column} is blank") }
  if not is_one_line(text) {
    fail @bad_cell(column, "has a line break or another control character")
  }

  text
}

// GTFS allows no tabs or line breaks in a field.
pub fn is_one_line(text: Str) -> Bool { text.bytes.all(byte => byte >= ' ' and byte != 0x7f) }

// Whatever this row has in the columns that weren't asked for. `place` says what the row is about.
pub fn Sheet.notes(self, place: Str) -> List<Note> {
  var notes = List<Note>()
  for at in @other_columns {
    text = unicode.trim(@reader.row[at])
    if text.is_empty() { continue }
    column = if @names[at].is_empty() { "column {at + 1}" } else { @names[at] }
    notes.push(Note { column, text, place })
  }

  notes
}
