import csv

// Each row's id, size and notes, or else the first problem.
fn outcome(text: Str) -> Text {
  source = Source { name: "in.csv", text }
  var rows = List<Text>()
  {
    var sheet = open(source, ["id"], ["size"])
    while sheet.next() {
      notes = sheet.notes("here").map(note => " {note.column}={note.text}").join("")
      rows.push("{sheet.name("id")}/{sheet.cell("size")}{notes}")
    }
  } catch problem {
    return problem.describe()
  }

  rows.join("; ")
}

test "columns are found by name, and an optional one may be missing" {
  expect outcome("size,id\n1,a\n2,b\n") == "a/1; b/2"
  expect outcome("id\na") == "a/"
}

test "a spreadsheet's export is read as it comes" {
  expect outcome("\u{feff}ID; Size;;\r\n a ;1,5;;\r\n;;;\r\n\r\nb;2;;\r\n") == "a/1,5; b/2"
}

test "a header is found below blank rows, and is blamed for the right mistake" {
  expect outcome(";;\n\n\"a, b, c\";\"id\"\n;1\n") == "1/"
  expect outcome("\"size\";\"name\"\n") == "in.csv:1: there's no column named id"
}

test "every other column holds notes, even one with no name or a repeated one" {
  expect outcome("id,note,note,\na,tide,fog,x\nb,,,\n") == "a/ note=tide note=fog column 4=x; b/"
}

test "a problem says where it is" {
  expect outcome("") == "in.csv: it's empty"
  expect outcome("size\n1\n") == "in.csv:1: there's no column named id"
  expect outcome("id,size,Size\n") == "in.csv:1: there are two columns named size"
  expect outcome("id,size\na,1\nb\n") == "in.csv:3: the row has 1 cell, but the first has 2"
  expect outcome("id,size\n,1\n") == "in.csv:2: id is blank"
  expect outcome("id,size\n\"a\nb\",1\n")
    == "in.csv:2: id \"a\nb\" has a line break or another control character"
  expect outcome("id,size\na,\"1\n").starts_with("in.csv:2: ")
}

// Pieces of text that could be taken for a cell's or a row's end.
table Piece  | text: Str {
  comma      | "a, b"
  decimal    | "1,5"
  semicolon  | "a; b"
  bar        | "a|b"
  tab        | "a\tb"
  quote      | "\""
  line_break | "a\nb"
}

fn joined(pieces: [Piece]) -> Text { pieces.map(piece => piece.text).join("") }

test "whatever a sheet's notes and their heading hold, its cells are read as written" (
  heading: List<Piece>,
  notes: List<List<Piece>>,
) {
  var out = csv.Writer.for_programs(each(',', ';', '\t', '|'))
  out.write_row([joined(heading), "id"])
  for at, note in notes { out.write_row([joined(note), "{at}"]) }

  source = Source { name: "in.csv", text: out.take_text() }
  var sheet = open(source, ["id"])
  for at, note in notes {
    expect sheet.next() and sheet.name("id") == "{at}"
    expect sheet.notes("here").map(found => found.text).join("") == joined(note)
  }

  expect not sheet.next()
}

// What someone might type as a note, with no thought for CSV's quoting.
table Typed    | text: Str {
  ditto        | "\""
  spaced_ditto | "\" "
  blank        | ""
  word         | "fog"
}

type TypedRows = List<(Typed, Typed)> where 2 <= it.size <= 5

// The first row is the header.
test "a sheet with ditto marks anywhere is refused, or has every row that was typed" (
  notes: TypedRows,
) {
  separator = each(",", ";", "\t", "|")
  ids = List.filled_by(notes.size, at => if at == 0 { "id" } else { "{at}" })
  lines =
    List.filled_by(notes.size, at => [notes[at].0.text, ids[at], notes[at].1.text].join(separator))
  source = Source { name: "in.csv", text: lines.join(each("\n", "\r\n")) }
  var found: List<Text> = ["id"]
  {
    var sheet = open(source, ["id"])
    while sheet.next() { found.push(sheet.name("id")) }
  } catch _ {
    return
  }

  expect found == ids
}

table Padding | text: Str {
  nothing     | ""
  spaces      | "  "
  no_break    | "\u{a0}"
}

test "a cell of several lines is a mistake just if it begins with a line break or the separator" (
  padding: Padding,
  rest: List<Piece>,
) {
  separator: csv.Separator = each(',', ';', '\t', '|')
  first = each("\n", "\r\n", ",", ";", "\t", "|", "\"", "a")
  cell = "{padding.text}{first}{joined(rest)}."

  // The cell's row begins on line 4, and the cell on line 5.
  var out = csv.Writer.for_programs(separator)
  out.write_row(["id", "note", "note"])
  out.write_row(["1", "a\nb", ""])
  out.write_row(["2", "a\nb", cell])

  found = outcome(out.take_text())
  if first.has('\n') or (first[0] == separator and rest.has(:line_break)) {
    expect found.starts_with("in.csv:4: ") and found.contains("stray quote mark")
  } else {
    expect found == "1/ note=a\nb; 2/ note=a\nb note={unicode.trim(cell)}"
  }
}

test "a ditto mark is refused in the header, in a blank row, and before cells are counted" {
  (text, line) =
    each(("id,\"\na,\"\nb,", 1), ("id,note\n,\"\n\"\na,", 2), ("id,note\n\",\na,\"", 2))
  expect outcome(text).starts_with("in.csv:{line}: ") and outcome(text).contains("stray quote mark")
}
