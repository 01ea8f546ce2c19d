import csv

// Each row's id, size and notes, or else the first problem.
fn outcome(text: Str) -> Text {
  source = Source { name: "in.csv", text }
  var rows = List<Text>()
  {
    var sheet = open(source, ["id"], ["size"])
    while sheet.next() {
      notes = sheet.notes("here").map(note => " {note.column}={note.text}").join("")
      rows.push("{sheet.name("id")}/{sheet.cell("size")}{notes}")
    }
  } catch problem {
    return problem.describe()
  }

  rows.join("; ")
}

test "columns are found by name, and an optional one may be missing" {
  expect outcome("size,id\n1,a\n2,b\n") == "a/1; b/2"
  expect outcome("id\na") == "a/"
}

test "a spreadsheet's export is read as it comes" {
  expect outcome("\u{feff}ID; Size;;\r\n a ;1,5;;\r\n;;;\r\n\r\nb;2;;\r\n") == "a/1,5; b/2"
}

test "a header is found below blank rows, and is blamed for the right mistake" {
  expect outcome(";;\n\n\"a, b, c\";\"id\"\n;1\n") == "1/"
  expect outcome("\"size\";\"name\"\n") == "in.csv:1: there's no column named id"
}

test "every other column holds notes, even one with no name or a repeated one" {
  expect outcome("id,note,note,\na,tide,fog,x\nb,,,\n") == "a/ note=tide note=fog column 4=x; b/"
}

test "a problem says where it is" {
  expect outcome("") == "in.csv: it's empty"
  expect outcome("size\n1\n") == "in.csv:1: there's no column named id"
  expect outcome("id,size,Size\n") == "in.csv:1: there are two columns named size"
  expect outcome("id,size\na,1\nb\n") == "in.csv:3: the row has 1 cell, but the first has 2"
  expect outcome("id,size\n,1\n") == "in.csv:2: id is blank"
  expect outcome("id,size\n\"a\nb\",1\n")
    == "in.csv:2: id \"a\nb\" has a line break or another control character"
  expect outcome("id,size\na,\"1\n").starts_with("in.csv:2: ")
}

// Pieces of text that could be taken for a cell's or a row's end.
table Piece  | text: Str {
  comma      | "a, b"
  decimal    | "1,5"
  semicolon  | "a; b"
  bar        | "a|b"
  tab        | "a\tb"
  quote      | "\""
  line_break | "a\nb"
}

fn joined(pieces: [Piece]) -> Text { pieces.map(piece => piece.text).join("") }

test "whatever a sheet's notes and their heading hold, its cells are read as written" (
  heading: List<Piece>,
  notes: List<List<Piece>>,
) {
  var out = csv.Writer.for_programs(each(',', ';', '\t', '|'))
  out.write_row([joined(heading), "id"])
  for at, note in notes { out.write_row([joined(note), "{at}"]) }

  source = Source { name: "in.csv", text: out.take_text() }
  var sheet = open(source, ["id"])
  for at, note in notes {
    expect sheet.next() and sheet.name("id") == "{at}"
    expect sheet.notes("here").map(found => found.text).join("") == joined(note)
  }

  expect not sheet.next()
}
