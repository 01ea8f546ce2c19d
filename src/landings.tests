fn read_rows(rows: Str) -> Landings {
  read(Source {
    name: "landings.csv",
    text: "landing,name,latitude,longitude,boarding,note\n{rows}",
  })
}

fn problem_in(rows: Str) -> Text {
  _ = read_rows(rows) catch problem { return problem.describe() }
  "none"
}

test "a landing has a place, a restriction and perhaps a note" {
  landings = read_rows("MUR,Murano,45.4520,\"12,35\",Drop-off,Steep steps\nX,Pole,-90,180,,\n")
  expect landings.by_id == Map.of_pairs([
    (
      "MUR",
      Landing {
        name: "Murano",
        latitude: "45.4520",
        longitude: "12.35",
        boarding: drop_off_only,
        is_on_request: false,
      },
    ),
    (
      "X",
      Landing {
        name: "Pole",
        latitude: "-90",
        longitude: "180",
        boarding: unrestricted,
        is_on_request: false,
      },
    ),
  ])
  expect landings.notes == [Note { column: "note", text: "Steep steps", place: "landing MUR" }]
}

test "an Italian spreadsheet can have a note of several lines" {
  text = """
    landing;name;latitude;longitude;boarding;note
    AIR;Aeroporto;45,50;12,33;;
    MUR;Murano;45,45;12,35;drop-off;"Acqua alta:
    sopra 110 cm, passerelle
    sopra 130 cm, chiuso"
    SMA;San Marco;45,43;12,33;;
    """
  landings = read(Source { name: "landings.csv", text })
  expect landings.by_id.keys() == ["AIR", "MUR", "SMA"]
  expect landings.notes.map(note => note.text)
    == ["Acqua alta:\nsopra 110 cm, passerelle\nsopra 130 cm, chiuso"]
}

test "each restriction's word reads back" (boarding: Boarding) {
  expect read_rows("A,A,0,0,{boarding_word(boarding)},").by_id.values()[0].boarding == boarding
}

test "a coordinate is a plain number in range" {
  text = each("", "90.1", "-91", "1e1", "NaN", "45.", ".5", "--1", "45N")
  expect problem_in("A,A,{text},0,,")
    == "landings.csv:2: latitude \"{text}\" isn't a number of degrees from -90 to 90"
}

test "a repeated landing and an unknown restriction are refused" {
  expect problem_in("A,A,0,0,,\nA,B,0,0,,") == "landings.csv:3: landing \"A\" is listed twice"
  expect problem_in("A,A,0,0,dropoff,")
    == "landings.csv:2: boarding \"dropoff\" isn't both, drop-off, pick-up or neither"
}

fn read_with_request(cell: Str) -> Landings {
  read(Source {
    name: "landings.csv",
    text: "landing,name,latitude,longitude,boarding,Request\nA,A,0,0,,{cell}",
  })
}

test "yes marks a landing, no or a blank doesn't, and neither is a note" {
  (cell, is_marked) = each(
    ("yes", true),
    ("YES", true),
    (" Yes ", true),
    ("no", false),
    ("NO", false),
    ("", false),
    (" ", false),
  )
  landings = read_with_request(cell)
  expect landings.by_id.values()[0].is_on_request == is_marked
  expect landings.notes.is_empty()
}

test "a request that isn't yes, no or blank is refused" {
  cell = each("y", "sì", "1", "true", "yes please", "none")
  expect read_with_request(cell) fails sheet.Problem { line: some(2), .. }
}
