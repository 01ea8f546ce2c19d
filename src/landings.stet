// Reads the operator's landings: where each one is, and what passengers may do there.
import ./sailings { Boarding, drop_off_only, pick_up_only, unrestricted }
import ./sheet { Note, Record, Sheet, Source }

// The coordinates are kept as text, so that the planner gets the digits that were given.
pub data Landing {
  name: Text,
  latitude: Text,
  longitude: Text,
  boarding: Boarding,
  is_on_request: Bool,  // a boat only comes alongside if somebody has asked
}

pub data Landings { by_id: Map<Text, Landing>, notes: List<Note> }

// The rows of a landings file. Only these columns reach the tables.
pub spec fn records(source: Source) -> [Record] {
  sheet.records(source, ["landing", "name", "latitude", "longitude", "boarding", "request"])
}

spec fn is_read_from(by_id: Map<Text, Landing>, row: Record) -> Bool {
  by_id.get(row.cell("landing")) is some(landing)
    and landing.name == row.cell("name")
    and landing.boarding
      == (written_boarding(row) else Boarding { picks_up: true, drops_off: true })
    and landing.is_on_request == (row.cell("request").lower_ascii() == "yes")
    and row.cell("request").lower_ascii()[..] is "yes" | "no" | ""
}

// What a row's boarding column allows, or none if it's blank.
pub spec fn written_boarding(row: Record) -> Boarding? {
  word = row.cell("boarding").lower_ascii()
  if word == "" { return none }
  Boarding {
    picks_up: word == "both" or word == "pick-up",
    drops_off: word == "both" or word == "drop-off",
  }
}

spec fn notes_in(rows: [Record]) -> [Note] {
  rows.flat_map(row => row.notes("landing {row.cell("landing")}"))
}

pub fn read(source: Source) -> Landings {
  // Each row is one landing, with the restriction and the mark that are written there.
  claim if succeeds {
    result.by_id.size == records(source).size
      and every row in records(source) { is_read_from(result.by_id, row) }
  }

  claim if succeeds { result.notes == notes_in(records(source)) }

  // The boarding column has to be there even if it's blank, or a misspelled one would be taken for
  // notes, and its restrictions lost.
  var rows = sheet.open(
    source,
    required: ["landing", "name", "latitude", "longitude", "boarding"],
    optional: ["request"],
  )
  var landings = Landings { by_id: Map(), notes: [] }
  spec all = records(source)
  prove rows.records_left() == all
  while rows.next() {
    spec done = landings.by_id.size

    invariant done <= all.size and rows.records_left() == all[done..]
    invariant every row in all[..done] { is_read_from(landings.by_id, row) }
    invariant landings.notes == notes_in(all[..done])

    prove done < all.size and rows.record() == all[done] and rows.records_left() == all[done + 1..]
    id = rows.name("landing")
    if landings.by_id.has(id) { fail rows.bad_cell("landing", "is listed twice") }
    landings.by_id[id] = Landing {
      name: rows.name("name"),
      latitude: read_degrees(rows, "latitude", 90),
      longitude: read_degrees(rows, "longitude", 180),
      boarding: read_boarding(rows) else unrestricted,
      is_on_request: read_request(rows),
    }

    landings.notes += rows.notes("landing {id}")
  }

  landings
}

fn read_degrees(row: Sheet, column: Str, limit: Int) -> Text {
  text = row.cell(column).replace(",", ".")
  (whole, fraction) = text.trim_prefix("-").cut('.')
  is_decimal = is_digits(whole) and is_digits(fraction else "0")
  if is_decimal and text.to_float() is some(degrees) and degrees.abs() <= F64(limit) { return text }
  fail row.bad_cell(column, "isn't a number of degrees from -{limit} to {limit}")
}

fn is_digits(text: Str) -> Bool {
  not text.is_empty() and text.bytes.all(byte => byte.is_digit())
}

fn read_request(row: Sheet) -> Bool {
  match row.cell("request").lower_ascii()[..] {
    "yes" => true
    "no" | "" => false
    else => fail row.bad_cell("request", "isn't yes or no")
  }
}

// Reads a row's boarding column, or returns none if it's blank.
pub fn read_boarding(row: Sheet) -> Boarding? {
  claim if succeeds { result == written_boarding(row.record()) }

  match row.cell("boarding").lower_ascii()[..] {
    "" => none
    "both" => unrestricted
    "drop-off" => drop_off_only
    "pick-up" => pick_up_only
    "neither" => Boarding { picks_up: false, drops_off: false }
    else => fail row.bad_cell("boarding", "isn't both, drop-off, pick-up or neither")
  }
}

pub fn boarding_word(boarding: Boarding) -> Str {
  match (boarding.picks_up, boarding.drops_off) {
    (true, true) => "both"
    (false, true) => "drop-off"
    (true, false) => "pick-up"
    (false, false) => "neither"
  }
}

// What passengers may do at one call, given what its row asks for. A row can add a restriction to
// its landing's, and the result is none if it tries to lift one.
pub fn boarding_at(landing: Boarding, asked: Boarding?) -> Boarding? {
  claim if asked is none { result == landing }
  claim if asked is some(wanted) {
    lifts =
      (wanted.picks_up and not landing.picks_up) or (wanted.drops_off and not landing.drops_off)
    if lifts { result is none } else { result == wanted }
  }

  wanted = asked else return landing
  both_allow = Boarding {
    picks_up: wanted.picks_up and landing.picks_up,
    drops_off: wanted.drops_off and landing.drops_off,
  }

  if both_allow == wanted { wanted } else { none }
}
