// Reads the operator's closures: where and when a tide or fog limits what passengers may do.
import time
import zone { Zone }
import ./clock
import ./landings { Landing }
import ./sailings { Boarding }
import ./sheet { Note, Record, Sheet, Source }

// It includes `from`, and excludes `until`.
pub data Closure {
  line: Int,
  landing: Text?,  // none for every landing
  route: Text?,    // none for every route
  from: Moment,
  until: Moment,
  allows: Boarding,
}

pub data ClosureFile { closures: List<Closure> = [], notes: List<Note> = [] }

// The rows of a file of closures. Any column but these holds notes.
spec fn records(source: Source) -> [Record] {
  sheet.records(source, ["landing", "from", "until", "boarding", "route"])
}

spec fn is_read_from(closure: Closure, row: Record, local_zone: Zone) -> Bool {
  is_choice(closure.landing, row.cell("landing"))
    and is_choice(closure.route, row.cell("route"))
    and is_moment_in(row.cell("from"), closure.from, local_zone)
    and is_moment_in(row.cell("until"), closure.until, local_zone)
    and closure.from < closure.until
    and landings.written_boarding(row) == closure.allows
}

spec fn is_choice(only: Text?, cell: Str) -> Bool {
  if cell == "" { only is none } else { only is some(name) and name == cell }
}

// Whether the clocks read a cell's time at a moment, on the cell's own date.
spec fn is_moment_in(cell: Str, moment: Moment, local_zone: Zone) -> Bool {
  (date_text, time_text) = cell.cut(' ')
  time.Date.parse(date_text) is some(date)
    and clock.parse(time_text else "") is some(written)
    and written.minute < 24 * 60
    and if clock.is_in_proved_years(date.day_number()) {
      written.is_moment(local_zone, date.day_number(), moment)
    }
}

spec fn notes_in(rows: [Record]) -> [Note] { rows.flat_map(row => row.notes(place_of(row))) }

spec fn place_of(row: Record) -> Text {
  route = if row.cell("route") == "" { "" } else { "{row.cell("route")} at " }
  landing = if row.cell("landing") == "" { "every landing" } else { row.cell("landing") }
  "{route}{landing} from {row.cell("from")} until {row.cell("until")}"
}

// `routes` are those in the list of sailings.
pub fn read(
  source: Source,
  known: Map<Text, Landing>,
  routes: Set<Text>,
  local_zone: Zone,
) -> ClosureFile {
  // Each row is one closure, with the landing, route, times and restriction that are written there.
  claim if succeeds {
    result.closures.size == records(source).size and every at, closure in result.closures {
      is_read_from(closure, records(source)[at], local_zone)
    }
  }

  claim if succeeds { result.notes == notes_in(records(source)) }

  var rows =
    sheet.open(source, required: ["landing", "from", "until", "boarding"], optional: ["route"])
  var file = ClosureFile {}
  spec all = records(source)
  while rows.next() {
    spec done = file.closures.size

    invariant done <= all.size and rows.records_left() == all[done..]
    invariant file.notes == notes_in(all[..done])

    file.closures.push(read_closure(rows, known, routes, local_zone))
    file.notes += rows.notes(place(rows))
  }

  file
}

fn read_closure(
  row: Sheet,
  known: Map<Text, Landing>,
  routes: Set<Text>,
  local_zone: Zone,
) -> Closure {
  claim if succeeds { is_read_from(result, row.record(), local_zone) }

  landing = unless_blank(row.cell("landing"))
  if landing is some(id) and not known.has(id) {
    fail row.bad_cell("landing", "isn't in the list of landings")
  }

  route = unless_blank(row.cell("route"))
  if route is some(name) and not routes.has(name) {
    fail row.bad_cell("route", "isn't in the list of sailings")
  }

  from = read_moment(row, "from", local_zone)
  until = read_moment(row, "until", local_zone)
  if until <= from { fail row.bad_cell("until", "isn't later than from") }

  allows = landings.read_boarding(row) else fail row.problem("boarding is blank")
  Closure { line: row.line(), landing, route, from, until, allows }
}

fn unless_blank(cell: Str) -> Text? {
  if cell.is_empty() { none } else { Text(cell) }
}

// The date is the calendar's and not a service day, so the day's start plays no part.
fn read_moment(row: Sheet, column: Str, local_zone: Zone) -> Moment {
  claim if succeeds { is_moment_in(row.record().cell(column), result, local_zone) }

  (date_text, time_text) = row.cell(column).cut(' ')
  if time.Date.parse(date_text) is some(date)
      and clock.parse(time_text else "") is some(written)
      and written.minute < clock.minutes_per_day {
    return clock.moment_at(local_zone, date.day_number(), written) catch problem {
      fail row.bad_cell(column, problem.explanation())
    }
  }

  fail row.bad_cell(column, "isn't a date and a time from 00:00 to 23:59, such as 2027-01-09 09:15")
}

// What a row's notes are about.
fn place(row: Sheet) -> Text {
  claim result == place_of(row.record())

  route = if row.cell("route").is_empty() { "" } else { "{row.cell("route")} at " }
  landing = if row.cell("landing").is_empty() { "every landing" } else { row.cell("landing") }
  "{route}{landing} from {row.cell("from")} until {row.cell("until")}"
}
