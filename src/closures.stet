// Reads the operator's closures: where and when a tide or fog limits what passengers may do.
import time
import zone { Zone }
import ./clock
import ./landings { Landing }
import ./sailings { Boarding }
import ./sheet { Note, Sheet, Source }

// It includes `from`, and excludes `until`.
pub data Closure {
  line: Int,
  landing: Text?,  // none for every landing
  route: Text?,    // none for every route
  from: Moment,
  until: Moment,
  allows: Boarding,
}

pub data Closures { in_file: List<Closure> = [], notes: List<Note> = [] }

// `routes` are those in the list of sailings.
pub fn read(
  source: Source,
  known: Map<Text, Landing>,
  routes: Set<Text>,
  local_zone: Zone,
) -> Closures {
  var rows =
    sheet.open(source, required: ["landing", "from", "until", "boarding"], optional: ["route"])
  var closures = Closures {}
  while rows.next() {
    closures.in_file.push(read_closure(rows, known, routes, local_zone))
    closures.notes += rows.notes(place(rows))
  }

  closures
}

fn read_closure(
  row: Sheet,
  known: Map<Text, Landing>,
  routes: Set<Text>,
  local_zone: Zone,
) -> Closure {
  landing = unless_blank(row.cell("landing"))
  if landing is some(id) and not known.has(id) {
    fail row.bad_cell("landing", "isn't in the list of landings")
  }

  route = unless_blank(row.cell("route"))
  if route is some(name) and not routes.has(name) {
    fail row.bad_cell("route", "isn't in the list of sailings")
  }

  from = read_moment(row, "from", local_zone)
  until = read_moment(row, "until", local_zone)
  if until <= from { fail row.bad_cell("until", "isn't later than from") }

  allows = landings.read_boarding(row) else fail row.problem("boarding is blank")
  Closure { line: row.line(), landing, route, from, until, allows }
}

fn unless_blank(cell: Str) -> Text? {
  if cell.is_empty() { none } else { Text(cell) }
}

// The date is the calendar's and not a service day, so the day's start plays no part.
fn read_moment(row: Sheet, column: Str, local_zone: Zone) -> Moment {
  (date_text, time_text) = row.cell(column).cut(' ')
  if time.Date.parse(date_text) is some(date)
      and clock.parse(time_text else "") is some(written)
      and written.minute < clock.minutes_per_day {
    return clock.moment_at(local_zone, date.day_number(), written) catch problem {
      fail row.bad_cell(column, problem.explanation())
    }
  }

  fail row.bad_cell(column, "isn't a date and a time from 00:00 to 23:59, such as 2027-01-09 09:15")
}

// What a row's notes are about.
fn place(row: Sheet) -> Text {
  route = if row.cell("route").is_empty() { "" } else { "{row.cell("route")} at " }
  landing = if row.cell("landing").is_empty() { "every landing" } else { row.cell("landing") }
  "{route}{landing} from {row.cell("from")} until {row.cell("until")}"
}
