// Reads and writes the operator's list of sailings, which has a row for each call at a landing.
import csv
import time
import zone { Zone }
import ./clock { DayStart, WrittenTime }
import ./landings { Landing }
import ./sailings { Boarding, Call, Day, Minute, Offset, Pattern, Sailing }
import ./sheet { Note, Problem, Record, Sheet, Source }

part listing_spec

pub data Listing {
  sailings: List<Sailing>,      // in the order of their first rows
  first_call_lines: List<Int>,  // one for each sailing, in that order
  notes: List<Note>,
  read_as_after_midnight: Int,  // sailings that were listed as leaving before the day starts
  // The first call's line, for each of those that may continue the evening before's sailing.
  doubtful_lines: List<Int>,
  // The first call's line, for each sailing with over three hours between two calls.
  long_leg_lines: List<Int>,
  // For the claims: the rows in the file's order, and which of them each sailing was made from.
  rows: ProofOnly<List<KeyedRow>>,
  origins: ProofOnly<List<Origin>>,
}

// The rows that agree in all three are one sailing.
data SailingKey { day: Day, route: Text, label: Text }

fn SailingKey.describe(self) -> Text { "{time.Date.from_day_number(@day)} {@route} {@label}" }

data Row {
  line: Int,
  position: Int,
  landing: Text,
  arrival: WrittenTime,
  departure: WrittenTime,
  boarding: Boarding,
}

data Rows {
  by_sailing: Map<SailingKey, List<Row>>,
  notes: List<Note>,
  has_call_numbers: Bool,
  in_file: ProofOnly<List<KeyedRow>>,
}

// A problem that only shows once a sailing's rows are together.
data BadCall { line: Int, message: Text }

pub fn read(
  source: Source,
  known: Map<Text, Landing>,
  local_zone: Zone,
  day_start: DayStart,
) -> Listing {
  // Each row of the file becomes exactly one call of exactly one sailing, and there are no others.
  claim if succeeds {
    are_read_from(result.rows, records(source), known)
      and are_made_from(result.origins, result.rows, local_zone, day_start)
      and is_permutation(result.sailings, result.origins.map(origin => origin.sailing))
  }

  // No call is lost or made up.
  claim if succeeds { count_calls(result.sailings) == records(source).size }

  // Nobody is told to board or get off where the landing doesn't allow it.
  claim if succeeds {
    every sailing in result.sailings { obeys_landings(sailing, known) }
  }

  // One stop is never published as two calls, of which one could allow what the other forbids.
  claim if succeeds {
    every sailing in result.sailings { moves_on(sailing.pattern.calls) }
  }

  // Each sailing with over three hours between two calls is counted once, and no other is.
  claim if succeeds {
    result.long_leg_lines == lines_with_long_gaps(result.origins, local_zone)
  }

  claim if succeeds { result.notes == notes_in(records(source)) }

  var rows = read_rows(source, known)
  if rows.by_sailing.is_empty() {
    fail Problem { file: source.name, line: none, message: "it lists no sailings" }
  }

  sort_calls(edit rows.by_sailing)
  var sailings = List<Sailing>(), read_as_after_midnight = 0, doubtful_lines = List<Int>()
  var first_call_lines = List<Int>(), long_leg_lines = List<Int>()
  spec groups = rows.by_sailing.entry_list()
  spec var origins = List<Origin>()
  for key, calls in rows.by_sailing {
    invariant sailings.size == origins.size
      and origins.size <= groups.size
      and _rest.entry_list() == groups[origins.size..]
    invariant every at in 0..origins.size {
      origins[at].key == groups[at].key
        and origins[at].rows == groups[at].value
        and origins[at].sailing == sailings[at]
        and is_assembled(origins[at], local_zone, day_start)
    }

    sailing = assemble(key, calls, local_zone, day_start) catch bad {
      fail Problem { file: source.name, line: bad.line, message: "{key.describe()}: {bad.message}" }
    }

    prove has_long_leg(sailing.pattern.calls) == has_long_gap(sailing, local_zone) by {
      legs_are_elapsed(sailing, local_zone)
    }

    proof long_gaps_step(origins, Origin { key, rows: calls, sailing }, local_zone)
    spec origins = origins + [Origin { key, rows: calls, sailing }]
    if has_long_leg(sailing.pattern.calls) { long_leg_lines.push(calls[0].line) }
    sailings.push(sailing)
    first_call_lines.push(calls[0].line)
    if calls[0].departure.minute < day_start {
      read_as_after_midnight += 1
      if ends_the_evening_before(rows.by_sailing, key) { doubtful_lines.push(calls[0].line) }
    }

    if rows.has_call_numbers and carries_on_numbering(rows.by_sailing, key, calls[0], day_start) {
      fail Problem {
        file: source.name,
        line: calls[0].line,
        message: "{key.describe()}: {numbers_carry_on}",
      }
    }
  }

  prove every keyed in rows.in_file { rows.by_sailing.has(keyed.key) }
  prove every keyed in rows.in_file { origins.any(origin => origin.key == keyed.key) } by {
    if groups.find_where(group => group.key == keyed.key) is some(at) {
      prove origins[at].key == keyed.key
    }
  }

  prove are_made_from(origins, rows.in_file, local_zone, day_start)
  prove count_calls(sailings) == groups.sum(group => group.value.size)
  prove every origin in origins { obeys_landings(origin.sailing, known) } by {
    rows_are_allowed(origin, rows.in_file, records(source), known)
  }

  Listing {
    sailings,
    first_call_lines,
    notes: rows.notes,
    read_as_after_midnight,
    doubtful_lines,
    long_leg_lines,
    rows: rows.in_file,
    origins: proof_only(origins),
  }
}

fn sort_calls(edit by_sailing: Map<SailingKey, List<Row>>) {
  claim by_sailing.keys() == (old by_sailing).keys()
  claim by_sailing.values().sum(calls => calls.size)
    == (old by_sailing).values().sum(calls => calls.size)
  claim every at, group in by_sailing.entry_list() {
    was = (old by_sailing).entry_list()[at]
    group.key == was.key and is_permutation(group.value, was.value) and is_in_order(group.value)
  }

  for _, edit calls in by_sailing { calls.sort_by(call => call.position) }
}

fn read_rows(source: Source, known: Map<Text, Landing>) -> Rows {
  claim if succeeds { are_read_from(result.in_file, records(source), known) }
  claim if succeeds { is_grouped(result.by_sailing, result.in_file) }
  claim if succeeds { result.notes == notes_in(records(source)) }

  // As for landings, a misspelled boarding column mustn't be taken for notes.
  var rows = sheet.open(
    source,
    required: ["date", "route", "sailing", "landing", "departure", "boarding"],
    optional: ["arrival", "call"],
  )
  var by_sailing = Map<SailingKey, List<Row>>(), notes = List<Note>(), done = 0
  spec all = records(source)
  spec var in_file = List<KeyedRow>()
  prove rows.records_left() == all
  while rows.next() {
    invariant 0 <= done <= all.size and rows.records_left() == all[done..]
    invariant are_read_from(in_file, all[..done], known)
    invariant is_grouped(by_sailing, in_file)
    invariant notes == notes_in(all[..done])

    prove done < all.size and rows.record() == all[done] and rows.records_left() == all[done + 1..]
    key = read_key(rows)
    row = read_row(rows, done, known)
    prove "{time.Date.from_day_number(key.day)}" == all[done].cell("date") by {
      if time.Date.parse(all[done].cell("date")) is some(date) { time.epoch_day_round_trip(date) }
    }

    place = "{key.describe()} at {row.landing}"
    prove place == place_of(all[done])
    notes += rows.notes(place)
    prove every other: SailingKey {
      rows_with(other, in_file + [KeyedRow { key, row }])
        == rows_with(other, in_file) + if other == key { [row] } else { [] }
    }

    prove if not by_sailing.has(key) { rows_with(key, in_file).is_empty() }
    spec in_file = in_file + [KeyedRow { key, row }]
    by_sailing.get_or_insert(key, []).push(row)
    done += 1
  }

  Rows {
    by_sailing,
    notes,
    has_call_numbers: rows.has_column("call"),
    in_file: proof_only(in_file),
  }
}

// A list that changes the date at midnight cuts a sailing in two, and the second part is published
// a day late. Two separate boats can have the same times, so this is only grounds for a warning.
fn ends_the_evening_before(by_sailing: Map<SailingKey, List<Row>>, key: SailingKey) -> Bool {
  day = Day.of(key.day - 1) else return false
  rows = by_sailing.get(SailingKey { ..key, day }) else return false
  row = rows.last() else return false
  [row.arrival, row.departure].any(written => 12 * 60 <= written.minute < 24 * 60)
}

// Two sailings with one date, route and label are read as one, with a gap in the middle. A slow
// crossing looks the same, so this too is only grounds for a warning.
fn has_long_leg(calls: [Call]) -> Bool {
  for at in 1..calls.size {
    if calls[at].arrival - calls[at - 1].departure > 3 * 60 { return true }
  }

  false
}

const numbers_carry_on: Str = "its call numbers carry on from the date before's sailing: give it that date, or if it's a separate one, give it another label"

// Call numbers show such a cut whenever the day starts. Any of the date before's calls may be the
// one before the cut, since on a nightly boat that date has the previous night's end as well.
fn carries_on_numbering(
  by_sailing: Map<SailingKey, List<Row>>,
  key: SailingKey,
  first: Row,
  day_start: DayStart,
) -> Bool {
  day = Day.of(key.day - 1) else return false
  rows = by_sailing.get(SailingKey { ..key, day }) else return false
  rows.any(row => {
    minutes_apart = 24 * 60 + first.departure.minute - row.departure.as_first(day_start).minute
    row.position < first.position and 0 <= minutes_apart < 12 * 60
  })
}

fn read_key(row: Sheet) -> SailingKey {
  claim if succeeds { is_key_of(result, row.record()) }

  date = time.Date.parse(row.cell("date"))
    else fail row.bad_cell("date", "isn't a date such as 2027-07-17")
  SailingKey { day: date.day_number(), route: row.name("route"), label: row.name("sailing") }
}

// `index` counts the rows above this one.
fn read_row(row: Sheet, index: Int, known: Map<Text, Landing>) -> Row {
  claim if succeeds { is_row_of(result, row.record(), index, known) }

  id = row.name("landing")
  landing = known.get(id) else fail row.bad_cell("landing", "isn't in the list of landings")
  boarding = landings.boarding_at(landing.boarding, landings.read_boarding(row))
    else fail row.bad_cell(
      "boarding",
      "allows more than landing {id} does, which is {landings.boarding_word(landing.boarding)}",
    )

  arrival = read_time(row, "arrival")
  departure = read_time(row, "departure") else arrival else fail row.problem("the row has no time")
  Row {
    line: row.line(),
    position: read_position(row, index),
    landing: id,
    arrival: arrival else departure,
    departure,
    boarding,
  }
}

// A sailing calls in the order of its rows, unless there's a column that numbers them.
fn read_position(row: Sheet, index: Int) -> Int {
  if not row.has_column("call") { return index }
  row.cell("call").to_int() else fail row.bad_cell("call", "isn't a whole number")
}

fn read_time(row: Sheet, column: Str) -> WrittenTime? {
  text = row.cell(column)
  if text.is_empty() { return none }
  written =
    clock.parse(text) else fail row.bad_cell(column, "isn't a whole minute from 00:00 to 47:59")
  written
}

fn assemble(key: SailingKey, rows: [Row], local_zone: Zone, day_start: DayStart) -> Sailing {
  claim if succeeds { has_calls(result, key, rows) }
  claim if succeeds {
    every at in 1..rows.size { rows[at - 1].position != rows[at].position }
  }

  claim if succeeds and clock.is_in_proved_years(key.day) {
    has_times(result, rows, local_zone, day_start)
  }

  // No boat is published for another service day, unless the operator wrote that it's later.
  claim if succeeds and clock.is_in_proved_years(key.day) and rows[0].departure.minute < 24 * 60 {
    day_start <= clock.on_clock(local_zone, key.day, result.start) < day_start + 24 * 60
  }

  // Every boat goes somewhere, and none arrives before it has left.
  claim if succeeds {
    result.pattern.calls.size >= 2 and runs_forward(result.pattern.calls)
  }

  claim if succeeds { moves_on(result.pattern.calls) }

  first = rows[0]
  if rows.size < 2 {
    fail BadCall { line: first.line, message: "this is its only call" }
  }

  // Times are placed by the clock, and then converted. The two differ when the clocks change.
  placed_start = first.departure.as_first(day_start)
  start = to_minute(placed_start, first, key.day, local_zone)
  var calls = List<Call>(), previous = start, placed_previous = placed_start
  for at, row in rows {
    invariant previous == start + if at == 0 { 0 } else { calls[at - 1].departure }
    invariant if clock.is_in_proved_years(key.day) {
      clock.on_clock(local_zone, key.day, previous) == placed_previous.minute
    }

    invariant if clock.is_in_proved_years(key.day) and at > 0 {
      has_times(
        Sailing { day: key.day, start, pattern: Pattern { route: key.route, calls } },
        rows[..at],
        local_zone,
        day_start,
      )
    }

    placed_arrival = row.arrival.near(placed_previous.minute)
    placed_departure = if at == 0 {
      placed_start
    } else {
      row.departure.near(placed_arrival.minute)
    }

    arrival = to_minute(placed_arrival, row, key.day, local_zone)
    departure = if at == 0 { start } else { to_minute(placed_departure, row, key.day, local_zone) }

    if at > 0 and row.position == rows[at - 1].position {
      fail BadCall { line: row.line, message: "two of its calls have the number {row.position}" }
    }

    if at > 0 and arrival < previous {
      fail BadCall {
        line: row.line,
        message: "it reaches {row.landing} before it leaves {rows[at - 1].landing}",
      }
    }

    if departure < arrival {
      fail BadCall { line: row.line, message: "it leaves {row.landing} before it arrives there" }
    }

    // The times are in order, so if the first and the last of the four are equal, they all are.
    if at > 0
        and row.landing == calls[at - 1].landing
        and departure == start + calls[at - 1].arrival {
      fail BadCall { line: row.line, message: "it calls at {row.landing} twice at the same moment" }
    }

    calls.push(Call {
      landing: row.landing,
      arrival: arrival - start,
      departure: departure - start,
      boarding: row.boarding,
    })

    previous = departure
    placed_previous = placed_departure
  }

  Sailing { day: key.day, start, pattern: Pattern { route: key.route, calls } }
}

fn to_minute(placed: WrittenTime, row: Row, day: Day, local_zone: Zone) -> Minute {
  clock.service_minute(local_zone, day, placed) catch problem {
    fail BadCall {
      line: row.line,
      message: "{clock.format_minute(placed.minute)} {problem.explanation()}",
    }
  }
}

// A sailing has a time that a list can't hold.
pub data OutsideDay { date: time.Date, route: Text }

// Writes sorted sailings in the form that `read` takes, and numbers them from 1 on each day.
pub fn write(sailings: [Sailing], local_zone: Zone) -> Text {
  var out = csv.Writer.for_programs(',', line_ending: :lf)
  out.write_row(["date", "route", "sailing", "landing", "arrival", "departure", "boarding"])
  for of_day in sailings.chunks_by(sailing => sailing.day) {
    date = "{time.Date.from_day_number(of_day[0].day)}"
    for index, sailing in of_day {
      for call in sailing.pattern.calls {
        out.write_row([
          date,
          sailing.pattern.route,
          "{index + 1}",
          call.landing,
          time_text(sailing, call.arrival, local_zone),
          time_text(sailing, call.departure, local_zone),
          landings.boarding_word(call.boarding),
        ])
      }
    }
  }

  out.take_text()
}

fn time_text(sailing: Sailing, offset: Offset, local_zone: Zone) -> Text {
  if Minute.of(sailing.start + offset) is some(minute) {
    if clock.clock_text(local_zone, sailing.day, minute) is some(text) { return text }
  }

  fail OutsideDay { date: time.Date.from_day_number(sailing.day), route: sailing.pattern.route }
}
