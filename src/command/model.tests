// A model of the whole command. It writes a list in the ways that an operator might, and knows what
// the list means without the program's help. There are few values, so that boats often coincide.
import server/scenarios { read_file, run_command }
import ../gtfs
import ../main { condense_list, read_tables, refusal, with_tool }

type Choice = Int where 0 <= it <= 2

table Pier | picks_up: Bool | drops_off: Bool {
  open     | true           | true
  landward | false          | true
  seaward  | true           | false
}

const piers_text = """
  landing,name,latitude,longitude,boarding
  open,Open,45,12,
  landward,Landward,45,12,drop-off
  seaward,Seaward,45,12,pick-up
  """

// The day starts at 03:00, so these include its first minute and its last. The forenoon boat may be
// in just before noon or just after.
table Start  | minute: Int {
  dawn       | 3 * 60
  forenoon   | 11 * 60 + 39
  evening    | 23 * 60 + 20
  late       | 23 * 60 + 40
  midnight   | 24 * 60
  small_hour | 26 * 60 + 59
}

// The time from one landing to the next.
table Leg     | minutes: Int {
  instant     | 0
  short       | 10
  usual       | 20
  three_hours | 180
  longer      | 181
}

data Stop {
  pier: Pier,
  sails: Leg,
  waits: Choice,
  lies_over: Bool,  // it waits over three hours more, unless this is its first call
  bars_pick_up: Bool,
  bars_drop_off: Bool,
  wraps_at_midnight: Bool,
  note: Choice,
  remark: Choice,
  place_in_file: Choice,
}

type MoreStops = List<Stop> where it.size <= 2

// It sails on `first_day`, and on `days` more days after that.
data Boat {
  first_day: Choice,
  days: Choice,
  is_red: Bool,
  start: Start,
  first: Stop,
  second: Stop,
  more: MoreStops,
}

fn Boat.sails_on(self, day: Int) -> Bool { @first_day <= day <= @first_day + @days }

type MoreBoats = List<Boat> where it.size <= 7

// One row of the list, with the line that `expand` should print for it, less its sailing's number.
data ModelRow {
  sailing: Text,
  route: Text,
  namesake: Text,  // the sailing that would have its route and label on the date before
  call: Int,
  is_last: Bool,
  is_doubled: Bool,  // it has the pier of the call before, and all their times are the same
  stop: Stop,
  arrival: Text,  // both times are as written
  departure: Text,
  arrives_at: Int,  // both are in minutes from 00:00 on the first date
  leaves_at: Int,
  cells: Text,
  expanded: Text,
}

fn model_date(day: Int) -> Text { "2027-01-0{4 + day}" }

fn two_days_clock(minute: Int) -> Text { "{(minute / 60).zero_pad(2)}:{(minute % 60).zero_pad(2)}" }

fn Stop.written(self, minute: Int) -> Text {
  two_days_clock(if @wraps_at_midnight { minute % (24 * 60) } else { minute })
}

fn Stop.picks_up(self) -> Bool { @pier.picks_up and not @bars_pick_up }

fn Stop.drops_off(self) -> Bool { @pier.drops_off and not @bars_drop_off }

fn model_word(picks_up: Bool, drops_off: Bool) -> Str {
  [["neither", "drop-off"], ["pick-up", "both"]][Int(picks_up)][Int(drops_off)]
}

fn Stop.boarding_word(self) -> Str { model_word(@picks_up(), @drops_off()) }

// Unless it `may_double`, a call that would double the one before is a minute later.
fn Boat.rows(self, day: Int, label: Str, may_double: Bool) -> List<ModelRow> {
  date = model_date(day)
  route = if @is_red { "Rossa" } else { "Blu" }
  stops: List<Stop> = [@first, @second]
  var rows = List<ModelRow>(), departure = @start.minute
  for call, stop in stops + @more {
    waits = stop.waits + if call > 0 and stop.lies_over { 181 } else { 0 }
    if call > 0 { departure += stop.sails.minutes + waits }
    doubles = rows.last() is some(before)
      and before.stop.pier == stop.pier
      and before.arrives_at == before.leaves_at
      and stop.sails is :instant
      and waits == 0
    if doubles and not may_double { departure += 1 }
    arrival = departure - waits
    arrival_cell = if waits == 0 { "" } else { stop.written(arrival) }
    asked = if stop.bars_pick_up or stop.bars_drop_off { stop.boarding_word() } else { "" }
    times = "{two_days_clock(arrival)},{two_days_clock(departure)}"
    rows.push(ModelRow {
      sailing: "{date} {route} {label}",
      route,
      namesake: "{model_date(day - 1)} {route} {label}",
      call,
      is_last: call == @more.size + 1,
      is_doubled: doubles and may_double,
      stop,
      arrival: stop.written(arrival),
      departure: stop.written(departure),
      arrives_at: day * 24 * 60 + arrival,
      leaves_at: day * 24 * 60 + departure,
      cells: "{date},{route},{label},{stop.pier.name},{arrival_cell},{stop.written(departure)},{asked}",
      expanded: "{date},{route},{stop.pier.name},{times},{stop.boarding_word()}",
    })
  }

  rows
}

// Each route's sailings are numbered afresh each day, so a label may be any boat on the next.
fn model_sailings(boats: [Boat], may_double: Bool = false) -> List<List<ModelRow>> {
  var sailings = List<List<ModelRow>>()
  for at, boat in boats {
    for day in boat.first_day..=boat.first_day + boat.days {
      number = boats[..at].count(other => other.is_red == boat.is_red and other.sails_on(day))
      sailings.push(boat.rows(day, "{number}", may_double))
    }
  }

  sailings
}

fn note_text(choice: Choice) -> Str { ["", "High tide", "Fog"][choice] }

fn model_list(rows: [ModelRow], numbers_calls: Bool) -> Text {
  var text = "note,date,route,sailing,landing,arrival,departure,boarding,remark"
  if numbers_calls { text += ",call" }
  for row in rows {
    text += "\n{note_text(row.stop.note)},{row.cells},{note_text(row.stop.remark)}"

    // These numbers would be out of order as text.
    if numbers_calls { text += ",{5 * row.call}" }
  }

  text
}

// Each note's heading and one of its places, in any order.
fn model_notes(rows: [ModelRow]) -> List<Text> {
  var notes = List<Text>()
  for row in rows {
    place = "{row.sailing} at {row.stop.pier.name}"
    if row.stop.note > 0 { notes.push("note: {note_text(row.stop.note)}  {place}") }
    if row.stop.remark > 0 { notes.push("remark: {note_text(row.stop.remark)}  {place}") }
  }

  notes
}

fn model_count(count: Int) -> Text {
  if count == 1 { "1 sailing" } else { "{count} sailings" }
}

// The warning, if any, about the sailings whose first calls `is_counted` picks.
fn model_warning(rows: [ModelRow], reason: Str, is_counted: fn(ModelRow) -> Bool) -> List<Text> {
  var lines = List<Int>()
  for at, row in rows {
    if row.call == 0 and is_counted(row) { lines.push(at + 2) }
  }

  if lines.is_empty() { return [] }
  ["Check {model_count(lines.size)} {reason}, first at s.csv:{lines[0]}."]
}

// Boats that are listed before 03:00, and whose namesakes were at their last landing between noon
// and midnight.
fn model_may_continue(rows: [ModelRow]) -> List<Text> {
  ended_late = rows
    .filter(row => row.is_last and [row.arrival, row.departure].any(at => "12:00" <= at <= "23:59"))
    .map(row => row.sailing)
  model_warning(rows, "that may continue the evening before's under a new date", first => {
    first.departure < "03:00" and ended_late.has(first.namesake)
  })
}

// Boats that take over three hours to get from one landing to the next.
fn model_long_legs(rows: [ModelRow]) -> List<Text> {
  slow = rows.filter(row => row.call > 0 and row.stop.sails is :longer).map(row => row.sailing)
  model_warning(rows, "with over three hours between two calls", first => slow.has(first.sailing))
}

// The report's lines above the notes, after those that begin with "Condensed" and "Read".
fn reported_warnings(printed: Str) -> List<Text> {
  lines = opening_lines(printed)[1..]
  copy lines[if lines is [second, ..] and second.starts_with("Read ") { 1 } else { 0 }..]
}

fn reported_notes(printed: Str) -> List<Text> {
  var notes = List<Text>(), heading = ""
  for line in printed.lines() {
    if line.starts_with("  ") { notes.push("{heading}{line}") } else { heading = line }
  }

  notes
}

// The lines of each sailing that `expand` printed, less the sailing's number.
fn expanded_sailings(printed: Str) -> List<List<Text>> {
  var sailings = Map<Text, List<Text>>()
  for line in printed.lines()[1..] {
    cells = line.split(',').list()
    sailings.get_or_insert(cells[..3].join(","), []).push((cells[..2] + cells[3..]).join(","))
  }

  sailings.values()
}

test "any list comes back from its tables, and its notes and warnings are reported" (
  one: Boat,
  others: MoreBoats,
  numbers_calls: Bool,
) with scenarios {
  listed = model_sailings(others + [one])

  // The sailings' rows are mixed together, and are in any order if they're numbered.
  rows = listed
    .flat_map(calls => calls)
    .sorted_by(row => if numbers_calls { Int(row.stop.place_in_file) } else { row.call })
  with_tool(() => {
    condensed = condense_list(model_list(rows, numbers_calls), piers_text)
    expect condensed.exit_code == 0 and condensed.stderr == ""
    expect reported_warnings(condensed.stdout) == model_may_continue(rows) + model_long_legs(rows)
    expect reported_notes(condensed.stdout).sorted() == model_notes(rows).sorted()
    expect expanded_sailings(run_command("expand feed").stdout).sorted()
      == listed.map(calls => calls.map(row => row.expanded)).sorted()
  })
}

test "any list is refused at its first doubled row, and accepted if it has none" (
  one: Boat,
  others: MoreBoats,
  numbers_calls: Bool,
) with scenarios {
  rows = model_sailings(others + [one], may_double: true).flat_map(calls => calls)
  with_tool(() => {
    condensed = condense_list(model_list(rows, numbers_calls), piers_text)
    if rows.find_where(row => row.is_doubled) is some(at) {
      complaint = "it calls at {rows[at].stop.pier.name} twice at the same moment"
      expect condensed == refusal(1, "s.csv:{at + 2}: {rows[at].sailing}: {complaint}")
      expect read_file("feed/agency.txt") is none
    } else {
      expect condensed.exit_code == 0
    }
  })
}

// A minute at which one of the rows' boats arrives or leaves, or the one before or after it.
data Edge { row: u8, is_arrival: Bool, shift: Choice }

fn Edge.minute(self, rows: [ModelRow]) -> Int {
  row = rows[Int(@row) % rows.size]
  (if @is_arrival { row.arrives_at } else { row.leaves_at }) + @shift - 1
}

// A closure for any list. If it has a route, that's the route of the row that it counts to.
data Tide { pier: Pier?, route_of: u8?, edges: (Edge, Edge), picks_up: Bool, drops_off: Bool }

type Tides = List<Tide> where it.size <= 4

// A blank landing or route stands for all.
data ModelClosure { landing: Text, route: Text, from: Int, until: Int, tide: Tide }

fn Tide.closure(self, rows: [ModelRow]) -> ModelClosure {
  (one, other) = (@edges.0.minute(rows), @edges.1.minute(rows))
  ModelClosure {
    landing: if @pier is some(pier) { pier.name } else { "" },
    route: if @route_of is some(at) { rows[Int(at) % rows.size].route } else { "" },
    from: min(one, other),
    until: max(one, other) + Int(one == other),
    tide: self,
  }
}

fn ModelClosure.has(self, row: ModelRow, minute: Int) -> Bool {
  (@landing == "" or @landing == row.stop.pier.name)
    and (@route == "" or @route == row.route)
    and @from <= minute < @until
}

fn model_closures(all: [ModelClosure]) -> Text {
  var text = "landing,route,from,until,boarding"
  for closure in all {
    times = [closure.from, closure.until].map(minute => {
      "{model_date(minute / (24 * 60))} {two_days_clock(minute % (24 * 60))}"
    })

    word = model_word(closure.tide.picks_up, closure.tide.drops_off)
    text += "\n{closure.landing},{closure.route},{times.join(",")},{word}"
  }

  text
}

// The row as the operator would retype it.
fn ModelRow.retyped(self, all: [ModelClosure]) -> ModelRow {
  var stop = @stop
  for closure in all {
    if closure.has(self, @arrives_at) and not closure.tide.drops_off { stop.bars_drop_off = true }
    if closure.has(self, @leaves_at) and not closure.tide.picks_up { stop.bars_pick_up = true }
  }

  ModelRow { ..self, stop, cells: "{@cells.cut_last(',').0},{stop.boarding_word()}" }
}

fn model_coverage(line: Int, closure: ModelClosure, listed: [List<ModelRow>]) -> Text {
  covered = listed.filter(calls => {
    calls.any(row => closure.has(row, row.arrives_at) or closure.has(row, row.leaves_at))
  })

  counts = ["Blu", "Rossa"].filter_map(route => {
    count = covered.count(calls => calls[0].route == route)
    if count > 0 { some("{count} on {route}") } else { none }
  })

  ending = if covered.is_empty() { "." } else { ": {counts.join(", ")}." }
  "Closure c.csv:{line} covers {model_count(covered.size)}{ending}"
}

fn model_has_ride(rows: [ModelRow], sailing: Str) -> Bool {
  calls = rows.filter(row => row.sailing == sailing)
  calls.any(
    on => calls.any(off => on.call < off.call and on.stop.picks_up() and off.stop.drops_off())
  )
}

fn model_lost_rides(rows: [ModelRow], retyped: [ModelRow]) -> List<Text> {
  model_warning(rows, "that closures leave with no ride", first => {
    model_has_ride(rows, first.sailing) and not model_has_ride(retyped, first.sailing)
  })
}

fn opening_lines(printed: Str) -> List<Text> {
  printed.cut_text("\n\n").0.lines().map(line => Text(line))
}

test "any closures give the tables of the retyped list, and the report says what they did" (
  one: Boat,
  others: MoreBoats,
  tides: Tides,
) with scenarios {
  listed = model_sailings(others + [one])
  rows = listed.flat_map(calls => calls).sorted_by(row => row.stop.place_in_file)
  all = tides.map(tide => tide.closure(rows))
  retyped = rows.map(row => row.retyped(all))
  with_tool(() => {
    by_hand = condense_list(model_list(retyped, numbers_calls: true), piers_text)
    var expected = opening_lines(by_hand.stdout)
    tables = read_tables()
    for at, closure in all { expected.push(model_coverage(at + 2, closure, listed)) }

    condensed =
      condense_list(model_list(rows, numbers_calls: true), piers_text, model_closures(all))
    expect condensed.exit_code == 0 and condensed.stderr == ""
    expect read_tables() == tables
    expect opening_lines(condensed.stdout) == expected + model_lost_rides(rows, retyped)
  })
}

// What a pier has in the request column.
table Request | cell: Str {
  blank       | ""
  no          | "no"
  yes         | "yes"
}

fn piers_with(requests: [Request]) -> Text {
  lines = piers_text.lines()
  var text = "{lines[0]},request"
  for at, request in requests { text += "\n{lines[at + 1]},{request.cell}" }
  text
}

// stop_times.txt as the operator would edit it by hand, to put the `marked` piers on request.
fn model_marked(text: Str, marked: [Str]) -> Text {
  text.split('\n')
    .map(line => {
      var cells = line.split(',').list()
      if not line.is_empty() and marked.has(cells[3]) {
        if cells[5] == "0" { cells[5] = "2" }
        if cells[6] == "0" { cells[6] = "3" }
      }

      cells.join(",")
    })
    .join("\n")
}

test "any marks change just their landings' codes, and come back with the expanded list" (
  one: Boat,
  others: MoreBoats,
  tides: Tides,
  requests: [Request; 3],
) with scenarios {
  rows = model_sailings(others + [one]).flat_map(calls => calls)
  marked = Pier.all.filter(pier => requests[Int(pier)] is :yes).map(pier => pier.name)
  with_tool(() => {
    closures_text = model_closures(tides.map(tide => tide.closure(rows)))
    list_text = model_list(rows, numbers_calls: false)
    unmarked = condense_list(list_text, piers_text, closures_text)
    expect unmarked.exit_code == 0
    var tables = read_tables()
    edit stop_times = tables[Int(gtfs.Table.stop_times)]
    stop_times = model_marked(stop_times, marked)

    expect condense_list(list_text, piers_with(requests), closures_text) == unmarked
    expect read_tables() == tables

    expanded = run_command("expand feed").stdout
    expect condense_list(expanded, piers_with(requests)).exit_code == 0
    expect read_tables() == tables
  })
}
