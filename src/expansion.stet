// Reads a feed's text as a planner would, and lists every sailing in it.
//
// This is the check on the code that condenses and writes, so it follows the GTFS reference by
// itself. Don't have it call the modules that find intervals and calendars.
import time
import ./gtfs { Feed, Table }
import ./sailings { Boarding, Call, Day, Minute, Pattern, Sailing }
import ./sheet { Problem, Sheet, Source }

// A row of stop_times.txt.
data StopTime {
  sequence: Int,
  landing: Text,
  arrival: Minute,
  departure: Minute,
  boarding: Boarding,
}

// A row of trips.txt, with what the other tables say about it.
data Trip {
  route: Text,
  service_id: Text,
  stop_times: List<StopTime> = [],
  repeated_starts: List<Minute> = [],
}

// The sailings are sorted.
pub fn expand(feed: Feed) -> List<Sailing> {
  services = read_services(feed)
  var trips = read_trips(feed, services)
  read_stop_times(feed, edit trips)
  read_frequencies(feed, edit trips)

  var found = List<Sailing>()
  for id, trip in trips {
    stop_times = trip.stop_times.sorted_by(stop => stop.sequence)
    [first, _, ..] = stop_times else fail Problem {
      file: Table.stop_times.file_name(),
      line: none,
      message: "trip {id} has fewer than two stops",
    }

    calls = stop_times.map(stop => Call {
      landing: stop.landing,
      arrival: stop.arrival - first.departure,
      departure: stop.departure - first.departure,
      boarding: stop.boarding,
    })

    // The stop times of a trip that repeats only give its running times.
    starts: List<Minute> = if trip.repeated_starts.is_empty() {
      [first.departure]
    } else {
      trip.repeated_starts
    }

    for day in services.get(trip.service_id) else panic("each trip's service was looked up") {
      for start in starts {
        found.push(Sailing { day, start, pattern: Pattern { route: trip.route, calls } })
      }
    }
  }

  found.sort()
  found
}

pub fn timezone(feed: Feed) -> Text {
  source = source_of(feed, :agency)
  var rows = sheet.open(source, ["agency_timezone"])
  if not rows.next() { fail rows.problem("there's no agency") }
  rows.name("agency_timezone")
}

fn source_of(feed: Feed, kind: Table) -> Source {
  text = feed.get(kind) else panic("a feed has every table")
  Source { name: kind.file_name(), text }
}

// The days on which each service runs.
fn read_services(feed: Feed) -> Map<Text, Set<Day>> {
  var services = Map<Text, Set<Day>>()
  weekdays: List<Str> = [
    "monday", "tuesday", "wednesday", "thursday", "friday", "saturday", "sunday",
  ]
  calendar = source_of(feed, :calendar)
  var rules = sheet.open(calendar, weekdays + ["service_id", "start_date", "end_date"])
  while rules.next() {
    if services.has(rules.name("service_id")) {
      fail rules.bad_cell("service_id", "is listed twice")
    }

    runs = weekdays.map(column => read_flag(rules, column))
    edit days = services.get_or_insert(rules.name("service_id"), Set())
    for day in read_day(rules, "start_date")..=read_day(rules, "end_date") {
      if runs[time.Date.from_day_number(day).weekday() - 1] { days.add(day) }
    }
  }

  calendar_dates = source_of(feed, :calendar_dates)
  var exceptions = sheet.open(calendar_dates, ["service_id", "date", "exception_type"])
  while exceptions.next() {
    day = read_day(exceptions, "date")
    edit days = services.get_or_insert(exceptions.name("service_id"), Set())
    match exceptions.cell("exception_type") {
      "1" => days.add(day)
      "2" => _ = days.swap_remove(day)
      else => fail exceptions.bad_cell("exception_type", "isn't 1 or 2")
    }
  }

  services
}

fn read_ids(feed: Feed, kind: Table, column: Str) -> Set<Text> {
  source = source_of(feed, kind)
  var rows = sheet.open(source, [column]), ids = Set<Text>()
  while rows.next() { ids.add(rows.name(column)) }
  ids
}

fn read_trips(feed: Feed, services: Map<Text, Set<Day>>) -> Map<Text, Trip> {
  routes = read_ids(feed, :routes, "route_id")
  source = source_of(feed, :trips)
  var rows = sheet.open(source, ["route_id", "service_id", "trip_id"]), trips = Map<Text, Trip>()
  while rows.next() {
    trip = Trip { route: rows.name("route_id"), service_id: rows.name("service_id") }
    if not routes.has(trip.route) { fail rows.bad_cell("route_id", "isn't in routes.txt") }
    if not services.has(trip.service_id) { fail rows.bad_cell("service_id", "has no calendar") }
    if trips.has(rows.name("trip_id")) { fail rows.bad_cell("trip_id", "is listed twice") }
    trips[rows.name("trip_id")] = trip
  }

  trips
}

fn read_stop_times(feed: Feed, edit trips: Map<Text, Trip>) {
  stops = read_ids(feed, :stops, "stop_id")
  source = source_of(feed, :stop_times)
  var rows = sheet.open(source, [
    "trip_id", "arrival_time", "departure_time", "stop_id", "stop_sequence", "pickup_type",
    "drop_off_type",
  ])
  while rows.next() {
    edit trip =
      trips.get(rows.name("trip_id")) else fail rows.bad_cell("trip_id", "isn't in trips.txt")
    if not stops.has(rows.name("stop_id")) { fail rows.bad_cell("stop_id", "isn't in stops.txt") }
    sequence = rows.cell("stop_sequence").to_int()
      else fail rows.bad_cell("stop_sequence", "isn't a whole number")
    trip.stop_times.push(StopTime {
      sequence,
      landing: rows.name("stop_id"),
      arrival: read_minute(rows, "arrival_time"),
      departure: read_minute(rows, "departure_time"),
      boarding: Boarding {
        picks_up: read_is_allowed(rows, "pickup_type"),
        drops_off: read_is_allowed(rows, "drop_off_type"),
      },
    })
  }
}

// A boat leaves at the start, and then after each headway for as long as that's before the end.
fn read_frequencies(feed: Feed, edit trips: Map<Text, Trip>) {
  source = source_of(feed, :frequencies)
  var rows =
    sheet.open(source, ["trip_id", "start_time", "end_time", "headway_secs", "exact_times"])
  while rows.next() {
    edit trip =
      trips.get(rows.name("trip_id")) else fail rows.bad_cell("trip_id", "isn't in trips.txt")
    if not read_flag(rows, "exact_times") { fail rows.problem("the interval has no exact times") }
    headway = read_headway(rows)
    end = read_seconds(rows, "end_time")
    var start = read_minute(rows, "start_time")
    if start * 60 >= end { fail rows.bad_cell("end_time", "isn't after the start") }
    loop {
      trip.repeated_starts.push(start)
      if (start + headway) * 60 >= end { break }
      start += headway
    }
  }
}

fn read_headway(row: Sheet) -> Minute {
  if row.cell("headway_secs").to_int() is some(seconds) and seconds > 0 and seconds % 60 == 0 {
    if Minute.of(seconds / 60) is some(minutes) { return minutes }
  }

  fail row.bad_cell("headway_secs", "isn't a whole number of minutes, under 100 hours")
}

// With 2 a passenger has to phone ahead, and with 3 to ask the crew.
fn read_is_allowed(row: Sheet, column: Str) -> Bool {
  match row.cell(column) {
    "0" | "2" | "3" => true
    "1" => false
    else => fail row.bad_cell(column, "isn't 0, 1, 2 or 3")
  }
}

fn read_flag(row: Sheet, column: Str) -> Bool {
  match row.cell(column) {
    "0" => false
    "1" => true
    else => fail row.bad_cell(column, "isn't 0 or 1")
  }
}

fn read_day(row: Sheet, column: Str) -> Day {
  digits = row.cell(column).bytes
  if digits.size == 8 {
    dashed = concat([digits[..4], "-", digits[4..6], "-", digits[6..]])
    if time.Date.parse(dashed) is some(date) { return date.day_number() }
  }

  fail row.bad_cell(column, "isn't a date such as 20270717")
}

fn read_seconds(row: Sheet, column: Str) -> Int {
  parts = row.cell(column).split(':').list()
  if parts is [_, _, _] and parts.all(part => part.size == 2) {
    numbers = parts.filter_map(part => part.parse_digits(10))
    if numbers is [hours, minutes, seconds] and minutes < 60 and seconds < 60 {
      return hours * 3600 + minutes * 60 + seconds
    }
  }

  fail row.bad_cell(column, "isn't a time such as 08:05:00")
}

fn read_minute(row: Sheet, column: Str) -> Minute {
  seconds = read_seconds(row, column)
  if seconds % 60 != 0 { fail row.bad_cell(column, "isn't a whole minute") }
  seconds / 60
}
