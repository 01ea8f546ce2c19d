// Writes schedules as the tables of a GTFS feed.
import csv
import time
import ./calendars { Calendar }
import ./clock
import ./intervals { Interval }
import ./landings { Landing }
import ./sailings { Call, Day, Minute, Pattern }
import ./timetable { Schedule, Trip }

pub data Operator { name: Text, url: Text, timezone: Text }

pub type Table =
  | agency
  | stops
  | routes
  | trips
  | stop_times
  | frequencies
  | calendar
  | calendar_dates

pub fn Table.file_name(self) -> Text { "{@name}.txt" }

const weekday_columns: List<Text> = [
  "monday", "tuesday", "wednesday", "thursday", "friday", "saturday", "sunday",
]

fn Table.columns(self) -> List<Text> {
  match self {
    :agency => ["agency_id", "agency_name", "agency_url", "agency_timezone"]
    :stops => ["stop_id", "stop_name", "stop_lat", "stop_lon"]
    :routes => ["route_id", "agency_id", "route_short_name", "route_type"]
    :trips => ["route_id", "service_id", "trip_id"]
    :stop_times => [
      "trip_id", "arrival_time", "departure_time", "stop_id", "stop_sequence", "pickup_type",
      "drop_off_type",
    ]
    :frequencies => ["trip_id", "start_time", "end_time", "headway_secs", "exact_times"]
    :calendar => ["service_id"] + weekday_columns + ["start_date", "end_date"]
    :calendar_dates => ["service_id", "date", "exception_type"]
  }
}

// The text of each table.
pub type Feed = Map<Table, Text>

const agency_id = "1"
const ferry_route_type = "4"

type FeedWriter { tables: Map<Table, csv.Writer>, service_ids: Map<Calendar, Text> }

// `known` has to have every landing at which the schedules call.
pub fn write(operator: Operator, known: Map<Text, Landing>, schedules: [Schedule]) -> Feed {
  var out = FeedWriter { tables: Map(), service_ids: Map() }
  for kind in Table.all {
    out.tables[kind] = csv.Writer.for_programs(',', line_ending: :lf)
    out.add_row(kind, kind.columns())
  }

  out.add_row(:agency, [agency_id, operator.name, operator.url, operator.timezone])
  for id in Set.of(
    schedules.flat_map(schedule => schedule.pattern.calls.map(call => call.landing))
  ) {
    landing = known.get(id) else panic("every call is at a known landing")
    out.add_row(:stops, [id, landing.name, landing.latitude, landing.longitude])
  }

  for route in Set.of(schedules.map(schedule => schedule.pattern.route)) {
    out.add_row(:routes, [route, agency_id, route, ferry_route_type])
  }

  // GTFS has no table of patterns, so a trip's id says which one it follows.
  for pattern_index, schedule in schedules {
    for trip_index, trip in schedule.trips.sorted_by(trip => trip.run.first()) {
      out.add_trip("P{pattern_index + 1}-{trip_index + 1}", schedule.pattern, trip, known)
    }
  }

  var feed = Feed()
  for kind, edit writer in out.tables { feed[kind] = writer.take_text() }
  feed
}

fn FeedWriter.add_row(edit self, kind: Table, cells: [Text]) {
  edit writer = @tables.get(kind) else panic("every table has a writer")
  writer.write_row(cells)
}

// The planner forbids just what the call does, whatever the mark. What's left is on request at a
// marked landing, and regular at any other.
spec fn are_codes_for(call: Call, landing: Landing, pickup: Str, drop_off: Str) -> Bool {
  (pickup == "1") == not call.boarding.picks_up
    and (drop_off == "1") == not call.boarding.drops_off
    and if landing.is_on_request {
      pickup is "1" | "2" and drop_off is "1" | "3"
    } else {
      pickup is "0" | "1" and drop_off is "0" | "1"
    }
}

fn FeedWriter.add_trip(
  edit self,
  id: Str,
  pattern: Pattern,
  trip: Trip,
  known: Map<Text, Landing>,
) {
  // Each row of stop times is one of the pattern's calls, with that call's codes.
  claim before FeedWriter.add_row(_, kind, cells) {
    if kind is :stop_times {
      any index, call in pattern.calls {
        cells is [_, _, _, stop, sequence, pickup, drop_off]
          and stop == call.landing
          and sequence == "{index + 1}"
          and known.get(stop) is some(landing)
          and are_codes_for(call, landing, pickup, drop_off)
      }
    }
  }

  service_id = @service_id(trip.calendar)
  @add_row(:trips, [pattern.route, service_id, id])
  start = trip.run.first()
  for index, call in pattern.calls {
    landing = known.get(call.landing) else panic("every call is at a known landing")
    @add_row(:stop_times, [
      id,
      time_text(start + call.arrival),
      time_text(start + call.departure),
      call.landing,
      "{index + 1}",
      pickup_type(call.boarding.picks_up, landing.is_on_request),
      drop_off_type(call.boarding.drops_off, landing.is_on_request),
    ])
  }

  if trip.run is :repeating(interval) { @add_interval(id, interval) }
}

// A request can't lift a restriction, so here and for getting off, what's forbidden stays 1.
table pickup_type(is_allowed: Bool, is_on_request: Bool) -> Str {
  false | _     => "1"
  true  | false => "0"
  true  | true  => "2"  // phone ahead
}

table drop_off_type(is_allowed: Bool, is_on_request: Bool) -> Str {
  false | _     => "1"
  true  | false => "0"
  true  | true  => "3"  // ask the crew
}

// With exact times, GTFS wants the end to be after the last boat and before the one that would
// follow. A second after the last boat is so for every headway, whether or not a planner includes
// the end.
fn FeedWriter.add_interval(edit self, trip_id: Str, interval: Interval) {
  end = "{clock.format_minute(interval.last)}:01"
  @add_row(:frequencies, [trip_id, time_text(interval.first), end, "{interval.headway * 60}", "1"])
}

// Trips with the same calendar share a service, which is written when it's first needed.
fn FeedWriter.service_id(edit self, calendar: Calendar) -> Text {
  if @service_ids.get(calendar) is some(id) { return id }

  id = "S{@service_ids.size + 1}"
  @service_ids[calendar] = id
  rule = calendar.rule
  flags = rule.weekdays.map(runs => Text(if runs { "1" } else { "0" }))
  @add_row(:calendar, [id] + flags + [date_text(rule.first), date_text(rule.last)])
  for day in calendar.added { @add_row(:calendar_dates, [id, date_text(day), "1"]) }
  for day in calendar.removed { @add_row(:calendar_dates, [id, date_text(day), "2"]) }
  id
}

fn time_text(minute: Minute) -> Text { "{clock.format_minute(minute)}:00" }

fn date_text(day: Day) -> Text { "{time.Date.from_day_number(day)}".replace("-", "") }
