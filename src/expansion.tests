import ./samples { blue_line, known_landings, monday, operator, sailings_on }
import ./timetable

// An interval and a night boat, on Mondays and Tuesdays with an exception of each kind.
fn sample_sailings() -> List<Sailing> {
  days = [0, 1, 7, 11, 14, 15, 21, 22].map(offset => Day(monday + offset))
  sailings_on(days, [480, 500, 520, 1470])
}

fn feed_of(listed: [Sailing]) -> Feed {
  gtfs.write(operator(), known_landings(), timetable.condense(listed))
}

fn edited(kind: Table, from: Str, to: Str) -> Feed {
  var feed = feed_of(sample_sailings())
  edit text = feed.get(kind) else panic("a feed has every table")
  text = text.replace(from, to)
  feed
}

fn problem_after(kind: Table, from: Str, to: Str) -> Text {
  _ = expand(edited(kind, from, to)) catch problem { return problem.describe() }
  "none"
}

test "a feed expands to its sailings, and names its time zone" {
  expect expand(feed_of(sample_sailings())) == sample_sailings()
  expect timezone(feed_of(sample_sailings())) == "Europe/Rome"
}

test "an interval's end is excluded" {
  starts = expand(edited(:frequencies, "08:40:01", each("08:20:01", "08:40:00")))
    .filter(sailing => sailing.day == monday)
    .map(sailing => Int(sailing.start))
  expect starts == [480, 500, 1470]
}

test "what can't be expanded exactly is refused" {
  expect problem_after(:frequencies, "1200,1", "1200,0")
    == "frequencies.txt:2: the interval has no exact times"
  expect problem_after(:frequencies, "1200", each("0", "90", "360000"))
    .starts_with("frequencies.txt:2: headway_secs")
  expect problem_after(:frequencies, "08:40:01", "08:00:00")
    == "frequencies.txt:2: end_time \"08:00:00\" isn't after the start"
  expect problem_after(:stop_times, "08:30:00", "08:30:30")
    == "stop_times.txt:3: arrival_time \"08:30:30\" isn't a whole minute"
  expect problem_after(:calendar, "20270104", "20270230")
    == "calendar.txt:2: start_date \"20270230\" isn't a date such as 20270717"
  expect problem_after(:calendar_dates, "20270115,1", "20270115,3")
    == "calendar_dates.txt:2: exception_type \"3\" isn't 1 or 2"
  expect problem_after(:stop_times, "MUR,2", "MUR,x")
    == "stop_times.txt:3: stop_sequence \"x\" isn't a whole number"
  text = each("08:30", "08:60:00", "08:29:60", "8:3:00")
  expect problem_after(:stop_times, "08:30:00", text)
    == "stop_times.txt:3: arrival_time \"{text}\" isn't a time such as 08:05:00"
}

test "boarding or getting off on request is allowed" {
  (pickup, drop_off) = (each("2", "3"), each("2", "3"))
  expect expand(edited(:stop_times, "AIR,1,0,1", "AIR,1,{pickup},1")) == sample_sailings()
  expect expand(edited(:stop_times, "MUR,2,1,0", "MUR,2,1,{drop_off}")) == sample_sailings()
}

test "a code for boarding or getting off that isn't 0 to 3 is refused" {
  code = each("4", "-1", "02", "23", "", "yes")
  expect problem_after(:stop_times, "2,1,0", "2,{code},0")
    == "stop_times.txt:3: pickup_type \"{code}\" isn't 0, 1, 2 or 3"
  expect problem_after(:stop_times, "2,1,0", "2,1,{code}")
    == "stop_times.txt:3: drop_off_type \"{code}\" isn't 0, 1, 2 or 3"
}

test "a weekday or exact_times is only 0 or 1" {
  code = each("2", "3")
  expect problem_after(:calendar, "S1,1", "S1,{code}")
    == "calendar.txt:2: monday \"{code}\" isn't 0 or 1"
  expect problem_after(:frequencies, "1200,1", "1200,{code}")
    == "frequencies.txt:2: exact_times \"{code}\" isn't 0 or 1"
}

test "tables that don't agree are refused" {
  expect problem_after(:stops, "MUR,", "X,")
    == "stop_times.txt:3: stop_id \"MUR\" isn't in stops.txt"
  expect problem_after(:routes, "Blu,1", "X,1")
    == "trips.txt:2: route_id \"Blu\" isn't in routes.txt"
  expect problem_after(:trips, "S1", "S2") == "trips.txt:2: service_id \"S2\" has no calendar"
  expect problem_after(:trips, "P1-2", "P1-1") == "trips.txt:3: trip_id \"P1-1\" is listed twice"
  expect problem_after(:frequencies, "P1-1", "X")
    == "frequencies.txt:2: trip_id \"X\" isn't in trips.txt"
  expect problem_after(:stop_times, "P1-1", "X")
    == "stop_times.txt:2: trip_id \"X\" isn't in trips.txt"
  expect problem_after(:calendar, "\nS1,", "\nS1,0,0,0,0,0,0,1,20270104,20270126\nS1,")
    == "calendar.txt:3: service_id \"S1\" is listed twice"
  expect problem_after(:stop_times, "P1-2,25", "P1-1,25")
    == "stop_times.txt: trip P1-2 has fewer than two stops"
}

// Each block is a weekly, evenly spaced set of boats. They overlap often, which makes relief boats,
// and the cancellations make gaps and exceptions.
type Small = Int where 0 <= it <= 4

data Block {
  first_day: Small,
  weeks: Small,
  first_boat: Small,
  boats: Small,
  headway: Small,
  is_slow: Bool,
  boarding: Boarding,
}

test "any sailings come back from their feed" (blocks: List<Block>, canceled: List<u8>) {
  var listed = List<Sailing>()
  for block in blocks {
    var pattern = blue_line()
    pattern.calls[1].boarding = block.boarding
    if block.is_slow { pattern.calls[1].departure += 1 }
    for week in 0..=block.weeks {
      for boat in 0..=block.boats {
        start = 1420 + 10 * (block.first_boat + boat * block.headway)
        listed.push(Sailing { day: monday + block.first_day + 7 * week, start, pattern })
      }
    }
  }

  for at in canceled {
    if at < listed.size { _ = listed.remove(at) }
  }

  expect expand(feed_of(listed)) == listed.sorted()
}
