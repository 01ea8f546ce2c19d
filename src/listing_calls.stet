// Turns one sailing's rows into its calls, and places their times in its service day.
part of listing

// A problem that only shows once a sailing's rows are together.
data BadCall { line: Int, message: Text }

// A call's times, in minutes of its service day. They're placed by the clock and then converted,
// and the two differ when the clocks change.
data CallTimes { arrival: Minute, departure: Minute, departure_on_clock: ClockMinute }

fn assemble(key: SailingKey, rows: [Row], local_zone: Zone, day_start: DayStart) -> Sailing {
  claim if succeeds { has_calls(result, key, rows) }
  claim if succeeds {
    every at in 1..rows.size { rows[at - 1].position != rows[at].position }
  }

  claim if succeeds and clock.is_in_proved_years(key.day) {
    has_times(result, rows, local_zone, day_start)
  }

  // No boat is published for another service day, unless the operator wrote that it's later.
  claim if succeeds and clock.is_in_proved_years(key.day) and rows[0].departure.minute < 24 * 60 {
    day_start <= clock.on_clock(local_zone, key.day, result.start) < day_start + 24 * 60
  }

  // Every boat goes somewhere, and none arrives before it has left.
  claim if succeeds {
    result.pattern.calls.size >= 2 and runs_forward(result.pattern.calls)
  }

  claim if succeeds { moves_on(result.pattern.calls) }

  if rows.size < 2 {
    fail BadCall { line: rows[0].line, message: "this is its only call" }
  }

  var previous = place_first(rows[0], key.day, local_zone, day_start), calls = List<Call>()
  start = previous.departure
  calls.reserve(rows.size)
  calls.push(to_call(rows[0], previous, start))
  for at in 1..rows.size {
    invariant calls.size == at
      and previous.arrival == start + calls[at - 1].arrival
      and previous.departure == start + calls[at - 1].departure
    invariant if clock.is_in_proved_years(key.day) {
      clock.on_clock(local_zone, key.day, previous.departure) == previous.departure_on_clock
    }

    invariant if clock.is_in_proved_years(key.day) {
      has_times(
        Sailing { day: key.day, start, pattern: Pattern { route: key.route, calls } },
        rows[..at],
        local_zone,
        day_start,
      )
    }

    times = place_next(rows[at], previous, key.day, local_zone)
    check_follows(rows[at], times, rows[at - 1], previous)
    calls.push(to_call(rows[at], times, start))
    previous = times
  }

  Sailing { day: key.day, start, pattern: Pattern { route: key.route, calls } }
}

// The first departure decides which end of the day a boat is at, so it's placed before its arrival.
fn place_first(row: Row, day: Day, local_zone: Zone, day_start: DayStart) -> CallTimes {
  leaves = row.departure.as_first(day_start)
  departure = to_minute(leaves, row, day, local_zone)
  arrival = to_minute(row.arrival.near(leaves.minute), row, day, local_zone)
  CallTimes { arrival, departure, departure_on_clock: leaves.minute }
}

fn place_next(row: Row, previous: CallTimes, day: Day, local_zone: Zone) -> CallTimes {
  arrives = row.arrival.near(previous.departure_on_clock)
  leaves = row.departure.near(arrives.minute)
  arrival = to_minute(arrives, row, day, local_zone)
  departure = to_minute(leaves, row, day, local_zone)
  CallTimes { arrival, departure, departure_on_clock: leaves.minute }
}

fn to_minute(placed: WrittenTime, row: Row, day: Day, local_zone: Zone) -> Minute {
  clock.service_minute(local_zone, day, placed) catch problem {
    fail BadCall {
      line: row.line,
      message: "{clock.format_minute(placed.minute)} {problem.explanation()}",
    }
  }
}

// Refuses a call that can't come straight after the previous one.
fn check_follows(row: Row, times: CallTimes, previous_row: Row, previous: CallTimes) {
  if row.position == previous_row.position {
    fail BadCall { line: row.line, message: "two of its calls have the number {row.position}" }
  }

  if times.arrival < previous.departure {
    fail BadCall {
      line: row.line,
      message: "it reaches {row.landing} before it leaves {previous_row.landing}",
    }
  }

  // The previous departure is between the two arrivals, so if these three are equal, all four are.
  if previous.arrival == times.arrival
      and times.arrival == times.departure
      and row.landing == previous_row.landing {
    fail BadCall { line: row.line, message: "it calls at {row.landing} twice at the same moment" }
  }
}

// `start` is the sailing's first departure.
fn to_call(row: Row, times: CallTimes, start: Minute) -> Call {
  if times.departure < times.arrival {
    fail BadCall { line: row.line, message: "it leaves {row.landing} before it arrives there" }
  }

  Call {
    landing: row.landing,
    arrival: times.arrival - start,
    departure: times.departure - start,
    boarding: row.boarding,
  }
}
