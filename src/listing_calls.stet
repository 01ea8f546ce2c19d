// Turns one sailing's rows into its calls, and places their times in its service day.
part of listing

// A problem that only shows once a sailing's rows are together.
data BadCall { line: Int, message: Text }

fn assemble(key: SailingKey, rows: [Row], local_zone: Zone, day_start: DayStart) -> Sailing {
  claim if succeeds { has_calls(result, key, rows) }
  claim if succeeds {
    every at in 1..rows.size { rows[at - 1].position != rows[at].position }
  }

  claim if succeeds and clock.is_in_proved_years(key.day) {
    has_times(result, rows, local_zone, day_start)
  }

  // No boat is published for another service day, unless the operator wrote that it's later.
  claim if succeeds and clock.is_in_proved_years(key.day) and rows[0].departure.minute < 24 * 60 {
    day_start <= clock.on_clock(local_zone, key.day, result.start) < day_start + 24 * 60
  }

  // Every boat goes somewhere, and none arrives before it has left.
  claim if succeeds {
    result.pattern.calls.size >= 2 and runs_forward(result.pattern.calls)
  }

  claim if succeeds { moves_on(result.pattern.calls) }

  first = rows[0]
  if rows.size < 2 {
    fail BadCall { line: first.line, message: "this is its only call" }
  }

  // Times are placed by the clock, and then converted. The two differ when the clocks change.
  placed_start = first.departure.as_first(day_start)
  start = to_minute(placed_start, first, key.day, local_zone)
  var calls = List<Call>(), previous = start, placed_previous = placed_start
  for at, row in rows {
    invariant previous == start + if at == 0 { 0 } else { calls[at - 1].departure }
    invariant if clock.is_in_proved_years(key.day) {
      clock.on_clock(local_zone, key.day, previous) == placed_previous.minute
    }

    invariant if clock.is_in_proved_years(key.day) and at > 0 {
      has_times(
        Sailing { day: key.day, start, pattern: Pattern { route: key.route, calls } },
        rows[..at],
        local_zone,
        day_start,
      )
    }

    placed_arrival = row.arrival.near(placed_previous.minute)
    placed_departure = if at == 0 {
      placed_start
    } else {
      row.departure.near(placed_arrival.minute)
    }

    arrival = to_minute(placed_arrival, row, key.day, local_zone)
    departure = if at == 0 { start } else { to_minute(placed_departure, row, key.day, local_zone) }

    if at > 0 and row.position == rows[at - 1].position {
      fail BadCall { line: row.line, message: "two of its calls have the number {row.position}" }
    }

    if at > 0 and arrival < previous {
      fail BadCall {
        line: row.line,
        message: "it reaches {row.landing} before it leaves {rows[at - 1].landing}",
      }
    }

    if departure < arrival {
      fail BadCall { line: row.line, message: "it leaves {row.landing} before it arrives there" }
    }

    // The times are in order, so if the first and the last of the four are equal, they all are.
    if at > 0
        and row.landing == calls[at - 1].landing
        and departure == start + calls[at - 1].arrival {
      fail BadCall { line: row.line, message: "it calls at {row.landing} twice at the same moment" }
    }

    calls.push(Call {
      landing: row.landing,
      arrival: arrival - start,
      departure: departure - start,
      boarding: row.boarding,
    })

    previous = departure
    placed_previous = placed_departure
  }

  Sailing { day: key.day, start, pattern: Pattern { route: key.route, calls } }
}

fn to_minute(placed: WrittenTime, row: Row, day: Day, local_zone: Zone) -> Minute {
  clock.service_minute(local_zone, day, placed) catch problem {
    fail BadCall {
      line: row.line,
      message: "{clock.format_minute(placed.minute)} {problem.explanation()}",
    }
  }
}
