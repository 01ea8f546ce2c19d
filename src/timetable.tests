import ./intervals { Interval }
import ./sailings { Boarding, Call, drop_off_only, unrestricted }
import ./samples { monday }

fn crossing(minutes: Minute, boarding: Boarding = unrestricted) -> Pattern {
  Pattern {
    route: "Blu",
    calls: [
      Call { landing: "AIR", arrival: 0, departure: 0, boarding: unrestricted },
      Call { landing: "MUR", arrival: minutes, departure: minutes, boarding },
    ],
  }
}

fn on(day: Day, starts: [Minute], pattern: Pattern = crossing(30)) -> List<Sailing> {
  starts.map(start => Sailing { day, start, pattern })
}

test "a different restriction, running time or route is a different pattern" {
  other =
    each(crossing(30, drop_off_only), crossing(31), Pattern { ..crossing(30), route: "Rossa" })
  schedules = condense(on(monday, [600, 640]) + on(monday, [620], other))
  expect schedules.map(schedule => schedule.pattern) == [crossing(30), other]
  expect schedules[0].trips.map(trip => trip.run) == [Run.once(600), Run.once(640)]
  expect schedules[1].trips.map(trip => trip.run) == [Run.once(620)]
}

test "a cancellation leaves the other days' interval whole" {
  var listed = List<Sailing>()
  for day in monday..monday + 21 {
    listed += if day == monday + 9 {
      on(day, [600, 620, 660])
    } else {
      on(day, [600, 620, 640, 660])
    }
  }

  trips = condense(listed)[0].trips
  expect trips.map(trip => trip.run) == [
    Run.repeating(Interval { first: 600, last: 660, headway: 20 }),
    Run.once(600),
    Run.once(620),
    Run.once(660),
  ]
  expect trips[0].calendar.removed == [monday + 9]
  expect trips[1].calendar == calendars.derive(Set.of([Day(monday + 9)]))
}

test "a relief boat gets a trip of its own, on its own days" {
  trips = condense(on(monday, [600]) + on(monday + 1, [600, 600]))[0].trips
  expect trips == [
    Trip { run: :once(600), calendar: calendars.derive(Set.of([Day(monday), monday + 1])) },
    Trip { run: :once(600), calendar: calendars.derive(Set.of([Day(monday + 1)])) },
  ]
}
