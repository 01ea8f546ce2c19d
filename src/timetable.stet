// Condenses sailings into patterns, each with its runs and the days on which they sail.
import ./calendars { Calendar }
import ./intervals { Run }
import ./sailings { Day, Minute, Pattern, Sailing }

pub data Trip { run: Run, calendar: Calendar }
pub data Schedule { pattern: Pattern, trips: List<Trip> }

// How many boats these trips send out at a given minute of a given day.
spec fn boats(trips: [Trip], day: Day, start: Minute) -> Int {
  trips.count(trip => trip.run.leaves_at(start) and trip.calendar.runs_on(day))
}

// Returns one schedule for each pattern, in the order in which the patterns first appear.
pub fn condense(sailings: [Sailing]) -> List<Schedule> {
  // Each sailing has a schedule with its own landings, running times and boarding restrictions,
  claim every sailing in sailings { result.any(schedule => schedule.pattern == sailing.pattern) }

  // and only one.
  claim result.all_distinct(schedule => schedule.pattern)

  // A schedule has as many boats at each time as were listed with exactly its pattern.
  claim every schedule in result {
    every day: Day, start: Minute {
      boats(schedule.trips, day, start) == sailings.count(sailing => {
        sailing.pattern == schedule.pattern and sailing.day == day and sailing.start == start
      })
    }
  }

  sailings.group_by(sailing => sailing.pattern).entry_list().map(group => {
    Schedule { pattern: group.key, trips: find_trips(group.value) }
  })
}

// Finds each day's runs by themselves, and then gives a run one calendar for all of its days. So a
// cancellation changes the intervals of that day alone.
fn find_trips(sailings: [Sailing]) -> List<Trip> {
  claim every day: Day, start: Minute {
    boats(result, day, start) == listed_boats(sailings, day, start)
  }

  merge_days(find_dated_runs(sailings))
}

spec fn listed_boats(sailings: [Sailing], day: Day, start: Minute) -> Int {
  sailings.count(sailing => sailing.day == day and sailing.start == start)
}

data DatedRun { run: Run, day: Day }

spec fn dated_boats(runs: [DatedRun], day: Day, start: Minute) -> Int {
  runs.count(dated => dated.day == day and dated.run.leaves_at(start))
}

fn find_dated_runs(sailings: [Sailing]) -> List<DatedRun> {
  claim every day: Day, start: Minute {
    dated_boats(result, day, start) == listed_boats(sailings, day, start)
  }

  by_day = sailings.group_by(sailing => sailing.day)
  groups = by_day.entry_list()
  var found = List<DatedRun>()
  for at, group in groups {
    invariant every day: Day, start: Minute {
      dated_boats(found, day, start)
        == groups[..at].sum(done => listed_boats(done.value, day, start))
    }

    found += runs_of_day(group.key, group.value)
  }

  prove every day: Day, start: Minute {
    groups.sum(group => listed_boats(group.value, day, start)) == listed_boats(sailings, day, start)
  } by {
    sum_by_groups(
      sailings,
      sailing => sailing.day,
      by_day,
      sailing => if sailing.day == day and sailing.start == start { 1 } else { 0 },
    )
  }

  found
}

fn runs_of_day(day: Day, sailings: [Sailing]) -> List<DatedRun> {
  proved require every sailing in sailings { sailing.day == day }
  claim every other: Day, start: Minute {
    dated_boats(result, other, start) == listed_boats(sailings, other, start)
  }

  intervals.find_runs(sailings.map(sailing => sailing.start)).map(run => DatedRun { run, day })
}

fn merge_days(runs: [DatedRun]) -> List<Trip> {
  claim every day: Day, start: Minute { boats(result, day, start) == dated_boats(runs, day, start) }

  by_run = runs.group_by(dated => dated.run)
  groups = by_run.entry_list()
  var trips = List<Trip>()
  for at, group in groups {
    invariant every day: Day, start: Minute {
      boats(trips, day, start) == groups[..at].sum(done => dated_boats(done.value, day, start))
    }

    trips += trips_of_run(group.key, group.value)
  }

  prove every day: Day, start: Minute {
    groups.sum(group => dated_boats(group.value, day, start)) == dated_boats(runs, day, start)
  } by {
    sum_by_groups(
      runs,
      dated => dated.run,
      by_run,
      dated => if dated.day == day and dated.run.leaves_at(start) { 1 } else { 0 },
    )
  }

  trips
}

fn trips_of_run(run: Run, runs: [DatedRun]) -> List<Trip> {
  proved require every dated in runs { dated.run == run }
  claim every day: Day, start: Minute { boats(result, day, start) == dated_boats(runs, day, start) }

  calendars_for(runs.map(dated => dated.day)).map(calendar => Trip { run, calendar })
}

// A calendar can't run twice on one day, so a day that's given twice goes into two calendars. That
// is how a relief boat, which leaves along with the regular one, is kept.
fn calendars_for(days: [Day]) -> List<Calendar> {
  claim every day: Day {
    result.count(calendar => calendar.runs_on(day)) == days.count(each => each == day)
  }

  var boats_on = Map<Day, Int>(), found = List<Calendar>()
  for at, day in days {
    invariant every other: Day {
      (boats_on.get(other) else 0) == days[..at].count(each => each == other)
    }

    boats_on.increment(day)
  }

  var left = boats_on.keys()
  loop {
    invariant every day: Day {
      found.count(calendar => calendar.runs_on(day)) == min(found.size, boats_on.get(day) else 0)
    }

    invariant every day: Day {
      if (boats_on.get(day) else 0) > found.size { left.has(day) }
    }

    left.retain(day => (boats_on.get(day) else 0) > found.size)
    if left.is_empty() { return found }
    found.push(calendars.derive(Set.of(left)))
  }
}
