// Finds the evenly spaced departures among those of one pattern on one day.
import ./sailings { Minute, max_minute }

// A boat leaves at `first`, and then every `headway` minutes up to and including `last`. It takes
// three boats to make an interval, since any two are evenly spaced.
pub data Interval { first: Minute, last: Minute, headway: Minute }
  where headway >= 1, first + 2 * headway <= last, (last - first) % headway == 0

pub type Run = once(Minute) | repeating(Interval)

pub fn Run.first(self) -> Minute {
  match self {
    :once(minute) => minute
    :repeating(interval) => interval.first
  }
}

pub spec fn Run.leaves_at(self, minute: Int) -> Bool {
  match self {
    :once(only) => minute == only
    :repeating(interval) => is_on_beat(interval.first, interval.last, interval.headway, minute)
  }
}

spec fn is_on_beat(first: Int, last: Int, headway: Int, minute: Int) -> Bool {
  headway >= 1 and first <= minute <= last and (minute - first) % headway == 0
}

// Shares the departures out among runs. The shortest headways are tried first, so a boat every 20
// minutes is one interval and not three hourly ones. A minute that's given twice is two boats.
pub fn find_runs(departures: [Minute]) -> List<Run> {
  claim every minute: Minute {
    result.count(run => run.leaves_at(minute)) == departures.count(each => each == minute)
  }

  // Nobody waits at a landing for a boat that an interval made up.
  claim every run in result {
    every minute: Minute {
      if run.leaves_at(minute) { departures.has(minute) }
    }
  }

  in_order = departures.sorted()
  [earliest, ..] = in_order else return []
  span = in_order[in_order.size - 1] - earliest

  // For each minute, how many of its boats aren't in a run yet.
  var unplaced = count_by_minute(in_order), runs = List<Run>()
  for headway in 1..span / 2 + 1 {
    invariant accounts_for(in_order, runs, unplaced)

    for first in in_order {
      interval = longest_interval(unplaced, first, headway) else continue
      place(edit unplaced, interval)
      runs.push(:repeating(interval))
    }
  }

  for at, minute in in_order {
    invariant accounts_for(in_order, runs, unplaced)
    invariant every other: Minute {
      unplaced[other] <= in_order[at..].count(each => each == other)
    }

    if unplaced[minute] > 0 {
      unplaced[minute] -= 1
      runs.push(:once(minute))
    }
  }

  runs
}

// Each departure is either in one run or still unplaced.
spec fn accounts_for(departures: [Minute], runs: [Run], unplaced: [Int]) -> Bool {
  unplaced.size == max_minute + 1 and every minute: Minute {
    unplaced[minute] >= 0
      and unplaced[minute] + runs.count(run => run.leaves_at(minute))
        == departures.count(each => each == minute)
  }
}

fn count_by_minute(departures: [Minute]) -> List<Int> {
  claim accounts_for(departures, [], result)

  var counts = List.filled(max_minute + 1, 0)
  for minute in departures { counts[minute] += 1 }

  counts
}

// Follows the headway from `first` as far as the first gap.
fn longest_interval(unplaced: [Int], first: Minute, headway: Minute) -> Interval? {
  require unplaced.size == max_minute + 1, headway >= 1
  claim if result is some(found) {
    every minute: Minute {
      if is_on_beat(found.first, found.last, found.headway, minute) { unplaced[minute] > 0 }
    }
  }

  if unplaced[first] <= 0 { return none }
  var last = first
  while last + headway <= max_minute and unplaced[last + headway] > 0 {
    invariant is_on_beat(first, last, headway, last)

    last += headway
  }

  if last < first + 2 * headway { return none }
  Interval { first, last, headway }
}

fn place(edit unplaced: List<Int>, interval: Interval) {
  require unplaced.size == max_minute + 1
  claim unplaced.size == max_minute + 1
  claim every minute: Minute {
    unplaced[minute]
      == (old unplaced)[minute]
        - if is_on_beat(interval.first, interval.last, interval.headway, minute) { 1 } else { 0 }
  }

  Interval { first, last, headway } = interval
  var placed = first
  unplaced[first] -= 1
  while placed < last {
    invariant unplaced.size == max_minute + 1 and is_on_beat(first, last, headway, placed)

    placed += headway
    unplaced[placed] -= 1
  }
}
