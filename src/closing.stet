// Applies closures to sailings, and finds what the operator should be told about that.
import zone { Zone }
import ./clock
import ./closures { Closure }
import ./sailings { Call, Day, Sailing, max_minute }

pub data Effects {
  covered: List<Map<Text, Int>>,  // for each closure, how many sailings it covers on each route
  no_ride_lines: List<Int>,  // the first call's line, for each sailing that has lost its last ride
}

// Takes away from each call what the closures forbid there.
pub fn apply(
  closures: [Closure],
  edit sailings: [Sailing],
  first_call_lines: [Int],
  local_zone: Zone,
) -> Effects {
  require first_call_lines.size == sailings.size

  var effects = Effects { covered: closures.map(_ => Map<Text, Int>()), no_ride_lines: [] }

  // A year may have thousands of closures, so the few that are near each day are found once.
  var by_day = Map<Day, List<Int>>()
  for at, edit sailing in sailings {
    origin = clock.origin(local_zone, sailing.day) else panic("a listed day has a noon")
    nearby = by_day.get_or_insert_by(sailing.day, () => find_nearby(closures, origin))
    start = origin + 1m * sailing.start
    covering = nearby.filter(index => covers(closures[index], sailing, start))
    had_ride = has_ride(sailing.pattern.calls)
    for index in covering {
      effects.covered[index].increment(sailing.pattern.route)
      for edit call in sailing.pattern.calls { restrict(edit call, closures[index], start) }
    }

    if had_ride and not has_ride(sailing.pattern.calls) {
      effects.no_ride_lines.push(first_call_lines[at])
    }
  }

  effects
}

// The indexes of the closures that could hold any call of a service day that's counted from
// `origin`.
fn find_nearby(closures: [Closure], origin: Moment) -> List<Int> {
  earliest = origin - 1m * max_minute
  latest = origin + 2m * max_minute
  var nearby = List<Int>()
  for index, closure in closures {
    if closure.from <= latest and earliest < closure.until { nearby.push(index) }
  }

  nearby
}

// `start` is when the sailing leaves its first landing.
fn covers(closure: Closure, sailing: Sailing, start: Moment) -> Bool {
  matches(closure.route, sailing.pattern.route) and sailing.pattern.calls.any(call => {
    holds(closure, call.landing, start + 1m * call.arrival)
      or holds(closure, call.landing, start + 1m * call.departure)
  })
}

fn restrict(edit call: Call, closure: Closure, start: Moment) {
  if not closure.allows.drops_off and holds(closure, call.landing, start + 1m * call.arrival) {
    call.boarding.drops_off = false
  }

  if not closure.allows.picks_up and holds(closure, call.landing, start + 1m * call.departure) {
    call.boarding.picks_up = false
  }
}

// Whether a closure is in force at a landing at a moment.
fn holds(closure: Closure, landing: Str, moment: Moment) -> Bool {
  closure.from <= moment < closure.until and matches(closure.landing, landing)
}

fn matches(only: Text?, name: Str) -> Bool { only is none or only == name }

fn has_ride(calls: [Call]) -> Bool {
  boards_at = calls.find_where(call => call.boarding.picks_up) else return false
  calls[boards_at + 1..].any(call => call.boarding.drops_off)
}
