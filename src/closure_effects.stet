// Applies closures to sailings, and finds what the operator should be told about that.
import zone { Zone }
import ./clock
import ./closure_file { Closure }
import ./sailings { Boarding, Call, Day, Pattern, Sailing, max_minute }

part closure_effects_spec

pub data Effects {
  covered: List<Map<Text, Int>>,  // for each closure, how many sailings it covers on each route
  no_ride_lines: List<Int>,  // the first call's line, for each sailing that has lost its last ride
}

// Takes away from each call what the closures forbid there.
pub fn apply(
  closures: [Closure],
  edit sailings: [Sailing],
  first_call_lines: [Int],
  local_zone: Zone,
) -> Effects {
  require first_call_lines.size == sailings.size
  claim sailings == all_retyped(old sailings, closures, local_zone)

  // Nobody is told to board or get off where and when a closure forbids it.
  claim every sailing in sailings {
    obeys_closures(sailing, closures, origin_of(sailing.day, local_zone))
  }

  // No boat is added, dropped or moved, no restriction is lifted, and no other call changes.
  claim sailings.size == (old sailings).size and every at, sailing in sailings {
    is_only_restricted(sailing, (old sailings)[at], closures, origin_of(sailing.day, local_zone))
  }

  // Each closure's count for a route is how many of that route's sailings it covers.
  claim are_counted(result.covered, closures, old sailings, local_zone)
  claim result.no_ride_lines
    == range_list(0, sailings.size)
      .filter(at => loses_ride((old sailings)[at], closures, local_zone))
      .map(at => first_call_lines[at])

  var effects = Effects { covered: closures.map(_ => Map<Text, Int>()), no_ride_lines: [] }

  // A year may have thousands of closures, so the few that are near each day are found once.
  var by_day = Map<Day, List<Int>>()
  for at, edit sailing in sailings {
    invariant sailings[..at] == all_retyped((old sailings)[..at], closures, local_zone)
    invariant sailings[at..] == (old sailings)[at..]
    invariant are_counted(effects.covered, closures, (old sailings)[..at], local_zone)
    invariant effects.no_ride_lines
      == range_list(0, at)
        .filter(done => loses_ride((old sailings)[done], closures, local_zone))
        .map(done => first_call_lines[done])
    invariant every day, found in by_day {
      found == find_nearby(closures, origin_of(day, local_zone))
    }

    origin = clock.origin(local_zone, sailing.day) else panic("a listed day has a noon")
    nearby = by_day.get_or_insert_by(sailing.day, () => find_nearby(closures, origin))
    covering = find_covering(closures, nearby, sailing, origin)
    count_sailing(edit effects.covered, covering, sailing.pattern.route)

    had_ride = has_ride(sailing.pattern.calls)
    restrict(edit sailing, closures, covering, origin)
    if had_ride and not has_ride(sailing.pattern.calls) {
      effects.no_ride_lines.push(first_call_lines[at])
    }
  }

  effects
}

// The indexes of the closures that could hold any call of a service day that's counted from
// `origin`.
fn find_nearby(closures: [Closure], origin: Moment) -> List<Int> {
  claim result == range_list(0, closures.size).filter(at => is_near(closures[at], origin))

  var nearby = List<Int>()
  for index, closure in closures {
    if is_near(closure, origin) { nearby.push(index) }
  }

  nearby
}

// A sailing starts within `max_minute` of its day's origin, and each call is that close to its
// start.
fn is_near(closure: Closure, origin: Moment) -> Bool {
  closure.from <= origin + 2m * max_minute and origin - 1m * max_minute < closure.until
}

fn find_covering(
  closures: [Closure],
  nearby: [Int],
  sailing: Sailing,
  origin: Moment,
) -> List<Int> {
  proved require nearby == range_list(0, closures.size).filter(at => is_near(closures[at], origin))
  claim are_covering(result, closures, sailing, origin)

  proof covering_are_near(closures, closures.size, sailing, origin)
  nearby.filter(index => covers(closures[index], sailing, origin))
}

fn covers(closure: Closure, sailing: Sailing, origin: Moment) -> Bool {
  claim result == is_covered(sailing, closure, origin)

  matches(closure.route, sailing.pattern.route) and sailing.pattern.calls.any(call => {
    holds(closure, call.landing, origin + 1m * (sailing.start + call.arrival))
      or holds(closure, call.landing, origin + 1m * (sailing.start + call.departure))
  })
}

fn count_sailing(edit covered: [Map<Text, Int>], covering: [Int], route: Str) {
  proved require covering.all_distinct(index => index)
  claim every at in 0..covered.size, other: Text {
    count_on(covered[at], other)
      == if covering.has(at) and other == route {
        incremented(count_on((old covered)[at], other))
      } else {
        count_on((old covered)[at], other)
      }
  }

  for done, index in covering {
    invariant every at in 0..covered.size, other: Text {
      count_on(covered[at], other)
        == if covering[..done].has(at) and other == route {
          incremented(count_on((old covered)[at], other))
        } else {
          count_on((old covered)[at], other)
        }
    }

    covered[index].increment(route)
  }
}

// `covering` has the indexes of the closures that cover the sailing.
fn restrict(edit sailing: Sailing, closures: [Closure], covering: [Int], origin: Moment) {
  proved require are_covering(covering, closures, sailing, origin)
  claim sailing == retyped(old sailing, closures, origin)

  start = sailing.start
  for at, edit call in sailing.pattern.calls {
    invariant sailing.pattern.calls[at..] == (old sailing).pattern.calls[at..]
    invariant every done in 0..at {
      sailing.pattern.calls[done]
        == retyped_call((old sailing).pattern.calls[done], old sailing, closures, origin)
    }

    arrives = origin + 1m * (start + call.arrival)
    leaves = origin + 1m * (start + call.departure)
    stops_getting_off = covering.any(index => {
      not closures[index].allows.drops_off and holds(closures[index], call.landing, arrives)
    })

    stops_boarding = covering.any(index => {
      not closures[index].allows.picks_up and holds(closures[index], call.landing, leaves)
    })

    prove call == (old sailing).pattern.calls[at]
    prove every index, closure in closures {
      if touches(closure, old sailing, call, origin) { covering.has(index) }
    }

    prove stops_getting_off
      == closures.any(closure => forbids_getting_off(closure, old sailing, call, origin))
    prove stops_boarding
      == closures.any(closure => forbids_boarding(closure, old sailing, call, origin))
    if stops_getting_off { call.boarding.drops_off = false }
    if stops_boarding { call.boarding.picks_up = false }
  }
}

// Whether a closure is in force at a landing at a moment.
fn holds(closure: Closure, landing: Str, moment: Moment) -> Bool {
  closure.from <= moment < closure.until and matches(closure.landing, landing)
}

fn matches(only: Text?, name: Str) -> Bool { only is none or only == name }

fn has_ride(calls: [Call]) -> Bool {
  claim result == offers_ride(calls)

  boards_at = calls.find_where(call => call.boarding.picks_up) else return false
  calls[boards_at + 1..].any(call => call.boarding.drops_off)
}
