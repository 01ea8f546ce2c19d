// What closures do, for the claims about applying them.
part of closure_effects

// The moment from which a planner counts a sailing's times, which is `origin` below.
spec fn origin_of(day: Day, local_zone: Zone) -> Moment { clock.moment_of(local_zone, day, 0) }

// Whether a closure is in force for a sailing at a landing, `offset` minutes after that has left.
spec fn is_in_force(
  closure: Closure,
  sailing: Sailing,
  landing: Str,
  offset: Int,
  origin: Moment,
) -> Bool {
  (if closure.route is some(route) { route == sailing.pattern.route })
    and (if closure.landing is some(id) { id == landing })
    and closure.from <= origin + 1m * (sailing.start + offset) < closure.until
}

spec fn forbids_boarding(closure: Closure, sailing: Sailing, call: Call, origin: Moment) -> Bool {
  not closure.allows.picks_up
    and is_in_force(closure, sailing, call.landing, call.departure, origin)
}

spec fn forbids_getting_off(
  closure: Closure,
  sailing: Sailing,
  call: Call,
  origin: Moment,
) -> Bool {
  not closure.allows.drops_off and is_in_force(closure, sailing, call.landing, call.arrival, origin)
}

spec fn touches(closure: Closure, sailing: Sailing, call: Call, origin: Moment) -> Bool {
  is_in_force(closure, sailing, call.landing, call.arrival, origin)
    or is_in_force(closure, sailing, call.landing, call.departure, origin)
}

spec fn is_covered(sailing: Sailing, closure: Closure, origin: Moment) -> Bool {
  any call in sailing.pattern.calls { touches(closure, sailing, call, origin) }
}

// The sailing that the operator would type: the same, less what any closure forbids at each call.
spec fn retyped(sailing: Sailing, closures: [Closure], origin: Moment) -> Sailing {
  calls = sailing.pattern.calls.map(call => retyped_call(call, sailing, closures, origin))
  Sailing { ..sailing, pattern: Pattern { route: sailing.pattern.route, calls } }
}

spec fn retyped_call(call: Call, sailing: Sailing, closures: [Closure], origin: Moment) -> Call {
  picks_up = call.boarding.picks_up
    and not closures.any(closure => forbids_boarding(closure, sailing, call, origin))
  drops_off = call.boarding.drops_off
    and not closures.any(closure => forbids_getting_off(closure, sailing, call, origin))
  Call { ..call, boarding: Boarding { picks_up, drops_off } }
}

pub spec fn all_retyped(sailings: [Sailing], closures: [Closure], local_zone: Zone) -> [Sailing] {
  sailings.map(sailing => retyped(sailing, closures, origin_of(sailing.day, local_zone)))
}

// Whether a sailing tells nobody to board or get off where and when a closure forbids it.
spec fn obeys_closures(sailing: Sailing, closures: [Closure], origin: Moment) -> Bool {
  every call in sailing.pattern.calls, closure in closures {
    not (call.boarding.picks_up and forbids_boarding(closure, sailing, call, origin))
      and not (call.boarding.drops_off and forbids_getting_off(closure, sailing, call, origin))
  }
}

// Whether it's the same boat, with no restriction lifted, and no call changed outside the closures.
spec fn is_only_restricted(
  now: Sailing,
  was: Sailing,
  closures: [Closure],
  origin: Moment,
) -> Bool {
  now.day == was.day
    and now.start == was.start
    and now.pattern.route == was.pattern.route
    and now.pattern.calls.size == was.pattern.calls.size
    and every at, call in now.pattern.calls {
      listed = was.pattern.calls[at]
      call == Call { ..listed, boarding: call.boarding }
        and (listed.boarding.picks_up or not call.boarding.picks_up)
        and (listed.boarding.drops_off or not call.boarding.drops_off)
        and (call == listed or closures.any(closure => touches(closure, was, listed, origin)))
    }
}

spec fn offers_ride(calls: [Call]) -> Bool {
  any on in 0..calls.size, off in on + 1..calls.size {
    calls[on].boarding.picks_up and calls[off].boarding.drops_off
  }
}

spec fn loses_ride(sailing: Sailing, closures: [Closure], local_zone: Zone) -> Bool {
  offers_ride(sailing.pattern.calls)
    and not offers_ride(
      retyped(sailing, closures, origin_of(sailing.day, local_zone)).pattern.calls
    )
}

spec fn count_on(by_route: Map<Text, Int>, route: Str) -> Int { by_route.get(route) else 0 }

// `Map.increment` stops at the largest Int. No list has that many sailings, so the counts that
// `apply` claims are exact, but `count_sailing` doesn't know how many there are.
spec fn incremented(count: Int) -> Int { min(count + 1, Int.max_value()) }

spec fn are_counted(
  covered: [Map<Text, Int>],
  closures: [Closure],
  sailings: [Sailing],
  local_zone: Zone,
) -> Bool {
  covered.size == closures.size and every at in 0..closures.size, route: Text {
    count_on(covered[at], route) == sailings.count(sailing => {
      sailing.pattern.route == route
        and is_covered(sailing, closures[at], origin_of(sailing.day, local_zone))
    })
  }
}

// Whether these are the indexes of just the closures that cover a sailing, each once.
spec fn are_covering(
  indexes: [Int],
  closures: [Closure],
  sailing: Sailing,
  origin: Moment,
) -> Bool {
  indexes == range_list(0, closures.size).filter(at => is_covered(sailing, closures[at], origin))
}

// Looking only at the nearby closures misses none, among the first `count`.
proof fn covering_are_near(closures: [Closure], count: Int, sailing: Sailing, origin: Moment) {
  require 0 <= count <= closures.size
  claim range_list(0, count)
      .filter(at => is_near(closures[at], origin))
      .filter(at => is_covered(sailing, closures[at], origin))
    == range_list(0, count).filter(at => is_covered(sailing, closures[at], origin))

  if count > 0 {
    covering_are_near(closures, count - 1, sailing, origin)
    prove if is_covered(sailing, closures[count - 1], origin) {
      is_near(closures[count - 1], origin)
    }
  }
}
