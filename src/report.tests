import ./sailings { unrestricted }

test "a closure's counts have commas, and a route's name can't control the terminal" {
  closure = Closure {
    line: 1200,
    landing: none,
    route: none,
    from: Moment.epoch(),
    until: Moment.epoch() + 1h,
    allows: unrestricted,
  }

  effects = Effects {
    covered: [Map.of_pairs([("Rossa\u{9b}", 1), ("Blu", 1000)])],
    no_ride_lines: List.filled(1000, 3000),
  }

  line = coverage("c.csv", [closure], effects)
  expect line.starts_with("Closure c.csv:1200 covers 1,001 sailings: 1,000 on Blu, 1 on Rossa")
  expect not line.contains("\u{9b}")
  expect lost_rides("s.csv", effects)
    == "Check 1,000 sailings that closures leave with no ride, first at s.csv:3000.\n"
}
