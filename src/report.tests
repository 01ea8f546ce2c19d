import ./closure_file { Closure }
import ./sailings { unrestricted }

test "a closure's counts have commas, and a route's name can't control the terminal" {
  closure = Closure {
    line: 1200,
    landing: none,
    route: none,
    from: Moment.epoch(),
    until: Moment.epoch() + 1h,
    allows: unrestricted,
  }

  effects = Effects {
    covered: [Map.of_pairs([("Rossa\u{9b}", 1), ("Blu", 1000)])],
    no_ride_lines: List.filled(1000, 3000),
  }

  text = write(Findings {
    list_name: "s.csv",
    sailing_count: 1001,
    schedules: [],
    day_start: 180,
    doubts: Doubts { read_as_after_midnight: 0, may_continue_lines: [], long_leg_lines: [] },
    notes: [],
    closed: AppliedClosures {
      file_name: "c.csv",
      file: ClosureFile { closures: [closure] },
      effects,
    },
  })

  [_, line, last] = text.lines() else panic("there are three lines")
  expect line.starts_with("Closure c.csv:1200 covers 1,001 sailings: 1,000 on Blu, 1 on Rossa")
  expect not line.contains("\u{9b}")
  expect text.ends_with("\n")
    and last == "Check 1,000 sailings that closures leave with no ride, first at s.csv:3000."
}

test "a note can't break the report's lines or control the terminal" {
  report = unpublished([Note { column: "note", text: "High\r\ntide\u{1b}[2J", place: "landing A" }])
  expect report.lines().size == 4
    and report.contains("note: High tide")
    and not report.has('\u{1b}')
}
