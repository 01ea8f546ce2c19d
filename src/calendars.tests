import ./samples { day }

// The days from `first` to `last` that fall on these weekdays, where Monday is 1.
fn season(first: Str, last: Str, weekdays: [Int]) -> Set<Day> {
  var days = Set<Day>()
  for each_day in day(first)..=day(last) {
    if weekdays.has(time.Date.from_day_number(each_day).weekday()) { days.add(each_day) }
  }

  days
}

fn weekly(flags: Str, first: Str, last: Str) -> WeeklyRule {
  var weekdays = [false; 7]
  for at in 0..7 { weekdays[at] = flags[at] != '-' }
  WeeklyRule { weekdays, first: day(first), last: day(last) }
}

test "a weekday's number agrees with the date's" (any_day: Day) {
  expect weekday(any_day) + 1 == time.Date.from_day_number(any_day).weekday()
}

test "working days, with a holiday and an extra Sunday" {
  var days = season("2027-01-04", "2027-01-29", [1, 2, 3, 4, 5])
  _ = days.swap_remove(day("2027-01-06"))
  days.add(day("2027-01-17"))
  expect derive(days) == Calendar {
    rule: weekly("MTWTF--", "2027-01-04", "2027-01-29"),
    added: [day("2027-01-17")],
    removed: [day("2027-01-06")],
  }
}

test "a single day needs no exception" {
  expect derive(Set.of([day("2027-07-17")]))
    == Calendar { rule: weekly("-----S-", "2027-07-17", "2027-07-17"), added: [], removed: [] }
}

test "days far from the season don't stretch it" {
  var days = season("2027-06-05", "2027-08-29", [6, 7])
  strays: List<Day> = [day("0000-01-01"), day("2027-12-25"), day("9999-12-31")]
  days.extend(strays)
  expect derive(days)
    == Calendar { rule: weekly("-----SS", "2027-06-05", "2027-08-29"), added: strays, removed: [] }
}

// Three weeks around day 0, where the day numbers change sign.
type NearDay = Int where -10 <= it <= 10

// Tries every rule within those weeks.
fn fewest_exceptions(days: Set<Day>) -> Int {
  var fewest = days.size
  for choice in 0..128 {
    for first in -10..=10 {
      var exceptions = days.size
      for last in first..=10 {
        if ((choice >> ((last + 14) % 7)) & 1) == 1 {
          exceptions += if days.has(last) { -1 } else { 1 }
        }

        fewest = min(fewest, exceptions)
      }
    }
  }

  fewest
}

test "no rule needs fewer exceptions" (one: NearDay, others: List<NearDay>) {
  var days = Set<Day>()
  days.add(one)
  for other in others { days.add(other) }
  calendar = derive(days)
  expect calendar.added.size + calendar.removed.size == fewest_exceptions(days)
}
