// Describes a set of days as a weekly rule with exceptions.
import time
import ./sailings { Day }

// These weekdays, with Monday first, from the day `first` up to and including `last`.
pub data WeeklyRule { weekdays: [Bool; 7], first: Day, last: Day }

pub data Calendar { rule: WeeklyRule, added: List<Day>, removed: List<Day> }

// Monday is 0. Day 0 was a Thursday.
fn weekday(day: Int) -> Int {
  claim if Day.of(day) is some(dated) { result + 1 == time.Date.from_day_number(dated).weekday() }

  (day.floor_mod(7) + 3) % 7
}

fn WeeklyRule.has(self, day: Day) -> Bool { @first <= day <= @last and @weekdays[weekday(day)] }

pub spec fn Calendar.runs_on(self, day: Day) -> Bool {
  @added.has(day) or (@rule.has(day) and not @removed.has(day))
}

// Returns a calendar for exactly these days, with as few exceptions as any can have.
pub fn derive(days: Set<Day>) -> Calendar {
  require not days.is_empty()
  claim every day: Day { result.runs_on(day) == days.has(day) }

  // The planner is never told that a day is both added and removed.
  claim every day in result.added { not result.removed.has(day) }

  // The exceptions make up for whatever the rule gets wrong, so the proof holds for any rule.
  in_order = days.keys().sorted()
  rule = best_rule(in_order)
  var removed = List<Day>()
  for day in rule.first..rule.last + 1 {
    invariant every other: Day {
      removed.has(other) == (other < day and rule.has(other) and not days.has(other))
    }

    if rule.has(day) and not days.has(day) { removed.push(day) }
  }

  Calendar { rule, added: in_order.filter(day => not rule.has(day)), removed }
}

// A rule, and how many fewer exceptions it needs than adding each day by itself would.
data Candidate { rule: WeeklyRule, saving: Int }

// Tries each choice of weekdays. In a tie, a choice wins over any that has more weekdays besides.
fn best_rule(days: [Day]) -> WeeklyRule {
  var best: Candidate? = none
  for choice in 1..128 {
    var weekdays = [false; 7]
    for at in 0..7 { weekdays[at] = ((choice >> at) & 1) == 1 }
    best = better(best, best_season(days, weekdays))
  }

  (best else panic("every day falls on some weekday")).rule
}

// Finds the stretch of `days` that these weekdays describe best, so that a stray day far from the
// season is added by itself. Each day in the stretch saves an exception, and each missed one costs.
fn best_season(days: [Day], weekdays: [Bool; 7]) -> Candidate? {
  var best: Candidate? = none, current: Candidate? = none
  for day in days {
    if not weekdays[weekday(day)] { continue }
    var season = Candidate { rule: WeeklyRule { weekdays, first: day, last: day }, saving: 1 }
    if current is some(so_far) {
      carried = so_far.saving - count_between(weekdays, so_far.rule.last, day)
      if carried >= 0 {
        season.rule.first = so_far.rule.first
        season.saving += carried
      }
    }

    current = season
    best = better(best, season)
  }

  best
}

fn better(best: Candidate?, other: Candidate?) -> Candidate? {
  if best is some(a) and other is some(b) and b.saving > a.saving { other } else { best else other }
}

// Counts the days on these weekdays that lie strictly between two days.
fn count_between(weekdays: [Bool; 7], after: Day, before: Day) -> Int {
  gap = before - after - 1
  var count = gap / 7 * weekdays.count(runs => runs)
  for day in before - gap % 7..before {
    if weekdays[weekday(day)] { count += 1 }
  }

  count
}
