// Guesses at mistakes that leave each row and each sailing valid.
part of listing

// What was published as listed, but may not be what the operator meant. A sailing is given by the
// line of its first call.
pub data Doubts {
  read_as_after_midnight: Int,    // how many sailings were listed as leaving before the day starts
  may_continue_lines: List<Int>,  // those of them that may continue the evening before's
  long_leg_lines: List<Int>,      // the sailings with over three hours between two calls
}

fn find_doubts(
  by_sailing: Map<SailingKey, List<Row>>,
  sailings: [Sailing],
  first_call_lines: [Int],
  day_start: DayStart,
) -> Doubts {
  require first_call_lines.size == sailings.size
  claim result.long_leg_lines
    == range_list(0, sailings.size)
      .filter(at => has_long_leg(sailings[at].pattern.calls))
      .map(at => first_call_lines[at])

  var long_leg_lines = List<Int>()
  for at, sailing in sailings {
    if has_long_leg(sailing.pattern.calls) { long_leg_lines.push(first_call_lines[at]) }
  }

  var read_as_after_midnight = 0, may_continue_lines = List<Int>()
  for key, calls in by_sailing {
    if calls[0].departure.minute >= day_start { continue }
    read_as_after_midnight += 1
    if ends_in_the_evening(rows_of_namesake(by_sailing, key)) {
      may_continue_lines.push(calls[0].line)
    }
  }

  Doubts { read_as_after_midnight, may_continue_lines, long_leg_lines }
}

// Two sailings with one date, route and label are read as one, with a long leg in the middle. A
// slow crossing looks the same, so this is only grounds for a warning.
fn has_long_leg(calls: [Call]) -> Bool {
  for at in 1..calls.size {
    if calls[at].arrival - calls[at - 1].departure > 3 * 60 { return true }
  }

  false
}

// A list that changes the date at midnight cuts a sailing in two, and the second part is published
// a day late. The first part is then its namesake: the sailing with the same route and label on the
// date before. If there's no such sailing, it has no rows.
fn rows_of_namesake(by_sailing: Map<SailingKey, List<Row>>, key: SailingKey) -> [Row] {
  day = Day.of(key.day - 1) else return []
  rows = by_sailing.get(SailingKey { ..key, day }) else return []
  rows
}

// A night boat whose namesake ends between noon and midnight may have been cut from it. Two
// separate boats can have the same times, so this too is only grounds for a warning.
fn ends_in_the_evening(namesake: [Row]) -> Bool {
  row = namesake.last() else return false
  [row.arrival, row.departure].any(written => 12 * 60 <= written.minute < 24 * 60)
}

const numbers_carry_on: Str = "its call numbers carry on from the date before's sailing: give it that date, or if it's a separate one, give it another label"

// Call numbers show a cut whenever the day starts, so they're grounds for a refusal. Any of the
// namesake's calls may be the one before the cut, since on a nightly boat its date has the previous
// night's end as well.
fn check_numbering(first: Row, namesake: [Row], day_start: DayStart) {
  carries_on = namesake.any(row => {
    minutes_apart = 24 * 60 + first.departure.minute - row.departure.as_first(day_start).minute
    row.position < first.position and 0 <= minutes_apart < 12 * 60
  })

  if carries_on { fail BadCall { line: first.line, message: numbers_carry_on } }
}
