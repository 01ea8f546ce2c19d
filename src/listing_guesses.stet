// Guesses at mistakes that leave each row and each sailing valid.
part of listing

// A list that changes the date at midnight cuts a sailing in two, and the second part is published
// a day late. Two separate boats can have the same times, so this is only grounds for a warning.
fn ends_the_evening_before(by_sailing: Map<SailingKey, List<Row>>, key: SailingKey) -> Bool {
  day = Day.of(key.day - 1) else return false
  rows = by_sailing.get(SailingKey { ..key, day }) else return false
  row = rows.last() else return false
  [row.arrival, row.departure].any(written => 12 * 60 <= written.minute < 24 * 60)
}

const numbers_carry_on: Str = "its call numbers carry on from the date before's sailing: give it that date, or if it's a separate one, give it another label"

// Call numbers show such a cut whenever the day starts. Any of the date before's calls may be the
// one before the cut, since on a nightly boat that date has the previous night's end as well.
fn carries_on_numbering(
  by_sailing: Map<SailingKey, List<Row>>,
  key: SailingKey,
  first: Row,
  day_start: DayStart,
) -> Bool {
  day = Day.of(key.day - 1) else return false
  rows = by_sailing.get(SailingKey { ..key, day }) else return false
  rows.any(row => {
    minutes_apart = 24 * 60 + first.departure.minute - row.departure.as_first(day_start).minute
    row.position < first.position and 0 <= minutes_apart < 12 * 60
  })
}

// Two sailings with one date, route and label are read as one, with a gap in the middle. A slow
// crossing looks the same, so this too is only grounds for a warning.
fn has_long_leg(calls: [Call]) -> Bool {
  for at in 1..calls.size {
    if calls[at].arrival - calls[at - 1].departure > 3 * 60 { return true }
  }

  false
}
