// Tells the operator what was done, and what the planner won't be told.
import printf
import ./clock { DayStart }
import ./listing { Listing }
import ./sheet { Note }
import ./timetable { Schedule }

pub fn summary(listed: Listing, schedules: [Schedule], day_start: DayStart) -> Text {
  trips = schedules.sum(schedule => schedule.trips.size)
  intervals = schedules.sum(schedule => schedule.trips.count(trip => trip.run is :repeating(_)))
  var text = "Condensed {listed.sailings.size.with_noun("sailing", "sailings")}"
  text += " into {schedules.size.with_noun("pattern", "patterns")},"
  text += " with {intervals.with_noun("repeating interval", "repeating intervals")}"
  text += " and {(trips - intervals).with_noun("single trip", "single trips")}.\n"

  // If the operator meant an early morning boat, this is the only sign that it's a day late.
  if listed.read_as_after_midnight > 0 {
    text += "Read {listed.read_as_after_midnight.with_noun("sailing", "sailings")}"
    text += " listed before {clock.format_minute(day_start)} as after midnight, at the end of the listed day.\n"
  }

  text
}

// Gives each note once, and under it every place where it was written.
pub fn unpublished(notes: [Note]) -> Text {
  if notes.is_empty() { return "" }

  var text = "\nThe tables have no field for these notes, so the planner won't show them:\n"
  for heading, same in notes.group_by(note => "{note.column}: {note.text}") {
    text += "{printable(heading)}\n"
    for note in same { text += "  {printable(note.place)}\n" }
  }

  text
}

fn printable(text: Str) -> Text { printf.replace_control_chars(text.lines().join(" ")) }

test "a note can't break the report's lines or control the terminal" {
  report = unpublished([Note { column: "note", text: "High\r\ntide\u{1b}[2J", place: "landing A" }])
  expect report.lines().size == 4
    and report.contains("note: High tide")
    and not report.has('\u{1b}')
}
