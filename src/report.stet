// Tells the operator what was done, and what the planner won't be told.
import printf
import ./clock { DayStart }
import ./closure_effects { Effects }
import ./closure_file { Closure }
import ./listing { Listing }
import ./sheet { Note }
import ./timetable { Schedule }

// `file` is the list's name.
pub fn summary(file: Str, listed: Listing, schedules: [Schedule], day_start: DayStart) -> Text {
  trips = schedules.sum(schedule => schedule.trips.size)
  intervals = schedules.sum(schedule => schedule.trips.count(trip => trip.run is :repeating(_)))
  var text = "Condensed {listed.sailings.size.with_noun("sailing", "sailings")}"
  text += " into {schedules.size.with_noun("pattern", "patterns")},"
  text += " with {intervals.with_noun("repeating interval", "repeating intervals")}"
  text += " and {(trips - intervals).with_noun("single trip", "single trips")}.\n"

  // If the operator meant an early morning boat, this is the only sign that it's a day late.
  if listed.doubts.read_as_after_midnight > 0 {
    text += "Read {listed.doubts.read_as_after_midnight.with_noun("sailing", "sailings")}"
    text += " listed before {clock.format_minute(day_start)} as after midnight, at the end of the listed day.\n"
  }

  if listed.doubts.may_continue_lines.min() is some(line) {
    text += "Check {listed.doubts.may_continue_lines.size.with_noun("sailing", "sailings")}"
    text += " that may continue the evening before's under a new date,"
    text += " first at {printable(file)}:{line}.\n"
  }

  if listed.doubts.long_leg_lines.min() is some(line) {
    text += "Check {listed.doubts.long_leg_lines.size.with_noun("sailing", "sailings")}"
    text += " with over three hours between two calls, first at {printable(file)}:{line}.\n"
  }

  text
}

// A line for each closure. `file` is the name of their file.
pub fn coverage(file: Str, closures: [Closure], effects: Effects) -> Text {
  var text = ""
  for at, closure in closures {
    by_route = effects.covered[at].entry_list().sorted_by(route => route.key)
    total = by_route.sum(route => route.value)
    counts = by_route.map(route => "{route.value.with_commas()} on {printable(route.key)}")
    text += "Closure {printable(file)}:{closure.line} covers {total.with_noun("sailing", "sailings")}"
    text += if counts.is_empty() { ".\n" } else { ": {counts.join(", ")}.\n" }
  }

  text
}

// The warning, if any, about boats that the operator may want to keep in. `file` is the list's
// name.
pub fn lost_rides(file: Str, effects: Effects) -> Text {
  line = effects.no_ride_lines.min() else return ""
  count = effects.no_ride_lines.size.with_noun("sailing", "sailings")
  "Check {count} that closures leave with no ride, first at {printable(file)}:{line}.\n"
}

// Gives each note once, and under it every place where it was written.
pub fn unpublished(notes: [Note]) -> Text {
  claim every note in notes {
    result.contains(entry(heading(note), notes.filter(other => heading(other) == heading(note))))
  }

  if notes.is_empty() { return "" }

  var text = "\nThe tables have no field for these notes, so the planner won't show them:\n"
  groups = notes.group_by(note => heading(note)).entry_list()
  for at, group in groups {
    invariant every done in groups[..at] { text.contains(entry(done.key, done.value)) }

    more = entry(group.key, group.value)
    proof keeps_parts(text, more)
    text += more
  }

  text
}

fn heading(note: Note) -> Text {
  claim result == note.column + ": " + note.text

  "{note.column}: {note.text}"
}

fn entry(title: Str, notes: [Note]) -> Text {
  claim result.starts_with(printable(title) + "\n")
  claim every note in notes { result.contains("  " + printable(note.place) + "\n") }

  var text = "{printable(title)}\n"
  for note in notes { text += "  {printable(note.place)}\n" }

  text
}

proof fn keeps_parts(text: [u8], more: [u8]) {
  claim (text + more).contains(more)
  claim every piece: List<u8> {
    if text.contains(piece) { (text + more).contains(piece) }
  }
}

fn printable(text: Str) -> Text {
  // It can't start another line of the report, or an escape sequence.
  claim every byte in result.bytes { byte >= ' ' }

  // An ordinary line is printed as it was written.
  claim if not (text.has('\n')
      or text.starts_with("\u{feff}")
      or text.chars.remaining().any(c => c.is_unsafe_to_print())) {
    result == text
  }

  printf.replace_control_chars(text.lines().join(" "))
}

test "a note can't break the report's lines or control the terminal" {
  report = unpublished([Note { column: "note", text: "High\r\ntide\u{1b}[2J", place: "landing A" }])
  expect report.lines().size == 4
    and report.contains("note: High tide")
    and not report.has('\u{1b}')
}
