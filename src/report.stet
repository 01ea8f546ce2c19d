// Tells the operator what was done, and what the planner won't be told.
import printf
import ./clock { DayStart }
import ./closure_effects { Effects }
import ./closure_file { ClosureFile }
import ./listing { Doubts }
import ./sheet { Note }
import ./timetable { Schedule }

// What a run of `condense` has to report.
pub data Findings {
  list_name: Str,
  sailing_count: Int,
  schedules: List<Schedule>,
  day_start: DayStart,
  doubts: Doubts,
  notes: List<Note>,  // the landings', and then the list's
  closed: AppliedClosures?,
}

pub data AppliedClosures { file_name: Text, file: ClosureFile, effects: Effects }

// The whole report, in the order of its lines.
pub fn write(take found: Findings) -> Text {
  Findings { list_name, doubts, .. } = found
  var text = totals(found.sailing_count, found.schedules)
  text += after_midnight(doubts.read_as_after_midnight, found.day_start)
  text += warning(
    list_name,
    doubts.may_continue_lines,
    "that may continue the evening before's under a new date",
  )
  text += warning(list_name, doubts.long_leg_lines, "with over three hours between two calls")
  closed = found.closed else return text + unpublished(found.notes)

  text += coverage(closed)
  text += warning(list_name, closed.effects.no_ride_lines, "that closures leave with no ride")
  text + unpublished(found.notes + closed.file.notes)
}

fn totals(sailing_count: Int, schedules: [Schedule]) -> Text {
  trips = schedules.sum(schedule => schedule.trips.size)
  intervals = schedules.sum(schedule => schedule.trips.count(trip => trip.run is :repeating(_)))
  var text = "Condensed {sailings_text(sailing_count)}"
  text += " into {schedules.size.with_noun("pattern", "patterns")},"
  text += " with {intervals.with_noun("repeating interval", "repeating intervals")}"
  text + " and {(trips - intervals).with_noun("single trip", "single trips")}.\n"
}

// If the operator meant an early morning boat, this is the only sign that it's a day late.
fn after_midnight(count: Int, day_start: DayStart) -> Text {
  if count == 0 { return "" }
  listed = "{sailings_text(count)} listed before {clock.format_minute(day_start)}"
  "Read {listed} as after midnight, at the end of the listed day.\n"
}

// Asks the operator to check the sailings, if any, whose first calls are on these lines of the
// list.
fn warning(list_name: Str, lines: [Int], reason: Str) -> Text {
  first = lines.min() else return ""
  "Check {sailings_text(lines.size)} {reason}, first at {printable(list_name)}:{first}.\n"
}

// A line for each closure.
fn coverage(closed: AppliedClosures) -> Text {
  var text = ""
  for at, closure in closed.file.closures {
    by_route = closed.effects.covered[at].entry_list().sorted_by(route => route.key)
    total = by_route.sum(route => route.value)
    counts = by_route.map(route => "{route.value.with_commas()} on {printable(route.key)}")
    text += "Closure {printable(closed.file_name)}:{closure.line} covers {sailings_text(total)}"
    text += if counts.is_empty() { ".\n" } else { ": {counts.join(", ")}.\n" }
  }

  text
}

fn sailings_text(count: Int) -> Text { count.with_noun("sailing", "sailings") }

// Gives each note once, and under it every place where it was written.
fn unpublished(notes: [Note]) -> Text {
  claim every note in notes {
    result.contains(entry(heading(note), notes.filter(other => heading(other) == heading(note))))
  }

  if notes.is_empty() { return "" }

  var text = "\nThe tables have no field for these notes, so the planner won't show them:\n"
  groups = notes.group_by(note => heading(note)).entry_list()
  for at, group in groups {
    invariant every done in groups[..at] { text.contains(entry(done.key, done.value)) }

    more = entry(group.key, group.value)
    proof keeps_parts(text, more)
    text += more
  }

  text
}

fn heading(note: Note) -> Text {
  claim result == note.column + ": " + note.text

  "{note.column}: {note.text}"
}

fn entry(title: Str, notes: [Note]) -> Text {
  claim result.starts_with(printable(title) + "\n")
  claim every note in notes { result.contains("  " + printable(note.place) + "\n") }

  var text = "{printable(title)}\n"
  for note in notes { text += "  {printable(note.place)}\n" }

  text
}

proof fn keeps_parts(text: [u8], more: [u8]) {
  claim (text + more).contains(more)
  claim every piece: List<u8> {
    if text.contains(piece) { (text + more).contains(piece) }
  }
}

fn printable(text: Str) -> Text {
  // It can't start another line of the report, or an escape sequence.
  claim every byte in result.bytes { byte >= ' ' }

  // An ordinary line is printed as it was written.
  claim if not (text.has('\n')
      or text.starts_with("\u{feff}")
      or text.chars.remaining().any(c => c.is_unsafe_to_print())) {
    result == text
  }

  printf.replace_control_chars(text.lines().join(" "))
}
