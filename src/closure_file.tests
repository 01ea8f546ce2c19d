import ./sailings { drop_off_only, unrestricted }
import ./samples

const header = "landing,route,from,until,boarding,note"

fn read_text(text: Str) -> ClosureFile {
  read(Source { name: "in", text }, samples.known_landings(), Set.of([Text("Blu")]), samples.rome())
}

fn problem_in(text: Str) -> Text {
  _ = read_text(text) catch problem { return problem.describe() }
  "none"
}

// The two times in UTC, or else the problem with them.
fn period(from: Str, until: Str) -> Text {
  file = read_text("{header}\nMUR,,{from},{until},neither,") catch e { return e.describe() }
  [file.closures[0].from, file.closures[0].until]
    .map(moment => zone.format("%F %R", moment))
    .join(" to ")
}

test "a closure may name a landing and a route, and keeps the line on which it begins" {
  file = read_text("""
    {header}
    MUR,Blu,2027-01-09 09:15,2027-01-09 10:15,Drop-off,"Acqua
    alta"

    ,,2027-01-09 09:15,2027-06-09 10:15,both,
    """)
  [narrow, wide] = file.closures else panic("there are two")
  expect narrow.line == 2 and narrow.landing == "MUR" and narrow.route == "Blu"
  expect wide.line == 5 and wide.landing is none and wide.route is none
  expect narrow.allows == drop_off_only and wide.allows == unrestricted
}

test "a header alone is enough, with every column but the route" {
  expect read_text("landing,from,until,boarding") == ClosureFile {}
  column = each("landing", "from", "until", "boarding")
  expect problem_in(header.replace(column, "x")) == "in:1: there's no column named {column}"
}

test "a note's place has the route if there is one, and the times as they were typed" {
  (cells, place) = each(
    ("MUR,", "MUR"),
    ("MUR,Blu", "Blu at MUR"),
    (",Blu", "Blu at every landing"),
    (",", "every landing"),
  )
  expect read_text("{header}\n{cells},2027-01-09 9:15,2027-01-09 10:15:00+01:00,both,Fog").notes
    == [
      Note {
        column: "note",
        text: "Fog",
        place: "{place} from 2027-01-09 9:15 until 2027-01-09 10:15:00+01:00",
      },
    ]
}

test "a time is on its calendar date, even in the hour before GTFS starts to count that day" {
  expect period("2027-01-10 00:00", "2027-07-10 23:59") == "2027-01-09 23:00 to 2027-07-10 21:59"
  expect period("2027-10-31 00:30", "2027-10-31 03:00") == "2027-10-30 22:30 to 2027-10-31 02:00"
  expect period("2027-03-28 01:59", "2027-03-28 03:00") == "2027-03-28 00:59 to 2027-03-28 01:00"
}

test "a closure may last from the first date to the last" {
  expect problem_in("{header}\n,,0000-01-01 00:00,9999-12-31 23:59,neither,") == "none"
}

test "a time that's skipped, or repeated and has no offset, is refused" {
  expect period("2027-03-28 01:00", "2027-03-28 02:00")
    == "in:2: until \"2027-03-28 02:00\" doesn't exist on that day, because the clocks go forward"
  expect period("2027-10-31 02:30", "2027-10-31 04:00")
    == "in:2: from \"2027-10-31 02:30\" comes twice, because the clocks go back: add +02:00 for the first or +01:00 for the second"
  expect period("2027-01-09 09:15+02:00", "2027-01-09 10:15")
    == "in:2: from \"2027-01-09 09:15+02:00\" has an offset from UTC that the time zone doesn't have then"
}

test "a closure has to end after it begins, whatever the clocks read" {
  expect period("2027-10-31 02:30+02:00", "2027-10-31 02:15+01:00")
    == "2027-10-31 00:30 to 2027-10-31 01:15"
  until = each("2027-10-31 02:30+02:00", "2027-10-31 02:15+01:00", "2027-10-30 09:00")
  expect period("2027-10-31 02:15+01:00", until) == "in:2: until \"{until}\" isn't later than from"
}

test "what isn't a date and a time" {
  text = each("", "2027-01-09", "09:15", "2027-01-09 24:00", "2027-02-29 09:15", "2027-01-09T09:15")
  complaint = "isn't a date and a time from 00:00 to 23:59, such as 2027-01-09 09:15"
  expect period(text, "2028-01-01 00:00") == "in:2: from \"{text}\" {complaint}"
  expect period("2026-01-01 00:00", text) == "in:2: until \"{text}\" {complaint}"
}

test "an unknown landing, route or restriction is refused, and so is a blank restriction" {
  row = "MUR,Blu,2027-01-09 09:15,2027-01-09 10:15,neither,"
  (right, wrong, message) = each(
    ("MUR", "mur", "landing \"mur\" isn't in the list of landings"),
    ("Blu", "Blue", "route \"Blue\" isn't in the list of sailings"),
    ("neither", "shut", "boarding \"shut\" isn't both, drop-off, pick-up or neither"),
    ("neither", " ", "boarding is blank"),
  )
  expect problem_in("{header}\n{row}\n{row.replace(right, wrong)}") == "in:3: {message}"
}
