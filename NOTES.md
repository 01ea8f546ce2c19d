# Notes

## Open questions about the spec
- **Which planner?** The spec names none. The tables are GTFS Schedule, which most planners read.
- **What does the operator's list look like?** The spec gives no format. It's taken to be a CSV file
  with a row for each call at a landing, and a second one that says where the landings are.
- **When does a service day end?** A boat listed at 00:30 could open its date or close it. The date
  is taken as the service day, which by default runs from 03:00 to 03:00. An operator whose first
  morning boat leaves before 03:00 has to set `--day-starts`, or that boat is published a day late.
  The report counts the sailings that were read as after midnight.
- **Is a sailing's number part of the sailing?** It's taken as only a way to tell which rows belong
  together. A repeating interval has no field for each boat's number, so numbers aren't published.
- **Is `--out`'s own sharing worth letting the program edit any file?** It's taken not to be. Stet's
  one-step save of a folder can't keep a group or an access list. A swap of our own could, but it has
  to work beside `--out`, and so needs `may edit anything` in package.stet. Today the runtime denies
  every write but to `--out`, which guards rule 7. So the folder above is the one to share.
- **Should a file with no closures get a line in the report?** It gets none, so that a header alone
  changes nothing. But a closure that's appended to a header with no line end becomes more headings,
  and then the file is read, closes nothing and isn't mentioned. That comes close to rule 15.

## Rules that must always hold
1. Expanding the tables gives exactly the sailings that I listed, to the minute: none lost, none
   added, and two boats that leave together are still two. Only my closures change their
   restrictions.
2. A repeating interval never invents a boat to fill a gap.
3. A calendar never runs a boat on a day when I didn't list it, or drops a day when I did.
4. Sailings with different boarding restrictions never share a pattern, and nobody is told to board
   at a landing that only allows drop-offs.
5. A boat after midnight stays with its service day.
6. Every note that the tables have no field for is reported to me.
7. A run that fails never leaves the planner half a timetable, and no run removes my other files.
8. A list is never refused just because a night boat shares its route and label with a boat of the
   day before, unless its call numbers carry on.
9. Every sailing that may continue the evening before's, by the guess below, is counted in the
   report's warning.
10. Nobody is told to board or get off where and when a closure forbids it.
11. A closure never adds, drops or moves a boat, lifts a restriction, or changes a call outside it.
12. With closures, the tables are byte for byte those that I'd get by typing the resulting
    restrictions into the list.
13. Marking a landing as served on request never adds, drops or moves a boat, lifts a restriction,
    or changes a call at another landing.
14. With no landing marked, the tables are byte for byte those that I'd get with no `request` column.
15. No file that I name is ever silently ignored.
16. Every sailing with over three hours between two calls is counted in the report.

## Other rules
- An interval has at least three boats. The shortest headways are taken first, a day at a time, and
  days with the same interval share one trip.
- An interval has exact times, and its `end_time` is one second after its last boat leaves.
- A trip's id, such as P2-5, gives its pattern's number and its own. Ids may change with the list,
  but not with the order of its sailings.
- A calendar has the fewest exceptions that any weekly rule and range of dates would allow.
- Routes are published as ferries, each under its own name. A landing at which no boat calls is left
  out.
- The first mistake stops the run, and is reported with its file and line. A list with no sailings
  is one, as are a sailing with one call, times that go backwards, and a row whose `boarding` allows
  more than its landing's.
- A doubled row is reported at the line of the second call, which with a `call` column is the one
  with the higher number. Times are compared as moments, so `00:30` doubles `24:30`, and
  `02:30+01:00` doesn't double `02:30+02:00`. If the boat waits at either call, they aren't doubled.
- A file's header alone decides its separator. Tabs and bars (|) work too.
- A cell that's refused for a stray quote mark is reported at the line where its row begins. The
  header and rows that are otherwise blank are checked too, and so are the tables that `expand` reads.
- The `boarding` column has to be there even if it's blank, so that a misspelled one is noticed.
- A landing's `request` is `yes`, `no` or blank, in any capitals. Anything else is a mistake, even
  at a landing where no boat calls. In the list and the closures, that column is a note.
- At a marked landing, boarding that's allowed has `pickup_type` 2, and getting off that's allowed
  has `drop_off_type` 3, also at a sailing's first and last calls. Whatever a landing, a row or a
  closure forbids keeps code 1, so a marked landing that only allows drop-offs has 1 and 3. The
  report doesn't mention marks.
- Times are whole minutes from 00:00 to 47:59. Within a sailing, a time under 24:00 that's more
  than twelve hours before the one beside it, by the clock, is after midnight.
- A date is always the service day, and never changes within a sailing. Rows with different dates
  are separate sailings, and no list is refused for this on its times alone.
- A sailing that's listed before the day starts may continue the evening before's if the same route
  and label reached or left its last landing between noon and midnight on the date before. It's
  published as listed. The report's warning comes straight after the line that begins "Read", and
  gives the lowest line that holds the first call of such a sailing.
- The three hours between two calls are those that really pass, also when the clocks change, and a
  wait at a landing doesn't count. Each such sailing is counted once. That warning is the last of the
  lines about the list, and gives the lowest line that holds the first call of one.
- With a `call` column, any sailing is refused if it leaves less than twelve hours after a
  lower-numbered call of the same route and label on the date before, since that looks like one
  sailing whose date changed.
- GTFS counts elapsed time from twelve hours before noon, so around a change of the clocks its times
  differ from the listed ones by an hour. `expand` gives the listed ones. A time that the clocks
  skip is refused, and so is one that GTFS would have to write as negative.
- A closure's `from` and `until` are a date, one space and a time. The time is written as in the
  list, so `9:15` and `09:15:00` work, but it's under 24:00. They're compared as moments, so
  `02:15+01:00` is later than `02:30+02:00`.
- A closure that begins and ends while a boat waits at its landing doesn't cover that boat.
- A closure's `route` has to be spelled as in the list, on any date. Its `landing` may be one at
  which no boat calls.
- The report has a line for each closure, in the file's order, after the lines about the list and
  before the notes. Its routes are in code point order. The warning about sailings that are left
  with no ride comes last, and gives the lowest line that holds the first call of one.
- Closures' notes come after the list's, even if the closure covers nothing. Their place begins with
  `MUR`, `Blu at MUR`, `Blu at every landing` or `every landing`, and has the times as typed.
- A year of 80,000 sailings with 2,000 closures of a few hours takes at most about twice as long as
  with none.
- Nothing else writes to `--out`, so it's swapped whole, and a planner never reads a mix of old and
  new tables. Rule 7 relies on that: a file that another program added during the save would be lost.
- `--out` is refused if it's a link, if it holds an input or anything but the eight tables, or if the
  folder above it is missing.
- An `--out` that ends in `.` or `..` is a wrong option, and the message says to name the folder from
  outside it. The folder that the command runs in can't be replaced under another name either, such
  as `../feed`, but that's reported as a denied write, with exit 3.
- The tables get the permissions of any new file in a new folder beside `--out`, on a first run and on
  a rerun, since the planner may run under another account.
- Whatever the reason that a save is denied, its message adds that `--out` is replaced whole, and
  that I should share the folder above instead.
- `expand` numbers each day's sailings from 1, writes times after midnight as 24:00 and later, and
  has no notes. To condense its list again, use the same `--day-starts` and `--timezone`.
- `expand` takes 0, 2 and 3 as allowed, in `pickup_type` or `drop_off_type`, and refuses any code
  but 0 to 3. Its list doesn't show the marks, which come back from the landings file.
- `expand` needs all eight tables, and refuses what it can't list exactly, such as an interval
  without exact times. It doesn't validate tables that were edited: two calls with one number, a
  doubled call, or times that go backwards, are printed as they are.
