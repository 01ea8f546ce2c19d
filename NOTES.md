# Notes

## Rules that must always hold
1. Expanding the tables gives exactly the sailings that I listed, to the minute. No interval invents
   a boat to fill a gap, no calendar adds or drops a day, and two boats that leave together are still
   two. Only my closures change their restrictions.
2. Sailings with different boarding restrictions never share a pattern.
3. Nobody is told to board or get off where and when a landing, a row or a closure forbids it.
4. A boat after midnight stays with its service day.
5. With closures, the tables are byte for byte those that I'd get by typing the resulting
   restrictions into the list. So a closure never adds, drops or moves a boat, lifts a restriction,
   or changes a call outside it.
6. The `request` column changes nothing in the tables but the codes for what's allowed at the
   landings that it marks.
7. Every note that the tables have no field for is reported to me.
8. The report counts every sailing that may continue the evening before's, by the guess below, and
   every one with over three hours between two calls.
9. A list is never refused just because a night boat shares its route and label with a boat of the
   day before, whatever their times, unless its call numbers carry on.
10. No file that I name is ever silently ignored. A file with no closures is read like any other,
    but changes nothing and gets no line in the report.
11. A run that fails never leaves the planner half a timetable, and no run removes my other files.
    The program may write only to `--out`, and gets no wider access for the sake of sharing it.

## Other rules

### Reading the files
- The first mistake stops the run, and is reported with its file and line. A list with no sailings
  is one, as are a sailing with one call, times that go backwards, and a row whose `boarding` allows
  more than its landing's.
- A file's header alone decides its separator. Tabs and bars (|) work too.
- A cell that's refused for a stray quote mark is reported at the line where its row begins. The
  header and rows that are otherwise blank are checked too, and so are the tables that `expand` reads.
- The `boarding` column has to be there even if it's blank, so that a misspelled one is noticed.
- A landing's `request` may be in any capitals, and is checked even where no boat calls.
- A doubled row is reported at the line of the second call, which with a `call` column is the one
  with the higher number.

### Times
- Times are whole minutes from 00:00 to 47:59. Within a sailing, a time under 24:00 that's more
  than twelve hours before the one beside it, by the clock, is after midnight.
- A closure's `from` and `until` are a date, one space and a time. The time is written as in the
  list, so `9:15` and `09:15:00` work.
- Times are compared as moments. So `00:30` doubles `24:30`, `02:30+01:00` doesn't double
  `02:30+02:00`, and a closure may run from `02:30+02:00` until `02:15+01:00`.
- GTFS counts elapsed time from twelve hours before noon, so around a change of the clocks its times
  differ from the listed ones by an hour. `expand` gives the listed ones. A time that the clocks
  skip is refused, and so is one that GTFS would have to write as negative.
- A sailing that's listed before the day starts may continue the evening before's if the same route
  and label reached or left its last landing between noon and midnight on the date before.
- Call numbers carry on if a sailing leaves less than twelve hours after any lower-numbered call of
  the same route and label on the date before.

### Closures
- A closure that begins and ends while a boat waits at its landing doesn't cover that boat.
- A closure's `route` may be one that only sails on other dates, and its `landing` one at which no
  boat calls.
- A year of 80,000 sailings with 2,000 closures of a few hours takes at most about twice as long as
  with none.

### The tables
- An interval has at least three boats. The shortest headways are taken first, a day at a time, and
  days with the same interval share one trip.
- An interval has exact times, and its `end_time` is one second after its last boat leaves.
- A trip's id, such as P2-5, gives its pattern's number and its own. Ids may change with the list,
  but not with the order of its sailings.
- A calendar has the fewest exceptions that any weekly rule and range of dates would allow.
- Routes are published as ferries, each under its own name. A sailing's label isn't published, and
  nor is a landing at which no boat calls.
- A marked landing is on request at a sailing's first and last calls too.

### The report
- Its order is the totals, the count of sailings that were read as after midnight, the warning about
  the evening before, the one about three hours, a line for each closure, the warning about sailings
  with no ride, and the notes.
- Each warning gives the lowest line that holds the first call of a sailing that it counts.
- The closures' lines are in their file's order, and each has its routes in code point order.
- Closures' notes come after the list's, even if the closure covers nothing. Their place begins with
  `MUR`, `Blu at MUR`, `Blu at every landing` or `every landing`, and has the times as typed.

### Saving `--out`
- `--out` is swapped whole, so a planner never reads a mix of old and new tables. Rule 11 takes it
  that nothing else writes there.
- The folder above `--out` has to exist.
- An `--out` that ends in `.` or `..` is a wrong option, and the message says to name the folder from
  outside it. The folder that the command runs in can't be replaced under another name either, such
  as `../feed`, but that's reported as a denied write, with exit 3.
- Whatever the reason that a save is denied, its message adds that `--out` is replaced whole, and
  that I should share the folder above instead.

### `expand`
- It numbers each day's sailings from 1, writes times after midnight as 24:00 and later, and has no
  notes. To condense its list again, use the same `--day-starts` and `--timezone`.
- It needs all eight tables, and refuses what it can't list exactly, such as an interval without
  exact times, or a `pickup_type` or `drop_off_type` that isn't 0 to 3. Otherwise it doesn't validate
  tables that were edited: two calls with one number, a doubled call, or times that go backwards, are
  printed as they are.
