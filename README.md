# departures

A shared water taxi lists every sailing by date and landing, but a journey planner wants reusable
patterns. This command turns that list into the [GTFS](https://gtfs.org) tables that planners read.
It groups the sailings into stop patterns, finds evenly spaced departures, and derives weekly
calendars with exceptions. It keeps every boarding restriction, and reports the notes that the tables
have no field for.

## An example
The file example/landings.csv says where the landings are. Murano only allows drop-offs.

    landing,name,latitude,longitude,boarding,note
    AIR,Aeroporto Marco Polo,45.5010,12.3383,,
    MUR,Murano Colonna,45.4510,12.3505,drop-off,No step-free access
    SMA,San Marco Giardinetti,45.4327,12.3388,,

The file example/sailings.csv lists 34 sailings, with a row for each call at a landing. These are its
first two sailings:

    date,route,sailing,landing,departure,boarding,note
    2027-01-04,Blu,101,AIR,08:00,,
    2027-01-04,Blu,101,MUR,08:30,,
    2027-01-04,Blu,101,SMA,09:10,,
    2027-01-04,Blu,102,AIR,08:30,,
    2027-01-04,Blu,102,MUR,09:00,,
    2027-01-04,Blu,102,SMA,09:40,,

Build the program and condense the list, from the top of this project:

    stet build -o tmp/departures
    tmp/departures condense example/sailings.csv --landings example/landings.csv \
      --operator "Laguna Shuttle" --url https://laguna.example --out tmp/feed

It writes eight tables to tmp/feed: agency, stops, routes, trips, stop_times, frequencies, calendar
and calendar_dates, each as a `.txt` file. Zip those if your planner wants an archive. It also prints
this report:

    Condensed 34 sailings into 2 patterns, with 1 repeating interval and 4 single trips.
    Read 3 sailings listed before 03:00 as after midnight, at the end of the listed day.

    The tables have no field for these notes, so the planner won't show them:
    note: No step-free access
      landing MUR
    note: Acqua alta expected: use the walkways
      2027-01-12 Blu 101 at SMA
      2027-01-12 Blu 102 at SMA

To see what the planner will show, expand the tables. This prints every sailing in them, as a list
that `condense` can read:

    tmp/departures expand tmp/feed

**To share the tables with a planner's account, share the folder above `--out`,** which here is tmp,
as with `chgrp planner tmp; chmod 2750 tmp`. The tables get the permissions of any new file there.
Each run replaces `--out` whole, so **a group or an access list on `--out` itself isn't kept.** An
access list is lost with no warning. If `--out` gives its group rights of its own, and the folder
above would give a new folder another group, the save is denied. That can also happen to an `--out`
from before you shared the folder above, so remove it once.

## Running it
The exit code is 1 for a mistake in the data, 2 for a wrong option or a file that can't be read, and
3 if output couldn't be written. An option that's given twice is a wrong one, even with the same
value, so put all your closures in one file.

An input can be a pipe to /dev/stdin, but it can't be `<(…)`. An `--operator` that isn't UTF-8 isn't
refused, and is published garbled.

`--out` is refused if it's a link, ends in `.` or `..`, or holds an input or anything but files with
the tables' names. **A file of your own with such a name is lost,** and so is one that another
program adds during the save.

A kill or a power cut leaves all the old tables or all the new ones. But on a disk that can't swap
folders in one step, such as NFS, a kill can leave no `--out` until the next run.

## The input
The files are UTF-8 CSV, with commas or semicolons. The first row names the columns, in any order.
Any column that isn't listed here, such as `note`, is reported and not published. A heading
whose column is empty isn't reported. So **a row that's appended to a lone header with no line end is
lost,** since it becomes more headings.

A note in quotes may run over several lines. But a `"` typed as a ditto mark would swallow the rows
up to the next one, so a cell of several lines is refused if, spaces aside, it begins with a line
break or the file's separator. **Other stray quotes can still pair up:** with `"Fog` as one row's
note and `Fog"` as the next one's, the second row is lost, and only shows in the report as a note.

**Landings** have `landing` (an id), `name`, `latitude`, `longitude` and `boarding`. That is `both`
(or blank), `drop-off`, `pick-up` or `neither`. An optional `request` column has `yes` where boats
stop only on request, and `no` or a blank elsewhere.

**Sailings** have a row for each call at a landing:

| Column | Holds |
|-|-|
| `date` | The service day, as 2027-01-04. It stays the same after midnight. |
| `route` | The line's name. |
| `sailing` | Any label. Rows with the same date, route and label are one sailing. |
| `landing` | A landing's id. |
| `departure` | The local time, as 08:05. |
| `boarding` | Blank for the landing's own rule, or a stricter one for this call. |
| `arrival` (optional) | The time, if the boat waits. If a row has only one time, it's both. |
| `call` (optional) | The call's number. Without this column, a boat calls in the order of its rows. |

Routes that differ only in capitals, or in how an accent is encoded, are separate routes. So **a
closure for `Blu` misses the boats of `blu`.**

A doubled row is refused: two consecutive calls at one landing can't have all their times at the
same moment, whatever their boarding or notes. A boat may call there again at a later minute.

Half past midnight is `24:30` or `00:30`. A sailing that leaves before 03:00 is taken to be at the
end of its date, so **if your first morning boat is earlier, set `--day-starts`**. Times are in
Europe/Rome unless you set `--timezone`. In the hour that repeats when the clocks go back, say which
one you mean, as `02:30+02:00` or `02:30+01:00`. The zones' rules are built into the program, so
build it again with a newer Stet if the law on summer time changes.

Rows with different dates are separate sailings. So **without a `call` column, a sailing whose date
changes at midnight is published as two, and sometimes with no warning,** as with
`--day-starts 00:00`. On a nightly boat, a part may instead be joined to the wrong night's. With that
column, it's refused if a date's first call carries on the numbers of the date before, within twelve
hours. That misses a nightly boat if every date also has its call 1.

A boat that's listed before the day starts may have the route and label of one that ended in the
afternoon or evening before. It's published as listed, and the report asks you to check it:

    Check 2 sailings that may continue the evening before's under a new date, first at s.csv:4.

**Give each sailing its own label.** If two on one date and route share one, they're joined: a boat
that's listed at 23:00 and then at 06:00 is published as going on at 30:00, a day late. The report
counts the sailings in which more than 180 minutes pass between a departure and the next arrival,
but closer ones are joined with no warning:

    Check 2 sailings with over three hours between two calls, first at s.csv:7.

## Landings on request
To mark a landing where boats stop only on request, put `yes` in its `request` column:

    landing,name,latitude,longitude,boarding,request
    CER,Certosa,45.4340,12.3680,,yes

At a marked landing, on every route, passengers are told to phone ahead to board (`pickup_type` 2)
and to ask the crew to get off (`drop_off_type` 3). **Whatever the landing, a row or a closure
forbids stays forbidden,** with code 1.

`expand` takes 2 and 3 as allowed, so its list doesn't show the marks. Condense it with the same
landings file to get them back.

## Closures
To close landings for a tide or fog without retyping the list, add `--closures FILE`:

    landing,from,until,boarding,note
    MUR,2027-01-09 09:15,2027-01-09 10:15,neither,Acqua alta

| Column | Holds |
|-|-|
| `landing` | A landing's id, or blank for every landing. |
| `from`, `until` | A calendar date and a local time from 00:00 to 23:59. `from` is included, and `until` isn't. |
| `boarding` | What's still allowed: `drop-off`, `pick-up`, `neither`, or `both` for a warning alone. |
| `route` (optional) | A route in the list, or blank for all. |

**These dates are the calendar's, as in a tide forecast,** whatever `--day-starts` is. So a boat
that's listed on 2027-01-09 at 00:25 or 24:25 calls at `2027-01-10 00:25`. In the hour that repeats,
a time needs its offset, as in the list.

Getting off is judged at a call's arrival, and boarding at its departure. Closures only take away:
where restrictions overlap, what all of them allow is left. The tables are those that you'd get by
typing the result into the list, and `expand` shows it.

The report counts the sailings that arrive or leave within each closure, even if nothing changes. If
nobody can any longer board a sailing and get off later, it's still published, with a warning:

    Closure c.csv:2 covers 3 sailings: 2 on Blu, 1 on Rossa.
    Check 1 sailing that closures leave with no ride, first at s.csv:2.

## What is proved, and what is only tested
`stet prove` proves the program's claims for every input. `stet test --scripts` runs its tests, which
try only some inputs. The proofs rely on what Stet's libraries claim about CSV, dates, time zones and
files. No real planner has been tried on the tables.

### Proved
These hold for any files that are accepted. The first five are about the list before any closures,
and those about patterns and calendars hold before the tables are written as text.
- Each row of the list becomes exactly one call of exactly one sailing, and there are no other calls
  or sailings. A sailing has its rows' date and route, and calls at their landings in the order of
  the rows, or of the `call` column.
- Each arrival and departure is at a minute when the local clocks read what its row says, also on
  the nights when they change. A boat that's listed before the day starts leaves at the end of that
  service day, and its other times fall on the right side of midnight. This covers the dates from
  0001-01-01 to 9998-12-30.
- Each landing has the restriction in its row. Each call has its own row's, or its landing's if
  that's blank, and never allows more than the landing does.
- No two consecutive calls of a sailing are at one landing with all their times at the same moment.
- The sailings in which over three hours really pass between a departure and the next arrival are
  found exactly, each once.
- Each row of the closures is one closure, with that row's landing, route and restriction. It begins
  and ends when the local clocks read what the row says, over the same range of dates.
- Nobody is told to board or get off where and when a closure forbids it, and nothing else is taken
  away. No closure adds, drops or moves a boat, or lifts a restriction.
- The sailings that each closure covers on each route are counted exactly, and so are those that are
  left with no ride.
- At every minute of every day, a pattern has exactly as many boats as were listed with its route,
  landings, running times and boarding restrictions, and every sailing has a pattern. So no interval
  invents a boat, and different restrictions never share a pattern.
- A calendar runs its boats on exactly the days when they were listed, and on the right weekdays.
- A landing is marked as on request just when its row says `yes`, and a file with any word there but
  `yes` or `no` isn't accepted.
- Whatever a call forbids gets code 1. Whatever it allows gets 0, or at a marked landing, 2 for
  boarding and 3 for getting off.
- A run of `condense` that succeeds has replaced `--out`, and has printed every note with each place
  where it was written. A note of ordinary text on one line is printed unchanged.
- The command changes no file except by saving `--out`. It saves only after finding that folder
  missing, or holding nothing but files with the tables' names.

### Checked on every run
Before the tables are saved, separate code expands their text and compares it with the sailings that
were read, less what the closures forbid. If they differ, nothing is saved. It's proved that nothing
is saved without passing this check, and that the check uses your list, landings, closures,
`--timezone` and `--day-starts`.

### Only tested
- Reading the command line is only tested, and so is refusing an option that's given twice.
- Turning `08:05` into a number of minutes, choosing between commas and semicolons, and refusing
  ditto marks are only tested. The proofs count rows as CSV does, so they don't see one that stray
  quotes have swallowed.
- Tests check that valid files are accepted, and that mistakes are refused on the right line. One
  condenses and expands generated lists, and compares their sailings, notes and warnings with a
  model's.
- Tests check the warning about sailings that may continue the evening before's, and the refusal of
  call numbers that carry on.
- A test of generated lists and closures checks that the tables are byte for byte those of the
  retyped list.
- A test of generated lists, closures and marks checks that the marks reach the saved files, that they
  change nothing else in the tables and nothing in the report, and that `expand`'s list condenses to
  the same tables.
- Tests check that no interval is missed, and that calendars have the fewest exceptions.
- The code that writes the tables' text, the code that expands it, and what `expand` prints are only
  tested. So is all that the check before saving doesn't compare: the agency and its time zone, the
  landings' names, places and marks, and the name that's shown for a route.
- Every count and line number in the report's text is only tested, even where finding the sailings
  is proved. So is showing the words of a note that has line breaks, tabs or other control characters.
- Tests check that the saved folder holds all eight tables, each with its own name and text, and what
  a kill or a power cut leaves. They also check that `--out` is refused if it's a link, ends in `.` or
  `..`, or holds an input.
- Tests check that the tables get the permissions of any new file, with any group or access list that
  the folder above passes on, and that a denied save says to share that folder.

The script test/whole_year.py also expands a year of 265,000 sailings (2.1 million rows) with its own
code. Condensing those takes 2 to 4 seconds and 500 MB. The script test/closed_year.py gives a year of
80,000 sailings 2,000 closures, which take it from 0.8 to 1 second. If all 2,000 last for months, it
takes 3 seconds.
