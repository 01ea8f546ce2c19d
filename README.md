# departures

Turns a shared water taxi's list of sailings into [GTFS](https://gtfs.org) tables for a journey
planner. It groups the sailings into stop patterns, finds evenly spaced departures, derives weekly
calendars with exceptions, and reports the notes that the tables have no field for.

    stet build -o tmp/departures
    tmp/departures condense example/sailings.csv --landings example/landings.csv \
      --operator "Laguna Shuttle" --url https://laguna.example --out tmp/feed
    tmp/departures expand tmp/feed

**To share the tables with a planner's account, share the folder above `--out`,** which here is tmp,
as with `chgrp planner tmp; chmod 2750 tmp`. Each run replaces `--out` whole, so **a group or an
access list on `--out` itself isn't kept.** An access list is lost with no warning. If `--out` gives
its group rights of its own, and the folder above would give a new folder another group, the save is
denied. That can also happen to an `--out` from before you shared the folder above: remove it once.

`condense` writes agency, stops, routes, trips, stop_times, frequencies, calendar and calendar_dates
(each `.txt`) to the `--out` folder, and prints a report. Zip those files if your planner wants an
archive. `expand` prints every sailing in such a folder, as a list that `condense` can read.

The exit code is 1 for a mistake in the data, 2 for a wrong option or a file that can't be read, and
3 if output couldn't be written. An option that's given twice is a wrong one, even with the same
value, so put all your closures in one file.

## The input
The files are UTF-8 CSV, with commas or semicolons. The first row names the columns, in any order.
Any column that isn't listed here, such as `note`, is reported and not published.

A note in quotes may run over several lines. But a `"` typed as a ditto mark would swallow the rows
up to the next one, so a cell of several lines is refused if, spaces aside, it begins with a line
break or the file's separator. **Other stray quotes can still pair up:** with `"Fog` as one row's
note and `Fog"` as the next one's, the second row is lost, and only shows in the report as a note.

**Landings** have `landing` (an id), `name`, `latitude`, `longitude` and `boarding`. That is `both`
(or blank), `drop-off`, `pick-up` or `neither`. An optional `request` column has `yes` where boats
stop only on request, and `no` or a blank elsewhere.

**Sailings** have a row for each call at a landing:

| Column | Holds |
|-|-|
| `date` | The service day, as 2027-01-04. It stays the same after midnight. |
| `route` | The line's name. |
| `sailing` | Any label. Rows with the same date, route and label are one sailing. |
| `landing` | A landing's id. |
| `departure` | The local time, as 08:05. |
| `boarding` | Blank for the landing's own rule, or a stricter one for this call. |
| `arrival` (optional) | The time, if the boat waits. If a row has only one time, it's both. |
| `call` (optional) | The call's number. Without this column, a boat calls in the order of its rows. |

A doubled row is refused: two consecutive calls at one landing can't have all their times at the
same moment, whatever their boarding or notes. A boat may call there again at a later minute.

Half past midnight is `24:30` or `00:30`. A sailing that leaves before 03:00 is taken to be at the
end of its date, so **if your first morning boat is earlier, set `--day-starts`**. Times are in
Europe/Rome unless you set `--timezone`. In the hour that repeats when the clocks go back, say which
one you mean, as `02:30+02:00` or `02:30+01:00`. The zones' rules are built into the program, so
build it again with a newer Stet if the law on summer time changes.

Rows with different dates are separate sailings. So **without a `call` column, a sailing whose date
changes at midnight is published as two, and sometimes with no warning,** as with
`--day-starts 00:00`. On a nightly boat, a part may instead be joined to the wrong night's. With that
column, it's refused if a date's first call carries on the numbers of the date before, within twelve
hours. That misses a nightly boat if every date also has its call 1.

A boat that's listed before the day starts may have the route and label of one that ended in the
afternoon or evening before. It's published as listed, and the report asks you to check it:

    Check 2 sailings that may continue the evening before's under a new date, first at s.csv:4.

**Give each sailing its own label.** If two on one date and route share one, they're joined: a boat
that's listed at 23:00 and then at 06:00 is published as going on at 30:00, a day late. The report
counts the sailings in which more than 180 minutes pass between a departure and the next arrival,
but closer ones are joined with no warning:

    Check 2 sailings with over three hours between two calls, first at s.csv:7.

## Landings on request
    landing,name,latitude,longitude,boarding,request
    CER,Certosa,45.4340,12.3680,,yes

At a marked landing, on every route, passengers are told to phone ahead to board (`pickup_type` 2)
and to ask the crew to get off (`drop_off_type` 3). **Whatever the landing, a row or a closure
forbids stays forbidden,** with code 1.

`expand` takes 2 and 3 as allowed, so its list doesn't show the marks. Condense it with the same
landings file to get them back.

## Closures
To close landings for a tide or fog without retyping the list, add `--closures FILE`:

    landing,from,until,boarding,note
    MUR,2027-01-09 09:15,2027-01-09 10:15,neither,Acqua alta

| Column | Holds |
|-|-|
| `landing` | A landing's id, or blank for every landing. |
| `from`, `until` | A calendar date and a local time from 00:00 to 23:59. `from` is included, and `until` isn't. |
| `boarding` | What's still allowed: `drop-off`, `pick-up`, `neither`, or `both` for a warning alone. |
| `route` (optional) | A route in the list, or blank for all. |

**These dates are the calendar's, as in a tide forecast,** whatever `--day-starts` is. So a boat
that's listed on 2027-01-09 at 00:25 or 24:25 calls at `2027-01-10 00:25`. In the hour that repeats,
a time needs its offset, as in the list.

Getting off is judged at a call's arrival, and boarding at its departure. Closures only take away:
where restrictions overlap, what all of them allow is left. The tables are those that you'd get by
typing the result into the list, and `expand` shows it.

The report counts the sailings that arrive or leave within each closure, even if nothing changes. If
nobody can any longer board a sailing and get off later, it's still published, with a warning:

    Closure c.csv:2 covers 3 sailings: 2 on Blu, 1 on Rossa.
    Check 1 sailing that closures leave with no ride, first at s.csv:2.

## How sure it is
The proofs rely on what Stet's libraries claim about CSV, dates, time zones and files.

**Proved,** of any list and landings that are accepted, from their cells and before any closures:
- Each row of the list becomes exactly one call of exactly one sailing, and there are no other calls
  or sailings. A sailing has its rows' date and route, and calls at their landings in the order of
  the rows, or of the `call` column.
- Each arrival and departure is at a minute when the local clocks read what its row says, also on
  the nights when they change. A boat that's listed before the day starts leaves at the end of that
  service day, and its other times fall on the right side of midnight. This covers the dates from
  0001-01-01 to 9998-12-30. Turning `08:05` into a number of minutes is only tested.
- Each landing has the restriction in its row. Each call has its own row's, or its landing's if
  that's blank, and never allows more than the landing does.
- No two consecutive calls of a sailing are at one landing with all their times at the same moment.
- The sailings in which over three hours really pass between a departure and the next arrival are
  found exactly, each once. Putting their count and line number into the report is only tested.

**Proved,** of any closures that are accepted:
- Each row is one closure, with that row's landing, route and restriction. It begins and ends when
  the local clocks read what the row says, with the same limits as for the list's times.
- Nobody is told to board or get off where and when a closure forbids it, and nothing else is taken
  away. No boat is added, dropped or moved, and no restriction is lifted.
- The sailings that each closure covers on each route are counted exactly, and so are those that are
  left with no ride. Putting that into the report's lines, with their line numbers, is only tested.

**Proved,** for the patterns, intervals and calendars, before they're written as text:
- At every minute of every day, a pattern has exactly as many boats as were listed with its route,
  landings, running times and boarding restrictions, and every sailing has a pattern. So no interval
  invents a boat, and different restrictions never share a pattern.
- A calendar runs its boats on exactly the days when they were listed, and on the right weekdays.

**Proved,** of landings on request:
- A landing is marked just when its row says `yes`, and a file with any word there but `yes` or `no`
  isn't accepted.
- Whatever a call forbids gets code 1. Whatever it allows gets 0, or at a marked landing, 2 for
  boarding and 3 for getting off. That those marks reach the saved files is only tested.

**Checked on every run:** before the tables are saved, separate code expands their text and compares
it with the sailings that were read, less what the closures forbid. If they differ, nothing is saved.
It's proved that nothing is saved without passing this check, and that the check uses your list,
landings, closures, `--timezone` and `--day-starts`. The code that writes the text and the code that
expands it are only tested. So is all that the check doesn't compare: the agency and its time zone,
the landings' names, places and marks, and the name that's shown for a route.

**Proved** of the command:
- A run of `condense` that succeeds has replaced `--out`. That the new folder holds all eight tables,
  each with its own name and text, is only tested.
- Such a run has printed every note, with each place where it was written. A note of ordinary text
  on one line is printed unchanged. If it has line breaks, tabs or other control characters, that
  its words are shown is only tested.
- The command changes no file except by saving `--out`. It saves only after finding that folder
  missing, or holding nothing but files with the tables' names. A file of your own with such a name
  is lost, and so is one that another program adds during the save.

**Only tested:**
- Reading the command line, and refusing an option that's given twice.
- That a valid list is accepted, and that a mistake is reported on the right line. A test condenses
  and expands generated lists, and compares their sailings, notes and warning with a model's.
- That valid closures are accepted and mistakes in them refused, and that the tables are byte for
  byte those of the retyped list. A test compares the two for generated lists and closures.
- That marks change nothing in the tables but their own landings' codes, and nothing in the report,
  and that `expand`'s list condenses to the same tables. A test tries generated lists, closures and
  marks.
- Choosing between commas and semicolons, and refusing ditto marks. The proofs count rows as CSV does,
  so they don't see one that stray quotes have swallowed.
- The warning about sailings that may continue the evening before's, and the refusal of call numbers
  that carry on.
- That no interval is missed, that calendars have the fewest exceptions, the report's counts, and
  what `expand` prints.
- That `--out` is refused if it's a link, ends in `.` or `..`, or holds an input, and that a kill or
  a power cut leaves all the old tables or all the new ones.
- That the tables get the permissions of any new file, with any group or access list that the folder
  above passes on, and that a denied save says to share that folder.

test/whole_year.py also expands a year of 265,000 sailings (2.1 million rows) with its own code.
Condensing those takes 2 to 4 seconds and 500 MB. test/closed_year.py gives a year of 80,000 sailings
2,000 closures, which take it from 0.8 to 1 second. If all 2,000 last for months, it takes 3.
No real planner has been tried on the tables.
