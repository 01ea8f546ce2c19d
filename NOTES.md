# Notes

## Open questions about the spec
- **Which planner?** The spec names none. The tables are GTFS Schedule, which most planners read.
- **What does the operator's list look like?** The spec gives no format. It's taken to be a CSV file
  with a row for each call at a landing, and a second one that says where the landings are.
- **When does a service day end?** A boat listed at 00:30 could open its date or close it. The date
  is taken as the service day, which by default runs from 03:00 to 03:00. An operator whose first
  morning boat leaves before 03:00 has to say so, or that boat is published a day late.
- **Is a sailing's number part of the sailing?** It's taken as only a way to tell which rows belong
  together. A repeating interval has no field for each boat's number, so numbers aren't published.

## Rules that must always hold
1. Expanding the tables gives exactly the sailings that I listed, to the minute: none lost, none
   added, and two boats that leave together are still two.
2. A repeating interval never invents a boat to fill a gap.
3. A calendar never runs a boat on a day when I didn't list it, or drops a day when I did.
4. Sailings with different boarding restrictions never share a pattern, and nobody is told to board
   at a landing that only allows drop-offs.
5. A boat after midnight stays with its service day.
6. Every note that the tables have no field for is reported to me.
7. A run that fails never leaves the planner half a timetable, and no run removes my other files.
