# Reviews

## 2027-01-07, of a405f8a

### What was tried
- About 4,000 generated lists with closures and marks, against a separate model that reads the saved
  tables: clock changes in four zones, boats after midnight, relief boats, odd names and each
  separator. Boats, codes, closure counts and fewest exceptions all agreed, no interval was missed,
  and `expand`'s list condensed to the same bytes.
- By hand: stray quotes and line ends, odd notes, years from 0000 to 9999, rows and options given
  twice, files cut short, links, inputs inside `--out`, and `expand` piped into `condense`.
- 300 runs, two at a time on one `--out`, beside a reader, and 200 runs with a timed kill. The
  tables were always one run's, whole.
- Lists of up to 255,000 sailings in six odd shapes took at most 3.3 seconds. 2,000 closures made a
  year of 80,000 sailings take 1.3 to 1.9 times as long.

### Bugs
**1. Given `--closures` twice, it drops the first file without a word.**

    l.csv     landing,name,latitude,longitude,boarding
              AIR,Aeroporto,45.50,12.33,
              MUR,Murano,45.45,12.35,
              SMA,San Marco,45.43,12.33,
    s.csv     date,route,sailing,landing,departure,boarding
              2027-01-09,Blu,1,AIR,09:00,
              2027-01-09,Blu,1,MUR,09:30,
              2027-01-09,Blu,1,SMA,09:50,
    tide.csv  landing,from,until,boarding,note
              MUR,2027-01-09 09:15,2027-01-09 10:15,neither,Acqua alta
    fog.csv   landing,from,until,boarding,note
              ,2027-01-10 06:00,2027-01-10 08:00,neither,Fog

    departures condense s.csv --landings l.csv --closures tide.csv --closures fog.csv \
      --operator Laguna --url https://laguna.example --out feed

- **Right answer:** a wrong option with exit 2 and nothing saved, as for two lists of sailings, or
  else codes 1 and 1 at MUR and both notes. Rule 10 says that nobody is told to board where a
  closure forbids it, and rule 6 that every note is reported. README.md said that the tables are
  checked against "any closures in the files that you named". Many commands let the last of an
  option win, but here that opens a closed landing.
- **What it did:** it exited with 0, and published `P1-1,09:30:00,09:30:00,MUR,2,0,0`. The report
  mentions neither tide.csv nor "Acqua alta". With the two options swapped, MUR has 1 and 1.
  `--landings` given twice loses the first file's restrictions in the same way.

### For the owner to decide
Each of these was seen, and exits with 0. They follow the rules as written, but could hurt.
1. **Should a note that swallows a row be refused?** Typed by hand, a ditto mark (`"`) as the note
   of two adjacent rows is one quoted cell in CSV. The second row, a call or a closure, is then
   left out of the tables. The only sign is that the report shows it as a note.
2. **Should a misspelled optional column be refused?** With `on request` for `request`, nothing is
   marked. With `routes` for `route`, a closure for Rossa closes Blu too. With `arrivals`, a boat
   that comes at 09:30 and leaves at 12:00 comes at 12:00. The cells are reported as notes.
3. **Should `--out` have to hold all eight tables, or none?** A folder that held only a personal
   `calendar.txt` was replaced, and that file was lost (rule 7).
4. **Should there be a warning for a very long leg?** Two trips with one label on one date, listed
   at 23:00 to 23:30 and then 06:00 to 06:30, become one sailing that calls at 30:00, a day late.
5. **Does any night boat leave at 03:00 or later?** Of two that are listed at 02:40 and 03:10, the
   second is published at the start of that date, 23½ hours before the first. The report counts
   only the first. `--day-starts` or `27:10` avoids it.
6. **Is it enough that a date which changes at midnight is sometimes missed?** With
   `--day-starts 00:00`, such a boat is cut in two with no warning, as README.md says. A `call`
   column doesn't always help. If every date has calls 3 and 4 at 00:10 and 00:25, and 1 and 2 at
   23:40 and 23:55, the list looks valid, and each ending is published a night late.
7. **Should a closure cover a boat that waits right through it?** One from 10:00 to 11:00 "covers 0
   sailings" though a boat lies at that landing from 09:30 to 12:00.
8. **Should `expand` notice tables that were cut short?** With frequencies.txt cut to its header,
   it prints 39 of the example's 102 calls.

## 2027-01-07, a second review, of 5486530

The code is the same as above, so bug 1 there is still open.

### What was tried
- `--out` as a folder that's shared with a planner's account: groups, access lists, another owner,
  and umasks that differ between runs. Who could read the tables was judged from their permissions.
- 726 runs with a disk error, a full disk or a kill at each read, write, sync and rename, also with
  the one-step swap refused, as on NFS. Old and new tables never mixed, and the next run always
  worked.
- A boat every 20 minutes around each change of the clocks in 2027 and 2040, in the 201 zones that
  have one, against Python. In 186, the boats agreed, `expand`'s list condensed to the same bytes,
  and the tables and report were those of bbda776, from before marks. The other 15, in Canada, Cuba,
  Moldova and Morocco, seem to differ only by the zones' rules: Python had 2025b, and the program
  has 2026f.
- By hand: odd operators, addresses, zones and coordinates, other encodings and line ends, text in
  headers, names that look alike, and files joined together.
- 800,000 notes, a 10 MB note, 16,384 columns, a million blank rows, 80,000 routes, 50,000 boats at
  one minute and 43,800 closures. Each took at most 3.3 seconds, and 1.1 GB.

### Bugs
Each uses this command:

    departures condense example/sailings.csv --landings example/landings.csv \
      --operator Laguna --url https://laguna.example --out feed

**1. A run silently takes away the planner's access to `--out`.** With umask 027, give the planner's
account an access list on the folder, and run the command. (Here the same entries were set by
`setxattr`.)

    mkdir feed
    setfacl -m u:planner:rx,d:u:planner:rx feed

- **Right answer:** tables that the planner can read, as it can any new file in feed, or else a
  refusal that says why. NOTES.md says that the tables get the permissions of any new file, since
  the planner may run under another account.
- **What it did:** it exited with 0 and the usual report. The folder has mode 750 and the tables
  640, with no access list on any, so the planner can't read them. An access list on the folder
  above does reach the tables.

**2. A folder that's shared with the planner's group is refused.**

    mkdir feed
    chgrp planner feed
    chmod 2750 feed

- **Right answer:** tables in that group, like any new file there, by the same rule. The user owns
  the folder and can write in it, and it's none of the kinds that NOTES.md says are refused.
- **What it did:** every run exits with 3 and "couldn't save the tables in feed: access is denied",
  even as root, with no hint of what to change. So does mode 2775, and a rerun after
  `chgrp -R planner feed; chmod -R o-rx feed`. Sharing the folder above in that way works.

**3. An `--operator` that isn't UTF-8 is published garbled.** This is Città in a script that was
saved as Windows-1252:

    --operator "$(printf 'Citt\340')"

- **Right answer:** a wrong option, with exit 2. The same bytes in an input file are refused.
- **What it did:** it exited with 0, and agency.txt names the operator `Citt` followed by U+10FEE0,
  a private character that has no meaning to a planner.

### For the owner to decide
Each of these was seen. All but the last two exit with 0.
1. **Should text in the header be reported when its column is empty?** If a file of closures has
   only its header, with no line end, then `echo … >> c.csv` gives this one line:

       landing,from,until,boarding,noteMUR,2027-01-09 09:15,2027-01-09 10:15,neither,Acqua alta

   MUR stays open, and the report mentions neither the closure nor its note. A tide warning that's
   typed as an extra heading of the list isn't reported either.
2. **Should routes that look alike be refused?** `Blu` and `blu` are two routes, and so are the two
   ways that Unicode has to write `Città`. A closure for one leaves the other's boats open.
3. **Should `--out` keep a private mode?** After one run with umask 077, or if `mktemp -d` made it,
   the folder stays 700 on later runs with umask 022. The tables are 644, but out of others' reach.
4. **Should the report give the first and last dates?** A sailing on 0027-01-09 is published for
   that year. A closure from 2026-01-09 until 2027-01-09, a slip for one morning, lasts the year,
   and only its count shows it.
5. **Is `--out` ever on a network disk?** With the one-step swap refused, a kill between two renames
   left no folder until the next run. README.md says that a kill leaves the old tables or the new.
6. **Should `<(…)` work as an input?** `--closures <(cat c.csv)` exits with 2 and "/dev/fd/63:
   access is denied", as does a list given that way. A pipe to /dev/stdin works.
