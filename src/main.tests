// These tests run the real main on a simulated machine.
import file_details
import ./samples
import server/scenarios {
  CommandResult, check_all_or_nothing, check_concurrent, read_file, run_command, start_command,
  write_file,
}

const landings_text = """
  landing,name,latitude,longitude,boarding,note
  AIR,Aeroporto,45.50,12.33,,
  MUR,Murano,45.45,12.35,drop-off,Steep steps
  """

const day_boats = """
  date,route,sailing,landing,arrival,departure,boarding,note
  2027-01-04,Blu,1,AIR,07:55,08:00,,
  2027-01-04,Blu,1,MUR,,08:30,,High tide
  2027-01-04,Blu,2,AIR,08:15,08:20,,
  2027-01-04,Blu,2,MUR,,08:50,,High tide
  2027-01-04,Blu,3,AIR,08:35,08:40,,
  2027-01-04,Blu,3,MUR,,09:10,,
  """

const night_boat = """
  date,route,sailing,landing,departure,boarding
  2027-01-04,Notte,1,AIR,00:30,pick-up
  2027-01-04,Notte,1,MUR,01:00,
  """

fn with_tool(scene: fn()) {
  files: List<(Str, [u8])> = [
    ("landings.csv", landings_text.bytes),
    ("day.csv", day_boats.bytes),
    ("night.csv", night_boat.bytes),
  ]
  scenarios.run(main, autostart: false, files: files, scene)
}

fn condensing(file: Str, more: Str = "") -> Text {
  "condense {file} --landings landings.csv --operator Laguna --url https://laguna.example --out feed {more}".trim()
}

fn refusal(exit_code: Int, message: Str) -> CommandResult {
  CommandResult { exit_code, stderr: "departures: {message}\n" }
}

test "condense writes the tables, and a later run replaces them all" with scenarios {
  with_tool(() => {
    expect run_command(condensing("day.csv")).exit_code == 0
    expect read_file("feed/frequencies.txt")
      == "trip_id,start_time,end_time,headway_secs,exact_times\nP1-1,08:00:00,08:40:01,1200,1\n"

    expect run_command(condensing("night.csv")).exit_code == 0
    expect read_file("feed/frequencies.txt")
      == "trip_id,start_time,end_time,headway_secs,exact_times\n"
    expect read_file("feed/stop_times.txt") == """
      trip_id,arrival_time,departure_time,stop_id,stop_sequence,pickup_type,drop_off_type
      P1-1,24:30:00,24:30:00,AIR,1,0,1
      P1-1,25:00:00,25:00:00,MUR,2,1,0

      """
  })
}

test "the report has every note, from both files and from any column" with scenarios {
  with_tool(() => {
    write_file("day.csv", day_boats.replace("\n", ",\n").replace("note,", "note,Boat") + ",Serena")
    result = run_command(condensing("day.csv"))
    expect result.stdout == """
      Condensed 3 sailings into 1 pattern, with 1 repeating interval and 0 single trips.

      The tables have no field for these notes, so the planner won't show them:
      note: Steep steps
        landing MUR
      note: High tide
        2027-01-04 Blu 1 at MUR
        2027-01-04 Blu 2 at MUR
      boat: Serena
        2027-01-04 Blu 3 at MUR

      """
  })
}

test "the report says when a boat was read as after midnight" with scenarios {
  with_tool(() => {
    write_file("landings.csv", landings_text.replace("Steep steps", ""))
    expect run_command(condensing("night.csv")).stdout == """
      Condensed 1 sailing into 1 pattern, with 0 repeating intervals and 1 single trip.
      Read 1 sailing listed before 03:00 as after midnight, at the end of the listed day.

      """
  })
}

const lagoon_landings = """
  landing,name,latitude,longitude,boarding
  AIR,Aeroporto,45.5010,12.3383,
  MUR,Murano,45.4510,12.3505,
  FNO,Fondamente Nove,45.4430,12.3410,
  OSP,Ospedale,45.4410,12.3450,drop-off
  SMA,San Marco,45.4327,12.3388,
  """

// Saves a list as s.csv, its landings as landings.csv and any closures as c.csv, and condenses
// them.
fn condense_list(
  list: Str,
  landings_csv: Str = lagoon_landings,
  closures_csv: Str? = none,
  more: Str = "",
) -> CommandResult {
  write_file("s.csv", list)
  write_file("landings.csv", landings_csv)
  text = closures_csv else return run_command(condensing("s.csv", more))
  write_file("c.csv", text)
  run_command(condensing("s.csv", "--closures c.csv {more}"))
}

fn read_tables() -> List<Text> {
  gtfs.Table.all.map(kind => read_file("feed/{kind.file_name()}") else panic("it was saved"))
}

// Saves the tables of day.csv, and expects `steps` to leave all eight as they are.
fn expect_old_tables_after(steps: fn()) {
  expect run_command(condensing("day.csv")).exit_code == 0
  before = read_tables()
  steps()
  expect read_tables() == before
}

// Sunday's boat 7 is at the end of that day, 25 hours after Saturday's.
const two_sevens = """
  date,route,sailing,landing,departure,boarding
  2027-01-09,Blu,7,AIR,23:15,
  2027-01-09,Blu,7,SMA,23:55,
  2027-01-10,Blu,7,AIR,00:15,
  2027-01-10,Blu,7,SMA,00:55,
  """

test "a night boat with the evening before's label is published, with a warning" with scenarios {
  with_tool(() => {
    expect condense_list(two_sevens) == CommandResult {
      stdout: """
        Condensed 2 sailings into 1 pattern, with 0 repeating intervals and 2 single trips.
        Read 1 sailing listed before 03:00 as after midnight, at the end of the listed day.
        Check 1 sailing that may continue the evening before's under a new date, first at s.csv:4.

        """,
    }

    expect run_command("expand feed").stdout == """
      date,route,sailing,landing,arrival,departure,boarding
      2027-01-09,Blu,1,AIR,23:15,23:15,both
      2027-01-09,Blu,1,SMA,23:55,23:55,both
      2027-01-10,Blu,1,AIR,24:15,24:15,both
      2027-01-10,Blu,1,SMA,24:55,24:55,both

      """
  })
}

test "just the boats that may continue the evening before's are counted, above the notes"
    with scenarios {
  text = """
    date,route,sailing,landing,departure,boarding,note
    2027-01-10,Blu,9,AIR,00:45,,
    2027-01-10,Blu,9,SMA,01:25,,
    2027-01-17,Blu,7,AIR,00:30,,Acqua alta
    2027-01-17,Blu,7,SMA,01:10,,
    2027-01-16,Blu,7,AIR,13:00,,
    2027-01-16,Blu,7,SMA,13:40,,
    2027-01-09,Blu,7,AIR,23:15,,
    2027-01-09,Blu,7,SMA,23:55,,
    2027-01-10,Blu,7,AIR,00:15,,
    2027-01-10,Blu,7,SMA,00:55,,
    2027-01-09,Blu,8,AIR,22:00,,
    2027-01-09,Blu,8,SMA,22:40,,
    2027-01-10,Blu,8,AIR,25:40,,
    2027-01-10,Blu,8,SMA,26:20,,
    """
  with_tool(() => {
    expect condense_list(text) == CommandResult {
      stdout: """
        Condensed 7 sailings into 1 pattern, with 0 repeating intervals and 7 single trips.
        Read 3 sailings listed before 03:00 as after midnight, at the end of the listed day.
        Check 2 sailings that may continue the evening before's under a new date, first at s.csv:4.

        The tables have no field for these notes, so the planner won't show them:
        note: Acqua alta
          2027-01-17 Blu 7 at AIR

        """,
    }
  })
}

test "a night boat's warning gives the line of its first call, and not its first row"
    with scenarios {
  text = """
    date,route,sailing,landing,departure,boarding,call
    2027-01-09,Blu,7,AIR,23:15,,1
    2027-01-09,Blu,7,SMA,23:55,,2
    2027-01-10,Blu,7,SMA,00:55,,2
    2027-01-10,Blu,7,AIR,00:15,,1
    """
  with_tool(() => {
    expect condense_list(text) == CommandResult {
      stdout: """
        Condensed 2 sailings into 1 pattern, with 0 repeating intervals and 2 single trips.
        Read 1 sailing listed before 03:00 as after midnight, at the end of the listed day.
        Check 1 sailing that may continue the evening before's under a new date, first at s.csv:5.

        """,
    }
  })
}

test "a warning about several night boats gives the lowest line of a first call" with scenarios {
  text = """
    date,route,sailing,landing,departure,boarding,call
    2027-01-10,Blu,7,SMA,00:55,,2
    2027-01-10,Blu,8,AIR,00:30,,1
    2027-01-10,Blu,7,AIR,00:15,,1
    2027-01-10,Blu,8,SMA,01:10,,2
    2027-01-09,Blu,7,AIR,23:00,,1
    2027-01-09,Blu,7,SMA,23:40,,2
    2027-01-09,Blu,8,AIR,23:15,,1
    2027-01-09,Blu,8,SMA,23:55,,2
    """
  with_tool(() => {
    expect condense_list(text).stdout.ends_with(
      "Check 2 sailings that may continue the evening before's under a new date, first at s.csv:3.\n"
    )
  })
}

test "a night boat's warning names the list as it was given, on one line" with scenarios {
  (given, shown) =
    each(("./lists/./my boats.csv", "./lists/./my boats.csv"), ("a\nb.csv", "a b.csv"))
  with_tool(() => {
    write_file("landings.csv", lagoon_landings)
    write_file(given.replace("./", ""), two_sevens)
    expect run_command(condensing("'{given}'")).stdout.ends_with(", first at {shown}:4.\n")
  })
}

test "a night boat with a label from another route's evening gets no warning" with scenarios {
  with_tool(() => {
    expect condense_list(two_sevens.replace("10,Blu", "10,Rossa")) == CommandResult {
      stdout: """
        Condensed 2 sailings into 2 patterns, with 0 repeating intervals and 2 single trips.
        Read 1 sailing listed before 03:00 as after midnight, at the end of the listed day.

        """,
    }
  })
}

test "each route is shown under its own name" with scenarios {
  with_tool(() => {
    expect condense_list(two_sevens.replace("10,Blu", "10,Rossa")).exit_code == 0
    expect read_file("feed/routes.txt")
      == "route_id,agency_id,route_short_name,route_type\nBlu,1,Blu,4\nRossa,1,Rossa,4\n"
  })
}

const cut_at_midnight = """
  date,route,sailing,landing,departure,boarding,call
  2027-01-09,Blu,N,AIR,23:40,,1
  2027-01-09,Blu,N,MUR,23:55,,2
  2027-01-10,Blu,N,FNO,00:10,,3
  2027-01-10,Blu,N,SMA,00:25,,4
  """

test "a sailing whose call numbers carry on under a new date is refused" with scenarios {
  with_tool(() => {
    expect condense_list(cut_at_midnight) == refusal(
      1,
      "s.csv:4: 2027-01-10 Blu N: its call numbers carry on from the date before's sailing: give it that date, or if it's a separate one, give it another label",
    )
  })
}

test "unnumbered calls that change date are two sailings, unnoticed if days start at 00:00"
    with scenarios {
  unnumbered = cut_at_midnight.lines().map(line => line.cut_last(',').0).join("\n")
  with_tool(() => {
    expect condense_list(unnumbered, more: "--day-starts 00:00") == CommandResult {
      stdout: "Condensed 2 sailings into 2 patterns, with 0 repeating intervals and 2 single trips.\n",
    }
  })
}

test "a run whose report is lost doesn't count as a success" with scenarios {
  with_tool(() => {
    process = start_command(condensing("day.csv"))
    process.close_output()
    expect process.wait_for_exit(1m) == 3
  })
}

test "the day's start and the time zone can be set" with scenarios {
  with_tool(() => {
    expect run_command(
      condensing("night.csv", "--day-starts 0:00 --timezone Europe/Lisbon")
    ).exit_code == 0
    expect (read_file("feed/stop_times.txt") else "").contains("P1-1,00:30:00,00:30:00,AIR")
    expect (read_file("feed/agency.txt") else "").ends_with(
      "1,Laguna,https://laguna.example,Europe/Lisbon\n"
    )
  })
}

test "a mistake in the list leaves the old tables" with scenarios {
  with_tool(() => {
    expect_old_tables_after(() => {
      write_file("day.csv", day_boats.replace("09:10", "08:10"))
      expect run_command(condensing("day.csv"))
        == refusal(1, "day.csv:7: 2027-01-04 Blu 3: it reaches MUR before it leaves AIR")
    })
  })
}

test "wrong options and missing files are refused" with scenarios {
  with_tool(() => {
    expect run_command(condensing("x.csv")) == refusal(2, "x.csv: no such file or folder")
    expect run_command(condensing("day.csv", "--timezone Venice"))
      == refusal(2, "--timezone isn't a zone such as Europe/Rome")
    expect run_command(condensing("day.csv", "--day-starts 24:00"))
      == refusal(2, "--day-starts isn't a time from 00:00 to 23:59")
    expect run_command(condensing("day.csv").replace("https://", ""))
      == refusal(2, "--url isn't an address such as https://example.com")
    expect run_command(condensing("day.csv").replace("Laguna", "''"))
      == refusal(2, "--operator isn't a name on one line")
    expect read_file("feed/agency.txt") is none
  })
}

test "any option that's given twice is refused, even with the same value" with scenarios {
  (name, value, other) = each(
    ("--closures", "tide.csv", "fog.csv"),
    ("--landings", "landings.csv", "piers.csv"),
    ("--out", "feed", "other"),
    ("--operator", "Laguna", "Alilaguna"),
    ("--url", "https://laguna.example", "https://other.example"),
    ("--timezone", "Europe/Rome", "Europe/Lisbon"),
    ("--day-starts", "03:00", "00:00"),
  )
  again = "{name}{each(" ", "=")}{each(value, other)}"
  once = condensing("day.csv", "--closures tide.csv --timezone Europe/Rome --day-starts 03:00")
  with_tool(() => {
    write_file("tide.csv", high_tide_closures)
    write_file("fog.csv", "landing,from,until,boarding\n,2027-01-10 06:00,2027-01-10 08:00,neither")
    write_file("piers.csv", lagoon_landings)
    result = run_command("{once} {again}")
    expect result.exit_code == 2 and result.stdout == ""
    expect result.stderr.contains("{name} was given twice")
    expect read_file("feed/agency.txt") is none and read_file("other/agency.txt") is none
  })
}

test "a second list, or a second folder to expand, is refused" with scenarios {
  with_tool(() => {
    expect run_command(condensing("day.csv", "night.csv")).exit_code == 2
    expect read_file("feed/agency.txt") is none
    expect run_command(condensing("day.csv")).exit_code == 0
    expect run_command("expand feed feed").exit_code == 2
  })
}

test "a folder with anything but tables in it isn't replaced" with scenarios {
  (path, name) = each(("feed/fares.txt", "fares.txt"), ("feed/stops.txt/mine", "stops.txt"))
  with_tool(() => {
    write_file(path, "mine")
    expect run_command(condensing("day.csv"))
      == refusal(2, "--out holds {name}, which isn't one of the tables, so it wasn't replaced")
    expect read_file(path) == "mine"
  })
}

test "a folder that can't be made is named" with scenarios {
  with_tool(() => {
    expect run_command(condensing("day.csv").replace("feed", "missing/feed"))
      == refusal(3, "couldn't save the tables in missing/feed: no such file or folder")
  })
}

const sharing_advice =
  "--out is replaced whole, so to share the tables, share the folder above it instead"

test "an --out that's shared with a group is left alone, with advice" with scenarios {
  mode = each(0o2750, 0o2775)
  with_tool(() => {
    expect_old_tables_after(() => {
      file_details.chown("feed", none, 50)
      file_details.chmod("feed", mode)
      expect run_command(condensing("night.csv"))
        == refusal(3, "couldn't save the tables in feed: access is denied. {sharing_advice}")
    })
  })
}

test "whatever owners and modes --out has, a run replaces it or says what to share" with scenarios {
  (user, group) = (each(0, 1000), each(0, 50))
  mode = each(0o755, 0o2750, 0o700, 0o500, 0o300)
  mode_above = each(0o755, 0o555)
  with_tool(() => {
    expect run_command(condensing("day.csv")).exit_code == 0
    before = read_tables()
    file_details.chmod("feed", mode)
    file_details.chown("feed", user, group)
    file_details.chmod(".", mode_above)
    result = run_command(condensing("night.csv"))
    if result.exit_code == 0 {
      expect read_tables() != before
    } else {
      expect result.exit_code == 3 and result.stderr.ends_with("{sharing_advice}\n")
      expect read_tables() == before
    }
  })
}

test "an input with a table's name isn't replaced" with scenarios {
  with_tool(() => {
    write_file("feed/trips.txt", day_boats)
    expect run_command(condensing("feed/trips.txt"))
      == refusal(2, "--out would replace the input feed/trips.txt")
    expect read_file("feed/trips.txt") == day_boats
  })
}

test "the check before saving notices a boat that's missing, extra or changed" {
  listed = samples.sailings_on([samples.monday], [480, 500, 520])
  feed = gtfs.write(samples.operator(), samples.known_landings(), timetable.condense(listed))
  var changed = copy listed
  changed[1].pattern.calls[1].boarding.picks_up = true
  expect expands_to(feed, listed)
  expect not expands_to(feed, listed[1..]) and not expands_to(feed, listed + listed[2..])
  expect not expands_to(feed, changed)
}

// Sorted and written as expand does it. It has a relief boat, and boats on both nights when the
// clocks change, one of which leaves in each of the two hours that read alike.
const awkward_boats = """
  date,route,sailing,landing,arrival,departure,boarding
  2027-03-27,"Notte; ""A"", B",1,AIR,25:45,25:50,pick-up
  2027-03-27,"Notte; ""A"", B",1,MUR,27:10,27:10,drop-off
  2027-10-30,Blu,1,AIR,08:00,08:00,both
  2027-10-30,Blu,1,MUR,08:30,08:30,drop-off
  2027-10-30,Blu,2,AIR,08:00,08:00,both
  2027-10-30,Blu,2,MUR,08:30,08:30,drop-off
  2027-10-30,Blu,3,AIR,26:40+02:00,26:40+02:00,both
  2027-10-30,Blu,3,MUR,26:10+01:00,26:10+01:00,drop-off
  2027-10-30,Blu,4,AIR,26:40+01:00,26:40+01:00,both
  2027-10-30,Blu,4,MUR,27:10,27:10,neither

  """

test "expand prints the list that was condensed" with scenarios {
  with_tool(() => {
    write_file("awkward.csv", awkward_boats)
    expect run_command(condensing("awkward.csv")).exit_code == 0
    expect run_command("expand feed") == CommandResult { stdout: awkward_boats }
  })
}

// Characters that mean something to a CSV reader, or to its guess at the separator.
table NamePart | text: Str {
  comma        | ","
  semicolon    | ";"
  bar          | "|"
  quote        | "\"\""
  digit        | "1"
  accent       | "ù"
}

test "any name survives the tables" (parts: List<NamePart>) with scenarios {
  name = "\"{parts.map(part => part.text).join("")},\""
  listed = awkward_boats.replace("Blu", name).replace("MUR", name)
  with_tool(() => {
    write_file("landings.csv", landings_text.replace("MUR", name).replace("Aeroporto", name))
    write_file("awkward.csv", listed)
    expect run_command(condensing("awkward.csv")).exit_code == 0
    expect run_command("expand feed") == CommandResult { stdout: listed }
  })
}

test "expand refuses tables that it can't list" with scenarios {
  with_tool(() => {
    expect run_command("expand feed") == refusal(2, "feed: no such file or folder")
    expect run_command(condensing("night.csv")).exit_code == 0
    write_file(
      "feed/stop_times.txt",
      (read_file("feed/stop_times.txt") else "").replace("25:", "48:"),
    )
    expect run_command("expand feed")
      == refusal(1, "a sailing of Notte on 2027-01-04 has a time outside 00:00 to 47:59")
    write_file("feed/agency.txt", "agency_timezone\nVenice\n")
    expect run_command("expand feed") == refusal(1, "agency.txt: Venice isn't a known time zone")
    write_file("feed/trips.txt", "")
    expect run_command("expand feed") == refusal(1, "trips.txt: it's empty")
  })
}

test "whatever fails, the tables are all old or all new" with scenarios {
  with_tool(() => {
    expect run_command(condensing("day.csv")).exit_code == 0
    check_all_or_nothing(condensing("night.csv"))
  })
}

test "whatever fails, a first run leaves all the tables or none" with scenarios {
  with_tool(() => check_all_or_nothing(condensing("night.csv")))
}

test "two runs at once act as if one ran after the other" with scenarios {
  with_tool(() => check_concurrent(condensing("day.csv"), condensing("night.csv"), busy: ["busy"]))
}

const high_tide = """
  date,route,sailing,landing,departure,boarding
  2027-01-09,Rossa,1,AIR,09:20,
  2027-01-09,Rossa,1,MUR,09:40,
  2027-01-09,Blu,1,AIR,08:00,
  2027-01-09,Blu,1,MUR,08:15,
  2027-01-09,Blu,1,SMA,08:40,
  2027-01-09,Blu,2,AIR,08:30,
  2027-01-09,Blu,2,MUR,08:45,
  2027-01-09,Blu,2,SMA,09:10,
  2027-01-09,Blu,3,AIR,09:00,
  2027-01-09,Blu,3,MUR,09:15,
  2027-01-09,Blu,3,SMA,09:40,
  2027-01-09,Blu,4,AIR,09:30,
  2027-01-09,Blu,4,MUR,09:45,
  2027-01-09,Blu,4,SMA,10:10,
  2027-01-09,Blu,5,AIR,10:00,
  2027-01-09,Blu,5,MUR,10:15,
  2027-01-09,Blu,5,SMA,10:40,
  2027-01-09,Blu,6,AIR,10:30,
  2027-01-09,Blu,6,MUR,10:45,
  2027-01-09,Blu,6,SMA,11:10,
  2027-01-09,Blu,7,AIR,11:00,
  2027-01-09,Blu,7,MUR,11:15,
  2027-01-09,Blu,7,SMA,11:40,
  """

const high_tide_closures = """
  landing,from,until,boarding,note
  MUR,2027-01-09 09:15,2027-01-09 10:15,neither,Acqua alta
  """

test "a closure includes the time that it's from, and excludes the one that it's until"
    with scenarios {
  with_tool(() => {
    expect condense_list(high_tide, closures_csv: high_tide_closures) == CommandResult {
      stdout: """
        Condensed 8 sailings into 3 patterns, with 1 repeating interval and 5 single trips.
        Closure c.csv:2 covers 3 sailings: 2 on Blu, 1 on Rossa.
        Check 1 sailing that closures leave with no ride, first at s.csv:2.

        The tables have no field for these notes, so the planner won't show them:
        note: Acqua alta
          MUR from 2027-01-09 09:15 until 2027-01-09 10:15

        """,
    }

    expect run_command("expand feed").stdout == """
      date,route,sailing,landing,arrival,departure,boarding
      2027-01-09,Blu,1,AIR,08:00,08:00,both
      2027-01-09,Blu,1,MUR,08:15,08:15,both
      2027-01-09,Blu,1,SMA,08:40,08:40,both
      2027-01-09,Blu,2,AIR,08:30,08:30,both
      2027-01-09,Blu,2,MUR,08:45,08:45,both
      2027-01-09,Blu,2,SMA,09:10,09:10,both
      2027-01-09,Blu,3,AIR,09:00,09:00,both
      2027-01-09,Blu,3,MUR,09:15,09:15,neither
      2027-01-09,Blu,3,SMA,09:40,09:40,both
      2027-01-09,Rossa,4,AIR,09:20,09:20,both
      2027-01-09,Rossa,4,MUR,09:40,09:40,neither
      2027-01-09,Blu,5,AIR,09:30,09:30,both
      2027-01-09,Blu,5,MUR,09:45,09:45,neither
      2027-01-09,Blu,5,SMA,10:10,10:10,both
      2027-01-09,Blu,6,AIR,10:00,10:00,both
      2027-01-09,Blu,6,MUR,10:15,10:15,both
      2027-01-09,Blu,6,SMA,10:40,10:40,both
      2027-01-09,Blu,7,AIR,10:30,10:30,both
      2027-01-09,Blu,7,MUR,10:45,10:45,both
      2027-01-09,Blu,7,SMA,11:10,11:10,both
      2027-01-09,Blu,8,AIR,11:00,11:00,both
      2027-01-09,Blu,8,MUR,11:15,11:15,both
      2027-01-09,Blu,8,SMA,11:40,11:40,both

      """
  })
}

const night_tide = """
  date,route,sailing,landing,arrival,departure,boarding
  2027-01-09,Blu,N1,AIR,,23:35,
  2027-01-09,Blu,N1,MUR,23:55,00:05,
  2027-01-09,Blu,N1,SMA,,00:30,
  2027-01-09,Blu,N2,AIR,,00:05,
  2027-01-09,Blu,N2,MUR,,00:25,
  2027-01-09,Blu,N2,SMA,,00:50,
  2027-01-09,Blu,N3,AIR,,24:35,
  2027-01-09,Blu,N3,MUR,24:55,25:00,
  2027-01-09,Blu,N3,SMA,,25:25,
  2027-01-10,Blu,N2,AIR,,00:05,
  2027-01-10,Blu,N2,MUR,,00:25,
  2027-01-10,Blu,N2,SMA,,00:50,
  """

const night_tide_closures = """
  landing,from,until,boarding
  MUR,2027-01-10 00:00,2027-01-10 01:00,neither
  """

test "a closure is on a calendar date, and a waiting boat is judged twice" with scenarios {
  with_tool(() => {
    expect condense_list(night_tide, closures_csv: night_tide_closures) == CommandResult {
      stdout: """
        Condensed 4 sailings into 4 patterns, with 0 repeating intervals and 4 single trips.
        Read 2 sailings listed before 03:00 as after midnight, at the end of the listed day.
        Closure c.csv:2 covers 3 sailings: 3 on Blu.

        """,
    }

    expect run_command("expand feed").stdout == """
      date,route,sailing,landing,arrival,departure,boarding
      2027-01-09,Blu,1,AIR,23:35,23:35,both
      2027-01-09,Blu,1,MUR,23:55,24:05,drop-off
      2027-01-09,Blu,1,SMA,24:30,24:30,both
      2027-01-09,Blu,2,AIR,24:05,24:05,both
      2027-01-09,Blu,2,MUR,24:25,24:25,neither
      2027-01-09,Blu,2,SMA,24:50,24:50,both
      2027-01-09,Blu,3,AIR,24:35,24:35,both
      2027-01-09,Blu,3,MUR,24:55,25:00,pick-up
      2027-01-09,Blu,3,SMA,25:25,25:25,both
      2027-01-10,Blu,1,AIR,24:05,24:05,both
      2027-01-10,Blu,1,MUR,24:25,24:25,both
      2027-01-10,Blu,1,SMA,24:50,24:50,both

      """
  })
}

const fog_and_tide = """
  date,route,sailing,landing,departure,boarding,note
  2027-01-09,Blu,1,AIR,08:00,,
  2027-01-09,Blu,1,MUR,08:15,,
  2027-01-09,Blu,1,OSP,08:30,,Acqua alta
  2027-01-09,Blu,1,SMA,08:45,,
  2027-01-09,Rossa,1,AIR,08:05,,
  2027-01-09,Rossa,1,MUR,08:25,,
  2027-01-09,Rossa,1,SMA,08:50,,
  2027-01-09,Arancio,1,AIR,08:10,,
  2027-01-09,Arancio,1,MUR,08:20,,
  2027-01-09,Arancio,1,SMA,08:55,drop-off,
  2027-01-09,Rossa,2,OSP,08:40,,
  2027-01-09,Rossa,2,SMA,08:55,,
  """

const fog_and_tide_closures = """
  route;landing;boarding;from;until;note
  Rossa;;neither;2027-01-09 06:00;2027-01-09 12:00;Fog
  ;MUR;drop-off;2027-01-09 08:00;2027-01-09 09:00;
  Blu;MUR;pick-up;2027-01-08 20:00;2027-01-09 08:30;
  ;OSP;pick-up;2027-01-09 08:00;2027-01-09 08:35;
  ;SMA;both;2027-01-09 08:00;2027-01-09 09:00;Acqua alta
  ;SMA;neither;2027-02-01 08:00;2027-02-01 09:00;Acqua alta
  """

test "where restrictions overlap, only what all of them allow is left" with scenarios {
  with_tool(() => {
    expect condense_list(fog_and_tide, closures_csv: fog_and_tide_closures) == CommandResult {
      stdout: """
        Condensed 4 sailings into 4 patterns, with 0 repeating intervals and 4 single trips.
        Closure c.csv:2 covers 2 sailings: 2 on Rossa.
        Closure c.csv:3 covers 3 sailings: 1 on Arancio, 1 on Blu, 1 on Rossa.
        Closure c.csv:4 covers 1 sailing: 1 on Blu.
        Closure c.csv:5 covers 1 sailing: 1 on Blu.
        Closure c.csv:6 covers 4 sailings: 1 on Arancio, 1 on Blu, 2 on Rossa.
        Closure c.csv:7 covers 0 sailings.
        Check 1 sailing that closures leave with no ride, first at s.csv:6.

        The tables have no field for these notes, so the planner won't show them:
        note: Acqua alta
          2027-01-09 Blu 1 at OSP
          SMA from 2027-01-09 08:00 until 2027-01-09 09:00
          SMA from 2027-02-01 08:00 until 2027-02-01 09:00
        note: Fog
          Rossa at every landing from 2027-01-09 06:00 until 2027-01-09 12:00

        """,
    }

    expect run_command("expand feed").stdout == """
      date,route,sailing,landing,arrival,departure,boarding
      2027-01-09,Blu,1,AIR,08:00,08:00,both
      2027-01-09,Blu,1,MUR,08:15,08:15,neither
      2027-01-09,Blu,1,OSP,08:30,08:30,neither
      2027-01-09,Blu,1,SMA,08:45,08:45,both
      2027-01-09,Rossa,2,AIR,08:05,08:05,neither
      2027-01-09,Rossa,2,MUR,08:25,08:25,neither
      2027-01-09,Rossa,2,SMA,08:50,08:50,neither
      2027-01-09,Arancio,3,AIR,08:10,08:10,both
      2027-01-09,Arancio,3,MUR,08:20,08:20,drop-off
      2027-01-09,Arancio,3,SMA,08:55,08:55,drop-off
      2027-01-09,Rossa,4,OSP,08:40,08:40,neither
      2027-01-09,Rossa,4,SMA,08:55,08:55,neither

      """
  })
}

test "a mistake in the closures is given with its line, and leaves the old tables" with scenarios {
  list_text = """
    date,route,sailing,landing,departure,boarding
    2027-01-09,Blu,1,AIR,08:00,
    2027-01-09,Blu,1,SMA,08:40,
    """
  closures_text = """
    landing,route,from,until,boarding
    SMA,Blu,2027-01-09 08:00,2027-01-09 09:00,neither
    SMA,Blue,2027-01-09 10:00,2027-01-09 11:00,neither
    """
  with_tool(() => {
    expect_old_tables_after(() => {
      expect condense_list(list_text, closures_csv: closures_text)
        == refusal(1, "c.csv:3: route \"Blue\" isn't in the list of sailings")
    })
  })
}

test "closures that have only a header change nothing" with scenarios {
  with_tool(() => {
    with_header = condense_list(fog_and_tide, closures_csv: "landing,from,until,boarding")
    tables = read_tables()
    expect run_command(condensing("s.csv")) == with_header and read_tables() == tables
  })
}

test "the closures are read and protected like the other inputs" with scenarios {
  with_tool(() => {
    expect run_command(condensing("day.csv", "--closures x.csv"))
      == refusal(2, "x.csv: no such file or folder")
    write_file("feed/trips.txt", high_tide_closures)
    expect run_command(condensing("day.csv", "--closures feed/trips.txt"))
      == refusal(2, "--out would replace the input feed/trips.txt")
    expect read_file("feed/trips.txt") == high_tide_closures
  })
}

test "in the hour that repeats, a closure covers just the boat that's there then" with scenarios {
  list_text = """
    date,route,sailing,landing,departure,boarding
    2027-10-30,Blu,1,AIR,02:10+02:00,
    2027-10-30,Blu,1,SMA,02:40+02:00,
    2027-10-30,Blu,2,AIR,02:10+01:00,
    2027-10-30,Blu,2,SMA,02:40+01:00,
    """
  closures_text = """
    landing,from,until,boarding
    AIR,2027-10-31 02:30+02:00,2027-10-31 02:15+01:00,drop-off
    """
  with_tool(() => {
    expect condense_list(list_text, closures_csv: closures_text) == CommandResult {
      stdout: """
        Condensed 2 sailings into 2 patterns, with 0 repeating intervals and 2 single trips.
        Read 2 sailings listed before 03:00 as after midnight, at the end of the listed day.
        Closure c.csv:2 covers 1 sailing: 1 on Blu.
        Check 1 sailing that closures leave with no ride, first at s.csv:4.

        """,
    }
  })
}

test "the lines about closures come last, and give the lowest line of a first call" with scenarios {
  list_text = """
    date,route,sailing,landing,departure,boarding,call
    2027-01-10,Blu,7,SMA,00:55,,2
    2027-01-10,Ávila,1,AIR,09:00,,1
    2027-01-10,Blu,7,AIR,00:15,,1
    2027-01-10,Ávila,1,SMA,09:40,,2
    2027-01-09,Blu,7,AIR,23:15,,1
    2027-01-09,Blu,7,SMA,23:55,,2
    2027-01-09,arancio,1,AIR,08:00,,1
    2027-01-09,arancio,1,SMA,08:40,,2
    """
  closures_text = "landing,from,until,boarding\n,2026-10-01 00:00,2027-04-01 00:00,pick-up"
  with_tool(() => {
    expect condense_list(list_text, closures_csv: closures_text).stdout == """
      Condensed 4 sailings into 3 patterns, with 0 repeating intervals and 4 single trips.
      Read 1 sailing listed before 03:00 as after midnight, at the end of the listed day.
      Check 1 sailing that may continue the evening before's under a new date, first at s.csv:4.
      Closure c.csv:2 covers 4 sailings: 2 on Blu, 1 on arancio, 1 on Ávila.
      Check 4 sailings that closures leave with no ride, first at s.csv:3.

      """
  })
}

test "the lines about closures name both files as they were given, on one line" with scenarios {
  (given, shown) = each(("./lists/./my ", "./lists/./my "), ("a\n", "a "))
  with_tool(() => {
    write_file("landings.csv", lagoon_landings)
    write_file(given.replace("./", "") + "s.csv", high_tide)
    write_file(given.replace("./", "") + "c.csv", high_tide_closures)
    lines = run_command(condensing("'{given}s.csv'", "--closures '{given}c.csv'")).stdout.lines()
    expect lines[1].starts_with("Closure {shown}c.csv:2 covers")
    expect lines[2].ends_with("no ride, first at {shown}s.csv:2.")
  })
}

test "a closure that's over before a waiting boat leaves doesn't cover it" with scenarios {
  closures_text = "landing,from,until,boarding\nMUR,2027-01-09 23:56,2027-01-10 00:05,neither"
  with_tool(() => {
    expect condense_list(night_tide, closures_csv: closures_text).stdout
      .ends_with("covers 0 sailings.\n")
    tables = read_tables()
    expect run_command(condensing("s.csv")).exit_code == 0 and read_tables() == tables
  })
}

const certosa_landings = """
  landing,name,latitude,longitude,boarding,request
  AIR,Aeroporto,45.5010,12.3383,,
  CER,Certosa,45.4340,12.3680,,yes
  SMA,San Marco,45.4327,12.3388,,no
  """

const certosa_boats = """
  date,route,sailing,landing,departure,boarding
  2027-01-11,Blu,1,AIR,08:00,
  2027-01-11,Blu,1,CER,08:35,
  2027-01-11,Blu,1,SMA,08:55,
  2027-01-11,Blu,2,AIR,08:30,
  2027-01-11,Blu,2,CER,09:05,
  2027-01-11,Blu,2,SMA,09:25,
  2027-01-11,Blu,3,AIR,09:00,
  2027-01-11,Blu,3,CER,09:35,
  2027-01-11,Blu,3,SMA,09:55,
  """

// Each row of stop_times.txt, as its landing, pickup_type and drop_off_type.
fn published_codes() -> List<Text> {
  text = read_file("feed/stop_times.txt") else panic("it was saved")
  text.lines()[1..].map(line => {
    cells = line.split(',').list()
    "{cells[3]} {cells[5]} {cells[6]}"
  })
}

test "a marked landing is published as on request, and expands like any other" with scenarios {
  with_tool(() => {
    expect condense_list(certosa_boats, certosa_landings) == CommandResult {
      stdout: "Condensed 3 sailings into 1 pattern, with 1 repeating interval and 0 single trips.\n",
    }

    expect published_codes() == ["AIR 0 0", "CER 2 3", "SMA 0 0"]
    expect run_command("expand feed") == CommandResult {
      stdout: """
        date,route,sailing,landing,arrival,departure,boarding
        2027-01-11,Blu,1,AIR,08:00,08:00,both
        2027-01-11,Blu,1,CER,08:35,08:35,both
        2027-01-11,Blu,1,SMA,08:55,08:55,both
        2027-01-11,Blu,2,AIR,08:30,08:30,both
        2027-01-11,Blu,2,CER,09:05,09:05,both
        2027-01-11,Blu,2,SMA,09:25,09:25,both
        2027-01-11,Blu,3,AIR,09:00,09:00,both
        2027-01-11,Blu,3,CER,09:35,09:35,both
        2027-01-11,Blu,3,SMA,09:55,09:55,both

        """,
    }
  })
}

test "a first and a last call are on request too, and the list's request is a note" with scenarios {
  landings_csv = """
    request;landing;name;latitude;longitude;boarding;note
    Yes;CER;Certosa;45,4340;12,3680;both;Phone an hour ahead
    NO;SMA;San Marco;45,4327;12,3388;;
    yes;BAC;Bacini;45,4410;12,3600;;
    """
  list_text = """
    date,route,sailing,landing,departure,boarding,request
    2027-01-11,Verde,1,CER,23:40,,
    2027-01-11,Verde,1,SMA,00:00,,yes
    2027-01-11,Verde,1,CER,00:20,,
    """
  with_tool(() => {
    expect condense_list(list_text, landings_csv) == CommandResult {
      stdout: """
        Condensed 1 sailing into 1 pattern, with 0 repeating intervals and 1 single trip.

        The tables have no field for these notes, so the planner won't show them:
        note: Phone an hour ahead
          landing CER
        request: yes
          2027-01-11 Verde 1 at SMA

        """,
    }

    expect published_codes() == ["CER 2 3", "SMA 0 0", "CER 2 3"]
  })
}

test "a mark doesn't lift what its landing or a row forbids" with scenarios {
  (word, codes) = each(("drop-off", "CER 1 3"), ("pick-up", "CER 2 1"), ("neither", "CER 1 1"))
  (landings_csv, list_text) = each(
    (certosa_landings.replace(",,yes", ",{word},yes"), Text(certosa_boats)),
    (Text(certosa_landings), certosa_boats.replace("35,", "35,{word}").replace("05,", "05,{word}")),
  )
  with_tool(() => {
    expect condense_list(list_text, landings_csv).exit_code == 0
    expect published_codes() == ["AIR 0 0", codes, "SMA 0 0"]
  })
}

test "a mark doesn't lift a closure, and the closures' request is a note" with scenarios {
  (word, codes) = each(("drop-off", "CER 1 3"), ("pick-up", "CER 2 1"), ("neither", "CER 1 1"))
  closures_text =
    "landing,from,until,boarding,request\nCER,2027-01-11 08:00,2027-01-11 09:00,{word},no"
  with_tool(() => {
    expect condense_list(certosa_boats, certosa_landings, closures_text).stdout
      .ends_with("request: no\n  CER from 2027-01-11 08:00 until 2027-01-11 09:00\n")
    expect published_codes().filter(row => row.starts_with("CER")) == [codes, "CER 2 3", "CER 2 3"]
  })
}

test "a mistaken request is given with its line, and leaves the old tables" with scenarios {
  with_tool(() => {
    expect_old_tables_after(() => {
      expect condense_list(
        certosa_boats,
        certosa_landings + "\nBAC,Bacini,45.4410,12.3600,,at night",
      ) == refusal(1, "landings.csv:5: request \"at night\" isn't yes or no")
    })
  })
}

const certosa_stop_times = """
  trip_id,arrival_time,departure_time,stop_id,stop_sequence,pickup_type,drop_off_type
  P1-1,08:00:00,08:00:00,AIR,1,3,2
  P1-1,08:35:00,08:35:00,CER,2,2,3
  P1-1,08:55:00,08:55:00,SMA,3,0,0
  """

// Saves the tables of one boat by hand, and expands them.
fn expand_written(stop_times: Str) -> CommandResult {
  write_file(
    "feed/agency.txt",
    """
      agency_id,agency_name,agency_url,agency_timezone
      1,Laguna,https://laguna.example,Europe/Rome
      """,
  )
  write_file(
    "feed/stops.txt",
    """
      stop_id,stop_name,stop_lat,stop_lon
      AIR,Aeroporto,45.5010,12.3383
      CER,Certosa,45.4340,12.3680
      SMA,San Marco,45.4327,12.3388
      """,
  )
  write_file("feed/routes.txt", "route_id,agency_id,route_short_name,route_type\nBlu,1,Blu,4")
  write_file("feed/trips.txt", "route_id,service_id,trip_id\nBlu,S1,P1-1")
  write_file("feed/stop_times.txt", stop_times)
  write_file("feed/frequencies.txt", "trip_id,start_time,end_time,headway_secs,exact_times")
  write_file(
    "feed/calendar.txt",
    """
      service_id,monday,tuesday,wednesday,thursday,friday,saturday,sunday,start_date,end_date
      S1,1,0,0,0,0,0,0,20270111,20270111
      """,
  )
  write_file("feed/calendar_dates.txt", "service_id,date,exception_type")
  run_command("expand feed")
}

test "expand takes 2 or 3 in either column as allowed, and refuses 4" with scenarios {
  with_tool(() => {
    expect expand_written(certosa_stop_times) == CommandResult {
      stdout: """
        date,route,sailing,landing,arrival,departure,boarding
        2027-01-11,Blu,1,AIR,08:00,08:00,both
        2027-01-11,Blu,1,CER,08:35,08:35,both
        2027-01-11,Blu,1,SMA,08:55,08:55,both

        """,
    }

    expect expand_written(certosa_stop_times.replace("1,3,2", "1,0,0").replace("3,0,0", "3,4,0"))
      == refusal(1, "stop_times.txt:4: pickup_type \"4\" isn't 0, 1, 2 or 3")
  })
}

const one_boat = """
  date,route,sailing,landing,departure,boarding,note
  2027-01-09,Blu,1,AIR,09:00,,Acqua alta
  2027-01-09,Blu,1,MUR,09:30,,same
  2027-01-09,Blu,1,SMA,09:50,,same
  """

const three_landings = """
  note,landing,name,latitude,longitude,boarding
  Steps,AIR,Aeroporto,45.5010,12.3383,
  same,MUR,Murano,45.4540,12.3530,
  same,SMA,San Marco,45.4327,12.3388,
  """

const three_closures = """
  landing;note;from;until;boarding
  AIR;Acqua alta;2027-01-09 06:15;2027-01-09 07:15;neither
  MUR;same;2027-01-09 09:15;2027-01-09 10:15;neither
  SMA;same;2027-01-09 06:15;2027-01-09 07:15;neither
  """

test "ditto marks in any of the three files are refused, and leave the old tables" with scenarios {
  (file, text) =
    each(("s.csv", one_boat), ("c.csv", three_closures), ("landings.csv", three_landings))
  with_tool(() => {
    expect condense_list(one_boat, closures_csv: three_closures).exit_code == 0
    expect_old_tables_after(() => {
      write_file(file, text.replace("same", "\""))
      expect run_command(condensing("s.csv", "--closures c.csv")) == refusal(
        1,
        "{file}:3: a cell runs on over the next line: look for a stray quote mark, such as a ditto",
      )
    })
  })
}

test "a quoted note may have several lines, be a quote mark or begin with a comma" with scenarios {
  text = """
    date,route,sailing,landing,departure,boarding,note
    2027-01-09,Blu,1,AIR,09:00,,"Acqua alta, 120 cm
    Use the walkway"
    2027-01-09,Blu,1,MUR,09:30,drop-off,QUOTE
    2027-01-09,Blu,1,MUR,09:31,pick-up,
    2027-01-09,Blu,1,SMA,09:31,,", then on foot"
    """
  with_tool(() => {
    expect condense_list(text.replace("QUOTE", "\"".repeat(4))) == CommandResult {
      stdout: """
        Condensed 1 sailing into 1 pattern, with 0 repeating intervals and 1 single trip.

        The tables have no field for these notes, so the planner won't show them:
        note: Acqua alta, 120 cm Use the walkway
          2027-01-09 Blu 1 at AIR
        note: "
          2027-01-09 Blu 1 at MUR
        note: , then on foot
          2027-01-09 Blu 1 at SMA

        """,
    }
  })
}

// Anna's first crossing takes just three hours, and Lia's long gap is a wait.
const reused_labels = """
  date,route,sailing,landing,arrival,departure,boarding
  2027-01-09,Blu,Anna,AIR,,08:00,
  2027-01-09,Blu,Anna,SMA,,11:00,
  2027-01-09,Blu,Lia,AIR,,09:00,
  2027-01-09,Blu,Lia,MUR,09:30,14:00,
  2027-01-09,Blu,Lia,SMA,,14:20,
  2027-01-09,Blu,Marta,AIR,,23:00,
  2027-01-09,Blu,Marta,SMA,,23:30,
  2027-01-09,Blu,Marta,AIR,,06:00,
  2027-01-09,Blu,Marta,SMA,,06:30,
  2027-01-10,Blu,Anna,AIR,,08:00,
  2027-01-10,Blu,Anna,MUR,,11:01,
  2027-01-10,Blu,Anna,SMA,,14:02,
  2027-01-10,Blu,Lia,AIR,,00:15,
  2027-01-10,Blu,Lia,SMA,,00:55,
  """

test "a sailing with over three hours between two calls is published, with a warning"
    with scenarios {
  closures_text = "landing,from,until,boarding\nMUR,2027-01-09 09:00,2027-01-09 10:00,both"
  with_tool(() => {
    expect condense_list(reused_labels, closures_csv: closures_text) == CommandResult {
      stdout: """
        Condensed 5 sailings into 5 patterns, with 0 repeating intervals and 5 single trips.
        Read 1 sailing listed before 03:00 as after midnight, at the end of the listed day.
        Check 1 sailing that may continue the evening before's under a new date, first at s.csv:14.
        Check 2 sailings with over three hours between two calls, first at s.csv:7.
        Closure c.csv:2 covers 1 sailing: 1 on Blu.

        """,
    }

    expect run_command("expand feed").stdout == """
      date,route,sailing,landing,arrival,departure,boarding
      2027-01-09,Blu,1,AIR,08:00,08:00,both
      2027-01-09,Blu,1,SMA,11:00,11:00,both
      2027-01-09,Blu,2,AIR,09:00,09:00,both
      2027-01-09,Blu,2,MUR,09:30,14:00,both
      2027-01-09,Blu,2,SMA,14:20,14:20,both
      2027-01-09,Blu,3,AIR,23:00,23:00,both
      2027-01-09,Blu,3,SMA,23:30,23:30,both
      2027-01-09,Blu,3,AIR,30:00,30:00,both
      2027-01-09,Blu,3,SMA,30:30,30:30,both
      2027-01-10,Blu,1,AIR,08:00,08:00,both
      2027-01-10,Blu,1,MUR,11:01,11:01,both
      2027-01-10,Blu,1,SMA,14:02,14:02,both
      2027-01-10,Blu,2,AIR,24:15,24:15,both
      2027-01-10,Blu,2,SMA,24:55,24:55,both

      """
  })
}

test "a long leg is timed by the hours that really pass, on the nights when the clocks change"
    with scenarios {
  text = """
    date,route,sailing,landing,departure,boarding
    2027-03-27,Blu,N,AIR,25:30,
    2027-03-27,Blu,N,SMA,29:00,
    2027-10-30,Blu,N,AIR,25:30,
    2027-10-30,Blu,N,SMA,28:00,
    """
  with_tool(() => {
    expect condense_list(text) == CommandResult {
      stdout: """
        Condensed 2 sailings into 2 patterns, with 0 repeating intervals and 2 single trips.
        Check 1 sailing with over three hours between two calls, first at s.csv:4.

        """,
    }
  })
}

test "a doubled row is refused at its second line, and leaves the old tables" with scenarios {
  text = """
    date,route,sailing,landing,departure,boarding
    2027-01-09,Blu,1,AIR,09:00,
    2027-01-09,Blu,1,MUR,09:30,
    2027-01-09,Blu,1,MUR,09:30,drop-off
    2027-01-09,Blu,1,SMA,09:50,
    """
  with_tool(() => {
    expect_old_tables_after(() => {
      expect condense_list(text)
        == refusal(1, "s.csv:4: 2027-01-09 Blu 1: it calls at MUR twice at the same moment")
    })
  })
}

// A model of the whole command. It writes a list in the ways that an operator might, and knows what
// the list means without the program's help. There are few values, so that boats often coincide.
type Choice = Int where 0 <= it <= 2

table Pier | picks_up: Bool | drops_off: Bool {
  open     | true           | true
  landward | false          | true
  seaward  | true           | false
}

const piers_text = """
  landing,name,latitude,longitude,boarding
  open,Open,45,12,
  landward,Landward,45,12,drop-off
  seaward,Seaward,45,12,pick-up
  """

// The day starts at 03:00, so these include its first minute and its last. The forenoon boat may be
// in just before noon or just after.
table Start  | minute: Int {
  dawn       | 3 * 60
  forenoon   | 11 * 60 + 39
  evening    | 23 * 60 + 20
  late       | 23 * 60 + 40
  midnight   | 24 * 60
  small_hour | 26 * 60 + 59
}

// The time from one landing to the next.
table Leg     | minutes: Int {
  instant     | 0
  short       | 10
  usual       | 20
  three_hours | 180
  longer      | 181
}

data Stop {
  pier: Pier,
  sails: Leg,
  waits: Choice,
  lies_over: Bool,  // it waits over three hours more, unless this is its first call
  bars_pick_up: Bool,
  bars_drop_off: Bool,
  wraps_at_midnight: Bool,
  note: Choice,
  remark: Choice,
  place_in_file: Choice,
}

type MoreStops = List<Stop> where it.size <= 2

// It sails on `first_day`, and on `days` more days after that.
data Boat {
  first_day: Choice,
  days: Choice,
  is_red: Bool,
  start: Start,
  first: Stop,
  second: Stop,
  more: MoreStops,
}

fn Boat.sails_on(self, day: Int) -> Bool { @first_day <= day <= @first_day + @days }

type MoreBoats = List<Boat> where it.size <= 7

// One row of the list, with the line that `expand` should print for it, less its sailing's number.
data ModelRow {
  sailing: Text,
  route: Text,
  namesake: Text,  // the sailing that would have its route and label on the date before
  call: Int,
  is_last: Bool,
  is_doubled: Bool,  // it has the pier of the call before, and all their times are the same
  stop: Stop,
  arrival: Text,  // both times are as written
  departure: Text,
  arrives_at: Int,  // both are in minutes from 00:00 on the first date
  leaves_at: Int,
  cells: Text,
  expanded: Text,
}

fn model_date(day: Int) -> Text { "2027-01-0{4 + day}" }

fn two_days_clock(minute: Int) -> Text { "{(minute / 60).zero_pad(2)}:{(minute % 60).zero_pad(2)}" }

fn Stop.written(self, minute: Int) -> Text {
  two_days_clock(if @wraps_at_midnight { minute % (24 * 60) } else { minute })
}

fn Stop.picks_up(self) -> Bool { @pier.picks_up and not @bars_pick_up }

fn Stop.drops_off(self) -> Bool { @pier.drops_off and not @bars_drop_off }

fn model_word(picks_up: Bool, drops_off: Bool) -> Str {
  [["neither", "drop-off"], ["pick-up", "both"]][Int(picks_up)][Int(drops_off)]
}

fn Stop.boarding_word(self) -> Str { model_word(@picks_up(), @drops_off()) }

// Unless it `may_double`, a call that would double the one before is a minute later.
fn Boat.rows(self, day: Int, label: Str, may_double: Bool) -> List<ModelRow> {
  date = model_date(day)
  route = if @is_red { "Rossa" } else { "Blu" }
  stops: List<Stop> = [@first, @second]
  var rows = List<ModelRow>(), departure = @start.minute
  for call, stop in stops + @more {
    waits = stop.waits + if call > 0 and stop.lies_over { 181 } else { 0 }
    if call > 0 { departure += stop.sails.minutes + waits }
    doubles = rows.last() is some(before)
      and before.stop.pier == stop.pier
      and before.arrives_at == before.leaves_at
      and stop.sails is :instant
      and waits == 0
    if doubles and not may_double { departure += 1 }
    arrival = departure - waits
    arrival_cell = if waits == 0 { "" } else { stop.written(arrival) }
    asked = if stop.bars_pick_up or stop.bars_drop_off { stop.boarding_word() } else { "" }
    times = "{two_days_clock(arrival)},{two_days_clock(departure)}"
    rows.push(ModelRow {
      sailing: "{date} {route} {label}",
      route,
      namesake: "{model_date(day - 1)} {route} {label}",
      call,
      is_last: call == @more.size + 1,
      is_doubled: doubles and may_double,
      stop,
      arrival: stop.written(arrival),
      departure: stop.written(departure),
      arrives_at: day * 24 * 60 + arrival,
      leaves_at: day * 24 * 60 + departure,
      cells: "{date},{route},{label},{stop.pier.name},{arrival_cell},{stop.written(departure)},{asked}",
      expanded: "{date},{route},{stop.pier.name},{times},{stop.boarding_word()}",
    })
  }

  rows
}

// Each route's sailings are numbered afresh each day, so a label may be any boat on the next.
fn model_sailings(boats: [Boat], may_double: Bool = false) -> List<List<ModelRow>> {
  var sailings = List<List<ModelRow>>()
  for at, boat in boats {
    for day in boat.first_day..=boat.first_day + boat.days {
      number = boats[..at].count(other => other.is_red == boat.is_red and other.sails_on(day))
      sailings.push(boat.rows(day, "{number}", may_double))
    }
  }

  sailings
}

fn note_text(choice: Choice) -> Str { ["", "High tide", "Fog"][choice] }

fn model_list(rows: [ModelRow], numbers_calls: Bool) -> Text {
  var text = "note,date,route,sailing,landing,arrival,departure,boarding,remark"
  if numbers_calls { text += ",call" }
  for row in rows {
    text += "\n{note_text(row.stop.note)},{row.cells},{note_text(row.stop.remark)}"

    // These numbers would be out of order as text.
    if numbers_calls { text += ",{5 * row.call}" }
  }

  text
}

// Each note's heading and one of its places, in any order.
fn model_notes(rows: [ModelRow]) -> List<Text> {
  var notes = List<Text>()
  for row in rows {
    place = "{row.sailing} at {row.stop.pier.name}"
    if row.stop.note > 0 { notes.push("note: {note_text(row.stop.note)}  {place}") }
    if row.stop.remark > 0 { notes.push("remark: {note_text(row.stop.remark)}  {place}") }
  }

  notes
}

fn model_count(count: Int) -> Text {
  if count == 1 { "1 sailing" } else { "{count} sailings" }
}

// The warning, if any, about the sailings whose first calls `is_counted` picks.
fn model_warning(rows: [ModelRow], reason: Str, is_counted: fn(ModelRow) -> Bool) -> List<Text> {
  var lines = List<Int>()
  for at, row in rows {
    if row.call == 0 and is_counted(row) { lines.push(at + 2) }
  }

  if lines.is_empty() { return [] }
  ["Check {model_count(lines.size)} {reason}, first at s.csv:{lines[0]}."]
}

// Boats that are listed before 03:00, and whose namesakes were at their last landing between noon
// and midnight.
fn model_may_continue(rows: [ModelRow]) -> List<Text> {
  ended_late = rows
    .filter(row => row.is_last and [row.arrival, row.departure].any(at => "12:00" <= at <= "23:59"))
    .map(row => row.sailing)
  model_warning(rows, "that may continue the evening before's under a new date", first => {
    first.departure < "03:00" and ended_late.has(first.namesake)
  })
}

// Boats that take over three hours to get from one landing to the next.
fn model_long_legs(rows: [ModelRow]) -> List<Text> {
  slow = rows.filter(row => row.call > 0 and row.stop.sails is :longer).map(row => row.sailing)
  model_warning(rows, "with over three hours between two calls", first => slow.has(first.sailing))
}

// The report's lines above the notes, after those that begin with "Condensed" and "Read".
fn reported_warnings(printed: Str) -> List<Text> {
  lines = opening_lines(printed)[1..]
  copy lines[if lines is [second, ..] and second.starts_with("Read ") { 1 } else { 0 }..]
}

fn reported_notes(printed: Str) -> List<Text> {
  var notes = List<Text>(), heading = ""
  for line in printed.lines() {
    if line.starts_with("  ") { notes.push("{heading}{line}") } else { heading = line }
  }

  notes
}

// The lines of each sailing that `expand` printed, less the sailing's number.
fn expanded_sailings(printed: Str) -> List<List<Text>> {
  var sailings = Map<Text, List<Text>>()
  for line in printed.lines()[1..] {
    cells = line.split(',').list()
    sailings.get_or_insert(cells[..3].join(","), []).push((cells[..2] + cells[3..]).join(","))
  }

  sailings.values()
}

test "any list comes back from its tables, and its notes and warnings are reported" (
  one: Boat,
  others: MoreBoats,
  numbers_calls: Bool,
) with scenarios {
  listed = model_sailings(others + [one])

  // The sailings' rows are mixed together, and are in any order if they're numbered.
  rows = listed
    .flat_map(calls => calls)
    .sorted_by(row => if numbers_calls { Int(row.stop.place_in_file) } else { row.call })
  with_tool(() => {
    condensed = condense_list(model_list(rows, numbers_calls), piers_text)
    expect condensed.exit_code == 0 and condensed.stderr == ""
    expect reported_warnings(condensed.stdout) == model_may_continue(rows) + model_long_legs(rows)
    expect reported_notes(condensed.stdout).sorted() == model_notes(rows).sorted()
    expect expanded_sailings(run_command("expand feed").stdout).sorted()
      == listed.map(calls => calls.map(row => row.expanded)).sorted()
  })
}

test "any list is refused at its first doubled row, and accepted if it has none" (
  one: Boat,
  others: MoreBoats,
  numbers_calls: Bool,
) with scenarios {
  rows = model_sailings(others + [one], may_double: true).flat_map(calls => calls)
  with_tool(() => {
    condensed = condense_list(model_list(rows, numbers_calls), piers_text)
    if rows.find_where(row => row.is_doubled) is some(at) {
      complaint = "it calls at {rows[at].stop.pier.name} twice at the same moment"
      expect condensed == refusal(1, "s.csv:{at + 2}: {rows[at].sailing}: {complaint}")
      expect read_file("feed/agency.txt") is none
    } else {
      expect condensed.exit_code == 0
    }
  })
}

// A minute at which one of the rows' boats arrives or leaves, or the one before or after it.
data Edge { row: u8, is_arrival: Bool, shift: Choice }

fn Edge.minute(self, rows: [ModelRow]) -> Int {
  row = rows[Int(@row) % rows.size]
  (if @is_arrival { row.arrives_at } else { row.leaves_at }) + @shift - 1
}

// A closure for any list. If it has a route, that's the route of the row that it counts to.
data Tide { pier: Pier?, route_of: u8?, edges: (Edge, Edge), picks_up: Bool, drops_off: Bool }

type Tides = List<Tide> where it.size <= 4

// A blank landing or route stands for all.
data ModelClosure { landing: Text, route: Text, from: Int, until: Int, tide: Tide }

fn Tide.closure(self, rows: [ModelRow]) -> ModelClosure {
  (one, other) = (@edges.0.minute(rows), @edges.1.minute(rows))
  ModelClosure {
    landing: if @pier is some(pier) { pier.name } else { "" },
    route: if @route_of is some(at) { rows[Int(at) % rows.size].route } else { "" },
    from: min(one, other),
    until: max(one, other) + Int(one == other),
    tide: self,
  }
}

fn ModelClosure.has(self, row: ModelRow, minute: Int) -> Bool {
  (@landing == "" or @landing == row.stop.pier.name)
    and (@route == "" or @route == row.route)
    and @from <= minute < @until
}

fn model_closures(all: [ModelClosure]) -> Text {
  var text = "landing,route,from,until,boarding"
  for closure in all {
    times = [closure.from, closure.until].map(minute => {
      "{model_date(minute / (24 * 60))} {two_days_clock(minute % (24 * 60))}"
    })

    word = model_word(closure.tide.picks_up, closure.tide.drops_off)
    text += "\n{closure.landing},{closure.route},{times.join(",")},{word}"
  }

  text
}

// The row as the operator would retype it.
fn ModelRow.retyped(self, all: [ModelClosure]) -> ModelRow {
  var stop = @stop
  for closure in all {
    if closure.has(self, @arrives_at) and not closure.tide.drops_off { stop.bars_drop_off = true }
    if closure.has(self, @leaves_at) and not closure.tide.picks_up { stop.bars_pick_up = true }
  }

  ModelRow { ..self, stop, cells: "{@cells.cut_last(',').0},{stop.boarding_word()}" }
}

fn model_coverage(line: Int, closure: ModelClosure, listed: [List<ModelRow>]) -> Text {
  covered = listed.filter(calls => {
    calls.any(row => closure.has(row, row.arrives_at) or closure.has(row, row.leaves_at))
  })

  counts = ["Blu", "Rossa"].filter_map(route => {
    count = covered.count(calls => calls[0].route == route)
    if count > 0 { some("{count} on {route}") } else { none }
  })

  ending = if covered.is_empty() { "." } else { ": {counts.join(", ")}." }
  "Closure c.csv:{line} covers {model_count(covered.size)}{ending}"
}

fn model_has_ride(rows: [ModelRow], sailing: Str) -> Bool {
  calls = rows.filter(row => row.sailing == sailing)
  calls.any(
    on => calls.any(off => on.call < off.call and on.stop.picks_up() and off.stop.drops_off())
  )
}

fn model_lost_rides(rows: [ModelRow], retyped: [ModelRow]) -> List<Text> {
  model_warning(rows, "that closures leave with no ride", first => {
    model_has_ride(rows, first.sailing) and not model_has_ride(retyped, first.sailing)
  })
}

fn opening_lines(printed: Str) -> List<Text> {
  printed.cut_text("\n\n").0.lines().map(line => Text(line))
}

test "any closures give the tables of the retyped list, and the report says what they did" (
  one: Boat,
  others: MoreBoats,
  tides: Tides,
) with scenarios {
  listed = model_sailings(others + [one])
  rows = listed.flat_map(calls => calls).sorted_by(row => row.stop.place_in_file)
  all = tides.map(tide => tide.closure(rows))
  retyped = rows.map(row => row.retyped(all))
  with_tool(() => {
    by_hand = condense_list(model_list(retyped, numbers_calls: true), piers_text)
    var expected = opening_lines(by_hand.stdout)
    tables = read_tables()
    for at, closure in all { expected.push(model_coverage(at + 2, closure, listed)) }

    condensed =
      condense_list(model_list(rows, numbers_calls: true), piers_text, model_closures(all))
    expect condensed.exit_code == 0 and condensed.stderr == ""
    expect read_tables() == tables
    expect opening_lines(condensed.stdout) == expected + model_lost_rides(rows, retyped)
  })
}

// What a pier has in the request column.
table Request | cell: Str {
  blank       | ""
  no          | "no"
  yes         | "yes"
}

fn piers_with(requests: [Request]) -> Text {
  lines = piers_text.lines()
  var text = "{lines[0]},request"
  for at, request in requests { text += "\n{lines[at + 1]},{request.cell}" }
  text
}

// stop_times.txt as the operator would edit it by hand, to put the `marked` piers on request.
fn model_marked(text: Str, marked: [Str]) -> Text {
  text.split('\n')
    .map(line => {
      var cells = line.split(',').list()
      if not line.is_empty() and marked.has(cells[3]) {
        if cells[5] == "0" { cells[5] = "2" }
        if cells[6] == "0" { cells[6] = "3" }
      }

      cells.join(",")
    })
    .join("\n")
}

test "any marks change just their landings' codes, and come back with the expanded list" (
  one: Boat,
  others: MoreBoats,
  tides: Tides,
  requests: [Request; 3],
) with scenarios {
  rows = model_sailings(others + [one]).flat_map(calls => calls)
  marked = Pier.all.filter(pier => requests[Int(pier)] is :yes).map(pier => pier.name)
  with_tool(() => {
    closures_text = model_closures(tides.map(tide => tide.closure(rows)))
    list_text = model_list(rows, numbers_calls: false)
    unmarked = condense_list(list_text, piers_text, closures_text)
    expect unmarked.exit_code == 0
    var tables = read_tables()
    edit stop_times = tables[Int(gtfs.Table.stop_times)]
    stop_times = model_marked(stop_times, marked)

    expect condense_list(list_text, piers_with(requests), closures_text) == unmarked
    expect read_tables() == tables

    expanded = run_command("expand feed").stdout
    expect condense_list(expanded, piers_with(requests)).exit_code == 0
    expect read_tables() == tables
  })
}
