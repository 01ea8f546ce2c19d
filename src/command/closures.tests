// What closures do to the tables, and what the report says about them.
import server/scenarios { CommandResult, run_command, write_file }
import ../main {
  condense_list, condensing, drop_off_at_murano, high_tide_closures, lagoon_landings, read_tables,
  with_tool,
}

const high_tide = """
  date,route,sailing,landing,departure,boarding
  2027-01-09,Rossa,1,AIR,09:20,
  2027-01-09,Rossa,1,MUR,09:40,
  2027-01-09,Blu,1,AIR,08:00,
  2027-01-09,Blu,1,MUR,08:15,
  2027-01-09,Blu,1,SMA,08:40,
  2027-01-09,Blu,2,AIR,08:30,
  2027-01-09,Blu,2,MUR,08:45,
  2027-01-09,Blu,2,SMA,09:10,
  2027-01-09,Blu,3,AIR,09:00,
  2027-01-09,Blu,3,MUR,09:15,
  2027-01-09,Blu,3,SMA,09:40,
  2027-01-09,Blu,4,AIR,09:30,
  2027-01-09,Blu,4,MUR,09:45,
  2027-01-09,Blu,4,SMA,10:10,
  2027-01-09,Blu,5,AIR,10:00,
  2027-01-09,Blu,5,MUR,10:15,
  2027-01-09,Blu,5,SMA,10:40,
  2027-01-09,Blu,6,AIR,10:30,
  2027-01-09,Blu,6,MUR,10:45,
  2027-01-09,Blu,6,SMA,11:10,
  2027-01-09,Blu,7,AIR,11:00,
  2027-01-09,Blu,7,MUR,11:15,
  2027-01-09,Blu,7,SMA,11:40,
  """

test "a closure includes the time that it's from, and excludes the one that it's until"
    with scenarios {
  with_tool(() => {
    expect condense_list(high_tide, closures_csv: high_tide_closures) == CommandResult {
      stdout: """
        Condensed 8 sailings into 3 patterns, with 1 repeating interval and 5 single trips.
        Closure c.csv:2 covers 3 sailings: 2 on Blu, 1 on Rossa.
        Check 1 sailing that closures leave with no ride, first at s.csv:2.

        The tables have no field for these notes, so the planner won't show them:
        note: Acqua alta
          MUR from 2027-01-09 09:15 until 2027-01-09 10:15

        """,
    }

    expect run_command("expand feed").stdout == """
      date,route,sailing,landing,arrival,departure,boarding
      2027-01-09,Blu,1,AIR,08:00,08:00,both
      2027-01-09,Blu,1,MUR,08:15,08:15,both
      2027-01-09,Blu,1,SMA,08:40,08:40,both
      2027-01-09,Blu,2,AIR,08:30,08:30,both
      2027-01-09,Blu,2,MUR,08:45,08:45,both
      2027-01-09,Blu,2,SMA,09:10,09:10,both
      2027-01-09,Blu,3,AIR,09:00,09:00,both
      2027-01-09,Blu,3,MUR,09:15,09:15,neither
      2027-01-09,Blu,3,SMA,09:40,09:40,both
      2027-01-09,Rossa,4,AIR,09:20,09:20,both
      2027-01-09,Rossa,4,MUR,09:40,09:40,neither
      2027-01-09,Blu,5,AIR,09:30,09:30,both
      2027-01-09,Blu,5,MUR,09:45,09:45,neither
      2027-01-09,Blu,5,SMA,10:10,10:10,both
      2027-01-09,Blu,6,AIR,10:00,10:00,both
      2027-01-09,Blu,6,MUR,10:15,10:15,both
      2027-01-09,Blu,6,SMA,10:40,10:40,both
      2027-01-09,Blu,7,AIR,10:30,10:30,both
      2027-01-09,Blu,7,MUR,10:45,10:45,both
      2027-01-09,Blu,7,SMA,11:10,11:10,both
      2027-01-09,Blu,8,AIR,11:00,11:00,both
      2027-01-09,Blu,8,MUR,11:15,11:15,both
      2027-01-09,Blu,8,SMA,11:40,11:40,both

      """
  })
}

const night_tide = """
  date,route,sailing,landing,arrival,departure,boarding
  2027-01-09,Blu,N1,AIR,,23:35,
  2027-01-09,Blu,N1,MUR,23:55,00:05,
  2027-01-09,Blu,N1,SMA,,00:30,
  2027-01-09,Blu,N2,AIR,,00:05,
  2027-01-09,Blu,N2,MUR,,00:25,
  2027-01-09,Blu,N2,SMA,,00:50,
  2027-01-09,Blu,N3,AIR,,24:35,
  2027-01-09,Blu,N3,MUR,24:55,25:00,
  2027-01-09,Blu,N3,SMA,,25:25,
  2027-01-10,Blu,N2,AIR,,00:05,
  2027-01-10,Blu,N2,MUR,,00:25,
  2027-01-10,Blu,N2,SMA,,00:50,
  """

const night_tide_closures = """
  landing,from,until,boarding
  MUR,2027-01-10 00:00,2027-01-10 01:00,neither
  """

test "a closure is on a calendar date, and a waiting boat is judged twice" with scenarios {
  with_tool(() => {
    expect condense_list(night_tide, closures_csv: night_tide_closures) == CommandResult {
      stdout: """
        Condensed 4 sailings into 4 patterns, with 0 repeating intervals and 4 single trips.
        Read 2 sailings listed before 03:00 as after midnight, at the end of the listed day.
        Closure c.csv:2 covers 3 sailings: 3 on Blu.

        """,
    }

    expect run_command("expand feed").stdout == """
      date,route,sailing,landing,arrival,departure,boarding
      2027-01-09,Blu,1,AIR,23:35,23:35,both
      2027-01-09,Blu,1,MUR,23:55,24:05,drop-off
      2027-01-09,Blu,1,SMA,24:30,24:30,both
      2027-01-09,Blu,2,AIR,24:05,24:05,both
      2027-01-09,Blu,2,MUR,24:25,24:25,neither
      2027-01-09,Blu,2,SMA,24:50,24:50,both
      2027-01-09,Blu,3,AIR,24:35,24:35,both
      2027-01-09,Blu,3,MUR,24:55,25:00,pick-up
      2027-01-09,Blu,3,SMA,25:25,25:25,both
      2027-01-10,Blu,1,AIR,24:05,24:05,both
      2027-01-10,Blu,1,MUR,24:25,24:25,both
      2027-01-10,Blu,1,SMA,24:50,24:50,both

      """
  })
}

test "a closure that's over before a waiting boat leaves doesn't cover it" with scenarios {
  closures_text = "landing,from,until,boarding\nMUR,2027-01-09 23:56,2027-01-10 00:05,neither"
  with_tool(() => {
    expect condense_list(night_tide, closures_csv: closures_text).stdout
      .ends_with("covers 0 sailings.\n")
    tables = read_tables()
    expect run_command(condensing("s.csv")).exit_code == 0 and read_tables() == tables
  })
}

const fog_and_tide = """
  date,route,sailing,landing,departure,boarding,note
  2027-01-09,Blu,1,AIR,08:00,,
  2027-01-09,Blu,1,MUR,08:15,,
  2027-01-09,Blu,1,OSP,08:30,,Acqua alta
  2027-01-09,Blu,1,SMA,08:45,,
  2027-01-09,Rossa,1,AIR,08:05,,
  2027-01-09,Rossa,1,MUR,08:25,,
  2027-01-09,Rossa,1,SMA,08:50,,
  2027-01-09,Arancio,1,AIR,08:10,,
  2027-01-09,Arancio,1,MUR,08:20,,
  2027-01-09,Arancio,1,SMA,08:55,drop-off,
  2027-01-09,Rossa,2,OSP,08:40,,
  2027-01-09,Rossa,2,SMA,08:55,,
  """

const fog_and_tide_closures = """
  route;landing;boarding;from;until;note
  Rossa;;neither;2027-01-09 06:00;2027-01-09 12:00;Fog
  ;MUR;drop-off;2027-01-09 08:00;2027-01-09 09:00;
  Blu;MUR;pick-up;2027-01-08 20:00;2027-01-09 08:30;
  ;OSP;pick-up;2027-01-09 08:00;2027-01-09 08:35;
  ;SMA;both;2027-01-09 08:00;2027-01-09 09:00;Acqua alta
  ;SMA;neither;2027-02-01 08:00;2027-02-01 09:00;Acqua alta
  """

test "where restrictions overlap, only what all of them allow is left" with scenarios {
  with_tool(() => {
    expect condense_list(fog_and_tide, closures_csv: fog_and_tide_closures) == CommandResult {
      stdout: """
        Condensed 4 sailings into 4 patterns, with 0 repeating intervals and 4 single trips.
        Closure c.csv:2 covers 2 sailings: 2 on Rossa.
        Closure c.csv:3 covers 3 sailings: 1 on Arancio, 1 on Blu, 1 on Rossa.
        Closure c.csv:4 covers 1 sailing: 1 on Blu.
        Closure c.csv:5 covers 1 sailing: 1 on Blu.
        Closure c.csv:6 covers 4 sailings: 1 on Arancio, 1 on Blu, 2 on Rossa.
        Closure c.csv:7 covers 0 sailings.
        Check 1 sailing that closures leave with no ride, first at s.csv:6.

        The tables have no field for these notes, so the planner won't show them:
        note: Acqua alta
          2027-01-09 Blu 1 at OSP
          SMA from 2027-01-09 08:00 until 2027-01-09 09:00
          SMA from 2027-02-01 08:00 until 2027-02-01 09:00
        note: Fog
          Rossa at every landing from 2027-01-09 06:00 until 2027-01-09 12:00

        """,
    }

    expect run_command("expand feed").stdout == """
      date,route,sailing,landing,arrival,departure,boarding
      2027-01-09,Blu,1,AIR,08:00,08:00,both
      2027-01-09,Blu,1,MUR,08:15,08:15,neither
      2027-01-09,Blu,1,OSP,08:30,08:30,neither
      2027-01-09,Blu,1,SMA,08:45,08:45,both
      2027-01-09,Rossa,2,AIR,08:05,08:05,neither
      2027-01-09,Rossa,2,MUR,08:25,08:25,neither
      2027-01-09,Rossa,2,SMA,08:50,08:50,neither
      2027-01-09,Arancio,3,AIR,08:10,08:10,both
      2027-01-09,Arancio,3,MUR,08:20,08:20,drop-off
      2027-01-09,Arancio,3,SMA,08:55,08:55,drop-off
      2027-01-09,Rossa,4,OSP,08:40,08:40,neither
      2027-01-09,Rossa,4,SMA,08:55,08:55,neither

      """
  })
}

test "closures that have only a header change nothing" with scenarios {
  with_tool(() => {
    with_header = condense_list(fog_and_tide, closures_csv: "landing,from,until,boarding")
    tables = read_tables()
    expect run_command(condensing("s.csv")) == with_header and read_tables() == tables
  })
}

test "in the hour that repeats, a closure covers just the boat that's there then" with scenarios {
  list_text = """
    date,route,sailing,landing,departure,boarding
    2027-10-30,Blu,1,AIR,02:10+02:00,
    2027-10-30,Blu,1,SMA,02:40+02:00,
    2027-10-30,Blu,2,AIR,02:10+01:00,
    2027-10-30,Blu,2,SMA,02:40+01:00,
    """
  closures_text = """
    landing,from,until,boarding
    AIR,2027-10-31 02:30+02:00,2027-10-31 02:15+01:00,drop-off
    """
  with_tool(() => {
    expect condense_list(list_text, closures_csv: closures_text) == CommandResult {
      stdout: """
        Condensed 2 sailings into 2 patterns, with 0 repeating intervals and 2 single trips.
        Read 2 sailings listed before 03:00 as after midnight, at the end of the listed day.
        Closure c.csv:2 covers 1 sailing: 1 on Blu.
        Check 1 sailing that closures leave with no ride, first at s.csv:4.

        """,
    }
  })
}

test "the lines about closures come last, and give the lowest line of a first call" with scenarios {
  list_text = """
    date,route,sailing,landing,departure,boarding,call
    2027-01-10,Blu,7,SMA,00:55,,2
    2027-01-10,Ávila,1,AIR,09:00,,1
    2027-01-10,Blu,7,AIR,00:15,,1
    2027-01-10,Ávila,1,SMA,09:40,,2
    2027-01-09,Blu,7,AIR,23:15,,1
    2027-01-09,Blu,7,SMA,23:55,,2
    2027-01-09,arancio,1,AIR,08:00,,1
    2027-01-09,arancio,1,SMA,08:40,,2
    """
  closures_text = "landing,from,until,boarding\n,2026-10-01 00:00,2027-04-01 00:00,pick-up"
  with_tool(() => {
    expect condense_list(list_text, closures_csv: closures_text).stdout == """
      Condensed 4 sailings into 3 patterns, with 0 repeating intervals and 4 single trips.
      Read 1 sailing listed before 03:00 as after midnight, at the end of the listed day.
      Check 1 sailing that may continue the evening before's under a new date, first at s.csv:4.
      Closure c.csv:2 covers 4 sailings: 2 on Blu, 1 on arancio, 1 on Ávila.
      Check 4 sailings that closures leave with no ride, first at s.csv:3.

      """
  })
}

test "a report has every kind of line in order, and a closure for Blu misses blu" with scenarios {
  list_text = """
    date,route,sailing,landing,departure,boarding
    2027-01-09,Blu,7,AIR,23:15,
    2027-01-09,Blu,7,SMA,23:55,
    2027-01-09,blu,1,AIR,08:00,
    2027-01-09,blu,1,SMA,11:01,
    2027-01-10,Blu,7,AIR,00:15,
    2027-01-10,Blu,7,SMA,00:55,
    """
  closures_text = """
    landing,route,from,until,boarding
    ,Blu,2027-01-09 06:00,2027-01-10 00:00,neither
    """
  with_tool(() => {
    expect condense_list(list_text, drop_off_at_murano, closures_text) == CommandResult {
      stdout: """
        Condensed 3 sailings into 3 patterns, with 0 repeating intervals and 3 single trips.
        Read 1 sailing listed before 03:00 as after midnight, at the end of the listed day.
        Check 1 sailing that may continue the evening before's under a new date, first at s.csv:6.
        Check 1 sailing with over three hours between two calls, first at s.csv:4.
        Closure c.csv:2 covers 1 sailing: 1 on Blu.
        Check 1 sailing that closures leave with no ride, first at s.csv:2.

        """,
    }
  })
}

test "the lines about closures name both files as they were given, on one line" with scenarios {
  (given, shown) = each(("./lists/./my ", "./lists/./my "), ("a\n", "a "))
  with_tool(() => {
    write_file("landings.csv", lagoon_landings)
    write_file(given.replace("./", "") + "s.csv", high_tide)
    write_file(given.replace("./", "") + "c.csv", high_tide_closures)
    lines = run_command(condensing("'{given}s.csv'", "--closures '{given}c.csv'")).stdout.lines()
    expect lines[1].starts_with("Closure {shown}c.csv:2 covers")
    expect lines[2].ends_with("no ride, first at {shown}s.csv:2.")
  })
}
