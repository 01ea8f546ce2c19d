// What the report says about a list that may not mean what the operator thinks.
import server/scenarios { CommandResult, run_command, write_file }
import ../main { condense_list, condensing, lagoon_landings, landings_text, refusal, with_tool }

test "the report says when a boat was read as after midnight" with scenarios {
  with_tool(() => {
    write_file("landings.csv", landings_text.replace("Steep steps", ""))
    expect run_command(condensing("night.csv")).stdout == """
      Condensed 1 sailing into 1 pattern, with 0 repeating intervals and 1 single trip.
      Read 1 sailing listed before 03:00 as after midnight, at the end of the listed day.

      """
  })
}

// Sunday's boat 7 is at the end of that day, 25 hours after Saturday's.
const two_sevens = """
  date,route,sailing,landing,departure,boarding
  2027-01-09,Blu,7,AIR,23:15,
  2027-01-09,Blu,7,SMA,23:55,
  2027-01-10,Blu,7,AIR,00:15,
  2027-01-10,Blu,7,SMA,00:55,
  """

test "a night boat with the evening before's label is published, with a warning" with scenarios {
  with_tool(() => {
    expect condense_list(two_sevens) == CommandResult {
      stdout: """
        Condensed 2 sailings into 1 pattern, with 0 repeating intervals and 2 single trips.
        Read 1 sailing listed before 03:00 as after midnight, at the end of the listed day.
        Check 1 sailing that may continue the evening before's under a new date, first at s.csv:4.

        """,
    }

    expect run_command("expand feed").stdout == """
      date,route,sailing,landing,arrival,departure,boarding
      2027-01-09,Blu,1,AIR,23:15,23:15,both
      2027-01-09,Blu,1,SMA,23:55,23:55,both
      2027-01-10,Blu,1,AIR,24:15,24:15,both
      2027-01-10,Blu,1,SMA,24:55,24:55,both

      """
  })
}

test "just the boats that may continue the evening before's are counted, above the notes"
    with scenarios {
  text = """
    date,route,sailing,landing,departure,boarding,note
    2027-01-10,Blu,9,AIR,00:45,,
    2027-01-10,Blu,9,SMA,01:25,,
    2027-01-17,Blu,7,AIR,00:30,,Acqua alta
    2027-01-17,Blu,7,SMA,01:10,,
    2027-01-16,Blu,7,AIR,13:00,,
    2027-01-16,Blu,7,SMA,13:40,,
    2027-01-09,Blu,7,AIR,23:15,,
    2027-01-09,Blu,7,SMA,23:55,,
    2027-01-10,Blu,7,AIR,00:15,,
    2027-01-10,Blu,7,SMA,00:55,,
    2027-01-09,Blu,8,AIR,22:00,,
    2027-01-09,Blu,8,SMA,22:40,,
    2027-01-10,Blu,8,AIR,25:40,,
    2027-01-10,Blu,8,SMA,26:20,,
    """
  with_tool(() => {
    expect condense_list(text) == CommandResult {
      stdout: """
        Condensed 7 sailings into 1 pattern, with 0 repeating intervals and 7 single trips.
        Read 3 sailings listed before 03:00 as after midnight, at the end of the listed day.
        Check 2 sailings that may continue the evening before's under a new date, first at s.csv:4.

        The tables have no field for these notes, so the planner won't show them:
        note: Acqua alta
          2027-01-17 Blu 7 at AIR

        """,
    }
  })
}

test "a night boat's warning gives the line of its first call, and not its first row"
    with scenarios {
  text = """
    date,route,sailing,landing,departure,boarding,call
    2027-01-09,Blu,7,AIR,23:15,,1
    2027-01-09,Blu,7,SMA,23:55,,2
    2027-01-10,Blu,7,SMA,00:55,,2
    2027-01-10,Blu,7,AIR,00:15,,1
    """
  with_tool(() => {
    expect condense_list(text) == CommandResult {
      stdout: """
        Condensed 2 sailings into 1 pattern, with 0 repeating intervals and 2 single trips.
        Read 1 sailing listed before 03:00 as after midnight, at the end of the listed day.
        Check 1 sailing that may continue the evening before's under a new date, first at s.csv:5.

        """,
    }
  })
}

test "a warning about several night boats gives the lowest line of a first call" with scenarios {
  text = """
    date,route,sailing,landing,departure,boarding,call
    2027-01-10,Blu,7,SMA,00:55,,2
    2027-01-10,Blu,8,AIR,00:30,,1
    2027-01-10,Blu,7,AIR,00:15,,1
    2027-01-10,Blu,8,SMA,01:10,,2
    2027-01-09,Blu,7,AIR,23:00,,1
    2027-01-09,Blu,7,SMA,23:40,,2
    2027-01-09,Blu,8,AIR,23:15,,1
    2027-01-09,Blu,8,SMA,23:55,,2
    """
  with_tool(() => {
    expect condense_list(text).stdout.ends_with(
      "Check 2 sailings that may continue the evening before's under a new date, first at s.csv:3.\n"
    )
  })
}

test "a night boat's warning names the list as it was given, on one line" with scenarios {
  (given, shown) =
    each(("./lists/./my boats.csv", "./lists/./my boats.csv"), ("a\nb.csv", "a b.csv"))
  with_tool(() => {
    write_file("landings.csv", lagoon_landings)
    write_file(given.replace("./", ""), two_sevens)
    expect run_command(condensing("'{given}'")).stdout.ends_with(", first at {shown}:4.\n")
  })
}

test "a night boat with a label from another route's evening gets no warning" with scenarios {
  with_tool(() => {
    expect condense_list(two_sevens.replace("10,Blu", "10,Rossa")) == CommandResult {
      stdout: """
        Condensed 2 sailings into 2 patterns, with 0 repeating intervals and 2 single trips.
        Read 1 sailing listed before 03:00 as after midnight, at the end of the listed day.

        """,
    }
  })
}

const cut_at_midnight = """
  date,route,sailing,landing,departure,boarding,call
  2027-01-09,Blu,N,AIR,23:40,,1
  2027-01-09,Blu,N,MUR,23:55,,2
  2027-01-10,Blu,N,FNO,00:10,,3
  2027-01-10,Blu,N,SMA,00:25,,4
  """

test "a sailing whose call numbers carry on under a new date is refused" with scenarios {
  with_tool(() => {
    expect condense_list(cut_at_midnight) == refusal(
      1,
      "s.csv:4: 2027-01-10 Blu N: its call numbers carry on from the date before's sailing: give it that date, or if it's a separate one, give it another label",
    )
  })
}

test "unnumbered calls that change date are two sailings, unnoticed if days start at 00:00"
    with scenarios {
  unnumbered = cut_at_midnight.lines().map(line => line.cut_last(',').0).join("\n")
  with_tool(() => {
    expect condense_list(unnumbered, more: "--day-starts 00:00") == CommandResult {
      stdout: "Condensed 2 sailings into 2 patterns, with 0 repeating intervals and 2 single trips.\n",
    }
  })
}

// Anna's first crossing takes just three hours, and Lia's hours at Murano are a wait, not a leg.
const reused_labels = """
  date,route,sailing,landing,arrival,departure,boarding
  2027-01-09,Blu,Anna,AIR,,08:00,
  2027-01-09,Blu,Anna,SMA,,11:00,
  2027-01-09,Blu,Lia,AIR,,09:00,
  2027-01-09,Blu,Lia,MUR,09:30,14:00,
  2027-01-09,Blu,Lia,SMA,,14:20,
  2027-01-09,Blu,Marta,AIR,,23:00,
  2027-01-09,Blu,Marta,SMA,,23:30,
  2027-01-09,Blu,Marta,AIR,,06:00,
  2027-01-09,Blu,Marta,SMA,,06:30,
  2027-01-10,Blu,Anna,AIR,,08:00,
  2027-01-10,Blu,Anna,MUR,,11:01,
  2027-01-10,Blu,Anna,SMA,,14:02,
  2027-01-10,Blu,Lia,AIR,,00:15,
  2027-01-10,Blu,Lia,SMA,,00:55,
  """

test "a sailing with over three hours between two calls is published, with a warning"
    with scenarios {
  closures_text = "landing,from,until,boarding\nMUR,2027-01-09 09:00,2027-01-09 10:00,both"
  with_tool(() => {
    expect condense_list(reused_labels, closures_csv: closures_text) == CommandResult {
      stdout: """
        Condensed 5 sailings into 5 patterns, with 0 repeating intervals and 5 single trips.
        Read 1 sailing listed before 03:00 as after midnight, at the end of the listed day.
        Check 1 sailing that may continue the evening before's under a new date, first at s.csv:14.
        Check 2 sailings with over three hours between two calls, first at s.csv:7.
        Closure c.csv:2 covers 1 sailing: 1 on Blu.

        """,
    }

    expect run_command("expand feed").stdout == """
      date,route,sailing,landing,arrival,departure,boarding
      2027-01-09,Blu,1,AIR,08:00,08:00,both
      2027-01-09,Blu,1,SMA,11:00,11:00,both
      2027-01-09,Blu,2,AIR,09:00,09:00,both
      2027-01-09,Blu,2,MUR,09:30,14:00,both
      2027-01-09,Blu,2,SMA,14:20,14:20,both
      2027-01-09,Blu,3,AIR,23:00,23:00,both
      2027-01-09,Blu,3,SMA,23:30,23:30,both
      2027-01-09,Blu,3,AIR,30:00,30:00,both
      2027-01-09,Blu,3,SMA,30:30,30:30,both
      2027-01-10,Blu,1,AIR,08:00,08:00,both
      2027-01-10,Blu,1,MUR,11:01,11:01,both
      2027-01-10,Blu,1,SMA,14:02,14:02,both
      2027-01-10,Blu,2,AIR,24:15,24:15,both
      2027-01-10,Blu,2,SMA,24:55,24:55,both

      """
  })
}

test "a long leg is timed by the hours that really pass, on the nights when the clocks change"
    with scenarios {
  text = """
    date,route,sailing,landing,departure,boarding
    2027-03-27,Blu,N,AIR,25:30,
    2027-03-27,Blu,N,SMA,29:00,
    2027-10-30,Blu,N,AIR,25:30,
    2027-10-30,Blu,N,SMA,28:00,
    """
  with_tool(() => {
    expect condense_list(text) == CommandResult {
      stdout: """
        Condensed 2 sailings into 2 patterns, with 0 repeating intervals and 2 single trips.
        Check 1 sailing with over three hours between two calls, first at s.csv:4.

        """,
    }
  })
}
