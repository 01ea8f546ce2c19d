// What `condense` writes in the tables, and what `expand` reads back from them.
import server/scenarios { CommandResult, read_file, run_command, write_file }
import ../main { condense_list, condensing, drop_off_at_murano, landings_text, refusal, with_tool }

test "condense writes the tables, and a later run replaces them all" with scenarios {
  with_tool(() => {
    expect run_command(condensing("day.csv")).exit_code == 0
    expect read_file("feed/frequencies.txt")
      == "trip_id,start_time,end_time,headway_secs,exact_times\nP1-1,08:00:00,08:40:01,1200,1\n"

    expect run_command(condensing("night.csv")).exit_code == 0
    expect read_file("feed/frequencies.txt")
      == "trip_id,start_time,end_time,headway_secs,exact_times\n"
    expect read_file("feed/stop_times.txt") == """
      trip_id,arrival_time,departure_time,stop_id,stop_sequence,pickup_type,drop_off_type
      P1-1,24:30:00,24:30:00,AIR,1,0,1
      P1-1,25:00:00,25:00:00,MUR,2,1,0

      """
  })
}

test "each route is shown under its own name" with scenarios {
  text = """
    date,route,sailing,landing,departure,boarding
    2027-01-09,Blu,7,AIR,23:15,
    2027-01-09,Blu,7,SMA,23:55,
    2027-01-10,Rossa,7,AIR,00:15,
    2027-01-10,Rossa,7,SMA,00:55,
    """
  with_tool(() => {
    expect condense_list(text).exit_code == 0
    expect read_file("feed/routes.txt")
      == "route_id,agency_id,route_short_name,route_type\nBlu,1,Blu,4\nRossa,1,Rossa,4\n"
  })
}

// Sorted and written as expand does it. It has a relief boat, and boats on both nights when the
// clocks change, one of which leaves in each of the two hours that read alike.
const awkward_boats = """
  date,route,sailing,landing,arrival,departure,boarding
  2027-03-27,"Notte; ""A"", B",1,AIR,25:45,25:50,pick-up
  2027-03-27,"Notte; ""A"", B",1,MUR,27:10,27:10,drop-off
  2027-10-30,Blu,1,AIR,08:00,08:00,both
  2027-10-30,Blu,1,MUR,08:30,08:30,drop-off
  2027-10-30,Blu,2,AIR,08:00,08:00,both
  2027-10-30,Blu,2,MUR,08:30,08:30,drop-off
  2027-10-30,Blu,3,AIR,26:40+02:00,26:40+02:00,both
  2027-10-30,Blu,3,MUR,26:10+01:00,26:10+01:00,drop-off
  2027-10-30,Blu,4,AIR,26:40+01:00,26:40+01:00,both
  2027-10-30,Blu,4,MUR,27:10,27:10,neither

  """

test "expand prints the list that was condensed" with scenarios {
  with_tool(() => {
    write_file("awkward.csv", awkward_boats)
    expect run_command(condensing("awkward.csv")).exit_code == 0
    expect run_command("expand feed") == CommandResult { stdout: awkward_boats }
  })
}

test "a gap, a missing week and a relief boat all come back from the tables" with scenarios {
  text = """
    date,route,sailing,landing,departure,boarding
    2027-01-25,Blu,b1,AIR,08:00,
    2027-01-25,Blu,b1,MUR,08:30,
    2027-01-25,Blu,b2,AIR,08:20,
    2027-01-25,Blu,b2,MUR,08:50,
    2027-01-25,Blu,b3,AIR,08:40,
    2027-01-25,Blu,b3,MUR,09:10,
    2027-01-25,Blu,b4,AIR,09:20,
    2027-01-25,Blu,b4,MUR,09:50,
    2027-01-04,Blu,b1,AIR,08:00,
    2027-01-04,Blu,b1,MUR,08:30,
    2027-01-04,Blu,b2,AIR,08:20,
    2027-01-04,Blu,b2,MUR,08:50,
    2027-01-04,Blu,b3,AIR,08:40,
    2027-01-04,Blu,b3,MUR,09:10,
    2027-01-04,Blu,b4,AIR,09:20,
    2027-01-04,Blu,b4,MUR,09:50,
    2027-01-11,Blu,b1,AIR,08:00,
    2027-01-11,Blu,b1,MUR,08:30,
    2027-01-11,Blu,b2,AIR,08:20,
    2027-01-11,Blu,b2,MUR,08:50,
    2027-01-11,Blu,b3,AIR,08:40,
    2027-01-11,Blu,b3,MUR,09:10,
    2027-01-11,Blu,b4,AIR,09:20,
    2027-01-11,Blu,b4,MUR,09:50,
    2027-01-11,Blu,b5,AIR,08:20,
    2027-01-11,Blu,b5,MUR,08:50,
    """
  with_tool(() => {
    expect condense_list(text, drop_off_at_murano) == CommandResult {
      stdout: """
        Condensed 13 sailings into 1 pattern, with 1 repeating interval and 2 single trips.

        """,
    }

    expect run_command("expand feed") == CommandResult {
      stdout: """
        date,route,sailing,landing,arrival,departure,boarding
        2027-01-04,Blu,1,AIR,08:00,08:00,both
        2027-01-04,Blu,1,MUR,08:30,08:30,drop-off
        2027-01-04,Blu,2,AIR,08:20,08:20,both
        2027-01-04,Blu,2,MUR,08:50,08:50,drop-off
        2027-01-04,Blu,3,AIR,08:40,08:40,both
        2027-01-04,Blu,3,MUR,09:10,09:10,drop-off
        2027-01-04,Blu,4,AIR,09:20,09:20,both
        2027-01-04,Blu,4,MUR,09:50,09:50,drop-off
        2027-01-11,Blu,1,AIR,08:00,08:00,both
        2027-01-11,Blu,1,MUR,08:30,08:30,drop-off
        2027-01-11,Blu,2,AIR,08:20,08:20,both
        2027-01-11,Blu,2,MUR,08:50,08:50,drop-off
        2027-01-11,Blu,3,AIR,08:20,08:20,both
        2027-01-11,Blu,3,MUR,08:50,08:50,drop-off
        2027-01-11,Blu,4,AIR,08:40,08:40,both
        2027-01-11,Blu,4,MUR,09:10,09:10,drop-off
        2027-01-11,Blu,5,AIR,09:20,09:20,both
        2027-01-11,Blu,5,MUR,09:50,09:50,drop-off
        2027-01-25,Blu,1,AIR,08:00,08:00,both
        2027-01-25,Blu,1,MUR,08:30,08:30,drop-off
        2027-01-25,Blu,2,AIR,08:20,08:20,both
        2027-01-25,Blu,2,MUR,08:50,08:50,drop-off
        2027-01-25,Blu,3,AIR,08:40,08:40,both
        2027-01-25,Blu,3,MUR,09:10,09:10,drop-off
        2027-01-25,Blu,4,AIR,09:20,09:20,both
        2027-01-25,Blu,4,MUR,09:50,09:50,drop-off

        """,
    }
  })
}

test "night boats come back from the tables in another zone, with another day's start"
    with scenarios {
  text = """
    date,route,sailing,landing,departure,boarding
    2027-11-06,Notte,a,AIR,01:40-04:00,
    2027-11-06,Notte,a,SMA,01:10-05:00,
    2027-11-06,Notte,b,AIR,03:30,
    2027-11-06,Notte,b,SMA,04:00,
    2027-11-06,Notte,c,AIR,04:00,
    2027-11-06,Notte,c,SMA,04:30,
    """
  with_tool(() => {
    expect condense_list(
      text,
      drop_off_at_murano,
      more: "--timezone America/New_York --day-starts 04:00",
    )
      == CommandResult {
        stdout: """
          Condensed 3 sailings into 1 pattern, with 0 repeating intervals and 3 single trips.
          Read 2 sailings listed before 04:00 as after midnight, at the end of the listed day.

          """,
      }

    expect run_command("expand feed") == CommandResult {
      stdout: """
        date,route,sailing,landing,arrival,departure,boarding
        2027-11-06,Notte,1,AIR,04:00,04:00,both
        2027-11-06,Notte,1,SMA,04:30,04:30,both
        2027-11-06,Notte,2,AIR,25:40-04:00,25:40-04:00,both
        2027-11-06,Notte,2,SMA,25:10-05:00,25:10-05:00,both
        2027-11-06,Notte,3,AIR,27:30,27:30,both
        2027-11-06,Notte,3,SMA,28:00,28:00,both

        """,
    }
  })
}

// Characters that mean something to a CSV reader, or to its guess at the separator.
table NamePart | text: Str {
  comma        | ","
  semicolon    | ";"
  bar          | "|"
  quote        | "\"\""
  digit        | "1"
  accent       | "ù"
}

test "any name survives the tables" (parts: List<NamePart>) with scenarios {
  name = "\"{parts.map(part => part.text).join("")},\""
  listed = awkward_boats.replace("Blu", name).replace("MUR", name)
  with_tool(() => {
    write_file("landings.csv", landings_text.replace("MUR", name).replace("Aeroporto", name))
    write_file("awkward.csv", listed)
    expect run_command(condensing("awkward.csv")).exit_code == 0
    expect run_command("expand feed") == CommandResult { stdout: listed }
  })
}

test "expand refuses tables that it can't list" with scenarios {
  with_tool(() => {
    expect run_command("expand feed") == refusal(2, "feed: no such file or folder")
    expect run_command(condensing("night.csv")).exit_code == 0
    write_file(
      "feed/stop_times.txt",
      (read_file("feed/stop_times.txt") else "").replace("25:", "48:"),
    )
    expect run_command("expand feed")
      == refusal(1, "a sailing of Notte on 2027-01-04 has a time outside 00:00 to 47:59")
    write_file("feed/agency.txt", "agency_timezone\nVenice\n")
    expect run_command("expand feed") == refusal(1, "agency.txt: Venice isn't a known time zone")
    write_file("feed/trips.txt", "")
    expect run_command("expand feed") == refusal(1, "trips.txt: it's empty")
  })
}

const certosa_stop_times = """
  trip_id,arrival_time,departure_time,stop_id,stop_sequence,pickup_type,drop_off_type
  P1-1,08:00:00,08:00:00,AIR,1,3,2
  P1-1,08:35:00,08:35:00,CER,2,2,3
  P1-1,08:55:00,08:55:00,SMA,3,0,0
  """

// Saves the tables of one boat by hand, and expands them.
fn expand_written(stop_times: Str) -> CommandResult {
  write_file(
    "feed/agency.txt",
    """
      agency_id,agency_name,agency_url,agency_timezone
      1,Laguna,https://laguna.example,Europe/Rome
      """,
  )
  write_file(
    "feed/stops.txt",
    """
      stop_id,stop_name,stop_lat,stop_lon
      AIR,Aeroporto,45.5010,12.3383
      CER,Certosa,45.4340,12.3680
      SMA,San Marco,45.4327,12.3388
      """,
  )
  write_file("feed/routes.txt", "route_id,agency_id,route_short_name,route_type\nBlu,1,Blu,4")
  write_file("feed/trips.txt", "route_id,service_id,trip_id\nBlu,S1,P1-1")
  write_file("feed/stop_times.txt", stop_times)
  write_file("feed/frequencies.txt", "trip_id,start_time,end_time,headway_secs,exact_times")
  write_file(
    "feed/calendar.txt",
    """
      service_id,monday,tuesday,wednesday,thursday,friday,saturday,sunday,start_date,end_date
      S1,1,0,0,0,0,0,0,20270111,20270111
      """,
  )
  write_file("feed/calendar_dates.txt", "service_id,date,exception_type")
  run_command("expand feed")
}

test "expand takes 2 or 3 in either column as allowed, and refuses 4" with scenarios {
  with_tool(() => {
    expect expand_written(certosa_stop_times) == CommandResult {
      stdout: """
        date,route,sailing,landing,arrival,departure,boarding
        2027-01-11,Blu,1,AIR,08:00,08:00,both
        2027-01-11,Blu,1,CER,08:35,08:35,both
        2027-01-11,Blu,1,SMA,08:55,08:55,both

        """,
    }

    expect expand_written(certosa_stop_times.replace("1,3,2", "1,0,0").replace("3,0,0", "3,4,0"))
      == refusal(1, "stop_times.txt:4: pickup_type \"4\" isn't 0, 1, 2 or 3")
  })
}
