// Landings at which boats stop only on request.
import server/scenarios { CommandResult, read_file, run_command }
import ../main { condense_list, expect_old_tables_after, refusal, with_tool }

const certosa_landings = """
  landing,name,latitude,longitude,boarding,request
  AIR,Aeroporto,45.5010,12.3383,,
  CER,Certosa,45.4340,12.3680,,yes
  SMA,San Marco,45.4327,12.3388,,no
  """

const certosa_boats = """
  date,route,sailing,landing,departure,boarding
  2027-01-11,Blu,1,AIR,08:00,
  2027-01-11,Blu,1,CER,08:35,
  2027-01-11,Blu,1,SMA,08:55,
  2027-01-11,Blu,2,AIR,08:30,
  2027-01-11,Blu,2,CER,09:05,
  2027-01-11,Blu,2,SMA,09:25,
  2027-01-11,Blu,3,AIR,09:00,
  2027-01-11,Blu,3,CER,09:35,
  2027-01-11,Blu,3,SMA,09:55,
  """

// Each row of stop_times.txt, as its landing, pickup_type and drop_off_type.
fn published_codes() -> List<Text> {
  text = read_file("feed/stop_times.txt") else panic("it was saved")
  text.lines()[1..].map(line => {
    cells = line.split(',').list()
    "{cells[3]} {cells[5]} {cells[6]}"
  })
}

test "a marked landing is published as on request, and expands like any other" with scenarios {
  with_tool(() => {
    expect condense_list(certosa_boats, certosa_landings) == CommandResult {
      stdout: "Condensed 3 sailings into 1 pattern, with 1 repeating interval and 0 single trips.\n",
    }

    expect published_codes() == ["AIR 0 0", "CER 2 3", "SMA 0 0"]
    expect run_command("expand feed") == CommandResult {
      stdout: """
        date,route,sailing,landing,arrival,departure,boarding
        2027-01-11,Blu,1,AIR,08:00,08:00,both
        2027-01-11,Blu,1,CER,08:35,08:35,both
        2027-01-11,Blu,1,SMA,08:55,08:55,both
        2027-01-11,Blu,2,AIR,08:30,08:30,both
        2027-01-11,Blu,2,CER,09:05,09:05,both
        2027-01-11,Blu,2,SMA,09:25,09:25,both
        2027-01-11,Blu,3,AIR,09:00,09:00,both
        2027-01-11,Blu,3,CER,09:35,09:35,both
        2027-01-11,Blu,3,SMA,09:55,09:55,both

        """,
    }
  })
}

test "a first and a last call are on request too, and the list's request is a note" with scenarios {
  landings_csv = """
    request;landing;name;latitude;longitude;boarding;note
    Yes;CER;Certosa;45,4340;12,3680;both;Phone an hour ahead
    NO;SMA;San Marco;45,4327;12,3388;;
    yes;BAC;Bacini;45,4410;12,3600;;
    """
  list_text = """
    date,route,sailing,landing,departure,boarding,request
    2027-01-11,Verde,1,CER,23:40,,
    2027-01-11,Verde,1,SMA,00:00,,yes
    2027-01-11,Verde,1,CER,00:20,,
    """
  with_tool(() => {
    expect condense_list(list_text, landings_csv) == CommandResult {
      stdout: """
        Condensed 1 sailing into 1 pattern, with 0 repeating intervals and 1 single trip.

        The tables have no field for these notes, so the planner won't show them:
        note: Phone an hour ahead
          landing CER
        request: yes
          2027-01-11 Verde 1 at SMA

        """,
    }

    expect published_codes() == ["CER 2 3", "SMA 0 0", "CER 2 3"]
  })
}

test "a mark doesn't lift what its landing or a row forbids" with scenarios {
  (word, codes) = each(("drop-off", "CER 1 3"), ("pick-up", "CER 2 1"), ("neither", "CER 1 1"))
  (landings_csv, list_text) = each(
    (certosa_landings.replace(",,yes", ",{word},yes"), Text(certosa_boats)),
    (Text(certosa_landings), certosa_boats.replace("35,", "35,{word}").replace("05,", "05,{word}")),
  )
  with_tool(() => {
    expect condense_list(list_text, landings_csv).exit_code == 0
    expect published_codes() == ["AIR 0 0", codes, "SMA 0 0"]
  })
}

test "a mark doesn't lift a closure, and the closures' request is a note" with scenarios {
  (word, codes) = each(("drop-off", "CER 1 3"), ("pick-up", "CER 2 1"), ("neither", "CER 1 1"))
  closures_text =
    "landing,from,until,boarding,request\nCER,2027-01-11 08:00,2027-01-11 09:00,{word},no"
  with_tool(() => {
    expect condense_list(certosa_boats, certosa_landings, closures_text).stdout
      .ends_with("request: no\n  CER from 2027-01-11 08:00 until 2027-01-11 09:00\n")
    expect published_codes().filter(row => row.starts_with("CER")) == [codes, "CER 2 3", "CER 2 3"]
  })
}

test "a mistaken request is given with its line, and leaves the old tables" with scenarios {
  with_tool(() => {
    expect_old_tables_after(() => {
      expect condense_list(
        certosa_boats,
        certosa_landings + "\nBAC,Bacini,45.4410,12.3600,,at night",
      ) == refusal(1, "landings.csv:5: request \"at night\" isn't yes or no")
    })
  })
}
