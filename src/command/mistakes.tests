// Which mistake is reported, on which line, and that it leaves the old tables.
import server/scenarios { read_file, run_command, write_file }
import ../main {
  condense_list, condensing, day_boats, drop_off_at_murano, expect_old_tables_after, refusal,
  with_tool,
}

test "a mistake in the list leaves the old tables" with scenarios {
  with_tool(() => {
    expect_old_tables_after(() => {
      write_file("day.csv", day_boats.replace("09:10", "08:10"))
      expect run_command(condensing("day.csv"))
        == refusal(1, "day.csv:7: 2027-01-04 Blu 3: it reaches MUR before it leaves AIR")
    })
  })
}

test "a doubled row is refused at its second line, and leaves the old tables" with scenarios {
  text = """
    date,route,sailing,landing,departure,boarding
    2027-01-09,Blu,1,AIR,09:00,
    2027-01-09,Blu,1,MUR,09:30,
    2027-01-09,Blu,1,MUR,09:30,drop-off
    2027-01-09,Blu,1,SMA,09:50,
    """
  with_tool(() => {
    expect_old_tables_after(() => {
      expect condense_list(text)
        == refusal(1, "s.csv:4: 2027-01-09 Blu 1: it calls at MUR twice at the same moment")
    })
  })
}

test "a mistake in the closures is given with its line, and leaves the old tables" with scenarios {
  list_text = """
    date,route,sailing,landing,departure,boarding
    2027-01-09,Blu,1,AIR,08:00,
    2027-01-09,Blu,1,SMA,08:40,
    """
  closures_text = """
    landing,route,from,until,boarding
    SMA,Blu,2027-01-09 08:00,2027-01-09 09:00,neither
    SMA,Blue,2027-01-09 10:00,2027-01-09 11:00,neither
    """
  with_tool(() => {
    expect_old_tables_after(() => {
      expect condense_list(list_text, closures_csv: closures_text)
        == refusal(1, "c.csv:3: route \"Blue\" isn't in the list of sailings")
    })
  })
}

const one_boat = """
  date,route,sailing,landing,departure,boarding,note
  2027-01-09,Blu,1,AIR,09:00,,Acqua alta
  2027-01-09,Blu,1,MUR,09:30,,same
  2027-01-09,Blu,1,SMA,09:50,,same
  """

const three_landings = """
  note,landing,name,latitude,longitude,boarding
  Steps,AIR,Aeroporto,45.5010,12.3383,
  same,MUR,Murano,45.4540,12.3530,
  same,SMA,San Marco,45.4327,12.3388,
  """

const three_closures = """
  landing;note;from;until;boarding
  AIR;Acqua alta;2027-01-09 06:15;2027-01-09 07:15;neither
  MUR;same;2027-01-09 09:15;2027-01-09 10:15;neither
  SMA;same;2027-01-09 06:15;2027-01-09 07:15;neither
  """

test "ditto marks in any of the three files are refused, and leave the old tables" with scenarios {
  (file, text) =
    each(("s.csv", one_boat), ("c.csv", three_closures), ("landings.csv", three_landings))
  with_tool(() => {
    expect condense_list(one_boat, closures_csv: three_closures).exit_code == 0
    expect_old_tables_after(() => {
      write_file(file, text.replace("same", "\""))
      expect run_command(condensing("s.csv", "--closures c.csv")) == refusal(
        1,
        "{file}:3: a cell runs on over the next line: look for a stray quote mark, such as a ditto",
      )
    })
  })
}

test "a missing file is reported before a mistake in another" with scenarios {
  text = """
    date,route,sailing,landing,departure,boarding
    2027-01-09,Blu,1,AIR,08:00,
    2027-01-09,Blu,1,LID,08:40,
    """
  with_tool(() => {
    expect condense_list(text, drop_off_at_murano, more: "--closures missing.csv")
      == refusal(2, "missing.csv: no such file or folder")
    expect read_file("feed/agency.txt") is none
  })
}

test "call numbers that carry on are reported before a later sailing's mistake" with scenarios {
  text = """
    date,route,sailing,landing,departure,boarding,call
    2027-01-09,Blu,N,AIR,23:40,,1
    2027-01-09,Blu,N,MUR,23:55,,2
    2027-01-10,Blu,N,SMA,00:10,,3
    2027-01-10,Blu,N,AIR,00:40,,4
    2027-01-10,Blu,1,AIR,08:00,,1
    """
  with_tool(() => {
    expect condense_list(text, drop_off_at_murano) == refusal(
      1,
      "s.csv:4: 2027-01-10 Blu N: its call numbers carry on from the date before's sailing: give it that date, or if it's a separate one, give it another label",
    )
    expect read_file("feed/agency.txt") is none
  })
}
