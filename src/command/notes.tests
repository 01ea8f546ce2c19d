// The notes in the report.
import server/scenarios { CommandResult, run_command, start_command, write_file }
import ../main { condense_list, condensing, day_boats, with_tool }

test "the report has every note, from both files and from any column" with scenarios {
  with_tool(() => {
    write_file("day.csv", day_boats.replace("\n", ",\n").replace("note,", "note,Boat") + ",Serena")
    result = run_command(condensing("day.csv"))
    expect result.stdout == """
      Condensed 3 sailings into 1 pattern, with 1 repeating interval and 0 single trips.

      The tables have no field for these notes, so the planner won't show them:
      note: Steep steps
        landing MUR
      note: High tide
        2027-01-04 Blu 1 at MUR
        2027-01-04 Blu 2 at MUR
      boat: Serena
        2027-01-04 Blu 3 at MUR

      """
  })
}

test "a quoted note may have several lines, be a quote mark or begin with a comma" with scenarios {
  text = """
    date,route,sailing,landing,departure,boarding,note
    2027-01-09,Blu,1,AIR,09:00,,"Acqua alta, 120 cm
    Use the walkway"
    2027-01-09,Blu,1,MUR,09:30,drop-off,QUOTE
    2027-01-09,Blu,1,MUR,09:31,pick-up,
    2027-01-09,Blu,1,SMA,09:31,,", then on foot"
    """
  with_tool(() => {
    expect condense_list(text.replace("QUOTE", "\"".repeat(4))) == CommandResult {
      stdout: """
        Condensed 1 sailing into 1 pattern, with 0 repeating intervals and 1 single trip.

        The tables have no field for these notes, so the planner won't show them:
        note: Acqua alta, 120 cm Use the walkway
          2027-01-09 Blu 1 at AIR
        note: "
          2027-01-09 Blu 1 at MUR
        note: , then on foot
          2027-01-09 Blu 1 at SMA

        """,
    }
  })
}

test "a run whose report is lost doesn't count as a success" with scenarios {
  with_tool(() => {
    process = start_command(condensing("day.csv"))
    process.close_output()
    expect process.wait_for_exit(1m) == 3
  })
}
