// The command line, and the files that it names.
import server/scenarios { read_file, run_command, write_file }
import ../main { condensing, high_tide_closures, lagoon_landings, refusal, with_tool }

test "the day's start and the time zone can be set" with scenarios {
  with_tool(() => {
    expect run_command(
      condensing("night.csv", "--day-starts 0:00 --timezone Europe/Lisbon")
    ).exit_code == 0
    expect (read_file("feed/stop_times.txt") else "").contains("P1-1,00:30:00,00:30:00,AIR")
    expect (read_file("feed/agency.txt") else "").ends_with(
      "1,Laguna,https://laguna.example,Europe/Lisbon\n"
    )
  })
}

test "wrong options and missing files are refused" with scenarios {
  with_tool(() => {
    expect run_command(condensing("x.csv")) == refusal(2, "x.csv: no such file or folder")
    expect run_command(condensing("day.csv", "--timezone Venice"))
      == refusal(2, "--timezone isn't a zone such as Europe/Rome")
    expect run_command(condensing("day.csv", "--day-starts 24:00"))
      == refusal(2, "--day-starts isn't a time from 00:00 to 23:59")
    expect run_command(condensing("day.csv").replace("https://", ""))
      == refusal(2, "--url isn't an address such as https://example.com")
    expect run_command(condensing("day.csv").replace("Laguna", "''"))
      == refusal(2, "--operator isn't a name on one line")
    expect read_file("feed/agency.txt") is none
  })
}

test "any option that's given twice is refused, even with the same value" with scenarios {
  (name, value, other) = each(
    ("--closures", "tide.csv", "fog.csv"),
    ("--landings", "landings.csv", "piers.csv"),
    ("--out", "feed", "other"),
    ("--operator", "Laguna", "Alilaguna"),
    ("--url", "https://laguna.example", "https://other.example"),
    ("--timezone", "Europe/Rome", "Europe/Lisbon"),
    ("--day-starts", "03:00", "00:00"),
  )
  again = "{name}{each(" ", "=")}{each(value, other)}"
  once = condensing("day.csv", "--closures tide.csv --timezone Europe/Rome --day-starts 03:00")
  with_tool(() => {
    write_file("tide.csv", high_tide_closures)
    write_file("fog.csv", "landing,from,until,boarding\n,2027-01-10 06:00,2027-01-10 08:00,neither")
    write_file("piers.csv", lagoon_landings)
    result = run_command("{once} {again}")
    expect result.exit_code == 2 and result.stdout == ""
    expect result.stderr.contains("{name} was given twice")
    expect read_file("feed/agency.txt") is none and read_file("other/agency.txt") is none
  })
}

test "a second list, or a second folder to expand, is refused" with scenarios {
  with_tool(() => {
    expect run_command(condensing("day.csv", "night.csv")).exit_code == 2
    expect read_file("feed/agency.txt") is none
    expect run_command(condensing("day.csv")).exit_code == 0
    expect run_command("expand feed feed").exit_code == 2
  })
}

test "the closures are read and protected like the other inputs" with scenarios {
  with_tool(() => {
    expect run_command(condensing("day.csv", "--closures x.csv"))
      == refusal(2, "x.csv: no such file or folder")
    write_file("feed/trips.txt", high_tide_closures)
    expect run_command(condensing("day.csv", "--closures feed/trips.txt"))
      == refusal(2, "--out would replace the input feed/trips.txt")
    expect read_file("feed/trips.txt") == high_tide_closures
  })
}
