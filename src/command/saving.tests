// How --out is replaced, and when it's left alone.
import file_details
import server/scenarios {
  check_all_or_nothing, check_concurrent, read_file, run_command, write_file,
}
import ../main { condensing, day_boats, expect_old_tables_after, read_tables, refusal, with_tool }

test "a folder with anything but tables in it isn't replaced" with scenarios {
  (path, name) = each(("feed/fares.txt", "fares.txt"), ("feed/stops.txt/mine", "stops.txt"))
  with_tool(() => {
    write_file(path, "mine")
    expect run_command(condensing("day.csv"))
      == refusal(2, "--out holds {name}, which isn't one of the tables, so it wasn't replaced")
    expect read_file(path) == "mine"
  })
}

test "an input with a table's name isn't replaced" with scenarios {
  with_tool(() => {
    write_file("feed/trips.txt", day_boats)
    expect run_command(condensing("feed/trips.txt"))
      == refusal(2, "--out would replace the input feed/trips.txt")
    expect read_file("feed/trips.txt") == day_boats
  })
}

test "an --out that ends in a dot is refused before a list's mistake just if it's missing"
    with scenarios {
  advice =
    "--out can't end in \".\" or \"..\": name the folder from outside it, in the folder above"
  with_tool(() => {
    write_file("empty.csv", "")
    expect run_command(condensing("empty.csv").replace("feed", "feed/.")) == refusal(2, advice)
    expect run_command(condensing("day.csv")).exit_code == 0
    expect run_command(condensing("empty.csv").replace("feed", "feed/."))
      == refusal(1, "empty.csv: it's empty")
    expect run_command(condensing("day.csv").replace("feed", "feed/.")) == refusal(2, advice)
  })
}

test "a folder that can't be made is named" with scenarios {
  with_tool(() => {
    expect run_command(condensing("day.csv").replace("feed", "missing/feed"))
      == refusal(3, "couldn't save the tables in missing/feed: no such file or folder")
  })
}

const sharing_advice =
  "--out is replaced whole, so to share the tables, share the folder above it instead"

test "an --out that's shared with a group is left alone, with advice" with scenarios {
  mode = each(0o2750, 0o2775)
  with_tool(() => {
    expect_old_tables_after(() => {
      file_details.chown("feed", none, 50)
      file_details.chmod("feed", mode)
      expect run_command(condensing("night.csv"))
        == refusal(3, "couldn't save the tables in feed: access is denied. {sharing_advice}")
    })
  })
}

test "whatever owners and modes --out has, a run replaces it or says what to share" with scenarios {
  (user, group) = (each(0, 1000), each(0, 50))
  mode = each(0o755, 0o2750, 0o700, 0o500, 0o300)
  mode_above = each(0o755, 0o555)
  with_tool(() => {
    expect run_command(condensing("day.csv")).exit_code == 0
    before = read_tables()
    file_details.chmod("feed", mode)
    file_details.chown("feed", user, group)
    file_details.chmod(".", mode_above)
    result = run_command(condensing("night.csv"))
    if result.exit_code == 0 {
      expect read_tables() != before
    } else {
      expect result.exit_code == 3 and result.stderr.ends_with("{sharing_advice}\n")
      expect read_tables() == before
    }
  })
}

test "whatever fails, the tables are all old or all new" with scenarios {
  with_tool(() => {
    expect run_command(condensing("day.csv")).exit_code == 0
    check_all_or_nothing(condensing("night.csv"))
  })
}

test "whatever fails, a first run leaves all the tables or none" with scenarios {
  with_tool(() => check_all_or_nothing(condensing("night.csv")))
}

test "two runs at once act as if one ran after the other" with scenarios {
  with_tool(() => check_concurrent(condensing("day.csv"), condensing("night.csv"), busy: ["busy"]))
}
