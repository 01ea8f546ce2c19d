// The helpers for the tests in command/, which run the real main on a simulated machine, and a test
// of main's own check before it saves.
import server/scenarios { CommandResult, read_file, run_command, write_file }
import ./samples

pub const landings_text = """
  landing,name,latitude,longitude,boarding,note
  AIR,Aeroporto,45.50,12.33,,
  MUR,Murano,45.45,12.35,drop-off,Steep steps
  """

pub const day_boats = """
  date,route,sailing,landing,arrival,departure,boarding,note
  2027-01-04,Blu,1,AIR,07:55,08:00,,
  2027-01-04,Blu,1,MUR,,08:30,,High tide
  2027-01-04,Blu,2,AIR,08:15,08:20,,
  2027-01-04,Blu,2,MUR,,08:50,,High tide
  2027-01-04,Blu,3,AIR,08:35,08:40,,
  2027-01-04,Blu,3,MUR,,09:10,,
  """

pub const night_boat = """
  date,route,sailing,landing,departure,boarding
  2027-01-04,Notte,1,AIR,00:30,pick-up
  2027-01-04,Notte,1,MUR,01:00,
  """

pub const lagoon_landings = """
  landing,name,latitude,longitude,boarding
  AIR,Aeroporto,45.5010,12.3383,
  MUR,Murano,45.4510,12.3505,
  FNO,Fondamente Nove,45.4430,12.3410,
  OSP,Ospedale,45.4410,12.3450,drop-off
  SMA,San Marco,45.4327,12.3388,
  """

pub const drop_off_at_murano = lagoon_landings.replace("12.3505,", "12.3505,drop-off")

pub const high_tide_closures = """
  landing,from,until,boarding,note
  MUR,2027-01-09 09:15,2027-01-09 10:15,neither,Acqua alta
  """

pub fn with_tool(scene: fn()) {
  files: List<(Str, [u8])> = [
    ("landings.csv", landings_text.bytes),
    ("day.csv", day_boats.bytes),
    ("night.csv", night_boat.bytes),
  ]
  scenarios.run(main, autostart: false, files: files, scene)
}

pub fn condensing(file: Str, more: Str = "") -> Text {
  "condense {file} --landings landings.csv --operator Laguna --url https://laguna.example --out feed {more}".trim()
}

// Saves a list as s.csv, its landings as landings.csv and any closures as c.csv, and condenses
// them.
pub fn condense_list(
  list: Str,
  landings_csv: Str = lagoon_landings,
  closures_csv: Str? = none,
  more: Str = "",
) -> CommandResult {
  write_file("s.csv", list)
  write_file("landings.csv", landings_csv)
  text = closures_csv else return run_command(condensing("s.csv", more))
  write_file("c.csv", text)
  run_command(condensing("s.csv", "--closures c.csv {more}"))
}

pub fn refusal(exit_code: Int, message: Str) -> CommandResult {
  CommandResult { exit_code, stderr: "departures: {message}\n" }
}

pub fn read_tables() -> List<Text> {
  gtfs.Table.all.map(kind => read_file("feed/{kind.file_name()}") else panic("it was saved"))
}

// Saves the tables of day.csv, and expects `steps` to leave all eight as they are.
pub fn expect_old_tables_after(steps: fn()) {
  expect run_command(condensing("day.csv")).exit_code == 0
  before = read_tables()
  steps()
  expect read_tables() == before
}

test "the check before saving notices a boat that's missing, extra or changed" {
  listed = samples.sailings_on([samples.monday], [480, 500, 520])
  feed = gtfs.write(samples.operator(), samples.known_landings(), timetable.condense(listed))
  var changed = copy listed
  changed[1].pattern.calls[1].boarding.picks_up = true
  expect expands_to(feed, listed)
  expect not expands_to(feed, listed[1..]) and not expands_to(feed, listed + listed[2..])
  expect not expands_to(feed, changed)
}
