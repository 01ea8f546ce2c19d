// The command line. This module and feed_folder are the only ones that touch files.
import cli
import error
import io
import system
import tzdata
import url
import zone { Zone }
import ./clock { DayStart }
import ./closure_effects
import ./closure_file
import ./expansion
import ./feed_folder
import ./gtfs { Feed, Operator }
import ./landings { Landing }
import ./list_writer
import ./listing { Listing }
import ./report { AppliedClosures }
import ./sailings { Sailing }
import ./sheet { Source }
import ./timetable { Schedule }

// Turns a water taxi's list of sailings into GTFS tables for a journey planner.
data Options { command: Command }

type Command =
  | condense(sailings: cli.File, Condense)  // write the tables for a CSV file of sailings
  | expand(folder: cli.File)                // print every sailing in the tables that condense wrote

data Condense {
  landings: cli.File,              // the CSV file that says where the landings are
  closures: cli.File?,             // a CSV file that says when landings are closed
  out: cli.File,                   // the folder for the tables, which replace any that are there
  operator: Text,                  // the operator's name
  url: Text,                       // the operator's website
  timezone: Text = "Europe/Rome",  // the zone of the listed times
  // a sailing that leaves earlier is after midnight, at the end of its date
  day_starts: Text = "03:00",
}

Options is cli.Cli { command as "COMMAND" }

Condense is cli.Cli {
  landings as "--landings FILE",
  closures as "--closures FILE",
  out as "--out FOLDER",
  operator as "--operator NAME",
  url as "--url URL",
  timezone as "--timezone ZONE",
  day_starts as "--day-starts HH:MM"
}

// The ways that a run can fail, besides the failures of other modules that `main` catches. Each
// holds the message for the user.
type Failure = bad_data(Text) | bad_option(Text) | read_failed(Text) | write_failed(Text)

// The report gives the file's name just as it was typed, which isn't always its source's name.
data ClosuresInput { name: Str, source: Source }

const share_above: Str =
  "--out is replaced whole, so to share the tables, share the folder above it instead"

// Only `condense` changes any file, and only by saving the tables.
claim never uses files except [files.read, feed_folder.save]
claim never uses feed_folder.save except [condense]

// Whether `source` holds what this run read from the file at `path`.
spec fn is_text_of(source: Source, path: Path) -> Bool {
  any io.read_text(from, _) returned text { from == path and text == source.text }
}

fn condense(file: cli.File, options: Condense) {
  // The landings and the list are read from the files that were named, with the options given.
  claim before landings.read(source) { is_text_of(source, options.landings.path()) }
  claim before listing.read(source, by_id, local_zone, day_start) {
    is_text_of(source, file.path())
      and (last landings.read returned known and identical(by_id, known.by_id))
      and (last tzdata.load(name) returned some(loaded)
        and name == options.timezone
        and identical(local_zone, loaded))
      and clock.parse_minute(options.day_starts) == day_start
  }

  claim before closure_file.read(source, _, _, local_zone) {
    options.closures is some(named)
      and is_text_of(source, named.path())
      and (last tzdata.load returned some(loaded) and identical(local_zone, loaded))
  }

  // The marks in the tables come from that landings file.
  claim before gtfs.write(_, by_id, _) {
    last landings.read returned known and identical(by_id, known.by_id)
  }

  // Nothing is saved until its text has been expanded and found to hold exactly that list's
  // sailings, less what any closures forbid.
  claim before feed_folder.save(folder, feed) {
    folder == options.out.path()
      and last listing.read returned listed
      and expansion.expand(feed) returns found
      and if options.closures is none {
        is_permutation(found, listed.sailings)
      } else {
        last closure_file.read(_, _, _, local_zone) returned closed
          and is_permutation(
            found,
            closure_effects.all_retyped(listed.sailings, closed.closures, local_zone),
          )
      }
  }

  // A run that succeeds has saved the tables, and reported the notes of every file.
  claim if succeeds {
    feed_folder.save returned _
      and last landings.read returned known
      and last listing.read returned listed
      and last report.unpublished(notes) returned text
      and (if options.closures is none {
        notes == known.notes + listed.notes
      } else {
        last closure_file.read returned closed
          and notes == known.notes + listed.notes + closed.notes
      })
      and io.printed() is some(out)
      and out.ends_with(text)
  }

  operator = read_operator(options)
  local_zone = tzdata.load(operator.timezone)
    else fail Failure.bad_option("--timezone isn't a zone such as Europe/Rome")
  day_start = read_day_start(options.day_starts)
    else fail Failure.bad_option("--day-starts isn't a time from 00:00 to 23:59")

  // Every file is read before any is parsed, so a missing one is reported before a mistake.
  out = options.out.path()
  landings_source = read_input(options.landings.path(), out)
  list_source = read_input(file.path(), out)
  closures_input = options.closures.map(named => ClosuresInput {
    name: named.text(),
    source: read_input(named.path(), out),
  })

  known = landings.read(landings_source)
  var listed = listing.read(list_source, known.by_id, local_zone, day_start)
  closed = closures_input.map(input => apply_closures(input, edit listed, known.by_id, local_zone))

  sailing_count = listed.sailings.size
  (schedules, feed) = make_tables(take listed.sailings, operator, known.by_id)
  save_tables(out, feed)
  print_report(report.Findings {
    list_name: file.text(),
    sailing_count,
    schedules,
    day_start,
    doubts: listed.doubts,
    notes: known.notes + listed.notes,
    closed,
  })
}

fn apply_closures(
  input: ClosuresInput,
  edit listed: Listing,
  known: Map<Text, Landing>,
  local_zone: Zone,
) -> AppliedClosures {
  routes = Set.of(listed.sailings.map(sailing => sailing.pattern.route))
  file = closure_file.read(input.source, known, routes, local_zone)
  effects =
    closure_effects.apply(file.closures, edit listed.sailings, listed.first_call_lines, local_zone)
  AppliedClosures { file_name: input.name, file, effects }
}

// It takes the sailings out of their Listing, since once they're sorted they no longer match its
// lines.
fn make_tables(
  take sailings: List<Sailing>,
  operator: Operator,
  known: Map<Text, Landing>,
) -> (List<Schedule>, Feed) {
  // The tables don't depend on the order of the list's sailings, or on where a restriction came
  // from.
  sailings.sort()
  schedules = timetable.condense(sailings)
  feed = gtfs.write(operator, known, schedules)
  if not expands_to(feed, sailings) { panic("the tables don't expand to the listed sailings") }

  (schedules, feed)
}

fn expands_to(feed: Feed, listed: [Sailing]) -> Bool {
  expanded = expansion.expand(feed) catch e {
    panic("the tables can't be read back: {e.describe()}")
  }

  expanded == listed
}

fn save_tables(out: Path, feed: Feed) {
  feed_folder.save(out, feed) catch e {
    match e {
      feed_folder.Refusal(refusal) => fail refusal
      io.Error { reason: :denied, .. } | error.Error { cause: :denied, .. } =>
        fail Failure.write_failed("couldn't save the tables in {out}: {e}. {share_above}")
      else => fail Failure.write_failed("couldn't save the tables in {out}: {e}")
    }
  }
}

fn print_report(take found: report.Findings) {
  io.write_stdout(report.write(found)) catch e {
    fail Failure.write_failed("the tables were saved, but the report was lost: {e.unquoted()}")
  }
}

fn read_operator(options: Condense) -> Operator {
  if options.operator.is_blank() or not sheet.is_one_line(options.operator) {
    fail Failure.bad_option("--operator isn't a name on one line")
  }

  if not is_web_address(options.url) {
    fail Failure.bad_option("--url isn't an address such as https://example.com")
  }

  Operator { name: options.operator.trim(), url: options.url, timezone: options.timezone }
}

fn is_web_address(text: Str) -> Bool {
  parts = url.parse(text) else return false
  (parts.raw_scheme else "") is "http" | "https" and not (parts.raw_host else "").is_empty()
}

fn read_day_start(text: Str) -> DayStart? { DayStart.of(try clock.parse_minute(text)) }

// Refuses an input that would be removed along with the old tables.
fn read_input(path: Path, out: Path) -> Source {
  {
    text = io.read_text(path)
    feed_folder.check_spares(out, path)
    Source { name: "{path}", text }
  } catch io.Error(e) {
    fail Failure.read_failed(e.unquoted())
  }
}

fn expand(folder: Path) {
  feed = feed_folder.load(folder) catch e { fail Failure.read_failed(e.unquoted()) }
  timezone = expansion.timezone(feed)
  found = expansion.expand(feed)
  local_zone = tzdata.load(timezone)
    else fail Failure.bad_data("agency.txt: {timezone} isn't a known time zone")
  text = list_writer.write(found, local_zone) catch e {
    fail Failure.bad_data("a sailing of {e.route} on {e.date} has a time outside 00:00 to 47:59")
  }

  io.write_stdout(text) catch e {
    fail Failure.write_failed("the output is incomplete: {e.unquoted()}")
  }
}

fn run(command: Command) {
  match command {
    :condense(file, options) => condense(file, options)
    :expand(folder) => expand(folder.path())
  }
}

fn main() -> u8 {
  options = cli.read<Options>("departures", reject_repeats: true) catch e { return cli.report(e) }
  run(options.command) catch failure {
    (exit_code, message) = match failure {
      sheet.Problem(problem) => (u8(1), problem.describe())
      Failure.bad_data(text) => (u8(1), text)
      feed_folder.Refusal(refusal) => (u8(2), refusal.describe())
      Failure.bad_option(text) | Failure.read_failed(text) => (u8(2), text)
      Failure.write_failed(text) => (u8(3), text)
    }

    return io.report(exit_code, "departures: {system.unquoted_line(message)}")
  }

  0
}
