// Reads the operator's list of sailings, which has a row for each call at a landing.
import time
import zone { Zone }
import ./clock { ClockMinute, DayStart, WrittenTime }
import ./landings { Landing }
import ./sailings { Boarding, Call, Day, Minute, Pattern, Sailing }
import ./sheet { Note, Problem, Record, Sheet, Source }

part listing_rows, listing_calls, listing_guesses, listing_spec

pub data Listing {
  sailings: List<Sailing>,      // in the order of their first rows
  first_call_lines: List<Int>,  // one for each sailing, in that order
  notes: List<Note>,
  read_as_after_midnight: Int,  // sailings that were listed as leaving before the day starts
  // The first call's line, for each of those that may continue the evening before's sailing.
  doubtful_lines: List<Int>,
  // The first call's line, for each sailing with over three hours between two calls.
  long_leg_lines: List<Int>,
  // For the claims: the rows in the file's order, and which of them each sailing was made from.
  rows: ProofOnly<List<KeyedRow>>,
  origins: ProofOnly<List<Origin>>,
}

pub fn read(
  source: Source,
  known: Map<Text, Landing>,
  local_zone: Zone,
  day_start: DayStart,
) -> Listing {
  // Each row of the file becomes exactly one call of exactly one sailing, and there are no others.
  claim if succeeds {
    are_read_from(result.rows, records(source), known)
      and are_made_from(result.origins, result.rows, local_zone, day_start)
      and is_permutation(result.sailings, result.origins.map(origin => origin.sailing))
  }

  // No call is lost or made up.
  claim if succeeds { count_calls(result.sailings) == records(source).size }

  // Nobody is told to board or get off where the landing doesn't allow it.
  claim if succeeds {
    every sailing in result.sailings { obeys_landings(sailing, known) }
  }

  // One stop is never published as two calls, of which one could allow what the other forbids.
  claim if succeeds {
    every sailing in result.sailings { moves_on(sailing.pattern.calls) }
  }

  // Each sailing with over three hours between two calls is counted once, and no other is.
  claim if succeeds {
    result.long_leg_lines == lines_with_long_gaps(result.origins, local_zone)
  }

  claim if succeeds { result.notes == notes_in(records(source)) }

  var rows = read_rows(source, known)
  if rows.by_sailing.is_empty() {
    fail Problem { file: source.name, line: none, message: "it lists no sailings" }
  }

  sort_calls(edit rows.by_sailing)
  var sailings = List<Sailing>(), read_as_after_midnight = 0, doubtful_lines = List<Int>()
  var first_call_lines = List<Int>(), long_leg_lines = List<Int>()
  spec groups = rows.by_sailing.entry_list()
  spec var origins = List<Origin>()
  for key, calls in rows.by_sailing {
    invariant sailings.size == origins.size
      and origins.size <= groups.size
      and _rest.entry_list() == groups[origins.size..]
    invariant every at in 0..origins.size {
      origins[at].key == groups[at].key
        and origins[at].rows == groups[at].value
        and origins[at].sailing == sailings[at]
        and is_assembled(origins[at], local_zone, day_start)
    }

    sailing = assemble(key, calls, local_zone, day_start) catch bad {
      fail Problem { file: source.name, line: bad.line, message: "{key.describe()}: {bad.message}" }
    }

    prove has_long_leg(sailing.pattern.calls) == has_long_gap(sailing, local_zone) by {
      legs_are_elapsed(sailing, local_zone)
    }

    proof long_gaps_step(origins, Origin { key, rows: calls, sailing }, local_zone)
    spec origins = origins + [Origin { key, rows: calls, sailing }]
    if has_long_leg(sailing.pattern.calls) { long_leg_lines.push(calls[0].line) }
    sailings.push(sailing)
    first_call_lines.push(calls[0].line)
    if calls[0].departure.minute < day_start {
      read_as_after_midnight += 1
      if ends_the_evening_before(rows.by_sailing, key) { doubtful_lines.push(calls[0].line) }
    }

    if rows.has_call_numbers and carries_on_numbering(rows.by_sailing, key, calls[0], day_start) {
      fail Problem {
        file: source.name,
        line: calls[0].line,
        message: "{key.describe()}: {numbers_carry_on}",
      }
    }
  }

  prove every keyed in rows.in_file { rows.by_sailing.has(keyed.key) }
  prove every keyed in rows.in_file { origins.any(origin => origin.key == keyed.key) } by {
    if groups.find_where(group => group.key == keyed.key) is some(at) {
      prove origins[at].key == keyed.key
    }
  }

  prove are_made_from(origins, rows.in_file, local_zone, day_start)
  prove count_calls(sailings) == groups.sum(group => group.value.size)
  prove every origin in origins { obeys_landings(origin.sailing, known) } by {
    rows_are_allowed(origin, rows.in_file, records(source), known)
  }

  Listing {
    sailings,
    first_call_lines,
    notes: rows.notes,
    read_as_after_midnight,
    doubtful_lines,
    long_leg_lines,
    rows: rows.in_file,
    origins: proof_only(origins),
  }
}
