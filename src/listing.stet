// Reads the operator's list of sailings, which has a row for each call at a landing.
import time
import zone { Zone }
import ./clock { ClockMinute, DayStart, WrittenTime }
import ./landings { Landing }
import ./sailings { Boarding, Call, Day, Minute, Pattern, Sailing }
import ./sheet { Note, Problem, Record, Sheet, Source }

part listing_rows, listing_calls, listing_doubts, listing_spec

pub data Listing {
  sailings: List<Sailing>,      // in the order of their first rows
  first_call_lines: List<Int>,  // one for each sailing, in that order
  notes: List<Note>,
  doubts: Doubts,
  // For the claims: the rows in the file's order, and which of them each sailing was made from.
  rows: ProofOnly<List<KeyedRow>>,
  assemblies: ProofOnly<List<Assembly>>,
}

pub fn read(
  source: Source,
  known: Map<Text, Landing>,
  local_zone: Zone,
  day_start: DayStart,
) -> Listing {
  // Each row of the file becomes exactly one call of exactly one sailing, and there are no others.
  claim if succeeds {
    are_read_from(result.rows, records(source), known)
      and are_made_from(result.assemblies, result.rows, local_zone, day_start)
      and is_permutation(result.sailings, result.assemblies.map(assembly => assembly.sailing))
  }

  // No call is lost or made up.
  claim if succeeds { count_calls(result.sailings) == records(source).size }

  // Nobody is told to board or get off where the landing doesn't allow it.
  claim if succeeds {
    every sailing in result.sailings { obeys_landings(sailing, known) }
  }

  // One stop is never published as two calls, of which one could allow what the other forbids.
  claim if succeeds {
    every sailing in result.sailings { moves_on(sailing.pattern.calls) }
  }

  // Each sailing with over three hours between two calls is counted once, and no other is.
  claim if succeeds {
    result.doubts.long_leg_lines == lines_with_long_legs(result.assemblies, local_zone)
  }

  claim if succeeds { result.notes == notes_in(records(source)) }

  var rows = read_rows(source, known)
  if rows.by_sailing.is_empty() {
    fail Problem { file: source.name, line: none, message: "it lists no sailings" }
  }

  sort_calls(edit rows.by_sailing)
  sailings = assemble_all(rows, source.name, local_zone, day_start)
  first_call_lines = rows.by_sailing.map((_, calls) => calls[0].line)
  doubts = find_doubts(rows.by_sailing, sailings, first_call_lines, day_start)

  spec assemblies = assemblies_of(rows.by_sailing, sailings)
  proof groups_are_sailings(rows.by_sailing, rows.keyed_rows, sailings, local_zone, day_start)
  proof long_legs_agree(assemblies, sailings, first_call_lines, sailings.size, local_zone)
  prove every assembly in assemblies { obeys_landings(assembly.sailing, known) } by {
    rows_are_allowed(assembly, rows.keyed_rows, records(source), known)
  }

  Listing {
    sailings,
    first_call_lines,
    notes: rows.notes,
    doubts,
    rows: rows.keyed_rows,
    assemblies: proof_only(assemblies),
  }
}

// Each sailing is checked in full before the next, so the first one with a mistake is reported.
fn assemble_all(rows: Rows, file: Str, local_zone: Zone, day_start: DayStart) -> List<Sailing> {
  proved require every _, calls in rows.by_sailing { is_in_order(calls) }
  claim if succeeds {
    result.size == rows.by_sailing.size
      and every assembly in assemblies_of(rows.by_sailing, result) {
        is_assembled(assembly, local_zone, day_start)
      }
  }

  var sailings = List<Sailing>()
  sailings.reserve(rows.by_sailing.size)
  for key, calls in rows.by_sailing {
    {
      sailings.push(assemble(key, calls, local_zone, day_start))
      if rows.has_call_numbers {
        check_numbering(calls[0], rows_of_namesake(rows.by_sailing, key), day_start)
      }
    } catch bad {
      fail Problem { file, line: bad.line, message: "{key.describe()}: {bad.message}" }
    }
  }

  sailings
}
