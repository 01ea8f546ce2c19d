// What a list of sailings means, for the claims about reading one.
part of listing

// The rows of a list. Any column but these holds notes.
pub spec fn records(source: Source) -> [Record] {
  sheet.records(source, [
    "date", "route", "sailing", "landing", "departure", "boarding", "arrival", "call",
  ])
}

spec fn notes_in(records: [Record]) -> [Note] {
  records.flat_map(record => record.notes(place_of(record)))
}

spec fn place_of(record: Record) -> Text {
  "{record.cell("date")} {record.cell("route")} {record.cell("sailing")} at {record.cell("landing")}"
}

pub data KeyedRow { key: SailingKey, row: Row }

// Whether there's one row for each record, which says what its cells do.
spec fn are_read_from(rows: [KeyedRow], records: [Record], known: Map<Text, Landing>) -> Bool {
  rows.size == records.size and every at in 0..rows.size {
    is_key_of(rows[at].key, records[at]) and is_row_of(rows[at].row, records[at], at, known)
  }
}

spec fn is_key_of(key: SailingKey, record: Record) -> Bool {
  time.Date.parse(record.cell("date")) is some(date)
    and key.day == date.day_number()
    and key.route == record.cell("route")
    and key.label == record.cell("sailing")
}

spec fn is_row_of(row: Row, record: Record, index: Int, known: Map<Text, Landing>) -> Bool {
  row.landing == record.cell("landing")
    and known.get(row.landing) is some(landing)
    and row.boarding == (landings.written_boarding(record) else landing.boarding)
    and is_allowed(row.boarding, landing)
    and clock.parse(cell_or(record, "arrival", "departure")) == row.arrival
    and clock.parse(cell_or(record, "departure", "arrival")) == row.departure
    and if record.has_column("call") {
      record.cell("call").to_int() == row.position
    } else {
      row.position == index
    }
}

spec fn cell_or(record: Record, column: Str, if_blank: Str) -> Str {
  if record.cell(column) == "" { record.cell(if_blank) } else { record.cell(column) }
}

// Whether passengers may do no more at a call than its landing allows.
spec fn is_allowed(boarding: Boarding, landing: Landing) -> Bool {
  (landing.boarding.picks_up or not boarding.picks_up)
    and (landing.boarding.drops_off or not boarding.drops_off)
}

spec fn rows_with(key: SailingKey, rows: [KeyedRow]) -> [Row] {
  rows.filter(keyed => keyed.key == key).map(keyed => keyed.row)
}

spec fn is_grouped(by_sailing: Map<SailingKey, List<Row>>, rows: [KeyedRow]) -> Bool {
  (every keyed in rows { by_sailing.has(keyed.key) })
    and (every key, group in by_sailing { group == rows_with(key, rows) })
    and by_sailing.values().sum(group => group.size) == rows.size
}

// A sailing, and the rows that it was made from, in the order of its calls.
pub data Assembly { key: SailingKey, rows: List<Row>, sailing: Sailing }

spec fn assemblies_of(by_sailing: Map<SailingKey, List<Row>>, sailings: [Sailing]) -> [Assembly] {
  groups = by_sailing.entry_list()
  range_list(0, min(groups.size, sailings.size))
    .map(at => Assembly { key: groups[at].key, rows: groups[at].value, sailing: sailings[at] })
}

// Whether there's one sailing for each date, route and label, made from all the rows that have
// them.
spec fn are_made_from(
  assemblies: [Assembly],
  rows: [KeyedRow],
  local_zone: Zone,
  day_start: DayStart,
) -> Bool {
  assemblies.all_distinct(assembly => assembly.key)
    and (every keyed in rows { assemblies.any(assembly => assembly.key == keyed.key) })
    and every assembly in assemblies {
      is_permutation(assembly.rows, rows_with(assembly.key, rows))
        and is_assembled(assembly, local_zone, day_start)
    }
}

proof fn groups_are_sailings(
  by_sailing: Map<SailingKey, List<Row>>,
  rows: [KeyedRow],
  sailings: [Sailing],
  local_zone: Zone,
  day_start: DayStart,
) {
  spec groups = by_sailing.entry_list()
  spec assemblies = assemblies_of(by_sailing, sailings)

  require sailings.size == groups.size
  require every keyed in rows { by_sailing.has(keyed.key) }
  require every group in groups { is_permutation(group.value, rows_with(group.key, rows)) }
  require every assembly in assemblies { is_assembled(assembly, local_zone, day_start) }

  claim are_made_from(assemblies, rows, local_zone, day_start)
  claim count_calls(sailings) == groups.sum(group => group.value.size)

  prove assemblies.map(assembly => assembly.key) == by_sailing.keys()
  prove every keyed in rows { assemblies.any(assembly => assembly.key == keyed.key) }
}

spec fn is_assembled(assembly: Assembly, local_zone: Zone, day_start: DayStart) -> Bool {
  Assembly { key, rows, sailing } = assembly
  rows.size >= 2
    and (every at in 1..rows.size { rows[at - 1].position < rows[at].position })
    and has_calls(sailing, key, rows)
    and moves_on(sailing.pattern.calls)
    and if clock.is_in_proved_years(key.day) { has_times(sailing, rows, local_zone, day_start) }
}

spec fn is_in_order(rows: [Row]) -> Bool {
  every at in 1..rows.size { rows[at - 1].position <= rows[at].position }
}

spec fn count_calls(sailings: [Sailing]) -> Int {
  sailings.sum(sailing => sailing.pattern.calls.size)
}

pub spec fn obeys_landings(sailing: Sailing, known: Map<Text, Landing>) -> Bool {
  every call in sailing.pattern.calls {
    known.get(call.landing) is some(landing) and is_allowed(call.boarding, landing)
  }
}

proof fn rows_are_allowed(
  assembly: Assembly,
  rows: [KeyedRow],
  records: [Record],
  known: Map<Text, Landing>,
) {
  require are_read_from(rows, records, known)
  require is_permutation(assembly.rows, rows_with(assembly.key, rows))
  require has_calls(assembly.sailing, assembly.key, assembly.rows)
  claim obeys_landings(assembly.sailing, known)
}

// Whether a sailing has its key's day and route, and a call for each row with that row's landing
// and restriction.
spec fn has_calls(sailing: Sailing, key: SailingKey, rows: [Row]) -> Bool {
  calls = sailing.pattern.calls
  sailing.day == key.day
    and sailing.pattern.route == key.route
    and calls.size == rows.size
    and every at in 0..rows.size {
      calls[at].landing == rows[at].landing and calls[at].boarding == rows[at].boarding
    }
}

// Whether a sailing's times are its rows'. It leaves on the next day if it's listed before the day
// starts, and each of its other times follows from the one beside it.
spec fn has_times(sailing: Sailing, rows: [Row], local_zone: Zone, day_start: DayStart) -> Bool {
  Sailing { day, start, pattern } = sailing
  calls = pattern.calls
  calls.size == rows.size >= 1
    and calls[0].departure == 0
    and rows[0].departure.is_at(local_zone, day, start, rows[0].departure.minute < day_start)
    and rows[0].arrival.is_beside(local_zone, day, start + calls[0].arrival, start)
    and every at in 1..rows.size {
      arrival = start + calls[at].arrival
      rows[at].arrival.is_beside(local_zone, day, arrival, start + calls[at - 1].departure)
        and rows[at].departure.is_beside(local_zone, day, start + calls[at].departure, arrival)
    }
}

spec fn runs_forward(calls: [Call]) -> Bool {
  every at in 0..calls.size {
    calls[at].arrival <= calls[at].departure
      and (at == 0 or calls[at - 1].departure <= calls[at].arrival)
  }
}

// Whether each call is at another landing than the one before, or time passes over the two.
spec fn moves_on(calls: [Call]) -> Bool {
  every at in 1..calls.size {
    calls[at - 1].landing != calls[at].landing or calls[at - 1].arrival < calls[at].departure
  }
}

// The line of the first call of each sailing that has a long leg.
spec fn lines_with_long_legs(assemblies: [Assembly], local_zone: Zone) -> [Int] {
  assemblies
    .filter(assembly => sails_long_leg(assembly.sailing, local_zone))
    .map(assembly => assembly.rows.first()?.line else 0)
}

// Whether over three hours really pass between a departure and the next call's arrival.
spec fn sails_long_leg(sailing: Sailing, local_zone: Zone) -> Bool {
  Sailing { day, start, pattern } = sailing
  any at in 1..pattern.calls.size {
    leaves = clock.moment_of(local_zone, day, start + pattern.calls[at - 1].departure)
    arrives = clock.moment_of(local_zone, day, start + pattern.calls[at].arrival)
    arrives - leaves > 3h
  }
}

proof fn legs_are_elapsed(sailing: Sailing, local_zone: Zone) {
  spec calls = sailing.pattern.calls
  claim sails_long_leg(sailing, local_zone)
    == any at in 1..calls.size { calls[at].arrival - calls[at - 1].departure > 180 }
}

// Going by the calls' offsets finds the same lines, among the first `count` sailings.
proof fn long_legs_agree(
  assemblies: [Assembly],
  sailings: [Sailing],
  lines: [Int],
  count: Int,
  local_zone: Zone,
) {
  require 0 <= count <= assemblies.size
    and sailings.size == assemblies.size
    and lines.size == assemblies.size
  require every at, assembly in assemblies {
    assembly.sailing == sailings[at]
      and assembly.rows.size > 0
      and assembly.rows[0].line == lines[at]
  }

  claim lines_with_long_legs(assemblies[..count], local_zone)
    == range_list(0, count)
      .filter(at => has_long_leg(sailings[at].pattern.calls))
      .map(at => lines[at])

  if count > 0 {
    long_legs_agree(assemblies, sailings, lines, count - 1, local_zone)
    legs_are_elapsed(sailings[count - 1], local_zone)
    prove assemblies[..count] == assemblies[..count - 1] + [assemblies[count - 1]]
  }
}
