// Reads the list's rows, and groups them by sailing.
part of listing

// The rows that agree in all three are one sailing.
data SailingKey { day: Day, route: Text, label: Text }

fn SailingKey.describe(self) -> Text { "{time.Date.from_day_number(@day)} {@route} {@label}" }

data Row {
  line: Int,
  position: Int,
  landing: Text,
  arrival: WrittenTime,
  departure: WrittenTime,
  boarding: Boarding,
}

data Rows {
  by_sailing: Map<SailingKey, List<Row>>,
  notes: List<Note>,
  has_call_numbers: Bool,
  keyed_rows: ProofOnly<List<KeyedRow>>,  // for the claims, in the file's order
}

fn read_rows(source: Source, known: Map<Text, Landing>) -> Rows {
  claim if succeeds { are_read_from(result.keyed_rows, records(source), known) }
  claim if succeeds { is_grouped(result.by_sailing, result.keyed_rows) }
  claim if succeeds { result.notes == notes_in(records(source)) }

  // As for landings, a misspelled boarding column mustn't be taken for notes.
  var rows = sheet.open(
    source,
    required: ["date", "route", "sailing", "landing", "departure", "boarding"],
    optional: ["arrival", "call"],
  )
  var by_sailing = Map<SailingKey, List<Row>>(), notes = List<Note>(), done = 0
  spec all = records(source)
  spec var keyed_rows = List<KeyedRow>()
  prove rows.records_left() == all
  while rows.next() {
    invariant 0 <= done <= all.size and rows.records_left() == all[done..]
    invariant are_read_from(keyed_rows, all[..done], known)
    invariant is_grouped(by_sailing, keyed_rows)
    invariant notes == notes_in(all[..done])

    prove done < all.size and rows.record() == all[done] and rows.records_left() == all[done + 1..]
    key = read_key(rows)
    row = read_row(rows, done, known)
    prove "{time.Date.from_day_number(key.day)}" == all[done].cell("date") by {
      if time.Date.parse(all[done].cell("date")) is some(date) { time.epoch_day_round_trip(date) }
    }

    place = "{key.describe()} at {row.landing}"
    prove place == place_of(all[done])
    notes += rows.notes(place)
    prove every other: SailingKey {
      rows_with(other, keyed_rows + [KeyedRow { key, row }])
        == rows_with(other, keyed_rows) + if other == key { [row] } else { [] }
    }

    prove if not by_sailing.has(key) { rows_with(key, keyed_rows).is_empty() }
    spec keyed_rows = keyed_rows + [KeyedRow { key, row }]
    by_sailing.get_or_insert(key, []).push(row)
    done += 1
  }

  Rows {
    by_sailing,
    notes,
    has_call_numbers: rows.has_column("call"),
    keyed_rows: proof_only(keyed_rows),
  }
}

fn read_key(row: Sheet) -> SailingKey {
  claim if succeeds { is_key_of(result, row.record()) }

  date = time.Date.parse(row.cell("date"))
    else fail row.bad_cell("date", "isn't a date such as 2027-07-17")
  SailingKey { day: date.day_number(), route: row.name("route"), label: row.name("sailing") }
}

// `index` counts the rows above this one.
fn read_row(row: Sheet, index: Int, known: Map<Text, Landing>) -> Row {
  claim if succeeds { is_row_of(result, row.record(), index, known) }

  id = row.name("landing")
  landing = known.get(id) else fail row.bad_cell("landing", "isn't in the list of landings")
  boarding = landings.boarding_at(landing.boarding, landings.read_boarding(row))
    else fail row.bad_cell(
      "boarding",
      "allows more than landing {id} does, which is {landings.boarding_word(landing.boarding)}",
    )

  arrival = read_time(row, "arrival")
  departure = read_time(row, "departure") else arrival else fail row.problem("the row has no time")
  Row {
    line: row.line(),
    position: read_position(row, index),
    landing: id,
    arrival: arrival else departure,
    departure,
    boarding,
  }
}

// A sailing calls in the order of its rows, unless there's a column that numbers them.
fn read_position(row: Sheet, index: Int) -> Int {
  if not row.has_column("call") { return index }
  row.cell("call").to_int() else fail row.bad_cell("call", "isn't a whole number")
}

fn read_time(row: Sheet, column: Str) -> WrittenTime? {
  text = row.cell(column)
  if text.is_empty() { return none }
  written =
    clock.parse(text) else fail row.bad_cell(column, "isn't a whole minute from 00:00 to 47:59")
  written
}

fn sort_calls(edit by_sailing: Map<SailingKey, List<Row>>) {
  claim by_sailing.keys() == (old by_sailing).keys()
  claim by_sailing.values().sum(calls => calls.size)
    == (old by_sailing).values().sum(calls => calls.size)
  claim every at, group in by_sailing.entry_list() {
    was = (old by_sailing).entry_list()[at]
    group.key == was.key and is_permutation(group.value, was.value) and is_in_order(group.value)
  }

  for _, edit calls in by_sailing { calls.sort_by(call => call.position) }
}
