// Dates, zones and a small operator for the tests to share.
import time
import tzdata
import zone { Zone }
import ./gtfs { Operator }
import ./landings { Landing }
import ./sailings { Call, Day, Minute, Pattern, Sailing, drop_off_only, pick_up_only, unrestricted }

pub const monday = 20_822  // 2027-01-04

pub fn day(text: Str) -> Day {
  (time.Date.parse(text) else panic("that's a date")).day_number()
}

pub fn zone_named(name: Str) -> Zone { tzdata.load(name) else panic("that's a zone") }

pub fn rome() -> Zone { zone_named("Europe/Rome") }

pub fn operator() -> Operator {
  Operator { name: "Laguna, S.p.A.", url: "https://laguna.example", timezone: "Europe/Rome" }
}

pub fn known_landings() -> Map<Text, Landing> {
  Map.of(["AIR", "MUR", "LIDO"], id => {
    (
      Text(id),
      Landing {
        name: "Pontile {id}",
        latitude: "45.5",
        longitude: "12.3",
        boarding: unrestricted,
        is_on_request: false,
      },
    )
  })
}

// Waits five minutes at the airport, where it only picks up, and only drops off at Murano.
pub fn blue_line() -> Pattern {
  Pattern {
    route: "Blu",
    calls: [
      Call { landing: "AIR", arrival: -5, departure: 0, boarding: pick_up_only },
      Call { landing: "MUR", arrival: 30, departure: 32, boarding: drop_off_only },
    ],
  }
}

pub fn sailings_on(days: [Day], starts: [Minute]) -> List<Sailing> {
  days.flat_map(day => starts.map(start => Sailing { day, start, pattern: blue_line() }))
}
