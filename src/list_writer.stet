// Writes the list of sailings that `expand` prints.
import csv
import time
import zone { Zone }
import ./clock
import ./landings
import ./sailings { Minute, Offset, Sailing }

// A sailing has a time that a list can't hold.
pub data OutsideDay { date: time.Date, route: Text }

// Writes sorted sailings in the form that `listing.read` takes, and numbers them from 1 on each
// day.
pub fn write(sailings: [Sailing], local_zone: Zone) -> Text {
  var out = csv.Writer.for_programs(',', line_ending: :lf)
  out.write_row(["date", "route", "sailing", "landing", "arrival", "departure", "boarding"])
  for of_day in sailings.chunks_by(sailing => sailing.day) {
    date = "{time.Date.from_day_number(of_day[0].day)}"
    for index, sailing in of_day {
      for call in sailing.pattern.calls {
        out.write_row([
          date,
          sailing.pattern.route,
          "{index + 1}",
          call.landing,
          time_text(sailing, call.arrival, local_zone),
          time_text(sailing, call.departure, local_zone),
          landings.boarding_word(call.boarding),
        ])
      }
    }
  }

  out.take_text()
}

fn time_text(sailing: Sailing, offset: Offset, local_zone: Zone) -> Text {
  if Minute.of(sailing.start + offset) is some(minute) {
    if clock.clock_text(local_zone, sailing.day, minute) is some(text) { return text }
  }

  fail OutsideDay { date: time.Date.from_day_number(sailing.day), route: sailing.pattern.route }
}
