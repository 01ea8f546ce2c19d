// Converts between the times on the operator's clock and the minutes of a service day.
//
// GTFS counts the time that has passed since twelve hours before the service day's noon. That's the
// time on the clock, except around a change to or from summer time.
import time
import zone { LocalTime, Zone }
import ./sailings { Day, Minute }

const minutes_per_day = 24 * 60

// A time on the clock, from 00:00 on the service day to 47:59, at the end of the next day.
pub type ClockMinute = Int where 0 <= it < 2 * minutes_per_day

// The time at which one service day gives way to the next.
pub type DayStart = Int where 0 <= it < minutes_per_day

// `utc_offset` is in minutes, and tells apart the two times that a clock reads alike in autumn.
pub data WrittenTime { minute: ClockMinute, utc_offset: Int? = none }

pub type TimeProblem =
  | skipped
  | repeated(first_offset: Text, second_offset: Text)
  | wrong_offset
  | outside_day

pub fn TimeProblem.explanation(self) -> Text {
  match self {
    :skipped => "doesn't exist on that day, because the clocks go forward"
    :repeated(first, second) => "comes twice, because the clocks go back: add {first} for the first or {second} for the second"
    :wrong_offset => "has an offset from UTC that the time zone doesn't have then"
    :outside_day =>
      "can't be counted from that service day: list it under the day before, as 24:00 or later"
  }
}

// Reads 8:05, 08:05, 24:30 or 02:30+01:00. Spreadsheets add :00 for the seconds, so that's allowed.
pub fn parse(text: Str) -> WrittenTime? {
  (before, ahead) = text.cut('+')
  (clock_text, behind) = before.cut('-')
  minute = try ClockMinute.of(try parse_minute(clock_text))
  match (ahead, behind) {
    (none, none) => WrittenTime { minute }
    (some(offset), none) => WrittenTime { minute, utc_offset: Int(try parse_minute(offset)) }
    (none, some(offset)) => WrittenTime { minute, utc_offset: 0 - (try parse_minute(offset)) }
    (some(_), some(_)) => none
  }
}

// Reads H:MM or HH:MM, with or without :00 after it.
pub fn parse_minute(text: Str) -> Minute? {
  (hours_text, rest) = text.cut(':')
  (minutes_text, seconds) = (try rest).cut(':')
  if hours_text.size > 2 or minutes_text.size != 2 or (seconds else "00") != "00" { return none }
  hours = try hours_text.parse_digits(10)
  minutes = try minutes_text.parse_digits(10)
  if minutes >= 60 { return none }
  Minute.of(hours * 60 + minutes)
}

// Writes HH:MM.
pub fn format_minute(minute: Int) -> Text {
  "{(minute / 60).zero_pad(2)}:{(minute % 60).zero_pad(2)}"
}

// Places the time at which a sailing leaves its first landing.
pub fn WrittenTime.as_first(self, day_start: DayStart) -> WrittenTime {
  // The clock reads the same, and the boat is in the 24 hours that begin at the day's start, unless
  // the operator wrote that it's later.
  claim result.minute % minutes_per_day == @minute % minutes_per_day
  claim if @minute < minutes_per_day {
    day_start <= result.minute < day_start + minutes_per_day
  } else {
    result.minute == @minute
  }

  if @minute < day_start { WrittenTime { ..self, minute: @minute + minutes_per_day } } else { self }
}

// Places one of a sailing's other times, given the one beside it. A time that's a little too early
// stays too early, so that a slip of the pen is refused and not read as a crossing of 23 hours.
pub fn WrittenTime.near(self, neighbor: ClockMinute) -> WrittenTime {
  // A time within twelve hours of its neighbor is recovered from what the clock reads.
  claim every actual: ClockMinute {
    if (@minute == actual or @minute == actual - minutes_per_day)
        and -720 <= actual - neighbor < 720 {
      result.minute == actual
    }
  }

  if @minute < minutes_per_day and neighbor - @minute > minutes_per_day / 2 {
    WrittenTime { ..self, minute: @minute + minutes_per_day }
  } else {
    self
  }
}

// Converts a time that has been placed to a minute of its service day.
pub fn service_minute(local_zone: Zone, day: Day, written: WrittenTime) -> Minute {
  reading = clock_reading(day, written.minute) else fail TimeProblem.outside_day
  moments: List<Moment> = match local_zone.to_moment(reading) {
    :unique(only) => [only]
    :ambiguous(first, second) => [first, second]
    :skipped(_, _) => fail TimeProblem.skipped
  }

  moment = match (written.utc_offset, moments[..]) {
    (none, [first, second]) =>
      fail TimeProblem.repeated(offset_text(local_zone, first), offset_text(local_zone, second))
    (none, _) => moments[0]
    (some(offset), _) => moments.first_where(
      each => local_zone.offset_at(each).seconds == offset * 60
    ) else fail TimeProblem.wrong_offset
  }

  seconds = (moment - (origin(local_zone, day) else fail TimeProblem.outside_day)).seconds()
  if seconds % 60 != 0 { fail TimeProblem.outside_day }
  Minute.of(seconds / 60) else fail TimeProblem.outside_day
}

// Writes a minute of a service day as the operator would, with 24:30 for half past midnight.
// Returns none if the clock then reads a time that's on neither that day nor the next.
pub fn clock_text(local_zone: Zone, day: Day, minute: Minute) -> Text? {
  moment = (try origin(local_zone, day)) + 1m * minute
  reading = local_zone.to_local(moment)
  days = reading.date.day_number() - day
  on_clock =
    try ClockMinute.of(days * minutes_per_day + reading.time.hour * 60 + reading.time.minute)
  is_repeated = local_zone.to_moment(reading) is :ambiguous(_, _)
  format_minute(on_clock) + if is_repeated { offset_text(local_zone, moment) } else { "" }
}

// The moment from which GTFS counts a service day's times.
fn origin(local_zone: Zone, day: Day) -> Moment? {
  match local_zone.to_moment(try clock_reading(day, 12 * 60)) {
    :unique(noon) | :ambiguous(noon, _) => noon - 12h
    :skipped(_, _) => none
  }
}

fn clock_reading(day: Day, minute: ClockMinute) -> LocalTime? {
  date = time.Date.from_day_number(try Day.of(day + minute / minutes_per_day))
  LocalTime { date, time: time.TimeOfDay.from_ms_since_midnight(minute % minutes_per_day * 60_000) }
}

fn offset_text(local_zone: Zone, moment: Moment) -> Text {
  seconds = local_zone.offset_at(moment).seconds
  "{if seconds < 0 { "-" } else { "+" }}{format_minute(seconds.abs() / 60)}"
}
