// Converts between the times on the operator's clock and the minutes of a service day.
//
// GTFS counts the time that has passed since twelve hours before the service day's noon. That's the
// time on the clock, except around a change to or from summer time.
import time
import zone { LocalTime, Zone }
import ./sailings { Day, Minute }

pub const minutes_per_day = 24 * 60

// A time on the clock, from 00:00 on the service day to 47:59, at the end of the next day.
pub type ClockMinute = Int where 0 <= it < 2 * minutes_per_day

// The time at which one service day gives way to the next.
pub type DayStart = Int where 0 <= it < minutes_per_day

// `utc_offset` is in minutes, and tells apart the two times that a clock reads alike in autumn.
pub data WrittenTime { minute: ClockMinute, utc_offset: Int? = none }

pub type TimeProblem =
  | skipped
  | repeated(first_offset: Text, second_offset: Text)
  | wrong_offset
  | outside_day

pub fn TimeProblem.explanation(self) -> Text {
  match self {
    :skipped => "doesn't exist on that day, because the clocks go forward"
    :repeated(first, second) => "comes twice, because the clocks go back: add {first} for the first or {second} for the second"
    :wrong_offset => "has an offset from UTC that the time zone doesn't have then"
    :outside_day =>
      "can't be counted from that service day: list it under the day before, as 24:00 or later"
  }
}

// Reads 8:05, 08:05, 24:30 or 02:30+01:00. Spreadsheets add :00 for the seconds, so that's allowed.
pub fn parse(text: Str) -> WrittenTime? {
  (before, ahead) = text.cut('+')
  (clock_text, behind) = before.cut('-')
  minute = try ClockMinute.of(try parse_minute(clock_text))
  match (ahead, behind) {
    (none, none) => WrittenTime { minute }
    (some(offset), none) => WrittenTime { minute, utc_offset: Int(try parse_minute(offset)) }
    (none, some(offset)) => WrittenTime { minute, utc_offset: 0 - (try parse_minute(offset)) }
    (some(_), some(_)) => none
  }
}

// Reads H:MM or HH:MM, with or without :00 after it.
pub fn parse_minute(text: Str) -> Minute? {
  (hours_text, rest) = text.cut(':')
  (minutes_text, seconds) = (try rest).cut(':')
  if hours_text.size > 2 or minutes_text.size != 2 or (seconds else "00") != "00" { return none }
  hours = try hours_text.parse_digits(10)
  minutes = try minutes_text.parse_digits(10)
  if minutes >= 60 { return none }
  Minute.of(hours * 60 + minutes)
}

// Writes HH:MM.
pub fn format_minute(minute: Int) -> Text {
  "{(minute / 60).zero_pad(2)}:{(minute % 60).zero_pad(2)}"
}

// Places the time at which a sailing leaves its first landing.
pub fn WrittenTime.as_first(self, day_start: DayStart) -> WrittenTime {
  // The clock reads the same, and the boat is in the 24 hours that begin at the day's start, unless
  // the operator wrote that it's later.
  claim result.minute % minutes_per_day == @minute % minutes_per_day
  claim if @minute < minutes_per_day {
    day_start <= result.minute < day_start + minutes_per_day
  } else {
    result.minute == @minute
  }

  if @minute < day_start { WrittenTime { ..self, minute: @minute + minutes_per_day } } else { self }
}

// Places one of a sailing's other times, given the one beside it. A time that's a little too early
// stays too early, so that a slip of the pen is refused and not read as a crossing of 23 hours.
pub fn WrittenTime.near(self, neighbor: ClockMinute) -> WrittenTime {
  // A time within twelve hours of its neighbor is recovered from what the clock reads.
  claim every actual: ClockMinute {
    if (@minute == actual or @minute == actual - minutes_per_day)
        and -720 <= actual - neighbor < 720 {
      result.minute == actual
    }
  }

  if @minute < minutes_per_day and neighbor - @minute > minutes_per_day / 2 {
    WrittenTime { ..self, minute: @minute + minutes_per_day }
  } else {
    self
  }
}

// From 0001-01-01 to 9998-12-30, since the zone library's claims leave out the years 0 and 9999.
pub spec fn is_in_proved_years(day: Day) -> Bool { -719_162 <= day <= 2_932_530 }

// The moment that a planner takes a minute of a service day to be.
pub spec fn moment_of(local_zone: Zone, day: Day, minute: Int) -> Moment {
  (origin(local_zone, day) else Moment.epoch()) + 1m * minute
}

// What the clocks read at a moment, in microseconds from 00:00 on a service day.
spec fn micros_on_clock(local_zone: Zone, day: Day, moment: Moment) -> Int {
  moment.micros() + 1_000_000 * local_zone.offset_at(moment).seconds - day * 24h.micros()
}

// What the clocks read at a minute of a service day, in minutes from 00:00 on that day.
pub spec fn on_clock(local_zone: Zone, day: Day, minute: Int) -> Int {
  micros_on_clock(local_zone, day, moment_of(local_zone, day, minute)) / 1m.micros()
}

// Whether the clocks read this time at a minute of a service day, with its offset if it has one.
// With `is_next_day`, they have to read it on the day after.
pub spec fn WrittenTime.is_at(
  self,
  local_zone: Zone,
  day: Day,
  minute: Int,
  is_next_day: Bool,
) -> Bool {
  on_clock(local_zone, day, minute) == @minute + (if is_next_day { 24 * 60 } else { 0 })
    and if @utc_offset is some(offset) {
      local_zone.offset_at(moment_of(local_zone, day, minute)).seconds == offset * 60
    }
}

// The same for a time beside another in its sailing, which is at the minute `neighbor`. A time
// under 24:00 is after midnight if it's more than twelve hours before that one.
pub spec fn WrittenTime.is_beside(
  self,
  local_zone: Zone,
  day: Day,
  minute: Int,
  neighbor: Int,
) -> Bool {
  is_next_day = @minute < 24 * 60 and @minute < on_clock(local_zone, day, neighbor) - 12 * 60
  @is_at(local_zone, day, minute, is_next_day)
}

// Converts a time that has been placed to a minute of its service day.
pub fn service_minute(local_zone: Zone, day: Day, written: WrittenTime) -> Minute {
  // The planner sends people to the landing when the clocks read what the operator wrote.
  claim if succeeds and is_in_proved_years(day) {
    written.is_at(local_zone, day, result, is_next_day: false)
  }

  // It never guesses between two moments at which they read alike.
  claim if succeeds and is_in_proved_years(day) and written.utc_offset is none {
    every other: Moment {
      if micros_on_clock(local_zone, day, other) == written.minute * 1m.micros() {
        other == moment_of(local_zone, day, result)
      }
    }
  }

  moment = moment_at(local_zone, day, written)
  seconds = (moment - (origin(local_zone, day) else fail TimeProblem.outside_day)).seconds()
  if seconds % 60 != 0 { fail TimeProblem.outside_day }
  Minute.of(seconds / 60) else fail TimeProblem.outside_day
}

// Whether the clocks read this time at a moment, counting from 00:00 on `day`. Its offset has to be
// the zone's, and if it has none, they mustn't read the same at any other moment.
pub spec fn WrittenTime.is_moment(self, local_zone: Zone, day: Day, moment: Moment) -> Bool {
  micros_on_clock(local_zone, day, moment) == @minute * 1m.micros()
    and if @utc_offset is some(offset) {
      local_zone.offset_at(moment).seconds == offset * 60
    } else {
      every other: Moment {
        if micros_on_clock(local_zone, day, other) == @minute * 1m.micros() { other == moment }
      }
    }
}

// The moment at which the clocks read a time, counting from 00:00 on `day`.
pub fn moment_at(local_zone: Zone, day: Day, written: WrittenTime) -> Moment {
  claim if succeeds and is_in_proved_years(day) { written.is_moment(local_zone, day, result) }

  reading = clock_reading(day, written.minute) else fail TimeProblem.outside_day
  moments: List<Moment> = match local_zone.to_moment(reading) {
    :unique(only) => [only]
    :ambiguous(first, second) => [first, second]
    :skipped(_, _) => fail TimeProblem.skipped
  }

  match (written.utc_offset, moments[..]) {
    (none, [first, second]) =>
      fail TimeProblem.repeated(offset_text(local_zone, first), offset_text(local_zone, second))
    (none, _) => moments[0]
    (some(offset), _) => moments.first_where(
      each => local_zone.offset_at(each).seconds == offset * 60
    ) else fail TimeProblem.wrong_offset
  }
}

// Writes a minute of a service day as the operator would, with 24:30 for half past midnight.
// Returns none if the clock then reads a time that's on neither that day nor the next.
pub fn clock_text(local_zone: Zone, day: Day, minute: Minute) -> Text? {
  moment = (try origin(local_zone, day)) + 1m * minute
  reading = local_zone.to_local(moment)
  days = reading.date.day_number() - day
  on_clock =
    try ClockMinute.of(days * minutes_per_day + reading.time.hour * 60 + reading.time.minute)
  is_repeated = local_zone.to_moment(reading) is :ambiguous(_, _)
  format_minute(on_clock) + if is_repeated { offset_text(local_zone, moment) } else { "" }
}

// The moment from which GTFS counts a service day's times.
pub fn origin(local_zone: Zone, day: Day) -> Moment? {
  claim if result is some(start) and is_in_proved_years(day) {
    micros_on_clock(local_zone, day, start + 12h) == 12h.micros()
  }

  match local_zone.to_moment(try clock_reading(day, 12 * 60)) {
    :unique(noon) | :ambiguous(noon, _) => noon - 12h
    :skipped(_, _) => none
  }
}

fn clock_reading(day: Day, minute: ClockMinute) -> LocalTime? {
  claim if result is some(reading) {
    reading.date.at(reading.time).micros() == day * 24h.micros() + minute * 1m.micros()
  }

  claim if result is some(reading) and is_in_proved_years(day) { 0 < reading.date.year < 9999 }

  date = time.Date.from_day_number(try Day.of(day + minute / minutes_per_day))
  LocalTime { date, time: time.TimeOfDay.from_ms_since_midnight(minute % minutes_per_day * 60_000) }
}

fn offset_text(local_zone: Zone, moment: Moment) -> Text {
  seconds = local_zone.offset_at(moment).seconds
  "{if seconds < 0 { "-" } else { "+" }}{format_minute(seconds.abs() / 60)}"
}
