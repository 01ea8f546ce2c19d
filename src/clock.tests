import ./samples { day, rome, zone_named }

fn written(text: Str) -> WrittenTime { parse(text) else panic("that's a time") }

fn in_rome(date: Str, text: Str) -> Text {
  format_minute(service_minute(rome(), day(date), written(text)))
}

test "the ways to write a time" {
  expect parse(each("8:05", "08:05", "08:05:00")) == WrittenTime { minute: 485 }
  expect parse("47:59") == WrittenTime { minute: 2879 }
  expect parse("02:30+01:00") == WrittenTime { minute: 150, utc_offset: 60 }
  expect parse("01:30-03:30") == WrittenTime { minute: 90, utc_offset: -210 }
}

test "every time of both days is read as written" {
  for hours in 0..48 {
    for minutes in 0..60 {
      tail = ":{minutes / 10}{minutes % 10}"
      padded = "{hours / 10}{hours % 10}{tail}"
      for text in ["{hours}{tail}", padded, "{padded}:00"] {
        expect parse(text) == WrittenTime { minute: hours * 60 + minutes }
      }

      expect format_minute(hours * 60 + minutes) == padded
    }
  }
}

test "what isn't a time" {
  expect parse(
    each("", "8", "8:5", "8:60", "48:00", "008:00", "8:05:30", "-1:00", "8:05+1", ":05", "8.05")
  ) is none
  expect parse("08:05-01:00+01:00") is none
}

test "a first departure before the day starts is after midnight" {
  expect written("00:30").as_first(180) == written("24:30")
  expect written("02:59").as_first(180) == written("26:59")
  expect written("03:00").as_first(180) == written("03:00")
  expect written("00:30").as_first(0) == written("00:30")
  expect written("02:30+01:00").as_first(180) == written("26:30+01:00")
}

test "a later time follows its neighbor over midnight, and over the start of the next day" {
  expect written("00:10").near(23 * 60 + 50) == written("24:10")
  expect written("03:10").near(26 * 60 + 50) == written("27:10")
  expect written("10:10").near(10 * 60 + 20) == written("10:10")
}

test "on an ordinary day, the service day's times are the clock's" {
  text = each("00:00", "08:05", "26:30", "47:59")
  expect in_rome(each("2027-01-04", "2027-07-17"), text) == text
}

test "the night when the clocks go forward is an hour shorter" {
  expect in_rome("2027-03-27", "25:50") == "25:50"
  expect in_rome("2027-03-27", "26:30") fails TimeProblem.skipped
  expect in_rome("2027-03-27", "27:10") == "26:10"
  expect in_rome("2027-03-28", "01:30") == "02:30"
  expect in_rome("2027-03-28", "08:00") == "08:00"
}

test "the night when the clocks go back is an hour longer" {
  expect in_rome("2027-10-30", "26:30") fails TimeProblem.repeated("+02:00", "+01:00")
  expect in_rome("2027-10-30", "26:30+02:00") == "26:30"
  expect in_rome("2027-10-30", "26:30+01:00") == "27:30"
  expect in_rome("2027-10-30", "26:30+03:00") fails TimeProblem.wrong_offset
  expect in_rome("2027-10-30", "27:10") == "28:10"
  expect in_rome("2027-10-31", "00:30") fails TimeProblem.outside_day
  expect in_rome("2027-10-31", "08:00") == "08:00"
}

test "west of Greenwich, an offset is negative" {
  new_york = zone_named("America/New_York")
  expect service_minute(new_york, day("2027-11-06"), written("25:30")) fails TimeProblem.repeated(
    "-04:00",
    "-05:00",
  )
  expect service_minute(new_york, day("2027-11-06"), written("25:30-05:00")) == 26 * 60 + 30
  expect clock_text(new_york, day("2027-11-06"), 26 * 60 + 30) == "25:30-05:00"
}

test "a date that a zone skipped has no sailings" {
  samoa = zone_named("Pacific/Apia")
  expect service_minute(samoa, day("2011-12-30"), written("32:00")) fails TimeProblem.outside_day
  expect clock_text(samoa, day("2011-12-30"), 480) is none
}

test "the last date has no night after it" {
  expect in_rome("9999-12-31", "23:59") == "23:59"
  expect in_rome("9999-12-31", "24:00") fails TimeProblem.outside_day
}

test "every minute around a change of the clocks is written so that it reads back" {
  local_zone = rome()
  service_day = day(each("2027-03-27", "2027-03-28", "2027-10-30", "2027-10-31"))
  for minute in 60..46 * 60 {
    text = clock_text(local_zone, service_day, minute) else panic("that's within two days")
    expect service_minute(local_zone, service_day, written(text)) == minute
  }
}
