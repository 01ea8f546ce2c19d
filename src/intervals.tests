fn repeating(first: Minute, last: Minute, headway: Minute) -> Run {
  :repeating(Interval { first, last, headway })
}

fn minutes_of(run: Run) -> List<Int> {
  match run {
    :once(minute) => [minute]
    :repeating(interval) => {
      var minutes = List<Int>()
      for minute in interval.first..=interval.last by interval.headway { minutes.push(minute) }
      minutes
    }
  }
}

test "evenly spaced boats are one interval, in whatever order they come" {
  expect find_runs([640, 600, 660, 620, 680]) == [repeating(600, 680, 20)]
}

test "fewer than three boats aren't an interval" {
  expect find_runs([]).is_empty()
  expect find_runs([600, 620]) == [Run.once(600), Run.once(620)]
}

test "an interval stops at a gap" {
  expect find_runs([600, 620, 640, 680, 700, 720])
    == [repeating(600, 640, 20), repeating(680, 720, 20)]
}

test "a boat that's a minute late isn't rounded into an interval" {
  expect find_runs([600, 620, 640, 661]) == [repeating(600, 640, 20), Run.once(661)]
}

test "a boat where two headways meet is in only one of them" {
  expect find_runs([600, 610, 620, 650, 680, 710])
    == [repeating(600, 620, 10), repeating(650, 710, 30)]
}

test "boats on the hour and at twenty past are two hourly intervals" {
  expect find_runs([600, 620, 660, 680, 720, 740])
    == [repeating(600, 720, 60), repeating(620, 740, 60)]
}

test "boats that leave together are all kept" {
  expect find_runs([600, 600, 600]) == [Run.once(600), Run.once(600), Run.once(600)]
  expect find_runs([600, 620, 620, 640]) == [repeating(600, 640, 20), Run.once(620)]
  expect find_runs([600, 600, 620, 620, 640, 640])
    == [repeating(600, 640, 20), repeating(600, 640, 20)]
}

test "an interval can reach both ends of the day" {
  expect find_runs([0, 1, 2, 5997, 5998, 5999]) == [repeating(0, 2, 1), repeating(5997, 5999, 1)]
}

// With so few minutes, ties and even spacing are common.
type EarlyMinute = Int where 0 <= it <= 24

test "the runs hold exactly the departures, and miss no interval" (early: List<EarlyMinute>) {
  runs = find_runs(early.map(minute => Minute(minute)))
  expect runs.flat_map(run => minutes_of(run)).sorted() == early.map(minute => Int(minute)).sorted()

  singles = runs.filter(run => run is :once(_)).map(run => Int(run.first()))
  for a in singles {
    for b in singles { expect a >= b or not singles.has(2 * b - a) }
  }
}
