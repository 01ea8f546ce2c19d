import ./samples

const header = "date,route,sailing,landing,arrival,departure,boarding"

// C only allows drop-offs.
fn read_text(text: Str, day_start: DayStart = 180) -> Listing {
  known = landings.read(Source {
    name: "landings.csv",
    text: "landing,name,latitude,longitude,boarding\nA,A,0,0,\nB,B,0,0,\nC,C,0,0,drop-off\n",
  })

  read(Source { name: "in", text }, known.by_id, samples.rome(), day_start)
}

fn Sailing.describe(self) -> Text {
  calls = @pattern.calls.map(call => {
    "{call.landing} {call.arrival}/{call.departure} {landings.boarding_word(call.boarding)}"
  })

  "{time.Date.from_day_number(@day)} {clock.format_minute(@start)}: {calls.join(", ")}"
}

// The sailings in a list, or else its problem.
fn outcome(text: Str, day_start: DayStart = 180) -> Text {
  listing = read_text(text, day_start) catch problem { return problem.describe() }
  listing.sailings.sorted().map(sailing => sailing.describe()).join("; ")
}

// The same, for one sailing whose rows are given from the landing on.
fn one_sailing(calls: [Str], date: Str = "2027-01-04", day_start: DayStart = 180) -> Text {
  outcome(header + calls.map(call => "\n{date},Blu,1,{call}").join(""), day_start)
}

test "times become offsets from the first departure, and a blank one is the row's other time" {
  expect one_sailing(["A,07:55,08:00,", "B,08:20,08:22,pick-up", "A,08:22,,"])
    == "2027-01-04 08:00: A -5/0 both, B 20/22 pick-up, A 22/22 both"
}

test "a landing's restriction holds at every call, and a row can't lift it" {
  expect one_sailing(["A,,08:00,", "C,,08:30,{each("", "drop-off")}"])
    == "2027-01-04 08:00: A 0/0 both, C 30/30 drop-off"
  word = each("both", "pick-up")
  expect one_sailing(["A,,08:00,", "C,,08:30,{word}"])
    == "in:3: boarding \"{word}\" allows more than landing C does, which is drop-off"
}

test "a boat that crosses midnight stays with its service day" {
  expect one_sailing([
    "A,,23:50,",
    "B,23:59,{each("00:01", "24:01")},",
    "A,,{each("00:20", "24:20")},",
  ]) == "2027-01-04 23:50: A 0/0 both, B 9/11 both, A 30/30 both"
}

test "a boat that leaves after midnight stays with its service day" {
  expect one_sailing(["A,23:58,{each("00:05", "24:05")},", "B,,03:10,"])
    == "2027-01-04 24:05: A -7/0 both, B 185/185 both"
}

test "a sailing whose date changes at midnight is read as two, with a warning" {
  text = """
    {header}
    2027-01-04,Blu,N,A,,23:40,
    2027-01-04,Blu,N,B,,23:55,
    2027-01-05,Blu,N,A,,00:10,
    2027-01-05,Blu,N,B,,00:25,
    """
  expect outcome(text)
    == "2027-01-04 23:40: A 0/0 both, B 15/15 both; 2027-01-05 24:10: A 0/0 both, B 15/15 both"
  expect read_text(text).doubts.may_continue_lines == [4]
  for separate in [text.replace("00:10", "24:10"), text.replace("23:", "00:")] {
    listing = read_text(separate)
    expect listing.sailings.size == 2 and listing.doubts.may_continue_lines.is_empty()
  }
}

test "a sailing whose date changes while it waits at a landing is read as two, with a warning" {
  listing = read_text("""
    {header}
    2027-01-04,Blu,N,A,,23:40,
    2027-01-04,Blu,N,B,23:58,{each("00:02", "24:02")},
    2027-01-05,Blu,N,A,,00:15,
    2027-01-05,Blu,N,B,,00:30,
    """)
  expect listing.sailings.size == 2 and listing.doubts.may_continue_lines == [4]
}

test "a night boat may continue its namesake if that one's last call was from noon to midnight" {
  (last_call, is_doubtful) = each(
    (",11:59", false),
    (",12:00", true),
    ("11:59,12:00", true),
    (",23:59", true),
    (",24:00", false),
  )
  listing = read_text("""
    {header}
    2027-01-04,Blu,N,A,,11:00,
    2027-01-04,Blu,N,B,{last_call},
    2027-01-05,Blu,N,A,,02:59,
    2027-01-05,Blu,N,B,,03:30,
    """)
  expect listing.sailings.size == 2 and listing.doubts.may_continue_lines.size == Int(is_doubtful)
}

test "a nightly boat whose numbered calls change their date is refused" {
  text = """
    date,route,sailing,landing,departure,boarding,call
    2027-01-04,Blu,N,A,23:40,,1
    2027-01-04,Blu,N,B,23:55,,2
    2027-01-05,Blu,N,A,00:10,,3
    2027-01-05,Blu,N,C,00:25,,4
    2027-01-05,Blu,N,A,23:40,,1
    2027-01-05,Blu,N,B,23:55,,2
    2027-01-06,Blu,N,A,00:10,,3
    2027-01-06,Blu,N,C,00:25,,4
    """
  expect outcome(text, each(180, 0)) == "in:8: 2027-01-06 Blu N: {numbers_carry_on}"
}

test "a sailing is a separate one if its numbers start again, or it leaves twelve hours later" {
  text = """
    date,route,sailing,landing,departure,boarding,call
    2027-01-04,Blu,N,A,23:40,,1
    2027-01-04,Blu,N,B,02:55,,2
    2027-01-05,Blu,N,A,14:54,,3
    2027-01-05,Blu,N,C,15:10,,4
    """
  expect outcome(text) == "in:4: 2027-01-05 Blu N: {numbers_carry_on}"
  expect read_text(text.replace("14:54", "14:55")).sailings.size == 2
  expect read_text(text.replace(",,3", ",,2")).sailings.size == 2
  expect read_text(text.replace("05,Blu,N", "05,Blu,M")).sailings.size == 2
  expect read_text(text.replace("call", "note")).sailings.size == 2
}

type Evening = Int where 22 * 60 <= it < 24 * 60
type Leg = Int where 0 <= it <= 150
type MoreLegs = List<Leg> where it.size <= 4
type FewDays = Int where 0 <= it <= 3
type EarlyStart = Int where 0 <= it <= 5 * 60

// It sails on one night and `more_nights` after it, and numbers its calls in steps of `step + 1`.
data NightBoat { start: Evening, leg: Leg, more: MoreLegs, more_nights: FewDays, step: FewDays }

// Minutes from 00:00 on the service day.
fn NightBoat.times(self) -> List<Int> {
  var times: List<Int> = [@start, @start + @leg]
  for leg in @more { times.push(times[times.size - 1] + leg) }
  times
}

fn NightBoat.list(self, changes_date: Bool) -> Text {
  var text = "{header},call"
  for night in 0..=@more_nights {
    for at, minute in @times() {
      day = 4 + night + if changes_date { minute / (24 * 60) } else { 0 }
      on_clock = clock.format_minute(minute % (24 * 60))
      landing = ["A", "B"][at % 2]
      text += "\n2027-01-0{day},Blu,N,{landing},,{on_clock},,{(at + 1) * (@step + 1)}"
    }
  }

  text
}

test "a night boat with numbered calls is read whole or refused, whenever the day starts" (
  boat: NightBoat,
  day_start: EarlyStart,
) {
  times = boat.times()
  sailings = read_text(boat.list(changes_date: false), day_start).sailings
  expect sailings.size == boat.more_nights + 1
  for night, sailing in sailings {
    expect sailing.day == samples.monday + night
    expect sailing.pattern.calls.map(call => sailing.start + call.departure) == times
  }

  if times.any(minute => minute >= 24 * 60) {
    expect read_text(boat.list(changes_date: true), day_start) fails Problem { .. }
  }
}

test "the first departure decides which end of the day a boat is at" {
  expect one_sailing(["A,02:58,03:00,", "B,,03:10,"])
    == "2027-01-04 03:00: A -2/0 both, B 10/10 both"
  expect one_sailing(["A,,02:30,", "B,,03:10,"], day_start: 120)
    == "2027-01-04 02:30: A 0/0 both, B 40/40 both"
}

test "a crossing takes as long as it really does when the clocks change" {
  expect one_sailing(["A,,01:50,", "B,,03:10,"], "2027-03-27")
    == "2027-03-27 25:50: A 0/0 both, B 20/20 both"
  expect one_sailing(["A,,02:50+02:00,", "B,,02:10+01:00,"], "2027-10-30")
    == "2027-10-30 26:50: A 0/0 both, B 20/20 both"
  expect one_sailing(["A,,01:50,", "B,,02:10,"], "2027-03-27")
    == "in:3: 2027-03-27 Blu 1: 26:10 doesn't exist on that day, because the clocks go forward"
}

test "twelve hours is counted on the clock, even on a night when it changes" {
  date = each("2027-01-04", "2027-03-27", "2027-10-30")
  expect one_sailing(["A,,27:10,", "B,,15:09,"], date).ends_with("B 719/719 both")
  expect one_sailing(["A,,27:10,", "B,,15:10,"], date).ends_with("it reaches B before it leaves A")
  expect one_sailing(["A,,27:00,", "B,27:10,15:09,"], date).ends_with("B 10/729 both")
}

test "a list that's sorted by landing numbers its calls" {
  text = """
    date,route,sailing,landing,departure,boarding,call
    2027-01-04,Blu,2,A,09:20,,2
    2027-01-04,Blu,1,A,08:00,,1
    2027-01-04,Blu,1,B,08:20,,2
    2027-01-04,Blu,2,B,09:00,,1
    """
  expect outcome(text)
    == "2027-01-04 08:00: A 0/0 both, B 20/20 both; 2027-01-04 09:00: B 0/0 both, A 20/20 both"
  expect outcome(text.replace("08:20,,2", "08:20,,1"))
    == "in:4: 2027-01-04 Blu 1: two of its calls have the number 1"
  expect outcome(text.replace("08:20,,2", "08:20,,")) == "in:4: call \"\" isn't a whole number"
}

test "two calls at a landing are doubled if all their times are one moment, however it's written" {
  (first, second) = each(
    (",09:30,", "09:30,09:30,neither"),
    ("09:30,,", ",9:30:00,"),
    (",00:30,", ",24:30,"),
    (",02:30+01:00,", ",26:30+01:00,"),
  )
  expect one_sailing(["A,{first}", "A,{second}"], "2027-10-30")
    == "in:3: 2027-10-30 Blu 1: it calls at A twice at the same moment"
}

test "a boat may call again at a later minute, or after another landing" {
  calls: List<Str> = each(
    ["A,,09:30,", "A,,09:31,"],
    ["A,09:29,09:30,", "A,,09:30,"],
    ["A,,09:30,", "A,09:30,09:31,"],
    ["A,,02:30+02:00,", "A,,02:30+01:00,"],
    ["A,,09:30,", "B,,09:30,", "A,,09:30,"],
  )
  expect one_sailing(calls, "2027-10-30").starts_with("2027-10-30 ")
}

test "the second of two doubled calls is the one with the higher number, whatever their notes" {
  text = """
    date,route,sailing,landing,departure,boarding,call,note
    2027-01-04,Blu,1,B,08:20,,3,Fog
    2027-01-04,Blu,1,A,08:00,,1,
    2027-01-04,Blu,1,B,08:20,,2,
    """
  expect outcome(text) == "in:2: 2027-01-04 Blu 1: it calls at B twice at the same moment"
}

test "notes are kept with their sailing and landing, and night boats are counted" {
  listing =
    read_text("{header},note\n2027-01-04,Blu,N,A,,00:30,,\n2027-01-04,Blu,N,B,,00:50,,High tide")
  expect listing.notes
    == [Note { column: "note", text: "High tide", place: "2027-01-04 Blu N at B" }]
  expect listing.doubts.read_as_after_midnight == 1
}

test "what can't be a sailing is refused" {
  expect one_sailing([]) == "in: it lists no sailings"
  expect one_sailing(["A,,08:00,"]) == "in:2: 2027-01-04 Blu 1: this is its only call"
  expect one_sailing(["A,,10:20,", "B,,10:10,"])
    == "in:3: 2027-01-04 Blu 1: it reaches B before it leaves A"
  expect one_sailing(["A,,10:00,", "B,10:20,10:19,"])
    == "in:3: 2027-01-04 Blu 1: it leaves B before it arrives there"
  expect one_sailing(["A,10:01,10:00,", "B,,10:19,"])
    == "in:2: 2027-01-04 Blu 1: it leaves A before it arrives there"
  expect one_sailing(["A,,,"]) == "in:2: the row has no time"
  expect one_sailing(["Z,,08:00,"]) == "in:2: landing \"Z\" isn't in the list of landings"
  expect one_sailing(["A,,08:00:30,"])
    == "in:2: departure \"08:00:30\" isn't a whole minute from 00:00 to 47:59"
  expect one_sailing(["A,,08:00,"], "2027-02-29")
    == "in:2: date \"2027-02-29\" isn't a date such as 2027-07-17"
  expect outcome(header.replace("boarding", "bording")) == "in:1: there's no column named boarding"
}

test "of a call's two wrong times, the arrival is reported, unless it's the first call" {
  skipped = "doesn't exist on that day, because the clocks go forward"
  expect one_sailing(["A,02:10,02:20,", "B,,03:10,"], "2027-03-27")
    == "in:2: 2027-03-27 Blu 1: 26:20 {skipped}"
  expect one_sailing(["A,,03:30,", "B,26:10,26:20,"], "2027-03-27")
    == "in:3: 2027-03-27 Blu 1: 26:10 {skipped}"
  expect one_sailing(["A,,10:20,", "B,10:10,10:05,"])
    == "in:3: 2027-01-04 Blu 1: it reaches B before it leaves A"
}
