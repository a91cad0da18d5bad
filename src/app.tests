// Compares the whole way from a schedule's text and a typed report to the list with a plain model,
// which writes out every minute that's on the air.
import time { Date }
import ./fixtures { airs, now, on }

type Weekday = mon | tue | wed | thu | fri | sat | sun
type Spoken = spanish | portuguese | english
type Channel = Int where 0 <= it <= 14
type HalfHour = Int where 0 <= it < 48
type Degrees = Int where 0 <= it < 360

data Row {
  channel: Channel,
  start: HalfHour,
  end: HalfHour,
  day: Weekday,
  spoken: Spoken,
  beam: Degrees,
}

type Rows = List<Row> where it.size <= 8
type DayOfMonth = Int where 3 <= it <= 16
type Hours = Int where -12 <= it <= 14

data Letter { channel: Channel, spoken: Spoken, day: DayOfMonth, time: HalfHour, east: Hours }

fn clock(half_hour: HalfHour) -> Text { "{half_hour / 2}:{(half_hour % 2 * 30).zero_pad(2)}" }

// Each row's station is its position. Its site is due south of the listener.
fn schedule_text(rows: [Row]) -> Text {
  var text = "station,khz,start,end,days,language,beam,season,program,site,location\n"
  for at, row in rows {
    text.add("{at},{9400 + row.channel * 5},{clock(row.start)},{clock(row.end)},{row.day.name},")
    text.add("{row.spoken.name},{row.beam},2027-01-05..2027-01-14,News,Site,0N 0E\n")
  }

  text
}

// Minutes are counted from the midnight before 31 December 2026, so that day 1 is 1 January.
fn minutes_on(row: Row) -> Set<Int> {
  var minutes = Set<Int>()
  for day in 5..=14 {
    if Date.of(2027, 1, day)?.weekday() != some(Int(row.day) + 1) { continue }
    var minute = day * 1440 + row.start * 30
    loop {
      _ = minutes.add(minute)
      minute += 1
      if minute % 1440 == row.end * 30 { break }
    }
  }

  minutes
}

// Returns the score that README.md describes, or none if the row shouldn't be listed.
fn expected_score(row: Row, letter: Letter, is_language_used: Bool) -> Int? {
  khz_off = (row.channel - letter.channel).abs() * 5
  if khz_off > 50 { return none }

  heard = letter.day * 1440 + letter.time * 30 - letter.east * 60
  minutes = minutes_on(row)
  for_language = if row.spoken == letter.spoken or not is_language_used {
    0
  } else if row.spoken != :english and letter.spoken != :english {
    10
  } else {
    50
  }

  score = 100 - khz_off * 2 / 5 - for_language - min(min(row.beam, 360 - row.beam), 90) / 6
  if minutes.has(heard) { return score }
  if for_language == 50 { return none }
  for gap in 0..=90 {
    if minutes.has(heard + gap) or minutes.has(heard - 1 - gap) { return score - 36 - gap / 15 }
  }

  if minutes.has(heard - 1440) or minutes.has(heard + 1440) { score - 45 } else { none }
}

test "the list agrees with a plain model" (rows: Rows, letter: Letter) {
  var app = App.new(schedule.parse(schedule_text(rows)))
  app.set_field(:frequency, "{9400 + letter.channel * 5}", now)
  app.set_field(:language, letter.spoken.name, now)
  app.set_field(:time, clock(letter.time), now)
  app.set_field(:date, "{letter.day} Jan 2027", now)
  app.set_field(:place, "40N 0E", now)
  app.set_field(:zone, if letter.east < 0 { "{letter.east}" } else { "+{letter.east}" }, now)

  // English is known only if a schedule has it, since nothing else sounds like it.
  is_language_used = letter.spoken != :english or rows.any(row => row.spoken == :english)
  var expected = List<(Text, Int)>()
  for at, row in rows {
    if expected_score(row, letter, is_language_used) is some(score) {
      expected.push(("{at}", score))
    }
  }

  listed = app.candidates.value.map(
    found => ("{app.transmission(found.index).station}", found.fit.score())
  )
  expect listed.sorted() == expected.sorted()
  expect listed.map(found => -found.1).is_sorted()
}

test "between equal scores the nearer frequency is first, then the lower, then the earlier start" {
  rows: List<(schedule.Khz, Str)> = [
    (9010, "0500"),
    (9005, "1800"),
    (8995, "1900"),
    (9005, "0600"),
    (8995, "0700"),
  ]
  var app = App.new(rows.map(((khz, start)) => {
    Transmission { ..on(khz), airtime: airs("daily", start, "2000") }
  }))

  app.set_field(:frequency, "9", now)
  expect app.candidates.value.all(found => found.fit.score() == 99)
  listed = app.candidates.value.map(found => {
    "{app.transmission(found.index).khz} {app.transmission(found.index).airtime.hours_text()}"
  })

  expect listed
    == ["8995 0700-2000", "8995 1900-2000", "9005 0600-2000", "9005 1800-2000", "9010 0500-2000"]
}

// B26 is from 25 October 2026 to 27 March 2027. The other season is a single day.
fn is_date_covered(date: Str, time: Str, zone: Str) -> Bool {
  special = airs("daily", "1200", "1300", "2027-07-04..2027-07-04")
  var app = App.new([on(9420), Transmission { ..on(9500), airtime: special }])
  for (field, text) in [(Field.date, date), (Field.time, time), (Field.zone, zone)] {
    app.set_field(field, text, now)
  }

  not app.is_out_of_season
}

test is_date_covered {
  "2026-10-24", "23:59", "UTC" => false
  "2026-10-25", "00:00", "UTC" => true
  "2027-03-27", "23:59", "UTC" => true
  "2027-03-28", "00:00", "UTC" => false
  "2027-03-28", "08:59", "+9"  => true
  "2027-03-27", "19:00", "-5"  => false
  "2026-10-24", "", "UTC"      => false
  "2026-10-24", "", "-0:01"    => true
  "2027-03-27", "", "UTC"      => true
  "2027-03-28", "", "UTC"      => false
  "2027-03-28", "", "+0:01"    => true
  "2027-07-04", "03:00", "UTC" => true
  "2030-01-01", "03:00", "?"   => true  // Nothing is said about a date that isn't used.
}
