import time { Date }
import ./fixtures { airs, language_names, now, on }

test "between equal scores the nearer frequency is first, then the lower, then the earlier start" {
  rows: List<(schedule.Khz, Str)> = [
    (9010, "0500"),
    (9005, "1800"),
    (8995, "1900"),
    (9005, "0600"),
    (8995, "0700"),
  ]
  var app = App.new(rows.map(((khz, start)) => {
    Transmission { ..on(khz), airtime: airs("daily", start, "2000") }
  }))

  app.set_field(:frequency, "9", now)
  expect app.candidates.value.all(found => found.fit.score() == 99)
  listed = app.candidates.value.map(found => {
    "{app.transmission(found.index).khz} {app.transmission(found.index).airtime.hours_text()}"
  })

  expect listed
    == ["8995 0700-2000", "8995 1900-2000", "9005 0600-2000", "9005 1800-2000", "9010 0500-2000"]
}

// B26 is from 25 October 2026 to 27 March 2027. The others are 4 July and 5 July, a day each.
fn day_warned_of(date: Str, time: Str, zone_name: Str) -> Text? {
  specials = ["2027-07-04", "2027-07-05"].map(day => {
    Transmission { ..on(9500), airtime: airs("daily", "1200", "1300", "{day}..{day}") }
  })

  var app = App.new([on(9420)] + specials)
  for (field, text) in [(Field.date, date), (Field.time, time), (Field.zone, zone_name)] {
    app.set_field(field, text, now)
  }

  app.uncovered_day.map(day => "{Date.from_day_number(day)}")
}

test day_warned_of {
  "2026-10-24", "23:59", "UTC" => "2026-10-24"
  "2026-10-25", "00:00", "UTC" => "2026-10-24"
  "2026-10-25", "23:59", "UTC" => "2026-10-24"
  "2026-10-26", "00:00", "UTC" => none
  "2027-03-27", "23:59", "UTC" => none
  "2027-03-28", "00:00", "UTC" => "2027-03-28"
  "2027-03-28", "08:59", "+9"  => none
  "2027-03-27", "19:00", "-5"  => "2027-03-28"
  "2026-10-24", "", "UTC"      => "2026-10-24"
  "2026-10-24", "", "-0:01"    => "2026-10-24"
  "2026-10-26", "", "UTC"      => none
  "2026-10-26", "", "+0:01"    => "2026-10-24"
  "2027-03-27", "", "UTC"      => none
  "2027-03-27", "", "-0:01"    => "2027-03-28"
  "2027-03-28", "", "UTC"      => "2027-03-28"
  "2027-03-28", "", "+0:01"    => "2027-03-28"
  "2027-07-04", "03:00", "UTC" => "2027-07-03"
  "2027-07-05", "03:00", "UTC" => none
  "2030-01-01", "03:00", "?"   => none  // Nothing is said about a date that isn't used.
}

test "a language can be typed even if it's only ever a transmission's second" {
  var app = App.new([on(9420, "English/Hausa"), on(9425, "English")])
  app.set_field(:language, "Hausa", now)
  expect app.candidates.value.map(found => found.index) == [0]
}

test "a transmission is found by its language, though the schedule says more than the name" {
  (scheduled, typed) = each(
    ("Mandarin Chinese", "Mandarin"),
    ("Portuguese (Brazil)", "Portuguese"),
    ("Spanish, English", "Spanish"),
    ("Spanish/English", "Spanish/English"),
  )

  var app = App.new([on(9420, scheduled), on(9425, "Greek")])
  app.set_field(:language, typed, now)
  expect app.candidates.value.map(found => (found.index, found.fit.score())) == [(0, 100)]
}

// These share a word or a beginning with a known name, and aren't one.
const lookalikes: [Str; 5] = [
  "Bahasa Sunda", "Bahasa Malaysian", "Chinese (Hokkien)", "English (Malaysia)", "Malayalam",
]

fn scores_with(spoken: Str, typed: Str) -> List<(Size, Int)> {
  var app =
    App.new([on(9410, spoken), on(9415, "Ewe/{spoken}")] + lookalikes.map(name => on(9420, name)))
  app.set_field(:language, typed, now)
  app.candidates.value.map(found => (found.index, found.fit.score()))
}

test "writing a language by another of its names, in the form or in a row, changes no score" {
  for (spoken, usually_spoken) in language_names() {
    for (typed, usually_typed) in language_names() {
      scores = scores_with(spoken, typed)
      expect scores == scores_with(usually_spoken, usually_typed)
      expect scores.has((0, 100)) == (usually_spoken == usually_typed)
    }

    for typed in lookalikes[..] + ["Bahasa", "Melayu", "Malaysia", "Chin", "Chinese (Can"] {
      expect scores_with(spoken, typed) == scores_with(usually_spoken, typed)
    }
  }
}
