import ./clock_model { Night, unambiguous_time }
import ./fixtures { instant, minute, noon_on, now }

fn parsed(typed: [(Field, Str)], typed_at: Moment = now) -> ParsedForm {
  var form = Form {}
  for (field, text) in typed { form.texts[Int(field)] = text }
  form.read(["english"], typed_at)
}

test "a blank form is an empty report" {
  blank = parsed([(each(Field.all), " ")])
  expect blank.report == Report {}
    and blank.notes == Map.of_pairs([(Field.zone, Note.understood("UTC"))])
}

test "every field that can't be read is flagged and left out" {
  field = each(Field.all)
  expect parsed([(field, "?")]).notes.get(field) is some(:problem(_))
  expect parsed([(field, "?")]).report == Report {}
}

test "a day or a year with a sign is refused" {
  date = each(
    "8 Jan +202",
    "+8 Jan 2027",
    "+8 Jan",
    "Fri +8 Jan 2027",
    "8 Jan +000",
    "+202-01-08",
    "2027-01-+8",
  )
  signed = parsed([(:date, date.replace("+", each("+", "-")))])
  expect signed.notes.get(:date) == some(:problem("try Friday, 5 Jan or 8 Jan 2027"))
  expect signed.report == Report {}
}

// Returns that minute and the same one on each of the six days after.
fn daily_from(first: Str) -> List<Span> {
  List.filled_by(7, days => {
    Span { from: minute(first) + days * 1440, to: minute(first) + days * 1440 + 1 }
  })
}

test "a time with no date is on the listener's today, or any of their six days before" {
  in_utc = parsed([(:time, "04:00")]).report
  expect in_utc == Report { listening: in_utc.listening }
  expect in_utc.heard() == daily_from("2027-01-01 04:00")
  expect in_utc.listening?.stated is some(:at(:exact(_), :week_ending(_)))
  tokyo = parsed([(:time, "04:00"), (:zone, "Asia/Tokyo")])
  expect tokyo.report.heard() == daily_from("2027-01-01 19:00")
  expect tokyo.notes.get(:date) == some(:understood("any day from Sat 2 Jan to Fri 8 Jan"))
}

// Berlin's clocks showed 2:30 twice on 25 October 2026, and skipped it on 28 March 2027.
fn undated_note(today: Str) -> Note? {
  parsed([(:time, "02:30"), (:place, "Berlin")], noon_on(today)).notes.get(:time)
}

test undated_note {
  "2026-10-24" => :understood("0030 UTC")
  "2026-10-25" => :understood("0030 or 0130 UTC")
  "2026-10-31" => :understood("0030 or 0130 UTC")
  "2026-11-01" => :understood("0130 UTC")
  "2027-03-28" => :understood("0130 or 0030 UTC")
  "2027-04-03" => :understood("0030 or 0130 UTC")
  "2027-04-04" => :understood("0030 UTC")
}

test "a date with no time is the listener's whole day" {
  expect parsed([(:date, "2027-01-08"), (:zone, "+9")]).report.heard()
    == [Span { from: minute("2027-01-07 15:00"), to: minute("2027-01-08 15:00") }]
}

const noon = noon_on("2027-01-07")

fn date_note(date: Str, city: Str) -> Note? {
  parsed([(:time, "19:00"), (:date, date), (:place, city)], noon).notes.get(:date)
}

// It's already Friday in Auckland.
test date_note {
  "8 Jan", "London"             => :understood("Thursday 8 January 2026")
  "Thursday", "London"          => :understood("Thursday 7 January 2027")
  "29 Feb", "London"            => :understood("Thursday 29 February 2024")
  "8 Jan", "Auckland"           => :understood("Friday 8 January 2027")
  "Friday", "Auckland"          => :understood("Friday 8 January 2027")
  "Sat 8 Jan 2027", "London"    => :problem("8 Jan 2027 is a Friday")
  "Sat 8 Jan 2027", "6.5N 3.4E" => :problem("8 Jan 2027 is a Friday")
  "30 Feb", "London"            => :problem("try Friday, 5 Jan or 8 Jan 2027")
  "Friday", "6.5N 3.4E"         => :problem("it needs a time zone")
}

test "a weekday or a date with no year counts as the full date, with a time or without" {
  others: List<(Field, Str)> = [(Field.time, each("", "19:00")), (Field.place, "New York")]
  expect parsed(others + [(Field.date, each("Tue", "5 Jan", "Tuesday 5 Jan"))])
    == parsed(others + [(Field.date, "2027-01-05")])
}

test "a date whose weekday is wrong isn't used, and nor is its time" {
  expect parsed([(:time, each("", "19:00")), (:date, "Sat 8 Jan 2027")]).report == Report {}
}

test "a time isn't matched if it can't be converted" {
  unconverted = parsed([(:time, "19:00"), (each(Field.date, :place, :zone), "?")])
  expect unconverted.report.heard().is_empty() and unconverted.notes.get(:time) is some(:problem(_))
}

test "a date isn't matched if it can't be converted" {
  unconverted = parsed([(:date, "2011-12-30"), (:place, each("?", "40.7N 74W", "Apia"))])
  expect unconverted.report.heard().is_empty() and unconverted.notes.get(:date) is some(:problem(_))
}

test "a zone that can't be read isn't replaced by the city's" {
  expect parsed([(:time, "19:15"), (:place, "New York"), (:zone, "EST")]).report.heard().is_empty()
}

test "a city gives its zone unless one is typed, and a bare position gives none" {
  evening: List<(Field, Str)> = [(Field.time, "19:15"), (Field.date, "2027-01-08")]
  in_city = evening + [(Field.place, "New York")]
  expect parsed(in_city).report.heard() == [instant("2027-01-09 00:15")]
  expect parsed(in_city + [(Field.zone, "UTC")]).report.heard() == [instant("2027-01-08 19:15")]
  expect parsed(evening + [(Field.place, "40.7N 74W")]).report.heard().is_empty()
}

test "a time that happened twice or was skipped is tried at both of its universal times" {
  (date, shown) = each(("2026-10-25", "Sun 25 Oct"), ("2027-03-28", "Sun 28 Mar"))
  berlin = parsed([(:time, "02:30"), (:date, date), (:place, "Berlin")])
  expect berlin.report.heard() == [instant("{date} 00:30"), instant("{date} 01:30")]
  expect berlin.notes.get(:time) == some(:understood("{shown} 0030 or {shown} 0130 UTC"))
}

fn time_note(time: Str, date: Str, city: Str) -> Note? {
  parsed([(:time, time), (:date, date), (:place, city)], noon).notes.get(:time)
}

test time_note {
  "8:45", "5 Jan", "Kano"            => :understood("Tue 5 Jan 0745 or Tue 5 Jan 1945 UTC")
  "8:45", "", "Kano"                 => :understood("0745 or 1945 UTC")
  "8:45", "", "New York"             => :understood("1345 or 0145 UTC")
  "1:30", "1 Nov", "New York"        => :understood("Sun 1 Nov 0530 or Sun 1 Nov 0630 or Sun 1 Nov 1830 UTC")
  "7-8pm", "Friday", "New York"      => :understood("Sat 0000-0100 UTC")
  "7-8", "Fri 1 Jan", "New York"     => :understood("Fri 1200-1300 or Sat 0000-0100 UTC")
  "7-8", "", "New York"              => :understood("1200-1300 or 0000-0100 UTC")
  "evening", "", "Kano"              => :understood("1600-2200 UTC")
  "night", "Fri", "London"           => :understood("Fri 2100-0500 UTC")
  "2300-2400", "Fri", "London"       => :understood("Fri 2300-2400 UTC")
  "1:15-1:45am", "1 Nov", "New York" => :understood("Sun 0515-0545 or Sun 0615-0645 UTC")
  "night", "31 Oct", "New York"      => :understood("Sun 0100-1000 UTC")
  "0600-1800", "", "London"          => :problem("try 7-8pm, and under 12 hours")
  "noonish", "", "London"            => :problem("try 19:30, 7-8pm or evening")
  "8:45", "30 Feb", "Kano"           => :problem("it needs a date")
  "8:45", "", "6.5N 3.4E"            => :problem("it needs a time zone")
}

test "a time that runs off the end of the calendar is flagged, and so is its date" {
  last_night = parsed([(:time, "night"), (:date, "9999-12-31")])
  expect last_night.report == Report {}
    and last_night.notes.get(each(Field.time, :date)) is some(:problem(_))
}

fn minutes_in(heard: [Span]) -> List<Int> {
  heard.flat_map(span => List.filled_by(span.to - span.from, at => span.from + at))
}

test "each minute beside a clock change is converted as a plain clock would, dated or not" {
  night = each(Night.all)
  clocks = night.clocks()
  for step in [-1440, -61, -60, -1, 0, 59, 60, 1440] {
    wall = clocks.change + clocks.before + step
    (day, hour) = (wall / 1440, wall % 1440)
    expected = clocks.minutes_meant(day, hour, 0)
    undated: List<(Field, Str)> = [(Field.place, night.city), (Field.time, unambiguous_time(hour))]
    dated = undated + [(Field.date, "{Date.from_day_number(day)}")]
    expect minutes_in(parsed(dated).report.heard()) == expected

    // The week is the same from the listener's first minute of today to their last.
    for days_later in [0, 3, 6, 7] {
      today = clocks.minutes_meant(day + days_later, none, 0)
      week = clocks.minutes_meant(none, hour, today[0])
      for typed_at in [today[0], today[today.size - 1]] {
        expect minutes_in(parsed(undated, Moment.from_ms(typed_at * 60_000)).report.heard()) == week
      }
    }
  }
}

test "each whole day beside a clock change has the minutes that a plain clock gives it" {
  night = each(Night.all)
  clocks = night.clocks()
  day = clocks.shown_at(clocks.change) / 1440 + each(-1, 0, 1)
  all_day = parsed([(:place, night.city), (:date, "{Date.from_day_number(day)}")])
  expect minutes_in(all_day.report.heard()) == clocks.minutes_meant(day, none, 0)
}

test "the ends of the calendar are read" {
  date = each("0000-01-01", "9999-12-31")
  ends = parsed([
    (:date, date),
    (:time, each("0:00", "23:59")),
    (:zone, each("+14", "-12", "Asia/Tokyo")),
  ])
  expect ends.report.heard().size == 1
}

test "any text in any field is noted" (field: Field, text: Text) {
  is_typed = not unicode.trim(text).is_empty()
  expect parsed([(field, text)]).notes.has(field) == (is_typed or field == :zone)
}
