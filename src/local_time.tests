import ./fixtures { minute }
import ./time_formats
import ./written_zone

fn converted(zone_name: Str, date: Str, hours: Str) -> Text? {
  clock = TimeOfDay.from_ms_since_midnight(60_000 * try airtime.parse_clock(hours))
  wall = LocalTime { date: try Date.parse(date), time: clock }
  universal_times(try written_zone.parse(zone_name), wall)
    .map(span => time_formats.universal_text(span.from))
    .join(", ")
}

test converted {
  "UTC", "2027-01-08", "19:15"                => "Fri 8 Jan 1915"
  "GMT -5", "2027-01-08", "19:15"             => "Sat 9 Jan 0015"
  "+5:45", "2027-01-01", "05:00"              => "Thu 31 Dec 2315"
  "-0330", "2028-02-28", "21:00"              => "Tue 29 Feb 0030"
  "Pacific/Kiritimati", "2027-01-08", "13:59" => "Thu 7 Jan 2359"
  "america/new york", "2027-01-08", "19:15"   => "Sat 9 Jan 0015"
  "America/New_York", "2027-07-09", "19:15"   => "Fri 9 Jul 2315"
  "Europe/Berlin", "2026-10-25", "02:30"      => "Sun 25 Oct 0030, Sun 25 Oct 0130"
  "Europe/Berlin", "2027-03-28", "02:30"      => "Sun 28 Mar 0030, Sun 28 Mar 0130"
}

type QuarterHours = Int where -48 <= it <= 56

test "any offset moves the date with the time" (
  date: Date,
  at: airtime.MinuteOfDay,
  east: QuarterHours,
) {
  sign = if east < 0 { "-" } else { "+" }
  fixed =
    written_zone.parse("{sign}{airtime.clock_text(east.abs() * 15)}") else panic("that's an offset")
  wall = LocalTime { date, time: TimeOfDay.from_ms_since_midnight(at * 60_000) }
  expected = date.day_number() * 1440 + at - east * 15
  expect universal_times(fixed, wall) == [Span { from: expected, to: expected + 1 }]
}

fn day_in(zone_name: Str, date: Str) -> Span? {
  whole_day(try written_zone.parse(zone_name), try Date.parse(date))
}

test "a whole day runs between the listener's own midnights" {
  expect day_in("Europe/Berlin", "2027-03-28")
    == Span { from: minute("2027-03-27 23:00"), to: minute("2027-03-28 22:00") }
  expect day_in("Pacific/Apia", "2011-12-30") is none
}
