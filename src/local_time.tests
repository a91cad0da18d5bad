import ./fixtures { minute }

fn clock(typed: Str) -> Text? { (try parse_time(typed)).text().first_bytes(5) }

test clock {
  "19:30"   => "19:30"
  "19.30"   => "19:30"
  "1930"    => "19:30"
  "7"       => "07:00"
  "7:30 PM" => "19:30"
  "12am"    => "00:00"
  "12:15pm" => "12:15"
  "1am"     => "01:00"
  "13pm"    => none
  "0am"     => none
  "pm"      => none
  "24:00"   => none
}

test "dates are read only if they can't be misread" {
  expect parse_date(each("2027-01-08", "8 Jan 2027", "08 JANUARY 2027")) == Date.of(2027, 1, 8)
  expect parse_date(each("1/8/2027", "8 Ju 2027", "8 Jan 27", "30 Feb 2027", "8 Jan")) is none
}

test "a zone that could be misread is refused" {
  expect parse_zone(each("EST", "IST", "5", "+", "+15", "+14:01", "+5.5", "Europe/Atlantis", "é"))
    is none
}

test "every minute of the day is read, on a 12-hour clock or a 24-hour one" {
  for at in 0..1440 {
    (hour, minutes) = (at / 60, (at % 60).zero_pad(2))
    expected = TimeOfDay.from_ms_since_midnight(at * 60_000)
    half = if hour < 12 { "am" } else { "pm" }
    for typed in [
      "{hour}:{minutes}",
      "{hour.zero_pad(2)}{minutes}",
      "{(hour + 11) % 12 + 1}:{minutes}{half}",
    ] {
      expect parse_time(typed) == expected
    }
  }
}

fn converted(zone_name: Str, date: Str, hours: Str) -> Text? {
  wall = LocalTime { date: try parse_date(date), time: try parse_time(hours) }
  universal_times(try parse_zone(zone_name), wall).map(span => universal_text(span.from)).join(", ")
}

test converted {
  "UTC", "2027-01-08", "19:15"                => "Fri 8 Jan 1915"
  "GMT -5", "2027-01-08", "19:15"             => "Sat 9 Jan 0015"
  "+5:45", "2027-01-01", "05:00"              => "Thu 31 Dec 2315"
  "-0330", "2028-02-28", "21:00"              => "Tue 29 Feb 0030"
  "Pacific/Kiritimati", "2027-01-08", "13:59" => "Thu 7 Jan 2359"
  "america/new york", "2027-01-08", "19:15"   => "Sat 9 Jan 0015"
  "America/New_York", "2027-07-09", "19:15"   => "Fri 9 Jul 2315"
  "Europe/Berlin", "2026-10-25", "02:30"      => "Sun 25 Oct 0030, Sun 25 Oct 0130"
  "Europe/Berlin", "2027-03-28", "02:30"      => "Sun 28 Mar 0030, Sun 28 Mar 0130"
}

type QuarterHours = Int where -48 <= it <= 56

test "any offset moves the date with the time" (
  date: Date,
  at: airtime.MinuteOfDay,
  east: QuarterHours,
) {
  sign = if east < 0 { "-" } else { "+" }
  fixed = parse_zone("{sign}{airtime.clock_text(east.abs() * 15)}") else panic("that's an offset")
  wall = LocalTime { date, time: TimeOfDay.from_ms_since_midnight(at * 60_000) }
  expected = date.day_number() * 1440 + at - east * 15
  expect universal_times(fixed, wall) == [Span { from: expected, to: expected + 1 }]
}

fn day_in(zone_name: Str, date: Str) -> Span? {
  whole_day(try parse_zone(zone_name), try parse_date(date))
}

test "a whole day runs between the listener's own midnights" {
  expect day_in("Europe/Berlin", "2027-03-28")
    == Span { from: minute("2027-03-27 23:00"), to: minute("2027-03-28 22:00") }
  expect day_in("Pacific/Apia", "2011-12-30") is none
}

test "an offset may have spaces around its sign, but its digits aren't joined across one" {
  start = "{each("", "UTC", "gmt ")}{each("+", "-")}{each("", " ")}"
  for hours in 0..15 {
    expect parse_zone("{start}{hours}")?.offset_at(fixtures.now).seconds.abs() == hours * 3600
    expect parse_zone("{start}{hours / 10} {hours % 10}") is none
  }
}
