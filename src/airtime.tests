import ./fixtures { airs, instant, minute }

// 2027-01-08 is a Friday.
fn friday_night_is_on(when: Str) -> Bool { airs("Fri", "2330", "0030").is_on(instant(when)) }

test friday_night_is_on {
  "2027-01-08 00:15" => false
  "2027-01-08 23:29" => false
  "2027-01-08 23:30" => true
  "2027-01-09 00:00" => true
  "2027-01-09 00:29" => true
  "2027-01-09 00:30" => false
  "2027-01-09 23:45" => false
}

test "a broadcast that crosses midnight is in the season in which it starts" {
  nightly = airs("daily", "2300", "0100", "B26")
  expect not nightly.is_on(instant("2026-10-25 00:30"))
  expect nightly.is_on(instant("2026-10-25 23:00"))
  expect nightly.is_on(instant("2027-03-28 00:30"))
  expect not nightly.is_on(instant("2027-03-28 23:00"))
}

test "a broadcast may last a whole day" {
  expect airs("Fri", "0000", each("2400", "24:00")).length == 1440
  expect airs("Fri", "0500", "0500").is_on(instant("2027-01-09 04:59"))
  expect not airs("Fri", "0000", "2400").is_on(instant("2027-01-09 00:00"))
}

test "weekdays are right before 1970 too" {
  sundays = airs("Sun", "2300", "0100", "1969-01-01..1969-12-31")
  expect sundays.is_on(instant("1969-07-21 00:30"))
  expect not sundays.is_on(instant("1969-07-20 00:30"))
}

test "airings are listed whole" {
  saturday = Span { from: minute("2027-01-09 00:00"), to: minute("2027-01-10 00:00") }
  expect airs("Fri-Sun", "2330", "0030").airings(saturday) == [
    Span { from: minute("2027-01-08 23:30"), to: minute("2027-01-09 00:30") },
    Span { from: minute("2027-01-09 23:30"), to: minute("2027-01-10 00:30") },
  ]
}

fn nearest_friday_night(when: Str) -> Int? {
  airs("Fri", "2330", "0030").nearest_airing(instant(when))?.from
}

test nearest_friday_night {
  "2027-01-09 00:15" => minute("2027-01-08 23:30")
  "2027-01-11 12:00" => minute("2027-01-08 23:30")
  "2027-01-13 12:00" => minute("2027-01-15 23:30")
  "2020-01-01 00:00" => minute("2026-10-30 23:30")
  "2030-01-01 00:00" => minute("2027-03-26 23:30")
}

test "the last airing is found after its season, however early in the week it was" {
  expect airs("Sun", "1200", "1300").nearest_airing(instant("2030-01-01 00:00"))?.from
    == minute("2027-03-21 12:00")
}

test parse_clock {
  "0530"  => 330
  "5:30"  => 330
  "23:59" => 1439
  "530"   => none
  "2400"  => none
  "1260"  => none
  "5:3"   => none
  "1é1"   => none
}

test "days are read and shown" {
  expect airs("daily", "0000", "0100").days_text() == "MTWTFSS"
  expect airs("fri-MON", "0000", "0100").days_text() == "M···FSS"
  expect airs("Mon, Wed-Thu", "0000", "0100").days_text() == "M·WT···"
  expect airs("Sat/Sun", "0000", "0100").days_text() == "·····SS"
  expect parse_weekdays(each("", ",", "12345", "Mon-", "Mon - Fri", "Someday")) is none
}

test "hours are shown as a schedule gives them" {
  expect airs("Fri", "2330", "0030").hours_text() == "2330-0030"
  expect airs("Fri", "2200", "0000").hours_text() == "2200-2400"
}
