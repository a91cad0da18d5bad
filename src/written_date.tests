fn meant(typed: Str, today: Str) -> Text? {
  written = try parse(typed)
  date = try written.date(Date.parse(today))
  if written.agrees_with(date) { "{date}" } else { true_weekday_text(date) }
}

// 2027-01-07 is a Thursday.
test meant {
  "Thursday", "2027-01-07"       => "2027-01-07"
  "fri", "2027-01-07"            => "2027-01-01"
  "TUES", "2027-01-07"           => "2027-01-05"
  "7 Jan", "2027-01-07"          => "2027-01-07"
  "8 january", "2027-01-07"      => "2026-01-08"
  "29 Feb", "2028-02-28"         => "2024-02-29"
  "29 Feb", "2028-02-29"         => "2028-02-29"
  "29 Feb", "2104-02-28"         => "2096-02-29"
  "Fri 1 Jan", "2027-01-07"      => "2027-01-01"
  "Fri 8 Jan 2027", "2027-01-07" => "2027-01-08"
  "Fri 2027-01-08", "2027-01-07" => "2027-01-08"
  "Sat 8 Jan 2027", "2027-01-07" => "8 Jan 2027 is a Friday"
  "Fri 8 Jan", "2027-01-07"      => "8 Jan 2026 is a Thursday"
}

test "dates are read only if they can't be misread" {
  expect parse(each("2027-01-08", "8 Jan 2027", "08 JANUARY 2027"))?.date(none)
    == Date.of(2027, 1, 8)
  expect parse(each("1/8/2027", "8 Ju 2027", "8 Jan 27", "30 Feb 2027")) is none
  expect parse("8 Jan") == WrittenDate { day: :yearless(1, 8) }
}

test "what isn't a day is refused" {
  expect parse(each("", "Fr", "Fridays", "Fri Sat", "Fri 8", "8 Jan Fri", "Jan", "8 Ju")) is none
  expect parse(each("30 Feb", "31 Apr", "0 Jan", "Mon 29 Feb 2027", "8 Jan 27", "1/8")) is none
}

test "each of the past week's days is found by its weekday, and the past year's by its date" {
  today = Date.of(2027, 1, 7) else panic("that's a date")
  for days_ago in 0..365 {
    date = Date.from_day_number(today.day_number() - days_ago)
    patterns = ["%-d %b", "%A %d %B", "%a", "%A"]
    for pattern in patterns[..if days_ago < 7 { 4 } else { 2 }] {
      expect meant(zone.format(pattern, date.start_of_day()), "{today}") == "{date}"
    }
  }
}
