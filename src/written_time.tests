import ./airtime { Span, clock_text }

fn times_in(typed: Str) -> Text? {
  (try parse_time(typed)).map(minute => clock_text(minute)).join(" or ")
}

test times_in {
  "19:30"   => "1930"
  "19.30"   => "1930"
  "1930"    => "1930"
  "7"       => "0700 or 1900"
  "7:30 PM" => "1930"
  "12am"    => "0000"
  "12:15pm" => "1215"
  "1am"     => "0100"
  "13pm"    => none
  "0am"     => none
  "pm"      => none
  "24:00"   => none
}

test "every minute of the day is read, on a 12-hour clock or a 24-hour one" {
  for at in 0..1440 {
    (hour, minutes) = (at / 60, (at % 60).zero_pad(2))
    half = if hour < 12 { "am" } else { "pm" }
    only: List<MinuteOfDay> = [at]
    both: List<MinuteOfDay> = [at % 720, at % 720 + 720]
    expect parse_time("{hour}:{minutes}") == if 1 <= hour <= 12 { both } else { only }
    expect parse_time("{hour.zero_pad(2)}{minutes}") == only
    expect parse_time("{(hour + 11) % 12 + 1}:{minutes}{half}") == only
  }
}

fn read_as(typed: Str) -> Text? {
  match try parse(typed) {
    :exact(clock) => "just {clock_text(clock.hour * 60 + clock.minute)}"
    :rough(rough) => rough.starts
      .map(start => {
        if rough.kind is :am_or_pm { return clock_text(start) }
        Span { from: start, to: start + rough.length }.hours_text()
      })
      .join(" or ")
  }
}

test read_as {
  "8:45"      => "0845 or 2045"
  "8.45"      => "0845 or 2045"
  "8"         => "0800 or 2000"
  "1"         => "0100 or 1300"
  "10:30"     => "1030 or 2230"
  "12"        => "0000 or 1200"
  "12:59"     => "0059 or 1259"
  "08:45"     => "just 0845"
  "08"        => "just 0800"
  "0:45"      => "just 0045"
  "1030"      => "just 1030"
  "1230"      => "just 1230"
  "13"        => "just 1300"
  "13:00"     => "just 1300"
  "8:45am"    => "just 0845"
  "12 PM"     => "just 1200"
  "845"       => none
  "2400"      => none
  "morning"   => "0500-1200"
  "Afternoon" => "1200-1800"
  "evening"   => "1700-2300"
  "NIGHT"     => "2100-0500"
  "1900-1930" => "1900-1930"
  "1900-1901" => "1900-1901"
  "7-8pm"     => "1900-2000"
  "7pm - 8"   => "1900-2000"
  "7-8"       => "0700-0800 or 1900-2000"
  "8-7"       => "0800-1900 or 2000-0700"
  "12-1"      => "0000-0100 or 1200-1300"
  "11-1"      => "1100-1300 or 2300-0100"
  "11-1am"    => "2300-0100"
  "11pm-1am"  => "2300-0100"
  "2300-2400" => "2300-2400"
  "11-24:00"  => "2300-2400"
  "0600-1759" => "0600-1759"
}

test "a range is refused unless it has two ends, and lasts from a minute to under 12 hours" {
  expect parse(each("19:30-19:00", "1900-1900", "0600-1800", "7-7", "0000-2400", "12-2400")) is none
  expect parse(each("7pm-", "-7pm", "-", "7-8-9", "2400-0100", "2300-2401", "evening-night"))
    is none
}
