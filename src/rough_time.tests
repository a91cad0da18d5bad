import ./written_time
import ./written_zone

// Returns the readings on one date, with a plus between the spans of each.
fn readings_in(zone_name: Str, date: Str, typed: Str) -> Text? {
  :rough(rough) = try written_time.parse(typed) else return none
  readings = try convert(rough, try written_zone.parse(zone_name), [try Date.parse(date)])
  readings.map(spans => spans.map(span => span.hours_text()).join("+")).join(" or ")
}

// New York showed the hour from 1:00 twice, and Berlin skipped the one from 2:00.
test readings_in {
  "America/New_York", "2026-11-01", "1:15-1:45am"  => "0515-0545 or 0615-0645"
  "America/New_York", "2026-11-01", "12:30-1:30am" => "0430-0530 or 0430-0500+0600-0630"
  "America/New_York", "2026-10-31", "night"        => "0100-0600+0700-1000 or 0100-0500+0600-1000"
  "Europe/Berlin", "2027-03-28", "2:15-2:45am"     => "0015-0045 or 0115-0145"
  "Europe/Berlin", "2027-03-28", "1:30-2:30am"     => "0030-0100+0000-0030 or 0030-0130"
  "UTC", "9999-12-31", "2300-2400"                 => "2300-2400"
  "UTC", "9999-12-31", "2300-0001"                 => none
}
