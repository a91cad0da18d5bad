import ./fixtures { airs, instant }

// 2027-01-08 is a Friday.
fn friday_night_at(when: Str) -> Timing? { compare(airs("Fri", "2330", "0030"), [instant(when)]) }

test friday_night_at {
  "2027-01-08 21:59" => none
  "2027-01-08 22:00" => :starts_in(90)
  "2027-01-08 23:29" => :starts_in(1)
  "2027-01-08 23:30" => :on_air
  "2027-01-09 00:29" => :on_air
  "2027-01-09 00:30" => :ended_ago(0)
  "2027-01-09 02:00" => :ended_ago(90)
  "2027-01-09 02:01" => none
  "2027-01-08 00:15" => :other_day
  "2027-01-09 23:45" => :other_day
  "2027-01-10 23:45" => none
  "2027-07-09 23:45" => none
}

test "the nearer of two airings is the one that was missed" {
  nearly_always = airs("daily", "0100", "2400")
  expect compare(nearly_always, [instant("2027-01-08 00:10")]) == :ended_ago(10)
  expect compare(nearly_always, [instant("2027-01-08 00:50")]) == :starts_in(10)
}

test "it's enough to be on at one of the times that the listener may have meant" {
  heard = [instant("2026-10-25 00:30"), instant("2026-10-25 01:30")]
  expect compare(airs("Sun", "0000", "0045"), heard) == :on_air
  expect compare(airs("Sun", "0115", "0200"), heard) == :on_air
  expect compare(airs("Sun", "0100", "0125"), heard) == :ended_ago(5)
}

fn beside_one_day_season(start: Str, when: Str) -> Timing? {
  compare(airs("daily", start, start, "2027-01-08..2027-01-08"), [instant(when)])
}

test beside_one_day_season {
  "0000", "2027-01-06 23:59" => none
  "0000", "2027-01-07 00:00" => :other_day
  "2359", "2027-01-10 23:58" => :other_day
  "2359", "2027-01-10 23:59" => none
}
