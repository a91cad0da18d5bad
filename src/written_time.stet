// Reads a time as a listener writes it, which may have several readings.
import time { TimeOfDay }
import ./airtime { Length, MinuteOfDay }
import ./stated_time { RoughTime, WrittenTime }

const half_day = 720

table PartOfDay | first_hour: Int | hours: Int {
  morning       | 5               | 7
  afternoon     | 12              | 6
  evening       | 17              | 6
  night         | 21              | 8
}

// Reads 19:30, 7:30pm, 8:45, 7-8pm or evening.
pub fn parse(typed: Str) -> WrittenTime? {
  if PartOfDay.from_name(typed.lower_ascii()) is some(part) {
    starts: List<MinuteOfDay> = [part.first_hour * 60]
    return some(:rough(RoughTime { kind: :part_of_day, starts, length: part.hours * 60 }))
  }

  if typed.cut('-') is (start, some(end)) {
    return some(:rough(try parse_range(start.trim(), end.trim())))
  }

  starts = try parse_time(typed)
  if starts is [minute] {
    return some(:exact(TimeOfDay.from_ms_since_midnight(minute * 60_000)))
  }

  :rough(RoughTime { kind: :am_or_pm, starts, length: 1 })
}

// Readings of an end are 12 hours apart, so all that last less than that are equally long.
fn parse_range(first: Str, last: Str) -> RoughTime? {
  ends: List<MinuteOfDay> = if airtime.is_end_of_day(last) { [0] } else { try parse_time(last) }
  var starts = List<MinuteOfDay>(), length: Length? = none
  for start in try parse_time(first) {
    for end in ends {
      if airtime.length_between(start, end) >= half_day { continue }
      starts.push(start)
      length = airtime.length_between(start, end)
    }
  }

  RoughTime { kind: :range, length: try length, starts }
}

// Reads 19:30, 19.30, 1930, 19, 7:30pm or 7 pm, and returns each minute that it may be. An hour
// from 1 to 12 is both am and pm, unless it says which or is written as only a 24-hour clock would
// be.
fn parse_time(typed: Str) -> List<MinuteOfDay>? {
  text = typed.lower_ascii().replace(".", ":")
  if text.strip_suffix("am") is some(digits) { return [try parse_twelve_hour(digits.trim())] }
  if text.strip_suffix("pm") is some(digits) {
    return [half_day + try parse_twelve_hour(digits.trim())]
  }

  // 08:45 and 1030 are on the 24-hour clock.
  may_be_twelve_hour = not text.starts_with("0") and (text.size <= 2 or text.has(':'))
  if may_be_twelve_hour and parse_twelve_hour(text) is some(am) { return [am, am + half_day] }
  [try airtime.parse_clock_or_hour(text)]
}

// Returns the minutes since 12 o'clock, or none unless its hour is from 1 to 12.
fn parse_twelve_hour(digits: Str) -> MinuteOfDay? {
  minute = try airtime.parse_clock_or_hour(digits)
  if 1 <= minute / 60 <= 12 { minute % half_day } else { none }
}
