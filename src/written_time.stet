// A time as a listener writes it, which may have several readings, and their universal times.
import time { Date, TimeOfDay }
import zone { LocalTime, Zone }
import ./airtime { Length, MinuteOfDay, Span, day_minutes, has_minute }
import ./local_time

// A range says how long the listener heard it, and a part of the day only says roughly when.
pub type Kind = am_or_pm | range | part_of_day

// It has a reading for each of `starts`, which are on the listener's clock, earliest first.
pub data RoughTime { kind: Kind, starts: List<MinuteOfDay>, length: Length }
  where not starts.is_empty()

pub type WrittenTime = exact(TimeOfDay) | rough(RoughTime)

// One thing that a rough time may mean: its universal minutes, in the order of the listener's
// clock.
pub type TimeReading = List<Span>

// A rough time's readings on each day that it may be on, earliest first. Each has `length` minutes.
pub data Converted { kind: Kind, length: Length, readings: List<TimeReading> }

const half_day = 720

table PartOfDay | first_hour: Int | hours: Int {
  morning       | 5               | 7
  afternoon     | 12              | 6
  evening       | 17              | 6
  night         | 21              | 8
}

// Reads 19:30, 7:30pm, 8:45, 7-8pm or evening.
pub fn parse(typed: Str) -> WrittenTime? {
  if PartOfDay.from_name(typed.lower_ascii()) is some(part) {
    starts: List<MinuteOfDay> = [part.first_hour * 60]
    return some(:rough(RoughTime { kind: :part_of_day, starts, length: part.hours * 60 }))
  }

  if typed.cut('-') is (start, some(end)) {
    return some(:rough(try parse_range(start.trim(), end.trim())))
  }

  starts = try parse_time(typed)
  if starts is [minute] {
    return some(:exact(TimeOfDay.from_ms_since_midnight(minute * 60_000)))
  }

  :rough(RoughTime { kind: :am_or_pm, starts, length: 1 })
}

// Readings of an end are 12 hours apart, so all that last less than that are equally long.
fn parse_range(first: Str, last: Str) -> RoughTime? {
  ends: List<MinuteOfDay> = if airtime.is_end_of_day(last) { [0] } else { try parse_time(last) }
  var starts = List<MinuteOfDay>(), length: Length? = none
  for start in try parse_time(first) {
    for end in ends {
      if airtime.length_between(start, end) >= half_day { continue }
      starts.push(start)
      length = airtime.length_between(start, end)
    }
  }

  RoughTime { kind: :range, length: try length, starts }
}

// Reads 19:30, 19.30, 1930, 19, 7:30pm or 7 pm, and returns each minute that it may be. An hour
// from 1 to 12 is both am and pm, unless it says which or is written as only a 24-hour clock would
// be.
fn parse_time(typed: Str) -> List<MinuteOfDay>? {
  text = typed.lower_ascii().replace(".", ":")
  if text.strip_suffix("am") is some(digits) { return [try parse_twelve_hour(digits.trim())] }
  if text.strip_suffix("pm") is some(digits) {
    return [half_day + try parse_twelve_hour(digits.trim())]
  }

  // 08:45 and 1030 are on the 24-hour clock.
  may_be_twelve_hour = not text.starts_with("0") and (text.size <= 2 or text.has(':'))
  if may_be_twelve_hour and parse_twelve_hour(text) is some(am) { return [am, am + half_day] }
  [try airtime.parse_clock_or_hour(text)]
}

// Returns the minutes since 12 o'clock, or none unless its hour is from 1 to 12.
fn parse_twelve_hour(digits: Str) -> MinuteOfDay? {
  minute = try airtime.parse_clock_or_hour(digits)
  if 1 <= minute / 60 <= 12 { minute % half_day } else { none }
}

// Whether the time that's `at` minutes after the date's midnight gives that universal minute, when
// it's converted alone.
spec fn converts_to(minute: Int, local_zone: Zone, date: Date, at: Size) -> Bool {
  wall_time(date, at) is some(wall)
    and has_minute(local_time.universal_times(local_zone, wall), minute)
}

spec fn is_in_reading(
  minute: Int,
  local_zone: Zone,
  date: Date,
  start: MinuteOfDay,
  length: Length,
) -> Bool {
  opaque

  any at in start..start + length { converts_to(minute, local_zone, date, at) }
}

// Whether the universal minute is in any of the time's readings on that date.
pub spec fn may_mean(minute: Int, rough: RoughTime, local_zone: Zone, date: Date) -> Bool {
  opaque

  any start in rough.starts { is_in_reading(minute, local_zone, date, start, rough.length) }
}

pub spec fn is_in_any(minute: Int, readings: [TimeReading]) -> Bool {
  opaque

  any reading in readings { has_minute(reading, minute) }
}

// Returns none if it runs past the calendar's last day.
pub fn RoughTime.convert(self, local_zone: Zone, dates: [Date]) -> Converted? {
  claim if every date in dates { local_time.is_ordinary(date) } { result is not none }
  claim if result is some(converted) and not dates.is_empty() {
    any minute: Int { is_in_any(minute, converted.readings) }
  }

  claim if result is some(converted) {
    converted.kind == @kind and every minute: Int {
      is_in_any(minute, converted.readings)
        == any date in dates { may_mean(minute, self, local_zone, date) }
    }
  }

  var readings = List<TimeReading>()
  for date in dates { readings.append(try @readings_on(local_zone, date)) }

  Converted { kind: @kind, length: @length, readings }
}

fn RoughTime.readings_on(self, local_zone: Zone, date: Date) -> List<TimeReading>? {
  claim if local_time.is_ordinary(date) { result is not none }
  claim if result is some(readings) {
    any minute: Int { is_in_any(minute, readings) }
  }

  claim if result is some(readings) {
    every minute: Int {
      is_in_any(minute, readings) == may_mean(minute, self, local_zone, date)
    }
  }

  var readings = List<TimeReading>()
  for at, start in @starts {
    invariant every minute: Int {
      is_in_any(minute, readings) == any earlier in 0..at {
        is_in_reading(minute, local_zone, date, @starts[earlier], @length)
      }
    }

    readings.append(try readings_from(local_zone, date, start, @length))
  }

  readings
}

// A minute has two universal times if the clocks repeated or skipped it. One reading then takes the
// earlier of each such minute's times, and another takes the later.
fn readings_from(
  local_zone: Zone,
  date: Date,
  start: MinuteOfDay,
  length: Length,
) -> List<TimeReading>? {
  claim if local_time.is_ordinary(date) { result is not none }
  claim if result is some(readings) {
    any minute: Int { is_in_any(minute, readings) }
  }

  claim if result is some(readings) {
    every minute: Int {
      is_in_any(minute, readings) == is_in_reading(minute, local_zone, date, start, length)
    }
  }

  var earlier = List<Int>(), later = List<Int>()
  for at in start..start + length {
    invariant every minute: Int {
      (earlier.has(minute) or later.has(minute))
        == any done in start..at { converts_to(minute, local_zone, date, done) }
    }

    times = local_time.universal_times(local_zone, try wall_time(date, at))
    earlier.push(times[0].from)
    later.push(times[times.size - 1].from)
  }

  if earlier == later { [runs(earlier)] } else { [runs(earlier), runs(later)] }
}

// What the clock shows once its hands have moved this far from the date's midnight.
fn wall_time(date: Date, minutes: Size) -> LocalTime? {
  claim if result is some(wall) {
    wall.date.at(wall.time).ms() == date.start_of_day().ms() + minutes * 60_000
  }

  LocalTime {
    date: try date.plus_days(minutes / day_minutes),
    time: TimeOfDay.from_ms_since_midnight(minutes % day_minutes * 60_000),
  }
}

// Joins each run of consecutive minutes into a span.
fn runs(minutes: [Int]) -> List<Span> {
  claim every minute: Int { has_minute(result, minute) == minutes.has(minute) }

  var spans = List<Span>()
  for minute in minutes {
    invariant every span in spans { span.from < span.to }

    if spans.last() is some(last) and last.to == minute {
      spans[spans.size - 1].to = minute + 1
    } else {
      spans.push(Span { from: minute, to: minute + 1 })
    }
  }

  spans
}

// Returns every minute of every reading, once and in order.
pub fn Converted.heard(self) -> List<Span> {
  claim every minute: Int { has_minute(result, minute) == is_in_any(minute, @readings) }

  runs(Set.of(@readings.flat_map(reading => minutes_of(reading))).keys().sorted())
}

pub fn minutes_of(spans: [Span]) -> List<Int> {
  claim every minute: Int { result.has(minute) == has_minute(spans, minute) }

  spans.flat_map(span => List.filled_by(span.to - span.from, at => span.from + at))
}
