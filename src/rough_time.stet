// Converts each reading of a rough time to universal time, minute by minute.
import time { Date, TimeOfDay }
import zone { LocalTime, Zone }
import ./airtime { Length, MinuteOfDay, Span, day_minutes, has_minute }
import ./local_time
import ./stated_time { RoughTime }

// One thing that a rough time may mean: its universal minutes, in the order of the listener's
// clock.
pub type Reading = List<Span>

// Whether the time that's `at` minutes after the date's midnight gives that universal minute, when
// it's converted alone.
spec fn converts_to(minute: Int, local_zone: Zone, date: Date, at: Size) -> Bool {
  wall_time(date, at) is some(wall)
    and has_minute(local_time.universal_times(local_zone, wall), minute)
}

spec fn is_in_reading(
  minute: Int,
  local_zone: Zone,
  date: Date,
  start: MinuteOfDay,
  length: Length,
) -> Bool {
  opaque

  any at in start..start + length { converts_to(minute, local_zone, date, at) }
}

// Whether the universal minute is in any of the time's readings on that date.
pub spec fn may_mean(minute: Int, rough: RoughTime, local_zone: Zone, date: Date) -> Bool {
  opaque

  any start in rough.starts { is_in_reading(minute, local_zone, date, start, rough.length) }
}

pub spec fn is_in_any(minute: Int, readings: [Reading]) -> Bool {
  opaque

  any reading in readings { has_minute(reading, minute) }
}

// Returns its readings on each of the dates, earliest first, or none if it runs past the calendar's
// last day.
pub fn convert(rough: RoughTime, local_zone: Zone, dates: [Date]) -> List<Reading>? {
  claim if every date in dates { local_time.is_ordinary(date) } { result is not none }
  claim if result is some(readings) and not dates.is_empty() {
    any minute: Int { is_in_any(minute, readings) }
  }

  claim if result is some(readings) {
    every minute: Int {
      is_in_any(minute, readings) == any date in dates { may_mean(minute, rough, local_zone, date) }
    }
  }

  var readings = List<Reading>()
  for date in dates { readings.append(try readings_on(rough, local_zone, date)) }

  readings
}

fn readings_on(rough: RoughTime, local_zone: Zone, date: Date) -> List<Reading>? {
  claim if local_time.is_ordinary(date) { result is not none }
  claim if result is some(readings) {
    any minute: Int { is_in_any(minute, readings) }
  }

  claim if result is some(readings) {
    every minute: Int {
      is_in_any(minute, readings) == may_mean(minute, rough, local_zone, date)
    }
  }

  var readings = List<Reading>()
  for at, start in rough.starts {
    invariant every minute: Int {
      is_in_any(minute, readings) == any earlier in 0..at {
        is_in_reading(minute, local_zone, date, rough.starts[earlier], rough.length)
      }
    }

    readings.append(try readings_from(local_zone, date, start, rough.length))
  }

  readings
}

// A minute has two universal times if the clocks repeated or skipped it. One reading then takes the
// earlier of each such minute's times, and another takes the later.
fn readings_from(
  local_zone: Zone,
  date: Date,
  start: MinuteOfDay,
  length: Length,
) -> List<Reading>? {
  claim if local_time.is_ordinary(date) { result is not none }
  claim if result is some(readings) {
    any minute: Int { is_in_any(minute, readings) }
  }

  claim if result is some(readings) {
    every minute: Int {
      is_in_any(minute, readings) == is_in_reading(minute, local_zone, date, start, length)
    }
  }

  var earlier = List<Int>(), later = List<Int>()
  for at in start..start + length {
    invariant every minute: Int {
      (earlier.has(minute) or later.has(minute))
        == any done in start..at { converts_to(minute, local_zone, date, done) }
    }

    times = local_time.universal_times(local_zone, try wall_time(date, at))
    earlier.push(times[0].from)
    later.push(times[times.size - 1].from)
  }

  if earlier == later { [runs(earlier)] } else { [runs(earlier), runs(later)] }
}

// What the clock shows once its hands have moved this far from the date's midnight.
fn wall_time(date: Date, minutes: Size) -> LocalTime? {
  claim if result is some(wall) {
    wall.date.at(wall.time).ms() == date.start_of_day().ms() + minutes * 60_000
  }

  LocalTime {
    date: try date.plus_days(minutes / day_minutes),
    time: TimeOfDay.from_ms_since_midnight(minutes % day_minutes * 60_000),
  }
}

// Joins each run of consecutive minutes into a span.
fn runs(minutes: [Int]) -> List<Span> {
  claim every minute: Int { has_minute(result, minute) == minutes.has(minute) }

  var spans = List<Span>()
  for minute in minutes {
    invariant every span in spans { span.from < span.to }

    if spans.last() is some(last) and last.to == minute {
      spans[spans.size - 1].to = minute + 1
    } else {
      spans.push(Span { from: minute, to: minute + 1 })
    }
  }

  spans
}

// Returns every minute of every reading, once and in order.
pub fn merged(readings: [Reading]) -> List<Span> {
  claim every minute: Int { has_minute(result, minute) == is_in_any(minute, readings) }

  runs(Set.of(readings.flat_map(reading => minutes_of(reading))).keys().sorted())
}

pub fn minutes_of(spans: [Span]) -> List<Int> {
  claim every minute: Int { result.has(minute) == has_minute(spans, minute) }

  spans.flat_map(span => List.filled_by(span.to - span.from, at => span.from + at))
}
