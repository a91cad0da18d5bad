// A time as a listener writes it, which may have several readings, and their universal times.
import time { Date, TimeOfDay }
import zone { LocalTime, Zone }
import ./airtime { MinuteOfDay, Span }
import ./local_time

pub type Kind = am_or_pm

// It has a reading for each of `starts`, which are on the listener's clock, earliest first.
pub data RoughTime { kind: Kind, starts: List<MinuteOfDay> } where not starts.is_empty()

pub type WrittenTime = exact(TimeOfDay) | rough(RoughTime)

// One thing that a rough time may mean: its universal minutes, in the order of the listener's
// clock.
pub type TimeReading = List<Span>

// A rough time's readings on each day that it may be on, earliest first.
pub data Converted { kind: Kind, readings: List<TimeReading> }

const half_day = 720

pub fn parse(typed: Str) -> WrittenTime? {
  starts = clock_readings(typed)
  if starts.size == 2 { return some(:rough(RoughTime { kind: :am_or_pm, starts })) }
  :exact(try local_time.parse_time(typed))
}

// An hour from 1 to 12 is both am and pm, unless it says which or is written as only a 24-hour
// clock would be.
fn clock_readings(typed: Str) -> List<MinuteOfDay> {
  clock = local_time.parse_time(typed) else return []
  minute = clock.hour * 60 + clock.minute
  says_which = typed.lower_ascii().ends_with("m")
  is_four_digits = typed.size == 4 and typed.bytes.all(byte => byte.is_digit())
  if clock.hour > 12 or says_which or is_four_digits or typed.starts_with("0") { return [minute] }
  [minute % half_day, minute % half_day + half_day]
}

pub fn RoughTime.convert(self, local_zone: Zone, dates: [Date]) -> Converted {
  var readings = List<TimeReading>()
  for date in dates {
    for start in @starts {
      wall = LocalTime { date, time: TimeOfDay.from_ms_since_midnight(start * 60_000) }
      for span in local_time.universal_times(local_zone, wall) { readings.push([span]) }
    }
  }

  Converted { kind: @kind, readings }
}

// Returns every minute of every reading, in order.
pub fn Converted.heard(self) -> List<Span> { @readings.join([]) }
