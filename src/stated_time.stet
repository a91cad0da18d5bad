// The kinds of time that a letter may give, on the listener's own clock and calendar.
import time { Date, TimeOfDay }
import ./airtime { Length, MinuteOfDay }

pub type StatedTime =
  | whole_day(Date)  // a date with no time
  | at(WrittenTime, Days)

// A letter is days old when it's opened, so a time with no date may be on any day of the past week.
pub type Days =
  | on(Date)           // the date that was given
  | week_ending(Date)  // the listener's today, and their six days before

pub type WrittenTime =
  | exact(TimeOfDay)  // 19:30 or 7:30pm
  | rough(RoughTime)

// It has a reading for each of `starts`, earliest first, and each reading has `length` minutes.
pub data RoughTime { kind: RoughKind, starts: List<MinuteOfDay>, length: Length }
  where not starts.is_empty()

pub type RoughKind =
  | am_or_pm     // 8:45, which is either of two minutes
  | range        // 7-8pm, which says for how long they heard it
  | part_of_day  // evening, which only says roughly when

pub fn StatedTime.is_undated(self) -> Bool { self is :at(_, :week_ending(_)) }

// Returns none unless it's a range.
pub fn StatedTime.range_length(self) -> Length? {
  if self is :at(:rough(rough), _) and rough.kind is :range { rough.length } else { none }
}
