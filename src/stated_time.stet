// The kinds of time that a letter may give, on the listener's own clock and calendar.
import time { TimeOfDay }
import ./airtime { Length, MinuteOfDay }

pub type WrittenTime =
  | exact(TimeOfDay)  // 19:30 or 7:30pm
  | rough(RoughTime)

// It has a reading for each of `starts`, earliest first, and each reading has `length` minutes.
pub data RoughTime { kind: RoughKind, starts: List<MinuteOfDay>, length: Length }
  where not starts.is_empty()

pub type RoughKind =
  | am_or_pm     // 8:45, which is either of two minutes
  | range        // 7-8pm, which says for how long they heard it
  | part_of_day  // evening, which only says roughly when
