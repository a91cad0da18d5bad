// When the listener was listening: the time that they stated, converted to universal time.
import time { Date }
import zone { LocalTime, Zone }
import ./airtime { Span, has_minute }
import ./local_time
import ./rough_time { Reading }
import ./stated_time { Days, StatedTime }

// Only `convert` makes one, so its fields always agree.
pub type ListeningTime {
  pub readonly stated: StatedTime,
  // Every universal minute that may be meant. An exact time has two if the clocks changed then.
  pub readonly heard: List<Span>,
  // A rough time has the same minutes here, reading by reading. The other kinds have none.
  pub readonly readings: List<Reading> = [],
}
  claim not @heard.is_empty()
  claim match @stated {
    :whole_day(_) => @heard.size == 1 and @heard[0].from < @heard[0].to
    :at(:exact(_), _) => every span in @heard { span.to == span.from + 1 }
    :at(:rough(_), _) => every minute: Int {
      has_minute(@heard, minute) == rough_time.is_in_any(minute, @readings)
    }
  }

pub table Unconvertible | reason: Str {
  skipped_day           | "that day has no hours in this zone"
  past_calendar         | "it runs past the year 9999"
}

pub spec fn is_among(date: Date, days: Days) -> Bool {
  match days {
    :on(given) => date == given
    :week_ending(today) => 0 <= today.day_number() - date.day_number() <= 6
  }
}

spec fn converts(heard: [Span], stated: StatedTime, local_zone: Zone) -> Bool {
  match stated {
    :whole_day(date) =>
      not local_time.is_ordinary(date) or local_time.converts_day(heard.first(), local_zone, date)
    :at(:exact(clock), :on(date)) => not local_time.is_ordinary(date)
      or local_time.converts_time(heard, local_zone, LocalTime { date, time: clock })
    :at(:exact(clock), :week_ending(today)) =>
      local_time.converts_week(heard, local_zone, today, clock)
    :at(:rough(rough), days) => every minute: Int {
      has_minute(heard, minute) == any date: Date {
        is_among(date, days) and rough_time.may_mean(minute, rough, local_zone, date)
      }
    }
  }
}

spec fn may_be_unconvertible(stated: StatedTime, local_zone: Zone) -> Bool {
  match stated {
    :whole_day(date) =>
      not local_time.is_ordinary(date) or local_time.converts_day(none, local_zone, date)
    :at(:exact(_), _) => false
    :at(:rough(_), days) => any date: Date {
      is_among(date, days) and not local_time.is_ordinary(date)
    }
  }
}

pub fn convert(stated: StatedTime, local_zone: Zone) -> ListeningTime {
  claim if succeeds {
    result.stated == stated and converts(result.heard, stated, local_zone)
  }

  claim if fails { may_be_unconvertible(stated, local_zone) }

  match stated {
    :whole_day(date) => {
      day = local_time.whole_day(local_zone, date) else fail Unconvertible.skipped_day
      ListeningTime { stated, heard: [day] }
    }
    :at(:exact(clock), :on(date)) => ListeningTime {
      stated,
      heard: local_time.universal_times(local_zone, LocalTime { date, time: clock }),
    }
    :at(:exact(clock), :week_ending(today)) => ListeningTime {
      stated,
      heard: local_time.times_in_week(local_zone, today, clock),
    }
    :at(:rough(rough), days) => {
      readings =
        rough_time.convert(rough, local_zone, dates_in(days)) else fail Unconvertible.past_calendar
      ListeningTime { stated, heard: rough_time.merged(readings), readings }
    }
  }
}

fn dates_in(days: Days) -> List<Date> {
  claim not result.is_empty() and every date: Date { result.has(date) == is_among(date, days) }

  match days {
    :on(date) => [date]
    :week_ending(today) => local_time.week_ending(today)
  }
}
