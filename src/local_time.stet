// Converts an exact time or a whole day from the listener's clock and calendar to universal time.
import time { Date, TimeOfDay }
import zone { LocalTime, Zone }
import ./airtime { Span }

// The zone library's proofs leave out the years 0 and 9999, and a day ends on the next date.
pub spec fn is_ordinary(date: Date) -> Bool { 0 < date.year < 9998 }

spec fn covers(span: Span, moment: Moment) -> Bool {
  span.from * 60_000_000 <= moment.micros() < span.to * 60_000_000
}

spec fn is_minute_of(span: Span, moment: Moment) -> Bool {
  span.to == span.from + 1 and covers(span, moment)
}

// Whether `heard` is the first and the last minute in which the zone's clocks showed that date and
// time. If they never did, it's the two that the zone library gives for either side of the change.
pub spec fn converts_time(heard: [Span], local_zone: Zone, wall: LocalTime) -> Bool {
  if local_zone.to_moment(wall) is :skipped(earlier, later) {
    return heard.size == 2
      and is_minute_of(heard[0], earlier)
      and is_minute_of(heard[1], later)
      and every moment: Moment { not local_zone.shows(moment, wall) }
  }

  1 <= heard.size <= 2
    and every span in heard {
      any moment: Moment {
        local_zone.shows(moment, wall) and is_minute_of(span, moment)
      }
    }
    and every moment: Moment {
      if local_zone.shows(moment, wall) {
        covers(Span { from: heard[0].from, to: heard[heard.size - 1].to }, moment)
      }
    }
}

// Whether the zone's calendar first reached that date at this moment.
spec fn begins(first: Moment, local_zone: Zone, date: Date) -> Bool {
  not local_zone.to_local(first).date.is_before(date) and every earlier: Moment {
    if earlier < first { local_zone.to_local(earlier).date.is_before(date) }
  }
}

// Whether the span runs from the minute in which that date began in the zone to the one in which
// the next did. It's none only if there's no time between them.
pub spec fn converts_day(day: Span?, local_zone: Zone, date: Date) -> Bool {
  next = date.plus_days(1) else return false
  any first: Moment {
    any end: Moment {
      begins(first, local_zone, date) and begins(end, local_zone, next) and match day {
        some(span) => span.from == minute_of(first) and span.to == minute_of(end)
        none => minute_of(end) <= minute_of(first)
      }
    }
  }
}

// Returns the minute at which the listener's clock showed that. If the clocks went back it showed
// that twice, and if they skipped it the listener's may be on either side of the change, so then
// this returns both.
pub fn universal_times(local_zone: Zone, wall: LocalTime) -> List<Span> {
  claim if is_ordinary(wall.date) { converts_time(result, local_zone, wall) }

  claim every moment: Moment {
    if is_ordinary(wall.date) and is_showing(moment, local_zone, wall) {
      result.has(Span { from: minute_of(moment), to: minute_of(moment) + 1 })
    }
  }

  claim 1 <= result.size <= 2 and every span in result { span.to == span.from + 1 }

  moments: List<Moment> = match local_zone.to_moment(wall) {
    :unique(moment) => [moment]
    :ambiguous(first, second) | :skipped(first, second) => [first, second]
  }

  moments.map(moment => Span { from: minute_of(moment), to: minute_of(moment) + 1 })
}

// Whether `heard` is that time on `today` and on each of the six days before, by each day's clocks.
pub spec fn converts_week(heard: [Span], local_zone: Zone, today: Date, clock: TimeOfDay) -> Bool {
  every span: Span {
    heard.has(span) == any back in 0..7 {
      today.plus_days(-back) is some(date)
        and universal_times(local_zone, LocalTime { date, time: clock }).has(span)
    }
  }
}

// Whether this is the first or the last moment at which the zone's clocks showed that date and
// time.
pub spec fn is_showing(moment: Moment, local_zone: Zone, wall: LocalTime) -> Bool {
  local_zone.shows(moment, wall)
    and ((every other: Moment {
      if local_zone.shows(other, wall) { moment <= other }
    })
      or (every other: Moment {
        if local_zone.shows(other, wall) { other <= moment }
      }))
}

pub proof fn each_showing_is_in_the_week(
  heard: [Span],
  local_zone: Zone,
  today: Date,
  wall: LocalTime,
  moment: Moment,
) {
  spec back = today.day_number() - wall.date.day_number()
  spec minute = Span { from: minute_of(moment), to: minute_of(moment) + 1 }

  require converts_week(heard, local_zone, today, wall.time), 0 <= back <= 6
  require is_ordinary(wall.date), is_showing(moment, local_zone, wall)

  claim heard.has(minute)

  prove today.plus_days(-back) == wall.date
}

// Returns the listener's today and their six days before, with the earliest first.
pub fn week_ending(today: Date) -> List<Date> {
  claim result.size == 7 and every date: Date {
    result.has(date) == (0 <= today.day_number() - date.day_number() <= 6)
  }

  List.filled_by(7, at => today.plus_days(at - 6) else panic("the clock is past the year 0"))
}

// Returns the minutes at which the listener's clock showed that time in the week, day by day.
pub fn times_in_week(local_zone: Zone, today: Date, clock: TimeOfDay) -> List<Span> {
  claim converts_week(result, local_zone, today, clock)

  week_ending(today).flat_map(date => universal_times(local_zone, LocalTime { date, time: clock }))
}

// Returns none for a day that the zone left out, and for the calendar's last.
pub fn whole_day(local_zone: Zone, date: Date) -> Span? {
  claim if is_ordinary(date) { converts_day(result, local_zone, date) }

  from = minute_of(local_zone.start_of_day(date))
  to = minute_of(local_zone.start_of_day(try date.plus_days(1)))
  if from < to { Span { from, to } } else { none }
}

pub fn minute_of(moment: Moment) -> Int {
  claim result * 60_000_000 <= moment.micros() < (result + 1) * 60_000_000

  moment.ms().floor_div(60_000)
}
