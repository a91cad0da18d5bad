// The listener's clock and calendar, and their conversion to universal time.
import time { Date, TimeOfDay }
import tzdata
import zone { LocalTime, Zone }
import ./airtime { Span }

// Reads 19:30, 19.30, 1930, 19, 7:30pm or 7 pm.
pub fn parse_time(typed: Str) -> TimeOfDay? {
  text = typed.lower_ascii().replace(".", ":")
  is_morning = text.ends_with("am")
  is_afternoon = text.ends_with("pm")
  digits = if is_morning or is_afternoon { text[..text.size - 2].trim() } else { text }
  minutes = try airtime.parse_clock(if digits.size <= 2 { "{digits}:00" } else { digits })
  hour = minutes / 60
  if not is_morning and not is_afternoon { return TimeOfDay.of(hour, minutes % 60, 0) }
  if hour < 1 or hour > 12 { return none }
  TimeOfDay.of(hour % 12 + if is_afternoon { 12 } else { 0 }, minutes % 60, 0)
}

// Reads 2027-01-08 or 8 Jan 2027. It refuses 1/8/2027, which countries read differently.
pub fn parse_date(typed: Str) -> Date? {
  [day, month, year] = typed.words().list() else return Date.parse(typed)
  if month.size < 3 or year.size != 4 { return none }
  at = try time.month_names.find_where(name => name.lower_ascii().starts_with(month.lower_ascii()))
  Date.of(try year.parse_digits(10), at + 1, try day.parse_digits(10))
}

// Reads UTC, an offset such as +5:30 or GMT-3, or a name such as Asia/Kolkata. It refuses
// abbreviations, since IST and CST each name several zones and people write EST all year.
pub fn parse_zone(typed: Str) -> Zone? {
  if typed.contains("/") {
    wanted = typed.replace(" ", "_")
    names = tzdata.names()
    return tzdata.load(try names.first_where(name => name.equals_no_case_ascii(wanted)))
  }

  text = typed.lower_ascii()
  offset = (text.strip_prefix("utc") else text.strip_prefix("gmt") else text[..]).trim()
  if offset.is_empty() { return utc() }
  if offset[0] is not '+' | '-' { return none }
  digits = offset[1..].trim()
  minutes = try airtime.parse_clock(if digits.size <= 2 { "{digits}:00" } else { digits })
  if minutes > 14 * 60 { return none }
  name = "UTC{offset[..1]}{minutes / 60}:{(minutes % 60).zero_pad(2)}"
  seconds = if offset[0] == '-' { minutes * -60 } else { minutes * 60 }
  Zone.from_changes(zone.Offset { seconds, name }, []).named(name)
}

pub fn utc() -> Zone { Zone.new_utc().named("UTC") }

// The zone library's proofs leave out the years 0 and 9999, and a day ends on the next date.
pub spec fn is_ordinary(date: Date) -> Bool { 0 < date.year < 9998 }

spec fn covers(span: Span, moment: Moment) -> Bool {
  span.from * 60_000_000 <= moment.micros() < span.to * 60_000_000
}

spec fn is_minute_of(span: Span, moment: Moment) -> Bool {
  span.to == span.from + 1 and covers(span, moment)
}

// Whether `heard` is the first and the last minute in which the zone's clocks showed that date and
// time. If they never did, it's the two that the zone library gives for either side of the change.
pub spec fn converts_time(heard: [Span], local_zone: Zone, wall: LocalTime) -> Bool {
  if local_zone.to_moment(wall) is :skipped(earlier, later) {
    return heard.size == 2
      and is_minute_of(heard[0], earlier)
      and is_minute_of(heard[1], later)
      and every moment: Moment { not local_zone.shows(moment, wall) }
  }

  1 <= heard.size <= 2
    and every span in heard {
      any moment: Moment {
        local_zone.shows(moment, wall) and is_minute_of(span, moment)
      }
    }
    and every moment: Moment {
      if local_zone.shows(moment, wall) {
        covers(Span { from: heard[0].from, to: heard[heard.size - 1].to }, moment)
      }
    }
}

// Whether the zone's calendar first reached that date at this moment.
spec fn begins(first: Moment, local_zone: Zone, date: Date) -> Bool {
  not local_zone.to_local(first).date.is_before(date) and every earlier: Moment {
    if earlier < first { local_zone.to_local(earlier).date.is_before(date) }
  }
}

// Whether the span runs from the minute in which that date began in the zone to the one in which
// the next did. It's none only if there's no time between them.
pub spec fn converts_day(day: Span?, local_zone: Zone, date: Date) -> Bool {
  next = date.plus_days(1) else return false
  any first: Moment {
    any end: Moment {
      begins(first, local_zone, date) and begins(end, local_zone, next) and match day {
        some(span) => span.from == minute_of(first) and span.to == minute_of(end)
        none => minute_of(end) <= minute_of(first)
      }
    }
  }
}

// Returns the minute at which the listener's clock showed that. If the clocks went back it showed
// that twice, and if they skipped it the listener's may be on either side of the change, so then
// this returns both.
pub fn universal_times(local_zone: Zone, wall: LocalTime) -> List<Span> {
  claim if is_ordinary(wall.date) { converts_time(result, local_zone, wall) }

  claim every moment: Moment {
    if is_ordinary(wall.date) and is_showing(moment, local_zone, wall) {
      result.has(Span { from: minute_of(moment), to: minute_of(moment) + 1 })
    }
  }

  claim 1 <= result.size <= 2 and every span in result { span.to == span.from + 1 }

  moments: List<Moment> = match local_zone.to_moment(wall) {
    :unique(moment) => [moment]
    :ambiguous(first, second) | :skipped(first, second) => [first, second]
  }

  moments.map(moment => Span { from: minute_of(moment), to: minute_of(moment) + 1 })
}

// Whether `heard` is that time on `today` and on each of the six days before, by each day's clocks.
pub spec fn converts_week(heard: [Span], local_zone: Zone, today: Date, clock: TimeOfDay) -> Bool {
  every span: Span {
    heard.has(span) == any back in 0..7 {
      today.plus_days(-back) is some(date)
        and universal_times(local_zone, LocalTime { date, time: clock }).has(span)
    }
  }
}

// Whether this is the first or the last moment at which the zone's clocks showed that date and
// time.
pub spec fn is_showing(moment: Moment, local_zone: Zone, wall: LocalTime) -> Bool {
  local_zone.shows(moment, wall)
    and ((every other: Moment {
      if local_zone.shows(other, wall) { moment <= other }
    })
      or (every other: Moment {
        if local_zone.shows(other, wall) { other <= moment }
      }))
}

pub proof fn each_showing_is_in_the_week(
  heard: [Span],
  local_zone: Zone,
  today: Date,
  wall: LocalTime,
  moment: Moment,
) {
  spec back = today.day_number() - wall.date.day_number()
  spec minute = Span { from: minute_of(moment), to: minute_of(moment) + 1 }

  require converts_week(heard, local_zone, today, wall.time), 0 <= back <= 6
  require is_ordinary(wall.date), is_showing(moment, local_zone, wall)

  claim heard.has(minute)

  prove today.plus_days(-back) == wall.date
}

// Returns the listener's today and their six days before, with the earliest first.
pub fn week_ending(today: Date) -> List<Date> {
  claim result.size == 7 and every date: Date {
    result.has(date) == (0 <= today.day_number() - date.day_number() <= 6)
  }

  List.filled_by(7, at => today.plus_days(at - 6) else panic("the clock is past the year 0"))
}

// Returns the minutes at which the listener's clock showed that time in the week, day by day.
pub fn times_in_week(local_zone: Zone, today: Date, clock: TimeOfDay) -> List<Span> {
  claim converts_week(result, local_zone, today, clock)

  week_ending(today).flat_map(date => universal_times(local_zone, LocalTime { date, time: clock }))
}

// Returns none for a day that the zone left out, and for the calendar's last.
pub fn whole_day(local_zone: Zone, date: Date) -> Span? {
  claim if is_ordinary(date) { converts_day(result, local_zone, date) }

  from = minute_of(local_zone.start_of_day(date))
  to = minute_of(local_zone.start_of_day(try date.plus_days(1)))
  if from < to { Span { from, to } } else { none }
}

pub fn minute_of(moment: Moment) -> Int {
  claim result * 60_000_000 <= moment.micros() < (result + 1) * 60_000_000

  moment.ms().floor_div(60_000)
}

// Such as "Sat 9 Jan 0015".
pub fn universal_text(minute: Int) -> Text {
  zone.format("%a %-d %b %H%M", Moment.from_ms(minute * 60_000))
}

// Such as "Sat 0000-0100".
pub fn universal_hours_text(span: Span) -> Text {
  "{zone.format("%a", Moment.from_ms(span.from * 60_000))} {span.hours_text()}"
}

// Such as "Sat 24 Oct 2026".
pub fn universal_day_text(day: Int) -> Text {
  zone.format("%a %-d %b %Y", Moment.from_ms(day * 86_400_000))
}

// Such as "10 Jan".
pub fn day_and_month_text(day: Int) -> Text {
  zone.format("%-d %b", Moment.from_ms(day * 86_400_000))
}

// Such as "Fri 1 Jan".
pub fn short_date_text(date: Date) -> Text { zone.format("%a %-d %b", date.start_of_day()) }

pub fn date_text(date: Date) -> Text { zone.format("%A %-d %B %Y", date.start_of_day()) }
