// When a transmission is on the air. Everything here is in universal time, counted in whole days or
// minutes from the start of 1970.
import time { Date }
import ./season { Season }

pub const day_minutes = 1440

pub type MinuteOfDay = Int where 0 <= it < day_minutes
pub type Length = Int where 1 <= it <= day_minutes

// Monday is first.
pub type Weekdays = [Bool; 7]

// It includes the minute `from`, and not the minute `to`.
pub data Span { from: Int, to: Int }

// The weekdays and the season are those on which it starts, wherever it ends.
pub data Airtime { weekdays: Weekdays, start: MinuteOfDay, length: Length, season: Season }

pub fn day_of(minute: Int) -> Int { minute.floor_div(day_minutes) }

// Day 0 was a Thursday.
pub fn weekday(day: Int) -> Int { (day + 3).floor_mod(7) }

pub proof fn weekdays_follow_the_calendar(date: Date) {
  claim weekday(date.day_number()) + 1 == date.weekday()
}

pub fn Span.has(self, minute: Int) -> Bool { @from <= minute < @to }

pub spec fn has_minute(spans: [Span], minute: Int) -> Bool {
  any span in spans { span.from <= minute < span.to }
}

pub fn Span.overlaps(self, other: Span) -> Bool { @from < other.to and other.from < @to }

// It's 0 if they overlap, and 1 if one ends as the other begins.
pub fn Span.distance(self, other: Span) -> Int {
  max(max(@from - other.to, other.from - @to) + 1, 0)
}

pub fn Airtime.starts_on(self, day: Int) -> Bool { @season.has(day) and @weekdays[weekday(day)] }

pub fn Airtime.airing_on(self, day: Int) -> Span {
  from = day * day_minutes + @start
  Span { from, to: from + @length }
}

// Whether it starts on a listed weekday in its season, and is still running in the span.
pub spec fn airs_during(airtime: Airtime, span: Span) -> Bool {
  any day in airtime.season.first_day..airtime.season.last_day + 1 {
    day_reaches(airtime, day, span)
  }
}

spec fn day_reaches(airtime: Airtime, day: Int, span: Span) -> Bool {
  airtime.weekdays[(day + 3).floor_mod(7)]
    and day * 1440 + airtime.start < span.to
    and span.from < day * 1440 + airtime.start + airtime.length
}

// An airing overlaps the span only if it starts between these days, of which the first is the day
// before the span's if it crosses midnight. Every row is searched at every key, for each of a rough
// time's readings, so they leave no day to spare.
fn Airtime.first_day_in(self, span: Span) -> Int { day_of(span.from - @start - @length) + 1 }
fn Airtime.last_day_in(self, span: Span) -> Int { day_of(span.to - 1 - @start) }

pub fn Airtime.is_on(self, span: Span) -> Bool {
  claim result == airs_during(self, span)

  for day in @first_day_in(span)..@last_day_in(span) + 1 {
    if @starts_on(day) { return true }
  }

  false
}

// **Midnight.** Before its starting time, a broadcast can only be on because of the day before,
// whatever today is. From its starting time on, only today counts.
pub proof fn belongs_to_the_day_it_starts(airtime: Airtime, day: time.DayNumber, at: MinuteOfDay) {
  spec minute = Span { from: day * 1440 + at, to: day * 1440 + at + 1 }
  spec is_on = airs_during(airtime, minute)
  spec end = airtime.start + airtime.length
  claim if at < airtime.start { is_on == (airtime.starts_on(day - 1) and at + 1440 < end) }
  claim if at >= airtime.start { is_on == (airtime.starts_on(day) and at < end) }

  prove if airtime.starts_on(day - 1) and at + 1440 < end { day_reaches(airtime, day - 1, minute) }
  prove if airtime.starts_on(day) and airtime.start <= at < end {
    day_reaches(airtime, day, minute)
  }
}

// Whether the span is the whole of one airing, which starts on a listed weekday in its season.
pub spec fn is_airing(airtime: Airtime, airing: Span) -> Bool {
  day = airing.from.floor_div(1440)
  airtime.season.first_day <= day <= airtime.season.last_day
    and airtime.weekdays[(day + 3).floor_mod(7)]
    and airing.from == day * 1440 + airtime.start
    and airing.to == airing.from + airtime.length
}

// Returns each airing that overlaps the span, whole and in order.
pub fn Airtime.airings(self, span: Span) -> List<Span> {
  claim every airing: Span {
    result.has(airing)
      == (is_airing(self, airing) and airing.from < span.to and span.from < airing.to)
  }

  claim result.is_empty() == not airs_during(self, span)
  claim every later in 0..result.size {
    every earlier in 0..later { result[earlier].from < result[later].from }
  }

  var found = List<Span>()
  for day in @first_day_in(span)..@last_day_in(span) + 1 {
    invariant every airing: Span {
      found.has(airing)
        == (is_airing(self, airing)
          and airing.from < day * 1440
          and airing.from < span.to
          and span.from < airing.to)
    }

    invariant found.is_empty()
      == not any earlier in @season.first_day..min(day, @season.last_day + 1) {
        day_reaches(self, earlier, span)
      }

    if @starts_on(day) { found.push(@airing_on(day)) }
  }

  found
}

// Counts the span's minutes in which it's on, which may be in more than one airing.
pub fn Airtime.minutes_on(self, span: Span) -> Int {
  claim if span.from < span.to { (result > 0) == airs_during(self, span) }

  var total = 0
  for day in @first_day_in(span)..@last_day_in(span) + 1 {
    invariant if span.from < span.to {
      total >= 0
        and (total > 0) == any earlier in @season.first_day..min(day, @season.last_day + 1) {
          day_reaches(self, earlier, span)
        }
    }

    if @starts_on(day) {
      airing = @airing_on(day)
      total += min(airing.to, span.to) - max(airing.from, span.from)
    }
  }

  total
}

// From the last minute of the earlier span to the first of the later, or 0 if they share one.
pub spec fn minutes_apart(a: Span, b: Span) -> Int {
  if a.to <= b.from { return b.from - (a.to - 1) }
  if b.to <= a.from { a.from - (b.to - 1) } else { 0 }
}

// One that starts in the span is preferred to one that runs into it. Returns none only if none of
// its weekdays falls in its season.
pub fn Airtime.nearest_airing(self, span: Span) -> Span? {
  claim if result is some(nearest) { is_airing(self, nearest) }
  claim every airing: Span {
    if is_airing(self, airing) and span.from < span.to {
      result is some(nearest) and minutes_apart(nearest, span) <= minutes_apart(airing, span)
    }
  }

  claim every airing: Span {
    if is_airing(self, airing) and span.has(airing.from) {
      result is some(nearest) and span.has(nearest.from)
    }
  }

  // One that's still to come is chosen only if it's nearer than all that have ended.
  claim every airing: Span {
    if is_airing(self, airing)
        and result is some(nearest)
        and airing.to <= span.from < span.to <= nearest.from {
      minutes_apart(nearest, span) < minutes_apart(airing, span)
    }
  }

  day = min(max(day_of(span.from), @season.first_day), @season.last_day)
  fortnight = Span { from: (day - 7) * day_minutes, to: (day + 8) * day_minutes }
  nearby = @airings(fortnight)

  // Airings repeat weekly, so any that's outside the fortnight has a nearer one inside it.
  prove every airing: Span {
    if is_airing(self, airing) and span.from < span.to {
      nearby.has(moved_near(airing, day))
        and minutes_apart(moved_near(airing, day), span) <= minutes_apart(airing, span)
    }
  }

  nearby.first_where(airing => span.has(airing.from))
    else nearby.min_by(airing => airing.distance(span))
}

// Moves an airing by whole weeks, until it starts within a week of the day.
spec fn moved_near(airing: Span, day: Int) -> Span {
  days_after = airing.from.floor_div(1440) - day
  weeks = if days_after > 7 {
    (days_after - 1) / 7
  } else if days_after < -7 {
    -((-days_after - 1) / 7)
  } else {
    0
  }

  Span { from: airing.from - weeks * 10_080, to: airing.to - weeks * 10_080 }
}

pub fn Airtime.ever_airs(self) -> Bool { @nearest_airing(Span { from: 0, to: 1 }) is not none }

// An end that isn't after the start is on the next day.
pub fn length_between(start: MinuteOfDay, end: MinuteOfDay) -> Length {
  claim (start + result) % 1440 == end

  if end > start { end - start } else { end + day_minutes - start }
}

// Reads 0530, 5:30 or 05:30. It refuses 530 and 5, which a spreadsheet may have made of 0005.
pub fn parse_clock(text: Str) -> MinuteOfDay? {
  (hours, minutes) = match text.cut(':') {
    (before, some(after)) => (before, after)
    _ if text.size == 4 and text.is_ascii() => (text[..2], text[2..])
    else => return none
  }

  hour = try hours.parse_digits(10)
  minute = try minutes.parse_digits(10)
  if hour < 24 and minute < 60 and minutes.size == 2 { Int(hour * 60 + minute) } else { none }
}

// It also reads a bare hour, such as 5 or 19, for text that the staff type themselves.
pub fn parse_clock_or_hour(text: Str) -> MinuteOfDay? {
  parse_clock(if text.size <= 2 { "{text}:00" } else { text })
}

pub fn parse_end(text: Str) -> MinuteOfDay? {
  if is_end_of_day(text) { 0 } else { parse_clock(text) }
}

// Midnight may be written this way only where something ends.
pub fn is_end_of_day(text: Str) -> Bool { text == "2400" or text == "24:00" }

const day_names: [Str; 7] = ["Mon", "Tue", "Wed", "Thu", "Fri", "Sat", "Sun"]
const day_separators = ascii_set(" ,/")

// Reads "daily", or days and ranges such as "Mon Wed" and "Fri-Mon". It refuses digits, since 1 is
// Sunday in some published schedules and Monday in others.
pub fn parse_weekdays(text: Str) -> Weekdays? {
  if text.equals_no_case_ascii("daily") { return [true; 7] }
  var weekdays = [false; 7]
  for part in text.split_in(day_separators) {
    if part.is_empty() { continue }
    (first_name, last_name) = part.cut('-')
    first = try find_day(first_name)
    last = try find_day(last_name else first_name)
    for step in 0..=(last - first).floor_mod(7) { weekdays[(first + step) % 7] = true }
  }

  if weekdays.has(true) { weekdays } else { none }
}

fn find_day(name: Str) -> Int? {
  day_names.find_where(known => known.equals_no_case_ascii(name))
}

// Such as "MTWTF··".
pub fn Airtime.days_text(self) -> Text {
  var text = ""
  for at, name in day_names {
    text.add(if @weekdays[at] { name[..1] } else { "·" })
  }

  text
}

// Such as "2330-0030".
pub fn Airtime.hours_text(self) -> Text { Span { from: @start, to: @start + @length }.hours_text() }

pub fn Span.hours_text(self) -> Text {
  "{clock_text(@from)}-{if @to.floor_mod(day_minutes) == 0 { "2400" } else { clock_text(@to) }}"
}

pub fn clock_text(minute: Int) -> Text {
  of_day = minute.floor_mod(day_minutes)
  "{(of_day / 60).zero_pad(2)}{(of_day % 60).zero_pad(2)}"
}
