// The dates for which a schedule holds.
import time { Date, DayNumber }

// Both days are included.
pub data Season { name: Text, first_day: DayNumber, last_day: DayNumber }

pub fn Season.has(self, day: Int) -> Bool { @first_day <= day <= @last_day }

spec fn begins_season(date: Date) -> Bool {
  (date.month == 3 or date.month == 10) and date.day > 31 - 7 and date.weekday() == 7
}

// Whether `later` is after `day`, and in the same A or B season.
pub spec fn is_later_in_season(later: Int, day: Int) -> Bool {
  day < later and every date: Date {
    if begins_season(date) { not (day < date.day_number() <= later) }
  }
}

// The last day of the A or B season that has this day.
pub fn last_day_of(day: DayNumber) -> DayNumber {
  claim every later: DayNumber { is_later_in_season(later, day) == (day < later <= result) }

  year = Date.from_day_number(day).year
  if day < last_sunday(year, 3) { return last_sunday(year, 3) - 1 }
  if day < last_sunday(year, 10) { return last_sunday(year, 10) - 1 }
  if year < 9999 { return last_sunday(year + 1, 3) - 1 }

  // The calendar ends before this season does.
  (Date.of(year, 12, 31) else panic("December has 31 days")).day_number()
}

// Reads a broadcasting season, such as B26, or dates, such as 2026-12-24..2026-12-26. An A season
// begins on the last Sunday in March, and a B season on the last Sunday in October.
pub fn parse(text: Str) -> Season? {
  if text.cut_text("..") is (first, some(last)) { return between(first, last) }
  name = text.upper_ascii()
  if name.size != 3 or not name.is_ascii() { return none }
  year = 2000 + Int(try name[1..].parse_digits(10))
  (first_day, next_season) = match name[0] {
    'A' => (last_sunday(year, 3), last_sunday(year, 10))
    'B' => (last_sunday(year, 10), last_sunday(year + 1, 3))
    else => return none
  }

  Season { name, first_day, last_day: next_season - 1 }
}

fn between(first: Str, last: Str) -> Season? {
  first_day = (try Date.parse(first)).day_number()
  last_day = (try Date.parse(last)).day_number()
  if first_day <= last_day { Season { name: "{first}..{last}", first_day, last_day } } else { none }
}

fn last_sunday(year: Int, month: Int) -> DayNumber {
  claim if month == 3 or month == 10 {
    any date: Date { begins_season(date) and date.day_number() == result }
  }

  last = Date.of(year, month, 31) else panic("March and October have 31 days")
  prove Date.of(year, month, 31 - last.weekday() % 7) is some(sunday)
    and sunday.day_number() == last.day_number() - last.weekday() % 7
    and sunday.weekday() == 7
  last.day_number() - last.weekday() % 7
}
