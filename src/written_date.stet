// A date as a listener writes it, which may leave out the year, or give only the weekday.
import time { Date }
import zone

// Monday is 1.
pub type Weekday = Int where 1 <= it <= 7

pub type Day = full(Date) | yearless(time.Month, time.Day) | weekday(Weekday)

// `weekday` is one that came before a date, and only serves to check it.
pub data WrittenDate { day: Day, weekday: Weekday? = none }

const weekday_names: [Str; 7] = [
  "Monday", "Tuesday", "Wednesday", "Thursday", "Friday", "Saturday", "Sunday",
]

// It has every day that any year has.
const leap_year = 2000

// Reads Friday, 8 Jan, 8 Jan 2027 or 2027-01-08. A weekday may come before any of the dates.
pub fn parse(typed: Str) -> WrittenDate? {
  words = typed.words().list()
  weekday = number_of(try words.first(), weekday_names)
    else return WrittenDate { day: try parse_day(words) }
  if words.size == 1 { return WrittenDate { day: :weekday(weekday) } }
  WrittenDate { day: try parse_day(words[1..]), weekday }
}

// It refuses 1/8/2027, which countries read differently.
fn parse_day(words: [Str]) -> Day? {
  match words {
    [iso_date] => :full(try Date.parse(iso_date))
    [day, month, year] if year.size == 4 =>
      :full(try parse_in_year(day, month, try year.parse_digits(10)))
    [day, month] => {
      date = try parse_in_year(day, month, leap_year)
      :yearless(date.month, date.day)
    }
    else => none
  }
}

fn parse_in_year(day: Str, month: Str, year: Int) -> Date? {
  Date.of(year, try number_of(month, time.month_names), try day.parse_digits(10))
}

// Finds a name by three or more of its first letters, and counts from 1.
fn number_of(word: Str, names: [Str]) -> Int? {
  if word.size < 3 { return none }
  1 + try names.find_where(name => name.lower_ascii().starts_with(word.lower_ascii()))
}

spec fn is_such_a_day(date: Date, day: Day) -> Bool {
  match day {
    :full(given) => date == given
    :yearless(month, of_month) => date.month == month and date.day == of_month
    :weekday(weekday) => date.weekday() == weekday
  }
}

spec fn is_latest(date: Date, day: Day, today: Date) -> Bool {
  is_such_a_day(date, day) and not date.is_after(today) and every other: Date {
    if is_such_a_day(other, day) and not other.is_after(today) { not other.is_after(date) }
  }
}

// Returns none if that depends on the listener's today, and it isn't known.
pub fn WrittenDate.date(self, today: Date?) -> Date? {
  claim (result is none) == (today is none and @day is not :full(_))
  claim if result is some(date) { is_such_a_day(date, @day) }

  // **Never to come.** It's the latest such day that isn't after today.
  claim if @day is not :full(_) and result is some(date) and today is some(last) {
    is_latest(date, @day, last)
  }

  match @day {
    :full(date) => date
    :yearless(month, day) => latest_anniversary(month, day, try today)
    :weekday(weekday) => latest_weekday(weekday, try today)
  }
}

fn latest_anniversary(month: time.Month, day: time.Day, today: Date) -> Date {
  claim is_latest(result, :yearless(month, day), today)

  for year in reverse 0..today.year + 1 {
    invariant every other: Date {
      if other.month == month and other.day == day and other.year >= year { other.is_after(today) }
    }

    if Date.of(year, month, day) is some(date) and not date.is_after(today) { return date }
  }

  panic("the clock is past the year 0, which has every day")
}

fn latest_weekday(weekday: Weekday, today: Date) -> Date {
  claim is_latest(result, :weekday(weekday), today)

  days_ago = (today.weekday() - weekday).floor_mod(7)
  today.plus_days(-days_ago) else panic("the clock is past the year 0")
}

pub fn WrittenDate.agrees_with(self, date: Date) -> Bool {
  @weekday is none or @weekday == date.weekday()
}

// Such as "8 Jan 2027 is a Friday".
pub fn true_weekday_text(date: Date) -> Text {
  zone.format("%-d %b %Y is a %A", date.start_of_day())
}
