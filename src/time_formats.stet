// The ways in which the screens print a date or a time. Days and minutes are counted from the start
// of 1970, in universal time.
import time { Date }
import zone
import ./airtime { Span }

// Such as "Sat 9 Jan 0015".
pub fn universal_text(minute: Int) -> Text {
  zone.format("%a %-d %b %H%M", Moment.from_ms(minute * 60_000))
}

// Such as "Sat 0000-0100".
pub fn universal_hours_text(span: Span) -> Text {
  "{zone.format("%a", Moment.from_ms(span.from * 60_000))} {span.hours_text()}"
}

// Such as "Sat 24 Oct 2026".
pub fn universal_day_text(day: Int) -> Text {
  zone.format("%a %-d %b %Y", Moment.from_ms(day * 86_400_000))
}

// Such as "10 Jan".
pub fn day_and_month_text(day: Int) -> Text {
  zone.format("%-d %b", Moment.from_ms(day * 86_400_000))
}

// Such as "Fri 1 Jan".
pub fn short_date_text(date: Date) -> Text { zone.format("%a %-d %b", date.start_of_day()) }

// Such as "Friday 1 January 2027".
pub fn date_text(date: Date) -> Text { zone.format("%A %-d %B %Y", date.start_of_day()) }
