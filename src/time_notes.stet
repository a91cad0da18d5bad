// What the form says beside a time and a date that were understood.
import ./airtime { Span }
import ./listening_time { ListeningTime }
import ./local_time
import ./stated_time { Days, StatedTime }
import ./time_formats

// Such as "Sat 9 Jan 0015 UTC" or "1200-1300 or 0000-0100 UTC". Returns none for a date alone.
pub fn for_time(listening: ListeningTime) -> Text? {
  :at(written, days) = listening.stated else return none
  times = listening.heard.map(span => match written {
    :exact(_) => minute_text(span.from, days)
    :rough(rough) => match rough.kind {
      :am_or_pm => minute_text(span.from, days)
      :range | :part_of_day => hours_text(span, days)
    }
  })

  "{Set.of(times).keys().join(" or ")} UTC"
}

pub fn for_date(stated: StatedTime) -> Text {
  match stated {
    :whole_day(date) => "all of {time_formats.date_text(date)}"
    :at(_, :on(date)) => time_formats.date_text(date)
    :at(_, :week_ending(today)) => {
      first = time_formats.short_date_text(local_time.week_ending(today)[0])
      "any day from {first} to {time_formats.short_date_text(today)}"
    }
  }
}

fn minute_text(minute: Int, days: Days) -> Text {
  match days {
    :on(_) => time_formats.universal_text(minute)
    :week_ending(_) => airtime.clock_text(minute)
  }
}

fn hours_text(span: Span, days: Days) -> Text {
  match days {
    :on(_) => time_formats.universal_hours_text(span)
    :week_ending(_) => span.hours_text()
  }
}
