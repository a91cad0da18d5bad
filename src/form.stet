// What the staff type from a listener's letter, and the report that's read from it.
part form_spec

import time { Date, TimeOfDay }
import unicode
import zone { LocalTime, Zone }
import ./airtime { Span, has_minute }
import ./language { Guess }
import ./local_time
import ./place { Place }
import ./ranking { Report }
import ./rough_time { Converted }
import ./stated_time { RoughTime, WrittenTime }
import ./time_formats
import ./tuning { Tuning }
import ./written_date
import ./written_time
import ./written_zone

pub table Field | title: Str   | example: Str {
  frequency     | "Frequency"  | "9420, 9.4, 31m"
  language      | "Language"   | "Hausa"
  time          | "Local time" | "7pm, 7-8pm, night"
  date          | "Local date" | "Friday or 5 Jan"
  place         | "Place"      | "Lagos, 6.5N 3.4E"
  zone          | "Time zone"  | "+1, Asia/Tokyo"
}

// It has a text for each Field, in order.
pub data Form { texts: List<Text> = List.filled(Field.all.size, "") }

// How a field was taken. One that has a problem is left out of the report.
pub type Note = understood(Text) | problem(Text)

pub data ParsedForm { report: Report = Report {}, notes: Map<Field, Note> = Map() }

// Returns none if the field is blank.
fn Form.typed(self, field: Field) -> Str? {
  text = unicode.trim(@texts[Int(field)])
  if text.is_empty() { none } else { text }
}

// `languages` are the keys of those in the schedules.
pub fn Form.read(self, languages: [Text], now: Moment) -> ParsedForm {
  // **Conversion.** The only times in a report are converted ones.
  claim is_converted(result.report.heard, self, now)
  claim has_details(result.report, self, languages)

  // **Nothing dropped.** Whatever was typed and isn't in the report is flagged.
  claim is_all_noted(result, self)

  var notes = Map<Field, Note>()
  listener = @read_place(edit notes)
  local_zone = @read_zone(listener, edit notes)
  When { heard, rough } = @read_when(local_zone, now, edit notes)
  report = Report {
    tuning: @read_tuning(edit notes),
    guess: @read_language(languages, edit notes),
    heard,
    rough,
    is_undated: not heard.is_empty() and @typed(:date) is none,
    listener: listener?.point,
  }

  ParsedForm { report, notes }
}

// Returns none if the field is blank or `parse` refuses it, and notes how it was taken.
fn Form.read_field<T: Owned>(
  self,
  field: Field,
  edit notes: Map<Field, Note>,
  advice: Str,
  parse: fn(Str) -> T?,
  describe: fn(T) -> Text,
) -> T? {
  parsed = parse(try @typed(field))
  notes[field] = if parsed is some(value) { :understood(describe(value)) } else { :problem(advice) }
  parsed
}

fn Form.read_tuning(self, edit notes: Map<Field, Note>) -> Tuning? {
  claim is_noted(self, :frequency, notes, result is not none)
    and changes_only([:frequency], old notes, notes)

  @read_field(
    :frequency,
    edit notes,
    "try 9420, 9.4, 9400-9500 or 31m",
    tuning.parse,
    found => found.text(),
  )
}

fn Form.read_language(self, languages: [Text], edit notes: Map<Field, Note>) -> Guess? {
  claim is_noted(self, :language, notes, result is not none)
    and changes_only([:language], old notes, notes)

  advice = "no schedule has that language"
  @read_field(
    :language,
    edit notes,
    advice,
    typed => language.guess(typed, languages),
    found => found.text(),
  )
}

fn Form.read_place(self, edit notes: Map<Field, Note>) -> Place? {
  claim is_noted(self, :place, notes, result is not none)
    and changes_only([:place], old notes, notes)
  claim identical(result, place_meant(self))

  names = place.suggestions(try @typed(:place))
  advice = if names.is_empty() {
    "try a large city nearby, or 6.5N 3.4E"
  } else {
    "try {names.join(", ")}"
  }

  @read_field(:place, edit notes, advice, place.parse, found => found.point.text())
}

// A zone that's typed overrides the city's. Times are in UTC if there's neither a zone nor a place,
// but once a place is given, its clocks can't be assumed to show that.
fn Form.read_zone(self, listener: Place?, edit notes: Map<Field, Note>) -> Zone? {
  claim is_noted(self, :zone, notes, result is not none) and changes_only([:zone], old notes, notes)
  claim if identical(listener, place_meant(self)) { identical(result, zone_meant(self)) }

  if @typed(:zone) is not none {
    return @read_field(
      :zone,
      edit notes,
      "try +5:30, UTC-3 or Asia/Tokyo",
      written_zone.parse,
      zone_name,
    )
  }

  name = if @typed(:place) is none { "UTC" } else { try (try listener).zone_name }
  notes[:zone] = :understood(name)
  written_zone.parse(name) else panic("each city has a known zone")
}

fn zone_name(named: Zone) -> Text { named.name() else panic("each zone that's read has a name") }

// The note for a time that's read is written later, once it has been converted.
fn Form.read_time(self, edit notes: Map<Field, Note>) -> WrittenTime? {
  claim is_noted(self, :time, notes, result is not none) and changes_only([:time], old notes, notes)
  claim result == time_meant(self)

  advice = if (try @typed(:time)).has('-') {
    "try 7-8pm, and under 12 hours"
  } else {
    "try 19:30, 7-8pm or evening"
  }

  @read_field(:time, edit notes, advice, written_time.parse, _ => "")
}

fn Form.read_date(self, today: Date?, edit notes: Map<Field, Note>) -> Date? {
  claim is_noted(self, :date, notes, result is not none) and changes_only([:date], old notes, notes)
  claim result == date_meant(self, today)

  written = written_date.parse(try @typed(:date)) else {
    notes[:date] = :problem("try Friday, 5 Jan or 8 Jan 2027")
    return none
  }

  date = written.date(today) else {
    notes[:date] = :problem("it needs a time zone")
    return none
  }

  if not written.agrees_with(date) {
    notes[:date] = :problem(written_date.true_weekday_text(date))
    return none
  }

  notes[:date] = :understood(time_formats.date_text(date))
  date
}

// The part of a report that comes from its time and its date.
data When { heard: List<Span> = [], rough: Converted? = none }

// A time is used only if its zone and its date are known, since a guess at either would match the
// wrong broadcasts. A time with no date is on any day of the past week, since a letter is days old
// when it's opened. A date with no time is the whole day.
fn Form.read_when(self, local_zone: Zone?, now: Moment, edit notes: Map<Field, Note>) -> When {
  claim is_converted_from(local_zone, result.heard, self, now)
  claim has_kind(result.rough, result.heard, self)
  claim is_noted(self, :time, notes, not result.heard.is_empty() and time_meant(self) is not none)
  claim is_noted(self, :date, notes, not result.heard.is_empty())
  claim changes_only([:time, :date], old notes, notes)

  written = @read_time(edit notes)
  date = @read_date(local_zone.map(known => known.to_local(now).date), edit notes)
  known_zone = local_zone else {
    if written is not none { notes[:time] = :problem("it needs a time zone") }
    if date is not none { notes[:date] = :problem("it needs a time zone") }
    return When {}
  }

  today = known_zone.to_local(now).date
  match (date, written) {
    (none, none) => When {}
    (some(day), none) => When { heard: whole_day(known_zone, day, edit notes) }
    (some(day), some(:exact(clock))) => When { heard: at_time(known_zone, day, clock, edit notes) }
    (some(day), some(:rough(rough))) => roughly(known_zone, [day], rough, edit notes)
    (none, some(_)) if @typed(:date) is not none => {
      notes[:time] = :problem("it needs a date")
      When {}
    }
    (none, some(:exact(clock))) => When {
      heard: in_past_week(known_zone, today, clock, edit notes),
    }
    (none, some(:rough(rough))) => {
      notes[:date] = week_note(today)
      roughly(known_zone, local_time.week_ending(today), rough, edit notes)
    }
  }
}

// `dates` is the one that was given, or else the past week's.
fn roughly(
  local_zone: Zone,
  dates: [Date],
  rough: RoughTime,
  edit notes: Map<Field, Note>,
) -> When {
  require not dates.is_empty()

  claim if result.heard.is_empty() {
    result.rough is none
      and (any date in dates { not local_time.is_ordinary(date) })
      and notes.get(:time) is some(:problem(_))
      and notes.get(:date) is some(:problem(_))
  } else {
    result.rough?.kind == rough.kind
      and notes.get(:time) is some(:understood(_))
      and changes_only([:time], old notes, notes)
      and every minute: Int {
        has_minute(result.heard, minute)
          == any date in dates { rough_time.may_mean(minute, rough, local_zone, date) }
      }
  }

  claim changes_only([:time, :date], old notes, notes)

  converted = rough_time.convert(rough, local_zone, dates) else {
    notes[:time] = :problem("it runs past the year 9999")
    notes[:date] = :problem("it runs past the year 9999")
    return When {}
  }

  heard = converted.heard()
  has_date = dates.size == 1
  notes[:time] = if rough.kind is :am_or_pm {
    minutes_note(heard, has_date)
  } else {
    hours_note(heard, has_date)
  }

  When { heard, rough: converted }
}

fn minutes_note(heard: [Span], has_date: Bool) -> Note {
  times_note(heard.map(span => {
    if has_date { time_formats.universal_text(span.from) } else { airtime.clock_text(span.from) }
  }))
}

fn hours_note(heard: [Span], has_date: Bool) -> Note {
  times_note(heard.map(span => {
    if has_date { time_formats.universal_hours_text(span) } else { span.hours_text() }
  }))
}

fn times_note(times: [Text]) -> Note { :understood("{Set.of(times).keys().join(" or ")} UTC") }

fn week_note(today: Date) -> Note {
  first = time_formats.short_date_text(local_time.week_ending(today)[0])
  :understood("any day from {first} to {time_formats.short_date_text(today)}")
}

fn in_past_week(
  local_zone: Zone,
  today: Date,
  clock: TimeOfDay,
  edit notes: Map<Field, Note>,
) -> List<Span> {
  claim not result.is_empty() and local_time.converts_week(result, local_zone, today, clock)
  claim notes.get(:time) is some(:understood(_)) and notes.get(:date) is some(:understood(_))
  claim changes_only([:time, :date], old notes, notes)

  heard = local_time.times_in_week(local_zone, today, clock)
  notes[:time] = minutes_note(heard, has_date: false)
  notes[:date] = week_note(today)
  heard
}

fn at_time(
  local_zone: Zone,
  date: Date,
  clock: TimeOfDay,
  edit notes: Map<Field, Note>,
) -> List<Span> {
  claim not result.is_empty() and notes.get(:time) is some(:understood(_))
  claim changes_only([:time], old notes, notes)
  claim if local_time.is_ordinary(date) {
    local_time.converts_time(result, local_zone, LocalTime { date, time: clock })
  }

  heard = local_time.universal_times(local_zone, LocalTime { date, time: clock })
  notes[:time] = minutes_note(heard, has_date: true)
  heard
}

fn whole_day(local_zone: Zone, date: Date, edit notes: Map<Field, Note>) -> List<Span> {
  claim notes.get(:date) is some(note) and (note is :problem(_)) == result.is_empty()
  claim changes_only([:date], old notes, notes)
  claim result.size <= 1
  claim if local_time.is_ordinary(date) {
    local_time.converts_day(result.first(), local_zone, date)
  }

  span = local_time.whole_day(local_zone, date) else {
    notes[:date] = :problem("that day has no hours in this zone")
    return []
  }

  notes[:date] = :understood("all of {time_formats.date_text(date)}")
  [span]
}
