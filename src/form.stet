// What the staff type from a listener's letter, and the report that's read from it.
part form_spec

import time { Date, TimeOfDay }
import unicode
import zone { LocalTime, Zone }
import ./airtime { Span, has_minute }
import ./language { Guess }
import ./listening_time { ListeningTime }
import ./local_time
import ./matching { Report }
import ./place { Place }
import ./rough_time
import ./stated_time { RoughTime, StatedTime, WrittenTime }
import ./time_notes
import ./tuning { Tuning }
import ./written_date
import ./written_time
import ./written_zone

pub table Field | title: Str   | example: Str {
  frequency     | "Frequency"  | "9420, 9.4, 31m"
  language      | "Language"   | "Hausa"
  time          | "Local time" | "7pm, 7-8pm, night"
  date          | "Local date" | "Friday or 5 Jan"
  place         | "Place"      | "Lagos, 6.5N 3.4E"
  zone          | "Time zone"  | "+1, Asia/Tokyo"
}

// It has a text for each Field, in order.
pub data Form { texts: List<Text> = List.filled(Field.all.size, "") }

// How a field was taken. One that has a problem is left out of the report.
pub type Note = understood(Text) | problem(Text)

pub data ParsedForm { report: Report = Report {}, notes: Map<Field, Note> = Map() }

// Returns none if the field is blank.
fn Form.typed(self, field: Field) -> Str? {
  text = unicode.trim(@texts[Int(field)])
  if text.is_empty() { none } else { text }
}

// `languages` are the keys of those in the schedules.
pub fn Form.read(self, languages: [Text], now: Moment) -> ParsedForm {
  // **Conversion.** The only times in a report are converted ones.
  claim is_converted(result.report.heard(), self, now)
  claim has_details(result.report, self, languages)

  // **Nothing dropped.** Whatever was typed and isn't in the report is flagged.
  claim is_all_noted(result, self)

  var notes = Map<Field, Note>()
  listener = @read_place(edit notes)
  local_zone = @read_zone(listener, edit notes)
  listening = @read_when(local_zone, now, edit notes)
  report = Report {
    tuning: @read_tuning(edit notes),
    guess: @read_language(languages, edit notes),
    listening,
    listener: listener?.point,
  }

  ParsedForm { report, notes }
}

// Returns none if the field is blank or `parse` refuses it, and notes how it was taken.
fn Form.read_field<T: Owned>(
  self,
  field: Field,
  edit notes: Map<Field, Note>,
  advice: Str,
  parse: fn(Str) -> T?,
  describe: fn(T) -> Text,
) -> T? {
  parsed = parse(try @typed(field))
  notes[field] = if parsed is some(value) { :understood(describe(value)) } else { :problem(advice) }
  parsed
}

fn Form.read_tuning(self, edit notes: Map<Field, Note>) -> Tuning? {
  claim is_noted(self, :frequency, notes, result is not none)
    and changes_only([:frequency], old notes, notes)

  @read_field(
    :frequency,
    edit notes,
    "try 9420, 9.4, 9400-9500 or 31m",
    tuning.parse,
    found => found.text(),
  )
}

fn Form.read_language(self, languages: [Text], edit notes: Map<Field, Note>) -> Guess? {
  claim is_noted(self, :language, notes, result is not none)
    and changes_only([:language], old notes, notes)

  advice = "no schedule has that language"
  @read_field(
    :language,
    edit notes,
    advice,
    typed => language.guess(typed, languages),
    found => found.text(),
  )
}

fn Form.read_place(self, edit notes: Map<Field, Note>) -> Place? {
  claim is_noted(self, :place, notes, result is not none)
    and changes_only([:place], old notes, notes)
  claim identical(result, place_meant(self))

  names = place.suggestions(try @typed(:place))
  advice = if names.is_empty() {
    "try a large city nearby, or 6.5N 3.4E"
  } else {
    "try {names.join(", ")}"
  }

  @read_field(:place, edit notes, advice, place.parse, found => found.point.text())
}

// A zone that's typed overrides the city's. Times are in UTC if there's neither a zone nor a place,
// but once a place is given, its clocks can't be assumed to show that.
fn Form.read_zone(self, listener: Place?, edit notes: Map<Field, Note>) -> Zone? {
  claim is_noted(self, :zone, notes, result is not none) and changes_only([:zone], old notes, notes)
  claim if identical(listener, place_meant(self)) { identical(result, zone_meant(self)) }

  if @typed(:zone) is not none {
    return @read_field(
      :zone,
      edit notes,
      "try +5:30, UTC-3 or Asia/Tokyo",
      written_zone.parse,
      zone_name,
    )
  }

  name = if @typed(:place) is none { "UTC" } else { try (try listener).zone_name }
  notes[:zone] = :understood(name)
  written_zone.parse(name) else panic("each city has a known zone")
}

fn zone_name(named: Zone) -> Text { named.name() else panic("each zone that's read has a name") }

// This and `read_date` only note a problem. What they read is noted once it has been converted.
fn Form.read_time(self, edit notes: Map<Field, Note>) -> WrittenTime? {
  claim if result is none { is_noted(self, :time, notes, false) }
  claim changes_only([:time], old notes, notes)
  claim result == time_meant(self)

  typed = try @typed(:time)
  if written_time.parse(typed) is some(written) { return written }
  advice = if typed.has('-') {
    "try 7-8pm, and under 12 hours"
  } else {
    "try 19:30, 7-8pm or evening"
  }

  notes[:time] = :problem(advice)
  none
}

fn Form.read_date(self, today: Date?, edit notes: Map<Field, Note>) -> Date? {
  claim if result is none { is_noted(self, :date, notes, false) }
  claim changes_only([:date], old notes, notes)
  claim result == date_meant(self, today)

  written = written_date.parse(try @typed(:date)) else {
    notes[:date] = :problem("try Friday, 5 Jan or 8 Jan 2027")
    return none
  }

  date = written.date(today) else {
    notes[:date] = :problem("it needs a time zone")
    return none
  }

  if not written.agrees_with(date) {
    notes[:date] = :problem(written_date.true_weekday_text(date))
    return none
  }

  date
}

// A time is used only if its zone and its date are known, since a guess at either would match the
// wrong broadcasts.
fn Form.read_when(
  self,
  local_zone: Zone?,
  now: Moment,
  edit notes: Map<Field, Note>,
) -> ListeningTime? {
  claim is_converted_from(local_zone, heard_in(result), self, now)
  claim if result is some(listening) { is_as_typed(listening.stated, self) }
  claim is_noted(self, :time, notes, result is not none and time_meant(self) is not none)
  claim is_noted(self, :date, notes, result is not none)
  claim changes_only([:time, :date], old notes, notes)

  written = @read_time(edit notes)
  date = @read_date(local_zone.map(known => known.to_local(now).date), edit notes)
  known_zone = local_zone else {
    if written is not none { notes[:time] = :problem("it needs a time zone") }
    if date is not none { notes[:date] = :problem("it needs a time zone") }
    return none
  }

  stated: StatedTime = match (written, date) {
    (none, none) => return none
    (none, some(day)) => :whole_day(day)
    (some(clock), some(day)) => :at(clock, :on(day))
    (some(clock), none) if @typed(:date) is none =>
      :at(clock, :week_ending(known_zone.to_local(now).date))
    (some(_), none) => {
      notes[:time] = :problem("it needs a date")
      return none
    }
  }

  listening = listening_time.convert(stated, known_zone) catch problem {
    if written is not none { notes[:time] = :problem(problem.reason) }
    notes[:date] = :problem(problem.reason)
    return none
  }

  if time_notes.for_time(listening) is some(note) { notes[:time] = :understood(note) }
  notes[:date] = :understood(time_notes.for_date(stated))
  listening
}
