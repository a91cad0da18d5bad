// What a form means, in the terms that its claims use. None of this runs, and it's kept apart from
// the code that it checks.
part of form

spec fn place_meant(form: Form) -> Place? { place.parse(try form.typed(:place)) }

// The zone that was typed, or else the city's. With no zone and no place, it's UTC.
spec fn zone_meant(form: Form) -> Zone? {
  if form.typed(:zone) is some(typed) { return written_zone.parse(typed) }
  if form.typed(:place) is none { return written_zone.parse("UTC") }
  written_zone.parse(try (try place_meant(form)).zone_name)
}

spec fn time_meant(form: Form) -> WrittenTime? { written_time.parse(try form.typed(:time)) }

spec fn clock_meant(form: Form) -> TimeOfDay? {
  if time_meant(form) is some(:exact(clock)) { clock } else { none }
}

// It's none if a weekday was typed that isn't the date's.
spec fn date_meant(form: Form, today: Date?) -> Date? {
  written = try written_date.parse(try form.typed(:date))
  date = try written.date(today)
  if written.weekday is some(weekday) and weekday != date.weekday() { none } else { date }
}

// Whether `heard` is the listener's date and time, in universal time. It's empty if their zone
// isn't known or their date can't be read. A time with no date is on each day of the past week.
pub spec fn is_converted(heard: [Span], form: Form, now: Moment) -> Bool {
  is_converted_from(zone_meant(form), heard, form, now)
}

spec fn is_converted_from(known: Zone?, heard: [Span], form: Form, now: Moment) -> Bool {
  local_zone = known else return heard.is_empty()
  if time_meant(form) is some(:rough(rough)) {
    return converts_rough(heard, rough, local_zone, form, local_zone.to_local(now).date)
  }

  if form.typed(:date) is none and clock_meant(form) is some(clock) {
    return local_time.converts_week(heard, local_zone, local_zone.to_local(now).date, clock)
  }

  date = date_meant(form, local_zone.to_local(now).date) else return heard.is_empty()
  if not local_time.is_ordinary(date) { return true }
  match clock_meant(form) {
    some(clock) => local_time.converts_time(heard, local_zone, LocalTime { date, time: clock })
    none => heard.size <= 1 and local_time.converts_day(heard.first(), local_zone, date)
  }
}

// The date that was given, or with none, the listener's today and their six days before.
spec fn may_be_on(date: Date, form: Form, today: Date) -> Bool {
  if form.typed(:date) is none { return 0 <= today.day_number() - date.day_number() <= 6 }
  date_meant(form, today) == date
}

// Whether `heard` has every minute that the time may mean, and no other.
spec fn converts_rough(
  heard: [Span],
  rough: RoughTime,
  local_zone: Zone,
  form: Form,
  today: Date,
) -> Bool {
  opaque

  if heard.is_empty() and any date: Date {
    may_be_on(date, form, today) and not local_time.is_ordinary(date)
  } {
    return true
  }

  every minute: Int {
    has_minute(heard, minute) == any date: Date {
      may_be_on(date, form, today) and rough_time.may_mean(minute, rough, local_zone, date)
    }
  }
}

// Whether the form has a rough time, and this universal minute is in one of its readings, on a day
// that the form may mean.
pub spec fn may_roughly_mean(minute: Int, form: Form, now: Moment) -> Bool {
  opaque

  local_zone = zone_meant(form) else return false
  some(:rough(rough)) = time_meant(form) else return false
  today = local_zone.to_local(now).date
  (every date: Date {
    if may_be_on(date, form, today) { local_time.is_ordinary(date) }
  })
    and any date: Date {
      may_be_on(date, form, today) and rough_time.may_mean(minute, rough, local_zone, date)
    }
}

// Whether the form has an exact time and no date, and the listener's clocks showed that time at
// this moment, on a date that's their today or one of the six before.
pub spec fn is_in_past_week(moment: Moment, date: Date, form: Form, now: Moment) -> Bool {
  local_zone = zone_meant(form) else return false
  clock = clock_meant(form) else return false
  form.typed(:date) is none
    and 0 <= local_zone.to_local(now).date.day_number() - date.day_number() <= 6
    and local_time.is_ordinary(date)
    and local_time.is_showing(moment, local_zone, LocalTime { date, time: clock })
}

pub proof fn the_past_week_is_heard(
  heard: [Span],
  moment: Moment,
  date: Date,
  form: Form,
  now: Moment,
) {
  spec minute = local_time.minute_of(moment)

  require is_converted(heard, form, now), is_in_past_week(moment, date, form, now)

  claim heard.has(Span { from: minute, to: minute + 1 })

  local_zone = zone_meant(form) else return
  clock = clock_meant(form) else return
  local_time.each_showing_is_in_the_week(
    heard,
    local_zone,
    local_zone.to_local(now).date,
    LocalTime { date, time: clock },
    moment,
  )
}

spec fn tuning_meant(form: Form) -> Tuning? { tuning.parse(try form.typed(:frequency)) }

spec fn guess_meant(form: Form, languages: [Text]) -> Guess? {
  language.guess(try form.typed(:language), languages)
}

// Whether the report has the frequency, the language and the position that were typed, and knows
// what kind of time it has, and whether that came with no date.
pub spec fn has_details(report: Report, form: Form, languages: [Text]) -> Bool {
  report.tuning == tuning_meant(form)
    and report.guess == guess_meant(form, languages)
    and identical(report.listener, place_meant(form)?.point)
    and if report.listening is some(listening) { is_as_typed(listening.stated, form) }
}

spec fn is_as_typed(stated: StatedTime, form: Form) -> Bool {
  match stated {
    :whole_day(_) => time_meant(form) is none and form.typed(:date) is not none
    :at(written, days) =>
      time_meant(form) == written and (days is :week_ending(_)) == (form.typed(:date) is none)
  }
}

spec fn heard_in(listening: ListeningTime?) -> [Span] {
  if listening is some(found) { found.heard } else { [] }
}

// Whether the field is blank, or else its note says truly whether it was used.
spec fn is_noted(form: Form, field: Field, notes: Map<Field, Note>, is_used: Bool) -> Bool {
  form.typed(field) is none
    or (notes.get(field) is some(note) and (note is :understood(_)) == is_used)
}

spec fn changes_only(fields: [Field], before: Map<Field, Note>, after: Map<Field, Note>) -> Bool {
  every other: Field { fields.has(other) or after.get(other) == before.get(other) }
}

pub spec fn is_all_noted(parsed: ParsedForm, form: Form) -> Bool {
  ParsedForm { report, notes } = parsed
  is_noted(form, :frequency, notes, report.tuning is not none)
    and is_noted(form, :language, notes, report.guess is not none)
    and is_noted(form, :time, notes, not report.heard().is_empty() and time_meant(form) is not none)
    and is_noted(form, :date, notes, not report.heard().is_empty())
    and is_noted(form, :place, notes, report.listener is not none)
    and is_noted(form, :zone, notes, zone_meant(form) is not none)
}
