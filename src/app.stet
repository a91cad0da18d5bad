// The state of the interface, and what the user can do to it. It knows nothing about the screen.
import time { Date }
import ./airtime { Airtime, Span, day_of, has_minute, is_airing }
import ./form { Field, Form, ParsedForm }
import ./local_time
import ./matching { Report }
import ./opened { Opened }
import ./ranking { Candidate }
import ./repeats
import ./schedule { Transmission }
import ./score

// The state is copied for every key, so its long lists are Frozen.
pub type App {
  pub readonly transmissions: Frozen<List<Transmission>>,
  languages: Frozen<List<Text>>,
  // Our station's names, as the schedules spell them. It's empty if the staff gave none.
  ours: List<Text>,
  pub readonly form: Form = Form {},
  pub readonly parsed: ParsedForm = ParsedForm {},
  // When the form was last read, which decides what "today" is.
  read_at: ProofOnly<Moment> = proof_only(Moment.epoch()),
  pub readonly candidates: Frozen<List<Candidate>>,
  // The latest UTC day that the report needs a schedule for, and that no loaded one covers.
  pub readonly uncovered_day: Int? = none,
  pub selected: Size = 0,
  pub readonly opened: Opened? = none,
}
  // **Converted first.** The list is always the ranking for the form's time, in universal time.
  claim form.is_converted(@parsed.report.heard(), @form, @read_at)
  claim @candidates.value == ranking.rank(@parsed.report, @transmissions.value, @ours)
  claim form.has_details(@parsed.report, @form, @languages.value)
  claim form.is_all_noted(@parsed, @form)
  claim is_in_dial_order(@transmissions.value)
  claim is_latest_uncovered(@uncovered_day, @transmissions.value, @parsed.report.heard())

  // **A letter is days old.** With a time and no date, whatever fits the report and was on at that
  // local time on any of the seven days is listed as on the air.
  claim every date: Date {
    every moment: Moment {
      if form.is_in_past_week(moment, date, @form, @read_at) {
        ranking.lists_all_on_at(
          @candidates.value,
          local_time.minute_of(moment),
          @parsed.report,
          @transmissions.value,
        )
      }
    }
  }

  // **Rough times.** Whatever fits the report, and was on in any minute that its time and date may
  // mean, is listed as on the air, which it shows as "on air" or "partly on".
  claim every minute: Int {
    if form.may_roughly_mean(minute, @form, @read_at)
        or has_minute(@parsed.report.heard(), minute) {
      ranking.lists_all_on_at(@candidates.value, minute, @parsed.report, @transmissions.value)
    }
  }

  // Nothing that the staff do changes the schedules, or which station is ours.
  claim every method { identical(@transmissions, old @transmissions) }
  claim every method { @ours == old @ours }

spec fn is_covered(day: Int, transmissions: [Transmission]) -> Bool {
  any transmission in transmissions {
    transmission.airtime.season.first_day <= day <= transmission.airtime.season.last_day
  }
}

// Whether any of the time that was heard is on that day or the next.
spec fn is_needed(day: Int, heard: [Span]) -> Bool {
  any span in heard { span.from < (day + 2) * 1440 and day * 1440 < span.to }
}

spec fn is_latest_uncovered(named: Int?, transmissions: [Transmission], heard: [Span]) -> Bool {
  latest = named else return every day: Int {
    if is_needed(day, heard) { is_covered(day, transmissions) }
  }

  is_needed(latest, heard) and not is_covered(latest, transmissions) and every day: Int {
    if day > latest and is_needed(day, heard) { is_covered(day, transmissions) }
  }
}

// **No false silence.** If any broadcast at all, loaded or not, could have been on at the report's
// time after starting on a day that no loaded schedule covers, the list warns.
pub proof fn a_missing_schedule_is_noticed(app: App, missing: Airtime, airing: Span) {
  require is_airing(missing, airing)
  require any span in app.parsed.report.heard() { airing.from < span.to and span.from < airing.to }
  require not is_covered(airing.from.floor_div(1440), app.transmissions.value)

  claim app.uncovered_day is not none
}

spec fn is_in_dial_order(transmissions: [Transmission]) -> Bool {
  every later in 0..transmissions.size {
    every earlier in 0..later { may_precede(transmissions[earlier], transmissions[later]) }
  }
}

spec fn may_precede(a: Transmission, b: Transmission) -> Bool {
  a.khz < b.khz or (a.khz == b.khz and a.airtime.start <= b.airtime.start)
}

// **Ties.** Between equal scores that are equally near in frequency, the lower frequency is first,
// and then the earlier start, unless one has to follow another that was on the air.
pub proof fn ties_are_in_dial_order(app: App, upper: Size, lower: Size) {
  spec listed = app.candidates.value

  require upper < lower < listed.size
  require score.ties(listed[upper].fit, listed[lower].fit)
  require app.ours.is_empty() or not ranking.is_held_below(listed[lower], listed[upper], listed)

  claim may_precede(
    app.transmissions.value[listed[upper].index],
    app.transmissions.value[listed[lower].index],
  )
}

pub fn App.new(take rows: List<Transmission>, take ours: List<Text> = []) -> App {
  claim is_permutation(result.transmissions.value, repeats.first_appearances(old rows))
  claim result.ours == old ours

  var transmissions = repeats.without_repeats(rows)
  transmissions.sort_by(transmission => (transmission.khz, transmission.airtime.start))
  languages = Frozen.of(schedule.languages(transmissions))
  candidates = Frozen.of(ranking.rank(Report {}, transmissions, ours))
  App { transmissions: Frozen.of(transmissions), languages, ours, candidates }
}

pub fn App.transmission(self, index: Size) -> read Transmission { @transmissions.value[index] }

pub fn App.set_field(edit self, field: Field, text: Str, now: Moment) {
  claim @form.texts[Int(field)] == text
  claim identical(self, old self) or @read_at == now

  if text == @form.texts[Int(field)] { return }
  var typed = copy @form
  typed.texts[Int(field)] = text
  parsed = typed.read(@languages.value, now)
  @rank(typed, parsed, proof_only(now))
}

pub fn App.clear_form(edit self) { @rank(Form {}, ParsedForm {}, @read_at) }

pub fn App.open(edit self, now: Moment) {
  claim if @candidates.value.get(@selected) is some(chosen) {
    @opened == Opened.new(chosen, @transmissions.value, @parsed.report, now)
  }

  candidate = @candidates.value.get(@selected) else return
  @opened = Opened.new(candidate, @transmissions.value, @parsed.report, now)
}

pub fn App.move_timeline(edit self, hours: Int) {
  if edit @opened is some(shown) { shown.move_window(hours, @transmissions.value) }
}

pub fn App.close(edit self) { @opened = none }

fn App.rank(edit self, take typed: Form, take parsed: ParsedForm, now: ProofOnly<Moment>) {
  proved require form.is_converted(parsed.report.heard(), typed, now)
  proved require form.has_details(parsed.report, typed, @languages.value)
  proved require form.is_all_noted(parsed, typed)

  @uncovered_day = latest_uncovered(@transmissions.value, parsed.report.heard())
  (@form, @parsed, @read_at) = (typed, parsed, now)
  @candidates = Frozen.of(ranking.rank(@parsed.report, @transmissions.value, @ours))
  @selected = 0

  prove every date: Date {
    every moment: Moment {
      if form.is_in_past_week(moment, date, @form, @read_at) {
        @parsed.report.heard()
          .has(Span { from: local_time.minute_of(moment), to: local_time.minute_of(moment) + 1 })
      }
    }
  } by {
    form.the_past_week_is_heard(@parsed.report.heard(), moment, date, @form, @read_at)
  }
}

fn latest_uncovered(transmissions: [Transmission], heard: [Span]) -> Int? {
  claim is_latest_uncovered(result, transmissions, heard)

  days_needed(heard).filter(day => not has_season(transmissions, day)).max()
}

// The day before counts too, since a broadcast that crosses midnight is in that day's season.
fn days_needed(heard: [Span]) -> List<Int> {
  claim every day: Int { result.has(day) == is_needed(day, heard) }

  var days = List<Int>()
  for at, span in heard {
    first = day_of(span.from) - 1
    for day in first..day_of(span.to - 1) + 1 {
      invariant every other: Int {
        days.has(other) == (is_needed(other, heard[..at]) or first <= other < day)
      }

      _ = days.push_unique(day)
    }
  }

  days
}

fn has_season(transmissions: [Transmission], day: Int) -> Bool {
  claim result == is_covered(day, transmissions)

  transmissions.any(transmission => transmission.airtime.season.has(day))
}
