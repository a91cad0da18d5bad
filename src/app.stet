// The state of the interface, and what the user can do to it. It knows nothing about the screen.
import ./airtime { Span, day_of }
import ./form { Field, Form, Reading }
import ./opened { Opened }
import ./ranking { Candidate }
import ./schedule { Transmission }

// The state is copied for every key, so its long lists are Frozen.
pub type App {
  pub readonly transmissions: Frozen<List<Transmission>>,
  languages: Frozen<List<Text>>,
  pub readonly form: Form = Form {},
  pub readonly reading: Reading = Reading {},
  pub readonly candidates: Frozen<List<Candidate>> = Frozen.of([]),
  // No loaded schedule covers the date of the report.
  pub readonly is_out_of_season: Bool = false,
  pub selected: Size = 0,
  pub readonly opened: Opened? = none,
}

pub fn App.new(take transmissions: List<Transmission>) -> App {
  transmissions.sort_by(transmission => (transmission.khz, transmission.airtime.start))
  languages = Frozen.of(schedule.languages(transmissions))
  var app = App { transmissions: Frozen.of(transmissions), languages }
  app.clear_form()
  app
}

pub fn App.transmission(self, index: Size) -> read Transmission { @transmissions.value[index] }

pub fn App.set_field(edit self, field: Field, text: Str, now: Moment) {
  if text == @form.texts[Int(field)] { return }
  @form.texts[Int(field)] = text
  @rank(@form.read(@languages.value, now))
}

pub fn App.clear_form(edit self) {
  @form = Form {}
  @rank(Reading {})
}

pub fn App.open(edit self, now: Moment) {
  candidate = @candidates.value.get(@selected) else return
  @opened = Opened.new(candidate, @transmissions.value, @reading.report.heard, now)
}

pub fn App.move_timeline(edit self, hours: Int) {
  if edit @opened is some(shown) { shown.move_window(hours, @transmissions.value) }
}

pub fn App.close(edit self) { @opened = none }

fn App.rank(edit self, take reading: Reading) {
  @is_out_of_season = not reading.report.heard.is_empty()
    and not has_season(@transmissions.value, reading.report.heard)
  @reading = reading
  @candidates = Frozen.of(ranking.rank(@reading.report, @transmissions.value))
  @selected = 0
}

fn has_season(transmissions: [Transmission], heard: [Span]) -> Bool {
  transmissions.any(transmission => {
    season = transmission.airtime.season
    heard.any(
      span => day_of(span.from) <= season.last_day and season.first_day <= day_of(span.to - 1)
    )
  })
}
