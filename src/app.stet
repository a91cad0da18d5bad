// The state of the interface, and what the user can do to it. It knows nothing about the screen.
import ./form { Field, Form, Reading }
import ./ranking { Candidate }
import ./schedule { Transmission }

// The state is copied for every key, so its long lists are Frozen.
pub type App {
  pub readonly transmissions: Frozen<List<Transmission>>,
  languages: Frozen<List<Text>>,
  pub readonly form: Form = Form {},
  pub readonly reading: Reading = Reading {},
  pub readonly candidates: Frozen<List<Candidate>> = Frozen.of([]),
  pub selected: Size = 0,
}

pub fn App.new(take transmissions: List<Transmission>) -> App {
  transmissions.sort_by(transmission => (transmission.khz, transmission.airtime.start))
  languages = Frozen.of(schedule.languages(transmissions))
  var app = App { transmissions: Frozen.of(transmissions), languages }
  app.rank()
  app
}

pub fn App.transmission(self, index: Size) -> read Transmission { @transmissions.value[index] }

pub fn App.set_field(edit self, field: Field, text: Str) {
  if text == @form.texts[Int(field)] { return }
  @form.texts[Int(field)] = text
  @rank()
}

pub fn App.clear_form(edit self) {
  @form = Form {}
  @rank()
}

fn App.rank(edit self) {
  @reading = @form.read(@languages.value)
  @candidates = Frozen.of(ranking.rank(@reading.report, @transmissions.value))
  @selected = 0
}
