// The first screen: the form for a report, and the candidates that it leaves.
import extra/term_ui as ui
import extra/tui { Style }
import ./app { App }
import ./form { Field }
import ./ranking { Candidate }
import ./time_formats
import ./wording { aim_text, when_text }

// A column is shown if the list is at least `shown_from` cells wide.
table Column | title: Str | width: ui.Length | align: ui.Align | shown_from: Size {
  score      | "Score"    | :fixed(5)        | :right          | 0
  khz        | "kHz"      | :fixed(5)        | :right          | 0
  hours      | "UTC"      | :fixed(9)        | :left           | 66
  days       | "Days"     | :fixed(7)        | :left           | 74
  station    | "Station"  | :fill            | :left           | 0
  program    | "Program"  | :fill            | :left           | 98
  language   | "Language" | :fixed(10)       | :left           | 54
  timing     | "When"     | :fixed(10)       | :left           | 0
  site       | "Site"     | :fixed(12)       | :left           | 112
  beam       | "Beam"     | :fixed(6)        | :left           | 0
}

pub fn show(edit app: App, now: Moment) {
  ui.panel("Reception report", padding: (1, 0), () => {
    for field in Field.all { field_row(edit app, field, now) }
  })

  candidate_panel(edit app)
  if ui.is_pressed(:char('n'), mods: :ctrl, help: "new report") {
    app.clear_form()
    ui.focus(Field.frequency.name)
  }
}

fn field_row(edit app: App, field: Field, now: Moment) {
  ui.row(gap: 1, () => {
    style = if ui.has_focus(field.name) { ui.theme().focus } else { Style {} }
    ui.label(field.title, style: style, width: :fixed(10))
    var text = copy app.form.texts[Int(field)]
    is_entered =
      ui.text_input(field.name, edit text, placeholder: "e.g. {field.example}", width: :fixed(22))
    app.set_field(field, text, now)
    if is_entered { app.open(now) }
    match app.parsed.notes.get(field) {
      some(:understood(note)) => ui.label(note, style: Style { color: :green }, width: :fill)
      some(:problem(note)) => ui.label("Not used: {note}", style: ui.theme().error, width: :fill)
      none => ui.spacer()
    }
  })
}

fn candidate_panel(edit app: App) {
  count = app.candidates.value.size
  total = app.transmissions.value.size.with_noun("transmission", "transmissions")
  ui.panel("{count} of {total}", height: :fill, () => {
    if app.uncovered_day is some(day) {
      named = time_formats.universal_day_text(day)
      ui.text(
        "No loaded schedule covers {named} UTC, so broadcasts may be missing.",
        style: ui.theme().error,
      )
    }

    if count == 0 { return ui.label("Nothing in the loaded schedules fits.") }
    ui.with_size((width, _) => {
      app.selected = candidate_list(app, Column.all.filter(column => column.shown_from <= width))
    })
  })
}

// Returns the selected row. The list never takes the focus, so the arrows work while the staff
// type.
fn candidate_list(app: App, columns: [Column]) -> Size {
  rows = app.candidates.value
  headings = columns.map(heading)
  ui.table_list("list", headings, rows.size, app.selected, takes_focus: false, (row, at) => {
    style = Style { dim: rows[row].fit.is_off_air() }
    ui.label(cell_text(app, rows[row], columns[at]), style: style, align: columns[at].align)
  })
}

fn heading(column: Column) -> ui.TableColumn {
  ui.TableColumn { title: column.title, width: column.width, align: column.align }
}

fn cell_text(app: App, candidate: Candidate, column: Column) -> Text {
  transmission = app.transmission(candidate.index)
  match column {
    :score => "{candidate.fit.score()}"
    :khz => "{transmission.khz}"
    :hours => transmission.airtime.hours_text()
    :days => transmission.airtime.days_text()
    :station => transmission.station
    :program => transmission.program
    :site => transmission.site
    :language => transmission.language
    :timing => when_text(candidate.fit) else transmission.airtime.season.name
    :beam => candidate.fit.aim.map(aim_text) else transmission.beam.text()
  }
}
