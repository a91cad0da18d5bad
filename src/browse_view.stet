// The first screen: the form for a report, and the candidates that it leaves.
import extra/term_ui as ui
import extra/tui { Style }
import ./app { App }
import ./form { Field }
import ./ranking { Candidate }
import ./wording { aim_text, timing_text }

table Column | title: Str | width: ui.Length | align: ui.Align {
  score      | "Score"    | :fixed(5)        | :right
  khz        | "kHz"      | :fixed(5)        | :right
  hours      | "UTC"      | :fixed(9)        | :left
  days       | "Days"     | :fixed(7)        | :left
  station    | "Station"  | :fill            | :left
  language   | "Language" | :fixed(10)       | :left
  timing     | "When"     | :fixed(10)       | :left
  beam       | "Beam"     | :fixed(6)        | :left
}

pub fn show(edit app: App, now: Moment) {
  ui.panel("Reception report", padding: (1, 0), () => {
    for field in Field.all { field_row(edit app, field, now) }
  })

  candidate_list(edit app)
  if ui.is_pressed(:char('n'), mods: :ctrl, help: "new report") {
    app.clear_form()
    ui.focus(Field.frequency.name)
  }
}

fn field_row(edit app: App, field: Field, now: Moment) {
  ui.row(gap: 1, () => {
    style = if ui.has_focus(field.name) { ui.theme().focus } else { Style {} }
    ui.label(field.title, style: style, width: :fixed(10))
    var text = copy app.form.texts[Int(field)]
    is_entered =
      ui.text_input(field.name, edit text, placeholder: "e.g. {field.example}", width: :fixed(22))
    app.set_field(field, text, now)
    if is_entered { app.open(now) }
    match app.reading.notes.get(field) {
      some(:understood(note)) => ui.label(note, style: Style { color: :green }, width: :fill)
      some(:problem(note)) => ui.label("Not used: {note}", style: ui.theme().error, width: :fill)
      none => ui.spacer()
    }
  })
}

// The list never takes the focus, so the arrows move through it while the staff type.
fn candidate_list(edit app: App) {
  candidates = app.candidates
  count = candidates.value.size
  ui.panel(
    "{count} of {app.transmissions.value.size.with_noun("transmission", "transmissions")}",
    height: :fill,
    () => {
      if app.is_out_of_season {
        ui.label("No loaded schedule covers that date.", style: ui.theme().error)
      }

      if count == 0 { return ui.label("Nothing in the loaded schedules fits.") }
      columns = Column.all
      headings = columns.map(column => ui.TableColumn {
        title: column.title,
        width: column.width,
        align: column.align,
      })

      app.selected = ui.table_list(
        "candidates",
        headings,
        count,
        app.selected,
        takes_focus: false,
        (row, at) => {
          ui.label(cell_text(app, candidates.value[row], columns[at]), align: columns[at].align)
        },
      )
    },
  )
}

fn cell_text(app: App, candidate: Candidate, column: Column) -> Text {
  transmission = app.transmission(candidate.index)
  match column {
    :score => "{candidate.fit.score()}"
    :khz => "{transmission.khz}"
    :hours => transmission.airtime.hours_text()
    :days => transmission.airtime.days_text()
    :station => transmission.station
    :language => transmission.language
    :timing => candidate.fit.timing.map(timing_text) else transmission.airtime.season.name
    :beam => candidate.fit.aim.map(aim_text) else transmission.beam.text()
  }
}
