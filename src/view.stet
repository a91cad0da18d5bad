// What the screen shows, and what each key does.
import extra/term_ui as ui
import ./app { App }

const columns = [
  ui.TableColumn { title: "kHz", width: :fixed(5), align: :right },
  ui.TableColumn { title: "UTC", width: :fixed(9) },
  ui.TableColumn { title: "Days", width: :fixed(7) },
  ui.TableColumn { title: "Station" },
  ui.TableColumn { title: "Language", width: :fixed(10) },
]

// This runs again after every key, so it changes the state only inside a handler.
pub fn show(edit app: App) {
  transmissions = app.transmissions.value
  app.selected = ui.table_list("list", columns, transmissions.size, app.selected, (row, column) => {
    transmission = transmissions[row]
    match column {
      0 => ui.label("{transmission.khz}", align: :right)
      1 => ui.label(transmission.airtime.hours_text())
      2 => ui.label(transmission.airtime.days_text())
      3 => ui.label(transmission.station)
      else => ui.label(transmission.language)
    }
  })

  if ui.is_pressed(:char('q'), mods: :ctrl, help: "quit") { ui.quit() }
  ui.key_help()
}
