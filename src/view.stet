// What the screen shows, and what each key does.
import extra/term_ui as ui
import ./app { App }
import ./browse_view
import ./opened_view

// This runs again after every key, so it changes the state only inside a handler.
pub fn show(edit app: App, now: Moment) {
  if app.opened is some(opened) {
    opened_view.show(edit app, opened)
  } else {
    browse_view.show(edit app, now)
  }

  if ui.is_pressed(:char('q'), mods: :ctrl, help: "quit") { ui.quit() }

  // `key_help` leaves out the keys that the widgets handle themselves.
  widget_keys = if app.opened is none {
    "tab next field  ↑↓ choose  enter open"
  } else {
    "tab other list  ↑↓ scroll"
  }

  ui.row(gap: 2, () => {
    ui.label(widget_keys, style: ui.theme().muted)
    ui.key_help()
  })
}
