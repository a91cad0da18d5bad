// The screen for one transmission: how it fits the report, where else its program is, and who is
// near it on the dial.
import extra/term_ui as ui
import extra/tui { Style }
import ./app { App }
import ./opened { Opened }
import ./related { Outlet, Slot }
import ./schedule { Transmission }
import ./time_formats
import ./timeline_view
import ./wording

pub fn show(edit app: App, opened: Opened) {
  summary(app.transmission(opened.candidate.index), opened)
  outlet_list(app, opened.outlets.value)
  timeline_view.show(app, opened)
  ui.autofocus("neighbors")
  if ui.is_pressed(:left, help: "earlier") { app.move_timeline(-1) }
  if ui.is_pressed(:right, help: "later") { app.move_timeline(1) }
  if ui.is_pressed(:escape, help: "back") { app.close() }
}

fn summary(transmission: Transmission, opened: Opened) {
  airtime = transmission.airtime
  ui.panel("{transmission.khz} kHz, {transmission.station}", padding: (1, 0), () => {
    ui.label("{transmission.program}, in {transmission.language}", style: Style { bold: true })
    ui.label(
      "{airtime.hours_text()} UTC {airtime.days_text()} in {airtime.season.name}, nearest {time_formats.universal_text(opened.airing.from)}"
    )
    ui.label(
      "From {transmission.site} ({transmission.location.text()}), beam {transmission.beam.text()}"
    )
    ui.text(wording.score_explained(opened.candidate.fit), style: Style { color: :green })
  })
}

fn outlet_list(app: App, outlets: [Outlet]) {
  ui.panel("Same program on other frequencies", padding: (1, 0), () => {
    if outlets.is_empty() { return ui.label("None for the rest of this season.") }
    ui.scroll_list("outlets", outlets.size, height: :fixed(min(outlets.size, 4)), at => {
      outlet_row(app.transmission(outlets[at].index), outlets[at].slot)
    })
  })
}

fn outlet_row(other: Transmission, slot: Slot) {
  ui.row(gap: 1, style: Style { dim: not slot.is_during() }, () => {
    ui.label("{other.khz}", align: :right, width: :fixed(5))
    ui.label("{other.airtime.hours_text()} {other.airtime.days_text()}")
    ui.label(slot_text(other, slot), width: :fixed(11))
    ui.label("{other.site}, beam {other.beam.text()}", width: :fill)
  })
}

fn slot_text(other: Transmission, slot: Slot) -> Text {
  match slot {
    :same_time => "same time"
    :overlapping => "overlaps"
    :other_time => "other time"
    :later_in_season => "from {time_formats.day_and_month_text(other.airtime.season.first_day)}"
  }
}
