// A chart of who is on the air around the opened transmission, with time running across it.
import extra/term_ui as ui
import extra/tui { Run, Style }
import ./airtime { Airtime, Span }
import ./app { App }
import ./opened { Opened, timeline_hours }
import ./schedule { Transmission }
import ./time_formats

// Each of these divides an hour into whole minutes.
const cells_in_an_hour = [30, 20, 12, 6]
const narrowest_name = 24
const widest_name = 48
const scrollbar_width = 2

// Where things go at one size of screen. `marked` has the minutes that the listener may have meant.
data Scale { window: Span, cell_minutes: Int, name_width: Size, marked: List<Span> }

pub fn show(app: App, opened: Opened) {
  title = "Neighboring channels, from {time_formats.universal_text(opened.window.from)} UTC"
  ui.panel(title, height: :fill, () => ui.with_size((columns, _) => {
    scale = Scale.new(opened, columns)
    chart_row(scale, "", ruler(scale), Style { bold: true })

    // The opened one stays in sight, however crowded the band is.
    transmission = app.transmission(opened.candidate.index)
    chart_row(scale, name(transmission), bar(scale, transmission.airtime), Style {
      color: :green,
      bold: true,
    })

    neighbors = opened.neighbors.value
    if neighbors.is_empty() { return ui.label("Nothing else is on the air near it.") }
    ui.scroll_list("neighbors", neighbors.size, at => {
      other = app.transmission(neighbors[at])
      style = Style { color: if other.khz == transmission.khz { :red } else { :usual } }
      chart_row(scale, name(other), bar(scale, other.airtime), style)
    })
  }))
}

fn Scale.new(opened: Opened, columns: Size) -> Scale {
  room = columns - scrollbar_width - 1
  hour_width =
    cells_in_an_hour.filter(cells => cells * timeline_hours + narrowest_name <= room).max() else 6
  Scale {
    window: opened.window,
    cell_minutes: 60 / hour_width,
    name_width: (room - hour_width * timeline_hours).clamp(5, widest_name),
    marked: opened.marked,
  }
}

fn Scale.cells(self) -> List<Span> {
  List.filled_by((@window.to - @window.from) / @cell_minutes, at => {
    Span { from: @window.from + at * @cell_minutes, to: @window.from + (at + 1) * @cell_minutes }
  })
}

fn name(transmission: Transmission) -> Text {
  "{"{transmission.khz}".pad_start(5)} {transmission.station}, {transmission.language}"
}

fn chart_row(scale: Scale, title: Str, take runs: List<Run>, style: Style) {
  ui.row(gap: 1, style: style, () => {
    ui.label(title, width: :fixed(scale.name_width))
    ui.styled_text(runs, wraps: false)
  })
}

fn ruler(scale: Scale) -> List<Run> {
  List.filled_by(timeline_hours, hour => {
    Run {
      text: "╷{airtime.clock_text(scale.window.from + hour * 60)}".pad_end(60 / scale.cell_minutes),
    }
  })
}

// The listener's time has shapes of its own, so that it shows without color. Its cell says whether
// the station was on in those very minutes.
fn bar(scale: Scale, scheduled: Airtime) -> List<Run> {
  scale.cells().map(cell => {
    heard = scale.marked.filter(span => span.overlaps(cell))
    if not heard.is_empty() {
      was_on = heard.any(span => {
        scheduled.is_on(Span { from: max(span.from, cell.from), to: min(span.to, cell.to) })
      })

      return Run { text: if was_on { "█" } else { "│" }, style: Style { color: :yellow } }
    }

    if scheduled.is_on(cell) {
      Run { text: "■" }
    } else {
      Run { text: "·", style: Style { dim: true } }
    }
  })
}
