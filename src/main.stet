// shortwave [--ours STATION]... SCHEDULE...
//
// Loads the schedules, and browses them on the terminal until the user quits.
import cli
import io
import screen_io { ScreenIo }
import system
import terminal
import extra/term_ui as ui
import ./app { App }
import ./schedule { Transmission }
import ./spelling
import ./view

// Browses shortwave schedules, and ranks the transmissions that a listener may have heard.
data Options {
  ours: List<Text>,  // our station's whole name; other stations lose 15 points
  schedules: Files,  // a season's schedule, as CSV
}

type Files = List<cli.File> where it.size > 0, "needs at least one file"

Options is cli.Cli { ours as "--ours STATION", schedules as "SCHEDULE" }

// How long the program has to finish after a signal such as SIGTERM.
const time_to_stop = 5s

// Returns none if any file can't be used, after printing all that's wrong with each.
fn load(files: [cli.File]) -> List<Transmission>? {
  var transmissions = List<Transmission>(), is_whole = true
  for file in files {
    loaded = schedule.parse(io.read_text(file.path())) catch e {
      match e {
        io.Error(error) => Log.line("shortwave: {error}")
        schedule.Refused(refused) => for mistake in refused.mistakes {
          Log.line(system.unquoted_line("{file.text()}:{mistake.line}: {mistake.message}"))
        }
      }

      is_whole = false
      continue
    }

    transmissions.append(loaded)
  }

  if is_whole { transmissions } else { none }
}

// Returns our names as the schedules spell them, or none after printing each that isn't in any.
fn find_ours(names: [Text], transmissions: [Transmission]) -> List<Text>? {
  var ours = List<Text>(), is_whole = true
  for name in names {
    spellings = spelling.of_station(name, transmissions)
    if spellings.is_empty() {
      Log.line("shortwave: no loaded schedule has the station {name}")
      is_whole = false
    }

    ours.append(spellings)
  }

  if is_whole { ours } else { none }
}

// Takes over the terminal, runs the view until it ends, and then puts the terminal back.
fn run_on_screen(edit app: App) -> ui.Ending {
  (ending, received) = terminal.full_screen(time_to_stop, screen => with ScreenIo = screen.io() {
    ui.run(edit app, (edit draft, edit provider) => with ui.View = edit provider {
      view.show(edit draft, Clock.now())
    })
  })

  // If a signal stopped the program, it exits by that signal once main has returned.
  if received is some(signal) { Signals.exit_with_signal(signal) }
  ending
}

fn main() -> u8 {
  options = cli.read<Options>("shortwave") catch e { return cli.report(e) }
  transmissions = load(options.schedules) else return 1
  ours = find_ours(options.ours, transmissions) else return 1
  var app = App.new(transmissions, ours)
  ending = run_on_screen(edit app) catch e {
    return io.report(1, "shortwave: can't use the terminal: {e}")
  }

  match ending {
    :quit => 0
    :interrupted => 130  // as a shell reports Ctrl-C
  }
}
