import ./fixtures { schedule_of }
import ./keys { down, enter, escape }
import ./schedule
import ./screens { draw, letter, sample, screen_after, undated }

test "loading the same rows again, in any order, changes nothing on any screen" {
  backward = schedule_of(sample.lines()[1..].reversed().map(line => "{line}"))
  keys = each("", letter, "{letter}{enter}", "{undated}{enter}", "9410{enter}")
  twice = screen_after(keys, (120, 60), files: [sample, each(sample, backward[..])])
  expect twice.frame.runs() == screen_after(keys, (120, 60)).frame.runs()
}

test "Esc goes back to the same report and selection" {
  expect screen_after("{letter}{down}{enter}{escape}").text()
    == screen_after("{letter}{down}").text()
  expect screen_after("{letter}{down}{enter}{escape}").selection()
    == screen_after("{letter}{down}").selection()
}

test "Enter does nothing when nothing fits" {
  expect screen_after("1172{enter}").text() == screen_after("1172").text()
}

test "both screens are drawn at any size" {
  size = (each(1, 7, 30, 80, 300), each(1, 5, 24, 100))
  expect screen_after(each("{letter}", "{letter}{enter}", enter), size).frame.columns == size.0
}

type Step = type_in(Phrase) | press(u8)
type Phrase = Int where 0 <= it < phrases.size
type Steps = List<Step> where it.size <= 30

const phrases: [Str; 8] = ["9410", "31m", "eng", "23:45", "9999-12-31", "0000-01-01", "Apia", "é"]

// A panic in the view fails this too.
test "whatever is pressed, the selection is a candidate and the screen shows it" (steps: Steps) {
  var app = App.new(schedule.parse(sample)), session = ui.Session.new((80, 24))
  _ = draw(edit app, edit session)
  for step in steps {
    events = session.active_events()
    match step {
      :type_in(at) => session.send_keys("{phrases[at]}\t")
      :press(choice) => session.send_event(events[choice % events.size])
    }

    screen = draw(edit app, edit session)
    candidate = app.candidates.value.get(app.selected) else {
      expect app.candidates.value.is_empty()
      continue
    }

    shown = if app.opened is none { screen.selection() } else { screen.text().lines()[0] }
    expect shown.contains("{app.transmission(candidate.index).khz}")
  }
}
