import extra/tui
import ./schedule

const sample: Str = embed "../sample/b26.csv"

// Returns the frame that's on the screen after these keys are typed.
fn frame_after(keys: Str, size: (Int, Int) = (80, 24)) -> tui.Frame {
  var app = App.new(schedule.parse(sample)), session = ui.Session.new(size)
  session.send_keys(keys)
  session.render((edit provider) => with ui.View = edit provider { show(edit app) })
}

fn selection_after(keys: Str) -> Text { ui.highlighted_text(frame_after(keys)) }

test "the schedule is listed by frequency, and the arrows move through it" {
  expect selection_after("").contains("5850 2300-0500 MTWTFSS Gulf Coast Radio")
  expect selection_after("\x1b[B").contains("5875")
}
