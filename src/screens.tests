// How the views' tests draw a screen, and read it back.
import extra/term_ui as ui
import extra/tui
import ./app { App }
import ./fixtures { noon_on }
import ./schedule
import ./view

pub const sample: Str = embed "../sample/b26.csv"

// README.md's example, and a letter like it that has no date.
pub const letter = "5880\tEnglish\t7:15pm\t8 Jan 2027\tNew York"
pub const undated = "5875\tEnglish\t7:15pm\t\tNew York"

// A size at which the list has its Program column, which `Screen.rows` reads.
pub const wide = (110, 30)

pub data Screen { frame: tui.Frame }

// Every test has these defaults unless it says otherwise. The clock is at 1200 UTC on `today`.
pub fn screen_after(
  keys: Str,
  size: (Int, Int) = (80, 24),
  today: Str = "2027-01-07",
  files: [Str] = [sample],
  ours: [Text] = [],
) -> Screen {
  var app = App.new(files.flat_map(file => schedule.parse(file)), ours)
  var session = ui.Session.new(size)
  session.send_keys(keys)
  draw(edit app, edit session, today)
}

pub fn draw(edit app: App, edit session: ui.Session, today: Str = "2027-01-07") -> Screen {
  frame = session.render((edit provider) => with ui.View = edit provider {
    view.show(edit app, noon_on(today))
  })

  Screen { frame }
}

pub fn Screen.text(self) -> Text { @frame.text() }

pub fn Screen.shows(self, text: Str) -> Bool { @text().contains(text) }

// Returns what's between the first `start` and the `end` after it.
pub fn Screen.between(self, start: Str, end: Str) -> Text? {
  (try @text().cut_text(start).1).cut_text(end).0
}

pub fn Screen.selection(self) -> Text { ui.highlighted_text(@frame) }

// Returns the style of the lowest text that has this in it.
pub fn Screen.style_of(self, text: Str) -> tui.Style {
  runs = @frame.runs().join([])
  (runs.last_where(run => run.text.contains(text)) else panic("{text} isn't shown")).style
}

// Returns the note in the form's row that has this title.
pub fn Screen.note_beside(self, title: Str) -> Text {
  rest = @between(title, "│") else panic("there's no field {title}")
  input_end = 24
  cut_out(rest, input_end, rest.char_count())
}

// Returns each row of the list, as in "100 5875 Letterbox, on air".
pub fn Screen.rows(self) -> List<Text> {
  text = @text()
  lines = text.lines()
  top = lines.find_where(line => cut_out(line, 1, 6) == "Score") else return []
  (program, spoken, when) = (
    column_of("Program", lines[top]),
    column_of("Language", lines[top]),
    column_of("When", lines[top]),
  )

  lines[top + 1..].filter(line => cut_out(line, 1, 6).to_int() is not none).map(line => {
    name = "{cut_out(line, 1, 6)} {cut_out(line, 7, 12)} {cut_out(line, program, spoken)}"
    "{name}, {cut_out(line, when, when + 10)}"
  })
}

// Returns the list's scores and frequencies, as in "100 9410, 86 9420".
pub fn Screen.scores(self) -> Text {
  @rows().map(row => row.words().list()[..2].join(" ")).join(", ")
}

fn column_of(title: Str, titles: Str) -> Int {
  (before, some(_)) = titles.cut_text(title) else panic("the screen is too narrow for {title}")
  before.char_count()
}

fn cut_out(line: Str, from: Int, to: Int) -> Text {
  chars = line.char_list()
  chars.first_items(to)[min(from, chars.size)..].map(char => "{char}").join("").trim()
}

// Returns the lines under "Same program on other frequencies", with single spaces.
pub fn Screen.other_frequencies(self) -> List<Text> {
  panel = @between("Same program", "╰") else panic("nothing was opened")
  panel.lines()[1..].map(line => line.words().filter(word => not is_frame(word)).join(" "))
}

// Whether it's a piece of a border or a scrollbar.
fn is_frame(word: Str) -> Bool { word is "│" | "┃" }

// Returns the bar of the timeline's row that has this name, or "" if there's no such row.
pub fn Screen.bar(self, name: Str) -> Text {
  text = @text()
  timeline = text.cut_text("Neighboring channels").1 else panic("there's no timeline")
  line = timeline.lines().first_where(line => line.contains(name)) else return ""
  line.trim_suffix("│").words().last() else ""
}
