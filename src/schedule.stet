// Transmissions, and the CSV files that they're loaded from.
import csv
import unicode
import ./airtime { Airtime }
import ./beam { Beam, Point }
import ./language
import ./season

// Schedules of international services often list long and medium wave too.
pub type Khz = Int where 100 <= it <= 30_000

pub data Transmission {
  khz: Khz,
  airtime: Airtime,
  station: Text,
  program: Text,
  language: Text,
  language_keys: List<Text>,
  site: Text,
  location: Point,
  beam: Beam,
}

pub data Mistake { line: Size, message: Text }

// A schedule is refused whole, since a row that was skipped could be the one that a listener heard.
pub data Refused { mistakes: List<Mistake> }

type BadCell { message: Text }

const columns = [
  "khz", "start", "end", "days", "season", "station", "program", "language", "site", "location",
  "beam",
]

pub fn parse(text: Str) -> List<Transmission> {
  var transmissions = List<Transmission>(), mistakes = List<Mistake>()
  read_rows(text, edit transmissions, edit mistakes) catch e {
    mistakes.push(Mistake { line: e.line, message: "{e.kind.message()}" })
  }

  if not mistakes.is_empty() { fail Refused { mistakes } }
  transmissions
}

fn read_rows(text: Str, edit transmissions: List<Transmission>, edit mistakes: List<Mistake>) {
  separator = csv.guess_separator(text)
  var reader = csv.named_reader(text, separator)
  reader.rename_columns(name => name.trim().lower_ascii())
  missing = columns.filter(column => not reader.names.any(name => name == column))
  if not missing.is_empty() {
    return mistakes.push(Mistake { line: 1, message: "the header lacks {missing.join(", ")}" })
  }

  if hides_a_row(reader.names, separator) {
    return mistakes.push(Mistake { line: 1, message: unclosed_quote })
  }

  while reader.next() {
    // Spreadsheets save an empty row as a line of separators.
    if reader.row.all(cell => cell.is_blank()) { continue }
    if hides_a_row(reader.row, separator) {
      mistakes.push(Mistake { line: reader.line, message: unclosed_quote })
      continue
    }

    transmission = read_row(reader) catch bad {
      mistakes.push(Mistake { line: reader.line, message: bad.message })
      continue
    }

    transmissions.push(transmission)
  }
}

const unclosed_quote = "a quote isn't closed until a later row"

// Two stray quotes in one column, such as ditto marks, make one valid cell of all that's between
// them. That cell has a line break, and the separators of at least one whole row.
fn hides_a_row(cells: [Text], separator: csv.Separator) -> Bool {
  cells.any(text => {
    text.has('\n') and text.bytes.count(byte => byte == separator) >= columns.size - 1
  })
}

fn read_row(row: csv.Reader) -> Transmission {
  Transmission {
    khz: read_cell(row, "khz", "a whole number from 100 to 30000", parse_khz),
    airtime: read_airtime(row),
    station: cell(row, "station"),
    program: cell(row, "program"),
    language: cell(row, "language"),
    language_keys: read_cell(row, "language", "a name, or several with / between", parse_languages),
    site: cell(row, "site"),
    location: read_cell(row, "location", "like 52.3N 2.7W", beam.parse_point),
    beam: read_cell(row, "beam", "degrees from 0 to 360, or ND", beam.parse_beam),
  }
}

fn read_airtime(row: csv.Reader) -> Airtime {
  start = read_cell(row, "start", "a time such as 0530", airtime.parse_clock)
  end = read_cell(row, "end", "a time such as 0530", airtime.parse_end)
  scheduled = Airtime {
    weekdays: read_cell(row, "days", "like daily, Mon-Fri or Sat Sun", airtime.parse_weekdays),
    start,
    length: airtime.length_between(start, end),
    season: read_cell(row, "season", "like B26 or 2026-12-24..2026-12-26", season.parse),
  }

  if not scheduled.ever_airs() {
    fail BadCell { message: "none of its days is in its season" }
  }

  scheduled
}

fn cell(row: csv.Reader, column: Str) -> Text {
  text = unicode.trim(row.get(column) else panic("the header has every column"))
  if text.is_empty() { fail BadCell { message: "{column} is empty" } }
  text
}

fn read_cell<T: Owned>(
  row: csv.Reader,
  column: Str,
  expected: Str,
  parse_cell: fn(Str) -> T?,
) -> T {
  text = cell(row, column)
  parse_cell(text) else fail BadCell { message: "{column} is \"{text}\", but should be {expected}" }
}

fn parse_khz(text: Str) -> Khz? { Khz.of(try text.parse_digits(10)) }

fn parse_languages(text: Str) -> List<Text>? {
  keys = language.keys(text)
  if keys.is_empty() { none } else { keys }
}

// Returns the key of each language that any of them is in.
pub fn languages(transmissions: [Transmission]) -> List<Text> {
  var keys = Set<Text>()
  for transmission in transmissions { keys.extend(transmission.language_keys) }
  keys.keys()
}
