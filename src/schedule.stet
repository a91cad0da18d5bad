// Transmissions, and how each is read from the named columns of a schedule's row.
import ./airtime { Airtime }
import ./beam { Beam, Point }
import ./language
import ./season
import ./sheet { Mistake, Sheet }

// Schedules of international services often list long and medium wave too.
pub type Khz = Int where 100 <= it <= 30_000

pub data Transmission {
  khz: Khz,
  airtime: Airtime,
  station: Text,
  program: Text,
  language: Text,
  language_keys: List<Text>,
  site: Text,
  location: Point,
  beam: Beam,
}

// A schedule is refused whole, since a row that was skipped could be the one that a listener heard.
pub data Refused { mistakes: List<Mistake> }

// The row that the sheet is at, with the header's names for its cells.
type Row { names: [Text], sheet: read Sheet }

const columns = [
  "khz", "start", "end", "days", "season", "station", "program", "language", "site", "location",
  "beam",
]

pub fn parse(text: Str) -> List<Transmission> {
  var sheet = Sheet.new(text, columns.size)
  names = read_names(edit sheet) catch mistake { fail Refused { mistakes: [mistake] } }
  var transmissions = List<Transmission>(), mistakes = List<Mistake>()
  loop {
    has_row = sheet.next_row() catch mistake {
      mistakes.push(mistake)
      continue
    }

    if not has_row { break }
    transmissions.push(read_row(Row { names, sheet })) catch mistake { mistakes.push(mistake) }
  }

  if not mistakes.is_empty() { fail Refused { mistakes } }
  transmissions
}

// Returns the columns' names. Each one that's read is there just once. csv.named_reader would stop
// at a row of the wrong length, and refuse any repeated name.
fn read_names(edit sheet: Sheet) -> List<Text> {
  names = sheet.read_header().map(name => name.trim().lower_ascii())
  missing = columns.filter(column => not names.any(name => name == column))
  if not missing.is_empty() { fail sheet.mistake("the header lacks {missing.join(", ")}") }
  for column in columns {
    if names.count(name => name == column) > 1 {
      fail sheet.mistake("two columns are named {column}")
    }
  }

  names
}

fn read_row(row: Row) -> Transmission {
  if row.sheet.cell_count() != row.names.size {
    found = row.sheet.cell_count().with_noun("cell", "cells")
    fail row.sheet.mistake("it has {found}, but the header has {row.names.size}")
  }

  Transmission {
    khz: read_cell(row, "khz", "a whole number from 100 to 30000", parse_khz),
    airtime: read_airtime(row),
    station: cell(row, "station"),
    program: cell(row, "program"),
    language: cell(row, "language"),
    language_keys: read_cell(row, "language", "a name, or several with / between", parse_languages),
    site: cell(row, "site"),
    location: read_cell(row, "location", "like 52.3N 2.7W", beam.parse_point),
    beam: read_cell(row, "beam", "degrees from 0 to 360, or ND", beam.parse_beam),
  }
}

fn read_airtime(row: Row) -> Airtime {
  start = read_cell(row, "start", "a time such as 0530", airtime.parse_clock)
  end = read_cell(row, "end", "a time such as 0530", airtime.parse_end)
  scheduled = Airtime {
    weekdays: read_cell(row, "days", "like daily, Mon-Fri or Sat Sun", airtime.parse_weekdays),
    start,
    length: airtime.length_between(start, end),
    season: read_cell(row, "season", "like B26 or 2026-12-24..2026-12-26", season.parse),
  }

  if not scheduled.ever_airs() { fail row.sheet.mistake("none of its days is in its season") }

  scheduled
}

fn cell(row: Row, column: Str) -> Text {
  at = row.names.find_where(name => name == column) else panic("the header has every column")
  match row.sheet.cell(at) {
    :ditto_mark => fail row.sheet.mistake("{column} is only a ditto mark")
    :written("") => fail row.sheet.mistake("{column} is empty")
    :written(text) => text
  }
}

fn read_cell<T: Owned>(row: Row, column: Str, expected: Str, parse_cell: fn(Str) -> T?) -> T {
  text = cell(row, column)
  parse_cell(text) else fail row.sheet.mistake("{column} is \"{text}\", but should be {expected}")
}

fn parse_khz(text: Str) -> Khz? { Khz.of(try text.parse_digits(10)) }

fn parse_languages(text: Str) -> List<Text>? {
  keys = language.keys(text)
  if keys.is_empty() { none } else { keys }
}

// Returns the key of each language that any of them is in.
pub fn languages(transmissions: [Transmission]) -> List<Text> {
  var keys = Set<Text>()
  for transmission in transmissions { keys.extend(transmission.language_keys) }
  keys.keys()
}
