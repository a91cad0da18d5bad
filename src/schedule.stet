// Transmissions, and the CSV files that they're loaded from.
import csv
import unicode
import ./airtime { Airtime }
import ./beam { Beam, Point }
import ./language
import ./repeats
import ./season

// Schedules of international services often list long and medium wave too.
pub type Khz = Int where 100 <= it <= 30_000

pub data Transmission {
  khz: Khz,
  airtime: Airtime,
  station: Text,
  program: Text,
  language: Text,
  language_keys: List<Text>,
  site: Text,
  location: Point,
  beam: Beam,
}

pub data Mistake { line: Size, message: Text }

// A schedule is refused whole, since a row that was skipped could be the one that a listener heard.
pub data Refused { mistakes: List<Mistake> }

type Row { names: [Text], cells: [Text], separator: csv.Separator }
type BadRow { message: Text }

const columns = [
  "khz", "start", "end", "days", "season", "station", "program", "language", "site", "location",
  "beam",
]

const ditto_marks: [Str; 5] = [`"`, "''", "“", "”", "\u{3003}"]
const runaway_quote = "a quote isn't closed until a later row"

pub fn parse(text: Str) -> List<Transmission> {
  separator = csv.guess_separator(text)
  var reader = csv.reader(text, separator)
  var transmissions = List<Transmission>(), mistakes = List<Mistake>()
  read_rows(edit reader, separator, edit transmissions, edit mistakes) catch e {
    // After a ditto mark the reader only fails at the next quote, which may be in a good row.
    mistakes.push(
      if may_hide_a_row(reader.row, separator) {
        Mistake { line: reader.line, message: runaway_quote }
      } else {
        Mistake { line: e.line, message: "{e.kind.message()}" }
      }
    )
  }

  if not mistakes.is_empty() { fail Refused { mistakes } }
  transmissions
}

// csv.named_reader would stop at a row of the wrong length, and refuse any repeated name.
fn read_rows(
  edit reader: csv.Reader,
  separator: csv.Separator,
  edit transmissions: List<Transmission>,
  edit mistakes: List<Mistake>,
) {
  _ = reader.next()
  names = read_header(reader.row, separator) catch bad {
    return mistakes.push(Mistake { line: reader.line, message: bad.message })
  }

  while reader.next() {
    // Spreadsheets save an empty row as a line of separators. A row of ditto marks isn't one.
    if reader.row.all(cell => cell.is_blank() and not begins_at_a_break(cell, separator)) {
      continue
    }

    transmission = read_row(Row { names, cells: reader.row, separator }) catch bad {
      mistakes.push(Mistake { line: reader.line, message: bad.message })
      continue
    }

    transmissions.push(transmission)
  }
}

// Returns the columns' names. Each one that's read is there just once.
fn read_header(cells: [Text], separator: csv.Separator) -> List<Text> {
  if may_hide_a_row(cells, separator) { fail BadRow { message: runaway_quote } }
  names = cells.map(name => name.trim().lower_ascii())
  missing = columns.filter(column => not names.any(name => name == column))
  if not missing.is_empty() {
    fail BadRow { message: "the header lacks {missing.join(", ")}" }
  }

  for column in columns {
    if names.count(name => name == column) > 1 {
      fail BadRow { message: "two columns are named {column}" }
    }
  }

  names
}

// A stray quote makes one valid cell of all that's before the next quote. After a ditto mark, that
// cell begins where the mark's own ended. Any other pair of stray quotes only leaves a row of the
// right length by taking in a whole row's separators.
fn may_hide_a_row(cells: [Text], separator: csv.Separator) -> Bool {
  cells.any(text => {
    text.has('\n')
      and (begins_at_a_break(text, separator)
        or text.bytes.count(byte => byte == separator) >= columns.size - 1)
  })
}

// Whether it begins with a separator or a line break, after any spaces.
fn begins_at_a_break(text: Str, separator: csv.Separator) -> Bool {
  for char in text.chars {
    if char == Char(separator) or char == '\n' { return true }
    if not char.is_space() { break }
  }

  false
}

// Two marks in one row are read as the quotes around a cell, which has a separator at each end.
fn is_ditto(text: Str, separator: csv.Separator) -> Bool {
  ditto_marks.has(unicode.trim(text))
    or (begins_at_a_break(text, separator)
      and text.cut_last(separator).1 is some(last)
      and unicode.trim(last).is_empty())
}

fn read_row(row: Row) -> Transmission {
  if may_hide_a_row(row.cells, row.separator) { fail BadRow { message: runaway_quote } }
  if row.cells.size != row.names.size {
    found = row.cells.size.with_noun("cell", "cells")
    fail BadRow { message: "it has {found}, but the header has {row.names.size}" }
  }

  Transmission {
    khz: read_cell(row, "khz", "a whole number from 100 to 30000", parse_khz),
    airtime: read_airtime(row),
    station: cell(row, "station"),
    program: cell(row, "program"),
    language: cell(row, "language"),
    language_keys: read_cell(row, "language", "a name, or several with / between", parse_languages),
    site: cell(row, "site"),
    location: read_cell(row, "location", "like 52.3N 2.7W", beam.parse_point),
    beam: read_cell(row, "beam", "degrees from 0 to 360, or ND", beam.parse_beam),
  }
}

fn read_airtime(row: Row) -> Airtime {
  start = read_cell(row, "start", "a time such as 0530", airtime.parse_clock)
  end = read_cell(row, "end", "a time such as 0530", airtime.parse_end)
  scheduled = Airtime {
    weekdays: read_cell(row, "days", "like daily, Mon-Fri or Sat Sun", airtime.parse_weekdays),
    start,
    length: airtime.length_between(start, end),
    season: read_cell(row, "season", "like B26 or 2026-12-24..2026-12-26", season.parse),
  }

  if not scheduled.ever_airs() { fail BadRow { message: "none of its days is in its season" } }

  scheduled
}

fn cell(row: Row, column: Str) -> Text {
  at = row.names.find_where(name => name == column) else panic("the header has every column")
  if is_ditto(row.cells[at], row.separator) {
    fail BadRow { message: "{column} is only a ditto mark" }
  }

  text = unicode.trim(row.cells[at])
  if text.is_empty() { fail BadRow { message: "{column} is empty" } }
  text
}

fn read_cell<T: Owned>(row: Row, column: Str, expected: Str, parse_cell: fn(Str) -> T?) -> T {
  text = cell(row, column)
  parse_cell(text) else fail BadRow { message: "{column} is \"{text}\", but should be {expected}" }
}

fn parse_khz(text: Str) -> Khz? { Khz.of(try text.parse_digits(10)) }

fn parse_languages(text: Str) -> List<Text>? {
  keys = language.keys(text)
  if keys.is_empty() { none } else { keys }
}

// Returns the key of each language that any of them is in.
pub fn languages(transmissions: [Transmission]) -> List<Text> {
  var keys = Set<Text>()
  for transmission in transmissions { keys.extend(transmission.language_keys) }
  keys.keys()
}
