// Reads a CSV file's rows and cells, and catches the stray quotes and ditto marks in them.
//
// A bare " that's meant as a ditto mark opens a quoted cell, which takes in all that's before the
// next quote. That's valid CSV, but the cell gives itself away by beginning with the separator or
// the line break that came after the mark. If the next quote is in a later row, `Sheet.next_row`
// refuses the rows that ran together. If it's in the same row, `Sheet.cell` takes the pair for a
// ditto mark, as it does the marks that CSV leaves alone.
import csv
import unicode

const ditto_marks: [Str; 5] = [`"`, "''", "“", "”", "\u{3003}"]

pub data Mistake { line: Size, message: Text }

pub type Cell = written(Str) | ditto_mark

pub type Sheet {
  reader: csv.Reader,
  separator: csv.Separator,
  // The fewest cells that a good row has.
  least_cells: Size,
  // Once the text isn't valid CSV, the rows after it can't be told apart.
  is_broken: Bool = false,
}

pub fn Sheet.new(text: Str, least_cells: Size) -> Sheet {
  separator = csv.guess_separator(text)
  Sheet { reader: csv.reader(text, separator), separator, least_cells }
}

// Returns the first row's cells. An empty file has none.
pub fn Sheet.read_header(edit self) -> List<Text> {
  _ = @advance()
  @refuse_runaway_quote()
  @reader.row
}

// Moves to the next row that isn't empty, or returns false if there's none. It can be called again
// after it fails.
pub fn Sheet.next_row(edit self) -> Bool {
  while not @is_broken and @advance() {
    // Spreadsheets save an empty row as a line of separators. A row of ditto marks isn't one.
    if @reader.row.all(text => text.is_blank() and not @is_opened_by_mark(text)) { continue }
    @refuse_runaway_quote()
    return true
  }

  false
}

pub fn Sheet.cell_count(self) -> Size { @reader.row.size }

// What's written comes without the spaces around it.
pub fn Sheet.cell(self, at: Size) -> Cell {
  text = @reader.row[at]
  trimmed = unicode.trim(text)
  is_between_marks = @is_opened_by_mark(text)
    and text.cut_last(@separator).1 is some(last)
    and unicode.trim(last).is_empty()
  if is_between_marks or ditto_marks.has(trimmed) { :ditto_mark } else { :written(trimmed) }
}

// Returns a mistake in the row that was read last.
pub fn Sheet.mistake(self, take message: Text) -> Mistake {
  Mistake { line: @reader.line, message }
}

fn Sheet.advance(edit self) -> Bool {
  @reader.next() catch e {
    @is_broken = true

    // After a ditto mark the reader only fails at the next quote, which may be in a good row.
    @refuse_runaway_quote()
    fail Mistake { line: e.line, message: "{e.kind.message()}" }
  }
}

// Stray quotes that aren't ditto marks only leave a row of the right length by taking in a whole
// row's separators.
fn Sheet.refuse_runaway_quote(self) {
  for text in @reader.row {
    if not text.has('\n') { continue }
    if @is_opened_by_mark(text)
        or text.bytes.count(byte => byte == @separator) + 1 >= @least_cells {
      fail @mistake("a quote isn't closed until a later row")
    }
  }
}

// Whether the cell begins with a separator or a line break, after any spaces.
fn Sheet.is_opened_by_mark(self, text: Str) -> Bool {
  for char in text.chars {
    if char == Char(@separator) or char == '\n' { return true }
    if not char.is_space() { break }
  }

  false
}
