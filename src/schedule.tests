import ./fixtures { airs, csv_row, header }

const good_row = csv_row()

fn mistakes_in(text: Str) -> List<Text> {
  _ = parse(text) catch e {
    return e.mistakes.map(mistake => "{mistake.line}: {mistake.message}")
  }

  []
}

// Returns the mistakes in a schedule of one row, in which `good` has been replaced with `bad`.
fn mistakes_with(good: Str, bad: Str) -> List<Text> {
  mistakes_in("{header}\n{good_row.replace(good, bad)}")
}

test "a row is read" {
  [read_back] = parse("{header}\n{good_row}\n") else panic("there's one row")
  expect read_back.khz == 9410 and read_back.station == "Meridian"
  expect read_back.program == "Letterbox" and read_back.site == "Kranji"
  expect read_back.airtime == airs("Fri", "2330", "0030", "B26")
  expect read_back.location.text() == "1.4N 103.7E" and read_back.beam == :directed(13)
  expect read_back.language == "English" and read_back.language_keys == ["english"]
}

test "a spreadsheet's habits are accepted" {
  saved = "\u{feff}{header.upper_ascii()},Notes\r\n{good_row},new\r\n,,,,,,,,,,,\r\n"
  expect parse(saved.replace(",", each("; ", ",", "\t"))) == parse("{header}\n{good_row}")
}

test "every bad row is reported, with its line" {
  rows = [good_row.replace("9410", "9.41"), "{good_row}", good_row.replace("Kranji", " ")]
  expect mistakes_in("{header}\n{rows.join("\n")}")
    == ["2: khz is \"9.41\", but should be a whole number from 100 to 30000", "4: site is empty"]
}

test "a frequency has to be in range" {
  expect mistakes_with("9410", each("100", "30000")).is_empty()
  expect mistakes_with("9410", each("99", "30001", "-9410", "99999999999999999999")).size == 1
}

test "times, days and seasons are checked" {
  expect mistakes_with("2330", "2400") == [`2: start is "2400", but should be a time such as 0530`]
  expect mistakes_with("0030", "30") == [`2: end is "30", but should be a time such as 0530`]
  expect mistakes_with("Fri", "5").size == 1
  expect mistakes_with("B26", "winter").size == 1
  expect mistakes_with("B26", "2027-01-09..2027-01-14") == ["2: none of its days is in its season"]
}

test "a site's location and its beam are checked" {
  expect mistakes_with("1.4N", "91N").size == 1
  expect mistakes_with("E,13", "E,north").size == 1
}

test "a row needs a language" { expect mistakes_with("English", "/").size == 1 }

test "a missing column or broken CSV is reported" {
  expect mistakes_in(header.replace("site,", "")) == ["1: the header lacks site"]
  expect mistakes_in("").size == 1
  expect mistakes_in("{header}\n{good_row}\n9410,\"open").map(it => it.cut(':').0) == ["3"]
}

type Column = Int where 0 <= it < 11

type Line =
  | good
  | blank
  | spaces
  | separators(Column)
  | emptied(Column)
  | cut_short(Column)
  | too_long

type Lines = List<Line> where it.size <= 8

fn line_text(line: Line) -> Text {
  var cells = good_row.split(',').map(text => "{text}")
  match line {
    :good => {}
    :blank => cells = []
    :spaces => cells = ["  "]
    :separators(column) => cells = List.filled(column + 1, "")
    :emptied(column) => cells[column] = ""
    :cut_short(column) => cells.truncate(max(column, 1))
    :too_long => cells.push("13")
  }

  cells.join(",")
}

test "every row is loaded, or else the bad ones are named" (lines: Lines) {
  text = "{header}\n{lines.map(line_text).join("\n")}"
  var bad = List<Text>()
  for at, line in lines {
    if line is :emptied(_) | :cut_short(_) | :too_long { bad.push("{at + 2}") }
  }

  expect mistakes_in(text).map(mistake => "{mistake.cut(':').0}") == bad
  if bad.is_empty() {
    expect parse(text).size == lines.count(line => line is :good)
  }
}

test "a row is accepted if its season has just one of its days, at either end" {
  expect mistakes_with(
    "B26",
    each("2027-01-08..2027-01-08", "2027-01-08..2027-01-14", "2027-01-09..2027-01-15"),
  ).is_empty()
}

test "ditto marks don't join two rows into one" {
  rows = [good_row.replace("Letterbox", `"`), good_row.replace("Letterbox", `"`)]
  expect mistakes_in("{header}\n{good_row}\n{rows.join("\n")}")
    == ["3: a quote isn't closed until a later row"]
}

// The last of its twelve cells is a note.
fn row_with(column: Size, cell_text: Str) -> Text {
  var cells = "{good_row},new".split(',').map(text => "{text}")
  cells[column] = cell_text.replace("…", cells[column])
  cells.join(",")
}

test "a file is refused wherever two stray quotes fall in its rows" {
  separator = each(",", ";", "\t")
  (opening, closing) = (each(`"`, `"…`), each(`"`, `…"`))
  between = "{good_row},new\n".repeat(each(0, 1))
  for first in 0..12 {
    for second in 0..12 {
      rows = "{row_with(first, opening)}\n{between}{row_with(second, closing)}"
      expect not mistakes_in("{header},notes\n{rows}".replace(",", separator)).is_empty()
    }
  }
}

// A `bare` mark was typed into the file, and a `saved` one into a spreadsheet.
table Mark    | text: Str {
  bare        | `"`
  saved       | `""""`
  apostrophes | "''"
  opening     | "“"
  closing     | "”"
  east_asian  | "\u{3003}"
}

// The eleven columns have one that's ignored on each side.
type WideColumn = Int where 0 <= it < 13

type Entry =
  | ditto(WideColumn)
  | spaced_ditto(WideColumn)
  | quoted_program
  | long_note
  | cut_after(WideColumn)

type Entries = List<Entry> where it.size <= 5
type MarkedRows = List<Entries> where it.size <= 4

fn wide_cells(entries: [Entry], mark: Mark) -> List<Text> {
  var cells = "1,{good_row},new".split(',').map(text => "{text}"), size = 13
  for entry in entries {
    match entry {
      :ditto(column) => cells[column] = mark.text
      :spaced_ditto(column) => cells[column] = "{mark.text} ".replace(`""" `, `"" "`)
      :quoted_program => cells[7] = `"The ""Big"" Show"`
      :long_note => cells[12] = "\"New,\nor so, we hear\n\""
      :cut_after(column) => size = column + 1
    }
  }

  cells[..size]
}

// Other marks may be in an ignored column, but a bare one is never valid CSV.
fn is_bad(cells: [Text], mark: Mark) -> Bool {
  if cells.size != 13 { return true }
  checked = if mark is :bare { cells } else { cells[1..12] }
  checked.any(text => text.replace(" ", "") == mark.text)
}

fn expect_named_or_whole(marked: [List<Entry>], mark: Mark, separator: Str, line_end: Str) {
  rows = marked.map(entries => wide_cells(entries, mark))
  lines = ["id,{header},notes\n"] + rows.map(cells => "{cells.join(",")}\n")
  text = lines.join("").replace(",", separator).replace("\n", line_end)
  if rows.find_where(cells => is_bad(cells, mark)) is some(bad) {
    line = lines[..bad + 1].join("").count("\n") + 1
    expect mistakes_in(text).first().map(mistake => "{mistake.cut(':').0}") == "{line}"
    return
  }

  plain = parse("{header}\n{good_row}")[0]
  expect parse(text) == marked.map(entries => {
    if entries.has(:quoted_program) {
      Transmission { ..plain, program: `The "Big" Show` }
    } else {
      plain
    }
  })
}

test "whatever its ditto marks, a file's first bad row is named, or it's loaded as written" (
  marked: MarkedRows,
) {
  for mark in Mark.all {
    for (separator, line_end) in [(",", "\n"), (";", "\r\n"), ("\t", "\r\n"), ("|", "\n")] {
      expect_named_or_whole(marked, mark, separator, line_end)
    }
  }
}

// Few drawn files have marks that pair up into a row of the right length.
test "two rows are named or loaded as written, whichever of their columns have ditto marks" {
  mark = each(Mark.all)
  for columns_marked in 1..1 << 13 {
    var entries = List<Entry>()
    for column in 0..13 {
      if ((columns_marked >> column) & 1) == 1 { entries.push(:ditto(column)) }
    }

    expect_named_or_whole([entries, entries], mark, ",", "\n")
  }
}

test "two ditto marks aren't a name, though another separator makes up the row's length" {
  separator = each(",", "\t")
  row = good_row.replace(
    "Meridian,Letterbox,English,Kranji",
    each(`",",English,Kranji,SG`, `",News,",Kranji,Pahang,SG`),
  )
  expect mistakes_in("{header}\n{row}".replace(",", separator))
    == ["2: station is only a ditto mark"]
}

test "ditto marks with only tabs or line breaks between them aren't an empty row" {
  (marks, between, lines) =
    each((2, "\t", "2"), (10, "\t", "2"), (2, "\n", "2"), (10, "\n", "2 4 6 8 10"))
  text = "{header.replace(",", "\t")}\n{List.filled(marks, `"`).join(between)}"
  expect mistakes_in(text).map(it => it.cut(':').0).join(" ") == lines
}

test "a quote in the header doesn't swallow the first row" {
  expect mistakes_in("{header},\"notes\n{good_row},new\"\n{good_row},new").size == 1
}

test "a name or a note may be quoted over several lines" {
  row = row_with(each(5, 6, 8, 11), "\"…,\nor so, we hear\"")
  expect parse("{header},notes\n{row}\n{row}").size == 2
}

test "a row with too many cells doesn't hide the mistakes after it" {
  rows = [good_row.replace("Fri", "Mon,Fri"), good_row.replace("Kranji", "")]
  expect mistakes_in("{header}\n{rows.join("\n")}").map(it => it.cut(':').0) == ["2", "3"]
}

test "other columns are ignored even if they share a name, and so is a line of spaces" {
  saved = each("{header},notes,Notes\n{good_row},new,\n", "{header}\n{good_row}\n  \n")
  expect mistakes_in(saved).is_empty()
}

test "a header may repeat any name but those that are read" {
  (before, after) = (each("", "notes", "x"), each("", "notes", "NOTES ", "beam", " KHZ"))
  text = "{before},{header},{after}\n1,{good_row},2"
  if after is "beam" | " KHZ" {
    expect mistakes_in(text).map(it => it.cut(':').0) == ["1"]
  } else {
    expect parse(text) == parse("{header}\n{good_row}")
  }
}

test "a mistake in the header is reported at its own line" {
  expect mistakes_in("\n\n{header.replace("site,", "")}") == ["3: the header lacks site"]
}
