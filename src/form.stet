// What the staff type from a listener's letter, and the report that's read from it.
import unicode
import ./language { Guess }
import ./ranking { Report }
import ./tuning { Tuning }

pub table Field | title: Str  | example: Str {
  frequency     | "Frequency" | "9420, 9.4, 31m"
  language      | "Language"  | "any"
}

// It has a text for each Field, in order.
pub data Form { texts: List<Text> = List.filled(Field.all.size, "") }

// How a field was taken. One that has a problem is left out of the report.
pub type Note = understood(Text) | problem(Text)

pub data Reading { report: Report = Report {}, notes: Map<Field, Note> = Map() }

// Returns none if the field is blank.
fn Form.typed(self, field: Field) -> Str? {
  text = unicode.trim(@texts[Int(field)])
  if text.is_empty() { none } else { text }
}

// `languages` are the keys of those in the schedules.
pub fn Form.read(self, languages: [Text]) -> Reading {
  var notes = Map<Field, Note>()
  report = Report { tuning: @read_tuning(edit notes), guess: @read_language(languages, edit notes) }
  Reading { report, notes }
}

fn Form.read_tuning(self, edit notes: Map<Field, Note>) -> Tuning? {
  parsed = tuning.parse(try @typed(:frequency))
  notes[:frequency] = match parsed {
    some(found) => :understood(found.text())
    none => :problem("try 9420, 9.4, 9400-9500 or 31m")
  }

  parsed
}

fn Form.read_language(self, languages: [Text], edit notes: Map<Field, Note>) -> Guess? {
  guess = language.guess(try @typed(:language), languages)
  notes[:language] = match guess {
    some(found) => :understood(found.text())
    none => :problem("no schedule has that language")
  }

  guess
}
