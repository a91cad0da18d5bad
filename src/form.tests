import ./fixtures { instant, minute, now }

fn reading(typed: [(Field, Str)]) -> Reading {
  var form = Form {}
  for (field, text) in typed { form.texts[Int(field)] = text }
  form.read(["english"], now)
}

test "a blank form is an empty report" {
  blank = reading([(each(Field.all), " ")])
  expect blank.report == Report {}
    and blank.notes == Map.of_pairs([(Field.zone, Note.understood("UTC"))])
}

test "every field that can't be read is flagged and left out" {
  field = each(Field.all)
  expect reading([(field, "?")]).notes.get(field) is some(:problem(_))
  expect reading([(field, "?")]).report == Report {}
}

test "a time with no date is on the listener's today" {
  expect reading([(:time, "4:00")]).report.heard == [instant("2027-01-07 04:00")]
  tokyo = reading([(:time, "4:00"), (:zone, "Asia/Tokyo")])
  expect tokyo.report.heard == [instant("2027-01-07 19:00")]
  expect tokyo.notes.get(:date) == some(:understood("today, Friday 8 January 2027"))
}

test "a date with no time is the listener's whole day" {
  expect reading([(:date, "2027-01-08"), (:zone, "+9")]).report.heard
    == [Span { from: minute("2027-01-07 15:00"), to: minute("2027-01-08 15:00") }]
}

test "a time isn't matched if it can't be converted" {
  unconverted = reading([(:time, "19:00"), (each(Field.date, :place, :zone), "?")])
  expect unconverted.report.heard.is_empty() and unconverted.notes.get(:time) is some(:problem(_))
}

test "a city gives its zone unless one is typed, and a bare position gives none" {
  evening: List<(Field, Str)> = [(Field.time, "19:15"), (Field.date, "2027-01-08")]
  in_city = evening + [(Field.place, "New York")]
  expect reading(in_city).report.heard == [instant("2027-01-09 00:15")]
  expect reading(in_city + [(Field.zone, "UTC")]).report.heard == [instant("2027-01-08 19:15")]
  expect reading(evening + [(Field.place, "40.7N 74W")]).report.heard.is_empty()
}

test "the ends of the calendar are read" {
  date = each("0000-01-01", "9999-12-31")
  ends = reading([
    (:date, date),
    (:time, each("0:00", "23:59")),
    (:zone, each("+14", "-12", "Asia/Tokyo")),
  ])
  expect ends.report.heard.size == 1
}

test "any text in any field is noted" (field: Field, text: Text) {
  is_typed = not unicode.trim(text).is_empty()
  expect reading([(field, text)]).notes.has(field) == (is_typed or field == :zone)
}
