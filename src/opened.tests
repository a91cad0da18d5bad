import ./fixtures { airs, instant, listening_at, noon_on, now, on }
import ./form { Form }
import ./time_formats

fn opened(airtime: Airtime, listening: ListeningTime?) -> Opened {
  transmissions = [Transmission { ..on(9420), airtime }]
  Opened.new(ranking.rank(Report {}, transmissions)[0], transmissions, Report { listening }, now)
}

// Returns when the airing that's shown starts, and when the timeline does.
fn shown(airtime: Airtime, listening: ListeningTime?) -> Text {
  found = opened(airtime, listening)
  "{time_formats.universal_text(found.airing.from)}, {time_formats.universal_text(found.window.from)}"
}

// Berlin's clocks showed this at both 0030 and 0130 UTC.
fn twice() -> ListeningTime? { listening_at("02:30", "2026-10-25", "Berlin") }

fn shown_for_twice(start: Str, end: Str) -> Text {
  shown(airs("daily", start, end, "2026-10-01..2026-10-31"), twice())
}

test shown_for_twice {
  "0000", "0045" => "Sun 25 Oct 0000, Sat 24 Oct 2300"
  "0115", "0200" => "Sun 25 Oct 0115, Sun 25 Oct 0000"
  "0115", "0020" => "Sun 25 Oct 0115, Sun 25 Oct 0000"  // Saturday's is nearer to the first.
  "0140", "0025" => "Sat 24 Oct 0140, Sat 24 Oct 2300"
  "0135", "0020" => "Sun 25 Oct 0135, Sun 25 Oct 0000"
}

test "both times are marked, and a whole day isn't" {
  nightly = airs("daily", "0115", "0200")
  expect opened(nightly, twice()).marked
    == [instant("2026-10-25 00:30"), instant("2026-10-25 01:30")]
  expect opened(nightly, friday()).marked.is_empty()
}

fn friday() -> ListeningTime? { listening_at("", "2027-01-08") }

test "the timeline is around the listener's time, even if the transmission was off then" {
  expect shown(airs("Sat", "1800", "1900"), listening_at("18:29", "2027-01-08"))
    == "Sat 9 Jan 1800, Fri 8 Jan 1600"
}

test "with a date and no time, it's around that day's airing" {
  expect shown(airs("daily", "1800", "1900"), friday()) == "Fri 8 Jan 1800, Fri 8 Jan 1600"
  expect shown(airs("Thu", "2000", "0300"), friday()) == "Thu 7 Jan 2000, Thu 7 Jan 2200"
}

test "with neither, it's around the airing that's nearest to now" {
  expect shown(airs("daily", "0600", "0700"), none) == "Fri 8 Jan 0600, Fri 8 Jan 0400"
  expect shown(airs("daily", "1200", "1300"), none) == "Thu 7 Jan 1200, Thu 7 Jan 1100"
  expect shown(airs("daily", "1200", "1230"), none) == "Thu 7 Jan 1200, Thu 7 Jan 1000"
  expect shown(airs("daily", "0000", "2400"), none) == "Thu 7 Jan 0000, Thu 7 Jan 1700"
  expect shown(airs("Mon", "1200", "1300", "A27"), none) == "Mon 29 Mar 1200, Mon 29 Mar 1000"
}

test "a nightly broadcast opens on the date that was typed, and not on the night before" {
  expect shown(airs("daily", "2330", "0030"), friday()) == "Fri 8 Jan 2330, Fri 8 Jan 2200"
}

// It's 2315 UTC until New York's clocks go back on 1 November, and 0015 UTC after that.
fn autumn_week() -> ListeningTime? {
  listening_at("7:15pm", "", "New York", noon_on("2026-11-03"))
}

fn shown_for_week(days: Str, start: Str, end: Str) -> Text {
  shown(airs(days, start, end), autumn_week())
}

test shown_for_week {
  "daily", "2300", "0100"   => "Tue 3 Nov 2300, Tue 3 Nov 2200"
  "Wed Thu", "2300", "0100" => "Thu 29 Oct 2300, Thu 29 Oct 2100"
  "daily", "2300", "0015"   => "Sat 31 Oct 2300, Sat 31 Oct 2100"  // Later, it had just ended.
  "daily", "2320", "2400"   => "Sat 31 Oct 2320, Sat 31 Oct 2100"  // in 5m, and later 15m ago
  "daily", "2330", "2400"   => "Tue 3 Nov 2330, Tue 3 Nov 2200"    // in 15m, and later 15m ago
  "Thu Fri", "2200", "2300" => "Fri 30 Oct 2200, Fri 30 Oct 2100"
}

test "each of the week's times is marked, so that the timeline can be moved to it" {
  expect opened(airs("daily", "2300", "0100"), autumn_week()).marked == [
    instant("2026-10-28 23:15"),
    instant("2026-10-29 23:15"),
    instant("2026-10-30 23:15"),
    instant("2026-10-31 23:15"),
    instant("2026-11-02 00:15"),
    instant("2026-11-03 00:15"),
    instant("2026-11-04 00:15"),
  ]
}

// The listener is in New York, five hours behind UTC in January.
fn shown_for_rough(hours: Str, time: Str, date: Str) -> Text {
  [days, start, end] = hours.words().list() else panic("{hours} aren't days and hours")
  transmissions = [Transmission { ..on(9420), airtime: airs(days, start, end) }]
  report = Form { texts: ["", "", time, date, "New York", ""] }.read([], now).report
  found = Opened.new(ranking.rank(report, transmissions)[0], transmissions, report, now)
  "{time_formats.universal_text(found.airing.from)}, {time_formats.universal_text(found.window.from)}"
}

test shown_for_rough {
  // Of readings that fit equally well, it's the latest.
  "daily 0000 2400", "8:45", "Tue"          => "Wed 6 Jan 0000, Wed 6 Jan 0000"
  "daily 0000 2400", "1:15-1:45am", "1 Nov" => "Sun 1 Nov 0000, Sun 1 Nov 0400"
  "daily 1400 0130", "8:45", "Tue"          => "Tue 5 Jan 1400, Wed 6 Jan 0000"  // in 15m, and later 15m ago

  // A range fits best where it was on for longest, and a part of the day wherever it was on.
  "daily 1200 0059", "7-8", "Tue"           => "Tue 5 Jan 1200, Tue 5 Jan 1000"
  "Mon 1600 1100", "0500-1200", ""          => "Mon 4 Jan 1600, Tue 5 Jan 0800"  // an hour on each day
  "Mon 1100 1030", "0500-1200", ""          => "Mon 4 Jan 1100, Mon 4 Jan 0900"
  "Mon 1100 1030", "morning", ""            => "Mon 4 Jan 1100, Tue 5 Jan 0800"

  // It's at the first minute in which it was on, or else at the end that came nearer.
  "daily 0000 2400", "evening", "Tue"       => "Tue 5 Jan 0000, Tue 5 Jan 2000"
  "daily 1800 1900", "morning", "Tue"       => "Tue 5 Jan 1800, Tue 5 Jan 1500"
  "daily 0800 0900", "morning", "Tue"       => "Tue 5 Jan 0800, Tue 5 Jan 0800"
  "daily 1729 0930", "morning", "Tue"       => "Tue 5 Jan 1729, Tue 5 Jan 1500"  // 30m ago, and in 30m

  // It's the reading that makes it "wrong day", though the other is nearer to its airing.
  "Wed 1330 1400", "8:45", "Tue"            => "Wed 6 Jan 1330, Tue 5 Jan 1200"
  "Tue 0130 0200", "8:45", "Tue"            => "Tue 5 Jan 0130, Wed 6 Jan 0000"
}
