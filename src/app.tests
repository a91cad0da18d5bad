// Compares the whole way from a schedule's text and a typed report to the list with a plain model,
// which writes out every minute that's on the air.
import time { Date }
import zone
import ./airtime { MinuteOfDay }
import ./clock_model { Clocks, Night, exact_time, typed_time }
import ./fixtures { airs, language_names, minute, now, on }
import ./written_time

type Days = mon | tue | wed | thu | fri | sat | sun | daily
type Spoken = spanish | portuguese | english
type Channel = Int where 0 <= it <= 14
type HalfHour = Int where 0 <= it < 48
type Degrees = Int where 0 <= it < 360

data Row {
  channel: Channel,
  start: HalfHour,
  end: HalfHour,
  days: Days,
  spoken: Spoken,
  beam: Degrees,
  is_ours: Bool,
}

type Rows = List<Row> where it.size <= 8

// The listener's `day` and `time` are on their own clock, and `typed_at` is in universal time.
data Letter {
  channel: Channel,
  spoken: Spoken,
  day: Int?,
  time: Int?,
  typed_at: Int,
  place: Text,
  zone: Text,
}

// The season's ten days begin on `first_day`. Every site is due south of the listener.
data World { first_day: Int, site: Text, clocks: Clocks }

// Each row's station is its position.
fn schedule_text(rows: [Row], world: World) -> Text {
  season = "{Date.from_day_number(world.first_day)}..{Date.from_day_number(world.first_day + 9)}"
  var text = "station,khz,start,end,days,language,beam,season,program,site,location\n"
  for at, row in rows {
    text.add(
      "{at},{9400 + row.channel * 5},{typed_time(row.start * 30)},{typed_time(row.end * 30)},"
    )
    text.add("{row.days.name},{row.spoken.name},{row.beam},{season},News,Site,{world.site}\n")
  }

  text
}

fn minutes_on(row: Row, world: World) -> Set<Int> {
  var minutes = Set<Int>()
  for day in world.first_day..=world.first_day + 9 {
    if row.days != :daily and Date.from_day_number(day).weekday() != Int(row.days) + 1 { continue }
    var at = day * 1440 + row.start * 30
    loop {
      _ = minutes.add(at)
      at += 1
      if at % 1440 == row.end * 30 { break }
    }
  }

  minutes
}

// Returns none if it wasn't on near any minute that was heard.
fn lost_for_time(minutes: Set<Int>, heard: [Int], has_date: Bool) -> Int? {
  if heard.is_empty() or heard.any(at => minutes.has(at)) { return 0 }
  ends = if has_date { [heard[0], heard[heard.size - 1]][..] } else { heard }
  for gap in 0..=90 {
    if ends.any(at => minutes.has(at + gap) or minutes.has(at - 1 - gap)) { return 36 + gap / 15 }
  }

  if not has_date { return none }
  if heard.any(at => minutes.has(at - 1440) or minutes.has(at + 1440)) { 45 } else { none }
}

data Scored { at: Size, lost: Int, khz_off: Int, for_language: Int, was_off: Bool }

// Takes them in order, but one that was off waits for each that was on in as good a language.
fn on_air_first(take waiting: List<Scored>) -> List<Scored> {
  var listed = List<Scored>()
  while waiting.find_where(row => not must_wait(row, waiting)) is some(next) {
    listed.push(waiting.remove(next))
  }

  listed
}

fn must_wait(row: Scored, waiting: [Scored]) -> Bool {
  row.was_off and waiting.any(other => not other.was_off and other.for_language <= row.for_language)
}

// Returns the rows in the order that README.md and NOTES.md describe, each with its score.
fn expected_list(
  rows: [Row],
  letter: Letter,
  world: World,
  heard: [Int],
  ours: [Text],
) -> List<(Text, Int)> {
  // English is known only if a schedule has it, since nothing else sounds like it.
  is_language_used = letter.spoken != :english or rows.any(row => row.spoken == :english)
  var found = List<Scored>()
  for at, row in rows {
    khz_off = (row.channel - letter.channel).abs() * 5
    if khz_off > 50 { continue }
    for_time = lost_for_time(minutes_on(row, world), heard, letter.day is not none) else continue
    for_language = if row.spoken == letter.spoken or not is_language_used {
      0
    } else if row.spoken != :english and letter.spoken != :english {
      10
    } else {
      50
    }

    if for_language == 50 and (for_time > 0 or heard.is_empty()) { continue }
    for_beam = min(min(row.beam, 360 - row.beam), 90) / 6
    for_station = if ours.is_empty() or row.is_ours { 0 } else { 15 }
    lost = khz_off * 2 / 5 + for_language + for_time + for_beam + for_station
    found.push(Scored { at, lost, khz_off, for_language, was_off: for_time > 0 })
  }

  found.sort_by(row => (row.lost, row.khz_off, rows[row.at].channel, rows[row.at].start))
  on_air_first(found).map(row => ("{row.at}", 100 - row.lost))
}

fn compare_with_model(rows: [Row], letter: Letter, world: World) {
  var ours = List<Text>()
  for at, row in rows {
    if row.is_ours { ours.push("{at}") }
  }

  compare_as([], rows, letter, world)
  compare_as(ours, rows, letter, world)
}

fn compare_as(ours: [Text], rows: [Row], letter: Letter, world: World) {
  var app = App.new(schedule.parse(schedule_text(rows, world)), ours)
  typed_at = Moment.from_ms(letter.typed_at * 60_000)
  app.set_field(:frequency, "{9400 + letter.channel * 5}", typed_at)
  app.set_field(:language, letter.spoken.name, typed_at)
  if letter.time is some(hour) { app.set_field(:time, exact_time(hour), typed_at) }
  if letter.day is some(day) {
    app.set_field(
      :date,
      zone.format("%-d %b %Y", Date.from_day_number(day).start_of_day()),
      typed_at,
    )
  }

  app.set_field(:place, letter.place, typed_at)
  app.set_field(:zone, letter.zone, typed_at)

  heard = world.clocks.minutes_meant(letter.day, letter.time, letter.typed_at)
  listed = app.candidates.value.map(
    found => ("{app.transmission(found.index).station}", found.fit.score())
  )
  expect listed == expected_list(rows, letter, world, heard, ours)

  days = heard.flat_map(at => [at / 1440 - 1, at / 1440])
  uncovered = days.filter(day => rows.is_empty() or not (0 <= day - world.first_day < 10))
  expect app.uncovered_day == uncovered.max()
}

// It's counted from the season's first day, and reaches two days before it and eight past its last.
type SeasonDay = Int where -2 <= it <= 17
type QuarterHours = Int where -48 <= it <= 56

// What the listener left out. With no date, the letter is matched by the day on which it's typed.
type Omitted = nothing | date | time | both

fn leaving_out(omitted: Omitted, take letter: Letter) -> Letter {
  if omitted is :date | :both { letter.day = none }
  if omitted is :time | :both { letter.time = none }
  letter
}

test "the list agrees with a plain model" (
  rows: Rows,
  channel: Channel,
  spoken: Spoken,
  season_day: SeasonDay,
  hour: MinuteOfDay,
  typed_hour: MinuteOfDay,
  east: QuarterHours,
) {
  ahead = east * 15
  world = World {
    first_day: minute("2027-01-05 00:00") / 1440,
    site: "0N 0E",
    clocks: Clocks { before: ahead, after: ahead, change: 0 },
  }

  day = world.first_day + season_day
  sign = if east < 0 { "-" } else { "+" }
  letter = Letter {
    channel,
    spoken,
    day,
    time: hour,
    typed_at: day * 1440 + typed_hour - ahead,
    place: "40N 0E",
    zone: if east % 4 == 0 { "{sign}{east.abs() / 4}" } else { "{sign}{typed_time(ahead.abs())}" },
  }

  for omitted in Omitted.all {
    compare_with_model(rows, leaving_out(omitted, letter), world)
  }
}

// Few rows of the other tests are near the listener's time, so ours seldom have to wait there.
test "the list agrees with a plain model when ours have just ended, and others are on" (
  rows: Rows,
  channel: Channel,
  spoken: Spoken,
) {
  day = minute("2027-01-05 00:00") / 1440
  world = World { first_day: day, site: "0N 0E", clocks: Clocks { before: 0, after: 0, change: 0 } }
  letter = Letter {
    channel,
    spoken,
    day,
    time: 19 * 60,
    typed_at: day * 1440,
    place: "40N 0E",
    zone: "UTC",
  }

  near =
    rows.map(row => Row { ..row, days: :daily, start: 36, end: if row.is_ours { 38 } else { 40 } })
  compare_with_model(near, letter, world)
}

// In quarter hours from what the clocks showed as they were changed.
type NearChange = Int where -6 <= it <= 6
type DaysLater = Int where 0 <= it <= 7

test "the list agrees with a plain model in a city whose clocks change that night" (
  rows: Rows,
  channel: Channel,
  spoken: Spoken,
  season_day: SeasonDay,
  night: Night,
  quarters: NearChange,
  days_later: DaysLater,
) {
  clocks = night.clocks()
  world = World {
    first_day: clocks.change / 1440 - season_day,
    site: "80S {night.longitude}",
    clocks,
  }

  wall = clocks.change + clocks.before + quarters * 15
  letter = Letter {
    channel,
    spoken,
    day: wall / 1440,
    time: wall % 1440,
    typed_at: clocks.change + days_later * 1440,
    place: night.city,
    zone: "",
  }

  for omitted in Omitted.all {
    compare_with_model(rows, leaving_out(omitted, letter), world)
  }
}

// The ways to write a rough time. `either_range` has no am or pm, and `exact_range` ends in one.
type Wording = hour | either_range | exact_range | morning | afternoon | evening | night
type RangeLength = Int where 1 <= it < 720

// Its readings begin at `starts` on the listener's clock.
data Rough { typed: Text, starts: List<Int>, length: Int, is_range: Bool = false }

fn twelve_hour(time: Int) -> Text { "{(time / 60 + 11) % 12 + 1}:{(time % 60).zero_pad(2)}" }

fn rough_time(wording: Wording, start: Int, length: Int) -> Rough {
  both: List<Int> = [start % 720, start % 720 + 720]
  end = (start + length) % 1440
  range = "{twelve_hour(start)}-{twelve_hour(end)}"
  match wording {
    :hour => Rough { typed: twelve_hour(start), starts: both, length: 1 }
    :either_range => Rough { typed: range, starts: both, length, is_range: true }
    :exact_range => Rough {
      typed: "{range}{if end < 720 { "am" } else { "pm" }}",
      starts: [start],
      length,
      is_range: true,
    }
    :morning => Rough { typed: "morning", starts: [300], length: 420 }
    :afternoon => Rough { typed: "afternoon", starts: [720], length: 360 }
    :evening => Rough { typed: "evening", starts: [1020], length: 360 }
    :night => Rough { typed: "night", starts: [1260], length: 480 }
  }
}

// Returns each reading's universal minutes, earliest first.
fn readings_of(rough: Rough, days: [Int], clocks: Clocks) -> List<List<Int>> {
  days.flat_map(day => rough.starts.flat_map(start => {
    times = List.filled_by(rough.length, at => clocks.first_and_last(day * 1440 + start + at))
    both: List<List<Int>> = [times.map(pair => pair.0), times.map(pair => pair.1)]
    if both[0] == both[1] { [both[0]] } else { both }
  }))
}

// Returns -1 if it was on in that minute, and otherwise the nearest miss as the list shows it.
fn missed_at(minutes: [Int], at: Int) -> Int? {
  next = minutes.partition_point(other => other < at)
  if minutes.get(next) == at { return -1 }
  [minutes.get(next).map(start => start - at), minutes.get(next - 1).map(last => at - last - 1)]
    .filter_map(gap => gap)
    .min()
}

// How a row fits one reading. The lowest `order` fits best.
data Verdict { order: (Int, Int), points: Int, is_partly_on: Bool = false, opens_at: Int }

// `minutes` are those in which it's on, in order. Returns none if it wouldn't be listed.
fn verdict(minutes: [Int], reading: [Int], rough: Rough, has_date: Bool) -> Verdict? {
  on_in = reading.filter(at => missed_at(minutes, at) == -1)
  off = if rough.is_range { reading.size - on_in.size } else { 0 }
  extra = (10 * off + reading.size - 1) / reading.size
  if on_in.min() is some(first) {
    return Verdict { order: (0, off), points: extra, is_partly_on: off > 0, opens_at: first }
  }

  gap = try reading.filter_map(at => missed_at(minutes, at)).min()
  opens_at = try reading.filter(at => missed_at(minutes, at) == gap).max()
  if gap <= 90 {
    return Verdict { order: (1, gap), points: 36 + gap / 15 + extra, opens_at }
  }

  is_a_day_out =
    reading.any(at => missed_at(minutes, at - 1440) == -1 or missed_at(minutes, at + 1440) == -1)
  if has_date and is_a_day_out {
    Verdict { order: (2, 0), points: 45 + extra, opens_at }
  } else {
    none
  }
}

type Dating = undated | weekday | yearless | full
type NearSeason = Int where -2 <= it <= 11
type ThisWeek = Int where 0 <= it < 7

test "a rough time and date agree with a plain model, in the list and when they're opened" (
  rows: Rows,
  night: Night,
  season_day: NearSeason,
  quarters: NearChange,
  early_by: RangeLength,
  length: RangeLength,
  days_later: ThisWeek,
  dating: Dating,
) {
  clocks = night.clocks()
  world = World { first_day: clocks.change / 1440 - season_day, site: "0N 0E", clocks }
  wall = clocks.change + clocks.before + quarters * 15 - early_by % length
  (day, today) = (wall / 1440, wall / 1440 + days_later)
  typed_at = Moment.from_ms(clocks.first_and_last(today * 1440 + 720).0 * 60_000)
  pattern = ["", "%A", "%-d %b", "%a %-d %b %Y"][Int(dating)]
  days: List<Int> = if dating is :undated { List.filled_by(7, at => today - 6 + at) } else { [day] }

  var app = App.new(schedule.parse(schedule_text(rows, world)))
  app.set_field(:place, night.city, typed_at)
  app.set_field(:date, zone.format(pattern, Date.from_day_number(day).start_of_day()), typed_at)
  airing_minutes = rows.map(row => minutes_on(row, world).keys().sorted())
  for wording in Wording.all {
    rough = rough_time(wording, wall % 1440, length)
    app.set_field(:time, rough.typed, typed_at)
    readings = readings_of(rough, days, clocks)
    report = app.reading.report
    expect report.rough?.readings.map(spans => written_time.minutes_of(spans)) == readings
    expect written_time.minutes_of(report.heard) == Set.of(readings.join([])).keys().sorted()
    for at, minutes in airing_minutes {
      verdicts =
        readings.filter_map(reading => verdict(minutes, reading, rough, dating is not :undated))
      expect_row(edit app, "{at}", verdicts.reversed().min_by(found => found.order), typed_at)
    }

    needed =
      Set.of(readings.join([]).map(at => at / 1440)).keys().flat_map(heard => [heard - 1, heard])
    expect app.uncovered_day
      == needed.filter(heard => rows.is_empty() or not (0 <= heard - world.first_day < 10)).max()
  }
}

fn expect_row(edit app: App, station: Str, expected: Verdict?, typed_at: Moment) {
  row = app.candidates.value.find_where(found => app.transmission(found.index).station == station)
  expect (row is none) == (expected is none)
  best = expected else return
  app.selected = row else return
  fit = app.candidates.value[app.selected].fit
  expect fit.score() + fit.beam_penalty() == 100 - best.points
  expect fit.is_partly_on() == best.is_partly_on and fit.is_off_air() == (best.order.0 > 0)

  app.open(typed_at)
  shown = app.opened else panic("it's listed")
  expect shown.window.from == (best.opens_at + 30) / 60 * 60 - 120
  expect shown.airing.has(best.opens_at) == (best.order.0 == 0)
}

test "between equal scores the nearer frequency is first, then the lower, then the earlier start" {
  rows: List<(schedule.Khz, Str)> = [
    (9010, "0500"),
    (9005, "1800"),
    (8995, "1900"),
    (9005, "0600"),
    (8995, "0700"),
  ]
  var app = App.new(rows.map(((khz, start)) => {
    Transmission { ..on(khz), airtime: airs("daily", start, "2000") }
  }))

  app.set_field(:frequency, "9", now)
  expect app.candidates.value.all(found => found.fit.score() == 99)
  listed = app.candidates.value.map(found => {
    "{app.transmission(found.index).khz} {app.transmission(found.index).airtime.hours_text()}"
  })

  expect listed
    == ["8995 0700-2000", "8995 1900-2000", "9005 0600-2000", "9005 1800-2000", "9010 0500-2000"]
}

// B26 is from 25 October 2026 to 27 March 2027. The others are 4 July and 5 July, a day each.
fn day_warned_of(date: Str, time: Str, zone_name: Str) -> Text? {
  specials = ["2027-07-04", "2027-07-05"].map(day => {
    Transmission { ..on(9500), airtime: airs("daily", "1200", "1300", "{day}..{day}") }
  })

  var app = App.new([on(9420)] + specials)
  for (field, text) in [(Field.date, date), (Field.time, time), (Field.zone, zone_name)] {
    app.set_field(field, text, now)
  }

  app.uncovered_day.map(day => "{Date.from_day_number(day)}")
}

test day_warned_of {
  "2026-10-24", "23:59", "UTC" => "2026-10-24"
  "2026-10-25", "00:00", "UTC" => "2026-10-24"
  "2026-10-25", "23:59", "UTC" => "2026-10-24"
  "2026-10-26", "00:00", "UTC" => none
  "2027-03-27", "23:59", "UTC" => none
  "2027-03-28", "00:00", "UTC" => "2027-03-28"
  "2027-03-28", "08:59", "+9"  => none
  "2027-03-27", "19:00", "-5"  => "2027-03-28"
  "2026-10-24", "", "UTC"      => "2026-10-24"
  "2026-10-24", "", "-0:01"    => "2026-10-24"
  "2026-10-26", "", "UTC"      => none
  "2026-10-26", "", "+0:01"    => "2026-10-24"
  "2027-03-27", "", "UTC"      => none
  "2027-03-27", "", "-0:01"    => "2027-03-28"
  "2027-03-28", "", "UTC"      => "2027-03-28"
  "2027-03-28", "", "+0:01"    => "2027-03-28"
  "2027-07-04", "03:00", "UTC" => "2027-07-03"
  "2027-07-05", "03:00", "UTC" => none
  "2030-01-01", "03:00", "?"   => none  // Nothing is said about a date that isn't used.
}

test "a language can be typed even if it's only ever a transmission's second" {
  var app = App.new([on(9420, "English/Hausa"), on(9425, "English")])
  app.set_field(:language, "Hausa", now)
  expect app.candidates.value.map(found => found.index) == [0]
}

test "a transmission is found by its language, though the schedule says more than the name" {
  (scheduled, typed) = each(
    ("Mandarin Chinese", "Mandarin"),
    ("Portuguese (Brazil)", "Portuguese"),
    ("Spanish, English", "Spanish"),
    ("Spanish/English", "Spanish/English"),
  )

  var app = App.new([on(9420, scheduled), on(9425, "Greek")])
  app.set_field(:language, typed, now)
  expect app.candidates.value.map(found => (found.index, found.fit.score())) == [(0, 100)]
}

// These share a word or a beginning with a known name, and aren't one.
const lookalikes: [Str; 5] = [
  "Bahasa Sunda", "Bahasa Malaysian", "Chinese (Hokkien)", "English (Malaysia)", "Malayalam",
]

fn scores_with(spoken: Str, typed: Str) -> List<(Size, Int)> {
  var app =
    App.new([on(9410, spoken), on(9415, "Ewe/{spoken}")] + lookalikes.map(name => on(9420, name)))
  app.set_field(:language, typed, now)
  app.candidates.value.map(found => (found.index, found.fit.score()))
}

test "writing a language by another of its names, in the form or in a row, changes no score" {
  for (spoken, usually_spoken) in language_names() {
    for (typed, usually_typed) in language_names() {
      scores = scores_with(spoken, typed)
      expect scores == scores_with(usually_spoken, usually_typed)
      expect scores.has((0, 100)) == (usually_spoken == usually_typed)
    }

    for typed in lookalikes[..] + ["Bahasa", "Melayu", "Malaysia", "Chin", "Chinese (Can"] {
      expect scores_with(spoken, typed) == scores_with(usually_spoken, typed)
    }
  }
}
