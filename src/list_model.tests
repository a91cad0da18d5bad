// Compares the whole way from a schedule's text and a typed report to the list with a plain model.
// The report's time is exact, or left out.
import time { Date }
import zone
import ./airtime { MinuteOfDay }
import ./app { App }
import ./clock_model { Clocks, NearChange, Night, hours_and_minutes, unambiguous_time }
import ./fixtures { minute }
import ./schedule
import ./schedule_model { Channel, Row, Rows, Spoken, World, minutes_on, schedule_text }

// The listener's `day` and `time` are on their own clock, and `typed_at` is in universal time.
data Letter {
  channel: Channel,
  spoken: Spoken,
  day: Int?,
  time: Int?,
  typed_at: Int,
  place: Text,
  zone: Text,
}

// Returns none if it wasn't on near any minute that was heard.
fn lost_for_time(minutes: Set<Int>, heard: [Int], has_date: Bool) -> Int? {
  if heard.is_empty() or heard.any(at => minutes.has(at)) { return 0 }
  ends = if has_date { [heard[0], heard[heard.size - 1]][..] } else { heard }
  for gap in 0..=90 {
    if ends.any(at => minutes.has(at + gap) or minutes.has(at - 1 - gap)) { return 36 + gap / 15 }
  }

  if not has_date { return none }
  if heard.any(at => minutes.has(at - 1440) or minutes.has(at + 1440)) { 45 } else { none }
}

data Scored { at: Size, lost: Int, khz_off: Int, for_language: Int, was_off: Bool }

// Takes them in order, but one that was off waits for each that was on in as good a language.
fn on_air_first(take waiting: List<Scored>) -> List<Scored> {
  var listed = List<Scored>()
  while waiting.find_where(row => not must_wait(row, waiting)) is some(next) {
    listed.push(waiting.remove(next))
  }

  listed
}

fn must_wait(row: Scored, waiting: [Scored]) -> Bool {
  row.was_off and waiting.any(other => not other.was_off and other.for_language <= row.for_language)
}

// Returns the rows in the order that README.md and NOTES.md describe, each with its score.
fn expected_list(
  rows: [Row],
  letter: Letter,
  world: World,
  heard: [Int],
  ours: [Text],
) -> List<(Text, Int)> {
  // English is known only if a schedule has it, since nothing else sounds like it.
  is_language_used = letter.spoken != :english or rows.any(row => row.spoken == :english)
  var found = List<Scored>()
  for at, row in rows {
    khz_off = (row.channel - letter.channel).abs() * 5
    if khz_off > 50 { continue }
    for_time = lost_for_time(minutes_on(row, world), heard, letter.day is not none) else continue
    for_language = if row.spoken == letter.spoken or not is_language_used {
      0
    } else if row.spoken != :english and letter.spoken != :english {
      10
    } else {
      50
    }

    if for_language == 50 and (for_time > 0 or heard.is_empty()) { continue }
    for_beam = min(min(row.beam, 360 - row.beam), 90) / 6
    for_station = if ours.is_empty() or row.is_ours { 0 } else { 15 }
    lost = khz_off * 2 / 5 + for_language + for_time + for_beam + for_station
    found.push(Scored { at, lost, khz_off, for_language, was_off: for_time > 0 })
  }

  found.sort_by(row => (row.lost, row.khz_off, rows[row.at].channel, rows[row.at].start))
  on_air_first(found).map(row => ("{row.at}", 100 - row.lost))
}

fn compare_with_model(rows: [Row], letter: Letter, world: World) {
  var ours = List<Text>()
  for at, row in rows {
    if row.is_ours { ours.push("{at}") }
  }

  compare_as([], rows, letter, world)
  compare_as(ours, rows, letter, world)
}

fn compare_as(ours: [Text], rows: [Row], letter: Letter, world: World) {
  var app = App.new(schedule.parse(schedule_text(rows, world)), ours)
  typed_at = Moment.from_ms(letter.typed_at * 60_000)
  app.set_field(:frequency, "{9400 + letter.channel * 5}", typed_at)
  app.set_field(:language, letter.spoken.name, typed_at)
  if letter.time is some(hour) { app.set_field(:time, unambiguous_time(hour), typed_at) }
  if letter.day is some(day) {
    app.set_field(
      :date,
      zone.format("%-d %b %Y", Date.from_day_number(day).start_of_day()),
      typed_at,
    )
  }

  app.set_field(:place, letter.place, typed_at)
  app.set_field(:zone, letter.zone, typed_at)

  heard = world.clocks.minutes_meant(letter.day, letter.time, letter.typed_at)
  listed = app.candidates.value.map(
    found => ("{app.transmission(found.index).station}", found.fit.score())
  )
  expect listed == expected_list(rows, letter, world, heard, ours)

  days = heard.flat_map(at => [at / 1440 - 1, at / 1440])
  uncovered = days.filter(day => rows.is_empty() or not (0 <= day - world.first_day < 10))
  expect app.uncovered_day == uncovered.max()
}

// It's counted from the season's first day, and reaches two days before it and eight past its last.
type SeasonDay = Int where -2 <= it <= 17
type QuarterHours = Int where -48 <= it <= 56

// What the listener left out. With no date, the letter is matched by the day on which it's typed.
type Omitted = nothing | date | time | both

fn leaving_out(omitted: Omitted, take letter: Letter) -> Letter {
  if omitted is :date | :both { letter.day = none }
  if omitted is :time | :both { letter.time = none }
  letter
}

test "the list agrees with a plain model" (
  rows: Rows,
  channel: Channel,
  spoken: Spoken,
  season_day: SeasonDay,
  hour: MinuteOfDay,
  typed_hour: MinuteOfDay,
  east: QuarterHours,
) {
  ahead = east * 15
  world = World {
    first_day: minute("2027-01-05 00:00") / 1440,
    site: "0N 0E",
    clocks: Clocks { before: ahead, after: ahead, change: 0 },
  }

  day = world.first_day + season_day
  sign = if east < 0 { "-" } else { "+" }
  letter = Letter {
    channel,
    spoken,
    day,
    time: hour,
    typed_at: day * 1440 + typed_hour - ahead,
    place: "40N 0E",
    zone: if east % 4 == 0 {
      "{sign}{east.abs() / 4}"
    } else {
      "{sign}{hours_and_minutes(ahead.abs())}"
    },
  }

  for omitted in Omitted.all {
    compare_with_model(rows, leaving_out(omitted, letter), world)
  }
}

// Few rows of the other tests are near the listener's time, so ours seldom have to wait there.
test "the list agrees with a plain model when ours have just ended, and others are on" (
  rows: Rows,
  channel: Channel,
  spoken: Spoken,
) {
  day = minute("2027-01-05 00:00") / 1440
  world = World { first_day: day, site: "0N 0E", clocks: Clocks { before: 0, after: 0, change: 0 } }
  letter = Letter {
    channel,
    spoken,
    day,
    time: 19 * 60,
    typed_at: day * 1440,
    place: "40N 0E",
    zone: "UTC",
  }

  near =
    rows.map(row => Row { ..row, days: :daily, start: 36, end: if row.is_ours { 38 } else { 40 } })
  compare_with_model(near, letter, world)
}

type DaysLater = Int where 0 <= it <= 7

test "the list agrees with a plain model in a city whose clocks change that night" (
  rows: Rows,
  channel: Channel,
  spoken: Spoken,
  season_day: SeasonDay,
  night: Night,
  quarters: NearChange,
  days_later: DaysLater,
) {
  clocks = night.clocks()
  world = World {
    first_day: clocks.change / 1440 - season_day,
    site: "80S {night.longitude}",
    clocks,
  }

  wall = clocks.change + clocks.before + quarters * 15
  letter = Letter {
    channel,
    spoken,
    day: wall / 1440,
    time: wall % 1440,
    typed_at: clocks.change + days_later * 1440,
    place: night.city,
    zone: "",
  }

  for omitted in Omitted.all {
    compare_with_model(rows, leaving_out(omitted, letter), world)
  }
}
