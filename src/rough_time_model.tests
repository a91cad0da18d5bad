// Compares how a rough time and date are converted, listed and opened with a plain model.
import time { Date }
import zone
import ./app { App }
import ./clock_model { Clocks, NearChange, Night }
import ./rough_time
import ./schedule
import ./schedule_model { Rows, World, minutes_on, schedule_text }

// The ways to write a rough time. `either_range` has no am or pm, and `exact_range` ends in one.
type Wording = hour | either_range | exact_range | morning | afternoon | evening | night
type RangeLength = Int where 1 <= it < 720

// Its readings begin at `starts` on the listener's clock.
data Rough { typed: Text, starts: List<Int>, length: Int, is_range: Bool = false }

fn twelve_hour(time: Int) -> Text { "{(time / 60 + 11) % 12 + 1}:{(time % 60).zero_pad(2)}" }

fn rough_time(wording: Wording, start: Int, length: Int) -> Rough {
  both: List<Int> = [start % 720, start % 720 + 720]
  end = (start + length) % 1440
  range = "{twelve_hour(start)}-{twelve_hour(end)}"
  match wording {
    :hour => Rough { typed: twelve_hour(start), starts: both, length: 1 }
    :either_range => Rough { typed: range, starts: both, length, is_range: true }
    :exact_range => Rough {
      typed: "{range}{if end < 720 { "am" } else { "pm" }}",
      starts: [start],
      length,
      is_range: true,
    }
    :morning => Rough { typed: "morning", starts: [300], length: 420 }
    :afternoon => Rough { typed: "afternoon", starts: [720], length: 360 }
    :evening => Rough { typed: "evening", starts: [1020], length: 360 }
    :night => Rough { typed: "night", starts: [1260], length: 480 }
  }
}

// Returns each reading's universal minutes, earliest first.
fn readings_of(rough: Rough, days: [Int], clocks: Clocks) -> List<List<Int>> {
  days.flat_map(day => rough.starts.flat_map(start => {
    times = List.filled_by(rough.length, at => clocks.first_and_last(day * 1440 + start + at))
    both: List<List<Int>> = [times.map(pair => pair.0), times.map(pair => pair.1)]
    if both[0] == both[1] { [both[0]] } else { both }
  }))
}

// Returns -1 if it was on in that minute, and otherwise the nearest miss as the list shows it.
fn missed_at(minutes: [Int], at: Int) -> Int? {
  next = minutes.partition_point(other => other < at)
  if minutes.get(next) == at { return -1 }
  [minutes.get(next).map(start => start - at), minutes.get(next - 1).map(last => at - last - 1)]
    .filter_map(gap => gap)
    .min()
}

// How a row fits one reading. The lowest `order` fits best.
data Verdict { order: (Int, Int), points: Int, is_partly_on: Bool = false, opens_at: Int }

// `minutes` are those in which it's on, in order. Returns none if it wouldn't be listed.
fn verdict(minutes: [Int], reading: [Int], rough: Rough, has_date: Bool) -> Verdict? {
  on_in = reading.filter(at => missed_at(minutes, at) == -1)
  off = if rough.is_range { reading.size - on_in.size } else { 0 }
  extra = (10 * off + reading.size - 1) / reading.size
  if on_in.min() is some(first) {
    return Verdict { order: (0, off), points: extra, is_partly_on: off > 0, opens_at: first }
  }

  gap = try reading.filter_map(at => missed_at(minutes, at)).min()
  opens_at = try reading.filter(at => missed_at(minutes, at) == gap).max()
  if gap <= 90 {
    return Verdict { order: (1, gap), points: 36 + gap / 15 + extra, opens_at }
  }

  is_a_day_out =
    reading.any(at => missed_at(minutes, at - 1440) == -1 or missed_at(minutes, at + 1440) == -1)
  if has_date and is_a_day_out {
    Verdict { order: (2, 0), points: 45 + extra, opens_at }
  } else {
    none
  }
}

type Dating = undated | weekday | yearless | full
type NearSeason = Int where -2 <= it <= 11
type ThisWeek = Int where 0 <= it < 7

test "a rough time and date agree with a plain model, in the list and when they're opened" (
  rows: Rows,
  night: Night,
  season_day: NearSeason,
  quarters: NearChange,
  early_by: RangeLength,
  length: RangeLength,
  days_later: ThisWeek,
  dating: Dating,
) {
  clocks = night.clocks()
  world = World { first_day: clocks.change / 1440 - season_day, site: "0N 0E", clocks }
  wall = clocks.change + clocks.before + quarters * 15 - early_by % length
  (day, today) = (wall / 1440, wall / 1440 + days_later)
  typed_at = Moment.from_ms(clocks.first_and_last(today * 1440 + 720).0 * 60_000)
  pattern = ["", "%A", "%-d %b", "%a %-d %b %Y"][Int(dating)]
  days: List<Int> = if dating is :undated { List.filled_by(7, at => today - 6 + at) } else { [day] }

  var app = App.new(schedule.parse(schedule_text(rows, world)))
  app.set_field(:place, night.city, typed_at)
  app.set_field(:date, zone.format(pattern, Date.from_day_number(day).start_of_day()), typed_at)
  airing_minutes = rows.map(row => minutes_on(row, world).keys().sorted())
  for wording in Wording.all {
    rough = rough_time(wording, wall % 1440, length)
    app.set_field(:time, rough.typed, typed_at)
    readings = readings_of(rough, days, clocks)
    report = app.parsed.report
    expect report.listening?.readings.map(spans => rough_time.minutes_of(spans)) == readings
    expect rough_time.minutes_of(report.heard()) == Set.of(readings.join([])).keys().sorted()
    for at, minutes in airing_minutes {
      verdicts =
        readings.filter_map(reading => verdict(minutes, reading, rough, dating is not :undated))
      expect_row(edit app, "{at}", verdicts.reversed().min_by(found => found.order), typed_at)
    }

    needed =
      Set.of(readings.join([]).map(at => at / 1440)).keys().flat_map(heard => [heard - 1, heard])
    expect app.uncovered_day
      == needed.filter(heard => rows.is_empty() or not (0 <= heard - world.first_day < 10)).max()
  }
}

fn expect_row(edit app: App, station: Str, expected: Verdict?, typed_at: Moment) {
  row = app.candidates.value.find_where(found => app.transmission(found.index).station == station)
  expect (row is none) == (expected is none)
  best = expected else return
  app.selected = row else return
  fit = app.candidates.value[app.selected].fit
  expect fit.score() + fit.beam_penalty() == 100 - best.points
  expect fit.is_partly_on() == best.is_partly_on and fit.is_off_air() == (best.order.0 > 0)

  app.open(typed_at)
  shown = app.opened else panic("it's listed")
  expect shown.window.from == (best.opens_at + 30) / 60 * 60 - 120
  expect shown.airing.has(best.opens_at) == (best.order.0 == 0)
}
