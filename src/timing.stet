// How a transmission's airtime compares with when the listener was listening.
import ./airtime { Airtime, Length, Span, airs_during, day_minutes }
import ./rough_time { Reading }

// This covers a clock that's an hour out, in a letter that rounds to the half hour.
pub const longest_gap = 90

pub type Gap = Int where 0 <= it <= longest_gap

// `other_day` means that it was on at that time on the day before or the day after, so the listener
// may have given the wrong date. That can't be so if they gave none.
pub type Timing = on_air | starts_in(Gap) | ended_ago(Gap) | other_day

// How many of a range's minutes a transmission was off for.
pub data Absence { minutes: Size, out_of: Length } where minutes <= out_of

// `heard` has each span that the listener may have meant. Returns none if it wasn't on near any.
pub fn compare(airtime: Airtime, heard: [Span], is_undated: Bool = false) -> Timing? {
  claim (result == some(:on_air)) == any span in heard { airs_during(airtime, span) }
  claim if is_undated { result != some(:other_day) }

  // Most rows are of other seasons, and this spares them a search for each span.
  reach = season_reach(airtime)
  if not heard.any(span => span.overlaps(reach)) { return none }
  if heard.any(span => airtime.is_on(span)) { return :on_air }
  if nearest_miss(airtime, heard) is some(miss) { return miss }
  if is_undated { return none }
  is_a_day_out =
    heard.any(span => airtime.is_on(shifted(span, -1)) or airtime.is_on(shifted(span, 1)))
  if is_a_day_out { :other_day } else { none }
}

// It's for the reading in which the transmission was on for longest.
pub fn least_absence(airtime: Airtime, readings: [Reading], length: Length) -> Absence {
  var longest = 0
  for reading in readings {
    longest = max(longest, minutes_on(airtime, reading))
    if longest == length { break }
  }

  Absence { minutes: length - longest, out_of: length }
}

pub fn minutes_on(airtime: Airtime, reading: [Span]) -> Int {
  reading.sum(span => airtime.minutes_on(span))
}

// The minutes until an airing that wasn't on starts, or since it ended.
pub fn gap_between(airing: Span, span: Span) -> Int {
  max(airing.from - (span.to - 1), span.from - airing.to)
}

// From a day before the season's first airing could start to a day after its last could end.
fn season_reach(airtime: Airtime) -> Span {
  Span {
    from: (airtime.season.first_day - 1) * day_minutes,
    to: (airtime.season.last_day + 3) * day_minutes,
  }
}

fn shifted(span: Span, days: Int) -> Span {
  Span { from: span.from + days * day_minutes, to: span.to + days * day_minutes }
}

fn nearest_miss(airtime: Airtime, heard: [Span]) -> Timing? {
  claim result != some(:on_air) and result != some(:other_day)

  var nearest: Timing? = none, smallest = longest_gap + 1
  for span in heard {
    around = Span { from: span.from - longest_gap - 1, to: span.to + longest_gap }
    for airing in airtime.airings(around) {
      gap = gap_between(airing, span)
      if gap >= smallest { continue }
      smallest = gap
      nearest = if airing.from >= span.to { :starts_in(gap) } else { :ended_ago(gap) }
    }
  }

  nearest
}
