// What's shown about a candidate that has been opened.
import ./airtime { Airtime, Span, is_airing, minutes_apart }
import ./listening_time { ListeningTime }
import ./local_time
import ./matching { Report }
import ./ranking { Candidate }
import ./related { Outlet }
import ./rough_time { Reading, minutes_of }
import ./schedule { Transmission }
import ./stated_time { StatedTime }
import ./timing

pub const timeline_hours = 4

pub type Opened {
  pub readonly candidate: Candidate,
  // The one that's nearest to the listener's time, or to now if they gave none. A rough time, or
  // one with no date, is taken in the latest reading that fits it best.
  pub readonly airing: Span,
  pub readonly outlets: Frozen<List<Outlet>>,
  // The minutes that the listener may have meant. It's empty if they gave no time, or only a part
  // of the day.
  pub readonly marked: List<Span>,
  // The hours that the timeline shows, and the indexes of the transmissions in it.
  pub readonly window: Span,
  pub readonly neighbors: Frozen<List<Size>>,
}

spec fn is_nearest(airing: Span, meant: Span, airtime: Airtime, heard: [Span]) -> Bool {
  every span in heard {
    every other: Span {
      if is_airing(airtime, other) { minutes_apart(airing, meant) <= minutes_apart(other, span) }
    }
  }
}

// The minutes that the list would show for a miss, or -1 if the airing was on at that minute.
spec fn missed_by(airing: Span, minute: Int) -> Int {
  if minute < airing.from { return airing.from - minute }
  if minute < airing.to { -1 } else { minute - airing.to }
}

spec fn is_latest_of_nearest(airing: Span, meant: Int, airtime: Airtime, heard: [Span]) -> Bool {
  every span in heard {
    every other: Span {
      if is_airing(airtime, other) {
        missed_by(airing, meant) < missed_by(other, span.from)
          or (missed_by(airing, meant) == missed_by(other, span.from) and span.from <= meant)
      }
    }
  }
}

pub fn Opened.new(
  candidate: Candidate,
  transmissions: [Transmission],
  report: Report,
  now: Moment,
) -> Opened {
  spec scheduled = transmissions[candidate.index].airtime
  claim result.candidate == candidate and is_airing(scheduled, result.airing)

  // **Nearest.** No airing is nearer to any time that the listener may have meant.
  spec times = report.heard()
  spec stated = report.listening?.stated
  claim if stated is some(:whole_day(_)) | some(:at(:exact(_), :on(_))) {
    any meant in times { is_nearest(result.airing, meant, scheduled, times) }
  }

  // **Latest.** With no date, it's the latest time at which it was on, or else came nearest. That
  // time is within half an hour of the timeline's middle.
  claim if stated is some(:at(:exact(_), :week_ending(_))) {
    any meant in times {
      is_latest_of_nearest(result.airing, meant.from, scheduled, times)
        and result.window.from + 90 <= meant.from < result.window.to - 90
    }
  }

  // **Midnight.** A date opens an airing that starts on it, if there is one, and not the night
  // before's.
  claim every other: Span {
    if stated is not some(:at(:rough(_), _))
        and times.size == 1
        and is_airing(scheduled, other)
        and times[0].from <= other.from < times[0].to {
      times[0].from <= result.airing.from < times[0].to
    }
  }

  spec this_minute = Span { from: local_time.minute_of(now), to: local_time.minute_of(now) + 1 }
  claim if times.is_empty() {
    is_nearest(result.airing, this_minute, scheduled, [this_minute])
  }

  claim result.outlets.value
    == related.outlets(transmissions[candidate.index], result.airing, transmissions)
  claim result.neighbors.value == related.neighbors(candidate.index, result.window, transmissions)

  transmission = transmissions[candidate.index]
  airtime = transmission.airtime
  minute = local_time.minute_of(now)
  likeliest = likeliest_time(airtime, report) else Span { from: minute, to: minute + 1 }
  airing = nearest(airtime, likeliest)

  // The listener's time is in the middle even if this was off then, to show what was on instead.
  has_time = report.listening is some(listening) and listening.stated is :at(_, _)
  middle = if has_time { likeliest.from } else { likeliest.from.clamp(airing.from, airing.to - 1) }

  window = window_from((middle + 30).floor_div(60) * 60 - timeline_hours * 30)
  Opened {
    candidate,
    airing,
    outlets: Frozen.of(related.outlets(transmission, airing, transmissions)),
    marked: marked_times(report),
    window,
    neighbors: Frozen.of(related.neighbors(candidate.index, window, transmissions)),
  }
}

pub fn Opened.move_window(edit self, hours: Int, transmissions: [Transmission]) {
  claim @neighbors.value == related.neighbors(@candidate.index, @window, transmissions)

  @window = window_from(@window.from + hours * 60)
  @neighbors = Frozen.of(related.neighbors(@candidate.index, @window, transmissions))
}

fn marked_times(report: Report) -> List<Span> {
  listening = report.listening else return []
  match listening.stated {
    :whole_day(_) => []
    :at(:rough(rough), _) if rough.kind is :part_of_day => []
    :at(_, _) => listening.heard
  }
}

// Which of the times that the listener may have meant fits best. Returns none if they gave none.
fn likeliest_time(airtime: Airtime, report: Report) -> Span? {
  listening = try report.listening
  match listening.stated {
    :whole_day(_) | :at(:exact(_), :on(_)) =>
      listening.heard.min_by(span => nearest(airtime, span).distance(span))
    :at(:exact(_), :week_ending(_)) => latest_of_nearest(airtime, listening.heard)
    :at(:rough(_), _) => best_minute(airtime, try best_reading(airtime, listening))
  }
}

// It's the latest of those that fit equally well.
fn best_reading(airtime: Airtime, listening: ListeningTime) -> Reading? {
  listening.readings.reversed().min_by(reading => shortfall(airtime, reading, listening.stated))
}

// How badly one reading fits, as the list would show it if that were the only one.
fn shortfall(airtime: Airtime, reading: [Span], stated: StatedTime) -> (Int, Int) {
  match timing.compare(airtime, reading, stated.is_undated()) {
    some(:on_air) if stated.range_length() is some(length) =>
      (0, length - timing.minutes_on(airtime, reading))
    some(:on_air) => (0, 0)
    some(:starts_in(gap)) | some(:ended_ago(gap)) => (1, gap)
    some(:other_day) => (2, 0)
    none => (3, 0)
  }
}

// The first minute in which it was on, or else the last at which it came nearest.
fn best_minute(airtime: Airtime, reading: [Span]) -> Span? {
  minutes = minutes_of(reading).map(minute => Span { from: minute, to: minute + 1 })
  minutes.filter(minute => airtime.is_on(minute)).min_by(minute => minute.from)
    else latest_of_nearest(airtime, minutes)
}

fn latest_of_nearest(airtime: Airtime, heard: [Span]) -> Span? {
  claim if result is some(meant) { heard.has(meant) } else { heard.is_empty() }
  claim if result is some(meant) and every span in heard { span.to == span.from + 1 } {
    is_latest_of_nearest(nearest(airtime, meant), meant.from, airtime, heard)
  }

  heard.min_by(span => (miss(airtime, span), -span.from))
}

// The minutes by which it was off the air, or -1 if it was on.
fn miss(airtime: Airtime, span: Span) -> Int {
  claim if span.to == span.from + 1 {
    result == missed_by(nearest(airtime, span), span.from) and every other: Span {
      if is_airing(airtime, other) { result <= missed_by(other, span.from) }
    }
  }

  airing = nearest(airtime, span)
  if airing.overlaps(span) { -1 } else { timing.gap_between(airing, span) }
}

fn window_from(from: Int) -> Span { Span { from, to: from + timeline_hours * 60 } }

fn nearest(airtime: Airtime, span: Span) -> Span {
  airtime.nearest_airing(span) else panic("a row that never airs is refused")
}
