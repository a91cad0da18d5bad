// What's shown about a candidate that has been opened.
import ./airtime { Airtime, Span, is_airing, minutes_apart }
import ./local_time
import ./ranking { Candidate }
import ./related { Outlet }
import ./schedule { Transmission }

pub const timeline_hours = 4

pub type Opened {
  pub readonly candidate: Candidate,
  // The one that's nearest to the listener's time, or to now if they gave none.
  pub readonly airing: Span,
  pub readonly outlets: Frozen<List<Outlet>>,
  // The minutes that the listener may have meant. It's empty if they gave no time of day.
  pub readonly heard: List<Int>,
  // The hours that the timeline shows, and the indexes of the transmissions in it.
  pub readonly window: Span,
  pub readonly neighbors: Frozen<List<Size>>,
}

spec fn is_nearest(airing: Span, meant: Span, airtime: Airtime, heard: [Span]) -> Bool {
  every span in heard {
    every other: Span {
      if is_airing(airtime, other) { minutes_apart(airing, meant) <= minutes_apart(other, span) }
    }
  }
}

pub fn Opened.new(
  candidate: Candidate,
  transmissions: [Transmission],
  heard: [Span],
  now: Moment,
) -> Opened {
  spec scheduled = transmissions[candidate.index].airtime
  claim result.candidate == candidate and is_airing(scheduled, result.airing)

  // **Nearest.** No airing is nearer to any time that the listener may have meant.
  claim if not heard.is_empty() and every span in heard { span.from < span.to } {
    any meant in heard { is_nearest(result.airing, meant, scheduled, heard) }
  }

  // **Midnight.** A date opens an airing that starts on it, if there is one, and not the night
  // before's.
  claim every other: Span {
    if heard.size == 1
        and is_airing(scheduled, other)
        and heard[0].from <= other.from < heard[0].to {
      heard[0].from <= result.airing.from < heard[0].to
    }
  }

  spec this_minute = Span { from: local_time.minute_of(now), to: local_time.minute_of(now) + 1 }
  claim if heard.is_empty() {
    is_nearest(result.airing, this_minute, scheduled, [this_minute])
  }

  claim result.outlets.value
    == related.outlets(transmissions[candidate.index], result.airing, transmissions)
  claim result.neighbors.value == related.neighbors(candidate.index, result.window, transmissions)

  transmission = transmissions[candidate.index]
  airtime = transmission.airtime
  minute = local_time.minute_of(now)
  listening = heard.min_by(span => nearest(airtime, span).distance(span))
    else Span { from: minute, to: minute + 1 }
  airing = nearest(airtime, listening)
  exact_times = heard.filter(span => span.to - span.from == 1).map(span => span.from)

  // The listener's time is in the middle even if this was off then, to show what was on instead.
  middle = if exact_times.is_empty() {
    listening.from.clamp(airing.from, airing.to - 1)
  } else {
    listening.from
  }

  window = window_from((middle + 30).floor_div(60) * 60 - timeline_hours * 30)
  Opened {
    candidate,
    airing,
    outlets: Frozen.of(related.outlets(transmission, airing, transmissions)),
    heard: exact_times,
    window,
    neighbors: Frozen.of(related.neighbors(candidate.index, window, transmissions)),
  }
}

pub fn Opened.move_window(edit self, hours: Int, transmissions: [Transmission]) {
  claim @neighbors.value == related.neighbors(@candidate.index, @window, transmissions)

  @window = window_from(@window.from + hours * 60)
  @neighbors = Frozen.of(related.neighbors(@candidate.index, @window, transmissions))
}

fn window_from(from: Int) -> Span { Span { from, to: from + timeline_hours * 60 } }

fn nearest(airtime: Airtime, span: Span) -> Span {
  airtime.nearest_airing(span) else panic("a row that never airs is refused")
}
