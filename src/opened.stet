// What's shown about a candidate that has been opened.
import ./airtime { Airtime, Span }
import ./local_time
import ./ranking { Candidate }
import ./related { Outlet }
import ./schedule { Transmission }

pub type Opened {
  pub readonly candidate: Candidate,
  // The one that's nearest to the listener's time, or to now if they gave none.
  pub readonly airing: Span,
  pub readonly outlets: Frozen<List<Outlet>>,
}

pub fn Opened.new(
  candidate: Candidate,
  transmissions: [Transmission],
  heard: [Span],
  now: Moment,
) -> Opened {
  transmission = transmissions[candidate.index]
  airtime = transmission.airtime
  minute = local_time.minute_of(now)
  listening = heard.min_by(span => nearest(airtime, span).distance(span))
    else Span { from: minute, to: minute + 1 }
  airing = nearest(airtime, listening)
  Opened {
    candidate,
    airing,
    outlets: Frozen.of(related.outlets(transmission, airing, transmissions)),
  }
}

fn nearest(airtime: Airtime, span: Span) -> Span {
  airtime.nearest_airing(span) else panic("a row that never airs is refused")
}
