// A plain model of a listener's clock, which uses neither the zone library nor its data. Days and
// minutes are counted from the start of 1970, on the listener's calendar or in universal time.
import ./fixtures { minute }

// A night in a city, with its minutes ahead of UTC before and after the clocks change. Santiago
// repeats the end of a day and skips a midnight, and Havana repeats a midnight. All are in the
// past, so that new zone rules leave them alone.
pub table Night    | city: Str   | longitude: Str | before: Int | after: Int | change: Str {
  berlin_back      | "Berlin"    | "13.4E"        | 120         | 60         | "2026-10-25 01:00"
  berlin_forward   | "Berlin"    | "13.4E"        | 60          | 120        | "2026-03-29 01:00"
  new_york_back    | "New York"  | "74.0W"        | -240        | -300       | "2026-11-01 06:00"
  new_york_forward | "New York"  | "74.0W"        | -300        | -240       | "2026-03-08 07:00"
  adelaide_back    | "Adelaide"  | "138.6E"       | 630         | 570        | "2026-04-04 16:30"
  auckland_forward | "Auckland"  | "174.8E"       | 720         | 780        | "2026-09-26 14:00"
  santiago_back    | "Santiago"  | "70.7W"        | -180        | -240       | "2026-04-05 03:00"
  santiago_forward | "Santiago"  | "70.7W"        | -240        | -180       | "2026-09-06 04:00"
  havana_back      | "Havana"    | "82.4W"        | -240        | -300       | "2025-11-02 05:00"
  kathmandu        | "Kathmandu" | "85.3E"        | 345         | 345        | "2026-12-31 18:15"
}

// In quarter hours from what the clocks showed as they were changed.
pub type NearChange = Int where -6 <= it <= 6

pub data Clocks { before: Int, after: Int, change: Int }

pub fn Night.clocks(self) -> Clocks {
  Clocks { before: @before, after: @after, change: minute(@change) }
}

pub fn Clocks.shown_at(self, universal: Int) -> Int {
  universal + if universal < @change { @before } else { @after }
}

// Returns each universal minute that a letter may mean, in order.
pub fn Clocks.minutes_meant(self, day: Int?, time: Int?, now: Int) -> List<Int> {
  if day is some(given) { return @minutes_on(given, time) }
  if time is none { return [] }
  today = @shown_at(now) / 1440
  [6, 5, 4, 3, 2, 1, 0].flat_map(back => @minutes_on(today - back, time))
}

fn Clocks.minutes_on(self, day: Int, time: Int?) -> List<Int> {
  midnight = day * 1440
  nearby = List.filled_by(3 * 1440, at => midnight - 1440 + at)
  hour = time else return nearby.filter(at => midnight <= @shown_at(at) < midnight + 1440)
  shown = nearby.filter(at => @shown_at(at) == midnight + hour)
  if shown.is_empty() { [midnight + hour - @after, midnight + hour - @before] } else { shown }
}

// Returns the first and the last universal minute at which the clocks showed this, or those by the
// clocks on either side of the change if they never did.
pub fn Clocks.first_and_last(self, wall: Int) -> (Int, Int) {
  either = [wall - @before, wall - @after].sorted()
  shown = either.filter(at => @shown_at(at) == wall)
  if shown.size == 1 { (shown[0], shown[0]) } else { (either[0], either[1]) }
}

// Writes the time so that the form reads it on the 24-hour clock alone, as 08:45 or 1030.
pub fn unambiguous_time(time: Int) -> Text {
  "{(time / 60).zero_pad(2)}{if 10 <= time / 60 <= 12 { "" } else { ":" }}{(time % 60).zero_pad(2)}"
}

// Writes 8:45, for a schedule or an offset. As a listener's time, that would be both am and pm.
pub fn hours_and_minutes(time: Int) -> Text { "{time / 60}:{(time % 60).zero_pad(2)}" }
