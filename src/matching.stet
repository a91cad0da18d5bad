// A reception report, which transmissions it leaves in the list, and how each of those fits it.
part matching_spec

import ./airtime { Span, airs_during }
import ./beam { Aim, Point }
import ./language { Guess }
import ./listening_time { ListeningTime }
import ./schedule { Transmission }
import ./score { Fit }
import ./timing { Absence, Timing }
import ./tuning { Tuning }

// A detail that the listener didn't give rules nothing out, and costs no points.
pub data Report {
  tuning: Tuning? = none,
  guess: Guess? = none,
  listening: ListeningTime? = none,
  listener: Point? = none,
}

// Every universal minute that may be meant. It's empty if the report has no time and no date.
pub fn Report.heard(self) -> [Span] {
  if @listening is some(listening) { listening.heard } else { [] }
}

// Returns none if the report rules the transmission out. `ours` has our station's names as the
// schedules spell them, and is empty if the staff gave none.
pub fn Report.fit(self, transmission: Transmission, ours: [Text]) -> Fit? {
  claim if fits_every_detail(self, transmission) { result is not none }
  claim if result is some(fit) { describes(fit, self, transmission, ours) }

  (khz_off, reach) = if @tuning is some(tuning) {
    (tuning.distance(transmission.khz), tuning.reach)
  } else {
    (0, 0)
  }

  if khz_off > reach { return none }
  likeness = if @guess is some(guess) { guess.likeness(transmission.language_keys) } else { :same }
  var compared: Timing? = none
  if @listening is some(listening) {
    compared =
      try timing.compare(transmission.airtime, listening.heard, listening.stated.is_undated())
  }

  // Listeners mistake languages, so one that was on at the right frequency and time stays in.
  if likeness is :other and (@tuning is none or compared != some(:on_air)) { return none }
  aim = @listener.map(listener => transmission.beam.aim(transmission.location, listener))
  absence = @absence(transmission, was_on: compared is some(:on_air))
  is_another_station = not ours.is_empty() and not ours.has(transmission.station)
  Fit { khz_off, reach, likeness, timing: compared, absence, aim, is_another_station }
}

fn Report.absence(self, transmission: Transmission, was_on: Bool) -> Absence? {
  listening = try @listening
  length = try listening.stated.range_length()
  if was_on {
    return timing.least_absence(transmission.airtime, listening.readings, length)
  }

  Absence { minutes: length, out_of: length }
}
