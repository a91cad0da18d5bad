// How a transmission compares with a report, in the terms that the claims use. None of this runs,
// and it's kept apart from the code that it checks.
part of matching

spec fn was_on(report: Report, transmission: Transmission) -> Bool {
  any span in report.heard() { airs_during(transmission.airtime, span) }
}

spec fn is_within_reach(report: Report, transmission: Transmission) -> Bool {
  tuning = report.tuning else return true
  tuning.low - tuning.reach <= transmission.khz <= tuning.high + tuning.reach
}

spec fn khz_from_report(report: Report, transmission: Transmission) -> Int {
  tuning = report.tuning else return 0
  if transmission.khz < tuning.low { return tuning.low - transmission.khz }
  if transmission.khz > tuning.high { transmission.khz - tuning.high } else { 0 }
}

// It's 0 for the language that was reported, 1 for one like it, and 2 for any other.
spec fn language_distance(report: Report, transmission: Transmission) -> Int {
  guess = report.guess else return 0
  if any key in transmission.language_keys { guess.same.has(key) } { return 0 }
  if any key in transmission.language_keys { guess.similar.has(key) } { 1 } else { 2 }
}

// Whether `aim` is that of this transmission's own beam, from its own site, at the listener.
spec fn is_aim_at_listener(aim: Aim?, report: Report, transmission: Transmission) -> Bool {
  listener = report.listener else return aim is none
  aim is some(found) and beam.is_aim(found, transmission.beam, transmission.location, listener)
}

// Whether it's within reach of the frequency, and in the language or one like it.
pub spec fn fits_frequency_and_language(report: Report, transmission: Transmission) -> Bool {
  is_within_reach(report, transmission) and language_distance(report, transmission) < 2
}

pub spec fn fits_every_detail(report: Report, transmission: Transmission) -> Bool {
  fits_frequency_and_language(report, transmission)
    and (report.heard().is_empty() or was_on(report, transmission))
}

// It's all of a range that it was never on in, and none of any other kind of time.
spec fn minutes_missed(report: Report, transmission: Transmission) -> Int {
  listening = report.listening else return 0
  :at(:rough(rough), _) = listening.stated else return 0
  if rough.kind is not :range { return 0 }
  if not was_on(report, transmission) { return rough.length }
  timing.least_absence(transmission.airtime, listening.readings, rough.length).minutes
}

spec fn is_absence(absence: Absence?, report: Report, transmission: Transmission) -> Bool {
  if report.listening?.stated is some(:at(:rough(rough), _)) and rough.kind is :range {
    absence is some(found)
      and found.out_of == rough.length
      and found.minutes == minutes_missed(report, transmission)
  } else {
    absence is none
  }
}

spec fn is_anothers(transmission: Transmission, ours: [Text]) -> Bool {
  ours.size > 0 and every name in ours { name != transmission.station }
}

// Whether the fit is true of that transmission.
pub spec fn describes(fit: Fit, report: Report, transmission: Transmission, ours: [Text]) -> Bool {
  opaque

  is_within_reach(report, transmission)
    and fit.khz_off == khz_from_report(report, transmission)
    and fit.reach == (report.tuning?.reach else 0)
    and Int(fit.likeness) == language_distance(report, transmission)
    and (fit.timing is none) == report.heard().is_empty()
    and (fit.timing == some(:on_air)) == was_on(report, transmission)
    and not (report.listening?.stated is some(:at(_, :week_ending(_)))
      and fit.timing is some(:other_day))
    and is_absence(fit.absence, report, transmission)
    and is_aim_at_listener(fit.aim, report, transmission)
    and fit.is_another_station == is_anothers(transmission, ours)
}

pub spec fn wrongly_above(report: Report, upper: Transmission, lower: Transmission) -> Bool {
  opaque

  not was_on(report, upper)
    and was_on(report, lower)
    and language_distance(report, lower) <= language_distance(report, upper)
}

// Whether the first wasn't off the air, and is as near in frequency as the second, as like in
// language, on for as much of a range and beamed as nearly at the listener.
spec fn is_as_close(report: Report, near: Transmission, far: Transmission) -> Bool {
  (report.heard().is_empty() or was_on(report, near))
    and khz_from_report(report, near) <= khz_from_report(report, far)
    and language_distance(report, near) <= language_distance(report, far)
    and minutes_missed(report, near) <= minutes_missed(report, far)
    and is_beamed_as_well(report, near, far)
}

spec fn is_beamed_as_well(report: Report, near: Transmission, far: Transmission) -> Bool {
  listener = report.listener else return true
  match (
    beam.degrees_off(near.beam, near.location, listener),
    beam.degrees_off(far.beam, far.location, listener),
  ) {
    (some(smaller), some(larger)) => smaller <= larger
    (none, none) => true
    else => false
  }
}

// Whether the first is beamed at least 6° more nearly at the listener. Past 90°, all are alike.
spec fn is_beamed_better(report: Report, near: Transmission, far: Transmission) -> Bool {
  listener = report.listener else return false
  smaller = beam.degrees_off(near.beam, near.location, listener) else return false
  larger = beam.degrees_off(far.beam, far.location, listener) else return false
  smaller + 6 <= min(larger, 90)
}

// Whether it would be wrong to list `near` below `far`.
pub spec fn is_closer(report: Report, near: Transmission, far: Transmission, ours: [Text]) -> Bool {
  opaque

  is_as_close(report, near, far)
    and (is_anothers(far, ours) or not is_anothers(near, ours))
    and (khz_from_report(report, near) < khz_from_report(report, far)
      or language_distance(report, near) < language_distance(report, far)
      or is_beamed_better(report, near, far)
      or is_anothers(near, ours) != is_anothers(far, ours))
}

// Whether the first was off the air, and the second was on in a language that fits as well.
pub spec fn must_follow(off: Fit, on: Fit) -> Bool {
  off.is_off_air() and on.timing == some(:on_air) and Int(on.likeness) <= Int(off.likeness)
}

// The prover applies this to each pair in the ranked list.
pub proof fn scores_follow_the_rules(
  report: Report,
  ours: [Text],
  upper: Transmission,
  upper_fit: Fit,
  lower: Transmission,
  lower_fit: Fit,
) {
  about describes(upper_fit, report, upper, ours), describes(lower_fit, report, lower, ours)

  require describes(upper_fit, report, upper, ours)
  require describes(lower_fit, report, lower, ours)

  claim wrongly_above(report, upper, lower) == must_follow(upper_fit, lower_fit)
  claim if must_follow(upper_fit, lower_fit) and not lower_fit.beats(upper_fit) {
    not ours.is_empty() and lower_fit.is_another_station and not upper_fit.is_another_station
  }

  claim if is_closer(report, lower, upper, ours) {
    lower_fit.beats(upper_fit) and not lower_fit.is_off_air()
  }

  prove if minutes_missed(report, lower) <= minutes_missed(report, upper) {
    lower_fit.absence_penalty() <= upper_fit.absence_penalty()
  }
}
