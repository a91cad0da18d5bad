// Which transmissions a reception report may describe, and which of them is likeliest.
import ./airtime { Span, airs_during, has_minute }
import ./beam { Aim, Point }
import ./language { Guess, Likeness }
import ./listening_time { ListeningTime }
import ./schedule { Transmission }
import ./score { Fit, ties }
import ./timing { Absence, Timing }
import ./tuning { Tuning }

// A detail that the listener didn't give rules nothing out, and costs no points.
pub data Report {
  tuning: Tuning? = none,
  guess: Guess? = none,
  listening: ListeningTime? = none,
  listener: Point? = none,
}

// Every universal minute that may be meant. It's empty if the report has no time and no date.
pub fn Report.heard(self) -> [Span] {
  if @listening is some(listening) { listening.heard } else { [] }
}

// `index` is its place in the list that was ranked.
pub data Candidate { index: Size, fit: Fit }

spec fn was_on(report: Report, transmission: Transmission) -> Bool {
  any span in report.heard() { airs_during(transmission.airtime, span) }
}

spec fn is_within_reach(report: Report, transmission: Transmission) -> Bool {
  tuning = report.tuning else return true
  tuning.low - tuning.reach <= transmission.khz <= tuning.high + tuning.reach
}

spec fn khz_from_report(report: Report, transmission: Transmission) -> Int {
  tuning = report.tuning else return 0
  if transmission.khz < tuning.low { return tuning.low - transmission.khz }
  if transmission.khz > tuning.high { transmission.khz - tuning.high } else { 0 }
}

// It's 0 for the language that was reported, 1 for one like it, and 2 for any other.
spec fn language_distance(report: Report, transmission: Transmission) -> Int {
  guess = report.guess else return 0
  if any key in transmission.language_keys { guess.same.has(key) } { return 0 }
  if any key in transmission.language_keys { guess.similar.has(key) } { 1 } else { 2 }
}

// Whether `aim` is that of this transmission's own beam, from its own site, at the listener.
spec fn is_aim_at_listener(aim: Aim?, report: Report, transmission: Transmission) -> Bool {
  listener = report.listener else return aim is none
  aim is some(found) and beam.is_aim(found, transmission.beam, transmission.location, listener)
}

// Whether it's within reach of the frequency, and in the language or one like it.
spec fn fits_frequency_and_language(report: Report, transmission: Transmission) -> Bool {
  is_within_reach(report, transmission) and language_distance(report, transmission) < 2
}

spec fn fits_every_detail(report: Report, transmission: Transmission) -> Bool {
  fits_frequency_and_language(report, transmission)
    and (report.heard().is_empty() or was_on(report, transmission))
}

// Whether each transmission that fits, and that was on in that minute, is listed as on the air.
pub spec fn lists_all_on_at(
  listed: [Candidate],
  minute: Int,
  report: Report,
  transmissions: [Transmission],
) -> Bool {
  every index, transmission in transmissions {
    if fits_frequency_and_language(report, transmission)
        and airs_during(transmission.airtime, Span { from: minute, to: minute + 1 }) {
      any candidate in listed {
        candidate.index == index and candidate.fit.timing == some(:on_air)
      }
    }
  }
}

// It's all of a range that it was never on in, and none of any other kind of time.
spec fn minutes_missed(report: Report, transmission: Transmission) -> Int {
  listening = report.listening else return 0
  :at(:rough(rough), _) = listening.stated else return 0
  if rough.kind is not :range { return 0 }
  if not was_on(report, transmission) { return rough.length }
  timing.least_absence(transmission.airtime, listening.readings, rough.length).minutes
}

spec fn is_absence(absence: Absence?, report: Report, transmission: Transmission) -> Bool {
  if report.listening?.stated is some(:at(:rough(rough), _)) and rough.kind is :range {
    absence is some(found)
      and found.out_of == rough.length
      and found.minutes == minutes_missed(report, transmission)
  } else {
    absence is none
  }
}

spec fn is_anothers(transmission: Transmission, ours: [Text]) -> Bool {
  ours.size > 0 and every name in ours { name != transmission.station }
}

// Whether the fit is true of that transmission.
spec fn describes(fit: Fit, report: Report, transmission: Transmission, ours: [Text]) -> Bool {
  opaque

  is_within_reach(report, transmission)
    and fit.khz_off == khz_from_report(report, transmission)
    and fit.reach == (report.tuning?.reach else 0)
    and Int(fit.likeness) == language_distance(report, transmission)
    and (fit.timing is none) == report.heard().is_empty()
    and (fit.timing == some(:on_air)) == was_on(report, transmission)
    and not (report.listening?.stated is some(:at(_, :week_ending(_)))
      and fit.timing is some(:other_day))
    and is_absence(fit.absence, report, transmission)
    and is_aim_at_listener(fit.aim, report, transmission)
    and fit.is_another_station == is_anothers(transmission, ours)
}

// Returns none if the report rules the transmission out.
fn Report.fit(self, transmission: Transmission) -> Fit? {
  claim if fits_every_detail(self, transmission) { result is not none }
  claim if result is some(fit) { describes(fit, self, transmission, []) }

  (khz_off, reach) = if @tuning is some(tuning) {
    (tuning.distance(transmission.khz), tuning.reach)
  } else {
    (0, 0)
  }

  if khz_off > reach { return none }
  likeness = if @guess is some(guess) { guess.likeness(transmission.language_keys) } else { :same }
  var compared: Timing? = none
  if @listening is some(listening) {
    compared =
      try timing.compare(transmission.airtime, listening.heard, listening.stated.is_undated())
  }

  // Listeners mistake languages, so one that was on at the right frequency and time stays in.
  if likeness is :other and (@tuning is none or compared != some(:on_air)) { return none }
  aim = @listener.map(listener => transmission.beam.aim(transmission.location, listener))
  absence = @absence(transmission, was_on: compared is some(:on_air))
  Fit { khz_off, reach, likeness, timing: compared, absence, aim }
}

fn Report.absence(self, transmission: Transmission, was_on: Bool) -> Absence? {
  listening = try @listening
  length = try listening.stated.range_length()
  if was_on {
    return timing.least_absence(transmission.airtime, listening.readings, length)
  }

  Absence { minutes: length, out_of: length }
}

spec fn wrongly_above(report: Report, upper: Transmission, lower: Transmission) -> Bool {
  opaque

  not was_on(report, upper)
    and was_on(report, lower)
    and language_distance(report, lower) <= language_distance(report, upper)
}

// Whether the first wasn't off the air, and is as near in frequency as the second, as like in
// language, on for as much of a range and beamed as nearly at the listener.
spec fn is_as_close(report: Report, near: Transmission, far: Transmission) -> Bool {
  (report.heard().is_empty() or was_on(report, near))
    and khz_from_report(report, near) <= khz_from_report(report, far)
    and language_distance(report, near) <= language_distance(report, far)
    and minutes_missed(report, near) <= minutes_missed(report, far)
    and is_beamed_as_well(report, near, far)
}

spec fn is_beamed_as_well(report: Report, near: Transmission, far: Transmission) -> Bool {
  listener = report.listener else return true
  match (
    beam.degrees_off(near.beam, near.location, listener),
    beam.degrees_off(far.beam, far.location, listener),
  ) {
    (some(smaller), some(larger)) => smaller <= larger
    (none, none) => true
    else => false
  }
}

// Whether the first is beamed at least 6° more nearly at the listener. Past 90°, all are alike.
spec fn is_beamed_better(report: Report, near: Transmission, far: Transmission) -> Bool {
  listener = report.listener else return false
  smaller = beam.degrees_off(near.beam, near.location, listener) else return false
  larger = beam.degrees_off(far.beam, far.location, listener) else return false
  smaller + 6 <= min(larger, 90)
}

// Whether it would be wrong to list `near` below `far`.
spec fn is_closer(report: Report, near: Transmission, far: Transmission, ours: [Text]) -> Bool {
  opaque

  is_as_close(report, near, far)
    and (is_anothers(far, ours) or not is_anothers(near, ours))
    and (khz_from_report(report, near) < khz_from_report(report, far)
      or language_distance(report, near) < language_distance(report, far)
      or is_beamed_better(report, near, far)
      or is_anothers(near, ours) != is_anothers(far, ours))
}

// Whether the first was off the air, and the second was on in a language that fits as well.
spec fn must_follow(off: Fit, on: Fit) -> Bool {
  off.is_off_air() and on.timing == some(:on_air) and Int(on.likeness) <= Int(off.likeness)
}

// Whether the first comes before the second by their scores and the rules for ties.
spec fn outscores(a: Candidate, b: Candidate) -> Bool {
  a.fit.beats(b.fit) or (ties(a.fit, b.fit) and a.index < b.index)
}

// Whether `lower` has to follow one that `upper` needn't, and that doesn't outscore `upper`.
pub spec fn is_held_below(lower: Candidate, upper: Candidate, listed: [Candidate]) -> Bool {
  any on in listed {
    must_follow(lower.fit, on.fit)
      and not must_follow(upper.fit, on.fit)
      and not outscores(on, upper)
  }
}

spec fn is_in_order(listed: [Candidate]) -> Bool {
  every lower in 0..listed.size {
    every upper in 0..lower {
      outscores(listed[upper], listed[lower]) or is_held_below(listed[lower], listed[upper], listed)
    }
  }
}

// Whether each that was on the air with this likeness is above all that have to follow it.
spec fn has_on_air_first(listed: [Candidate], likeness: Likeness) -> Bool {
  every lower in 0..listed.size {
    every upper in 0..lower {
      not (listed[lower].fit.likeness == likeness
        and must_follow(listed[upper].fit, listed[lower].fit))
    }
  }
}

// The prover applies this to each pair in the sorted list.
proof fn scores_follow_the_rules(
  report: Report,
  transmissions: [Transmission],
  ours: [Text],
  upper: Candidate,
  lower: Candidate,
) {
  about describes(upper.fit, report, transmissions[upper.index], ours),
    describes(lower.fit, report, transmissions[lower.index], ours)

  require upper.index < transmissions.size, lower.index < transmissions.size
  require describes(upper.fit, report, transmissions[upper.index], ours)
  require describes(lower.fit, report, transmissions[lower.index], ours)

  claim wrongly_above(report, transmissions[upper.index], transmissions[lower.index])
    == must_follow(upper.fit, lower.fit)
  claim if must_follow(upper.fit, lower.fit) and not lower.fit.beats(upper.fit) {
    not ours.is_empty() and lower.fit.is_another_station and not upper.fit.is_another_station
  }

  claim if is_closer(report, transmissions[lower.index], transmissions[upper.index], ours) {
    lower.fit.beats(upper.fit) and not lower.fit.is_off_air()
  }

  prove if minutes_missed(report, transmissions[lower.index])
      <= minutes_missed(report, transmissions[upper.index]) {
    lower.fit.absence_penalty() <= upper.fit.absence_penalty()
  }
}

// The likeliest is first, and those that tie keep their order. `ours` has our station's names as
// the schedules spell them, and is empty if the staff gave none.
pub fn rank(report: Report, transmissions: [Transmission], ours: [Text] = []) -> List<Candidate> {
  claim every candidate in result {
    candidate.index < transmissions.size
      and describes(candidate.fit, report, transmissions[candidate.index], ours)
  }

  // The report alone decides which are listed.
  claim every index, transmission in transmissions {
    is_listed(index, result) == (report.fit(transmission) is not none)
  }

  // **Nothing missed.** Each transmission that fits is listed, and none is listed twice.
  claim every index, transmission in transmissions {
    if fits_every_detail(report, transmission) {
      any candidate in result { candidate.index == index }
    }
  }

  claim every lower in 0..result.size {
    every upper in 0..lower { result[upper].index != result[lower].index }
  }

  claim every minute: Int {
    if has_minute(report.heard(), minute) { lists_all_on_at(result, minute, report, transmissions) }
  }

  // None is below one that it beats, and those that tie keep their order, except where that would
  // put one that was off the air above one that it has to follow.
  claim is_in_order(result)

  // That exception is only ever made for ours.
  claim every lower in 0..result.size {
    every upper in 0..lower {
      if ours.is_empty() or result[lower].fit.is_another_station {
        outscores(result[upper], result[lower])
      }
    }
  }

  // **On the air first.** This holds whatever their frequencies and beams are.
  claim every lower in 0..result.size {
    every upper in 0..lower {
      not wrongly_above(
        report,
        transmissions[result[upper].index],
        transmissions[result[lower].index],
      )
    }
  }

  // **Closer first.** This is about the transmissions themselves, and not about their scores.
  // One of ours counts as closer than another station's that fits no better.
  claim every lower in 0..result.size {
    every upper in 0..lower {
      not is_closer(
        report,
        transmissions[result[lower].index],
        transmissions[result[upper].index],
        ours,
      )
    }
  }

  var candidates = List<Candidate>()
  for index, transmission in transmissions {
    invariant every candidate in candidates {
      candidate.index < index
        and describes(candidate.fit, report, transmissions[candidate.index], ours)
    }

    invariant every later in 0..candidates.size {
      every earlier in 0..later { candidates[earlier].index < candidates[later].index }
    }

    fit = report.fit(transmission) else continue
    is_another_station = not ours.is_empty() and not ours.has(transmission.station)
    candidates.push(Candidate { index, fit: Fit { ..fit, is_another_station } })
  }

  candidates.sort_with((a, b) => a.fit.beats(b.fit))

  // Only the points that another station loses can put it below one that was off the air.
  if not ours.is_empty() {
    spec by_score = candidates
    for at, likeness in Likeness.all {
      invariant is_permutation(candidates, by_score) and is_in_order(candidates)
      invariant every done: Likeness {
        if Int(done) < at { has_on_air_first(candidates, done) }
      }

      put_on_air_first(edit candidates, likeness)
    }
  }

  candidates
}

spec fn is_listed(index: Size, listed: [Candidate]) -> Bool {
  any candidate in listed { candidate.index == index }
}

// **The same list.** Naming our station never adds a transmission, or takes one away.
pub proof fn naming_ours_lists_the_same(
  report: Report,
  transmissions: [Transmission],
  ours: [Text],
  index: Size,
) {
  claim if rank(report, transmissions, ours) returns named
      and rank(report, transmissions) returns unnamed {
    is_listed(index, named) == is_listed(index, unnamed)
  }
}

// Finds the last that was on the air with this likeness. Those above it that were off the air, and
// whose language fits no better, move to just below it.
fn put_on_air_first(edit listed: [Candidate], likeness: Likeness) {
  proved require is_in_order(listed)

  claim is_permutation(listed, old listed) and is_in_order(listed)
  claim every other: Likeness {
    if other == likeness or has_on_air_first(old listed, other) { has_on_air_first(listed, other) }
  }

  last = listed.find_last_where(candidate => candidate.fit.was_on_with(likeness)) else return
  spec on = listed[last]
  spec before = listed
  prove every at in 0..=last { not outscores(on, listed[at]) }
  listed[..last + 1].sort_by(candidate => candidate.fit.gives_way_to(likeness))

  prove is_permutation(listed, before)
  prove every lower in 0..=last {
    every upper in 0..lower {
      outscores(listed[upper], listed[lower]) or is_held_below(listed[lower], listed[upper], before)
    }
  }

  prove every lower in last + 1..listed.size {
    every upper in 0..lower {
      outscores(listed[upper], listed[lower]) or is_held_below(listed[lower], listed[upper], before)
    }
  }
}
