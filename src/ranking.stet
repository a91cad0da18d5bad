// The order of the list: which of the transmissions that a report may describe is likeliest.
import ./airtime { Span, airs_during, has_minute }
import ./language { Likeness }
import ./matching { Report, describes, fits_every_detail, is_closer, must_follow, wrongly_above }
import ./schedule { Transmission }
import ./score { Fit, ties }

// `index` is its place in the list that was ranked.
pub data Candidate { index: Size, fit: Fit }

// Whether each transmission that fits, and that was on in that minute, is listed as on the air.
pub spec fn lists_all_on_at(
  listed: [Candidate],
  minute: Int,
  report: Report,
  transmissions: [Transmission],
) -> Bool {
  every index, transmission in transmissions {
    if matching.fits_frequency_and_language(report, transmission)
        and airs_during(transmission.airtime, Span { from: minute, to: minute + 1 }) {
      any candidate in listed {
        candidate.index == index and candidate.fit.timing == some(:on_air)
      }
    }
  }
}

// Whether the first comes before the second by their scores and the rules for ties.
spec fn outscores(a: Candidate, b: Candidate) -> Bool {
  a.fit.beats(b.fit) or (ties(a.fit, b.fit) and a.index < b.index)
}

// Whether `lower` has to follow one that `upper` needn't, and that doesn't outscore `upper`.
pub spec fn is_held_below(lower: Candidate, upper: Candidate, listed: [Candidate]) -> Bool {
  any on in listed {
    must_follow(lower.fit, on.fit)
      and not must_follow(upper.fit, on.fit)
      and not outscores(on, upper)
  }
}

spec fn is_in_order(listed: [Candidate]) -> Bool {
  every lower in 0..listed.size {
    every upper in 0..lower {
      outscores(listed[upper], listed[lower]) or is_held_below(listed[lower], listed[upper], listed)
    }
  }
}

// Whether each that was on the air with this likeness is above all that have to follow it.
spec fn has_on_air_first(listed: [Candidate], likeness: Likeness) -> Bool {
  every lower in 0..listed.size {
    every upper in 0..lower {
      not (listed[lower].fit.likeness == likeness
        and must_follow(listed[upper].fit, listed[lower].fit))
    }
  }
}

// The likeliest is first, and those that tie keep their order.
pub fn rank(report: Report, transmissions: [Transmission], ours: [Text] = []) -> List<Candidate> {
  claim every candidate in result {
    candidate.index < transmissions.size
      and describes(candidate.fit, report, transmissions[candidate.index], ours)
  }

  // The report alone decides which are listed.
  claim every index, transmission in transmissions {
    is_listed(index, result) == (report.fit(transmission, []) is not none)
  }

  // **Nothing missed.** Each transmission that fits is listed, and none is listed twice.
  claim every index, transmission in transmissions {
    if fits_every_detail(report, transmission) {
      any candidate in result { candidate.index == index }
    }
  }

  claim every lower in 0..result.size {
    every upper in 0..lower { result[upper].index != result[lower].index }
  }

  claim every minute: Int {
    if has_minute(report.heard(), minute) { lists_all_on_at(result, minute, report, transmissions) }
  }

  // None is below one that it beats, and those that tie keep their order, except where that would
  // put one that was off the air above one that it has to follow.
  claim is_in_order(result)

  // That exception is only ever made for ours.
  claim every lower in 0..result.size {
    every upper in 0..lower {
      if ours.is_empty() or result[lower].fit.is_another_station {
        outscores(result[upper], result[lower])
      }
    }
  }

  // **On the air first.** This holds whatever their frequencies and beams are.
  claim every lower in 0..result.size {
    every upper in 0..lower {
      not wrongly_above(
        report,
        transmissions[result[upper].index],
        transmissions[result[lower].index],
      )
    }
  }

  // **Closer first.** This is about the transmissions themselves, and not about their scores.
  // One of ours counts as closer than another station's that fits no better.
  claim every lower in 0..result.size {
    every upper in 0..lower {
      not is_closer(
        report,
        transmissions[result[lower].index],
        transmissions[result[upper].index],
        ours,
      )
    }
  }

  var candidates = List<Candidate>()
  for index, transmission in transmissions {
    invariant every candidate in candidates {
      candidate.index < index
        and describes(candidate.fit, report, transmissions[candidate.index], ours)
    }

    invariant every later in 0..candidates.size {
      every earlier in 0..later { candidates[earlier].index < candidates[later].index }
    }

    fit = report.fit(transmission, ours) else continue
    candidates.push(Candidate { index, fit })
  }

  candidates.sort_with((a, b) => a.fit.beats(b.fit))

  // Only the points that another station loses can put it below one that was off the air.
  if not ours.is_empty() {
    spec by_score = candidates
    for at, likeness in Likeness.all {
      invariant is_permutation(candidates, by_score) and is_in_order(candidates)
      invariant every done: Likeness {
        if Int(done) < at { has_on_air_first(candidates, done) }
      }

      put_on_air_first(edit candidates, likeness)
    }
  }

  candidates
}

spec fn is_listed(index: Size, listed: [Candidate]) -> Bool {
  any candidate in listed { candidate.index == index }
}

// **The same list.** Naming our station never adds a transmission, or takes one away.
pub proof fn naming_ours_lists_the_same(
  report: Report,
  transmissions: [Transmission],
  ours: [Text],
  index: Size,
) {
  claim if rank(report, transmissions, ours) returns named
      and rank(report, transmissions) returns unnamed {
    is_listed(index, named) == is_listed(index, unnamed)
  }
}

// Finds the last that was on the air with this likeness. Those above it that were off the air, and
// whose language fits no better, move to just below it.
fn put_on_air_first(edit listed: [Candidate], likeness: Likeness) {
  proved require is_in_order(listed)

  claim is_permutation(listed, old listed) and is_in_order(listed)
  claim every other: Likeness {
    if other == likeness or has_on_air_first(old listed, other) { has_on_air_first(listed, other) }
  }

  last = listed.find_last_where(candidate => candidate.fit.was_on_with(likeness)) else return
  spec on = listed[last]
  spec before = listed
  prove every at in 0..=last { not outscores(on, listed[at]) }
  listed[..last + 1].sort_by(candidate => candidate.fit.gives_way_to(likeness))

  prove is_permutation(listed, before)
  prove every lower in 0..=last {
    every upper in 0..lower {
      outscores(listed[upper], listed[lower]) or is_held_below(listed[lower], listed[upper], before)
    }
  }

  prove every lower in last + 1..listed.size {
    every upper in 0..lower {
      outscores(listed[upper], listed[lower]) or is_held_below(listed[lower], listed[upper], before)
    }
  }
}
