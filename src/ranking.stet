// The order of the list: which of the transmissions that a report may describe is likeliest.
import ./airtime { Span, airs_during, has_minute }
import ./language { Likeness }
import ./matching { Report, describes, fits_every_detail, is_closer, must_follow, wrongly_above }
import ./schedule { Transmission }
import ./score { Fit, ties }

// `index` is its place in the list that was ranked.
pub data Candidate { index: Size, fit: Fit }

// Whether each transmission that fits, and that was on in that minute, is listed as on the air.
pub spec fn lists_all_on_at(
  listed: [Candidate],
  minute: Int,
  report: Report,
  transmissions: [Transmission],
) -> Bool {
  every index, transmission in transmissions {
    if matching.fits_frequency_and_language(report, transmission)
        and airs_during(transmission.airtime, Span { from: minute, to: minute + 1 }) {
      any candidate in listed {
        candidate.index == index and candidate.fit.timing == some(:on_air)
      }
    }
  }
}

// Whether the first comes before the second by their scores and the rules for ties.
spec fn outscores(a: Candidate, b: Candidate) -> Bool {
  a.fit.beats(b.fit) or (ties(a.fit, b.fit) and a.index < b.index)
}

// Whether `lower` has to follow one that `upper` needn't, and that doesn't outscore `upper`.
pub spec fn is_held_below(lower: Candidate, upper: Candidate, listed: [Candidate]) -> Bool {
  any on in listed {
    must_follow(lower.fit, on.fit)
      and not must_follow(upper.fit, on.fit)
      and not outscores(on, upper)
  }
}

spec fn is_by_score(listed: [Candidate]) -> Bool {
  every lower in 0..listed.size {
    every upper in 0..lower { outscores(listed[upper], listed[lower]) }
  }
}

spec fn is_in_order(listed: [Candidate]) -> Bool {
  every lower in 0..listed.size {
    every upper in 0..lower {
      outscores(listed[upper], listed[lower]) or is_held_below(listed[lower], listed[upper], listed)
    }
  }
}

// The likeliest is first, and those that tie keep their order.
pub fn rank(report: Report, transmissions: [Transmission], ours: [Text] = []) -> List<Candidate> {
  claim every candidate in result {
    candidate.index < transmissions.size
      and describes(candidate.fit, report, transmissions[candidate.index], ours)
  }

  // The report alone decides which are listed.
  claim every index, transmission in transmissions {
    is_listed(index, result) == (report.fit(transmission, []) is not none)
  }

  // **Nothing missed.** Each transmission that fits is listed, and none is listed twice.
  claim every index, transmission in transmissions {
    if fits_every_detail(report, transmission) {
      any candidate in result { candidate.index == index }
    }
  }

  claim every lower in 0..result.size {
    every upper in 0..lower { result[upper].index != result[lower].index }
  }

  claim every minute: Int {
    if has_minute(report.heard(), minute) { lists_all_on_at(result, minute, report, transmissions) }
  }

  // None is below one that it beats, and those that tie keep their order, except where that would
  // put one that was off the air above one that it has to follow.
  claim is_in_order(result)

  // That exception is only ever made for ours.
  claim every lower in 0..result.size {
    every upper in 0..lower {
      if ours.is_empty() or result[lower].fit.is_another_station {
        outscores(result[upper], result[lower])
      }
    }
  }

  // **On the air first.** This holds whatever their frequencies and beams are.
  claim every lower in 0..result.size {
    every upper in 0..lower {
      not wrongly_above(
        report,
        transmissions[result[upper].index],
        transmissions[result[lower].index],
      )
    }
  }

  // **Closer first.** This is about the transmissions themselves, and not about their scores.
  // One of ours counts as closer than another station's that fits no better.
  claim every lower in 0..result.size {
    every upper in 0..lower {
      not is_closer(
        report,
        transmissions[result[lower].index],
        transmissions[result[upper].index],
        ours,
      )
    }
  }

  var candidates = List<Candidate>()
  for index, transmission in transmissions {
    invariant every candidate in candidates {
      candidate.index < index
        and describes(candidate.fit, report, transmissions[candidate.index], ours)
    }

    invariant every later in 0..candidates.size {
      every earlier in 0..later { candidates[earlier].index < candidates[later].index }
    }

    fit = report.fit(transmission, ours) else continue
    candidates.push(Candidate { index, fit })
  }

  candidates.sort_by(candidate => (-candidate.fit.score(), candidate.fit.khz_off))

  // Only the points that another station loses can put it below one that was off the air.
  if not ours.is_empty() { hold_back_off_air(edit candidates) }

  candidates
}

spec fn is_listed(index: Size, listed: [Candidate]) -> Bool {
  any candidate in listed { candidate.index == index }
}

// **The same list.** Naming our station never adds a transmission, or takes one away.
pub proof fn naming_ours_lists_the_same(
  report: Report,
  transmissions: [Transmission],
  ours: [Text],
  index: Size,
) {
  claim if rank(report, transmissions, ours) returns named
      and rank(report, transmissions) returns unnamed {
    is_listed(index, named) == is_listed(index, unnamed)
  }
}

// Moves each that was off the air to just below the last that was on in a language that fits as
// well, unless it's already lower. The sort is stable, so those that move keep their order.
fn hold_back_off_air(edit listed: [Candidate]) {
  proved require is_by_score(listed)

  claim is_permutation(listed, old listed) and is_in_order(listed)
  claim every lower in 0..listed.size {
    every upper in 0..lower { not must_follow(listed[upper].fit, listed[lower].fit) }
  }

  ceilings = Likeness.all.map(likeness => position_below_on_air(listed, likeness))
  if ceilings.all(ceiling => ceiling is none) { return }
  spec by_score = listed
  prove every off in by_score {
    every on in by_score {
      if must_follow(off.fit, on.fit) { on.position_by_score() < off.position(ceilings) }
    }
  }

  prove every off in by_score {
    off.position(ceilings) == off.position_by_score() or any on in by_score {
      must_follow(off.fit, on.fit)
        and off.position(ceilings) == Position { ..on.position_by_score(), just_below: true }
    }
  }

  listed.sort_by(candidate => candidate.position(ceilings))

  prove every lower in 0..listed.size {
    every upper in 0..lower {
      not (listed[lower].position(ceilings) < listed[upper].position(ceilings))
    }
  }

  prove every lower in 0..listed.size {
    every upper in 0..lower {
      listed[upper].position(ceilings) < listed[lower].position(ceilings)
        or outscores(listed[upper], listed[lower])
    }
  }

  prove every lower in 0..listed.size {
    every upper in 0..lower {
      outscores(listed[upper], listed[lower])
        or is_held_below(listed[lower], listed[upper], by_score)
    }
  }
}

// A position in the list, where less is higher. One that's `just_below` follows the candidate that
// has its other fields.
data Position { negated_score: Int, khz_off: Size, index: Size, just_below: Bool = false }
Position is Ordered

fn Candidate.position_by_score(self) -> Position {
  Position { negated_score: -@fit.score(), khz_off: @fit.khz_off, index: @index }
}

// For each Likeness, `ceilings` has the highest position for one that was off the air.
fn Candidate.position(self, ceilings: [Position?]) -> Position {
  by_score = @position_by_score()
  if @fit.is_off_air() and ceilings[Int(@fit.likeness)] is some(highest) and by_score < highest {
    highest
  } else {
    by_score
  }
}

// Returns none if nothing was on the air in a language that fits at least this well.
fn position_below_on_air(by_score: [Candidate], likeness: Likeness) -> Position? {
  last = try by_score.last_where(candidate => {
    candidate.fit.timing is some(:on_air) and Int(candidate.fit.likeness) <= Int(likeness)
  })

  Position { ..last.position_by_score(), just_below: true }
}
