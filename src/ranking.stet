// The order of the list: which of the transmissions that a report may describe is likeliest.
part ranking_spec

import ./airtime { Span, airs_during, has_minute }
import ./language { Likeness }
import ./matching { Report, describes, fits_every_detail, is_closer, must_follow, wrongly_above }
import ./schedule { Transmission }
import ./score { Fit, ties }

// `index` is its place in the list that was ranked.
pub data Candidate { index: Size, fit: Fit }

// The likeliest is first, and those that tie keep their order.
pub fn rank(report: Report, transmissions: [Transmission], ours: [Text] = []) -> List<Candidate> {
  claim every candidate in result {
    candidate.index < transmissions.size
      and describes(candidate.fit, report, transmissions[candidate.index], ours)
  }

  // The report alone decides which are listed.
  claim every index, transmission in transmissions {
    is_listed(index, result) == (report.fit(transmission, []) is not none)
  }

  // **Nothing missed.** Each transmission that fits is listed, and none is listed twice.
  claim every index, transmission in transmissions {
    if fits_every_detail(report, transmission) {
      any candidate in result { candidate.index == index }
    }
  }

  claim every lower in 0..result.size {
    every upper in 0..lower { result[upper].index != result[lower].index }
  }

  claim every minute: Int {
    if has_minute(report.heard(), minute) { lists_all_on_at(result, minute, report, transmissions) }
  }

  // None is below one that it beats, and those that tie keep their order, except where that would
  // put one that was off the air above one that it has to follow.
  claim is_in_order(result)

  // That exception is only ever made for ours.
  claim every lower in 0..result.size {
    every upper in 0..lower {
      if ours.is_empty() or result[lower].fit.is_another_station {
        outscores(result[upper], result[lower])
      }
    }
  }

  // **On the air first.** This holds whatever their frequencies and beams are.
  claim every lower in 0..result.size {
    every upper in 0..lower {
      not wrongly_above(
        report,
        transmissions[result[upper].index],
        transmissions[result[lower].index],
      )
    }
  }

  // **Closer first.** This is about the transmissions themselves, and not about their scores.
  // One of ours counts as closer than another station's that fits no better.
  claim every lower in 0..result.size {
    every upper in 0..lower {
      not is_closer(
        report,
        transmissions[result[lower].index],
        transmissions[result[upper].index],
        ours,
      )
    }
  }

  var candidates = List<Candidate>()
  for index, transmission in transmissions {
    invariant every candidate in candidates {
      candidate.index < index
        and describes(candidate.fit, report, transmissions[candidate.index], ours)
    }

    invariant every later in 0..candidates.size {
      every earlier in 0..later { candidates[earlier].index < candidates[later].index }
    }

    fit = report.fit(transmission, ours) else continue
    candidates.push(Candidate { index, fit })
  }

  candidates.sort_by(candidate => (-candidate.fit.score(), candidate.fit.khz_off))

  // Only the points that another station loses can put it below one that was off the air.
  if not ours.is_empty() { hold_back_off_air(edit candidates) }

  candidates
}

// Moves each that was off the air to just below the last that was on in a language that fits as
// well, unless it's already lower. The sort is stable, so those that move keep their order.
fn hold_back_off_air(edit listed: [Candidate]) {
  proved require is_by_score(listed)

  claim is_permutation(listed, old listed) and is_in_order(listed)
  claim every lower in 0..listed.size {
    every upper in 0..lower { not must_follow(listed[upper].fit, listed[lower].fit) }
  }

  ceilings = Likeness.all.map(likeness => position_below_on_air(listed, likeness))
  if ceilings.all(ceiling => ceiling is none) { return }

  // Each has a position below all that it must follow, and no lower than it has to be.
  prove every off in listed {
    every on in listed {
      if must_follow(off.fit, on.fit) { on.position_by_score() < off.position(ceilings) }
    }
  }

  prove every off in listed {
    off.position(ceilings) == off.position_by_score() or any on in listed {
      must_follow(off.fit, on.fit)
        and off.position(ceilings) == Position { ..on.position_by_score(), just_below: true }
    }
  }

  listed.sort_by(candidate => candidate.position(ceilings))

  // Those that share a position are still in order of score.
  prove every lower in 0..listed.size {
    every upper in 0..lower {
      listed[upper].position(ceilings) < listed[lower].position(ceilings)
        or outscores(listed[upper], listed[lower])
    }
  }
}

// A position in the list, where less is higher. One that's `just_below` follows the candidate that
// has its other fields.
data Position { negated_score: Int, khz_off: Size, index: Size, just_below: Bool = false }
Position is Ordered

fn Candidate.position_by_score(self) -> Position {
  Position { negated_score: -@fit.score(), khz_off: @fit.khz_off, index: @index }
}

// For each Likeness, `ceilings` has the highest position for one that was off the air.
fn Candidate.position(self, ceilings: [Position?]) -> Position {
  by_score = @position_by_score()
  if @fit.is_off_air() and ceilings[Int(@fit.likeness)] is some(highest) and by_score < highest {
    highest
  } else {
    by_score
  }
}

// Returns none if nothing was on the air in a language that fits at least this well.
fn position_below_on_air(by_score: [Candidate], likeness: Likeness) -> Position? {
  last = try by_score.last_where(candidate => {
    candidate.fit.timing is some(:on_air) and Int(candidate.fit.likeness) <= Int(likeness)
  })

  Position { ..last.position_by_score(), just_below: true }
}
