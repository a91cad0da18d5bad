// What a ranked list has to be, in the terms that its claims use. None of this runs, and it's kept
// apart from the code that it checks.
part of ranking

// Whether each transmission that fits, and that was on in that minute, is listed as on the air.
pub spec fn lists_all_on_at(
  listed: [Candidate],
  minute: Int,
  report: Report,
  transmissions: [Transmission],
) -> Bool {
  every index, transmission in transmissions {
    if matching.fits_frequency_and_language(report, transmission)
        and airs_during(transmission.airtime, Span { from: minute, to: minute + 1 }) {
      any candidate in listed {
        candidate.index == index and candidate.fit.timing == some(:on_air)
      }
    }
  }
}

// Whether the first comes before the second by their scores and the rules for ties.
spec fn outscores(a: Candidate, b: Candidate) -> Bool {
  a.fit.beats(b.fit) or (ties(a.fit, b.fit) and a.index < b.index)
}

// Whether `lower` has to follow one that `upper` needn't, and that doesn't outscore `upper`.
pub spec fn is_held_below(lower: Candidate, upper: Candidate, listed: [Candidate]) -> Bool {
  any on in listed {
    must_follow(lower.fit, on.fit)
      and not must_follow(upper.fit, on.fit)
      and not outscores(on, upper)
  }
}

spec fn is_by_score(listed: [Candidate]) -> Bool {
  every lower in 0..listed.size {
    every upper in 0..lower { outscores(listed[upper], listed[lower]) }
  }
}

spec fn is_in_order(listed: [Candidate]) -> Bool {
  every lower in 0..listed.size {
    every upper in 0..lower {
      outscores(listed[upper], listed[lower]) or is_held_below(listed[lower], listed[upper], listed)
    }
  }
}

spec fn is_listed(index: Size, listed: [Candidate]) -> Bool {
  any candidate in listed { candidate.index == index }
}

// **The same list.** Naming our station never adds a transmission, or takes one away.
pub proof fn naming_ours_lists_the_same(
  report: Report,
  transmissions: [Transmission],
  ours: [Text],
  index: Size,
) {
  claim if rank(report, transmissions, ours) returns named
      and rank(report, transmissions) returns unnamed {
    is_listed(index, named) == is_listed(index, unnamed)
  }
}
