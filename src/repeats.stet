// Drops the rows that repeat an earlier one, so that a schedule can be loaded twice.
import ./airtime { Airtime }
import ./beam { Beam }
import ./schedule { Khz, Transmission }

// All that's read from a row, in a form that a Set can hold.
type Identity {
  khz: Khz,
  airtime: read Airtime,
  station: Str,
  program: Str,
  language: Str,
  language_keys: [Text],
  site: Str,
  location: (u64, u64),
  beam: Beam,
}

fn identity_of(row: Transmission) -> Identity {
  Identity {
    khz: row.khz,
    airtime: row.airtime,
    station: row.station,
    program: row.program,
    language: row.language,
    language_keys: row.language_keys,
    site: row.site,
    location: (row.location.latitude.bits(), row.location.longitude.bits()),
    beam: row.beam,
  }
}

pub spec fn has_row(rows: [Transmission], row: Transmission) -> Bool {
  any other in rows { identical(other, row) }
}

// Each row that isn't the same as one before it, in order.
pub spec fn first_appearances(rows: [Transmission]) -> [Transmission] {
  // **Nothing lost.** Every row is there, just once, and nothing else is.
  claim every row: Transmission { has_row(result, row) == has_row(rows, row) }
  claim every later in 0..result.size {
    every earlier in 0..later { not identical(result[earlier], result[later]) }
  }

  last = rows.last() else return []
  before = rows[..rows.size - 1]
  if has_row(before, last) { first_appearances(before) } else { first_appearances(before) + [last] }
}

// **Loading again.** More copies of any of the rows, in any order, change nothing.
pub proof fn repeats_change_nothing(rows: [Transmission], again: [Transmission]) {
  require every row in again { has_row(rows, row) }

  claim identical(first_appearances(rows + again), first_appearances(rows))

  if not again.is_empty() { repeats_change_nothing(rows, again[..again.size - 1]) }
}

// Keeps the first of each set of rows that were read the same, in their order.
pub fn without_repeats(take rows: List<Transmission>) -> List<Transmission> {
  claim identical(result[..], first_appearances(old rows))

  var seen = Set<Identity>(), is_first = List<Bool>()
  seen.reserve(rows.size)
  for at, row in rows {
    invariant is_first.size == at
    invariant every key: Identity {
      seen.has(key) == any earlier in 0..at { identity_of(rows[earlier]) == key }
    }

    invariant every done in 0..at { is_first[done] == not has_row(rows[..done], rows[done]) }

    is_first.push(seen.put(identity_of(row)))
  }

  var kept = List<Transmission>()
  kept.reserve(seen.size)
  for at, row in take rows {
    invariant identical(kept[..], first_appearances((old rows)[..at]))

    if is_first[at] { kept.push(row) }
  }

  kept
}
