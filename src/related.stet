// The transmissions that are shown beside one that's been opened.
import unicode
import ./airtime { Airtime, Span, day_of }
import ./schedule { Transmission }

// How much of the opened airing another frequency carries.
pub table Overlap | title: Str {
  whole           | "same time"
  part            | "overlaps"
  repeat          | "other time"
}

// Another frequency with the same program.
pub data Outlet { index: Size, overlap: Overlap }

// Returns the other frequencies that carry the program during this airing of it, and then those
// that carry it at other times in the same season.
pub fn outlets(opened: Transmission, airing: Span, transmissions: [Transmission]) -> List<Outlet> {
  var found = List<Outlet>()
  for index, other in transmissions {
    if other.khz == opened.khz or not is_same_program(opened, other) { continue }
    overlap = overlap_with(airing, other.airtime)
    if overlap is not :repeat or other.airtime.season.has(day_of(airing.from)) {
      found.push(Outlet { index, overlap })
    }
  }

  found.sorted_by(outlet => Int(outlet.overlap))
}

fn overlap_with(airing: Span, other: Airtime) -> Overlap {
  shared = other.airings(airing).sum(span => min(span.to, airing.to) - max(span.from, airing.from))
  if shared == airing.to - airing.from { :whole } else if shared > 0 { :part } else { :repeat }
}

fn is_same_program(a: Transmission, b: Transmission) -> Bool {
  a.language_keys.sorted() == b.language_keys.sorted()
    and unicode.name_key(a.station) == unicode.name_key(b.station)
    and unicode.name_key(a.program) == unicode.name_key(b.program)
}

// Three channels on each side, which is as far as a strong station spills or a dial is misread.
const neighbor_khz = 15

// Returns the indexes of the others that are on the air in the window, on its channel or one
// nearby.
pub fn neighbors(opened: Size, window: Span, transmissions: [Transmission]) -> List<Size> {
  khz = transmissions[opened].khz
  var found = List<Size>()
  for index, other in transmissions {
    is_near = index != opened and (other.khz - khz).abs() <= neighbor_khz
    if is_near and other.airtime.is_on(window) { found.push(index) }
  }

  found
}
