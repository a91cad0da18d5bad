// The transmissions that are shown beside one that's been opened.
import ./airtime { Airtime, Span, airs_during, day_of }
import ./schedule { Transmission }
import ./season
import ./spelling

// How much of the opened airing another frequency carries.
pub table Overlap | title: Str {
  whole           | "same time"
  part            | "overlaps"
  repeat          | "other time"
  later           | "from"  // Its dates begin later in the season.
}

pub fn Overlap.is_during(self) -> Bool { self is :whole | :part }

// Another frequency with the same program.
pub data Outlet { index: Size, overlap: Overlap }

// Whether it has the program on another frequency, during the airing, or for dates that have the
// day on which the airing starts or begin later in that day's A or B season.
spec fn is_outlet(opened: Transmission, airing: Span, other: Transmission) -> Bool {
  dates = other.airtime.season
  other.khz != opened.khz
    and is_same_program(opened, other)
    and (airs_during(other.airtime, airing)
      or dates.first_day * 1440 <= airing.from < (dates.last_day + 1) * 1440
      or season.is_later_in_season(dates.first_day, airing.from.floor_div(1440)))
}

// Returns the other frequencies that carry the program during this airing of it, then those that
// carry it at other times, and then those that begin later in the season, earliest first.
pub fn outlets(opened: Transmission, airing: Span, transmissions: [Transmission]) -> List<Outlet> {
  require airing.from < airing.to

  claim every index, other in transmissions {
    if is_outlet(opened, airing, other) {
      any outlet in result { outlet.index == index }
    }
  }

  claim every outlet in result {
    outlet.index < transmissions.size
      and is_outlet(opened, airing, transmissions[outlet.index])
      and outlet.overlap.is_during() == airs_during(transmissions[outlet.index].airtime, airing)
      and (outlet.overlap is :later)
        == (not outlet.overlap.is_during()
          and airing.from < first_day(outlet, transmissions) * 1440)
  }

  claim every lower in 0..result.size {
    every upper in 0..lower { Int(result[upper].overlap) <= Int(result[lower].overlap) }
  }

  claim every lower in 0..result.size {
    every upper in 0..lower {
      if result[upper].overlap is :later {
        first_day(result[upper], transmissions) <= first_day(result[lower], transmissions)
      }
    }
  }

  day = day_of(airing.from)
  season_end = season.last_day_of(day)
  var found = List<Outlet>()
  for index, other in transmissions {
    invariant every earlier in 0..index {
      if is_outlet(opened, airing, transmissions[earlier]) {
        any outlet in found { outlet.index == earlier }
      }
    }

    if other.khz == opened.khz or not is_same_program(opened, other) { continue }
    overlap = overlap_with(airing, other.airtime)
    dates = other.airtime.season
    if overlap.is_during() or dates.has(day) {
      found.push(Outlet { index, overlap })
    } else if day < dates.first_day <= season_end {
      found.push(Outlet { index, overlap: :later })
    }
  }

  found.sorted_by(outlet => {
    (
      Int(outlet.overlap),
      if outlet.overlap is :later { first_day(outlet, transmissions) } else { 0 },
    )
  })
}

fn first_day(outlet: Outlet, transmissions: [Transmission]) -> Int {
  transmissions[outlet.index].airtime.season.first_day
}

fn overlap_with(airing: Span, other: Airtime) -> Overlap {
  claim if airing.from < airing.to { result.is_during() == airs_during(other, airing) }
  claim result is not :later

  shared = other.minutes_on(airing)
  if shared == airing.to - airing.from { :whole } else if shared > 0 { :part } else { :repeat }
}

fn is_same_program(a: Transmission, b: Transmission) -> Bool {
  a.language_keys.sorted() == b.language_keys.sorted()
    and spelling.key_of(a.station) == spelling.key_of(b.station)
    and spelling.key_of(a.program) == spelling.key_of(b.program)
}

// Three channels on each side, which is as far as a strong station spills or a dial is misread.
const neighbor_khz = 15

// Returns the indexes of the others that are on the air in the window, on its channel or one
// nearby.
pub fn neighbors(opened: Size, window: Span, transmissions: [Transmission]) -> List<Size> {
  claim every index: Size {
    result.has(index)
      == (index < transmissions.size
        and index != opened
        and -15 <= transmissions[index].khz - transmissions[opened].khz <= 15
        and airs_during(transmissions[index].airtime, window))
  }

  khz = transmissions[opened].khz
  var found = List<Size>()
  for index, other in transmissions {
    is_near = index != opened and (other.khz - khz).abs() <= neighbor_khz
    if is_near and other.airtime.is_on(window) { found.push(index) }
  }

  found
}
