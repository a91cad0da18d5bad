// The transmissions that are shown beside one that's been opened.
import ./airtime { Airtime, Span, airs_during, day_of }
import ./schedule { Transmission }
import ./season
import ./spelling

// When another frequency has the program, compared with the opened airing. They're listed in this
// order.
pub type Slot =
  | same_time        // during all of the airing
  | overlapping      // during some of it
  | other_time       // during none of it, though its dates have the day on which the airing starts
  | later_in_season  // not until its dates begin, later in that day's A or B season

pub fn Slot.is_during(self) -> Bool { self is :same_time | :overlapping }

// Another frequency with the same program.
pub data Outlet { index: Size, slot: Slot }

// Whether it has the program on another frequency, during the airing, or for dates that have the
// day on which the airing starts or begin later in that day's A or B season.
spec fn is_outlet(opened: Transmission, airing: Span, other: Transmission) -> Bool {
  dates = other.airtime.season
  other.khz != opened.khz
    and is_same_program(opened, other)
    and (airs_during(other.airtime, airing)
      or dates.first_day * 1440 <= airing.from < (dates.last_day + 1) * 1440
      or season.is_later_in_season(dates.first_day, airing.from.floor_div(1440)))
}

// Returns the other frequencies that carry the program during this airing of it, then those that
// carry it at other times, and then those that begin later in the season, earliest first.
pub fn outlets(opened: Transmission, airing: Span, transmissions: [Transmission]) -> List<Outlet> {
  require airing.from < airing.to

  claim every index, other in transmissions {
    if is_outlet(opened, airing, other) {
      any outlet in result { outlet.index == index }
    }
  }

  claim every outlet in result {
    outlet.index < transmissions.size
      and is_outlet(opened, airing, transmissions[outlet.index])
      and outlet.slot.is_during() == airs_during(transmissions[outlet.index].airtime, airing)
      and (outlet.slot is :later_in_season)
        == (not outlet.slot.is_during() and airing.from < first_day(outlet, transmissions) * 1440)
  }

  claim every lower in 0..result.size {
    every upper in 0..lower { Int(result[upper].slot) <= Int(result[lower].slot) }
  }

  claim every lower in 0..result.size {
    every upper in 0..lower {
      if result[upper].slot is :later_in_season {
        first_day(result[upper], transmissions) <= first_day(result[lower], transmissions)
      }
    }
  }

  season_end = season.last_day_of(day_of(airing.from))
  var found = List<Outlet>()
  for index, other in transmissions {
    invariant every earlier in 0..index {
      if is_outlet(opened, airing, transmissions[earlier]) {
        any outlet in found { outlet.index == earlier }
      }
    }

    if other.khz == opened.khz or not is_same_program(opened, other) { continue }
    slot = slot_of(other.airtime, airing, season_end) else continue
    found.push(Outlet { index, slot })
  }

  found.sorted_by(outlet => {
    (
      Int(outlet.slot),
      if outlet.slot is :later_in_season { first_day(outlet, transmissions) } else { 0 },
    )
  })
}

fn first_day(outlet: Outlet, transmissions: [Transmission]) -> Int {
  transmissions[outlet.index].airtime.season.first_day
}

// Returns none if it isn't on during the airing, and its dates have ended or begin after the
// season.
fn slot_of(other: Airtime, airing: Span, season_end: Int) -> Slot? {
  claim if airing.from < airing.to {
    (result is some(slot) and slot.is_during()) == airs_during(other, airing)
  }

  claim if airing.from < airing.to {
    (result is some(:later_in_season))
      == (not airs_during(other, airing)
        and day_of(airing.from) < other.season.first_day <= season_end)
  }

  shared = other.minutes_on(airing)
  if shared == airing.to - airing.from { return :same_time }
  if shared > 0 { return :overlapping }
  day = day_of(airing.from)
  if other.season.has(day) { return :other_time }
  if day < other.season.first_day <= season_end { :later_in_season } else { none }
}

fn is_same_program(a: Transmission, b: Transmission) -> Bool {
  a.language_keys.sorted() == b.language_keys.sorted()
    and spelling.key_of(a.station) == spelling.key_of(b.station)
    and spelling.key_of(a.program) == spelling.key_of(b.program)
}

// Three channels on each side, which is as far as a strong station spills or a dial is misread.
const neighbor_khz = 15

// Returns the indexes of the others that are on the air in the window, on its channel or one
// nearby.
pub fn neighbors(opened: Size, window: Span, transmissions: [Transmission]) -> List<Size> {
  claim every index: Size {
    result.has(index)
      == (index < transmissions.size
        and index != opened
        and -15 <= transmissions[index].khz - transmissions[opened].khz <= 15
        and airs_during(transmissions[index].airtime, window))
  }

  khz = transmissions[opened].khz
  var found = List<Size>()
  for index, other in transmissions {
    is_near = index != opened and (other.khz - khz).abs() <= neighbor_khz
    if is_near and other.airtime.is_on(window) { found.push(index) }
  }

  found
}
