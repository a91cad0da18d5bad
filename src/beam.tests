fn bearing_between(from: Str, to: Str) -> Bearing? {
  bearing(try parse_point(from), try parse_point(to))
}

test bearing_between {
  "0 0", "10N 0"              => 0
  "0 0", "0 10E"              => 90
  "0 0", "10S 0"              => 180
  "0 0", "0 10W"              => 270
  "51.5N 0.1W", "40.7N 74.0W" => 288  // London to New York starts north of west.
  "35N 45E", "35N 135E"       => 60
  "0 179E", "0 179W"          => 90  // It crosses the date line.
  "60N 0", "60N 180E"         => 0   // It crosses the pole.
  "52.3N 2.7W", "52.4N 2.7W"  => none
  "40N 4W", "40S 176E"        => none
}

type Latitude = Int where -89 <= it <= 89
type Longitude = Int where -180 <= it <= 180
type Arc = Int where 1 <= it <= 179

// Sets out on a heading and goes some degrees round the globe, by vectors from its center.
fn travel(from: Point, heading: Bearing, degrees: F64) -> Point {
  (up, round) = (from.latitude.to_radians(), from.longitude.to_radians())
  here = [up.cos() * round.cos(), up.cos() * round.sin(), up.sin()]
  north = [-up.sin() * round.cos(), -up.sin() * round.sin(), up.cos()]
  east = [-round.sin(), round.cos(), 0.0]
  (turn, arc) = (F64(heading).to_radians(), degrees.to_radians())
  end = List.filled_by(3, axis => {
    here[axis] * arc.cos() + (north[axis] * turn.cos() + east[axis] * turn.sin()) * arc.sin()
  })

  Point {
    latitude: end[2].atan2(end[0].hypot(end[1])).to_degrees(),
    longitude: end[1].atan2(end[0]).to_degrees(),
  }
}

test "a beam points at everyone along its path, and away from everyone behind it" (
  north: Latitude,
  east: Longitude,
  heading: Bearing,
  arc: Arc,
) {
  site = Point { latitude: F64(north), longitude: F64(east) }
  expect Beam.directed(heading).aim(site, travel(site, heading, F64(arc))) == :off_by(0)
  expect Beam.directed(heading).aim(site, travel(site, heading, -F64(arc))) == :off_by(180)
}

test "there's no direction within about 60 km of the site, or of the point opposite it" {
  site = Point { latitude: 52.3, longitude: -2.7 }
  heading = each(0, 100, 225)
  expect bearing(site, travel(site, heading, each(0.5, 179.5))) is none     // That's 56 km.
  expect bearing(site, travel(site, heading, each(0.6, 179.4))) == heading  // That's 67 km.
}

test angle_between {
  350, 10 => 20
  10, 350 => 20
  0, 180  => 180
  90, 271 => 179
}

test "a beam has no direction for a listener at its site" {
  site = Point { latitude: 52.3, longitude: -2.7 }
  expect Beam.directed(90).aim(site, site) == :all_round
}

test "a point is read with letters or signs" {
  expect parse_point(each("7.9S 14.4W", "-7.9, -14.4", "7.9°s,14.4°w"))
    == Point { latitude: -7.9, longitude: -14.4 }
  expect parse_point(each("91N 0", "0 181", "14.4W 7.9S", "-7.9S 0", "nan 0", "7.9", "7,9 14,4"))
    is none
}

test parse_beam {
  "0"   => :directed(0)
  "360" => :directed(0)
  "nd"  => :all_round
  "361" => none
  "-5"  => none
}

test "minutes aren't joined to the degrees before them" { expect parse_point("6°5N 3°4E") is none }

test "a mark among a position's digits never moves it somewhere else" {
  mark = each("°", "'", " ", ",", "-")
  for degrees in 0..20 {
    for minutes in 0..60 {
      typed = "{degrees}{mark}{minutes}"
      expect parse_point("{typed}N 3E") is none and parse_point("3N {typed}W") is none
    }
  }
}

test "any position is read back, with degree signs or without" (north: Latitude, east: Longitude) {
  point = Point { latitude: F64(north) + 0.5, longitude: F64(east) / 2.0 }
  sign = each("", "°")
  expect parse_point("{point.latitude}{sign}, {point.longitude}{sign}") == point
  lettered = point.text().words().map(word => "{word[..word.size - 1]}{sign}{word.last_bytes(1)}")
  expect parse_point(lettered.join(" ")) == point
}
