// Places on the globe, and whether a beam from one points toward another.

// In degrees, with north and east positive.
pub data Point { latitude: F64, longitude: F64 }

// In degrees, clockwise from true north.
pub type Bearing = Int where 0 <= it < 360
pub type Angle = Int where 0 <= it <= 180

pub type Beam = directed(Bearing) | all_round

// `off_by` holds the angle between the beam and the way to the listener.
pub type Aim = off_by(Angle) | all_round

// About 60 km, as an angle at the earth's center. This close to a site or to the point opposite it,
// a city's position is too rough to give a direction.
const too_close = 0.01

// Returns the direction in which the shorter great circle leaves `from`.
pub fn bearing(from: Point, to: Point) -> Bearing? {
  start = from.latitude.to_radians()
  end = to.latitude.to_radians()
  across = (to.longitude - from.longitude).to_radians()
  east = across.sin() * end.cos()
  north = start.cos() * end.sin() - start.sin() * end.cos() * across.cos()
  if east.hypot(north) < too_close { return none }
  degrees = east.atan2(north).to_degrees().round().to_int() else panic("a Point is finite")
  degrees.floor_mod(360)
}

pub fn angle_between(a: Bearing, b: Bearing) -> Angle {
  apart = (a - b).abs()
  if apart <= 180 { apart } else { 360 - apart }
}

// How far the aerial would have to turn, the shorter way round, to face the listener. It's none if
// the aerial or the listener has no direction.
pub spec fn degrees_off(beam: Beam, site: Point, listener: Point) -> Int? {
  :directed(heading) = beam else return none
  toward = try bearing(site, listener)
  min((toward - heading).floor_mod(360), (heading - toward).floor_mod(360))
}

pub spec fn is_aim(aim: Aim, beam: Beam, site: Point, listener: Point) -> Bool {
  degrees = degrees_off(beam, site, listener) else return aim is :all_round
  aim is :off_by(angle) and angle == degrees
}

pub fn Beam.aim(self, site: Point, listener: Point) -> Aim {
  claim is_aim(result, self, site, listener)

  :directed(heading) = self else return :all_round
  toward = bearing(site, listener) else return :all_round
  :off_by(angle_between(heading, toward))
}

pub fn parse_beam(text: Str) -> Beam? {
  if text.equals_no_case_ascii("ND") { return :all_round }
  degrees = try text.parse_digits(10)
  if degrees <= 360 { :directed(Int(degrees % 360)) } else { none }
}

// Reads "52.3N 2.7W", "52.3°N 2.7°W" or "52.3, -2.7". It refuses degrees and minutes.
pub fn parse_point(typed: Str) -> Point? {
  text = typed.upper_ascii().replace(",", " ")
  [latitude, longitude] = text.words().list() else return none
  Point {
    latitude: try parse_degrees(latitude, "N", "S", 90.0),
    longitude: try parse_degrees(longitude, "E", "W", 180.0),
  }
}

fn parse_degrees(text: Str, positive: Str, negative: Str, limit: F64) -> F64? {
  reversed = text.strip_suffix(negative) else text.strip_prefix("-")
  digits = (reversed else text.trim_suffix(positive)).trim_suffix("°")
  if not digits.bytes.all(byte => byte.is_digit() or byte == '.') { return none }
  degrees = try digits.to_float()
  if degrees > limit { return none }

  // Negating would give -0 for 0W, and then a row with it wouldn't repeat one with 0E.
  if reversed is none { degrees } else { 0.0 - degrees }
}

pub fn Point.text(self) -> Text {
  north = if @latitude < 0.0 { "S" } else { "N" }
  east = if @longitude < 0.0 { "W" } else { "E" }
  "{@latitude.abs().to_fixed(1)}{north} {@longitude.abs().to_fixed(1)}{east}"
}

pub fn Beam.text(self) -> Text {
  match self {
    :directed(heading) => "{heading}°"
    :all_round => "ND"
  }
}
