// Where the listener is: a city that's known by name, or a latitude and longitude.
import csv
import unicode
import ./beam { Point }

// Only a city has a zone.
pub data Place { point: Point, zone_name: Text? = none }

// `names` has a slash between its spellings.
data City { names: Text, location: Text, zone: Text }
City is csv.Csv

// Most of the positions are those in the tz database's zone.tab, which is in the public domain.
const city_file: Str = embed "cities.csv"
const cities: List<City> = read_cities()

fn read_cities() -> List<City> {
  csv.decode<City>(city_file, ',') catch _ { panic("cities.csv is malformed") }
}

// A city has to be named in full, since the start of one name may be the whole of another town's.
pub fn parse(typed: Str) -> Place? {
  if beam.parse_point(typed) is some(point) { return Place { point } }
  key = unicode.name_key(typed)
  city =
    try cities.first_where(city => city.names.split('/').any(name => unicode.name_key(name) == key))
  point = beam.parse_point(city.location) else panic("{city.names} has a bad location")
  Place { point, zone_name: city.zone }
}

// Returns the cities' names that begin with this.
pub fn suggestions(typed: Str) -> List<Text> {
  key = unicode.name_key(typed)
  cities.filter_map(city => {
    name = try city.names.split('/').first_where(name => unicode.name_key(name).starts_with(key))
    some("{name}")
  })
}
