// Which spellings of a station's or a program's name are the same name.
import unicode
import ./schedule { Transmission }

// The form in which the names of stations and programs are compared. Turkish pairs i with İ and ı
// with I, so all four are one letter. Unicode's own key leaves İ as an i with a separate dot.
pub fn key_of(name: Str) -> Text {
  key = unicode.name_key(unicode.words(name).join(" "))
  if key.is_ascii() { return key }
  unicode.nfd(key).replace("ı", "i").replace("i\u{307}", "i")
}

// Returns each way that the rows spell the station with this whole name.
pub fn of_station(name: Str, transmissions: [Transmission]) -> List<Text> {
  var stations = Set<Text>()
  for transmission in transmissions { _ = stations.add(transmission.station) }
  key = key_of(name)
  stations.keys().filter(station => key_of(station) == key)
}
