import tzdata
import ./fixtures

fn understood(typed: Str) -> Text? {
  found = try parse(typed)
  "{found.point.text()} {found.zone_name else "no zone"}"
}

test understood {
  "kano"      => "12.0N 8.5E Africa/Lagos"
  "Bombay"    => "19.1N 72.9E Asia/Kolkata"
  "SÃO PAULO" => "23.5S 46.6W America/Sao_Paulo"
  "sao paulo" => "23.5S 46.6W America/Sao_Paulo"
  "12, 8.5"   => "12.0N 8.5E no zone"
  "Kan"       => none
}

test "names are suggested by how they begin" {
  expect suggestions("la") == ["La Paz", "Lagos", "Lahore"] and suggestions("Atlantis").is_empty()
}

test "each name finds its own city, whose clocks suit its longitude" {
  for city in cities {
    for name in city.names.split('/') {
      expect parse(name) == Place {
        point: beam.parse_point(city.location) else panic("{name}"),
        zone_name: city.zone,
      }
    }

    clocks = tzdata.load(city.zone) else panic("there's no {city.zone}")
    ahead = clocks.offset_at(fixtures.now).seconds / 240  // The sun moves a degree in 240 seconds.
    point = beam.parse_point(city.location) else panic("{city.names}")
    east = point.longitude.round().to_int() else panic("{city.names}")
    expect beam.angle_between(ahead.floor_mod(360), east.floor_mod(360)) <= 35
  }
}
