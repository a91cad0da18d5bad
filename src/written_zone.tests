import ./fixtures

test "a zone that could be misread is refused" {
  expect parse(each("EST", "IST", "5", "+", "+15", "+14:01", "+5.5", "Europe/Atlantis", "é"))
    is none
}

test "an offset may have spaces around its sign, but its digits aren't joined across one" {
  start = "{each("", "UTC", "gmt ")}{each("+", "-")}{each("", " ")}"
  for hours in 0..15 {
    expect parse("{start}{hours}")?.offset_at(fixtures.now).seconds.abs() == hours * 3600
    expect parse("{start}{hours / 10} {hours % 10}") is none
  }
}
