fn understood(typed: Str) -> Text? { (try parse(typed)).text() }

test understood {
  "9420"                    => "within 50 kHz of 9420"
  "9419.6 kHz"              => "within 50 kHz of 9420"
  "9.42"                    => "within 50 kHz of 9420"
  "9.4MHz"                  => "within 100 kHz of 9400"
  "9"                       => "within 1000 kHz of 9000"
  "9400 - 9500"             => "9400 to 9500 kHz"
  "9.4-9.5 MHz"             => "9400 to 9500 kHz"
  "9420-9420"               => "9420 to 9420 kHz"
  "100"                     => "within 50 kHz of 100"
  "30"                      => "within 1000 kHz of 30000"
  "31 m"                    => "9250 to 10000 kHz"
  "32m"                     => none
  "94"                      => none
  "9 kHz"                   => none
  "9420 MHz"                => none
  "9500-9400"               => none
  "-9420"                   => none
  "1e4"                     => none
  "99999999999999999999999" => none
  "."                       => none
}

test "each meter band is near its wavelength" {
  for meters in 1..200 {
    (low, high) = band(meters) else continue
    expect low < high and ((low + high) / 2 * meters - 300_000).abs() < 25_000
  }
}

// The broadcasting bands, as the ITU allocates them.
const allocated: List<(Int, Khz, Khz)> = [
  (120, 2300, 2495),
  (90, 3200, 3400),
  (75, 3900, 4000),
  (60, 4750, 5060),
  (49, 5900, 6200),
  (41, 7200, 7450),
  (31, 9400, 9900),
  (25, 11_600, 12_100),
  (22, 13_570, 13_870),
  (19, 15_100, 15_800),
  (16, 17_480, 17_900),
  (15, 18_900, 19_020),
  (13, 21_450, 21_850),
  (11, 25_670, 26_100),
]

test "each meter band has all of its allocation, and none of another's" {
  for (meters, _, _) in allocated {
    typed = parse("{meters}m") else panic("{meters}m is a band")
    for (other, low, high) in allocated {
      expect [low, high].all(edge => (typed.distance(edge) == 0) == (other == meters))
    }
  }
}

test "the distance is from the nearer end" {
  range = Tuning { low: 9400, high: 9500, reach: 0 }
  expect range.distance(9395) == 5 and range.distance(9510) == 10
  expect range.distance(each(9400, 9450, 9500)) == 0
}

test "any text is read or refused" (typed: Text) {
  expect parse(typed).map(tuning => tuning.low <= tuning.high) else true
}

test "a range whose end is cut short doesn't end in MHz" { expect understood("9400-20") is none }

test "a range in kHz is read as it was meant, or refused if its end is cut short" (a: Khz, b: Khz) {
  (low, high) = (min(a, b), max(a, b))
  meant = Tuning { low, high, reach: 0 }
  start = "{low}{each("", " kHz")}"
  expect parse("{start}-{high}") == meant
  expect parse("{start}-{high / 1000}.{(high % 1000).zero_pad(3)} MHz") == meant
  expect parse("{start}-{"{high}".last_bytes(each(1, 2))}") is none
}
