// The rough frequency that a listener gives, and how far from it to look.
import ./schedule { Khz }

pub type Reach = Int where 0 <= it <= 1000

// Anything from `low` to `high` fits exactly, and anything within `reach` of them may have been it.
pub data Tuning { low: Khz, high: Khz, reach: Reach } where low <= high

const dial_error = 50

// The meter bands, with the channels just outside them that broadcasters also use.
table band(meters: Int) -> (Khz, Khz)? {
  120  => (2300, 2500)
  90   => (3150, 3400)
  75   => (3900, 4050)
  60   => (4700, 5150)
  49   => (5700, 6300)
  41   => (7200, 7800)
  31   => (9250, 10_000)
  25   => (11_500, 12_200)
  22   => (13_500, 13_900)
  19   => (15_000, 15_850)
  16   => (17_450, 17_900)
  15   => (18_900, 19_020)
  13   => (21_450, 21_850)
  11   => (25_600, 26_100)
  else => none
}

pub fn Tuning.distance(self, khz: Khz) -> Size { max(max(@low - khz, khz - @high), 0) }

// Reads a frequency (9420, 9.42 MHz), a range (9400-9500) or a meter band (31m).
pub fn parse(typed: Str) -> Tuning? {
  text = typed.lower_ascii()
  if text.strip_suffix("m") is some(meters) {
    (low, high) = try band(try meters.trim().to_int())
    return Tuning { low, high, reach: 0 }
  }

  (first, second) = text.cut('-')
  low = try parse_frequency(first)
  rest = second else return Tuning { low: low.khz, high: low.khz, reach: low.reach }
  high = try parse_frequency(rest)

  // The end of 9400-20 is cut short, and isn't 20 MHz.
  if high.is_mhz and not low.is_mhz and not rest.ends_with("mhz") { return none }
  if low.khz <= high.khz { Tuning { low: low.khz, high: high.khz, reach: 0 } } else { none }
}

data Frequency { khz: Khz, reach: Reach, is_mhz: Bool }

// A number with no unit is in MHz if it's too small to be in kHz. The fewer its decimals, the
// rougher it's taken to be.
fn parse_frequency(typed: Str) -> Frequency? {
  text = typed.trim()
  digits = text.trim_suffix("khz").trim_suffix("mhz").trim()
  if not digits.bytes.all(byte => byte.is_digit() or byte == '.') { return none }
  number = try digits.to_float()
  is_mhz = text.ends_with("mhz") or (not text.ends_with("khz") and number < 100.0)
  khz = try Khz.of(try (if is_mhz { number * 1000.0 } else { number }).round().to_int())
  reach = match digits.cut('.').1?.size else 0 {
    0 if is_mhz => 1000
    1 if is_mhz => 100
    else => dial_error
  }

  Frequency { khz, reach, is_mhz }
}

pub fn Tuning.text(self) -> Text {
  if @reach == 0 { "{@low} to {@high} kHz" } else { "within {@reach} kHz of {@low}" }
}
