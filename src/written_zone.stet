// A time zone as the staff type it.
import tzdata
import zone { Zone }
import ./airtime

// Reads UTC, an offset such as +5:30 or GMT-3, or a name such as Asia/Kolkata. It refuses
// abbreviations, since IST and CST each name several zones and people write EST all year.
pub fn parse(typed: Str) -> Zone? {
  if typed.contains("/") {
    wanted = typed.replace(" ", "_")
    names = tzdata.names()
    return tzdata.load(try names.first_where(name => name.equals_no_case_ascii(wanted)))
  }

  text = typed.lower_ascii()
  offset = (text.strip_prefix("utc") else text.strip_prefix("gmt") else text[..]).trim()
  if offset.is_empty() { return Zone.new_utc().named("UTC") }
  if offset[0] is not '+' | '-' { return none }
  minutes = try airtime.parse_clock_or_hour(offset[1..].trim())
  if minutes > 14 * 60 { return none }
  name = "UTC{offset[..1]}{minutes / 60}:{(minutes % 60).zero_pad(2)}"
  seconds = if offset[0] == '-' { minutes * -60 } else { minutes * 60 }
  Zone.from_changes(zone.Offset { seconds, name }, []).named(name)
}
