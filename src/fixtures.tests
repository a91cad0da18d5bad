// Helpers that several modules' tests share.
import time
import ./airtime { Airtime, Span }
import ./beam { Point }
import ./form { Form }
import ./language
import ./listening_time { ListeningTime }
import ./schedule { Khz, Transmission }
import ./season

// It's a Thursday.
pub const now = Moment.from_ms(minute("2027-01-07 19:10") * 60_000)

// Takes a date, such as "2027-01-07", and returns 1200 UTC on it.
pub fn noon_on(date: Str) -> Moment { Moment.from_ms(minute("{date} 12:00") * 60_000) }

// Each line has the names of one language, with its usual name first.
const language_lines: [Str; 9] = [
  "Bengali, Bangla",
  "Cantonese, Chinese (Cantonese), Cantonese Chinese, Chinese - Cantonese, Cantonese (Chinese)",
  "Hakka, Chinese (Hakka), Hakka Chinese, CHINESE-HAKKA, Chinese(Hakka)",
  "Indonesian, Bahasa Indonesia, bahasa  indonesia, Bahasa\u{a0}Indonesia",
  "Malay, Bahasa Melayu, Bahasa Malaysia",
  "Mandarin, Chinese, Chinese (Mandarin), Mandarin Chinese, Chinese Mandarin",
  "Persian, Farsi",
  "Swahili, Kiswahili",
  "Tagalog, Filipino",
]

// Returns each known name of a language, with its usual one.
pub fn language_names() -> List<(Text, Text)> {
  language_lines.flat_map(
    line => line.split_text(", ").map(name => ("{name}", "{line.cut(',').0}"))
  )
}

// Takes a universal time, such as "2027-01-08 23:30".
pub fn minute(text: Str) -> Int {
  moment = time.parse("{text}:00Z") else panic("{text} isn't a time")
  moment.ms().floor_div(60_000)
}

pub fn instant(text: Str) -> Span { Span { from: minute(text), to: minute(text) + 1 } }

// Returns what the form makes of a time, a date and a city, any of which may be blank.
pub fn listening_at(
  clock: Str,
  date: Str,
  city: Str = "",
  typed_at: Moment = now,
) -> ListeningTime? {
  Form { texts: ["", "", clock, date, city, ""] }.read([], typed_at).report.listening
}

pub fn airs(days: Str, start: Str, end: Str, season_name: Str = "B26") -> Airtime {
  from = airtime.parse_clock(start) else panic("{start} isn't a time")
  to = airtime.parse_end(end) else panic("{end} isn't a time")
  Airtime {
    weekdays: airtime.parse_weekdays(days) else panic("{days} aren't days"),
    start: from,
    length: airtime.length_between(from, to),
    season: season.parse(season_name) else panic("{season_name} isn't a season"),
  }
}

// A transmission that's always on, for a test to change.
pub fn on(khz: Khz, spoken: Str = "English") -> Transmission {
  Transmission {
    khz,
    airtime: airs("daily", "0000", "2400"),
    station: "Meridian",
    program: "News",
    language: spoken,
    language_keys: language.keys(spoken),
    site: "Null Island",
    location: Point { latitude: 0.0, longitude: 0.0 },
    beam: :all_round,
  }
}

pub const header = "khz,start,end,days,season,station,program,language,site,location,beam"

// A good row of a schedule, for a test to change.
pub fn csv_row(
  khz: Int = 9410,
  season_name: Str = "B26",
  station: Str = "Meridian",
  spoken: Str = "English",
  site: Str = "Kranji",
) -> Text {
  "{khz},2330,0030,Fri,{season_name},{station},Letterbox,{spoken},{site},1.4N 103.7E,13"
}

pub fn schedule_of(rows: [Text]) -> Text { "{header}\n{rows.join("\n")}\n" }
