fn dates_of(text: Str) -> Text? {
  season = try parse(text)
  "{Date.from_day_number(season.first_day)} {Date.from_day_number(season.last_day)}"
}

test dates_of {
  "A26"                    => "2026-03-29 2026-10-24"
  "b26"                    => "2026-10-25 2027-03-27"
  "A27"                    => "2027-03-28 2027-10-30"
  "B27"                    => "2027-10-31 2028-03-25"
  "2026-12-24..2026-12-24" => "2026-12-24 2026-12-24"
  "2026-12-25..2026-12-24" => none
  "2026-02-30..2026-12-24" => none
  "C26"                    => none
  "B2026"                  => none
  "Bé"                     => none
}

test "every day is in exactly one broadcasting season" {
  var seasons = List<Season>()
  for year in 0..100 {
    for letter in ["A", "B"] {
      seasons.push(parse("{letter}{year.zero_pad(2)}") else panic("that's a season"))
    }
  }

  for at in 1..seasons.size { expect seasons[at].first_day == seasons[at - 1].last_day + 1 }
}

test "each day's season ends when the schedules for that season do" {
  for year in 0..100 {
    for letter in ["A", "B"] {
      season = parse("{letter}{year.zero_pad(2)}") else panic("that's a season")
      for day in season.first_day..=season.last_day { expect last_day_of(day) == season.last_day }
    }
  }
}

fn season_ends(date: Str) -> Text? {
  "{Date.from_day_number(last_day_of((try Date.parse(date)).day_number()))}"
}

test season_ends {
  "0000-01-01" => "0000-03-25"
  "9999-10-30" => "9999-10-30"
  "9999-10-31" => "9999-12-31"
}
