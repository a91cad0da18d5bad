import ./fixtures { csv_row, schedule_of }
import ./keys { down, enter }
import ./screens { letter, sample, screen_after, undated, wide }

fn opens_at(today: Str, keys: Str) -> Text? {
  screen_after("{keys}{enter}", today: today).between(", nearest ", "  ")
}

test opens_at {
  "2027-01-07", undated                                  => "Fri 1 Jan 2330"
  "2027-01-07", "{undated}{down}{down}"                  => "Thu 7 Jan 2300"
  "2027-03-16", undated                                  => "Fri 12 Mar 2330"
  "2027-03-20", "{undated}{down}{down}"                  => "Fri 19 Mar 2330"
  "2027-01-01", "7335\tEnglish\t2145"                    => "Sat 26 Dec 2130"
  "2027-01-07", "9440\tHausa\t8:45\t5 Jan\tKano"         => "Tue 5 Jan 1930"
  "2027-01-07", "5875\tEnglish\t7-8pm\tFriday\tNew York" => "Fri 1 Jan 2330"
  "2027-01-07", "7445\tEnglish\t1800-1900"               => "Thu 7 Jan 1800"
  "2027-01-07", "9440\tHausa\tevening\t\tKano"           => "Thu 7 Jan 1930"
}

test "a long explanation still ends with the other station's points, in 80 columns" {
  keys = "5875\tEnglish\t0030-0130\t2 Jan\tLagos\tUTC{down}{down}{enter}"
  expect screen_after(keys, ours: ["Radio Meridian"])
    .shows("beam 73° off (-12), another station (-15)")
}

test "the other frequencies and the timeline are the same, whoever we are" {
  keys = "9410\tEnglish\t1930\t5 Jan\tLagos\tUTC{enter}"
  below_summary =
    screen_after(keys, wide).text().cut_text("Same program").1 else panic("it's opened")
  ours: Text = each("Radio Meridian", "Voice of the Aegean")
  expect screen_after(keys, wide, ours: [ours]).text().ends_with(below_summary)
}

test "Enter opens a candidate, with its score and its other frequencies" {
  screen = screen_after("{letter}{enter}")
  expect screen.shows("5875 kHz, Radio Meridian") and screen.shows("Letterbox, in English")
  expect screen.shows("nearest Fri 8 Jan 2330")
  expect screen.shows("Score 98: 5 kHz off (-2)")
  expect screen.shows("7325 2330-0030 ····F·· same time   Ascension")
  expect screen.shows("9410 1930-2000 ······S other time  Ascension")
}

test "Enter opens the candidate that's selected, with its site and its beam" {
  screen = screen_after("{letter}{down}{enter}")
  expect screen.shows("5850 kHz, Gulf Coast Radio") and screen.shows("Score 77: ")
  expect screen.shows("From Okeechobee (27.5N 80.9W), beam 315°")
  expect screen.shows("None for the rest of this season.")
}

test "the other frequencies have those that begin later in the season, with their first dates" {
  copies = [
    (7500, "2027-02-01..2027-02-28"),
    (9600, "2027-01-10..2027-03-27"),
    (9700, "A27"),
    (9800, "2026-11-01..2026-12-31"),
  ].map(((khz, dates)) => {
    "{khz},0000,2400,daily,{dates},Gulf Coast Radio,Oldies Hour,English,Okeechobee,27.5N 80.9W,355"
  })

  listed = [(9800, "same time"), (9600, "from 10 Jan"), (7500, "from 1 Feb")]
  (date, expected) = each(("5 Jan 2027", listed[1..]), ("15 Dec 2026", listed[..]))
  keys = "9395\tEnglish\t1930\t{date}{enter}"
  expect screen_after(keys, files: [sample, schedule_of(copies)]).other_frequencies()
    == expected.map(((khz, when)) => "{khz} 0000-2400 MTWTFSS {when} Okeechobee, beam 355°")
  expect screen_after(keys).other_frequencies() == ["None for the rest of this season."]
}

test "a doubled or non-breaking space in a station's name doesn't hide its other frequencies" {
  rows = [
    csv_row(9410, station: "Radio A"),
    csv_row(9415, station: "Radio  A"),
    csv_row(9420, station: "Radio\u{a0}A"),
    csv_row(9425, station: "RadioA"),
  ]
  expect screen_after(enter, files: [schedule_of(rows)]).other_frequencies()
    == [9415, 9420].map(khz => "{khz} 2330-0030 ····F·· same time Kranji, beam 13°")
}

test "repeats are dimmed, and frequencies that carry the airing aren't" {
  expect screen_after("{letter}{enter}").style_of("other time").dim
  expect not screen_after("{letter}{enter}").style_of("same time").dim
}

test "four other frequencies are in sight, and Tab and Down scroll to the next" {
  file = schedule_of([
    "9410,1200,1300,daily,B26,A,News,English,X,25N 121E,ND",
    "9500,1200,1300,daily,B26,A,News,English,X,25N 121E,ND",
    "9600,1230,1330,daily,B26,A,News,English,X,25N 121E,ND",
    "9700,1800,1900,daily,B26,A,News,English,X,25N 121E,ND",
    "9800,1200,1300,Mon-Fri,2027-01-10..2027-01-31,A,News,English,X,25N 121E,ND",
    "9900,1200,1300,daily,2027-02-01..2027-02-28,A,News,English,X,25N 121E,ND",
  ])

  // 10 January is a Sunday.
  listed: List<Text> = [
    "9500 1200-1300 MTWTFSS same time X, beam ND",
    "9600 1230-1330 MTWTFSS overlaps X, beam ND",
    "9700 1800-1900 MTWTFSS other time X, beam ND",
    "9800 1200-1300 MTWTF·· from 10 Jan X, beam ND",
    "9900 1200-1300 MTWTFSS from 1 Feb X, beam ND",
  ]

  keys = "9410\t\t1215\t5 Jan 2027"
  expect screen_after(keys, files: [file]).shows("1 of 6 transmissions")
  screen = screen_after("{keys}{enter}", files: [file])
  expect screen.other_frequencies() == listed[..4]
  expect ["9500", "9600", "9700", "9800"].map(khz => screen.style_of(khz).dim)
    == [false, false, true, true]
  expect screen_after("{keys}{enter}\t{down}", files: [file]).other_frequencies() == listed[1..]
}
