import ./fixtures { csv_row, header, schedule_of }
import ./keys { ctrl_n, down, enter }
import ./screens { letter, sample, screen_after, undated, wide }

test "the schedule is listed by frequency, and the arrows move through it" {
  expect screen_after("").selection().contains("5850 2300-0500 MTWTFSS Gulf Coast Radio")
  expect screen_after(down).selection().contains("5875")
}

test "typing a frequency narrows the list, and selects the likeliest" {
  expect screen_after("").shows("48 of 48 transmissions")
  expect screen_after("1172").shows("Nothing in the loaded schedules fits.")
  expect screen_after("11728").shows("2 of 48 transmissions")
  expect screen_after("11728").shows("within 50 kHz of 11728")
  expect screen_after("{down}11728").selection().contains("98 11725")
}

test "a detail that can't be read is flagged" {
  expect screen_after("94x").shows("Not used: try 9420")
  expect screen_after("94x").shows("48 of 48 transmissions")
}

test "Ctrl-N starts a new report" {
  expect screen_after("11728{ctrl_n}").text() == screen_after("").text()
}

test "Tab moves to the language, which narrows the list as it's typed" {
  expect screen_after("\thau").shows("3 of 48 transmissions")
  expect screen_after("\tHindi").shows("hindi, or perhaps urdu")
  expect screen_after("9500\tHindi").selection().contains("96  9510")
  expect screen_after("\tKlingon").shows("Not used: no schedule has that language")
}

test "a local time is shown in UTC, and ranks what was on" {
  report = "5880\tEnglish\t7:15pm\t8 Jan 2027\t\t-5"
  expect screen_after(report).shows("Sat 9 Jan 0015 UTC")
  expect screen_after(report).selection().contains("5875 2330-0030 ····F··")
  expect screen_after(report).selection().contains("on air")
}

test "it says when no schedule covers the date" {
  expect screen_after("\t\t19:00\t8 Jul 2027")
    .shows("No loaded schedule covers Thu 8 Jul 2027 UTC, so broadcasts may be missing.")
  expect not screen_after("\t\t19:00\t8 Jan 2027").shows("No loaded schedule")
}

test "the whole warning is shown on a narrow screen" {
  expect screen_after("\t\t19:00\t8 Jul 2027", (60, 24)).shows("may be missing.")
}

test "the listener's place decides between two transmissions on one frequency" {
  expect screen_after("6195\t\t22:30\t7 Jan 2027\t14.7N 5W\tUTC").selection().contains("2100-2300")
  expect screen_after("6195\t\t22:30\t7 Jan 2027\t14.7N 5W\tUTC").selection().contains("toward")
  expect screen_after("6195\t\t22:30\t7 Jan 2027\t6.2S 106.8E\tUTC")
    .selection()
    .contains("2200-0100")
}

test "a city's name is suggested, and gives the position and the zone" {
  expect screen_after("\t\t\t\tka").shows("Not used: try Kabul, Kampala, Kano")
  expect screen_after("\t\t\t\tkano").shows("12.0N 8.5E")
  expect screen_after("\t\t\t\tkano").shows("Africa/Lagos")
}

test "a time with no date matches any day of the past week, by each day's clocks" {
  (today, times, days) = each(
    ("2027-01-07", "0015", "Fri 1 Jan to Thu 7 Jan"),
    ("2027-03-16", "0015 or 2315", "Wed 10 Mar to Tue 16 Mar"),
  )

  screen = screen_after(undated, wide, today: today)
  expect screen.shows("  {times} UTC  ") and screen.shows("  any day from {days}  ")
  expect not screen.shows("No loaded schedule")
  expect screen.rows() == [
    "100 5875 Letterbox, on air",
    "81 5885 Mundo DX, on air",
    "79 5850 Night Owls, on air",
    "38 5875 Panorama, on air",
  ]
}

test "one that was on at none of the week's times is listed by its nearest miss" {
  screen = screen_after(undated, wide, today: "2027-03-20")
  expect screen.shows("  2315 UTC  ")
  expect screen.rows()
    == ["81 5885 Mundo DX, on air", "79 5850 Night Owls, on air", "63 5875 Letterbox, in 15m"]
}

test "the week has seven days, and the days beside it aren't wrong days" {
  to_ships = "7335\tEnglish\t2145"
  expect screen_after(to_ships, wide, today: "2027-01-01").rows()
    == ["100 7335 Greetings to Ships, on air"]
  expect screen_after(to_ships, wide, today: each("2027-01-02", "2026-12-23"))
    .shows("0 of 48 transmissions")
}

test "an hour with no am or pm is read as both" {
  screen = screen_after("9440\tHausa\t8:45\t5 Jan\tKano", wide)
  expect screen.shows("  Tue 5 Jan 0745 or Tue 5 Jan 1945 UTC  ")
  expect screen.shows("  Tuesday 5 January 2027  ")
  expect screen.rows().size == 5 and screen.rows()[0] == "99 9440 Labarai, on air"
  expect screen_after("9440\tHausa\t8:45\t\tKano", wide).rows().size == 6
  expect screen_after("9440\tHausa\t{each("0845", "08:45", "8:45am")}\t5 Jan\tKano", wide).rows()
    == ["18 9395 Oldies Hour, on air"]
}

test "a part of the day lists what was on in any of it, and a night runs into the next day" {
  evening = screen_after("9440\tHausa\tevening\t\tKano", wide).rows()
  expect evening.size == 10 and evening.all(row => row.ends_with(", on air"))
  expect evening[..2] == ["99 9440 Labarai, on air", "42 9425 Le Journal, on air"]
  expect screen_after("5875\tEnglish\tnight\tFri\tLondon", wide).rows()
    == ["85 5875 Letterbox, on air", "76 5850 Night Owls, on air", "36 5885 Mundo DX, wrong day"]
  expect screen_after("5875\tEnglish\tnight\tSat\tLondon", wide).rows()
    == ["81 5885 Mundo DX, on air", "76 5850 Night Owls, on air", "40 5875 Letterbox, wrong day"]
}

test "a range costs points for the share of it that was missed, in its best reading" {
  when = each("7-8pm\tFriday", "7-8\tFri 1 Jan")
  expect screen_after("5875\tEnglish\t{when}\tNew York", wide).rows()
    == ["95 5875 Letterbox, partly on", "79 5850 Night Owls, on air", "26 5885 Mundo DX, wrong day"]
  expect screen_after("5875\tEnglish\t6:30-7:30pm\tFriday\tNew York", wide).rows()[0]
    == "100 5875 Letterbox, on air"
  expect screen_after("6015\tSwahili\t1:15-1:45am\t1 Nov\tNew York", wide).rows()
    == ["94 6015 Habari, on air", "14 5975 Labarai, partly on"]
}

test "a range is listed by how much of it was missed, and by how far" {
  (when, row) = each(
    ("1830-1903\tTue 5 Jan 2027", "99 7445 Africa Tonight, partly on"),
    ("1859-1959\tTue 5 Jan 2027", "90 7445 Africa Tonight, partly on"),
    ("1900-1901\tTue 5 Jan 2027", "54 7445 Africa Tonight, just ended"),
    ("1930-2000\tTue 5 Jan 2027", "52 7445 Africa Tonight, 30m ago"),
    ("1800-1900\tSun", "45 7445 Africa Tonight, wrong day"),
    ("1800-1900", "100 7445 Africa Tonight, on air"),
  )

  expect screen_after("7445\tEnglish\t{when}", wide).rows() == [row]
}

test "a range may take in two airings, or run past the season's last" {
  when = each("2330-0030\tWed", "11-1am\tWed", "2300-2400\t27 Mar 2027")
  expect screen_after("9395\tEnglish\t{when}", wide).rows()[0] == "100 9395 Oldies Hour, on air"
  expect screen_after("9395\tEnglish\t2300-0001\t27 Mar 2027", wide).rows()[0]
    == "99 9395 Oldies Hour, partly on"
}

test "one that was partly on isn't dimmed, and its points are explained" {
  keys = "5875\tEnglish\t7-8pm\tFriday\tNew York"
  expect not screen_after("{keys}{down}").style_of("partly on").dim
  expect screen_after("{keys}{enter}").shows("Score 95: off for 30 of 60 minutes (-5)")
}

test "a time or a date that's refused is flagged, and the list is as if it weren't there" {
  screen = screen_after(
    "9395\t\t{each("19:30-19:00", "1900-1900", "0600-1800", "7pm-", "\t30 Feb")}",
    wide,
  )
  expect screen.shows("Not used: try ") and screen.rows() == screen_after("9395", wide).rows()
}

test "the form's hints show the rough forms, whole" {
  expect screen_after("").shows("e.g. 7pm, 7-8pm, night")
    and screen_after("").shows("e.g. Friday or 5 Jan")
}

const meridian: List<Text> = ["Radio Meridian"]

test "our station comes first where it fits about as well, and the other's points are explained" {
  keys = "7.4\tEnglish\tevening\tFri\tVienna"
  expect screen_after(keys, wide).rows()
    == ["93 7375 Newsreel, on air", "87 7445 Africa Tonight, on air"]
  expect screen_after(keys, wide, ours: meridian).rows()
    == ["87 7445 Africa Tonight, on air", "78 7375 Newsreel, on air"]
  expect screen_after("{keys}{down}{enter}", wide, ours: meridian)
    .shows("Score 78: 25 kHz off (-5), beam 14° off (-2), another station (-15)")
}

test "each of our names counts, and ties are settled as ever" {
  keys = "9400\tEnglish\t1930\t5 Jan"
  expect screen_after(keys, wide, ours: meridian).rows() == [
    "96 9410 Africa Tonight, on air",
    "83 9395 Oldies Hour, on air",
    "83 9405 Newsreel, on air",
    "34 9440 Labarai, on air",
    "27 9420 Evening Service, on air",
  ]
  expect screen_after(keys, wide, ours: ["Radio Meridian", "Radio Carpathia"]).rows() == [
    "98 9405 Newsreel, on air",
    "96 9410 Africa Tonight, on air",
    "83 9395 Oldies Hour, on air",
    "34 9440 Labarai, on air",
    "27 9420 Evening Service, on air",
  ]
}

test "other stations that fit much better are still first" {
  expect screen_after("9395\tEnglish\t1930\t5 Jan\tToronto\tUTC", wide, ours: meridian).rows() == [
    "84 9395 Oldies Hour, on air",
    "81 9405 Newsreel, on air",
    "79 9410 Africa Tonight, on air",
    "24 9420 Evening Service, on air",
    "17 9440 Labarai, on air",
  ]
}

test "ours that had just ended is below another station that was on, though it's nearer" {
  expect screen_after("5875\tEnglish\t7:30pm\tFriday\tNew York", wide, ours: meridian).rows() == [
    "64 5850 Night Owls, on air",
    "64 5875 Letterbox, just ended",
    "21 5885 Mundo DX, wrong day",
  ]
}

test "our station is favored with no time, at the start and after Ctrl-N" {
  expect screen_after(each("5980", "9410{ctrl_n}5980"), wide, ours: meridian).rows() == [
    "98 5975 Labarai, B26",
    "85 5980 Novosti, B26",
    "81 5990 Novyny, B26",
    "71 6015 Habari, B26",
  ]

  rows = screen_after(each("", "5980{ctrl_n}"), (110, 70), ours: meridian).rows()
  expect rows.size == 48
  expect rows[..23].all(row => row.starts_with("100 ")) and rows[0] == "100 5875 Panorama, B26"
  expect rows[23..].all(row => row.starts_with("85 ")) and rows[23] == "85 5850 Night Owls, B26"
}

test "a range that the clocks change partway through has an earlier reading and a later one" {
  screen = screen_after("5975\t\t1:30-2:30am\t1 Nov\tNew York", wide, ours: meridian)
  expect screen.shows("  Sun 0530-0600 or Sun 0630-0730 UTC  ")
  expect screen.rows() == ["80 5975 Labarai, partly on", "58 6015 Habari, partly on"]
}

fn warns_of(today: Str, keys: Str) -> Text? {
  screen_after(keys, today: today).between("No loaded schedule covers ", " UTC")
}

test warns_of {
  "2027-01-07", "6195\tEnglish\t0030\t25 Oct 2026\t\tUTC" => "Sat 24 Oct 2026"
  "2027-01-07", "6195\tEnglish\t0030\t26 Oct 2026\t\tUTC" => none
  "2026-10-27", "6195\tEnglish\t0030\t\t\tUTC"            => "Sat 24 Oct 2026"
  "2027-01-07", "\t\t\t27 Mar 2027"                       => none
  "2027-01-07", "\t\t\t27 Mar 2027\tNew York"             => "Sun 28 Mar 2027"
  "2027-01-07", "\t\t7:15pm\t9 Apr 2027\tNew York"        => "Fri 9 Apr 2027"
  "2027-01-07", "9395\tEnglish\t2300-2400\t27 Mar 2027"   => none
  "2027-01-07", "9395\tEnglish\t2300-0001\t27 Mar 2027"   => "Sun 28 Mar 2027"
  "2027-01-07", "\t\t8:45\t27 Mar 2027\tNew York"         => "Sun 28 Mar 2027"
  "2030-01-01", "6195\tEnglish"                           => none
  "2027-01-07", "\t\t\t9 Apr 2027{ctrl_n}"                => none
}

test "the warning doesn't change the list" {
  expect screen_after("6195\tEnglish\t0030\t25 Oct 2026\t\tUTC", wide).rows()
    == ["55 6195 Asia Morning, wrong day"]
  expect screen_after("6195\tEnglish\t0030\t\t\tUTC", wide, today: "2026-10-27").rows()[0]
    == "100 6195 Asia Morning, on air"
}

test "a revised row is listed beside the old one, and a repeated one isn't" {
  revision = """
    {header}
    5885,2300,0100,Sat-Sun,B26,Gulf Coast Radio,Mundo DX,Spanish/English,Okeechobee,27.5N 80.9W,160
    5875,2330,0030,Fri,B26,Radio Meridian,Letterbox,English,Woofferton,52.3N 2.7W,114
    """
  screen = screen_after(letter, wide, files: [sample, revision])
  expect screen.shows("4 of 49 transmissions")
  expect screen.rows() == [
    "98 5875 Letterbox, on air",
    "83 5875 Letterbox, on air",
    "77 5850 Night Owls, on air",
    "38 5885 Mundo DX, wrong day",
  ]
  expect screen_after(letter, files: [sample, sample]).shows("3 of 48 transmissions")
}

test "Bahasa Indonesia is Indonesian, and Bahasa Melayu and Bahasa Malaysia are Malay" {
  file = schedule_of([
    csv_row(9410, spoken: "Bahasa Indonesia"),
    csv_row(9420, spoken: "Malay"),
    csv_row(9430, spoken: each("Bahasa Melayu", "Bahasa Malaysia")),
  ])

  expect screen_after("9410\t{each("Indonesian", "Bahasa Indonesia")}", wide, files: [file])
      .scores()
    == "100 9410, 86 9420, 82 9430"
  expect screen_after("9410\tMalay", wide, files: [file]).scores() == "96 9420, 92 9430, 90 9410"
}

test "Chinese with the name of one of its languages is that language alone" {
  file = schedule_of([
    csv_row(9410, spoken: "Chinese (Cantonese)"),
    csv_row(9415, spoken: "Chinese (Mandarin)"),
    csv_row(9420, spoken: "Cantonese Chinese"),
    csv_row(9425, spoken: "Chinese"),
    csv_row(9430, spoken: "Chinese/Cantonese"),
  ])

  expect screen_after("9410\t{each("Mandarin", "Chinese", "Mandarin Chinese")}", wide, files: [
    file,
  ]).scores() == "98 9415, 94 9425, 92 9430, 90 9410, 86 9420"
  expect screen_after("9410\tCantonese", wide, files: [file]).scores()
    == "100 9410, 96 9420, 92 9430, 88 9415, 84 9425"
}

test "the list dims what was off the air, and says how each one fits" {
  expect screen_after(letter).style_of("5885").dim and not screen_after(letter).style_of("5850").dim
  expect screen_after(letter)
    .shows("77  5850 2300-0500 MTWTFSS Gulf Coast Radio   English    on air     aside")
  expect screen_after(letter)
    .shows("38  5885 2300-0100 ·····SS Gulf Coast Radio   Spanish/E… wrong day  away")
}

test "with no time or place, the list gives each one's season and beam" {
  expect screen_after("5850").selection().contains("English    B26        315°")
  expect screen_after("6015").selection().contains("Swahili    B26        ND")
}

test "the columns suit the width of the screen" {
  expect screen_after("5850", (120, 24)).shows("Night Owls")
  expect screen_after("5850", (120, 24)).shows("Okeechobee")
  expect screen_after("5850", (60, 24)).shows("5850 Gulf Coast Radio")
}

fn columns_at(width: Int) -> Text {
  titles = screen_after("", (width, 24)).between("Score", "│") else panic("there's no list")
  "Score {titles.words().list().join(" ")}"
}

test columns_at {
  55  => "Score kHz Station When Beam"
  56  => "Score kHz Station Language When Beam"
  67  => "Score kHz Station Language When Beam"
  68  => "Score kHz UTC Station Language When Beam"
  75  => "Score kHz UTC Station Language When Beam"
  76  => "Score kHz UTC Days Station Language When Beam"
  99  => "Score kHz UTC Days Station Language When Beam"
  100 => "Score kHz UTC Days Station Program Language When Beam"
  113 => "Score kHz UTC Days Station Program Language When Beam"
  114 => "Score kHz UTC Days Station Program Language When Site Beam"
}

test "a date with no time is all of that day" {
  screen = screen_after("\t\t\tFriday\tKano")
  expect screen.note_beside("Local date") == "all of Friday 1 January 2027"
  expect screen.shows("45 of 48 transmissions")
}

test "a day that the zone left out isn't used" {
  screen = screen_after("\t\t\t30 Dec 2011\tApia", (100, 24))
  expect screen.note_beside("Local date") == "Not used: that day has no hours in this zone"
  expect screen.shows("48 of 48 transmissions")
}

test "a time that runs past the calendar's end isn't used, and nor is its date" {
  screen = screen_after("\t\tnight\t31 Dec 9999", (100, 24))
  expect screen.note_beside(each("Local time", "Local date"))
    == "Not used: it runs past the year 9999"
  expect screen.shows("48 of 48 transmissions")
}

test "a schedule that has only its header loads, and covers no day" {
  empty = screen_after("", files: [header])
  dated = screen_after("\t\t1900\t5 Jan 2027", files: [header])
  for screen in [empty, dated] {
    expect screen.shows("0 of 0 transmissions")
    expect screen.shows("Nothing in the loaded schedules fits.")
  }

  expect not empty.shows("No loaded schedule")
  expect dated.shows("No loaded schedule covers Tue 5 Jan 2027 UTC, so broadcasts may be missing.")
}
