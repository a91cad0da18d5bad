# Shortwave Schedule Browser

A full-screen terminal program for the staff who answer listeners' letters. It browses broadcasts by frequency, language and time, and ranks which transmission a rough reception report most likely describes.

    stet build
    tmp/main sample/b26.csv

Name several files to load several seasons. The stations in the sample are made up.

To try it, type `5880`, `English`, `7:15pm`, `8 Jan 2027` and `New York`, with Tab between them. It's already Saturday in UTC, and Friday's 2330 broadcast is first:

    ╭ Reception report ────────────────────────────────────────────────────────────╮
    │ Frequency  5880                   within 50 kHz of 5880                      │
    │ Language   English                english                                    │
    │ Local time 7:15pm                 Sat 9 Jan 0015 UTC                         │
    │ Local date 8 Jan 2027             Friday 8 January 2027                      │
    │ Place      New York               40.7N 74.0W                                │
    │ Time zone  e.g. +1, Asia/Tokyo    America/New_York                           │
    ╰──────────────────────────────────────────────────────────────────────────────╯
    ╭ 3 of 48 transmissions ───────────────────────────────────────────────────────╮
    │Score   kHz UTC       Days    Station            Language   When       Beam   │
    │   98  5875 2330-0030 ····F·· Radio Meridian     English    on air     toward │
    │   77  5850 2300-0500 MTWTFSS Gulf Coast Radio   English    on air     aside  │
    │   38  5885 2300-0100 ·····SS Gulf Coast Radio   Spanish/E… wrong day  away   │
    ╰──────────────────────────────────────────────────────────────────────────────╯

Up and Down choose a candidate, and Enter opens it. That shows why it scored as it did, the other frequencies with its program, and a timeline of the stations within 15 kHz, with the listener's time marked. Left and Right move the timeline by an hour, and Esc goes back to the list. There, Ctrl-N clears the form for the next letter. Ctrl-Q quits.

The other frequencies end with those that the program gains later in the same A or B season, earliest first, each with its first date, as in `from 10 Jan`.

A letter is days old when it's opened, so a time with no date is tried on each of the listener's last seven days, today included. A transmission then opens at the latest of those times at which it was on, or else came nearest.

A time and a date may be as rough as the listener wrote them, such as `7-8pm` and `Friday`. A weekday, or a date with no year, is the latest such day that isn't after the listener's today, so **an older letter needs its full date**.

## Our station
A listener who writes to you has most likely heard you. Say who you are, before the schedules:

    tmp/main --ours "Radio Meridian" sample/b26.csv

Every other station then loses 15 points, for every report and for an empty form, so yours come first where they fit about as well. The others are all still listed. Give `--ours` once for each name that you broadcast under. It has to be a station's whole name, in upper or lower case. `i`, `I`, `İ` and `ı` are one letter, and any run of spaces is one space, but other accents count. If no loaded schedule has it, the program says so and exits with 1.

Those points never put one of yours that was off the air above a transmission that was on and whose language fits as well. Yours keeps its score and is listed just below the last of those, so **the scores aren't always in order**.

## The report
Every field is optional. Beside each is how it was understood, or why it isn't being used.

| Field | Examples | |
|-|-|-|
| Frequency | `9420`, `9.4`, `9400-9500`, `31m` | It reaches 50 kHz each way, or 100 for `9.4` and 1,000 for `9`. A range or a band is exact. |
| Language | `Hausa`, `spa`, `Hindi/Urdu` | Languages that sound like it stay in, lower down. |
| Local time | `19:30`, `1930`, `7:30pm`, `8:45`, `7-8pm`, `1900-1930`, `evening` | With no date, it's on the listener's today or any of their six days before. |
| Local date | `8 Jan 2027`, `2027-01-08`, `5 Jan`, `Friday`, `Fri 8 Jan 2027` | With no time, it's that whole day. It isn't used if its weekday is wrong. |
| Place | `Kano`, `6.5N 3.4E` | Some 160 large cities are known, each with its time zone. |
| Time zone | `UTC`, `+5:30`, `Asia/Tokyo` | It overrides the city's. With no zone and no place, times are in UTC. |

A rough time may have several readings, and a transmission is on the air if it was on in any minute of them.

- An hour from 1 to 12 with no am or pm, such as `8:45` or `8`, is both. `08:45` and `1030` are on the 24-hour clock.
- A range runs from its start up to its end, which may be `2400` or past midnight. It has each reading that lasts from a minute to under 12 hours, so `7-8pm` and `11-1am` have one, and `7-8` has two. A transmission that was on for only some of it shows as "partly on".
- `morning` is 0500-1200, `afternoon` 1200-1800, `evening` 1700-2300 and `night` 2100-0500, so Friday night runs into Saturday. These only say roughly when, so any minute of one will do.

A transmission opens in the latest of the readings that it fits best, at the first minute in which it was on, or else at its nearest miss. The timeline marks a range's minutes, but not a part of the day.

A score starts at 100, and loses points for each detail that doesn't quite fit. It orders the candidates, and isn't a probability. With `--ours`, it can be below zero.

| | Points lost |
|-|-|
| Frequency | up to 20, at the edge of its reach |
| Beam | 1 for each 6° away from the listener, up to 15, or 6 if it has no direction |
| Off the air, by up to 90 minutes | 36, and 1 more for each 15 minutes |
| On at that time only on the day before or after the date that was given | 45 |
| Off for some or all of a range | 10 times that share of it, rounded up, in its best reading, besides the two above |
| A similar language | 10 |
| Another language | 50, and it's listed only if it was on the air and near a frequency that was given |
| Another station, if `--ours` was given | 15 |

The list warns that broadcasts may be missing unless the loaded schedules cover every UTC day that the report's time touches, and the day before each, when a broadcast that crosses midnight would have begun. It names the latest day that isn't covered. A day is covered if it's in the season of any loaded row, so one row with a long season covers all of its days, even if the rest of their schedule isn't loaded.

## Languages
The names on each line count as one language, in the form, in a schedule and for "the same program". **Any other name has to be typed as the schedule has it**, so `Burmese` doesn't find `Myanmar`.

- Bengali, Bangla
- Cantonese, Chinese (Cantonese), Cantonese Chinese
- Hakka, Chinese (Hakka), Hakka Chinese
- Indonesian, Bahasa Indonesia
- Malay, Bahasa Melayu, Bahasa Malaysia
- Mandarin, Chinese, Chinese (Mandarin), Mandarin Chinese
- Persian, Farsi
- Swahili, Kiswahili
- Tagalog, Filipino

A name's two words may be set apart by spaces, brackets or a hyphen. `Chinese/Cantonese` and `Chinese, Cantonese` are two languages.

## Schedules
A schedule is a CSV file with these columns, in any order. Other columns are ignored.

    khz,start,end,days,season,station,program,language,site,location,beam
    5875,2330,0030,Fri,B26,Radio Meridian,Letterbox,English,Woofferton,52.3N 2.7W,282

- `start` and `end` are in UTC. An end that isn't after the start is on the next day.
- `days` are those on which it starts, such as `daily`, `Mon-Fri` or `Sat Sun`.
- `season` is a broadcasting season, such as `B26` or `A27`, or dates, such as `2026-12-24..2026-12-26`. An A season begins on the last Sunday in March, and a B season on the last Sunday in October.
- `language` may be several, as in `Spanish/English`. A name such as `Portuguese (Brazil)` is found by any of its words.
- `beam` is in degrees from true north, so 0 is north. Write `ND` for no direction.

Rows whose eleven columns are all read the same are one transmission, in one file or several. Rows that differ in any of them are all kept, and no file overrides another. So load a revision in place of the old file, or the rows that it changed or dropped will still be listed.

If a row is wrong, the program prints its file, its line and the reason, and exits with 1 without starting. Write every cell out, since a row is wrong if any of its eleven columns is only a ditto mark: `"`, `''`, `“`, `”` or `〃`.

A quoted cell may have quotes in it, as in `"The ""Big"" Show"`, and may run over several lines. But in any column, **a cell of several lines is refused if it begins with a separator or a line break**, after any spaces, since its opening quote can't be told from a ditto mark. One that has ten or more separators is taken for a row between stray quotes, and is refused too.

## What's proved
These hold for any loaded transmissions and anything that's typed. They start from what each row and each field was read as, and end before the screen is drawn. **Reading the text and drawing the screen are only tested**, so a row that's misread or missed in a file is outside these proofs.

**The schedules**
- Every row that was read is kept, just once, and nothing else is. Loading any of them again leaves the same transmissions. That their order and the screens stay the same is only tested.

**The report**
- The list is always ranked by the details that are in the form, with the listener's time converted to UTC, date included. If their clocks showed that time twice, both count. If the clocks skipped it, two times are tried.
- An exact time with no date is tried on the listener's today and their six days before, by each day's own clocks, and on no other day. A date with no time is that whole day in their zone.
- A rough time is every minute of each of its readings, on the date or on each of those seven days, and is no other minute.
- A weekday, or a date with no year, is the latest such day that isn't after the listener's today.
- No time or date is matched while the zone is unknown, the date can't be read, or the weekday before the date is wrong.
- A detail that's typed is flagged exactly when it isn't used.
- The list warns exactly when no loaded row's season has a UTC day that the report's time touches, or the day before one. It names the latest such day. One row is enough to cover a day, so **having no warning doesn't prove that the day's whole schedule is loaded**.

The conversion is proved for the years 1 to 9997, and relies on the zone library's own proofs. That a city or a typed zone has the right clocks is only tested.

**What's listed**
- A transmission counts as on the air exactly when it started on one of its weekdays, in its season, and hasn't ended. So one that crosses midnight belongs to the day on which it starts.
- A transmission is listed as on the air if it's within reach of the frequency, is in the language or one like it, and was on in any minute that the time and date may mean.
- No row is listed twice, and none that's out of reach is listed.
- With a time and no date, nothing is listed as "wrong day".
- Naming our station never adds a transmission to the list, or takes one from it. Nothing that's typed changes which station is ours.

**The order**
- A transmission that was off the air never ranks above one that was on and whose language fits as well, whatever their frequencies, beams and stations. One minute of a range is enough to count as on.
- The higher score is first, then the nearer frequency, the lower frequency and the earlier start. The only exception is one of ours that was off the air, and has to stay below one that was on.
- With all else the same, a nearer frequency ranks higher, and a beam that points more nearly at the listener never scores less. If neither was off the air, a beam that's 6° nearer ranks higher, where any angle over 90° counts as 90°.
- One of ours that wasn't off the air ranks above another station's that fits no better in any detail. That's proved unless just one of their beams shows as "all".
- A beam's angle is between the transmission's heading and the bearing from its site to the listener. Working out that bearing is only tested.
- Only a range costs points for minutes that were missed, and a transmission that was off for all of it loses all 10. Counting the minutes for one that was partly on is only tested.

**An opened transmission**
- It's the one that was selected, at one of its airings. For a rough time, the choice of airing is only tested.
- With a date and an exact time, it's at the nearest airing. With a date alone, it's at an airing that starts on that date, or else the nearest. With neither, it's at the one that's nearest to now.
- With an exact time and no date, it's at the latest of the seven days' times at which it was on, or else came nearest. The timeline opens with that time at least an hour and a half from either end.
- Its other frequencies are exactly those with the same program that are on during that airing, or whose dates have the UTC day on which it starts, or begin later in that day's A or B season. Those that are on come first, and those that begin later come last, earliest first. Telling whether two programs are the same, and whether a frequency carries all of the airing or a part, is only tested.
- Its neighbors are exactly the others within 15 kHz that are on the air in the timeline's hours. What the timeline marks is only tested, and so are its hours, apart from the case above.

## What's only tested
The rest is only tested:
- Reading the command line and the schedules, including refusing ditto marks, which rows are read the same and which stations a name given with `--ours` matches.
- Reading each field, including how far a frequency reaches, which readings a rough time has, which languages a name means and which are alike.
- Which near misses are listed, and the exact scores.
- The keys, the screens and their wording, such as "on air" and "partly on".

A plain model, with its own clocks, checks the whole list from the typed text on. It covers offsets in quarter hours, clock changes in real cities, letters with no date or no time, our station's points and places, and rough times and dates, for which it also checks where each row opens. Generated files check that ditto marks lose or garble no row without a word, and every known name of a language is tried against every other, to check that it changes no score. A script runs the built program on 200,000 transmissions, loaded twice.

It isn't proved that the program never panics. Indexes, arithmetic and a few assumptions, such as that every loaded row airs at some time, are checked as it runs.

Time zone rules are built in, so a country's new rules need a new build. Until then, type the offset.
