# Notes

## Open questions about the spec
None.

## Rules that must always hold
1. A broadcast that crosses midnight belongs to the weekday on which it starts.
2. The listener's time is converted, date included, before any matching.
3. A transmission that was off the air never ranks above one that was on and fits the same details.
4. A transmission that fits the report is never missing from the list.
5. Being closer in frequency, or beamed more nearly at the listener, never counts against a transmission.
6. A schedule row or a typed detail that can't be read is never dropped without a word.
7. With a time and no date, a transmission that fits the report and was on at that local time on any of the seven days is listed as on the air.
8. If a broadcast that was on at the report's time could have started on a day that no loaded schedule covers, the list says so.
9. Loading the same rows again changes nothing on any screen, and a row that differs from all others is never lost.
10. A transmission that fits the report, and was on in any minute that its rough time and date may mean, is listed as "on air" or "partly on".
11. Naming our station never adds a transmission to the list, or takes one from it.
12. Ditto marks, in whichever columns and rows, never lose or garble a row without a word.
13. Writing a language by another of its known names, in the form or in a row, changes no score.

## Other rules
- "Fits the same details" is read widely. An off-air transmission never ranks above a listed on-air one whose language fits as well, however much better its frequency and beam are. It can only come first by fitting the language better.
- A broadcast's weekday is the UTC day on which it starts. The same day decides which season it's in.
- A schedule is a CSV file with a row for each transmission.
- "The same program" is the same station, program name and language. The first two are compared as names are for `--ours`.
- A weekday, or a date with no year, is the latest such day that isn't after the listener's today. It then counts as a date that was given, and its note gives it in full. Weekdays, like months, may be cut to three letters or more.
- A weekday before a date only checks it, so `Fri 8 Jan` isn't taken back to a year in which that was a Friday. If they disagree the date isn't used, and its note gives the true weekday.
- An hour from 1 to 12 with no am or pm is read as both, unless it has a leading zero or is four digits with nothing between them. So `10:30` is both, and `1030` isn't.
- A range is every minute from its start up to its end. It starts on the date, may run past midnight, and may end at `2400` or `24:00`. It has each reading of its ends that lasts from a minute to under 12 hours on the listener's clock, and is refused if it has none, or if it runs past the year 9999.
- `morning` is 0500-1200, `afternoon` 1200-1800, `evening` 1700-2300 and `night` 2100-0500, which runs into the next day.
- Each minute of a rough time is converted as it would be alone. Being on in any of them is being on the air, and near misses, "wrong day" and the warning are found from all of them.
- A range that the clocks change partway through has two readings, one with each minute's earlier universal time and one with its later.
- The note for a range or a part of the day gives each unbroken stretch of its universal minutes, in order, as in `Sat 0000-0100 UTC`. It has no weekday if there's no date, and a stretch that ends at midnight ends at `2400`.
- A range costs 10 times the share of its minutes in which the transmission was off, rounded up, in its best reading. One that was on for only some of them shows as "partly on", and is on the air for every other rule. A part of the day never costs those points.
- For a rough time, a transmission opens in the latest of the readings that it fits best. That's the one with the fewest of a range's minutes off, or else any in which it was on, or else the nearest miss that the list would show, or else one that makes it "wrong day".
- Within that reading, the airing and the timeline are at the first minute in which it was on, or else the last at which it came nearest. The timeline marks the minutes of every reading, except for a part of the day.
- A time with no date means that time on the listener's today, or on any of their six days before, each converted by its own date's clocks. "Today" is as of the last change to the form. A transmission that was on at none of those times is listed by its nearest miss, and never as "wrong day".
- For a time with no date, the note beside the date names the first and the last of the seven days. The note beside the time gives each different UTC time once, in the order of those days.
- For an exact time with no date, a transmission opens at the latest of those times at which it was on, or else the latest at which it came nearest, and the timeline is around that time. Misses are measured as the list shows them, so "in 15m" and "15m ago" are equally near. The list names the earlier of two such misses.
- A UTC day is covered if it's in the season of any loaded row. The list warns unless every UTC day that the report's time touches is covered, and so is the day before each. The warning names the latest that isn't, and doesn't change the list. With no time and no date there's none.
- Rows whose eleven columns are all read the same are one transmission, in one file or several. `Sat Sun` and `Sat-Sun` are the same days. Names must match letter for letter, and `B26` isn't the same as its dates written out. Rows that differ in any of the eleven are all kept, and no file overrides another.
- A local time that happened twice, or was skipped, when the clocks changed is tried at both of its possible universal times. Being on at either counts as on the air.
- A time isn't matched at all while its date can't be read or its zone is unknown. Coordinates give no zone.
- Forms that could be misread are refused: `1/8/2027`, `9400-20`, degrees and minutes such as `6°5N`, zone abbreviations such as `EST`, and in a schedule, days as digits and times with their leading zeros lost.
- A zone's name means what it does in the tz database, so `Etc/GMT+5` is five hours behind UTC, though `GMT+5` is five ahead.
- A city has to be named in full. A language may be cut short, and then means each one that begins that way.
- Several languages are separated by `/`, `,`, `;`, `&` or `+`. In the form they mean any of those, and aren't used if one is unknown. If a name of several words is typed, languages that share a word with it count as similar.
- A known name of two words may be cut short too, or typed by one of its words, whichever name the schedule uses. So `Melayu` is Malay and `Bahasa` is Indonesian or Malay, but `Chinese` is only Mandarin. A longer name is found by a known one within it, and by each of its words, so `Bahasa Melayu (Sabah)` is Malay, and `Hakka Chinese (Taiwan)` is Hakka and Mandarin.
- A schedule's frequencies are whole kHz from 100 to 30,000. A row none of whose days falls in its season is refused.
- Each bad row is reported wherever it appears, with its first mistake. A misplaced quote or anything else that isn't valid CSV ends the report for its file, since the rows after it can't be told apart.
- An ignored column may have a ditto mark, except for a bare `"`, which opens a quoted cell. Rows that a bare one runs together are reported once, at the first. In the eleven columns, a quoted cell with a separator at each end is taken for two marks.
- A transmission is on the air in its starting minute, and off in its ending minute.
- A time that's halfway between two airings is listed by the one that ended, and opens at the one that's about to start.
- Between equal scores the nearer frequency is first, and then the lower frequency and the earlier start.
- `--ours` names our station, and may be given several times. Every other station's transmissions then lose 15 points, for every report and for an empty form, until the program ends. Their explanations end with `another station (-15)`, and their scores may be below zero.
- Where scores and ties would put an off-air transmission above an on-air one whose language fits as well, it's listed just below the last of those instead. Several that are moved to one place keep their order, and so does the rest of the list. This only happens to ours, with `--ours`.
- A name given with `--ours` is a station's whole name, and means every spelling of it that differs only in case, in spaces at either end, or in how an accent is encoded. `i`, `I`, `İ` and `ı` are one letter, and any run of Unicode's white space is one space. Other accents count. If any names are in no loaded row, the program prints each and exits with 1 without starting. They aren't checked until every schedule can be read.
- Beams are compared with the shorter great circle. "toward" is within 30°, "aside" is within 75°, and the rest is "away". A listener within about 60 km of the site, or of the point opposite it, has no direction, and that shows as "all", as an ND aerial does.
- For a report with a date and no rough time, an opened transmission is shown at its airing that's nearest to the listener's time. With no time and no date, it's the one nearest to now.
- Its other frequencies are those that carry all or part of that airing, then repeats whose dates have the UTC day on which it starts, and then rows whose dates begin later in that day's A or B season. The last two kinds are dimmed. A row on the opened frequency is never among them. With none, it says "None for the rest of this season."
- `from 10 Jan` is the first of a row's dates, even if that isn't one of its weekdays. Of rows that begin together, the lower frequency is first.
- On the timeline, the opened transmission is green and others on its very channel are red.
