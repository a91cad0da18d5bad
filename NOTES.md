# Notes

## Open questions about the spec
None.

## Rules that must always hold
1. A broadcast that crosses midnight belongs to the weekday on which it starts.
2. The listener's time is converted, date included, before any matching.
3. A transmission that was off the air never ranks above one that was on and fits the same details. That means any whose language fits as well, whatever their frequencies and beams.
4. A transmission that fits the report is never missing from the list. If it was on in any minute that the time and date may mean, on any of the seven days if there's no date, it's listed as "on air" or "partly on".
5. Being closer in frequency, or beamed more nearly at the listener, never counts against a transmission.
6. A schedule row or a typed detail is never dropped without a word, and ditto marks never lose or garble a row without one, whichever columns and rows they're in.
7. If a broadcast that was on at the report's time could have started on a day that no loaded schedule covers, the list says so.
8. Loading the same rows again changes nothing on any screen, and a row that differs from all others is never lost.
9. Naming our station never adds a transmission to the list, or takes one from it.
10. Writing a language by another of its known names, in the form or in a row, changes no score.

## Other rules
These are the ones that neither SPEC.md nor README.md gives.

### Reading the form
- Forms that could be misread are refused: `1/8/2027`, `9400-20`, degrees and minutes such as `6°5N`, and zone abbreviations such as `EST`.
- Weekdays and months may be cut to three letters or more. A weekday before a date only checks it, so `Fri 8 Jan` isn't taken back to a year in which that was a Friday. If they disagree the date isn't used, and its note gives the true weekday.
- A weekday, or a date with no year, counts as a date that was given, and its note gives it in full. "Today" is as of the last change to the form.
- `10:30` is both am and pm, since only a leading zero, or four digits with nothing between them, puts an hour from 1 to 12 on the 24-hour clock.
- A range starts on the date and runs up to its end, which may be `2400`, `24:00` or past midnight. It has each reading that lasts from a minute to under 12 hours on the listener's clock, so `11-1am` has one and `7-8` has two. It's refused if it has none, or if it runs past the year 9999.
- `morning` is 0500-1200, `afternoon` 1200-1800, `evening` 1700-2300 and `night` 2100-0500, which runs into the next day.
- A time that the clocks repeated or skipped is tried at both of its possible universal times. Each minute of a rough time is converted as it would be alone. A range that the clocks change partway through has two readings, one with each minute's earlier universal time and one with its later.
- The note for a range or a part of the day gives each unbroken stretch of its universal minutes, in order, as in `Sat 0000-0100 UTC`, and one that ends at midnight ends at `2400`. With no date, a time's note gives each different UTC time once, day by day and with no weekday, and the date's note names the first and the last of the seven days.
- A city has to be named in full, and coordinates give no zone. A zone's name means what it does in the tz database, so `Etc/GMT+5` is five hours behind UTC, though `GMT+5` is five ahead. That database is built in, so a country's new rules need a new build.

### Languages
- The names on each of these lines are one language, in the form, in a schedule and for "the same program". A name's two words may be set apart by spaces, brackets or a hyphen.
  - Bengali, Bangla
  - Cantonese, Chinese (Cantonese), Cantonese Chinese
  - Hakka, Chinese (Hakka), Hakka Chinese
  - Indonesian, Bahasa Indonesia
  - Malay, Bahasa Melayu, Bahasa Malaysia
  - Mandarin, Chinese, Chinese (Mandarin), Mandarin Chinese
  - Persian, Farsi
  - Swahili, Kiswahili
  - Tagalog, Filipino
- A language may be cut short, and then means each one that begins that way.
- Several languages are separated by `/`, `,`, `;`, `&` or `+`. In the form they mean any of those, and aren't used if one is unknown. If a name of several words is typed, languages that share a word with it count as similar.
- A known name of two words may be cut short too, or typed by one of its words, whichever name the schedule uses. So `Melayu` is Malay and `Bahasa` is Indonesian or Malay, but `Chinese` is only Mandarin. Any other name is found by each of its words, and by a known name within it, so `Portuguese (Brazil)` is Portuguese, `Bahasa Melayu (Sabah)` is Malay, and `Hakka Chinese (Taiwan)` is Hakka and Mandarin.

### Schedules
- Frequencies are whole kHz from 100 to 30,000. A row is refused if its days are digits, if a time has lost its leading zeros, or if none of its days falls in its season.
- A broadcast's weekday and its season are those of the UTC day on which it starts. It's on the air in its starting minute, and off in its ending minute.
- A row is a repeat if its eleven columns are all read the same as another's. `Sat Sun` and `Sat-Sun` are the same days, but names must match letter for letter, and `B26` isn't the same as its dates written out.
- Each bad row is reported wherever it appears, with its first mistake. A misplaced quote or anything else that isn't valid CSV ends the report for its file, since the rows after it can't be told apart.
- The ditto marks are `"`, `''`, `“`, `”` and `〃`, alone in a cell. An ignored column may have one, except for a bare `"`, which opens a quoted cell. Rows that a bare one runs together are reported once, at the first. In the eleven columns, a quoted cell with a separator at each end is taken for two marks.
- A quoted cell may have doubled quotes in it, and may run over several lines. But in any column, a cell of several lines is taken for rows between stray quotes, and is refused, if it has ten or more separators, or begins with a separator or a line break after any spaces.
- A name given with `--ours` is a station's whole name. It ignores case, spaces at either end and how an accent is encoded. `i`, `I`, `İ` and `ı` are one letter, and any run of Unicode's white space is one space, but other accents count. Once every schedule can be read, the program prints each name that's in no row, and exits with 1 if there are any.

### The list
- Near misses, "wrong day" and the warning are found from every minute that the time may mean. Of two misses that are equally near, such as "15m ago" and "in 15m", the list names the earlier.
- With a time and no date, nothing is listed as "wrong day".
- The warning names the latest day that isn't covered, and doesn't change the list.
- A range's points are for its best reading. A transmission that was on for only some of that shows as "partly on", and is on the air for every other rule. A part of the day never costs those points.
- With `--ours`, other stations lose their points even for an empty form, and a score can be below zero. One of ours that has to follow some that were on the air is just below the last of them. Several that move keep their order, and so does the rest of the list.
- Beams are compared with the shorter great circle. "toward" is within 30°, "aside" is within 75°, and the rest is "away". A listener within about 60 km of the site, or of the point opposite it, has no direction, and that shows as "all", as an ND aerial does.

### An opened transmission
- With a date alone, it opens at an airing that starts on that date, or else the nearest. With no time and no date, it opens at the one that's nearest to now.
- With an exact time and no date, it opens at the latest of the seven days' times at which it was on, or else came nearest, and the timeline is around that time.
- With a rough time, it opens in the latest of the readings that it fits best, at the first minute in which it was on, or else at its nearest miss. The reading that fits best is the one with the fewest of a range's minutes off, or else any in which it was on, or else the nearest miss that the list would show, or else one that makes it "wrong day".
- Misses are measured as the list shows them, and of two that are equally near it opens at the later. So a time that's halfway between two airings opens at the one that's about to start.
- With `--ours`, another station's explanation ends with `another station (-15)`.
- "The same program" is the same station, program name and language. The first two are compared as names are for `--ours`.
- The other frequencies that carry all of the airing are first, then those that carry part of it, then repeats at other times, and then those that begin later in the A or B season, earliest first. The last two kinds are dimmed. A row on the opened frequency is never among the other frequencies. With none, it says "None for the rest of this season."
- `from 10 Jan` is the first of a row's dates, even if that isn't one of its weekdays. Of rows that begin together, the lower frequency is first.
- The timeline marks the minutes of every reading, except for a part of the day. The opened transmission is green, and others on its very channel are red.
