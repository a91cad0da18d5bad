# Reviews

## 7 January 2027, at c9f3f80
A report's fields are given in the form's order. Each result was seen in the built program.

### Bugs
**1. Ditto marks in three columns lose a row without a word.** Load this schedule, where `"` stands for the station, program and site above:

    khz,start,end,days,season,station,program,language,site,location,beam
    9410,1800,1900,daily,B26,Radio Meridian,News,English,Woofferton,52.3N 2.7W,170
    9420,1900,2000,daily,B26,",",French,",52.3N 2.7W,170
    9430,2000,2100,daily,B26,",",Hausa,",52.3N 2.7W,170

- Right: it names line 3 and doesn't start, as it does for ditto marks in the station column alone. NOTES.md's rule 6 says that a row that can't be read is never dropped without a word.
- Seen: it starts with "2 of 2 transmissions". The 9430 row is gone, and 9420 is from the station `,` with the program `French`. For `9430`, `Hausa`, `2030`, `5 Jan 2027` it says that no schedule has that language, and lists only the other two, both off the air. Ditto marks for the program, language and site also lose the row.

**2. `Chinese (Cantonese)` counts as Mandarin itself.** This is minor. Load these rows under the same header, and type `9410`, `Mandarin`:

    9410,1200,1300,daily,B26,A,News,Chinese (Cantonese),X,25N 121E,ND
    9415,1200,1300,daily,B26,B,News,Chinese (Mandarin),X,25N 121E,ND

- Right: B is first at 98, and A has 90. A similar language loses 10 points, and the note beside the field itself says "mandarin, or perhaps cantonese".
- Seen: the Cantonese broadcast is first, with "Score 100: nothing counts against it". The list shows both languages as `Chinese (…`, so only opening it tells them apart.

### For the owner to decide
README.md or NOTES.md allows each of these, but it could mislead the staff.
- **One long row turns off the warning about a missing schedule.** Beside the sample, load a time signal whose season is `2020-01-01..2030-12-31`. `9410`, `English`, `7:30pm`, `5 Oct 2026`, `Kano` then says only "Nothing in the loaded schedules fits", though A26 isn't loaded. Without that row it warns.
- **A revision that's loaded beside the old file leaves the old row listed.** With Africa Tonight moved from 9410 to 9415 in a second file, `9410`, `English`, `7:30pm`, `5 Jan`, `Kano` has the withdrawn 9410 first, as "on air".
- **Off the air can beat on the air in a similar language.** For `9510`, `Hindi`, `8:05pm`, `5 Jan 2027`, `Delhi`, a Hindi broadcast on 9510 that ended five minutes before has 64. An Urdu one that was on, on 9555 and beamed away, has 57. That's within the spec only if a similar language doesn't "fit the same details".
- **With `--ours`, a lower score can be first, and no screen says why.** With the sample and `--ours "Radio Meridian"`, `5875`, `English`, `0030`, `2 Jan 2027`, `Havana`, `UTC` lists 60 above 64. This is NOTES.md's open question.
- **A weekday can mean a time that's still to come.** At about 2100 UTC on Thu 7 Jan, `11:30pm`, `Thu`, `London` is taken as that night, though the letter can only mean the Thursday before.

### What else was tried, with no bug found
- 500 random reports against 120 random rows, with `--ours`, compared with a separate model for the rows listed, their scores and on-air first. They had every kind of time, and dates at the changes of clocks and seasons. All agreed but 14 from Havana.
- Noon in every city, on three dates. Havana, Casablanca, Vancouver and Winnipeg differed by an hour, and only for January 2027. The program's zone rules (2026f) are newer than those that it was compared with (2025b), so that's taken to be the reason, but it couldn't be confirmed.
- 700 forms of odd text, such as the years 0 and 9999, the poles and huge numbers, each opened and moved. Nothing panicked.
- Schedules with a byte-order mark, other separators and line ends, control characters, wide letters, no rows or two headers, and one from a pipe. A file that's cut short is refused, unless what's left is still a whole row: a last beam of `170` cut to `17` is loaded.
- Pasting, typing ahead, Ctrl-N, Ctrl-Z, and screens from 1 by 1 to 300 by 80.
- 200,000 rows loaded twice, which took 0.5 s to start and under 0.4 s for each step of test/large.py.

## 7 January 2027, a second look, at b318cad
The code is the same as above, so that review's bugs and gaps still stand. This one looked at the opened screen, editing and the mouse, `--ours` names, and files as spreadsheets save them. Each result was seen in the built program, and rows go under the header above.

### Bugs
**1. `--ours` doesn't take Turkish capitals as the same name.** This is minor. Load these rows with `--ours "Türkiye'nin Sesi"`, and type nothing:

    9410,1800,1900,daily,B26,Türkiye'nin Sesi,News,English,X,52.3N 2.7W,170
    9415,1800,1900,daily,B26,TÜRKİYE'NİN SESİ,News,English,X,52.3N 2.7W,170

- Right: both have 100. The second is the first in capitals, and NOTES.md says that a name means every spelling of it that differs only in case.
- Seen: 9415 has 85, as another station. With the first row alone, `--ours "TÜRKİYE'NİN SESİ"` says that no loaded schedule has it, and exits with 1. So does `--ours "istanbul radyosu"` for `İstanbul Radyosu`.

### For the owner to decide
README.md or NOTES.md allows each of these, but it could mislead the staff.
- **Ditto marks that a spreadsheet saved are loaded as names.** A spreadsheet quotes the cell `"` as `""""`, so the check for ditto marks never sees it. `9420,1900,2000,daily,B26,"""",News,"""",X,52.3N 2.7W,170` loads with no word, as the station `"` in the language `"`. No frequency, `English`, `1930`, `5 Jan 2027` then leaves it out, though it was on.
- **A language under another name is left out, and the note is green.** With `Bahasa Indonesia` on 9410 and `Malay` on 9420, the report `9410`, `Indonesian` lists only the Malay row. Its note is "indonesian, or perhaps malay", though no row has `Indonesian`.
- **Naming a dialect makes its own language no better than a foreign one.** With `Spanish` on 9410, `Portuguese` on 9415 and `Portuguese (Brazil)` on 9480, the report `9410`, `Portuguese (Brazil)` lists Spanish 90, Portuguese 88.
- **The timeline doesn't warn of a missing schedule.** With the sample, open the first row for `9410`, `English`, `2345`, `27 Mar 2027`, and press Right three times. It says "Nothing else is on the air near it" of 28 March, which no loaded schedule covers.
- **"None this season" misses a frequency that starts later in the season.** Add Gulf Coast Radio's Oldies Hour on 9600 for `2027-01-10..2027-03-27`. `9395`, `English`, `1930`, `5 Jan 2027` still opens with "None this season".
- **A stray space makes one of ours another station.** With `--ours "Radio A"`, a row that has two spaces in that name, or a non-breaking one, loses 15 points. The second looks just the same on the screen.
- **A range in MHz whose end is cut short is misread.** `9400-20` is refused, but `9.410-20` is 9410 to 20000 kHz, as its note says.

### What else was tried, with no bug found
- 600 opened screens, from three schedules of 90 random rows, compared with a separate model for the airing, the first four other frequencies, the timeline's hours and every cell of its bars. They had exact and rough times, with and without dates, at the changes of clocks and seasons, and most were moved with Left or Right. All agreed.
- Every city's position, against the tz database's for 145 and by eye for the other 21, and a repeated or skipped time at each of their 299 clock changes from 2023 to 2025. All agreed. The four cities that the last review couldn't confirm are still unconfirmed for this winter. In the program, Havana stays on summer time for this winter only, and the other three stop changing their clocks during 2026.
- 30,000 random keys and bits of text, with clicks, the wheel and resizing among them. Nothing panicked. By hand: scrolling and then changing the report, going back to edit it, undo after Ctrl-N, and opening one after scrolling another.
- SIGTERM, SIGHUP, SIGINT and Ctrl-C each put the terminal back, and closing the terminal ends the program. With no terminal it says so.
- Files that are empty, in Windows-1252 or in UTF-16 are refused. Blank lines, semicolons with commas in the cells, and cells of several lines load, and mistakes after such a cell name the right line.
- 200,000 rows of one season, all on seven neighboring channels and half of them ours. Opening one took 0.1 s, and the slowest step was typing a frequency and a language, at 1.3 s.
