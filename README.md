# Shortwave Schedule Browser

Listeners write to a radio service with a rough frequency, a local time and the language that they think they heard. This full-screen terminal program helps the staff who answer those letters. It loads the season's schedules, and ranks the transmissions that a letter most likely describes.

## Try it
Build the program, and give it one or more schedules. The stations in the sample are made up.

    stet build
    tmp/main sample/b26.csv

Type `5880`, `English`, `7:15pm`, `8 Jan 2027` and `New York`, with Tab between them. It's already Saturday in UTC, so Friday's 2330 broadcast comes first:

    ╭ Reception report ────────────────────────────────────────────────────────────╮
    │ Frequency  5880                   within 50 kHz of 5880                      │
    │ Language   English                english                                    │
    │ Local time 7:15pm                 Sat 9 Jan 0015 UTC                         │
    │ Local date 8 Jan 2027             Friday 8 January 2027                      │
    │ Place      New York               40.7N 74.0W                                │
    │ Time zone  e.g. +1, Asia/Tokyo    America/New_York                           │
    ╰──────────────────────────────────────────────────────────────────────────────╯
    ╭ 3 of 48 transmissions ───────────────────────────────────────────────────────╮
    │Score   kHz UTC       Days    Station            Language   When       Beam   │
    │   98  5875 2330-0030 ····F·· Radio Meridian     English    on air     toward │
    │   77  5850 2300-0500 MTWTFSS Gulf Coast Radio   English    on air     aside  │
    │   38  5885 2300-0100 ·····SS Gulf Coast Radio   Spanish/E… wrong day  away   │
    ╰──────────────────────────────────────────────────────────────────────────────╯

Up and Down choose a transmission, and Enter opens it. You then see why it scored as it did, which other frequencies carry its program, and a timeline of the stations within 15 kHz. Left and Right move the timeline by an hour, and Esc goes back to the list. There, Ctrl-N clears the form for the next letter. Ctrl-Q quits.

## Filling in a report
Every field is optional. The note beside each one says how it was understood, or why it isn't used.

| Field | Examples | What it means |
|-|-|-|
| Frequency | `9420`, `9.4`, `9400-9500`, `31m` | The search reaches 50 kHz each way, or 100 for `9.4` and 1,000 for `9`. A range or a band is exact. |
| Language | `Hausa`, `spa`, `Hindi/Urdu` | Languages that sound like it are listed too. Type it as the schedule has it, since only [a few other names](NOTES.md#languages) are known. |
| Local time | `19:30`, `7:30pm`, `8:45`, `7-8pm`, `evening` | A transmission was on the air if it was on in any minute that this may mean, so `8:45` is both am and pm. |
| Local date | `8 Jan 2027`, `2027-01-08`, `5 Jan`, `Friday` | With no time, it means that whole day. |
| Place | `Kano`, `6.5N 3.4E` | Beams are compared with it. Some 160 large cities are known, each with its time zone. |
| Time zone | `UTC`, `+5:30`, `Asia/Tokyo` | It overrides the city's. With no zone and no place, times are in UTC. |

A time with no date is tried on the listener's today and their six days before. A weekday, or a date with no year, is the latest such day that isn't after their today. So **an older letter needs its full date**.

## Reading the list
A score starts at 100, and loses points for each detail that doesn't quite fit. It isn't a probability.

| What doesn't fit | Points lost |
|-|-|
| The frequency | up to 20, at the edge of its reach |
| The beam | 1 for each 6° away from the listener, up to 15, or 6 if it has no direction |
| Off the air, by up to 90 minutes | 36, and 1 more for each 15 minutes |
| On at that time only on the day before or after the given date | 45 |
| Off for some or all of a range, such as `7-8pm` | 10 times that share of it, rounded up, besides the two above |
| A similar language | 10 |
| Another language | 50, and it's listed only if it was on the air and near a given frequency |
| A station that isn't yours | 15 |

The last row applies only if you name your station. Give `--ours` once for each name that you broadcast under:

    tmp/main --ours "Radio Meridian" sample/b26.csv

One of yours that was off the air still comes below any that was on and whose language fits as well, so the scores aren't always in order.

The list warns you if no loaded schedule covers a day that the report needs.

## Writing a schedule
A schedule is a CSV file with these eleven columns, in any order. Other columns are ignored.

    khz,start,end,days,season,station,program,language,site,location,beam
    5875,2330,0030,Fri,B26,Radio Meridian,Letterbox,English,Woofferton,52.3N 2.7W,282

- `start` and `end` are in UTC. An end that isn't after the start is on the next day.
- `days` are those on which it starts, such as `daily`, `Mon-Fri` or `Sat Sun`.
- `season` is a broadcasting season, such as `B26` or `A27`, or dates, such as `2026-12-24..2026-12-26`. An A season begins on the last Sunday in March, and a B season on the last Sunday in October.
- `language` may be several, as in `Spanish/English`.
- `beam` is in degrees from true north. Write `ND` for no direction.

Write every cell out, since ditto marks are refused. If a row is wrong, the program prints its file, its line and the reason, and exits with 1.

A repeated row counts once, but no file overrides another. So load a revised schedule in place of the old one.

## What's proved
These hold for any schedules and anything that's typed. They start from what each row and field was read as, and end before the screen is drawn.

- Every row that was read is kept, just once, and a typed detail is flagged exactly when it isn't used.
- The listener's time is converted to UTC, date included, before any matching. No time is matched while the zone is unknown or a typed date can't be used. The conversion is proved for the years 1 to 9997, and relies on the zone library's own proofs.
- A broadcast that crosses midnight belongs to the day on which it starts.
- A transmission is listed as on the air if it's within reach of the frequency, is in the language or one like it, and was on in any minute that the time and date may mean. None is listed twice, or from out of reach.
- A transmission that was off the air never ranks above one that was on and whose language fits as well. Apart from that, the higher score is first, then the nearer frequency, the lower frequency and the earlier start.
- With all else the same, a nearer frequency ranks higher, and a beam that points more nearly at the listener never scores less.
- Naming your station never adds a transmission to the list, or takes one from it.
- The list warns exactly when a UTC day that the report touches, or the day before one, is in no loaded row's season. One row is enough to cover a day, so **having no warning doesn't prove that the whole schedule is loaded**.
- A transmission opens at one of its own airings, and for an exact time that's the nearest. Its neighbors are exactly the others within 15 kHz that are on in the timeline's hours.
- Its other frequencies are exactly those with the same program that are on during that airing, or whose dates have the day on which it starts, or begin later in that season.

## What's only tested
- Reading the command line and the schedules is only tested. That includes ditto marks, and which stations `--ours` matches.
- So is reading each field: how far a frequency reaches, what a rough time may mean, which clocks a place has, and which languages a name means or sounds like.
- So are the exact scores, the bearing from a site to the listener, how much of a range was missed, and which near misses are listed.
- So are the airing that a rough time opens, whether two programs are the same, and how much of an airing another frequency carries.
- So are the keys, the screens and the timeline's marks, and that loading a row twice changes no screen.

The tests compare the whole list with plain models, which include clock changes in real cities. A script runs the built program on 200,000 transmissions. It isn't proved that the program never panics, so indexes and arithmetic are checked as it runs.

`stet prove` checks the proofs, and `stet test --scripts` runs the tests. [NOTES.md](NOTES.md) has the finer rules.
