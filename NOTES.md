# Notes

## Open questions about the spec
- **What does "fits the same details" cover?** It's read widely. An off-air transmission never ranks above a listed on-air one whose language fits as well, however much better its frequency and beam are. It can only come first by fitting the language better.
- **Whose weekday is a broadcast's?** Schedules are in universal time, so it's the UTC day on which it starts. The same day decides which season it's in.
- **What does a schedule file look like?** The spec gives no format, so it's a CSV file with a row for each transmission.
- **What is "the same program"?** The same station, program name and language.
- **What day is a letter about if it gives a time and no date?** It's taken to be the listener's today, as of the last change to the form, so it doesn't move on at midnight by itself. A Sunday broadcast is then missing from the list on a Thursday. The alternative is to match that time on any day of the past week.
- **When should the list warn that a schedule is missing?** It warns only if no loaded row's season has any of the report's time, in UTC. So there's no warning for a day that's partly covered, for a season's first hours, when last night's broadcasts belong to the season before, or for any date that one row with a long season covers. And a broadcast from a season's last night may be listed below the warning. The alternative is to warn unless all of that time and the day before are covered.
- **Should a revised schedule replace the old one?** Rows from several files are all kept, even if their seasons overlap or they repeat each other. A repeated row is listed twice, and is its own red neighbor on the timeline. The alternative is to drop exact repeats, or to let the later file win.

## Rules that must always hold
1. A broadcast that crosses midnight belongs to the weekday on which it starts.
2. The listener's time is converted, date included, before any matching.
3. A transmission that was off the air never ranks above one that was on and fits the same details.
4. A transmission that fits the report is never missing from the list.
5. Being closer in frequency, or beamed more nearly at the listener, never counts against a transmission.
6. A schedule row or a typed detail that can't be read is never dropped without a word.

## Other rules
- A local time that happened twice, or was skipped, when the clocks changed is tried at both of its possible universal times. Being on at either counts as on the air.
- A time isn't matched at all while its date or its zone is unknown. Coordinates give no zone.
- Forms that could be misread are refused: `1/8/2027`, `9400-20`, degrees and minutes such as `6°5N`, zone abbreviations such as `EST`, and in a schedule, days as digits and times with their leading zeros lost.
- A zone's name means what it does in the tz database, so `Etc/GMT+5` is five hours behind UTC, though `GMT+5` is five ahead.
- A city has to be named in full. A language may be cut short, and then means each one that begins that way.
- Several languages are separated by `/`, `,`, `;`, `&` or `+`. In the form they mean any of those, and aren't used if one is unknown. If a name of several words is typed, languages that share a word with it count as similar.
- A schedule's frequencies are whole kHz from 100 to 30,000. A row none of whose days falls in its season is refused.
- Each bad row is reported, with its first mistake. A misplaced quote or anything else that isn't valid CSV ends the report for its file, since the rows after it can't be told apart.
- A quoted cell may run over several lines. If it also has ten or more separators it's refused, since that's how two stray quotes or ditto marks hide a row.
- A transmission is on the air in its starting minute, and off in its ending minute.
- A time that's halfway between two airings is listed by the one that ended, and opens at the one that's about to start.
- Between equal scores the nearer frequency is first, and then the lower frequency and the earlier start.
- Beams are compared with the shorter great circle. "toward" is within 30°, "aside" is within 75°, and the rest is "away". A listener within about 60 km of the site, or of the point opposite it, has no direction, and that shows as "all", as an ND aerial does.
- An opened transmission is shown at its airing that's nearest to the listener's time, or to now if there's none. Its other frequencies include repeats in the same season, after those that carry all or part of that airing.
- On the timeline, the opened transmission is green and others on its very channel are red.
