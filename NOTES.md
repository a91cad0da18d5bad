# Notes

## Open questions about the spec
- **What does "fits the same details" cover?** It's read widely. An off-air transmission never ranks above a listed on-air one whose language fits as well, however much better its frequency and beam are. It can only come first by fitting the language better.
- **Whose weekday is a broadcast's?** Schedules are in universal time, so it's the UTC day on which it starts. The same day decides which season it's in.
- **What does a schedule file look like?** The spec gives no format, so it's a CSV file with a row for each transmission.
- **What is "the same program"?** The same station, program name and language.

## Rules that must always hold
1. A broadcast that crosses midnight belongs to the weekday on which it starts.
2. The listener's time is converted, date included, before any matching.
3. A transmission that was off the air never ranks above one that was on and fits the same details.
4. A transmission that fits the report is never missing from the list.
5. Being closer in frequency, or beamed more nearly at the listener, never counts against a transmission.
6. A schedule row or a typed detail that can't be read is never dropped without a word.
