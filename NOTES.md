# Notes

## Open questions
- **Should a sparse batch of up to 16 blocks count as scattered too?** Today it's ordinary, and is never
  put off, since a logger that's filling in its dropouts sends such batches. But 8,000 at once, each with
  16 readings 10 minutes apart, keep another logger waiting for 7 to 11 seconds, against about 1 beside
  unbroken ones. Counting them would end that, but more honest loggers would get a 429.

## Rules that must always hold
1. The charger never pushes any phase of my supply over the limit, and spare current on one phase
   never makes up for another. That holds with any car, and on nights with gaps.
2. The charger never runs below its minimum current or above its maximum, and never restarts before
   its delay is over. That too holds with any car, and on nights with gaps.
3. A night with a gap in the log is never counted as one that met my driving needs.
4. A peak is never missed because it straddles the hour.
5. A load that the logger was told is saved is never lost or lowered, until I delete the study.
   No change of its phases, interval, days or time zone hides that load or gives it another meaning.
6. Nobody sees or changes my study but me. Its logger can only add readings, and its homeowner can
   only see the summary.
7. My logger waits no longer beside a crowd's scattered batches than beside as many ordinary ones,
   allowing for noise. An idle server still takes a scattered batch.
8. My car's battery never holds less than nothing or more than its size, and changes only by what was
   charged and driven.
9. Posting a missing reading never lowers the charge that my car leaves with, on that night or a later
   one. So a night that's met would still be met, whatever the missing readings turn out to be.
10. With no restart delay, my car takes all that fits in every interval that has readings for its
    phases, until it's full.
11. The way that a car waits after a dropout changes no answer of a study that has no car, or no missing
    readings.

## Other rules
### Decided by the owner
- The restart delay begins when the charger stops, and not when there's room again.
- A sustained peak is the highest average on one phase over a window of a chosen length. A missing
  reading counts as 0 A, and the peak says how many it lacks. So a gap can hide a peak: 40 A, a gap and
  40 A rank below three readings of 30 A.
- If the house alone is over the limit on a phase that the charger doesn't use, the charger carries on.
- A reading is the load for its whole interval, so a logger that averages can hide shorter surges.
  Negative currents, as from solar panels, are refused.
- A false reading can't be taken back, and stays in the reports until the study is deleted.
- Anyone may sign up as an installer, and each limit on data is for one account. That stays so, though a
  full server can refuse existing studies' requests too.
- A password can't be changed, nor another session ended.
- Issuing a key needs no password, and keys don't expire. One that's issued with a stolen session works
  until the installer replaces or revokes it.
- A battery's gain is worked out from the night's `energy_kwh` as it's shown, in whole watt-hours.
- After a dropout, a car pauses and then follows its charger's worst course, as README.md describes. So
  one interval's current needn't be certain, but the charge that it leaves with is never overstated.
- A gap night without a car isn't as cautious, so posting its missing readings can lower its energy.
- A homeowner may work out their own car's charge by trying needs.

### With a car
- Each charger has its own battery, which holds `start_kwh` before the night of `first_day`, even if
  that day is changed, and is followed through the nights in order.
- A car with fewer phases than the charger uses those that the charger lists first, and needs room only
  on them. It may have more phases than the charger or the supply.
- The lower of the two maximum currents applies. If that's below the charger's minimum, it never charges.
- The battery gains `energy_kwh` times the efficiency, rounded down to a watt-hour once a night.
- Charging ends the moment the battery is full, even within an interval, whose `amps` still shows the
  current that ran. `energy_kwh` is then the fewest whole watt-hours that fill it.
- That stop isn't an interruption, and nor is anything later that night.
- A missing reading on a phase that the car uses pauses its charging, and one on any other phase doesn't.
  Either makes the night a gap, even if the battery was already full.
- Of two worst courses that offer the same energy, the car follows the one in which the charger is off at
  the first missing reading where they differ.
- The pause isn't an interruption, even if another phase lacks room during it. Once the car is charging
  again, a stop for lack of room is one.
- A night's need is the `driving_kwh` of the day after its date. A night without gaps is met if the car
  leaves with at least that, even if it charged nothing, and is otherwise short.
- After every night, gaps included, the need comes off the battery, down to 0 at lowest.
- `nights_full` counts the nights without gaps on which the car left full, even if it arrived full, and
  even if they were short.

### The rest
- Without a car, a charger takes all that fits until the night ends, and interruptions are counted for
  the whole night, even once `need_kwh` is met. If a dropout stops it, its delay runs from the first
  missing reading, since nothing carries over to a later night.
- A study's nights run from the evening of `first_day` to the morning of `last_day`. Each goes by its
  evening's date, even if the car is plugged in after midnight, and is counted once it's over. Hours
  that don't cross midnight belong to the day before if they begin before noon, even 09:00 to 17:00.
- A night follows the home's clocks. If they skip `plug_in` or `leave`, that comes when they jump, so a
  night that they skip altogether is empty, and charges nothing. If they repeat either, the night runs
  from the later `plug_in` to the next `leave`.
- One missing reading on any phase makes a night a gap, even on a phase that the charger doesn't use.
- Nights with gaps add nothing to the comparison's energy, worst night or interruptions.
- Each night starts afresh, with no restart delay. A delay is rounded up to whole intervals.
- An interruption is a stop for lack of room. A late start, a missing reading and leaving aren't.
- Energy is amps times volts at the wall, before any charging losses, rounded down to a watt-hour.
- Peaks are looked for by day and night, from the first reading to the last, so a log that's shorter
  than the window has none. A tie goes to the earliest, and an average is rounded up to a milliamp.
- A reading is refused unless it begins an interval, lies in the study's days, is at most 5 minutes
  ahead of the server's clock, and has 0 to 1,000 A with at most three decimals. So is its whole batch.
- Readings may come late, twice or in any order. Of two for the same time and phase the higher is kept.
- Reports always use the current settings. `phases` and `interval_seconds` can't be changed, and nor
  can the days or the time zone if that would leave readings out.
- A study has one key for its logger and one for its homeowner. Each is shown once, and ends when
  it's replaced or revoked, or as soon as its study or its installer's account is deleted.
- Someone else's study answers 404.
- A deleted study is gone at once, and its readings are removed in the background. Deleting an account
  deletes its studies. Removed data can stay in the store's files for about a day.
- An interval divides 900 seconds. A study covers 2 to 366 days and at most 4 million intervals, and
  has up to 20 chargers. A batch has up to 2,000 readings. A report has up to 10 peaks for each phase,
  over a window of up to a day.
- An installer has up to 1,000 studies, and room for 60 million readings, or fewer if they're scattered.
- Readings are stored in blocks of 600 intervals, and a batch that touches over 16 is scattered. While
  one of those is being saved, any other gets 429 at once, saves nothing, and can be sent again.
- When the server is busy, a report on a very large study can get 429 or 503, or 507 if memory is short,
  and can be asked for again.
