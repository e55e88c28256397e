# Notes

## Open questions
SPEC.md is a short brief. These are the readings that were chosen, and each changes the numbers.

- **When does the restart delay begin?** When the charger stops. Some chargers instead wait until
  there has been room for that long, and they would deliver less than the replay says.
- **Does the car stop once it has what it needs?** No. It takes all that fits until it leaves, so
  that chargers can be told apart on good nights too. Interruptions are counted for the whole night.
- **What is a sustained peak?** The highest average on one phase over a window of a chosen length.
  A missing reading counts as 0 A, and the peak says how many it lacks. So a gap can hide a peak:
  40 A, a gap and 40 A rank below three readings of 30 A. Averaging only what was logged would find
  it, but would also call one reading beside a long gap a sustained peak.
- **What if the house alone is over the limit on a phase that the charger isn't wired to?** The
  charger carries on, since it adds nothing there.
- **Is a reading an average or a maximum?** The replay takes it as the load for its whole interval.
  A logger that averages can hide shorter surges. Negative currents, as from solar panels, are refused.
- **Should an installer be able to take back a false reading?** They can't, so one spike from a faulty
  logger or a stolen key stays in the reports until the study is deleted. Allowing it would loosen rule 5.

These two are about who may use the service.

- **Should anyone be able to sign up?** They can, and each limit on data is for one account. So many
  accounts can fill the server, at about 20 MB of memory each, and nobody can then add a study or a
  charger. Invitations would stop that.
- **Should issuing a key need the password?** It doesn't, and keys don't expire. So a key that's issued
  with a stolen session works until the installer replaces or revokes it.

## Rules that must always hold
1. The charger never pushes any phase of my supply over the limit, and spare current on one phase
   never makes up for another.
2. The charger never runs below its minimum current or above its maximum, and never restarts before
   its delay is over.
3. A night with a gap in the log is never counted as one that met my driving needs.
4. A peak is never missed because it straddles the hour.
5. A load that the logger was told is saved is never lost or lowered, until I delete the study.
   No change of its phases, interval, days or time zone hides that load or gives it another meaning.
6. Nobody sees or changes my study but me. Its logger can only add readings, and its homeowner can
   only see the summary.
7. My logger isn't kept waiting by a crowd's scattered batches, however many keys or accounts they have.

## Other rules
- A study's nights run from the evening of `first_day` to the morning of `last_day`. Each goes by its
  evening's date, even if the car is plugged in after midnight, and is counted once it's over. Hours
  that don't cross midnight belong to the day before if they begin before noon, even 09:00 to 17:00.
- A night follows the home's clocks. If they skip `plug_in` or `leave`, that comes when they jump, so a
  night that they skip altogether is empty, and short. If they repeat either, the night runs from the
  later `plug_in` to the next `leave`.
- One missing reading on any phase makes a night a gap, even on a phase that the charger doesn't use.
- Nights with gaps add nothing to the comparison's energy, worst night or interruptions.
- Each night starts afresh, with no restart delay. A delay is rounded up to whole intervals.
- An interruption is a stop for lack of room. A late start, a missing reading and leaving aren't.
- Energy is amps times volts at the wall, with no charging losses, rounded down to a watt-hour.
- Peaks are looked for by day and night, from the first reading to the last, so a log that's shorter
  than the window has none. A tie goes to the earliest, and an average is rounded up to a milliamp.
- A reading is refused unless it begins an interval, lies in the study's days, is at most 5 minutes
  ahead of the server's clock, and has 0 to 1,000 A with at most three decimals. So is its whole batch.
- Readings may come late, twice or in any order. Of two for the same time and phase the higher is
  kept, so a false spike can't be taken back.
- Reports always use the current settings. `phases` and `interval_seconds` can't be changed, and nor
  can the days or the time zone if that would leave readings out.
- A study has one key for its logger and one for its homeowner. Each is shown once, and ends when
  it's replaced or revoked, or as soon as its study or its installer's account is deleted.
- Anyone may sign up as an installer. Someone else's study answers 404.
- A deleted study is gone at once, and its readings are removed in the background. Deleting an account
  deletes its studies. Removed data can stay in the store's files for about a day.
- An interval divides 900 seconds. A study covers 2 to 366 days and at most 4 million intervals, and
  has up to 20 chargers. A batch has up to 2,000 readings. A report has up to 10 peaks for each phase,
  over a window of up to a day.
- An installer has up to 1,000 studies, and room for 60 million readings, or fewer if they're scattered.
- Readings are stored in blocks of 600 intervals. Batches that touch over 16 blocks are saved one at a
  time, and one that has waited a second for its turn gets 429, saves nothing, and can be sent again.
- When the server is busy, a report on a very large study can get 429 or 503, and can be asked for again.
