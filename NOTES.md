# Notes

## Rules that must always hold
1. The charger never pushes any phase of my supply over the limit, and spare current on one phase
   never makes up for another. That holds with any car, and on nights with gaps.
2. The charger never runs below its minimum current or above its maximum, and never restarts before
   its delay is over. That too holds with any car, and on nights with gaps.
3. A night with a gap in the log is never counted as one that met my driving needs.
4. A peak is never missed because it straddles the hour.
5. A load that the logger was told is saved is never lost or lowered, until I delete the study.
   No change of its phases, interval, days or time zone hides that load or gives it another meaning.
6. Nobody sees or changes my study but me. Its logger can only add readings, and its homeowner can
   only see the summary.
7. My logger waits no longer beside a crowd's scattered batches, which each touch over 16 blocks, than
   beside as many ordinary ones, allowing for noise. An idle server still takes a scattered batch. A
   batch of up to 16 blocks is ordinary, and is never put off, so that my logger can fill in its dropouts.
8. My car's battery never holds less than nothing or more than its size, and changes only by what was
   charged and driven.
9. Posting a missing reading never lowers the charge that my car leaves with, on that night or a later
   one. So a night that's met would still be met, whatever the missing readings turn out to be.
10. With no restart delay, my car takes all that fits in every interval that has readings for its
    phases, until it's full.

## Other rules
These are the ones that neither SPEC.md nor README.md gives.

### Studies and readings
- Reports always use the current settings. `phases` and `interval_seconds` can't be changed, and nor
  can the days or the time zone if that would leave readings out.
- Readings may come late, twice or in any order. Each current is 0 to 1,000 A with at most three
  decimals, so a negative one, as from solar panels, refuses its whole batch.
- A deleted study is gone at once, and its readings are removed in the background.

### Nights
- A study's nights run from the evening of `first_day` to the morning of `last_day`. Each goes by its
  evening's date, even if the car is plugged in after midnight, and is counted once it's over. Hours
  that don't cross midnight belong to the day before if they begin before noon, even 09:00 to 17:00.
- A night follows the home's clocks. If they skip `plug_in` or `leave`, that comes when they jump, so a
  night that they skip altogether is empty, and charges nothing. If they repeat either, the night runs
  from the later `plug_in` to the next `leave`.

### Charging
- A charger carries on if the house alone is over the limit on a phase that the charger doesn't use.
- The restart delay begins when the charger stops, and not when there's room again. It's rounded up to
  whole intervals, and each night starts with none.
- An interruption is a stop for lack of room. A late start, leaving and a full battery aren't, and nor
  is a missing reading or the pause that it causes, even if another phase lacks room meanwhile. Without
  a car they're counted all night, even once `need_kwh` is met, and with one until it's full.
- Energy is amps times volts at the wall, before any charging losses, rounded down to a watt-hour.

### The car
- Each charger's battery holds `start_kwh` before the night of `first_day`, even if that day is changed.
- A car needs room only on the phases that it uses, and may have more than the charger or the supply.
  The lower of its maximum current and the charger's applies.
- The battery's gain is worked out once a night, from `energy_kwh` as it's shown, in whole watt-hours.
- Charging ends the moment the battery is full, even within an interval, whose `amps` still shows the
  current that ran.
- A night's need is the `driving_kwh` of the day after its date. It can be met with no charging at all,
  and it comes off the battery after every night, gaps included.
- `nights_full` includes the nights on which the car arrived full, and those that were short.

### Missing readings
- A missing reading makes the night a gap even if the charger doesn't use its phase, or the battery was
  already full.
- If two courses after a dropout are equally bad, a car follows the one in which the charger is off at
  the first missing reading where they differ. Without a car, nothing carries over to a later night, so
  the replay isn't as cautious: the delay runs from the first missing reading, and posting the missing
  readings can lower the night's energy.

### Peaks
- A phase has no peaks if it has no load, or if the log is shorter than the window.

### Access
- A study has one key for its logger and one for its homeowner. Each is shown once, and ends when
  it's replaced or revoked, or as soon as its study or its installer's account is deleted.
- Someone else's study answers 404. A charger whose `min_amps` is above its `max_amps` gets its 400
  first, but a car whose `start_kwh` is above its `battery_kwh` gets the 404.
- A homeowner may work out their own car's charge by trying needs.
