# Notes

## Open questions
SPEC.md is a short brief. These are the readings that were chosen, and each changes the numbers.

- **When does the restart delay begin?** When the charger stops. Some chargers instead wait until
  there has been room for that long, and they would deliver less than the replay says.
- **Does the car stop once it has what it needs?** No. It takes all that fits until it leaves, so
  that chargers can be told apart on good nights too. Interruptions are counted for the whole night.
- **What is a sustained peak?** The highest average on one phase over a window of a chosen length.
  A missing reading counts as 0 A, so a dropped reading can't hide a peak, and the peak says so.
- **What if the house alone is over the limit on a phase that the charger isn't wired to?** The
  charger carries on, since it adds nothing there.
- **Is a reading an average or a maximum?** The replay takes it as the load for its whole interval.
  A logger that averages can hide shorter surges. Negative currents, as from solar panels, are refused.

## Rules that must always hold
1. The charger never pushes any phase of my supply over the limit, and spare current on one phase
   never makes up for another.
2. The charger never runs below its minimum current or above its maximum, and never restarts before
   its delay is over.
3. A night with a gap in the log is never counted as one that met my driving needs.
4. A peak is never missed because it straddles the hour.
5. A load that the logger was told is saved is never lost or lowered, until I delete the study.
6. Nobody sees or changes my study but me. Its logger can only add readings, and its homeowner can
   only see the summary.
