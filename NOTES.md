# Notes

## Open questions about the spec
- **Is "never overstating" a mark beside the rounding direction, or one of the directions?** Here it
  is one of them, and the direction binds the hysteresis too. So a readout can't round down and yet
  linger above a falling source.
- **What is "steadiest"?** Here it is the fewest reversals (a change in the opposite direction to the
  change before it, as in 99, 100, 99), then the fewest changes, then the least hysteresis.
- **Should hysteresis grow with the step?** Here each readout gets one amount, in its own unit, since
  a sensor's noise doesn't grow when the display gets coarser.
- **Should a source of exactly 0 always show 0?** Here it gets no special treatment, so a speed that
  never understates can rest at 1 in a parked car, if the error limit allows that.

## Rules that must always hold
1. A readout marked as never overstating is never above its source value, and one marked as never
   understating is never below it.
2. Every displayed value lies on the step grid for its size.
3. Settings that break the error limit on any supplied sample are rejected, and no others are.
4. The settings that I'm told to use are the steadiest of those that were tried and passed.
5. The digits never turn back unless the source has moved back by more than the hysteresis.
6. The timeline shows what the driver would see with the settings that I'm told to use.

## Other rules
- A value's size is its distance from zero, so the grid below zero mirrors the one above. Overstating
  is by value: -4 overstates -4.5.
- An error of exactly the limit passes. A tie in `nearest` goes away from zero.
- A displayed value is written with as many places as its step has.
- A source with more than nine places is compared exactly, but it and its error are printed to nine.
- Times are numbers. They may repeat but not go backward, and they only label the timeline.
- A cell that isn't a number, such as NaN, stops the run. So does a repeated heading for the time or a source.
- Columns that no readout uses may have any headings and cells, and a row with no time and no sample is
  skipped. But the whole file has to be valid CSV in UTF-8, with as many cells in each row as in the header.
- A trace may lack some readouts, and the summary says so. A trace with no samples for any readout, or
  a readout with none in any trace, stops the run.
- An unknown or repeated field in the rules, or two readouts with one name, stops the run.
- A readout with no passing setting has no printed timeline, and its `shown` column in the CSV is blank.
- `--csv` replaces its file whole or not at all, and refuses to overwrite an input.
