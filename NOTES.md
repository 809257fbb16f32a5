# Notes

## Open questions about the spec
None.

## Rules that must always hold
1. A readout marked as never overstating is never above its source value, and one marked as never
   understating is never below it.
2. Every displayed value lies on the step grid for its size.
3. Settings that break the error limit on any supplied sample are rejected, and no others are.
4. The settings that I'm told to use are the steadiest of those that were tried and passed: none has
   fewer reversals, and no smaller one has as few. With `--safe`, only the safe ones count.
5. The digits never turn back unless the source has moved back by more than the hysteresis. That gives way
   only for a change that rule 8 makes, for the next change after it, and where rule 13 takes the digits
   straight from one end to the other, with an amount at least as wide as the gauge.
6. The timeline shows what the driver would see with the settings that I'm told to use.
7. `--csv` never destroys the contents of a file that isn't one of its exports, and never overwrites an input.
8. A readout with `exact_zero` shows 0 whenever its source is exactly 0.
9. With `--safe`, no drive that stays in the span can break the error limit with the amount that I'm told
   to use.
10. "Safe up to" is exact: that amount is safe, and a millionth more isn't.
11. The digits are never past an end. An end that rule 1 or 8 could take them past is refused.
12. For the same drive and amount, digits that would be between the ends without them are the same with them.
    With `nearest`, that holds until the source reaches an end. So a readout with no ends is never stopped.
13. With `nearest`, a source at or past an end shows that end, whatever the amount.
14. README.md's recipe for the car, followed as written, gives the CSV's digits.
15. No line after the header is taken for part of another's cell. A row that runs over more than one line is refused.

## Other rules
- A value's size is its distance from zero, so the grid below zero mirrors the one above. Overstating
  is by value: -4 overstates -4.5.
- A readout has one amount of hysteresis, in its own unit, however coarse its steps get.
- An error of exactly the limit passes. A tie in `nearest` goes away from zero.
- A displayed value is written with as many places as its step has.
- A source with more than nine places is compared exactly, but it and its error are printed to nine,
  with an odd last digit, so that they never look like a round number.
- Times are numbers. They may repeat but not go backward, and they only label the timeline.
- A cell that isn't a number, such as NaN, stops the run. So does a repeated heading for the time or a source.
- Columns that no readout uses may have any cells on one line, and any headings but a missing source's in another
  case. A row with no time and no sample is skipped. But the whole file has to be valid CSV in UTF-8, with as many
  cells in each row as in the header.
- A line ends with LF or CR LF. A lone CR is an ordinary character inside quotes, and is refused outside them.
- A heading that the time or another readout uses is never taken for a missing source's in another case.
- A trace may lack some readouts, and the summary says so. A trace with no samples for any readout, or
  a readout with none in any trace, stops the run.
- An unknown or repeated field in the rules, or two readouts with one name, stops the run.
- `"span": null` is a bad span, and not a missing one. Like any number in the rules, an end may be in quotes.
- `min_shown` and `max_shown` may be in quotes too. They needn't be inside the span, or, without
  `exact_zero`, on either side of 0.
- Of several clashes between a readout's ends and its other rules, one is named, and the direction comes first.
- With `--safe`, a readout's span covers only its own samples, even if another readout has the same column.
  Of several samples outside a span, the first is named, going by readout and then by trace.
- `"hysteresis": []` is a list, so `--safe` adds no amount to it.
- A readout with no passing setting, or with no safe one under `--safe`, has no printed timeline, and its
  `shown` column in the CSV is blank.
- `--csv` replaces its file whole or not at all. The heading line has to match to the byte, so an export
  that was saved again with CR LF or a byte-order mark is kept. So is a file that we may not read.
- `--csv /dev/stdout` and `/dev/stderr` (or `/dev/fd/1` and `2`) print, even after `>> log`. Under any other
  name, that log is an ordinary file.
