# Notes

## Open questions about the spec
None.

## Rules that must always hold
1. A readout marked as never overstating is never above its source value, and one marked as never
   understating is never below it.
2. Every displayed value lies on the step grid for its size.
3. A readout with `exact_zero` shows 0 whenever its source is exactly 0.
4. The digits are never past an end of the gauge, and an end that rule 1 or 3 could take them past is refused.
   With `nearest`, a source at or past an end shows that end, whatever the amount. Until that happens in a drive,
   and always with the other roundings, digits that would be between the ends without them are the same with them.
5. The digits never turn back unless the source has moved back by more than the hysteresis. That gives way
   only for a change that rule 3 makes, for the next change after it, and where rule 4 takes the digits
   straight from one end to the other, with an amount at least as wide as the gauge.
6. Settings that break the error limit on any supplied sample are rejected, and no others are.
7. The advice is the steadiest of the amounts that were tried and passed: none has fewer reversals, and no
   smaller one has as few. With `--safe`, only the safe ones count, so no drive that stays in the span can break
   the error limit with the advice.
8. "Safe up to" is exact: that amount is safe, and a millionth more isn't.
9. The timeline shows what the driver would see with the advice.
10. README.md's recipe for the car, followed as written, gives the CSV's digits.
11. `--csv` never destroys the contents of a file that isn't one of its exports, and never overwrites an input.
12. No line after the header is taken for part of another's cell. A row that runs over more than one line is refused.

## Other rules
The rules file
- An unknown or repeated field, or two readouts with one name, stops the run.
- Any number may be in quotes.
- `"span": null` is a bad span, and not a missing one.
- `"hysteresis": []` is a list, so `--safe` adds no amount to it.
- `min_shown` and `max_shown` needn't be inside the span, or, without `exact_zero`, on either side of 0.
- Of several clashes between a readout's ends and its other rules, one is named, and the direction comes first.

Traces
- Times are numbers. They may repeat but not go backward, and they only label the timeline.
- A cell that isn't a number, such as NaN, stops the run. So does a repeated heading for the time or a source.
- Columns that no readout uses may have any cells on one line, and repeated headings. But the whole file has to be
  valid CSV in UTF-8, with as many cells in each row as in the header.
- A row with no time and no sample is skipped.
- A line ends with LF or CR LF. A lone CR is an ordinary character inside quotes, and is refused outside them.
- A heading that the time or another readout uses is never taken for a missing source's in another case.
- A trace with no samples for any readout, or a readout with none in any trace, stops the run.
- With `--safe`, a readout's span covers only its own samples, even if another readout has the same column.
  Of several samples outside a span, the first is named, going by readout and then by trace.

Tuning and output
- A readout has one amount of hysteresis, in its own unit, however coarse its steps get.
- An error of exactly the limit passes.
- A displayed value is written with as many places as its step has.
- A source with more than nine places, and its error, are printed to nine with an odd last digit, so that they
  never look like a round number.
- A readout with no setting to use has no printed timeline, and its `shown` column in the CSV is blank.
- For `--csv` to replace a file, the heading line has to match to the byte. So an export that was saved again with
  CR LF or a byte-order mark is kept, and so is a file that the program may not read.
- `--csv /dev/stdout` and `/dev/stderr` (or `/dev/fd/1` and `2`) print, even after `>> log`. Under any other
  name, that log is an ordinary file.
