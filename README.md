# Steady Dashboard Digits

This command is for engineers who decide how a car's dashboard shows its numbers. A remaining range looks broken
when it flips between 99 and 100 every second, and that's what plain rounding does to a noisy sensor.

The usual cure is to make the sensor's value move a little further before the digits change. That extra movement is
called *hysteresis*. With too little the digits still flicker, and with too much they stray from the truth.

You supply the rules for each *readout*, which is one number on the dashboard. You also supply *traces*, which are
recordings of its true value, or *source*. The command replays the traces with many amounts of hysteresis, and tells
you the steadiest amount that keeps the digits within your error limit.

## A first run

The rules in examples/range.json describe one readout. It never shows more range than there is. Below 100 km it
counts in steps of 1 and may be 1.5 km out, and from 100 km it counts in steps of 5 and may be 6 km out.

    {"readouts": [{
      "name": "range", "unit": "km", "rounding": "never_overstate", "max_error": 1.5,
      "steps": [{"step": 1}, {"from": 100, "step": 5, "max_error": 6}]
    }]}

The trace in examples/city.csv wobbles around 100 km, and then around 99 km.

    time,range
    0,100.3
    1,99.8
    2,100.1
    3,99.6
    4,100.2
    5,98.9
    6,99.1
    7,98.7

Build the program, and give it the rules and then one or more traces.

    stet build
    tmp/main examples/range.json examples/city.csv

It prints a summary for each readout, and then a timeline for each readout and trace.

    range (never overstates): use hysteresis 0.21 km
                 hysteresis  reversals  changes  worst error
      plain               0          6        7          0.9
      steadiest        0.21          0        2          1.2
      Tried 151 amounts on 8 samples, and 151 passed.

    Timeline of range in examples/city.csv
      time  source  driver sees
         0   100.3       100 km
         1    99.8        99 km  holds through 3 plain changes
         5    98.9        98 km  holds through 2 plain changes

The first line is the advice. The table compares it with `plain` rounding, which has no hysteresis. A *reversal* is
a change of the digits that goes the opposite way to the one before, so reversals measure flicker. The `steadiest`
amount has the fewest reversals, and then the least hysteresis. The count of changes decides nothing. An amount
*passes* if it keeps to the error limit on every sample. The timeline shows what the driver would see with the advice,
and has a row for the first sample and for each change.

There are three options:
- `--safe` recommends only an amount that keeps to the error limit on drives that you haven't recorded too.
  [It has its own section.](#a-setting-thats-safe-on-any-drive)
- `--trials` also lists every amount that was tried, with its score or the sample that rejected it.
- `--csv FILE` saves every sample with its plain and its shown value, for plotting. It replaces a file whole or not
  at all, and only if that file is empty or begins with the heading line that `--csv` writes, and isn't an input. Any
  other file, named directly or through a link, is left untouched, and counts as bad input.

The command exits with 0 if every readout has a setting to use, 1 if one has none, 2 for bad input, and 3 if
it can't write its output.

## Rules

The rules file is JSON, and has a list of `readouts` with these fields. examples/rules.json has three readouts.

| Field | Meaning |
|-|-|
| `name` | This names the readout, and the trace column that feeds it. Add `column` if that has another name. |
| `unit` | This optional label is printed after the digits. |
| `rounding` | `never_overstate` rounds down, so -4.5 becomes -5, and `never_understate` rounds up. `nearest` takes the closer value, and a tie goes away from zero. |
| `exact_zero` | If `true`, a source of exactly 0 shows 0 whatever the hysteresis, as a parked car's speed should. `0.00` and `-0` are 0, and 0.0000000001 isn't. The default is `false`. |
| `steps` | The digits are a multiple of the `step` for their size, which is their distance from zero. Each step starts at its `from`, which has to be a multiple of it. The first starts at 0. |
| `max_error` | The error limit is how far the digits may be from the source. A step's own limit replaces the readout's while the source is of that size. |
| `hysteresis` | You may list the amounts to try, such as `[0.5, 1]`. 0 is always tried. Without a list, the command tries each amount of two significant digits, from about a hundredth of the finest step up to the loosest limit. |
| `span` | This gives the values that the source can take, both bounds included, such as `{"min": -40, "max": 60}`. `min` has to be less than `max`. Only `--safe` needs it, or uses it. |
| `min_shown`, `max_shown` | These are the optional *ends* of the gauge, such as 0 and 100. Digits that would be past an end show that end. Each has to be a value that the steps can show, and `min_shown` has to be less than `max_shown`. |

Numbers in the rules are from 0 to a billion, with at most six places. The ends of a span or a gauge may be as
far below 0.

### The ends of a gauge

Plain rounding stops at the ends too, and every score, timeline and safe amount goes by the stopped digits. A
source past an end is an ordinary sample, so 100 for 103 is an error of 3. If that's why no setting passes, the
summary suggests a higher `max_shown` or a lower `min_shown`, and not finer steps.

With `nearest`, a source at or past an end shows that end, whatever the hysteresis, so a full battery shows 100
and a flat one 0. The digits leave the end by the usual rule. The other two roundings don't go straight to an end,
since the least noise would take them off it again. They wait for the hysteresis there as anywhere else, so a full
battery that never overstates can stay on 99.

`rounding` and `exact_zero` outrank an end. So an end that can't be kept is bad input, whatever the samples:
- `min_shown` with `never_overstate`, since 0 would overstate -0.3
- `max_shown` with `never_understate`
- a `min_shown` above 0, or a `max_shown` below 0, with `exact_zero`.

## Traces

A trace is a CSV file with a `time` column, in any unit, and a column for each source. A blank cell
means no sample. Values are within a billion of zero, and are compared exactly, however many places they have.
Each file is a separate drive, and one setting has to pass on all of them.

With `--safe` and `--csv`, two million rows of three readouts take 10 to 20 s and about 360 MB. A longer timeline
needs more memory: when the digits nearly always changed, they took 860 to 900 MB.

Each row after the header has to be on one line. A trace is refused if a quoted cell runs past the end of its line,
since a note of two lines can't be told from two ditto marks (`"`) that hide a sample. A heading may have line breaks,
though. So a stray quote that opens a heading hides the lines up to the next quote, and their samples can be lost
with no warning.

A trace is refused if it lacks a readout's column but has an unused heading that differs from it only in
the case of A to Z, such as `Range` for `range`. Any other misspelling can't be told from a drive without
that sensor. That drive then doesn't count against the readout's limit, and the exit code can still be 0,
so look in the summary for "has no samples for this readout".

## A setting that's safe on any drive

An amount that passes on your recordings can still break the limit on the next drive. It's *safe* if no
drive whose sources stay in the readout's `span` breaks the limit with it, wherever that drive starts and
however far it jumps.

    tmp/main --safe examples/rules.json examples/commute.csv examples/motorway.csv

The report begins with the summary for range.

    range (never overstates): use hysteresis 1.5 km
                      hysteresis  reversals  changes  worst error
      plain                    0         60       69          4.9
      steadiest              1.5          0        5          6.4
      steadiest safe         1.5          0        5          6.4
      Tried 196 amounts on 240 samples, and 196 passed.
      Safe for sources from 0 to 800: up to 2.
      from  step  limit  samples  safe up to
         0     1      3       80           2
       100     5      8      121           3
       300    10     15       39           5

The headline, the timelines and the CSV use the steadiest safe amount. The `steadiest` row shows what
safety costs, which here is nothing. `--trials` marks the advice `steadiest safe`, and an amount that only
passes `not safe`.

"Safe up to" is the largest safe amount with at most six places. It's `none` if 0 isn't safe, and `any` if a
billion is. It depends on the rules alone, and takes about 10 ms for a thousand steps, whatever the span. If it's
a number and there's no `hysteresis` list, it's tried too. Each step's row counts only the samples and the errors
at sources of that size, so the row with the least is the one to loosen.

If nothing is safe, the headline says `NO SETTING IS SAFE`, and that readout has no setting to use. With
`--safe`, a readout with no span is bad input, and so is a sample outside its span.

## Using the result

To show the same digits in the car, follow the recipe below with the advised amount.

**The recipe for the car needs exact arithmetic, so don't use floating point.** The advice often puts a sample
exactly on a threshold, where the least rounding error brings the flicker back. In steps of 0.1, forty samples that
alternate 2.3 and 2.4 change the digits once with a hysteresis of 0.05, but 39 times in 64-bit floats.

So count in whole numbers. Choose a unit, such as hundredths, in which the hysteresis, each `step` and `from`, the
ends and every source are all whole. The hysteresis often has more places than the rest. In hundredths, that example
has `h = 5`, `steps = [(0, 10)]`, and sources of 230 and 240. Convert from the decimal digits or the sensor's own
counts, and round nothing: in floats, 2.3 times 100 is just under 230. The integers have to hold the size of a source
plus the hysteresis and a step.

Then call `next_shown` for each sample, with what it last returned, or with `None` at the start of a drive. `h` is the
hysteresis, `steps` has each `from` with its `step`, in order, and an end that isn't set is `None`. This is Python,
and it gives the digits in the CSV's `shown` column, in your unit:

```python
def round_to_grid(x):
    size = abs(x)                                  # the grid below zero mirrors the one above
    for start, step in steps:
        if start <= size:                          # the last of these is the step for this size
            inner = size - size % step
            outer = inner + step
        else:
            outer = min(outer, start)              # where the step changes, its "from" can come first

    if size == inner:
        return x
    if rounding == "never_overstate":
        outward = x < 0                            # down, so -4.5 becomes -5
    elif rounding == "never_understate":
        outward = x > 0                            # up, so -4.5 becomes -4
    else:
        outward = size - inner >= outer - size     # nearest, and a tie goes away from zero

    rounded = outer if outward else inner
    return -rounded if x < 0 else rounded

def next_shown(shown, source):
    if exact_zero and source == 0:
        return 0
    if rounding == "nearest" and min_shown is not None and source <= min_shown:
        return min_shown
    if rounding == "nearest" and max_shown is not None and source >= max_shown:
        return max_shown

    if shown is None:
        shown = round_to_grid(source)
    elif source > shown:
        delay = 0 if rounding == "never_understate" else h
        shown = max(shown, round_to_grid(source - delay))
    else:
        delay = 0 if rounding == "never_overstate" else h
        shown = min(shown, round_to_grid(source + delay))

    if min_shown is not None:
        shown = max(shown, min_shown)
    if max_shown is not None:
        shown = min(shown, max_shown)
    return shown
```

Without `--safe`, the error limit is checked only on the samples that you supply. So include drives in which
each source both rises and falls, such as a recharge.

## What's proved, and what's tested

These rules are proved for any readout and any samples, in a run that finishes. The proofs don't rule out a crash,
such as from running out of memory. `stet prove --list-claims` has the exact statements.

- **The digits keep to the rules.** They're a multiple of the step for their size, on the permitted side of the
  source, and never past an end. With `exact_zero`, a source of 0 shows 0. With `nearest`, a source at or past an end
  shows that end. Until that happens, the ends do no more than stop the digits.
- **The digits follow the source.** Plain rounding shows the closest permitted value. With hysteresis, they lag it
  by no more than that amount of the source's movement, though they can stay that far behind while the source rests.
- **Noise can't undo a change.** The digits turn back only if the source has moved back by more than the hysteresis
  since their last change. The exceptions are a change at an exact zero, the next change after it, and with
  `nearest`, a jump from one end to the other with an amount at least as wide as the gauge.
- **The advice is the steadiest amount that was tried and passed.** An amount is rejected exactly when it breaks the
  error limit on some sample, and the scores of the others are right. An amount that isn't tried may be steadier.
- **With `--safe`, the advice is the steadiest safe amount that was tried.** No drive that stays in the span breaks
  the limit with it. Each "safe up to" amount is exact: it's safe, and a millionth more isn't.
- **The output matches the advice.** The amount after "use hysteresis" is the advised one. A timeline has a row for
  the first sample and each change in the replay with that amount, and a drive in the CSV has one for every sample.
  Their digits are written exactly, and so is a source of up to nine places.
- **A run writes at most one file, the CSV.** Unless that's standard output or error, it first checks that the file is
  missing, is empty, isn't an ordinary file, or begins with the export's heading line. What another program writes
  there after the check can be lost.

The rest is only tested:

- **Reading the files** is tested by examples and on generated input. That includes finding each readout's column,
  pairing samples with their times, comparing sources of more than nine places, and refusing bad input.
- **The whole command** is compared with a slow, separate model, on generated rules and traces. That covers the exact
  sample at which the digits change, the printed scores and safe amounts, the rest of the report's text, the exit
  codes 0 and 1, and that no readout or trace is left out. Examples cover escaping, layout, the other exit codes, and
  which amounts are tried by default.
- **Saving the CSV** is tested with links, pipes, simulated crashes and disk failures. That includes sparing an input,
  replacing a file whole or not at all, and which names count as standard output or error.
- **The recipe for the car** is run just as it's written above, and compared with the CSV on generated rules and drives.

To check all of this, run `stet prove --thorough` and then `stet test --thorough --scripts`. The scripts need Python 3,
and also check the built program on a drive of 100,000 rows.
