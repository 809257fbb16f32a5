# Steady Dashboard Digits

Replays sensor traces through display rounding rules, and finds the hysteresis that stops each
readout flickering without breaking its error limit.

    stet build
    tmp/main examples/rules.json examples/commute.csv examples/motorway.csv

It prints a summary for each readout, and then a timeline for each readout and trace. Here is one of each:

    speed (never understates): use hysteresis 0.71 km/h
                 hysteresis  reversals  changes  worst error
      plain               0         81       91          0.9
      steadiest        0.71          2       10          1.7
      Tried 111 amounts on 240 samples, and 102 passed.
      The least that fails is 1.2: it shows 121 for 118.9 at examples/motorway.csv:105 (error 2.1, limit 2).

    Timeline of range in examples/commute.csv
      time  source  driver sees
         0   100.8       100 km
        21    99.9        99 km  holds through 16 plain changes
        54    98.9        98 km  holds through 17 plain changes
        92    97.9        97 km  holds through 15 plain changes

"Plain" is rounding with no hysteresis. A reversal is a change that goes the opposite way to the one
before. The steadiest setting has the fewest reversals, and then the least hysteresis. Changes are
reported, but decide nothing.

- `--safe` recommends only an amount that no drive can break, recorded or not. See below.
- `--trials` also lists every amount that was tried, with its score or the sample that rejected it.
- `--csv FILE` saves every sample with its plain and its shown value, for plotting. It replaces a file
  only if that's empty or begins with the heading line that `--csv` writes, and isn't an input. Any other
  file, named directly or through a link, is left untouched, and counts as bad input.

It exits with 0 if every readout has a setting to use, 1 if one has none, 2 for bad input, and 3 if
it can't write its output.

## A setting that's safe on any drive

An amount that passes on your recordings can still break the limit on the next drive. It's *safe* if no
drive whose sources stay in the readout's `span` breaks the limit with it, wherever that drive starts and
however far it jumps.

    tmp/main --safe examples/rules.json examples/commute.csv examples/motorway.csv

    range (never overstates): use hysteresis 1.5 km
                      hysteresis  reversals  changes  worst error
      plain                    0         60       69          4.9
      steadiest              1.5          0        5          6.4
      steadiest safe         1.5          0        5          6.4
      Tried 196 amounts on 240 samples, and 196 passed.
      Safe for sources from 0 to 800: up to 2.
      from  step  limit  samples  safe up to
         0     1      3       80           2
       100     5      8      121           3
       300    10     15       39           5

The headline, the timelines and the CSV use the steadiest safe amount. The `steadiest` row shows what
safety costs, which here is nothing. `--trials` marks the advice `steadiest safe`, and an amount that only
passes `not safe`.

"Safe up to" is the largest safe amount with at most six places. It's `none` if 0 isn't safe, and `any` if a
billion is. It depends on the rules alone, and takes about 10 ms for a thousand steps, whatever the span. If it's
a number and there's no `hysteresis` list, it's tried too. Each step's row counts only the samples and the errors
at sources of that size, so the row with the least is the one to loosen.

If nothing is safe, the headline says `NO SETTING IS SAFE`, and that readout has no setting to use. With
`--safe`, a readout with no span is bad input, and so is a sample outside its span.

## Rules

    {"readouts": [{
      "name": "range", "unit": "km", "rounding": "never_overstate", "max_error": 3,
      "steps": [{"step": 1}, {"from": 100, "step": 5, "max_error": 8}]
    }]}

| Field | Meaning |
|-|-|
| `name` | The readout, and the trace column that feeds it. Add `column` if that has another name. |
| `unit` | An optional label. |
| `rounding` | `never_overstate` (down), `nearest`, or `never_understate` (up). |
| `exact_zero` | If `true`, a source of exactly 0 shows 0 whatever the hysteresis, as a parked car's speed should. `0.00` and `-0` are 0, and 0.0000000001 isn't. The default is `false`. |
| `steps` | The step for each size, from 0 upward. Each `from` is a multiple of its own step. |
| `max_error` | How far the digits may be from the source. A step's own limit replaces the readout's while the source is of that size. |
| `hysteresis` | An optional list of amounts to try, such as `[0.5, 1]`. 0 is always tried. Without a list, it tries each amount of two significant digits, from about a hundredth of the finest step up to the loosest limit. |
| `span` | The values that the source can take, ends included, such as `{"min": -40, "max": 60}`. `min` has to be less than `max`. Only `--safe` needs it, or uses it. |
| `min_shown`, `max_shown` | Optional ends of the gauge, such as 0 and 100. Digits that would be past an end show that end. Each has to be a value that the steps can show, and `min_shown` has to be less than `max_shown`. |

Numbers in the rules are from 0 to a billion, with at most six places. The ends of a span or a gauge may be as
far below 0.

Plain rounding stops at the ends too, and every score, timeline and "safe up to" goes by the stopped digits. A
source past an end is an ordinary sample, so 100 for 103 is an error of 3. If that's why no setting passes, the
summary suggests a higher `max_shown` or a lower `min_shown`, and not finer steps.

With `nearest`, a source at or past an end shows that end, whatever the hysteresis, so a full battery shows 100
and a flat one 0. The digits leave the end by the usual rule. The other two roundings don't go straight to an end,
since the least noise would take them off it again. They wait for the hysteresis there as anywhere else, so a full
battery that never overstates can stay on 99.

`rounding` and `exact_zero` outrank an end. So an end that can't be kept is bad input, whatever the samples:
- `min_shown` with `never_overstate`, since 0 would overstate -0.3
- `max_shown` with `never_understate`
- a `min_shown` above 0, or a `max_shown` below 0, with `exact_zero`.

## Traces

A trace is a CSV file with a `time` column, in any unit, and a column for each source. A blank cell
means no sample. Values are within a billion of zero, and may have any number of places. Each file is
a separate drive, and one setting has to pass on all of them. Two million rows of three readouts take
about 15 s and 300 MB.

Each row after the header has to be on one line. A trace is refused if a quoted cell runs past the end of its line,
since a note of two lines can't be told from two ditto marks (`"`) that hide a sample. Headings may have line breaks.

A trace is refused if it lacks a readout's column but has an unused heading that differs from it only in
the case of A to Z, such as `Range` for `range`. Any other misspelling can't be told from a drive without
that sensor. That drive then doesn't count against the readout's limit, and the exit code can still be 0,
so look in the summary for "has no samples for this readout".

## Using the result

**The recipe for the car needs exact arithmetic, so don't use floating point.** The advice often puts a sample
exactly on a threshold, where the least rounding error brings the flicker back. In steps of 0.1, forty samples that
alternate 2.3 and 2.4 change the digits once with a hysteresis of 0.05, but 39 times in 64-bit floats.

So count in whole numbers. Choose a unit, such as hundredths, in which the hysteresis, each `step` and `from`, the
ends and every source are all whole. The hysteresis often has more places than the rest. In hundredths, that example
has `h = 5`, `steps = [(0, 10)]`, and sources of 230 and 240. Convert from the decimal digits or the sensor's own
counts, and round nothing: in floats, 2.3 times 100 is just under 230. The integers have to hold the size of a source
plus the hysteresis and a step.

Then call `next_shown` for each sample, with what it last returned, or with `None` at the start of a drive. `h` is the
hysteresis, `steps` has each `from` with its `step`, in order, and an end that isn't set is `None`. This is Python,
and it gives the digits in the CSV's `shown` column, in your unit:

```python
def round_to_grid(x):
    size = abs(x)                                  # the grid below zero mirrors the one above
    for start, step in steps:
        if start <= size:                          # the last of these is the step for this size
            inner = size - size % step
            outer = inner + step
        else:
            outer = min(outer, start)              # where the step changes, its "from" can come first

    if size == inner:
        return x
    if rounding == "never_overstate":
        outward = x < 0                            # down, so -4.5 becomes -5
    elif rounding == "never_understate":
        outward = x > 0                            # up, so -4.5 becomes -4
    else:
        outward = size - inner >= outer - size     # nearest, and a tie goes away from zero

    rounded = outer if outward else inner
    return -rounded if x < 0 else rounded

def next_shown(shown, source):
    if exact_zero and source == 0:
        return 0
    if rounding == "nearest" and min_shown is not None and source <= min_shown:
        return min_shown
    if rounding == "nearest" and max_shown is not None and source >= max_shown:
        return max_shown

    if shown is None:
        shown = round_to_grid(source)
    elif source > shown:
        delay = 0 if rounding == "never_understate" else h
        shown = max(shown, round_to_grid(source - delay))
    else:
        delay = 0 if rounding == "never_overstate" else h
        shown = min(shown, round_to_grid(source + delay))

    if min_shown is not None:
        shown = max(shown, min_shown)
    if max_shown is not None:
        shown = min(shown, max_shown)
    return shown
```

Without `--safe`, the error limit is checked only on the samples that you supply. So include drives in which
each source both rises and falls, such as a recharge.

## What's proved, and what's tested

The rules below are proved for any readout and any samples. `stet prove --list-claims` has the exact statements.
They share three gaps:
- Reading the files is only tested. That includes finding each readout's column, pairing a sample with its
  time, and comparing a source of more than nine places as it was written.
- Of the output, only what's under "The output" is proved, and only before it's escaped, laid out and written.
  So the scores and the "safe up to" amounts are proved to be worked out correctly, but printing them is only
  tested. So are the exit code, and that no readout or trace is left out of the report or the CSV.
- The proofs cover runs that finish. They don't rule out a crash, such as from running out of memory.

The display
- A readout that never overstates is never above its source, one that never understates is never below
  it, and every value is on the step grid for its size.
- A readout with `exact_zero` shows 0 whenever its source is 0.
- The digits are never past `min_shown` or `max_shown`. With `nearest`, a source at or past an end shows that end.
- Digits that would be past an end show that end, and all others are just what they'd be with no ends, for the same
  drive and amount. With `nearest`, that holds until the source reaches an end. After that, each sample between the
  ends moves the digits on by the same rule.
- Wherever the digits turn back in a drive, the source has moved that way by more than the hysteresis
  since their last change. With `exact_zero`, that doesn't hold for a change at a source of 0, or the next one.
  With `nearest`, it doesn't hold for a change straight from one end to the other, if the amount is at least as wide
  as the gauge.
- The digits lag by no more than the hysteresis. Apart from an exact zero, each value is between what plain
  rounding gives for the source minus that amount, and for the source plus it. They can stay that far behind
  for as long as the source rests, unless that's at or past an end with `nearest`.
- With no hysteresis, each value is the closest one permitted, and a tie goes away from zero.

The tuning
- A readout has the rounding, `exact_zero`, ends, steps and limits of its entry in the rules, and is tuned with
  those on the samples in its own column. The amounts rise from 0, and if they're listed, they are just those and 0.
- An amount is rejected exactly when its replay breaks the error limit on some sample, and the first such
  sample is the reason. "The least that fails" is the smallest amount that was tried and rejected.
- A passing amount's reversals, changes and worst error are the true ones for its replays.
- Of the amounts that are tried and pass, none has fewer reversals than the steadiest, and no smaller
  one has as few. Without `--safe`, that one is recommended. So if plain rounding passes and never reverses,
  the advice is 0. An amount that isn't tried may be steadier. If plain rounding fails, so does every
  amount, and nothing is recommended.

With `--safe`
- Each readout has the span of its entry in the rules, and isn't tuned if a sample is outside it.
- No drive that stays in the span breaks the error limit with the recommended amount.
- "Safe up to" is exact: no such drive breaks the limit with that amount, and one does with a millionth more.
  `none` means that 0 isn't safe, and `any` that a billion is. Each step that the span reaches has its own
  amount, which is just as exact.
- Of the safe amounts that are tried, none has fewer reversals than the recommended one, and no smaller one
  has as few. Something is recommended exactly when 0 is safe. Without a list, a "safe up to" that's a
  number is tried.

The output
- The amount after "use hysteresis" is exactly the recommended one.
- A timeline has a row for the first sample and for each change, and no others. A drive in the CSV has
  a row for every sample. Each row has its sample's time and source, and the value from the replay with
  the recommended hysteresis. So that value keeps to the error limit, and to the rules under "The display".
- In those rows, what the driver sees is written exactly, and so is a source of up to nine places. A
  longer source is written to nine, and its last digit may be one out: 99.30000000000001 is 99.300000001.

The files
- A run writes at most one file, the CSV. It first checks that the file is missing, is empty, isn't an ordinary
  file, or begins with the export's heading line. What another program writes there after the check can be lost.
- Standard output and error, such as `--csv /dev/stdout`, are written without that check. That no other name
  skips it is only tested.

Only tested:
- Against a slow model, on generated rules and traces run through the whole command: the exact sample at
  which the digits change, that each cell of a trace becomes the right sample, that every readout and
  trace is reported, the rest of the summary's text, `--trials`, the counts of plain changes, how many
  places are written, and the exit codes 0 and 1. That's with and without ends, and with and without `--safe`,
  where the model follows every drive on a small grid, and covers the table of steps and its counts of samples.
- On generated numbers: that a source with more than nine places compares with the rules as it was written.
- On generated traces: that columns that no readout uses make no difference to the samples, and that
  a source's heading in another case is refused, as is a row that runs over more than one line.
- On generated files and links: that `--csv` does replace an empty file or an export, and how it refuses others.
- By examples: refusing bad input, that `--csv` spares an export that's an input, which amounts the default
  sweep has, and the tables' alignment.
- Under simulated crashes and disk failures: that `--csv` replaces its file whole or not at all.
- By scripts: the direction, grid, error limit and exact zeros in the CSV of a 100,000-row drive, that safe
  amounts pass on it, that `--safe` is quick for the widest span, and that `--csv` writes to a pipe and prints to
  standard output or error.
- By a script that needs Python 3: that the recipe for the car, run just as it's written above, gives the CSV's
  digits on generated rules and drives.
