# Steady Dashboard Digits

Replays sensor traces through display rounding rules, and finds the hysteresis that stops each
readout flickering without breaking its error limit.

    stet build
    tmp/main examples/rules.json examples/commute.csv examples/motorway.csv

It prints a summary for each readout, and then a timeline for each readout and trace. Here is one of each:

    speed (never understates): use hysteresis 0.71 km/h
                 hysteresis  reversals  changes  worst error
      plain               0         81       91          0.9
      steadiest        0.71          2       10          1.7
      Tried 111 amounts on 240 samples, and 102 passed.
      The least that fails is 1.2: it shows 121 for 118.9 at examples/motorway.csv:105 (error 2.1, limit 2).

    Timeline of range in examples/commute.csv
      time  source  driver sees
         0   100.8       100 km
        21    99.9        99 km  holds through 16 plain changes
        54    98.9        98 km  holds through 17 plain changes
        92    97.9        97 km  holds through 15 plain changes

"Plain" is rounding with no hysteresis. A reversal is a change that goes the opposite way to the one
before. The steadiest setting has the fewest reversals, then the fewest changes, then the least hysteresis.

- `--trials` also lists every amount that was tried, with its score or the sample that rejected it.
- `--csv FILE` saves every sample with its plain and its shown value, for plotting.

It exits with 0 if every readout has a passing setting, 1 if one has none, 2 for bad input, and 3 if
it can't write its output.

## Rules

    {"readouts": [{
      "name": "range", "unit": "km", "rounding": "never_overstate", "max_error": 3,
      "steps": [{"step": 1}, {"from": 100, "step": 5, "max_error": 8}]
    }]}

| Field | Meaning |
|-|-|
| `name` | The readout, and the trace column that feeds it. Add `column` if that has another name. |
| `unit` | An optional label. |
| `rounding` | `never_overstate` (down), `nearest`, or `never_understate` (up). |
| `steps` | The step for each size, from 0 upward. Each `from` is a multiple of its own step. |
| `max_error` | How far the digits may be from the source. A step's own limit replaces the readout's while the source is of that size. |
| `hysteresis` | An optional list of amounts to try, such as `[0.5, 1]`. 0 is always tried. Without a list, it tries each amount of two significant digits, from about a hundredth of the finest step up to the loosest limit. |

Numbers in the rules are from 0 to a billion, with at most six places.

## Traces

A trace is a CSV file with a `time` column, in any unit, and a column for each source. A blank cell
means no sample. Values are within a billion of zero, and may have any number of places. Each file is
a separate drive, and one setting has to pass on all of them. Two million rows of three readouts take
about 15 s and 300 MB.

## Using the result

To get the same digits in the car, round the first sample plainly. For each later one, with hysteresis `h`:

    if source > shown:  shown = max(shown, round(source - h))    # h is 0 here for never_understate
    else:               shown = min(shown, round(source + h))    # h is 0 here for never_overstate

The error limit is checked only on the samples that you supply. So include drives in which each source
both rises and falls, such as a recharge.

## What's proved, and what's tested

Proved, for any rules and samples once they've been read:
- In a replay, a readout that never overstates is never above its source, one that never understates is
  never below it, and every value is on the step grid for its size.
- An amount is rejected exactly when its replay breaks the error limit on some sample.
- If any amount that's tried passes, a passing one is recommended, and none that passes has a steadier score.
- If a sample changes the digits, another can change them back only if the source has come back by
  more than the hysteresis.
- With no hysteresis, each value is the closest one permitted.

Only tested: the exact moment at which the digits change and the counts in a score (both against a slow
model), reading the rules and traces, the default amounts, and printing the report and the CSV. A script
also checks the CSV of a 100,000-row drive for direction, grid and error limit.
