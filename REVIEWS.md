# Reviews

## 2027-01-07, at ed98b61

No bug found.

### For the owner to decide
README.md or NOTES.md allows each of these, but each could hurt a user. The worst is first. All were run
with `"steps": [{"step": 1}]`.

1. **A gauge can show a value past its end, even once the source is back inside.** With `never_overstate`,
   `max_error` 3, `min_shown` 0 and `max_shown` 100, the drive 1.2, 0.9, 1.9, 0.9, -0.3, 0.2, 0.5, 0.6 gets
   hysteresis 0.91, and shows -1 for its last four samples. The ticket would have 0 for all four. SPEC.md rules
   that out only for -0.3, and it's rule 5 in NOTES.md that holds the other three. With `never_understate`,
   99.8, 100.3, 99.8, 100.3, 99.6 gets 0.41 and ends on 101, so it tunes away the very flicker that the ticket
   says no driver sees. Both runs exit 0, and neither report says that an end was ignored. Should such an end
   win, be refused, or stay as it is?
2. **`exact_zero` can make flicker at an end.** With `nearest`, `max_error` 5, `min_shown` 5 and `exact_zero`,
   the drive 0.1, 0, 0.1, 0, 0.1 shows 5, 0, 5, 0, 5 with any amount. Without `exact_zero` it would rest on 5.
   Should a readout whose ends leave out 0 be allowed `exact_zero`?
3. **A blank column hides one in another case.** If a trace has a blank `b` and its samples under `B`, it
   doesn't count against the limit of `b`. Nor does one whose heading has a no-break space after the `b`. If
   another trace has `b`, and this one has some other readout, the run exits 0 with just the line "has no
   samples for this readout". The second is the misspelling that README.md warns of, but it can't be seen.
4. **The advice for a breach at an end can't always work.** With `nearest`, `max_error` 2 and `max_shown` 100,
   a source of 103 gets "Use finer steps there, or a looser limit." No finer step can help, and the end isn't
   named. The ticket's own case has this text.
5. **`--csv out > out` loses the report, and exits 0.** The file is empty when it's checked, so it's replaced,
   and only the CSV is left.

### What was tried
- 3,000 random runs against a model in exact fractions that shares no code with the project. They mixed the three
  roundings, up to three steps of a millionth to fifty million, ends, `exact_zero`, ties, sources 1e-15 to either
  side of a threshold, and `--safe`. The reversals, changes, advice, CSV values, exit codes and each "safe up to"
  agreed.
- Odd cells, times and rules: huge exponents, 100,000 digits, the limits of a billion, `null`, repeated fields,
  byte-order marks, line endings, stray quotes, control characters, and a file joined to itself. No panic. An
  exponent in quotes, such as `"1e2"`, is refused in the rules with "isn't valid", though `1e2` and `"100"` are read.
- Files cut short. A cut inside the last number can't be told from a whole file, so `10` of `100.4` is a sample.
- `--csv` through links, hard links, `..`, descriptors and pipes, onto inputs, with a write that fails partway,
  eight runs at once, and piped into the program itself. It destroyed no file but its own exports, unless the
  shell had opened that file as the standard stream that `--csv` named, as with `1<> file`.
- Size: two million rows took 17 s and 280 MB, 5,000 traces 5 s, and a thousand readouts 2 s. A thousand steps
  took 13 s on 100,000 rows.
