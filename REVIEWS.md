# Reviews

## 2027-01-07, at ed98b61

No bug found.

### For the owner to decide
README.md or NOTES.md allows each of these, but each could hurt a user. The worst is first. All were run
with `"steps": [{"step": 1}]`.

1. **A gauge can show a value past its end, even once the source is back inside.** With `never_overstate`,
   `max_error` 3, `min_shown` 0 and `max_shown` 100, the drive 1.2, 0.9, 1.9, 0.9, -0.3, 0.2, 0.5, 0.6 gets
   hysteresis 0.91, and shows -1 for its last four samples. The ticket would have 0 for all four. SPEC.md rules
   that out only for -0.3, and it's rule 5 in NOTES.md that holds the other three. With `never_understate`,
   99.8, 100.3, 99.8, 100.3, 99.6 gets 0.41 and ends on 101, so it tunes away the very flicker that the ticket
   says no driver sees. Both runs exit 0, and neither report says that an end was ignored. Should such an end
   win, be refused, or stay as it is?
2. **`exact_zero` can make flicker at an end.** With `nearest`, `max_error` 5, `min_shown` 5 and `exact_zero`,
   the drive 0.1, 0, 0.1, 0, 0.1 shows 5, 0, 5, 0, 5 with any amount. Without `exact_zero` it would rest on 5.
   Should a readout whose ends leave out 0 be allowed `exact_zero`?
3. **A blank column hides one in another case.** If a trace has a blank `b` and its samples under `B`, it
   doesn't count against the limit of `b`. Nor does one whose heading has a no-break space after the `b`. If
   another trace has `b`, and this one has some other readout, the run exits 0 with just the line "has no
   samples for this readout". The second is the misspelling that README.md warns of, but it can't be seen.
4. **The advice for a breach at an end can't always work.** With `nearest`, `max_error` 2 and `max_shown` 100,
   a source of 103 gets "Use finer steps there, or a looser limit." No finer step can help, and the end isn't
   named. The ticket's own case has this text.
5. **`--csv out > out` loses the report, and exits 0.** The file is empty when it's checked, so it's replaced,
   and only the CSV is left.

### What was tried
- 3,000 random runs against a model in exact fractions that shares no code with the project. They mixed the three
  roundings, up to three steps of a millionth to fifty million, ends, `exact_zero`, ties, sources 1e-15 to either
  side of a threshold, and `--safe`. The reversals, changes, advice, CSV values, exit codes and each "safe up to"
  agreed.
- Odd cells, times and rules: huge exponents, 100,000 digits, the limits of a billion, `null`, repeated fields,
  byte-order marks, line endings, stray quotes, control characters, and a file joined to itself. No panic. An
  exponent in quotes, such as `"1e2"`, is refused in the rules with "isn't valid", though `1e2` and `"100"` are read.
- Files cut short. A cut inside the last number can't be told from a whole file, so `10` of `100.4` is a sample.
- `--csv` through links, hard links, `..`, descriptors and pipes, onto inputs, with a write that fails partway,
  eight runs at once, and piped into the program itself. It destroyed no file but its own exports, unless the
  shell had opened that file as the standard stream that `--csv` named, as with `1<> file`.
- Size: two million rows took 17 s and 280 MB, 5,000 traces 5 s, and a thousand readouts 2 s. A thousand steps
  took 13 s on 100,000 rows.

## 2027-01-07, again, at afb6398

No bug found. This review looked where the one above didn't.

### For the owner to decide
README.md or NOTES.md allows each of these, but each could hurt a user. The worst is first. Unless it says
otherwise, each was run with `nearest`, `max_error` 2 and `"steps": [{"step": 1}]`.

1. **The advice can flicker as badly as ever in a car that uses floats.** The least amount that works often puts
   a sample exactly on a threshold. With steps of 0.1 and `max_error` 0.2, forty samples that alternate 2.3 and
   2.4 get hysteresis 0.05, for one change. README.md's recipe agrees in exact fractions. In 64-bit floats, with
   `round(x)` as `floor(x * 10 + 0.5) / 10`, it changes 39 times, as plain rounding does. So do 41 of the 400 such
   pairs from 0 to 40. Should the recipe say that it needs exact arithmetic, or the advice leave some room?
2. **A full battery can stay on 99, and a flat one on 1.** With `--safe`, and both the span and the ends from 0 to
   100, the drives 97, 98.2, 96.8, 98.2, 99, 100, 100, 100 and 3, 2, 1, 0, 0 get 0.7, and end on 99 and on 1. With
   that amount, no source in the span can move the digits onto either end. `exact_zero` is the cure at 0, but
   there's none at 100. Should a source that reaches an end show that end?
3. **The default amounts can miss the only ones that help.** With `max_error` 1.6, the drives 50, 51.6, 49.35,
   51.6, 49.35 and 50, 51.65 get "use hysteresis 0", and keep all three reversals. A listed 1.15 passes with none,
   but the default amounts go from 1.1 to 1.2. They were settled in an earlier ticket, so this is just their cost.
4. **`--csv` can lose what isn't an export, in two ways.** Both exit 0. A drive that was copied onto the output's
   name while a 68 MB export was being written was replaced. And a file that only begins as an export is replaced
   whole: after `--csv /dev/stdout > x` and `echo notes >> x`, `--csv x` drops the report and the notes.
5. **Ditto marks in a column of notes hide a sample.** Under `time,b,note`, the rows `1,2,"` and `2,50,"` are one
   row of valid CSV, with a line break in its note. So 50 is never scored or checked, and nothing says so.

### What was tried
- 1,000 random readouts on up to three drives, a third of them with `--safe`, each run again with one thing
  changed: the traces in reverse order, one trace given four times, each sample doubled with a blank between,
  everything negated, everything times 1,000, and the advice given back as the `hysteresis` list. The advice
  always agreed, and so did the timelines in the four cases that keep the same rows.
- Arguments: `-`, empty and repeated options, folders, `<(…)`, and a closed or full standard output. File names
  with commas, quotes, line breaks, other scripts, bytes that aren't UTF-8, and a path of 3,500 characters.
- Traces: notes that look like rows, line numbers after blank lines and quoted line breaks, negative and 22-digit
  times, and two readouts that each have the other's name as their `column`.
- `--csv` while busy: SIGINT, SIGTERM, SIGHUP and SIGKILL, a short run during a long one, a trace emptied during
  the write, and a link to a drive under the temporary file's name. The export was always the old one or a whole
  new one. A killed run leaves a hidden `.saving~` file, which the next export to that name clears.
- Size: two million rows of three readouts whose digits nearly always change took 19 s and 850 MB with `--csv`,
  where README.md says about 300 MB. 20,000 columns took 0.2 s, 200,000 listed amounts 2 s, the longest default
  sweep 9 s on 500,000 rows, and `--safe` with 40,000 steps and a loose limit 6 s.
