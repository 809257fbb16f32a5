// A generated run of the whole command: its input files, and the slow model's output for them.
//
// The model counts in quarters of a unit. So steps have from no places to two, and floats can write
// every number exactly, without the program's own formatting.
import ./amount { Distance, Source }
import ./display { Display }
import ./ends { Ends }
import ./grid { Band, Grid, Rounding }
import ./small { GridPlan, Value }
import ./tuning { Breach, Choice, Score, Trial }

// Sources drift a little at a time, so that they flicker and hysteresis has something to do.
type Move = Int where -5 <= it <= 5

pub data ReadoutPlan {
  grid: GridPlan,
  rounding: Rounding,
  exact_zero: Bool,
  is_loose: Bool,
  listed: List<small.Hysteresis>,
  room: (small.Hysteresis, small.Hysteresis),  // How far the span goes below and above the samples.
  inset: (Move?, Move?),  // How far inside the lowest and the highest sample the gauge ends.
} where listed.size <= 5

// A move of none is a blank cell.
pub data TracePlan { start: Value, moves: List<(Move?, Move?)> } where moves.size <= 24

pub data Plan { range: ReadoutPlan, speed: ReadoutPlan, first: TracePlan, rest: List<TracePlan> }
  where rest.size <= 2

data Sample { row: Int, source: Value }

data ModelReadout {
  name: Text,
  unit: Text,
  display: Display,
  listed: List<small.Hysteresis>,
  drives: List<List<Sample>>,
  trials: List<Trial>,
  steadiest: Choice?,
  span: (Int, Int),
  safety: List<StepSafety>?,  // This is none without `--safe`.
}

// What's safe is counted in 32nds of a unit, and `most` is the last even one that is: see
// `safe_text`. It's -2 if 0 isn't safe.
data StepSafety { band: Band, most: Int }

const per_quarter = 8

// This is so much more than any span that the digits are never moved by an amount.
const endless = 256 * per_quarter

pub type Rehearsal { readouts: List<ModelReadout>, row_counts: List<Int> }

// A trace needs a sample of some readout, and a readout needs one in some trace. So range has one
// in each trace's first row, and speed in the first trace's.
pub fn Rehearsal.new(plan: Plan, is_safe: Bool) -> Rehearsal {
  traces = [plan.first] + plan.rest
  var ranges = List<List<Sample>>(), speeds = List<List<Sample>>()
  for index, trace in traces {
    ranges.push(walk(trace.start, [some(Move(0))] + trace.moves.map(moves => moves.0)))
    first: Move? = if index == 0 { 0 } else { none }
    speeds.push(walk(-trace.start, [first] + trace.moves.map(moves => moves.1)))
  }

  Rehearsal {
    readouts: [
      model_readout("range", "km", plan.range, ranges, is_safe),
      model_readout("speed", "", plan.speed, speeds, is_safe),
    ],
    row_counts: traces.map(trace => trace.moves.size + 1),
  }
}

fn walk(start: Value, moves: [Move?]) -> List<Sample> {
  var samples = List<Sample>(), source = start
  for row, cell in moves {
    move = cell else continue
    source = (source + move).clamp(-40, 40)
    samples.push(Sample { row, source })
  }

  samples
}

fn sources_of(samples: [Sample]) -> List<Value> { samples.map(sample => sample.source) }

fn model_readout(
  name: Str,
  unit: Str,
  plan: ReadoutPlan,
  drives: [List<Sample>],
  is_safe: Bool,
) -> ModelReadout {
  sources = drives.flat_map(drive => sources_of(drive)).sorted()
  ends = small.EndsPlan {
    low: plan.inset.0.map(inset => Value((sources[0] + inset).clamp(-40, 40))),
    high: plan.inset.1.map(inset => Value((sources[sources.size - 1] - inset).clamp(-40, 40))),
  }

  grid = plan.grid.grid(plan.is_loose)
  display = ends.fit(Display { grid, rounding: plan.rounding, exact_zero: plan.exact_zero })
  amounts = List.filled_by(13, i => Distance(i)).filter(each => each == 0 or plan.listed.has(each))
  trials = small.model_trials(display, drives.map(drive => sources_of(drive)), amounts)
  span = (sources[0] - plan.room.0, sources[sources.size - 1] + plan.room.1 + 1)
  ModelReadout {
    name,
    unit,
    display,
    listed: plan.listed,
    drives,
    trials,
    steadiest: small.model_choice(trials),
    span,
    safety: if is_safe { model_safety(display, span) } else { none },
  }
}

// Follows every drive of 32nds, so that there are sources between all the amounts that are tried.
fn model_safety(display: Display, span: (Int, Int)) -> List<StepSafety> {
  bands = display.grid.bands.map(band => Band {
    from: band.from * per_quarter,
    step: band.step * per_quarter,
    max_error: band.max_error * per_quarter,
  })

  fine = Display {
    ..display,
    grid: Grid { bands },
    ends: Ends {
      min_shown: display.ends.min_shown.map(end => Source(end * per_quarter)),
      max_shown: display.ends.max_shown.map(end => Source(end * per_quarter)),
    },
  }

  values = small.values_of(display.grid).map(value => value * per_quarter)
  sources = List.filled_by((span.1 - span.0) * per_quarter + 1, i => span.0 * per_quarter + i)
  amounts = List.filled_by(endless / 2 + 1, i => 2 * i)
  var steps = List<StepSafety>()
  for index, band in bands {
    if not sources.any(source => small.band_for(fine.grid, source) == band) { continue }
    safe_count = amounts.partition_point(hysteresis => {
      not small.model_broken_bands(fine, values, sources, hysteresis).has(band.from)
    })

    steps.push(StepSafety { band: display.grid.bands[index], most: 2 * (safe_count - 1) })
  }

  steps
}

// Every threshold is a whole number of eighths. So if a safe amount is halfway between two, then
// every amount short of the next is safe too.
fn safe_text(most: Int) -> Text {
  if most < 0 { return "none" }
  if most == endless { return "any" }
  if most % 4 == 0 { "{F64(most) / 32}" } else { (F64(most + 2) / 32 - 0.000001).to_fixed(6) }
}

fn ModelReadout.is_safe(self, hysteresis: Int) -> Bool {
  (@safety else []).all(step => hysteresis * per_quarter <= step.most)
}

fn ModelReadout.advice(self) -> Choice? {
  small.model_choice(@trials.filter(trial => @is_safe(trial.hysteresis)))
}

fn number(quarters: Int) -> Text { "{F64(quarters) / 4}" }

fn ModelReadout.digits(self, shown: Int) -> Text {
  step = small.band_for(@display.grid, shown).step
  (F64(shown) / 4).to_fixed(if step % 4 == 0 { 0 } else if step % 2 == 0 { 1 } else { 2 })
}

fn ModelReadout.replay(self, drive: Size, hysteresis: Int) -> List<Int> {
  small.model_replay(@display, sources_of(@drives[drive]), hysteresis)
}

fn trace_name(drive: Size) -> Text { "drive{drive}.csv" }

// A time differs from its row's index and line number, and between traces.
fn time_at(drive: Size, row: Int) -> Int { 1000 * drive + 10 * row + 5 }

fn ModelReadout.rules(self) -> Text {
  steps = @display.grid.bands.map(band => {
    "\{\"from\": {number(band.from)}, \"step\": {number(band.step)},"
      + " \"max_error\": {number(band.max_error)}}"
  })

  var ends = ""
  if @display.ends.min_shown is some(end) { ends += " \"min_shown\": {number(end)}," }
  if @display.ends.max_shown is some(end) { ends += " \"max_shown\": {number(end)}," }

  "\{\"name\": \"{@name}\", \"unit\": \"{@unit}\", \"rounding\": \"{@display.rounding.name}\","
    + " \"exact_zero\": {@display.exact_zero}, \"steps\": [{steps.join(", ")}],"
    + ends
    + " \"span\": \{\"min\": {number(@span.0)}, \"max\": {number(@span.1)}},"
    + " \"hysteresis\": [{@listed.map(each => number(each)).join(", ")}]}"
}

pub fn Rehearsal.rules_file(self) -> Text {
  "\{\"readouts\": [{@readouts.map(readout => readout.rules()).join(", ")}]}"
}

// Returns each trace's name and text. Its columns aren't in the order of the readouts.
pub fn Rehearsal.trace_files(self) -> List<(Text, Text)> {
  List.filled_by(@row_counts.size, drive => {
    var text = "speed,time,range\n"
    for row in 0..@row_counts[drive] {
      cells = @readouts.map(readout => {
        sample = readout.drives[drive].first_where(each => each.row == row) else return ""
        number(sample.source)
      })

      text += "{cells[1]},{time_at(drive, row)},{cells[0]}\n"
    }

    (trace_name(drive), text)
  })
}

pub fn Rehearsal.exit_code(self) -> u8 {
  if @readouts.any(readout => readout.advice() is none) { 1 } else { 0 }
}

pub fn Rehearsal.csv(self) -> Text {
  var text = "readout,trace,time,source,plain,shown\n"
  for readout in @readouts {
    for drive, samples in readout.drives {
      plain = readout.replay(drive, 0)
      tuned = readout.advice().map(advice => readout.replay(drive, advice.hysteresis))
      for i, sample in samples {
        shown = if tuned is some(timeline) { readout.digits(timeline[i]) } else { "" }
        text += "{readout.name},{trace_name(drive)},{time_at(drive, sample.row)},"
          + "{number(sample.source)},{readout.digits(plain[i])},{shown}\n"
      }
    }
  }

  text
}

fn ModelReadout.breach_text(self, breach: Breach) -> Text {
  sample = @drives[breach.drive][breach.sample]
  error = (breach.shown - sample.source).abs()
  limit = small.band_for(@display.grid, sample.source).max_error
  "shows {@digits(breach.shown)} for {number(sample.source)}"
    + " at {trace_name(breach.drive)}:{sample.row + 2} (error {number(error)}, limit {number(limit)})"
}

// Finer steps can help just if they could show the source itself, which they can't past an end.
fn ModelReadout.remedy(self, breach: Breach) -> Str {
  source = @drives[breach.drive][breach.sample].source
  match (source - small.model_stop(@display, source)).sign() {
    0 => "finer steps there"
    1 => "a higher max_shown"
    else => "a lower min_shown"
  }
}

fn score_text(hysteresis: Int, score: Score) -> Text {
  "{number(hysteresis)} {score.reversals} {score.changes} {number(score.worst_error)}"
}

fn ModelReadout.coverage(self) -> Text {
  tried = @trials.size.with_noun("amount", "amounts")
  samples = @drives.sum(drive => drive.size).with_noun("sample", "samples")
  passed = @trials.count(trial => trial.outcome is :passed(_))
  var text = "Tried {tried} on {samples}, and {passed} passed.\n"
  for drive, each in @drives {
    if each.is_empty() {
      text += "{trace_name(drive)} has no samples for this readout.\n"
    }
  }

  text
}

fn ModelReadout.safety_text(self) -> Text {
  steps = @safety else return ""
  amounts = match safe_text(
    steps.map(step => step.most).min() else panic("a span has a step")
  )[..] {
    "none" => "no amount"
    "any" => "any amount"
    most => "up to {most}"
  }

  var text = "Safe for sources from {number(@span.0)} to {number(@span.1)}: {amounts}.\n"
    + "from step limit samples safe up to\n"
  for step in steps {
    band = step.band
    samples = @drives.sum(drive => {
      drive.count(sample => small.band_for(@display.grid, sample.source) == band)
    })

    text += "{number(band.from)} {number(band.step)} {number(band.max_error)} {samples}"
      + " {safe_text(step.most)}\n"
  }

  text
}

fn ModelReadout.summary(self) -> Text {
  title = "{@name} ({@display.rounding.description})"
  plain = match @trials[0].outcome {
    :passed(score) => score
    :rejected(breach) => {
      return "{title}: NO SETTING PASSES\n{@coverage()}"
        + "Even plain rounding {@breach_text(breach)}.\nUse {@remedy(breach)}, or a looser limit.\n"
    }
  }

  steadiest = @steadiest else panic("plain rounding passed")
  failures = @trials.filter_map(trial => {
    :rejected(breach) = trial.outcome else return none
    "The least that fails is {number(trial.hysteresis)}: it {@breach_text(breach)}.\n"
  })

  var verdict = "NO SETTING IS SAFE", safe_row = ""
  if @advice() is some(advice) {
    verdict = "use hysteresis {number(advice.hysteresis)} {@unit}"
    if @safety is not none {
      safe_row = "steadiest safe {score_text(advice.hysteresis, advice.score)}\n"
    }
  }

  "{title}: {verdict}\n"
    + "hysteresis reversals changes worst error\n"
    + "plain {score_text(0, plain)}\n"
    + "steadiest {score_text(steadiest.hysteresis, steadiest.score)}\n"
    + safe_row
    + @coverage()
    + failures.first_items(1).join("")
}

fn ModelReadout.trials_text(self) -> Text {
  var text = "Trials of {@name}\nhysteresis reversals changes worst error\n"
  for trial in @trials {
    var mark = if @is_safe(trial.hysteresis) { "" } else { "not safe" }
    if @advice()?.hysteresis == trial.hysteresis {
      mark = if @safety is none { "steadiest" } else { "steadiest safe" }
    }

    text += match trial.outcome {
      :passed(score) => "{score_text(trial.hysteresis, score)} {mark}\n"
      :rejected(breach) => "{number(trial.hysteresis)} - - - rejected: {@breach_text(breach)}\n"
    }
  }

  text
}

fn ModelReadout.timeline(self, drive: Size) -> Text? {
  advice = try @advice()
  if @drives[drive].is_empty() { return none }

  shown = @replay(drive, advice.hysteresis)
  plain = @replay(drive, 0)
  var text = "Timeline of {@name} in {trace_name(drive)}\ntime source driver sees\n", start = 0
  for hold in shown.chunks_by(value => value) {
    sample = @drives[drive][start]
    plain_changes = plain[start..start + hold.size].chunks_by(value => value).size - 1
    text += "{time_at(drive, sample.row)} {number(sample.source)} {@digits(hold[0])} {@unit}"
    if plain_changes > 0 {
      text += " holds through {plain_changes.with_noun("plain change", "plain changes")}"
    }

    text += "\n"
    start += hold.size
  }

  text
}

// Returns the report with `--trials`, without the spaces that line it up.
pub fn Rehearsal.report(self) -> Text {
  var sections = @readouts.map(readout => readout.summary() + readout.safety_text())
  sections += @readouts.map(readout => readout.trials_text())
  for readout in @readouts {
    for drive in 0..readout.drives.size {
      if readout.timeline(drive) is some(section) { sections.push(section) }
    }
  }

  without_padding(sections.join("\n"))
}

pub fn without_padding(report: Str) -> Text {
  report.lines().map(line => line.words().list().join(" ")).join("\n")
}
