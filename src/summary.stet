// Says which hysteresis to use for a readout, what it gains, and what rules out more.
import printf
import unicode
import ./amount
import ./safety { Margin, up_to }
import ./study { Aim, Study }
import ./trace { Trace }
import ./tuning { Breach, Score }

// Names come from files, so they mustn't be able to move the cursor or start a line.
pub fn line(text: Str) -> Text { printf.replace_control_chars(text) + "\n" }

pub fn indented_table(rows: [List<Text>], alignments: [unicode.Align]) -> Text {
  unicode.format_table(rows, alignments).lines().map(row => "  {row}\n").join("")
}

// Whether `text` is exactly `value`, followed by the readout's unit if it has one.
pub spec fn spells_with_unit(text: [u8], value: Int, study: Study) -> Bool {
  suffix = if study.readout.unit.is_empty() { "" } else { " {study.readout.unit}" }
  text.ends_with(suffix) and amount.spells(text[..text.size - suffix.size], value)
}

pub fn with_unit(number: Str, study: Study) -> Text {
  claim every value: Int {
    if amount.spells(number, value) { spells_with_unit(result, value, study) }
  }

  if study.readout.unit.is_empty() { number } else { "{number} {study.readout.unit}" }
}

fn breach_text(breach: Breach, study: Study, traces: [Trace]) -> Text {
  // The value is permitted for that sample's source, and is too far from it.
  proved require study.is_of(traces) and breach.drive < traces.size
  proved require breach.sample < study.drives[breach.drive].size
  proved require study.readout.display.may_show(
    breach.shown,
    study.drives[breach.drive][breach.sample],
  )
  proved require not study.readout.display.is_within_limit(
    breach.shown,
    study.drives[breach.drive][breach.sample],
  )

  grid = study.readout.display.grid
  trace = traces[breach.drive]
  row = trace.rows[trace.series(study.readout.column).rows[breach.sample]]
  source = study.drives[breach.drive][breach.sample]
  error = amount.text((breach.shown - source).abs())
  limit = amount.text(grid.band_of(source).max_error)
  "shows {grid.text(breach.shown)} for {amount.text(source)} at {trace.name}:{row.line}"
    + " (error {error}, limit {limit})"
}

// No step can take the digits closer to a source that's past an end.
fn remedy(breach: Breach, study: Study) -> Str {
  display = study.readout.display
  source = study.drives[breach.drive][breach.sample]
  if display.ends.max_shown is some(most) and source > most { return "a higher max_shown" }
  if display.ends.min_shown is some(least) and source < least { return "a lower min_shown" }
  "finer steps there"
}

// Says why the least amount that fails does. It's empty if they all pass.
fn rejection_text(study: Study, traces: [Trace]) -> Text {
  proved require study.is_of(traces)

  (least, breach) = study.least_rejected() else return ""
  reason = breach_text(breach, study, traces)
  if least == 0 {
    line("  Even plain rounding {reason}.")
      + line("  Use {remedy(breach, study)}, or a looser limit.")
  } else {
    line("  The least that fails is {amount.text(least)}: it {reason}.")
  }
}

fn score_cells(hysteresis: Int, score: Score) -> List<Text> {
  [amount.text(hysteresis), "{score.reversals}", "{score.changes}", amount.text(score.worst_error)]
}

const score_headings: List<Text> = ["hysteresis", "reversals", "changes", "worst error"]

// Compares plain rounding with the choice for each aim. It's empty if plain rounding fails, since
// every amount then does.
fn scores_text(study: Study) -> Text {
  :passed(plain) = study.plain() else return ""
  var rows: List<List<Text>> = [[""] + score_headings, ["plain"] + score_cells(0, plain)]
  for aim in Aim.all {
    choice = study.choice_for(aim) else continue
    rows.push([aim.label] + score_cells(choice.hysteresis, choice.score))
  }

  indented_table(rows, [:left, :right, :right, :right, :right])
}

fn coverage(study: Study, traces: [Trace]) -> Text {
  trials = study.tuning.trials
  tried = trials.size.with_noun("amount", "amounts")
  samples = study.drives.sum(drive => drive.size).with_noun("sample", "samples")
  passed = trials.count(trial => trial.outcome is :passed(_))
  var text = line("  Tried {tried} on {samples}, and {passed.with_commas()} passed.")
  for index, drive in study.drives {
    if drive.is_empty() {
      text += line("  {traces[index].name} has no samples for this readout.")
    }
  }

  text
}

fn safe_amounts(margin: Margin) -> Text {
  claim if up_to(margin) is :amount(most) {
    result.starts_with("up to ") and amount.spells(result.bytes["up to ".size..], most)
  }

  match up_to(margin) {
    :no_amount => "no amount"
    :amount(most) => "up to {amount.text(most)}"
    :any_amount => "any amount"
  }
}

fn safe_cell(margin: Margin) -> Text {
  claim if up_to(margin) is :amount(most) { amount.spells(result, most) }

  match up_to(margin) {
    :no_amount => "none"
    :amount(most) => amount.text(most)
    :any_amount => "any"
  }
}

// Says how much is safe, and what each step allows. It's empty without `--safe`.
fn safety_text(study: Study) -> Text {
  safety = study.readout.safety else return ""
  samples = study.samples_by_band()
  var rows: List<List<Text>> = [["from", "step", "limit", "samples", "safe up to"]]
  for row in safety.bands {
    band = study.readout.display.grid.bands[row.index]
    rows.push([
      amount.text(band.from),
      amount.text(band.step),
      amount.text(band.max_error),
      "{samples[row.index]}",
      safe_cell(row.margin),
    ])
  }

  line("  Safe for sources from {safety.span.text()}: {safe_amounts(safety.margin)}.")
    + indented_table(rows, [:right, :right, :right, :right, :right])
}

const advice_prefix = "use hysteresis "

fn verdict(study: Study) -> Text {
  claim result.starts_with(advice_prefix) == (study.advice() is not none)
  claim if study.advice() is some(advice) {
    spells_with_unit(result.bytes[advice_prefix.size..], advice.hysteresis, study)
  }

  if study.tuning.steadiest is none { return "NO SETTING PASSES" }
  advice = study.advice() else return "NO SETTING IS SAFE"
  advice_prefix + with_unit(amount.text(advice.hysteresis), study)
}

fn headline(study: Study) -> Text {
  claim any line(words) returned escaped { words.ends_with(verdict(study)) and result == escaped }

  line("{study.readout.name} ({study.readout.display.rounding.description}): {verdict(study)}")
}

pub fn text(study: Study, traces: [Trace]) -> Text {
  proved require study.is_of(traces)

  claim result.starts_with(headline(study))

  headline(study)
    + scores_text(study)
    + coverage(study, traces)
    + rejection_text(study, traces)
    + safety_text(study)
}

// The remark beside an amount that passed.
fn mark(study: Study, hysteresis: Int, advised: Int?) -> Text? {
  if advised == hysteresis { return study.aim().label }
  if study.readout.safety is some(safety) and hysteresis > safety.margin { return "not safe" }
  none
}

// Lists every amount that was tried, to show what a little more or less would do.
pub fn trials_text(study: Study, traces: [Trace]) -> Text {
  proved require study.is_of(traces)

  var rows: List<List<Text>> = [score_headings]
  advised = study.advice()?.hysteresis
  for trial in study.tuning.trials {
    rows.push(match trial.outcome {
      :passed(score) if mark(study, trial.hysteresis, advised) is some(remark) => {
        score_cells(trial.hysteresis, score) + [remark]
      }
      :passed(score) => score_cells(trial.hysteresis, score)
      :rejected(breach) => {
        reason = "rejected: {breach_text(breach, study, traces)}"
        [amount.text(trial.hysteresis), "-", "-", "-", reason]
      }
    })
  }

  line("Trials of {study.readout.name}")
    + indented_table(rows, [:right, :right, :right, :right, :left])
}
