// One readout, tuned on all of the traces.
import ./amount { Distance, Source }
import ./grid { Shown }
import ./rules { Readout }
import ./safety { Span, is_safe, no_drive_is_worse_than_a_jump }
import ./trace { Trace }
import ./tuning {
  Breach, Choice, Drive, Outcome, Tuning, is_no_worse, plain_passes_if_any_amount_does,
}

// There's a drive for each trace, in the same order. It's empty if the trace has no samples for
// this readout.
pub type Study {
  pub readonly readout: Readout,
  pub readonly drives: List<Drive>,
  pub readonly tuning: Tuning,
}
  claim tuning.tune(@readout.display, @drives, @readout.amounts) returns _
  claim @tuning == tuning.tune(@readout.display, @drives, @readout.amounts)
  claim if @readout.safety is some(safety) {
    every drive in @drives { safety.span.has_all(drive) }
  }

pub data NoSamples { column: Text }
pub data OutsideSpan { message: Text }

// Whether the drives are the samples in this readout's column of `traces`.
pub spec fn Study.is_of(self, traces: [Trace]) -> Bool {
  @drives.size == traces.size
    and every i, trace in traces { @drives[i] == trace.series(@readout.column).sources }
}

// What's safe in the span says nothing about a drive that leaves it.
fn check_span(readout: Readout, span: Span, traces: [Trace]) {
  claim succeeds == every trace in traces { span.has_all(trace.series(readout.column).sources) }

  for trace in traces {
    series = trace.series(readout.column)
    at = series.sources.find_where(source => not span.has(source)) else continue
    fail OutsideSpan {
      message: "{trace.name}: line {trace.rows[series.rows[at]].line}: {readout.name}:"
        + " {amount.text(series.sources[at])} is outside its span, {span.text()}",
    }
  }
}

pub fn Study.new(readout: Readout, traces: [Trace]) -> Study {
  claim fails
    == ((every trace in traces { trace.series(readout.column).sources.is_empty() })
      or (readout.safety is some(safety) and any trace in traces {
        not safety.span.has_all(trace.series(readout.column).sources)
      }))

  claim if succeeds { result.readout == readout and result.is_of(traces) }

  drives = traces.map(trace => trace.series(readout.column).sources)

  // Otherwise a misspelled column would pass with any settings.
  if drives.all(drive => drive.is_empty()) { fail NoSamples { column: readout.column } }
  if readout.safety is some(safety) { check_span(readout, safety.span, traces) }

  tuned = tuning.tune(readout.display, drives, readout.amounts)
  Study { readout, drives, tuning: tuned }
}

// Returns the outcome of rounding with no hysteresis.
pub fn Study.plain(self) -> Outcome {
  claim result == tuning.judge(@readout.display, @drives, 0)

  // If plain rounding fails, so does every amount.
  claim (result is :passed(_)) == (@tuning.steadiest is not none)

  proof plain_passes_if_any_amount_does(
    @readout.display,
    @drives,
    @tuning.steadiest?.hysteresis else 0,
  )
  @tuning.trials[0].outcome
}

// Returns the least amount that was rejected, and why.
pub fn Study.least_rejected(self) -> (Distance, Breach)? {
  claim if result is some((least, breach)) {
    @readout.amounts.has(least)
      and tuning.judge(@readout.display, @drives, least) == :rejected(breach)
  }

  claim every hysteresis in @readout.amounts {
    if tuning.judge(@readout.display, @drives, hysteresis) is :rejected(_) {
      result is some((least, _)) and least <= hysteresis
    }
  }

  for trial in @tuning.trials {
    if trial.outcome is :rejected(breach) { return (trial.hysteresis, breach) }
  }

  none
}

// Counts the samples whose size is in each of the grid's bands.
pub fn Study.samples_by_band(self) -> List<Int> {
  grid = @readout.display.grid
  var counts = List.filled(grid.bands.size, 0)
  for drive in @drives {
    for source in drive { counts[grid.band_index(source)] += 1 }
  }

  counts
}

// What a setting can be chosen for, and what the report calls it.
pub table Aim    | label: Str {
  steadiest      | "steadiest"
  steadiest_safe | "steadiest safe"
}

// Returns the aim that the advice goes by.
pub fn Study.aim(self) -> Aim {
  if @readout.safety is none { :steadiest } else { :steadiest_safe }
}

// Returns none if no amount meets that aim. Without `--safe`, none is known to be safe.
pub fn Study.choice_for(self, aim: Aim) -> Choice? {
  match aim {
    :steadiest => @tuning.steadiest
    :steadiest_safe => tuning.steadiest_up_to(@tuning.trials, try @readout.safety?.margin)
  }
}

spec fn Study.may_advise(self, hysteresis: Distance) -> Bool {
  if @readout.safety is some(safety) {
    is_safe(@readout.display, safety.span, hysteresis)
  } else {
    true
  }
}

// Returns the setting to use: the steadiest that passes, and with `--safe`, that's also safe.
pub fn Study.advice(self) -> Choice? {
  claim if @readout.safety is none { result == @tuning.steadiest }
  claim if result is some(advice) {
    @readout.amounts.has(advice.hysteresis)
      and @may_advise(advice.hysteresis)
      and tuning.judge(@readout.display, @drives, advice.hysteresis) == :passed(advice.score)
  }

  // If an amount passes and may be advised, then it or a steadier one is.
  claim every hysteresis in @readout.amounts {
    if @may_advise(hysteresis)
        and tuning.judge(@readout.display, @drives, hysteresis) is :passed(score) {
      result is some(advice) and is_no_worse(advice, hysteresis, score)
    }
  }

  @choice_for(@aim())
}

// Returns what the driver sees at each sample of one drive, or none if there's no setting to use.
pub fn Study.timeline(self, drive: Size) -> List<Shown>? {
  require drive < @drives.size

  claim (result is none) == (@advice() is none)
  claim if @advice() is some(advice) {
    result == @readout.display.replay(@drives[drive], advice.hysteresis)
  }

  claim if result is some(timeline) {
    every i, source in @drives[drive] {
      @readout.display.may_show(timeline[i], source)
        and @readout.display.is_within_limit(timeline[i], source)
        and @readout.display.ends.shows_pinned_end(@readout.display.rounding, timeline[i], source)
        and if @readout.display.must_show_zero(source) { timeline[i] == 0 }
    }
  }

  advice = try @advice()
  @readout.display.replay(@drives[drive], advice.hysteresis)
}

// Returns what plain rounding would show at each sample of one drive.
pub fn Study.plain_timeline(self, drive: Size) -> List<Shown> {
  require drive < @drives.size

  claim result.size == @drives[drive].size
  claim every i, source in @drives[drive] {
    @readout.display.may_show(result[i], source) and @readout.display.is_closest(result[i], source)
  }

  @readout.display.replay(@drives[drive], 0)
}

// With `--safe`, no drive that stays in the span breaks the error limit with the advice, whether or
// not it was recorded.
pub proof fn no_drive_breaks_safe_advice(study: Study, drive: [Source]) {
  spec display = study.readout.display
  claim if study.readout.safety is some(safety)
      and safety.span.has_all(drive)
      and study.advice() is some(advice) {
    every i, shown in display.replay(drive, advice.hysteresis) {
      display.is_within_limit(shown, drive[i])
    }
  }

  if study.readout.safety is some(safety)
      and safety.span.has_all(drive)
      and study.advice() is some(advice) {
    no_drive_is_worse_than_a_jump(display, safety.span, advice.hysteresis, drive)
  }
}

// There's always some advice if plain rounding is safe.
pub proof fn safe_rules_get_advice(study: Study) {
  spec display = study.readout.display
  claim if study.readout.safety is some(safety) {
    (study.advice() is not none) == is_safe(display, safety.span, 0)
  }

  if study.readout.safety is some(safety) and is_safe(display, safety.span, 0) {
    prove every drive in study.drives {
      every i, shown in display.replay(drive, 0) { display.is_within_limit(shown, drive[i]) }
    } by {
      no_drive_is_worse_than_a_jump(display, safety.span, 0, drive)
    }
  }
}
