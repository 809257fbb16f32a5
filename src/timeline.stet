// What the driver would see with the steadiest setting.
import ./amount
import ./grid { Shown }
import ./study { Study }
import ./summary
import ./trace { Trace }

// A run of samples during which the digits stand still.
data Hold { start: Size, shown: Shown, plain_changes: Int = 0 }

// `plain_changes` counts how often plain rounding changes after a hold's first sample.
fn holds(timeline: [Shown], plain: [Shown]) -> List<Hold> {
  var found = List<Hold>()
  for i, shown in timeline {
    if i == 0 or shown != timeline[i - 1] {
      found.push(Hold { start: i, shown })
    } else if plain[i] != plain[i - 1] {
      found[found.size - 1].plain_changes += 1
    }
  }

  found
}

// Lists each change of the digits in one trace. Returns none if there's nothing to show, because no
// setting passes or the trace has no samples for this readout.
pub fn text(study: Study, trace: Trace) -> Text? {
  best = try study.tuning.best
  series = trace.series(study.readout.column)
  if series.sources.is_empty() { return none }

  display = study.readout.display
  timeline = display.replay(series.sources, best.hysteresis)
  var rows: List<List<Text>> = [["time", "source", "driver sees"]]
  for hold in holds(timeline, display.replay(series.sources, 0)) {
    var cells: List<Text> = [
      trace.rows[series.rows[hold.start]].time,
      amount.text(series.sources[hold.start]),
      summary.with_unit(display.grid.text(hold.shown), study),
    ]
    if hold.plain_changes > 0 {
      cells.push("holds through {hold.plain_changes.with_noun("plain change", "plain changes")}")
    }

    rows.push(cells)
  }

  summary.line("Timeline of {study.readout.name} in {trace.name}")
    + summary.indented_table(rows, [:right, :right, :right, :left])
}
