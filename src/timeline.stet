// What the driver would see with the recommended setting.
import ./amount { spells }
import ./grid { Shown }
import ./study { Study }
import ./summary
import ./trace { Trace }

// A run of samples during which the digits stand still.
data Hold { start: Size, shown: Shown, plain_changes: Int = 0 }

// The first sample, and each at which the digits change.
spec fn starts(timeline: [Shown]) -> [Int] {
  range_list(0, timeline.size).filter(at => at == 0 or timeline[at] != timeline[at - 1])
}

// `plain_changes` counts how often plain rounding changes after a hold's first sample.
fn holds(timeline: [Shown], plain: [Shown]) -> List<Hold> {
  claim result.map(hold => Int(hold.start)) == starts(timeline)
  claim every hold in result {
    hold.start < timeline.size and hold.shown == timeline[hold.start]
  }

  var found = List<Hold>()
  for i, shown in timeline {
    if i == 0 or shown != timeline[i - 1] {
      found.push(Hold { start: i, shown })
    } else if plain[i] != plain[i - 1] {
      found[found.size - 1].plain_changes += 1
    }
  }

  found
}

// Whether a row gives one sample's time, its source and what the driver sees there.
spec fn is_row(cells: [Text], study: Study, trace: Trace, timeline: [Shown], sample: Int) -> Bool {
  series = trace.series(study.readout.column)
  cells.size >= 3
    and cells[0] == trace.rows[series.rows[sample]].time
    and spells(cells[1], series.sources[sample])
    and summary.spells_with_unit(cells[2], timeline[sample], study)
}

// Lists each change of the digits in one trace. Returns none if there's nothing to show, because no
// setting is recommended or the trace has no samples for this readout.
pub fn text(study: Study, traces: [Trace], drive: Size) -> Text? {
  proved require study.is_of(traces) and drive < traces.size

  claim (result is none) == (study.advice() is none or study.drives[drive].is_empty())

  claim if result is some(section) {
    any summary.indented_table(_, _) returned table { section.ends_with(table) }
  }

  // Below its headings, the table has a row for the first sample and for each change, in order.
  claim before summary.indented_table(table, _) {
    study.timeline(drive) is some(shown)
      and table.size == 1 + starts(shown).size
      and every i, sample in starts(shown) {
        is_row(table[i + 1], study, traces[drive], shown, sample)
      }
  }

  timeline = try study.timeline(drive)
  if timeline.is_empty() { return none }

  trace = traces[drive]
  series = trace.series(study.readout.column)
  var rows: List<List<Text>> = [["time", "source", "driver sees"]]
  for hold in holds(timeline, study.plain_timeline(drive)) {
    var cells: List<Text> = [
      trace.rows[series.rows[hold.start]].time,
      amount.text(series.sources[hold.start]),
      summary.with_unit(study.readout.display.grid.text(hold.shown), study),
    ]
    if hold.plain_changes > 0 {
      cells.push("holds through {hold.plain_changes.with_noun("plain change", "plain changes")}")
    }

    rows.push(cells)
  }

  summary.line("Timeline of {study.readout.name} in {trace.name}")
    + summary.indented_table(rows, [:right, :right, :right, :left])
}
