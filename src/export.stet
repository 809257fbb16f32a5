// The full timeline as CSV, with a row for every sample, for plotting.
import csv
import ./amount
import ./study { Study }
import ./trace { Trace }

// `shown` is left blank for a readout that has no passing setting.
fn write_drive(edit writer: csv.Writer, study: Study, trace: Trace) {
  series = trace.series(study.readout.column)
  display = study.readout.display
  plain = display.replay(series.sources, 0)
  tuned = study.tuning.best.map(best => display.replay(series.sources, best.hysteresis))
  for i, source in series.sources {
    writer.write_row([
      study.readout.name,
      trace.name,
      trace.rows[series.rows[i]].time,
      amount.text(source),
      display.grid.text(plain[i]),
      if tuned is some(timeline) { display.grid.text(timeline[i]) } else { "" },
    ])
  }
}

pub fn write<E>(studies: [Study], traces: [Trace], add: fn([u8]) fails E) {
  var writer = csv.Writer.for_programs(',', line_ending: :lf)
  writer.write_row(["readout", "trace", "time", "source", "plain", "shown"])
  for study in studies {
    for trace in traces {
      write_drive(edit writer, study, trace)
      add(writer.take_text())
    }
  }
}
