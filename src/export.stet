// The full timeline as CSV, with a row for every sample, for plotting.
import csv
import ./amount { spells }
import ./study { Study }
import ./trace { Trace }

// Every export begins with this, which is how a later run knows that it may replace the file.
pub const heading_line = "readout,trace,time,source,plain,shown\n"

// Whether `cells` is the row for one sample, with each number exactly as it was worked out.
spec fn is_row(cells: [Text], study: Study, trace: Trace, drive: Size, sample: Int) -> Bool {
  series = trace.series(study.readout.column)
  cells.size == 6
    and cells[0] == study.readout.name
    and cells[1] == trace.name
    and cells[2] == trace.rows[series.rows[sample]].time
    and spells(cells[3], series.sources[sample])
    and spells(cells[4], study.plain_timeline(drive)[sample])
    and if study.timeline(drive) is some(timeline) {
      spells(cells[5], timeline[sample])
    } else {
      cells[5] == ""
    }
}

// `shown` is left blank for a readout that has no recommended setting.
fn write_drive(edit writer: csv.Writer, study: Study, traces: [Trace], drive: Size) {
  proved require study.is_of(traces) and drive < traces.size

  // There's one row for each sample, in order.
  claim csv.Writer.write_row.calls.size == study.drives[drive].size
  claim before csv.Writer.write_row(_, cells) {
    is_row(cells, study, traces[drive], drive, csv.Writer.write_row.calls.size)
  }

  trace = traces[drive]
  series = trace.series(study.readout.column)
  grid = study.readout.display.grid
  plain = study.plain_timeline(drive)
  tuned = study.timeline(drive)
  for i, source in series.sources {
    writer.write_row([
      study.readout.name,
      trace.name,
      trace.rows[series.rows[i]].time,
      amount.text(source),
      grid.text(plain[i]),
      if tuned is some(timeline) { grid.text(timeline[i]) } else { "" },
    ])
  }
}

pub fn write<E>(studies: [Study], traces: [Trace], add: fn([u8]) fails E) {
  proved require every study in studies { study.is_of(traces) }

  add(heading_line)
  var writer = csv.Writer.for_programs(',', line_ending: :lf)
  for study in studies {
    for drive in 0..traces.size {
      write_drive(edit writer, study, traces, drive)
      add(writer.take_text())
    }
  }
}
