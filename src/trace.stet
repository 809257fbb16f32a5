// Reads a recorded drive from CSV, which has a column of times and a column for each source.
import csv
import decimal { Unbounded }
import ./amount { Source }

pub const time_column = "time"

// The time is kept as it was written, since it's only used to label the timeline.
pub data Row { line: Size, time: Text }

// One column's samples, with the index of the row that each came from. A blank cell isn't a sample.
pub data Series { sources: List<Source> = [], rows: List<Size> = [] }

pub data Trace { name: Text, rows: List<Row>, columns: Map<Text, Series> }

pub data Invalid { message: Text }

fn invalid_at(line: Size, problem: Str) -> Invalid { Invalid { message: "line {line}: {problem}" } }

// Returns an empty series if the trace doesn't have that column.
pub fn Trace.series(self, column: Str) -> Series {
  claim every name, series in @columns {
    if name == column { result == series }
  }

  claim @columns.has(column) or result.sources.is_empty()

  @columns.get(column) else Series {}
}

fn read_rows(edit trace: Trace, edit reader: csv.Reader) {
  var previous: Unbounded? = none
  while reader.next() {
    // Spreadsheets often end a file with rows of nothing but commas.
    if reader.row.all(cell => cell.is_blank()) { continue }

    written = (reader.get(time_column) else panic("parse found this column")).trim()
    time = Unbounded.read(written) else fail invalid_at(reader.line, "the time isn't a number")
    if previous is some(before) and time.compare(before) < 0 {
      fail invalid_at(reader.line, "the time goes backward")
    }

    previous = time
    for column, edit series in trace.columns {
      cell = (reader.get(column) else panic("parse found this column")).trim()
      if cell.is_empty() { continue }
      source = amount.read_source(cell) catch problem {
        fail invalid_at(reader.line, "{column}: \"{cell}\" {problem.message}")
      }

      series.sources.push(source)
      series.rows.push(trace.rows.size)
    }

    trace.rows.push(Row { line: reader.line, time: written })
  }
}

// Reads those of the `wanted` columns that the trace has, and doesn't look at any others.
pub fn parse(name: Str, text: Str, wanted: [Text]) -> Trace {
  var trace = Trace { name, rows: [], columns: Map() }
  {
    var reader = csv.named_reader(text, ',')
    reader.rename_columns(heading => heading.trim())
    if not reader.names.has(time_column) {
      fail Invalid { message: "there's no column named \"{time_column}\"" }
    }

    for column in wanted {
      if reader.names.has(column) { trace.columns[column] = Series {} }
    }

    read_rows(edit trace, edit reader)
  } catch csv.ParseError(e) {
    fail invalid_at(e.line, "{e.kind.message()}")
  }

  if trace.columns.all((_, series) => series.sources.is_empty()) {
    fail Invalid { message: "there are no samples for any readout" }
  }

  trace
}
