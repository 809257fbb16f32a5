// Reads a recorded drive from CSV, which has a column of times and a column for each source.
import csv
import decimal { Unbounded }
import ./amount { Source }

pub const time_column = "time"

// The time is kept as it was written, since it's only used to label the timeline.
pub data Row { line: Size, time: Text }

// One column's samples, with the index of the row that each came from. A blank cell isn't a sample.
pub data Series { sources: List<Source> = [], rows: List<Size> = [] }

pub data Trace { name: Text, rows: List<Row>, columns: Map<Text, Series> }

pub data Invalid { message: Text }

fn invalid_at(line: Size, problem: Str) -> Invalid { Invalid { message: "line {line}: {problem}" } }

// Returns an empty series if the trace has no samples in that column.
pub fn Trace.series(self, column: Str) -> Series {
  claim every name, series in @columns {
    if name == column { result == series }
  }

  claim @columns.has(column) or result.sources.is_empty()

  @columns.get(column) else Series {}
}

// Where the time and each source are, in a row of `width` cells.
data Layout { width: Size, time: Size, sources: Map<Text, Size> }

// Reads the header. A heading may be repeated, unless that leaves it unclear which column to read.
fn read_layout(edit reader: csv.Reader, wanted: [Text]) -> Layout {
  headings: List<Text> = if reader.next() { reader.row } else { [] }
  var positions = Map<Text, Size>(), unused = List<Str>()
  for position, heading in headings {
    name = heading.trim()
    if name != time_column and not wanted.has(name) {
      unused.push(name)
      continue
    }

    if positions.has(name) {
      fail invalid_at(reader.line, "two columns are named \"{name}\"")
    }

    positions[name] = position
  }

  time = positions.swap_remove(time_column)
    else fail Invalid { message: "there's no column named \"{time_column}\"" }

  // Otherwise the drive would pass for one without that sensor, and not count against its limit.
  for column in wanted {
    if positions.has(column) { continue }
    heading = unused.first_where(name => name.equals_no_case_ascii(column)) else continue
    fail Invalid {
      message: "there's no column named \"{column}\", but there's one named \"{heading}\"",
    }
  }

  Layout { width: headings.size, time, sources: positions }
}

// Like `reader.next()`, but refuses a row that runs over more than one line. Two ditto marks would
// make one cell of the samples between them, and that can't be told from a long note.
fn next_row(edit reader: csv.Reader) -> Bool {
  runs_on = "a quoted cell runs past the end of its line"
  has_row = reader.next() catch e {
    // `reader.line` is where the row begins, and `e.line` is where it went wrong.
    if e.line > reader.line { fail invalid_at(reader.line, runs_on) }
    if e.kind is :unclosed_quote { fail invalid_at(e.line, "{e.kind.message()}, so {runs_on}") }
    fail e
  }

  if has_row and reader.row.any(cell => cell.has('\n')) { fail invalid_at(reader.line, runs_on) }
  has_row
}

fn read_rows(edit trace: Trace, edit reader: csv.Reader, layout: Layout) {
  var previous: Unbounded? = none
  while next_row(edit reader) {
    // With a cell more or less, as from a decimal comma, the rest would be in the wrong columns.
    if reader.row.size != layout.width {
      fail invalid_at(reader.line, "{csv.ErrorKind.wrong_cell_count.message()}")
    }

    // Spreadsheets often end a file with rows of nothing but commas, or with a note.
    written = reader.row[layout.time].trim()
    if written.is_empty() and layout.sources.all((_, position) => reader.row[position].is_blank()) {
      continue
    }

    time = Unbounded.read(written) else fail invalid_at(reader.line, "the time isn't a number")
    if previous is some(before) and time.compare(before) < 0 {
      fail invalid_at(reader.line, "the time goes backward")
    }

    previous = time
    for column, position in layout.sources {
      cell = reader.row[position].trim()
      if cell.is_empty() { continue }
      source = amount.read_source(cell) catch problem {
        fail invalid_at(reader.line, "{column}: \"{cell}\" {problem.message}")
      }

      edit series = trace.columns.get_or_insert(column, Series {})
      series.sources.push(source)
      series.rows.push(trace.rows.size)
    }

    trace.rows.push(Row { line: reader.line, time: written })
  }
}

// Reads those of the `wanted` columns that the trace has, and doesn't look at any others.
pub fn parse(name: Str, text: Str, wanted: [Text]) -> Trace {
  var trace = Trace { name, rows: [], columns: Map() }
  {
    // `named_reader` would refuse any repeated heading.
    var reader = csv.reader(text, ',')
    layout = read_layout(edit reader, wanted)
    read_rows(edit trace, edit reader, layout)
  } catch csv.ParseError(e) {
    fail invalid_at(e.line, "{e.kind.message()}")
  }

  if trace.columns.is_empty() {
    fail Invalid { message: "there are no samples for any readout" }
  }

  trace
}
