import ./amount { one }

fn refusal(text: Str) -> Text {
  _ = parse("a.csv", text, ["range"]) catch e { return e.message }
  "accepted"
}

test "reads the wanted columns, and skips blank cells" {
  text = "\u{feff}note, time ,range,speed\r\nx,0, 99.5,\r\n\r\n,0.10,,30\r\n,0.1,99,31\r\n,,,\r\n"
  trace = parse("a.csv", text, ["range", "speed", "fuel", "range"])
  expect trace.rows.map(row => "{row.line}:{row.time}").join(" ") == "2:0 4:0.10 5:0.1"
  expect trace.series("range") == Series { sources: [99 * one + one / 2, 99 * one], rows: [0, 2] }
  expect trace.series("speed") == Series { sources: [30 * one, 31 * one], rows: [1, 2] }
  expect trace.series(each("fuel", "note")) == Series {}
}

test "times may be of any size, but may not go backward" {
  expect refusal("time,range\n-1,1\n1799325859000000000123,1\n") == "accepted"
  expect refusal("time,range\n10,1\n9,1\n") == "line 3: the time goes backward"
  expect refusal(each("time,range\n,1\n", "time,range\nnoon,1\n"))
    == "line 2: the time isn't a number"
}

test "a bad sample is refused, and not skipped" {
  expect refusal("time,range\n0,1\n1,NaN\n") == `line 3: range: "NaN" isn't a number`
  expect refusal("time,range\n0,2e9\n")
    == `line 2: range: "2e9" isn't between -1000000000 and 1000000000`
  expect refusal("time,range\n0,1\n1,99,5\n").starts_with("line 3: ")
  expect refusal("time,range,range \n0,1,2\n").starts_with("line 1: ")
}

test "a trace is refused if it's unclear which cell to read" {
  expect refusal("time,range,note,range\n0,1,,2\n") == `line 1: two columns are named "range"`
  expect refusal("\ntime,range, time\n0,1,0\n") == `line 2: two columns are named "time"`
  expect refusal(each("time,note,range\n0,1\n", "time,range,note\n0,99,5,\n"))
    == "line 2: a row has a different number of cells than the header"
}

test "a row that runs on is named by its first line, whatever else is wrong with it" {
  row = each("1,\"2\n\",", "1,2,\"\n2,\",5", "1,2,\"\n2,50,\"cold\"", "\"1\n\",2,\"")
  expect refusal("time,range,note\n0,1,\n{row}\n")
    == "line 3: a quoted cell runs past the end of its line"
  expect refusal("time,range,note\n0,1,\n1,2,\"\n2,50,\n")
    == "line 3: a quote isn't closed, so a quoted cell runs past the end of its line"
  expect refusal("time,range,note\n0,1,\n1,2,6\" of snow\n")
    == "line 3: an unquoted cell contains a quote"
}

test "a trace that would check nothing is refused" {
  expect refusal(each("", "range\n1\n")) == `there's no column named "time"`
  expect refusal(each("time,range\n", "time,range\n0,\n", "time,rnage\n0,1\n"))
    == "there are no samples for any readout"
}

test "a heading in another case is named, even if the trace has no other source" {
  expect refusal(each("time,RANGE\n0,1\n", "time,RANGE,RANGE\n"))
    == `there's no column named "range", but there's one named "RANGE"`
}

test "no text makes it panic" (rows: Text) { _ = refusal("time,range\n{rows}") }

test "columns that no readout uses may share a name" {
  trace = parse("a.csv", "time,range,status,speed,status\n0,99,ok,30,ok\n", ["range", "speed"])
  expect trace.series("range").sources == [99 * one]
  expect trace.series("speed").sources == [30 * one]
}

test "a row that has only a note is skipped" {
  trace = parse("a.csv", "time,range,note\n0,99,\n,,end of drive\n", ["range"])
  expect trace.series("range").sources == [99 * one]
}

// Headings are drawn from a few, so that they repeat and resemble the ones that are wanted.
const unused_headings: List<Text> = [
  "note", " note ", "", " ", "Time", "Range", "range 2", "a,\"b\"\n",
]

data UnusedColumn { position: u8, heading: u8, cells: List<Text> }

fn UnusedColumn.insert_into(self, edit rows: List<List<Text>>) {
  at = Int(@position) % (rows[0].size + 1)
  rows[0].insert(at, unused_headings[Int(@heading) % unused_headings.size])
  for index in 1..rows.size { rows[index].insert(at, @cells.get(index - 1) else "") }
}

fn as_csv(rows: [List<Text>]) -> Text {
  var writer = csv.Writer.for_programs(',')
  for row in rows { writer.write_row(row) }
  writer.take_text()
}

// A value of none is a row with no time and no sample.
test "each sample is read with its time, whatever other columns there are" (
  first: i8,
  rest: List<i8?>,
  unused: List<UnusedColumn>,
) {
  var rows: List<List<Text>> = [["time", "range"]], expected = List<(Text, Int)>()
  for time, cell in [some(first)] + rest {
    if cell is some(value) {
      rows.push(["{time}", "{value}"])
      expected.push(("{time}", value * one))
    } else {
      rows.push(["", ""])
    }
  }

  for column in unused { column.insert_into(edit rows) }
  if rows[1..].any(row => row.any(cell => cell.has('\n'))) {
    expect refusal(as_csv(rows)).ends_with(": a quoted cell runs past the end of its line")
    for index in 1..rows.size {
      rows[index] = rows[index].map(cell => cell.replace("\n", " "))
    }
  }

  trace = parse("a.csv", as_csv(rows), ["range"])
  series = trace.series("range")
  expect series.sources.size == expected.size
  for i, source in series.sources {
    expect (trace.rows[series.rows[i]].time, Int(source)) == expected[i]
  }
}

// Spellings in one family differ only in the case of the letters A to Z.
table Spelling        | text: Str | family: Int {
  lower               | "range"   | 0
  title               | "Range"   | 0
  upper               | "RANGE"   | 0
  misspelled          | "rnage"   | 1
  clock               | "Time"    | 2
  loud_clock          | "TIME"    | 2
  accent              | "été"     | 3
  accent_and_capital  | "éTé"     | 3
  capital_with_accent | "Été"     | 4
}

test "a column is read, or refused if it's only there in another case, or else left out" (
  columns: List<Spelling>,
  others: List<Spelling>,
  padded: Bool,
) {
  wanted = Set.of(columns.first_items(3)).keys()
  headings = Set.of(others.first_items(4)).keys()
  space = if padded { " " } else { "" }
  text = "time,speed{headings.map(heading => ",{space}{heading.text}{space}").join("")}\n"
    + "0,30{",7".repeat(headings.size)}\n"
  names: List<Text> = ["speed"] + wanted.map(column => column.text)

  var complaints = List<Text>()
  for column in wanted.filter(each => not headings.has(each)) {
    for heading in headings.filter(each => each.family == column.family and not wanted.has(each)) {
      complaints.push(
        "there's no column named \"{column.text}\", but there's one named \"{heading.text}\""
      )
    }
  }

  trace = parse("a.csv", text, names) catch e {
    expect complaints.has(e.message)
    return
  }

  expect complaints == []
  for column in wanted {
    expect trace.series(column.text).sources.size == if headings.has(column) { 1 } else { 0 }
  }
}

// Notes as people type them, with no CSV writer to escape their quotes.
table Note   | text: Str        | is_left_open: Bool {
  blank      | ""               | false
  word       | "cold"           | false
  quoted     | `"cold, wet"`    | false
  escaped    | `""""`           | false
  with_cr    | "\"ok\r, sent\"" | false
  ditto      | `"`              | true
  first_half | `"cold and`      | true
  two_dittos | `"""`            | true
}

// A value of none is a line with only a note.
data NotedLine { value: i8?, note: Note, follows_blank_line: Bool }

test "each line gives its own sample, or the first that leaves a quote open is refused" (
  lines: List<NotedLine>,
  note_comes_first: Bool,
  heading_has_break: Bool,
  uses_cr_lf: Bool,
) {
  ending = if uses_cr_lf { "\r\n" } else { "\n" }
  heading = if heading_has_break { "\"my{ending}note\"" } else { "note" }
  var text = if note_comes_first {
    "{heading},time,range{ending},0,7"
  } else {
    "time,range,{heading}{ending}0,7,"
  }

  var expected: List<(Int, Int)> = [(text.lines().size, 7 * one)], left_open: Int? = none
  for line in lines {
    cells = if line.value is some(value) { "1,{value}" } else { "," }
    text += ending.repeat(if line.follows_blank_line { 2 } else { 1 })
    text += if note_comes_first { "{line.note.text},{cells}" } else { "{cells},{line.note.text}" }
    if line.value is some(value) { expected.push((text.lines().size, value * one)) }
    if line.note.is_left_open and left_open is none { left_open = text.lines().size }
  }

  text += each("", ending)
  if left_open is some(line) {
    expect refusal(text).starts_with("line {line}: ")
    expect refusal(text).ends_with("a quoted cell runs past the end of its line")
    return
  }

  trace = parse("a.csv", text, ["range"])
  series = trace.series("range")
  expect series.sources.size == expected.size
  for i, source in series.sources {
    expect (Int(trace.rows[series.rows[i]].line), Int(source)) == expected[i]
  }
}
