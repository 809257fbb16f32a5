// Reading the files: bad input, headings and quotes. rules.tests and trace.tests have the details.
import server/scenarios { CommandResult, read_file, run_command, write_file }
import ../main { city_range, refused, with_city, with_tool }
import ./readouts { Readout, battery, range, speed, write_rules }

test "bad input is named, and nothing is reported" with scenarios {
  with_city(() => {
    write_file("bad.csv", "time,range\n0,full\n")
    write_file("latin1.csv", concat(["time,range,", [0xb0], "C\n0,99,3\n"]))
    write_file("empty.json", `{"readouts": []}`)
    expect run_command("rules.json city.csv bad.csv")
      == refused(`bad.csv: line 2: range: "full" isn't a number`)
    expect run_command("rules.json latin1.csv") == refused("latin1.csv: it isn't UTF-8 text")
    expect run_command("empty.json city.csv") == refused("empty.json: there are no readouts")
    expect run_command("rules.json none") == refused("none: no such file or folder")
    expect run_command("none city.csv") == refused("none: no such file or folder")
    expect run_command("rules.json").exit_code == 2
  })
}

test "a drive isn't left out because its logger wrote Range for range" with scenarios {
  with_tool(() => {
    write_rules([range, speed])
    write_file("a.csv", "time,range,speed\n0,99,5\n1,102,5\n2,99,5\n")
    write_file("b.csv", "time,Range,speed\n0,99,5\n1,102.05,5\n")
    expect run_command("rules.json a.csv b.csv")
      == refused(`b.csv: there's no column named "range", but there's one named "Range"`)
  })
}

test "beside the exact heading, one in another case is just unused" with scenarios {
  with_tool(() => {
    write_rules([Readout { ..city_range, hysteresis: [0.5] }])
    write_file("a.csv", "time,Range,range\n0,x,99.8\n1,x,100.2\n2,x,99.9\n")
    expected = """
      range (never overstates): use hysteresis 0.5 km
                   hysteresis  reversals  changes  worst error
        plain               0          1        2          0.9
        steadiest         0.5          0        0          1.2
        Tried 2 amounts on 3 samples, and 2 passed.

      Timeline of range in a.csv
        time  source  driver sees
           0    99.8        99 km  holds through 2 plain changes

      """
    expect run_command("rules.json a.csv") == CommandResult { stdout: expected }
  })
}

test "a heading may have a line break, and a cell on one line may be quoted" with scenarios {
  with_tool(() => {
    write_rules([Readout { ..battery, exact_zero: true, hysteresis: [0.4] }])
    rows: List<Text> = [`0,1.6,"cold, wet"`, `1,1.4,""""`, "2,1.6,", `3,-0.05,"said ""flat"""`]
    write_file("notes.csv", "time,battery,\"driver's\nnote\"\n{rows.join("\n")}\n")
    expected = """
      battery (rounds to nearest): use hysteresis 0.4
                   hysteresis  reversals  changes  worst error
        plain               0          2        3          0.4
        steadiest         0.4          0        1          0.6
        Tried 2 amounts on 4 samples, and 2 passed.

      Timeline of battery in notes.csv
        time  source  driver sees
           0     1.6            2  holds through 2 plain changes
           3   -0.05            0

      """
    expect run_command("rules.json notes.csv") == CommandResult { stdout: expected }
  })
}

test "ditto marks that would hide a sample are refused, and there's no report or CSV"
    with scenarios {
  with_tool(() => {
    write_rules([Readout { name: "b", rounding: :nearest, max_error: 2 }])
    write_file("ditto.csv", "time,b,note\n0,1,cold\n1,2,\"\n2,50,\"\n3,3,\n")
    expect run_command("rules.json ditto.csv --csv out.csv")
      == refused("ditto.csv: line 3: a quoted cell runs past the end of its line")
    expect read_file("out.csv") is none
  })
}
