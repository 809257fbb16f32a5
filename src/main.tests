// These tests run the real main on a simulated machine.
import file_details
import server/scenarios {
  CommandResult, check_all_or_nothing, read_file, read_file_bytes, run_command, write_file,
}
import ./rehearsal { Rehearsal }

const rules_file = `
  {"readouts": [{
    "name": "range", "unit": "km", "rounding": "never_overstate", "max_error": 1.5,
    "steps": [{"step": 1}, {"from": 100, "step": 5, "max_error": 6}],
    "hysteresis": [0.2, 0.5, 1, 2]
  }]}
  `

const city = "time,range\n0,100.3\n1,99.8\n2,100.1\n3,99.6\n4,100.4\n5,98.9\n6,100.2\n7,99.9\n"

// Runs `scene` on a machine that has no files.
pub fn with_tool(scene: fn()) { scenarios.run(main, autostart: false, scene) }

// Runs `scene` on a machine that has city.csv, and its readout in rules.json.
pub fn with_city(scene: fn()) {
  files: [(Str, [u8])] = [("rules.json", rules_file), ("city.csv", city)]
  scenarios.run(main, autostart: false, files: files, scene)
}

pub fn refused(message: Str) -> CommandResult {
  CommandResult { exit_code: 2, stderr: "steady-digits: {message}\n" }
}

const city_report = """
  range (never overstates): use hysteresis 0.5 km
               hysteresis  reversals  changes  worst error
    plain               0          6        7          0.9
    steadiest         0.5          1        3          1.4
    Tried 5 amounts on 8 samples, and 4 passed.
    The least that fails is 2: it shows 98 for 99.9 at city.csv:9 (error 1.9, limit 1.5).

  Timeline of range in city.csv
    time  source  driver sees
       0   100.3       100 km
       1    99.8        99 km  holds through 3 plain changes
       5    98.9        98 km
       6   100.2        99 km  holds through 1 plain change

  """

test "reports the steadiest amount that passes, and its timeline" with scenarios {
  with_city(
    () => expect run_command("rules.json city.csv") == CommandResult { stdout: city_report }
  )
}

test "a drive with no flicker gets no hysteresis" with scenarios {
  with_tool(() => {
    write_file(
      "up.json",
      `
        {"readouts": [{
          "name": "range", "unit": "km", "rounding": "never_overstate", "max_error": 3,
          "steps": [{"step": 1}]
        }]}
        `,
    )
    write_file("up.csv", "time,range\n0,1\n1,2\n2,3\n3,4\n4,5\n")
    expected = """
      range (never overstates): use hysteresis 0 km
                   hysteresis  reversals  changes  worst error
        plain               0          0        4            0
        steadiest           0          0        4            0
        Tried 121 amounts on 5 samples, and 121 passed.

      Timeline of range in up.csv
        time  source  driver sees
           0       1         1 km
           1       2         2 km
           2       3         3 km
           3       4         4 km
           4       5         5 km

      """
    expect run_command("up.json up.csv") == CommandResult { stdout: expected }
  })
}

test "a sample in a second trace rules an amount out" with scenarios {
  with_city(() => {
    write_file("hill.csv", "time,range\n0,50\n1,\n2,51.9\n")
    expect run_command("rules.json city.csv hill.csv").stdout.contains(
      "The least that fails is 1: it shows 50 for 51.9 at hill.csv:4 (error 1.9, limit 1.5)."
    )
  })
}

test "exits with 1 if a readout can't pass, and still tunes the others" with scenarios {
  with_city(() => {
    write_file(
      "two.json",
      `
        {"readouts": [
          {"name": "range", "rounding": "nearest", "max_error": 1, "steps": [{"step": 5}]},
          {"name": "speed", "rounding": "nearest", "max_error": 0, "steps": [{"step": 1}]}
        ]}
        `,
    )
    write_file("fast.csv", "time,speed\n0,130\n")
    expected = """
      range (rounds to nearest): NO SETTING PASSES
        Tried 101 amounts on 8 samples, and 0 passed.
        fast.csv has no samples for this readout.
        Even plain rounding shows 100 for 98.9 at city.csv:7 (error 1.1, limit 1).
        Use finer steps there, or a looser limit.

      speed (rounds to nearest): use hysteresis 0
                   hysteresis  reversals  changes  worst error
        plain               0          0        0            0
        steadiest           0          0        0            0
        Tried 1 amount on 1 sample, and 1 passed.
        city.csv has no samples for this readout.

      Timeline of speed in fast.csv
        time  source  driver sees
           0     130          130

      """
    expect run_command("two.json fast.csv city.csv")
      == CommandResult { exit_code: 1, stdout: expected }
    expect run_command("two.json city.csv")
      == refused(`no trace has samples in a column named "speed"`)
  })
}

test "bad input is named, and nothing is reported" with scenarios {
  with_city(() => {
    write_file("bad.csv", "time,range\n0,full\n")
    write_file("latin1.csv", concat(["time,range,", [0xb0], "C\n0,99,3\n"]))
    write_file("empty.json", `{"readouts": []}`)
    expect run_command("rules.json city.csv bad.csv")
      == refused(`bad.csv: line 2: range: "full" isn't a number`)
    expect run_command("rules.json latin1.csv") == refused("latin1.csv: it isn't UTF-8 text")
    expect run_command("empty.json city.csv") == refused("empty.json: there are no readouts")
    expect run_command("rules.json none") == refused("none: no such file or folder")
    expect run_command("none city.csv") == refused("none: no such file or folder")
    expect run_command("rules.json").exit_code == 2
  })
}

test "a drive isn't left out because its logger wrote Range for range" with scenarios {
  with_tool(() => {
    write_file(
      "two.json",
      `
        {"readouts": [
          {"name": "range", "rounding": "never_overstate", "max_error": 3, "steps": [{"step": 1}]},
          {"name": "speed", "rounding": "never_understate", "max_error": 2, "steps": [{"step": 1}]}
        ]}
        `,
    )
    write_file("a.csv", "time,range,speed\n0,99,5\n1,102,5\n2,99,5\n")
    write_file("b.csv", "time,Range,speed\n0,99,5\n1,102.05,5\n")
    expect run_command("two.json a.csv b.csv")
      == refused(`b.csv: there's no column named "range", but there's one named "Range"`)
  })
}

test "beside the exact heading, one in another case is just unused" with scenarios {
  with_tool(() => {
    write_file("a.json", rules_file.replace("0.2, 0.5, 1, 2", "0.5"))
    write_file("a.csv", "time,Range,range\n0,x,99.8\n1,x,100.2\n2,x,99.9\n")
    expected = """
      range (never overstates): use hysteresis 0.5 km
                   hysteresis  reversals  changes  worst error
        plain               0          1        2          0.9
        steadiest         0.5          0        0          1.2
        Tried 2 amounts on 3 samples, and 2 passed.

      Timeline of range in a.csv
        time  source  driver sees
           0    99.8        99 km  holds through 2 plain changes

      """
    expect run_command("a.json a.csv") == CommandResult { stdout: expected }
  })
}

test "a timeline follows a gappy source through zero and into a coarser step" with scenarios {
  with_tool(() => {
    write_file(
      "air.json",
      `
        {"readouts": [{
          "name": "air\u001b", "column": "t", "unit": "°C", "rounding": "never_overstate",
          "max_error": 1, "steps": [{"step": 0.5}, {"from": 10, "step": 1}], "hysteresis": []
        }]}
        `,
    )
    write_file("air.csv", "time,t\n0.0,\n0.5,-10.2\n1.0,-0.1\n1.5,\n2.0,0\n2.5,9.99999999999999\n")
    expected = """
      Timeline of air\u{fffd} in air.csv
        time       source  driver sees
         0.5        -10.2       -11 °C
         1.0         -0.1      -0.5 °C
         2.0            0       0.0 °C
         2.5  9.999999999       9.5 °C

      """
    expect run_command("air.json air.csv").stdout.cut_text("\n\n").1 == expected
  })
}

test "a parked car shows 0, if its readout asks for that" with scenarios {
  with_tool(() => {
    write_file(
      "stop.json",
      `
        {"readouts": [{
          "name": "speed", "unit": "km/h", "rounding": "never_understate", "max_error": 2,
          "steps": [{"step": 1}], "exact_zero": true, "hysteresis": [0.5, 1.1]
        }, {
          "name": "lagging", "unit": "km/h", "rounding": "never_understate", "max_error": 2,
          "steps": [{"step": 1}], "column": "speed", "exact_zero": false, "hysteresis": [0.5, 1.1]
        }]}
        `,
    )
    write_file(
      "stop.csv",
      "time,speed\n0,5.1\n1,4.9\n2,5.1\n3,4.9\n4,0.4\n5,0.0000001\n6,0.00\n7,0\n8,0.2\n9,-0\n",
    )
    expected = """
      speed (never understates): use hysteresis 0.5 km/h
                   hysteresis  reversals  changes  worst error
        plain               0          4        7    0.9999999
        steadiest         0.5          2        4          1.1
        Tried 3 amounts on 10 samples, and 3 passed.

      lagging (never understates): use hysteresis 0.5 km/h
                   hysteresis  reversals  changes  worst error
        plain               0          4        7    0.9999999
        steadiest         0.5          0        1          1.1
        Tried 3 amounts on 10 samples, and 3 passed.

      Trials of speed
        hysteresis  reversals  changes  worst error
                 0          4        7    0.9999999
               0.5          2        4          1.1  steadiest
               1.1          2        4    1.9999999

      Trials of lagging
        hysteresis  reversals  changes  worst error
                 0          4        7    0.9999999
               0.5          0        1          1.1  steadiest
               1.1          0        1            2

      Timeline of speed in stop.csv
        time  source  driver sees
           0     5.1       6 km/h  holds through 3 plain changes
           4     0.4       1 km/h
           6       0       0 km/h
           8     0.2       1 km/h
           9       0       0 km/h

      Timeline of lagging in stop.csv
        time  source  driver sees
           0     5.1       6 km/h  holds through 3 plain changes
           4     0.4       1 km/h  holds through 3 plain changes

      """
    expect run_command("--trials stop.json stop.csv") == CommandResult { stdout: expected }
  })
}

test "an exact 0 is shown from either side, and the digits go on from there" with scenarios {
  with_tool(() => {
    write_file(
      "regen.json",
      `
        {"readouts": [{
          "name": "power", "unit": "kW", "rounding": "nearest", "max_error": 2, "exact_zero": true,
          "steps": [{"step": 1}], "hysteresis": [0.7]
        }]}
        `,
    )
    write_file(
      "regen.csv",
      "time,power\n0,-1.4\n1,-1.6\n2,-1.4\n3,-1.6\n4,-0.1\n5,0\n6,-0.9\n7,1.1\n8,1.2\n9,0\n",
    )
    expected = """
      power (rounds to nearest): use hysteresis 0.7 kW
                   hysteresis  reversals  changes  worst error
        plain               0          6        7          0.4
        steadiest         0.7          1        3          1.1
        Tried 2 amounts on 10 samples, and 2 passed.

      Timeline of power in regen.csv
        time  source  driver sees
           0    -1.4        -1 kW  holds through 4 plain changes
           5       0         0 kW  holds through 2 plain changes
           8     1.2         1 kW
           9       0         0 kW

      """
    expect run_command("regen.json regen.csv") == CommandResult { stdout: expected }
  })
}

test "--trials lists every amount" with scenarios {
  with_city(() => {
    trials = """
      Trials of range
        hysteresis  reversals  changes  worst error
                 0          6        7          0.9
               0.2          4        5          1.1
               0.5          1        3          1.4  steadiest
                 1          1        3          1.4
                 2          -        -            -  rejected: shows 98 for 99.9 at city.csv:9 (error 1.9, limit 1.5)

      """
    expect run_command("--trials rules.json city.csv")
      == CommandResult { stdout: city_report.replace("Timeline", "{trials}\nTimeline") }
  })
}

test "--csv saves every sample" with scenarios {
  with_city(() => {
    expect run_command("rules.json city.csv --csv out.csv") == CommandResult { stdout: city_report }
    expect read_file("out.csv") == """
      readout,trace,time,source,plain,shown
      range,city.csv,0,100.3,100,100
      range,city.csv,1,99.8,99,99
      range,city.csv,2,100.1,100,99
      range,city.csv,3,99.6,99,99
      range,city.csv,4,100.4,100,99
      range,city.csv,5,98.9,98,98
      range,city.csv,6,100.2,100,99
      range,city.csv,7,99.9,99,99

      """
  })
}

test "--csv shows nothing for a readout that can't pass" with scenarios {
  with_tool(() => {
    write_file("low.csv", "time,range\n0,\n1,-100.5\n")
    write_file("tight.json", rules_file.replace("6", "4"))
    expect run_command("tight.json low.csv --csv out.csv").exit_code == 1
    expect read_file("out.csv")
      == "readout,trace,time,source,plain,shown\nrange,low.csv,1,-100.5,-105,\n"
  })
}

test "--csv never overwrites an input" with scenarios {
  with_city(() => {
    expect run_command("rules.json city.csv --csv ./city.csv")
      == refused("./city.csv: --csv would overwrite an input")
    expect run_command("rules.json city.csv --csv rules.json")
      == refused("rules.json: --csv would overwrite an input")
    expect read_file("city.csv") == city and read_file("rules.json") == rules_file
  })
}

fn not_an_export(name: Str) -> CommandResult {
  refused("{name}: --csv replaces only its own exports, so remove this file or choose another name")
}

test "--csv leaves a drive alone if the output's name was forgotten" with scenarios {
  with_city(() => {
    write_file("hill.csv", "time,range\n0,50.5\n1,49.5\n")
    expect run_command("rules.json --csv city.csv hill.csv") == not_an_export("city.csv")
    expect read_file("city.csv") == city
  })
}

test "--csv leaves a file alone if it may be written but not read" with scenarios {
  with_city(() => {
    write_file("locked.csv", city)
    file_details.chmod("locked.csv", 0o200)
    expect run_command("rules.json city.csv --csv locked.csv") == not_an_export("locked.csv")
  })
}

test "--csv never overwrites an export that is also an input" with scenarios {
  with_tool(() => {
    exported = "readout,trace,time,source,plain,shown\nrange,old.csv,0,7.5,7,7\n"
    write_file("out.csv", exported)
    write_file("again.json", rules_file.replace(`"unit"`, `"column": "source", "unit"`))
    expect run_command("again.json out.csv --csv out.csv")
      == refused("out.csv: --csv would overwrite an input")
    expect read_file("out.csv") == exported
  })
}

// Pieces of an export, and of files that could be mistaken for one.
table Piece    | text: Str {
  headings     | "readout,trace,time,source,plain"
  last_heading | ",shown"
  export_line  | "readout,trace,time,source,plain,shown\n"
  line_feed    | "\n"
  windows_end  | "\r\n"
  order_mark   | "\u{feff}"
  drive        | "time,range\n0,99\n"
}

type Naming = direct | by_link | by_two_links

test "--csv replaces a file exactly if it's empty or an export" (
  pieces: List<Piece>,
  rest: List<u8>?,
  naming: Naming,
) with scenarios {
  before = concat([pieces.first_items(3).map(piece => piece.text).join(""), rest else []])
  with_city(() => {
    write_file("file.csv", before)
    file_details.make_symlink("file.csv", "link.csv")
    file_details.make_symlink("link.csv", "far.csv")
    name = match naming {
      :direct => "file.csv"
      :by_link => "link.csv"
      :by_two_links => "far.csv"
    }

    _ = run_command("rules.json city.csv --csv new.csv")
    exported = read_file("new.csv") else panic("a new file is saved")
    ran = run_command("rules.json city.csv --csv {name}")
    if before.is_empty() or before.starts_with("{exported.lines()[0]}\n") {
      expect ran == CommandResult { stdout: city_report }
      expect read_file("file.csv") == exported
    } else {
      expect ran == not_an_export(name)
      expect read_file_bytes("file.csv") == before
    }
  })
}

test "whatever fails, the CSV is the old one or the new one" with scenarios {
  with_city(() => {
    write_file("out.csv", "readout,trace,time,source,plain,shown\nrange,old.csv,0,7.5,7,7\n")
    check_all_or_nothing("rules.json city.csv --csv out.csv")
  })
}

test "the report and the CSV agree with the slow model" (plan: rehearsal.Plan) with scenarios {
  is_safe = each(false, true)
  expected = Rehearsal(plan, is_safe)
  with_tool(() => {
    write_file("drawn.json", expected.rules_file())
    var command = "--trials --csv out.csv drawn.json"
    if is_safe { command += " --safe" }
    for (name, text) in expected.trace_files() {
      write_file(name, text)
      command += " {name}"
    }

    ran = run_command(command)
    expect ran.stderr == ""
    expect rehearsal.without_padding(ran.stdout) == expected.report()
    expect read_file("out.csv") == expected.csv()
    expect ran.exit_code == expected.exit_code()
  })
}

const spanned_rules = `
  {"readouts": [{
    "name": "range", "unit": "km", "rounding": "never_overstate", "max_error": 3,
    "span": {"min": 0, "max": 800},
    "steps": [
      {"step": 1},
      {"from": 100, "step": 5, "max_error": 8},
      {"from": 300, "step": 10, "max_error": 15}
    ],
    "hysteresis": [1, 2, 2.9, 4]
  }]}
  `

const near_150 = "time,range\n0,151.0\n1,149.8\n2,150.6\n3,149.5\n4,151.7\n5,149.4\n6,152.6\n"
  + "7,149.9\n8,144.2\n9,145.3\n10,153.4\n"

test "--safe needs a span" with scenarios {
  with_city(() => {
    expect run_command("--safe rules.json city.csv --csv out.csv")
      == refused(`rules.json: range: --safe needs a "span"`)
    expect read_file("out.csv") is none
  })
}

test "--safe refuses a sample outside the span, however slightly" with scenarios {
  with_tool(() => {
    write_file("span.json", spanned_rules.replace(`"range"`, `"left", "column": "range"`))
    write_file("good.csv", "time,range\n0,0\n1,800\n")
    write_file("glitch.csv", "time,range\n0,799.5\n1,800.0000000001\n")
    write_file("below.csv", "time,range\n0,\n1,-0\n2,-1e-30\n3,-5\n")
    expect run_command("--safe span.json good.csv").exit_code == 0
    expect run_command("--safe span.json good.csv glitch.csv --csv out.csv")
      == refused("glitch.csv: line 3: left: 800.000000001 is outside its span, 0 to 800")
    expect run_command("--safe span.json below.csv glitch.csv --csv out.csv")
      == refused("below.csv: line 4: left: -0.000000001 is outside its span, 0 to 800")
    expect read_file("out.csv") is none
  })
}

test "without --safe, a span changes nothing, even if the samples leave it" with scenarios {
  with_tool(() => {
    write_file("span.json", spanned_rules.replace("800", "150"))
    write_file("drive.csv", near_150)
    expected = """
      range (never overstates): use hysteresis 2.9 km
                   hysteresis  reversals  changes  worst error
        plain               0          7       10          4.9
        steadiest         2.9          1        3          7.6
        Tried 5 amounts on 11 samples, and 4 passed.
        The least that fails is 4: it shows 145 for 153.4 at drive.csv:12 (error 8.4, limit 8).

      Trials of range
        hysteresis  reversals  changes  worst error
                 0          7       10          4.9
                 1          5        7          5.6
                 2          3        5          6.7
               2.9          1        3          7.6  steadiest
                 4          -        -            -  rejected: shows 145 for 153.4 at drive.csv:12 (error 8.4, limit 8)

      Timeline of range in drive.csv
        time  source  driver sees
           0     151       150 km
           1   149.8       145 km  holds through 6 plain changes
           8   144.2       140 km  holds through 1 plain change
          10   153.4       150 km

      """
    expect run_command("--trials span.json drive.csv") == CommandResult { stdout: expected }
  })
}

test "--safe recommends the steadiest safe amount, and the timeline and CSV use it" with scenarios {
  with_tool(() => {
    write_file("span.json", spanned_rules)
    write_file("drive.csv", near_150)
    expected = """
      range (never overstates): use hysteresis 2 km
                        hysteresis  reversals  changes  worst error
        plain                    0          7       10          4.9
        steadiest              2.9          1        3          7.6
        steadiest safe           2          3        5          6.7
        Tried 5 amounts on 11 samples, and 4 passed.
        The least that fails is 4: it shows 145 for 153.4 at drive.csv:12 (error 8.4, limit 8).
        Safe for sources from 0 to 800: up to 2.
        from  step  limit  samples  safe up to
           0     1      3        0           2
         100     5      8       11           3
         300    10     15        0           5

      Trials of range
        hysteresis  reversals  changes  worst error
                 0          7       10          4.9
                 1          5        7          5.6
                 2          3        5          6.7  steadiest safe
               2.9          1        3          7.6  not safe
                 4          -        -            -  rejected: shows 145 for 153.4 at drive.csv:12 (error 8.4, limit 8)

      Timeline of range in drive.csv
        time  source  driver sees
           0     151       150 km
           1   149.8       145 km  holds through 4 plain changes
           6   152.6       150 km
           7   149.9       145 km
           8   144.2       140 km  holds through 1 plain change
          10   153.4       150 km

      """
    expect run_command("--safe --trials span.json drive.csv --csv out.csv")
      == CommandResult { stdout: expected }
    expect (read_file("out.csv") else "").contains("range,drive.csv,6,152.6,150,150\n")
  })
}

test "--safe recommends nothing if nothing is safe, or nothing passes" with scenarios {
  with_tool(() => {
    write_file(
      "tight.json",
      `
        {"readouts": [{
          "name": "range", "rounding": "never_overstate", "max_error": 3,
          "span": {"min": 0, "max": 800},
          "steps": [{"step": 1}, {"from": 100, "step": 5}], "hysteresis": [1]
        }, {
          "name": "fuel", "column": "range", "rounding": "never_overstate", "max_error": 3,
          "span": {"min": 0, "max": 99},
          "steps": [{"step": 10}, {"from": 100, "step": 20}], "hysteresis": [1]
        }]}
        `,
    )
    write_file("drive.csv", "time,range\n0,50.2\n1,49.9\n2,50.4\n")
    expected = """
      range (never overstates): NO SETTING IS SAFE
                   hysteresis  reversals  changes  worst error
        plain               0          1        2          0.9
        steadiest           1          0        1          1.4
        Tried 2 amounts on 3 samples, and 2 passed.
        Safe for sources from 0 to 800: no amount.
        from  step  limit  samples  safe up to
           0     1      3        3           2
         100     5      3        0        none

      fuel (never overstates): NO SETTING PASSES
        Tried 2 amounts on 3 samples, and 0 passed.
        Even plain rounding shows 40 for 49.9 at drive.csv:3 (error 9.9, limit 3).
        Use finer steps there, or a looser limit.
        Safe for sources from 0 to 99: no amount.
        from  step  limit  samples  safe up to
           0    10      3        3        none

      Trials of range
        hysteresis  reversals  changes  worst error
                 0          1        2          0.9  not safe
                 1          0        1          1.4  not safe

      Trials of fuel
        hysteresis  reversals  changes  worst error
                 0          -        -            -  rejected: shows 40 for 49.9 at drive.csv:3 (error 9.9, limit 3)
                 1          -        -            -  rejected: shows 40 for 49.9 at drive.csv:3 (error 9.9, limit 3)

      """
    expect run_command("--safe --trials tight.json drive.csv --csv out.csv")
      == CommandResult { exit_code: 1, stdout: expected }
    expect (read_file("out.csv") else "").contains("range,drive.csv,0,50.2,50,\n")
  })
}

test "the largest safe amount can be the advice, though the sweep would skip it" with scenarios {
  with_tool(() => {
    write_file(
      "span.json",
      `
        {"readouts": [{
          "name": "outside", "unit": "C", "rounding": "nearest", "max_error": 0.6,
          "span": {"min": -40, "max": 60}, "steps": [{"step": 0.25}]
        }]}
        `,
    )
    write_file("drive.csv", "time,outside\n0,-0.3\n1,0.347\n2,-0.6\n3,0.1\n")
    expected = """
      outside (rounds to nearest): use hysteresis 0.475 C
                        hysteresis  reversals  changes  worst error
        plain                    0          2        3          0.1
        steadiest            0.475          0        0        0.597
        steadiest safe       0.475          0        0        0.597
        Tried 152 amounts on 4 samples, and 152 passed.
        Safe for sources from -40 to 60: up to 0.475.
        from  step  limit  samples  safe up to
           0  0.25    0.6        4       0.475

      Timeline of outside in drive.csv
        time  source  driver sees
           0    -0.3      -0.25 C  holds through 3 plain changes

      """
    expect run_command("--safe span.json drive.csv") == CommandResult { stdout: expected }
  })
}

test "a coarser step above a source limits what's safe, unless the span ends first" with scenarios {
  with_tool(() => {
    write_file(
      "span.json",
      `
        {"readouts": [{
          "name": "speed", "rounding": "never_understate", "exact_zero": true, "max_error": 2,
          "steps": [{"step": 1}, {"from": 100, "step": 5, "max_error": 8}],
          "hysteresis": [0.5, 1], "span": {"min": 0, "max": 300}
        }, {
          "name": "limited", "rounding": "never_understate", "exact_zero": true, "max_error": 2,
          "steps": [{"step": 1}, {"from": 100, "step": 5, "max_error": 8}],
          "hysteresis": [0.5, 1], "column": "speed", "span": {"min": 0, "max": 100}
        }]}
        `,
    )
    write_file("drive.csv", "time,speed\n0,0\n1,30.2\n2,29.8\n3,30.3\n4,0\n")
    expected = """
      speed (never understates): use hysteresis 0
                        hysteresis  reversals  changes  worst error
        plain                    0          3        4          0.8
        steadiest              0.5          1        2          1.2
        steadiest safe           0          3        4          0.8
        Tried 3 amounts on 5 samples, and 3 passed.
        Safe for sources from 0 to 300: up to 0.
        from  step  limit  samples  safe up to
           0     1      2        5           0
         100     5      8        0           3

      limited (never understates): use hysteresis 0.5
                        hysteresis  reversals  changes  worst error
        plain                    0          3        4          0.8
        steadiest              0.5          1        2          1.2
        steadiest safe         0.5          1        2          1.2
        Tried 3 amounts on 5 samples, and 3 passed.
        Safe for sources from 0 to 100: up to 1.
        from  step  limit  samples  safe up to
           0     1      2        5           1
         100     5      8        0         any

      Timeline of speed in drive.csv
        time  source  driver sees
           0       0            0
           1    30.2           31
           2    29.8           30
           3    30.3           31
           4       0            0

      Timeline of limited in drive.csv
        time  source  driver sees
           0       0            0
           1    30.2           31  holds through 2 plain changes
           4       0            0

      """
    expect run_command("--safe span.json drive.csv") == CommandResult { stdout: expected }
  })
}

test "what's safe is exact at a tie, in the widest span and in a narrow one" with scenarios {
  with_tool(() => {
    write_file(
      "span.json",
      `
        {"readouts": [{
          "name": "power", "rounding": "nearest", "span": {"min": -5, "max": 2}, "hysteresis": [1],
          "steps": [{"step": 3, "max_error": 6}, {"from": 5, "step": 5, "max_error": 7}]
        }, {
          "name": "fine", "column": "power", "rounding": "never_overstate", "max_error": 0.000003,
          "span": {"min": -1000000000, "max": 1000000000}, "steps": [{"step": 0.000001}]
        }, {
          "name": "narrow", "column": "power", "rounding": "nearest", "max_error": 4,
          "span": {"min": -2, "max": 2}, "steps": [{"step": 1}], "hysteresis": [1]
        }]}
        `,
    )
    write_file("drive.csv", "time,power\n0,-1.4\n1,-1.6\n2,-1.3\n")
    expected = """
      power (rounds to nearest): use hysteresis 1
                        hysteresis  reversals  changes  worst error
        plain                    0          1        2          1.4
        steadiest                1          0        0          1.6
        steadiest safe           1          0        0          1.6
        Tried 2 amounts on 3 samples, and 2 passed.
        Safe for sources from -5 to 2: up to 4.5.
        from  step  limit  samples  safe up to
           0     3      6        3         4.5
           5     5      7        0    6.499999

      fine (never overstates): use hysteresis 0
                        hysteresis  reversals  changes  worst error
        plain                    0          1        2            0
        steadiest                0          1        2            0
        steadiest safe           0          1        2            0
        Tried 4 amounts on 3 samples, and 4 passed.
        Safe for sources from -1000000000 to 1000000000: up to 0.000002.
        from      step     limit  samples  safe up to
           0  0.000001  0.000003        3    0.000002

      narrow (rounds to nearest): use hysteresis 1
                        hysteresis  reversals  changes  worst error
        plain                    0          1        2          0.4
        steadiest                1          0        0          0.6
        steadiest safe           1          0        0          0.6
        Tried 2 amounts on 3 samples, and 2 passed.
        Safe for sources from -2 to 2: any amount.
        from  step  limit  samples  safe up to
           0     1      4        3         any

      Timeline of power in drive.csv
        time  source  driver sees
           0    -1.4            0  holds through 2 plain changes

      Timeline of fine in drive.csv
        time  source  driver sees
           0    -1.4    -1.400000
           1    -1.6    -1.600000
           2    -1.3    -1.300000

      Timeline of narrow in drive.csv
        time  source  driver sees
           0    -1.4           -1  holds through 2 plain changes

      """
    expect run_command("--safe span.json drive.csv") == CommandResult { stdout: expected }
  })
}

test "a step's samples are counted by size, in every trace, without commas" with scenarios {
  with_tool(() => {
    write_file("span.json", spanned_rules.replace(`"min": 0`, `"min": -100`))
    write_file("long.csv", "time,range\n" + "0,100\n".repeat(1000))
    write_file("short.csv", "time,range\n0,-100\n1,\n2,99.9999999999\n")
    expected = """
        from  step  limit  samples  safe up to
           0     1      3        1           2
         100     5      8     1001           3
         300    10     15        0           5

      """
    expect run_command("--safe span.json long.csv short.csv").stdout.contains(expected)
  })
}

test "what's safe goes by the stopped digits" with scenarios {
  with_tool(() => {
    write_file(
      "ends.json",
      `
        {"readouts": [{
          "name": "battery", "unit": "%", "rounding": "nearest", "max_error": 2,
          "steps": [{"step": 1}, {"from": 100, "step": 2}], "min_shown": 0, "max_shown": 100,
          "span": {"min": -1, "max": 102}, "hysteresis": [0.4, 1.4, 1.6]
        }]}
        `,
    )
    write_file(
      "top.csv",
      "time,battery\n0,101.5\n1,100.4\n2,101.2\n3,98.3\n4,100.7\n5,98.2\n6,96.2\n",
    )
    expected = """
      battery (rounds to nearest): use hysteresis 1.4 %
                        hysteresis  reversals  changes  worst error
        plain                    0          2        4          1.5
        steadiest              1.4          0        1          1.8
        steadiest safe         1.4          0        1          1.8
        Tried 4 amounts on 7 samples, and 4 passed.
        Safe for sources from -1 to 102: up to 1.5.
        from  step  limit  samples  safe up to
           0     1      2        3         1.5
         100     2      2        4         any

      Timeline of battery in top.csv
        time  source  driver sees
           0   101.5        100 %  holds through 3 plain changes
           6    96.2         98 %

      """
    expect run_command("--safe ends.json top.csv") == CommandResult { stdout: expected }
  })
}

test "ditto marks that would hide a sample are refused, and there's no report or CSV"
    with scenarios {
  with_tool(() => {
    write_file(
      "b.json",
      `{"readouts": [{"name": "b", "rounding": "nearest", "max_error": 2, "steps": [{"step": 1}]}]}`,
    )
    write_file("ditto.csv", "time,b,note\n0,1,cold\n1,2,\"\n2,50,\"\n3,3,\n")
    expect run_command("b.json ditto.csv --csv out.csv")
      == refused("ditto.csv: line 3: a quoted cell runs past the end of its line")
    expect read_file("out.csv") is none
  })
}

test "a heading may have a line break, and a cell on one line may be quoted" with scenarios {
  with_tool(() => {
    write_file(
      "ends.json",
      `
        {"readouts": [{
          "name": "battery", "rounding": "nearest", "max_error": 2, "steps": [{"step": 1}],
          "min_shown": 0, "max_shown": 100, "exact_zero": true, "hysteresis": [0.4]
        }]}
        `,
    )
    rows: List<Text> = [`0,1.6,"cold, wet"`, `1,1.4,""""`, "2,1.6,", `3,-0.05,"said ""flat"""`]
    write_file("notes.csv", "time,battery,\"driver's\nnote\"\n{rows.join("\n")}\n")
    expected = """
      battery (rounds to nearest): use hysteresis 0.4
                   hysteresis  reversals  changes  worst error
        plain               0          2        3          0.4
        steadiest         0.4          0        1          0.6
        Tried 2 amounts on 4 samples, and 2 passed.

      Timeline of battery in notes.csv
        time  source  driver sees
           0     1.6            2  holds through 2 plain changes
           3   -0.05            0

      """
    expect run_command("ends.json notes.csv") == CommandResult { stdout: expected }
  })
}
