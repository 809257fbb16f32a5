// The summaries, the timelines, `--trials` and the exit code.
import server/scenarios { CommandResult, run_command, write_file }
import ../main { city, city_report, refused, with_city, with_tool }
import ./readouts { Readout, Step, range, write_rules }

test "reports the steadiest amount that passes, and its timeline" with scenarios {
  with_city(
    () => expect run_command("rules.json city.csv") == CommandResult { stdout: city_report }
  )
}

test "a drive with no flicker gets no hysteresis" with scenarios {
  with_tool(() => {
    write_rules([range])
    write_file("up.csv", "time,range\n0,1\n1,2\n2,3\n3,4\n4,5\n")
    expected = """
      range (never overstates): use hysteresis 0 km
                   hysteresis  reversals  changes  worst error
        plain               0          0        4            0
        steadiest           0          0        4            0
        Tried 121 amounts on 5 samples, and 121 passed.

      Timeline of range in up.csv
        time  source  driver sees
           0       1         1 km
           1       2         2 km
           2       3         3 km
           3       4         4 km
           4       5         5 km

      """
    expect run_command("rules.json up.csv") == CommandResult { stdout: expected }
  })
}

test "a sample in a second trace rules an amount out" with scenarios {
  with_city(() => {
    write_file("hill.csv", "time,range\n0,50\n1,\n2,51.9\n")
    expect run_command("rules.json city.csv hill.csv").stdout.contains(
      "The least that fails is 1: it shows 50 for 51.9 at hill.csv:4 (error 1.9, limit 1.5)."
    )
  })
}

test "exits with 1 if a readout can't pass, and still tunes the others" with scenarios {
  with_tool(() => {
    write_rules([
      Readout { name: "range", rounding: :nearest, max_error: 1, steps: [Step { step: 5 }] },
      Readout { name: "speed", rounding: :nearest, max_error: 0 },
    ])
    write_file("city.csv", city)
    write_file("fast.csv", "time,speed\n0,130\n")
    expected = """
      range (rounds to nearest): NO SETTING PASSES
        Tried 101 amounts on 8 samples, and 0 passed.
        fast.csv has no samples for this readout.
        Even plain rounding shows 100 for 98.9 at city.csv:7 (error 1.1, limit 1).
        Use finer steps there, or a looser limit.

      speed (rounds to nearest): use hysteresis 0
                   hysteresis  reversals  changes  worst error
        plain               0          0        0            0
        steadiest           0          0        0            0
        Tried 1 amount on 1 sample, and 1 passed.
        city.csv has no samples for this readout.

      Timeline of speed in fast.csv
        time  source  driver sees
           0     130          130

      """
    expect run_command("rules.json fast.csv city.csv")
      == CommandResult { exit_code: 1, stdout: expected }
    expect run_command("rules.json city.csv")
      == refused(`no trace has samples in a column named "speed"`)
  })
}

test "a timeline follows a gappy source through zero and into a coarser step" with scenarios {
  with_tool(() => {
    write_rules([
      Readout {
        name: "air\u{1b}",
        column: "t",
        unit: "°C",
        rounding: :never_overstate,
        max_error: 1,
        steps: [Step { step: 0.5 }, Step { from: 10, step: 1 }],
        hysteresis: [],
      },
    ])
    write_file("air.csv", "time,t\n0.0,\n0.5,-10.2\n1.0,-0.1\n1.5,\n2.0,0\n2.5,9.99999999999999\n")
    expected = """
      Timeline of air\u{fffd} in air.csv
        time       source  driver sees
         0.5        -10.2       -11 °C
         1.0         -0.1      -0.5 °C
         2.0            0       0.0 °C
         2.5  9.999999999       9.5 °C

      """
    expect run_command("rules.json air.csv").stdout.cut_text("\n\n").1 == expected
  })
}

test "--trials lists every amount" with scenarios {
  with_city(() => {
    trials = """
      Trials of range
        hysteresis  reversals  changes  worst error
                 0          6        7          0.9
               0.2          4        5          1.1
               0.5          1        3          1.4  steadiest
                 1          1        3          1.4
                 2          -        -            -  rejected: shows 98 for 99.9 at city.csv:9 (error 1.9, limit 1.5)

      """
    expect run_command("--trials rules.json city.csv")
      == CommandResult { stdout: city_report.replace("Timeline", "{trials}\nTimeline") }
  })
}
