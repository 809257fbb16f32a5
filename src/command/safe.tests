// `--safe`, and the span that it needs.
import server/scenarios { CommandResult, read_file, run_command, write_file }
import ../main { refused, with_city, with_tool }
import ./readouts { Readout, Span, Step, battery, range, speed, write_rules }

const long_range = Readout {
  ..range,
  steps: [
    Step { step: 1 },
    Step { from: 100, step: 5, max_error: 8 },
    Step { from: 300, step: 10, max_error: 15 },
  ],
  hysteresis: [1, 2, 2.9, 4],
  span: Span { min: 0, max: 800 },
}

const near_150 = "time,range\n0,151.0\n1,149.8\n2,150.6\n3,149.5\n4,151.7\n5,149.4\n6,152.6\n"
  + "7,149.9\n8,144.2\n9,145.3\n10,153.4\n"

test "--safe needs a span" with scenarios {
  with_city(() => {
    expect run_command("--safe rules.json city.csv --csv out.csv")
      == refused(`rules.json: range: --safe needs a "span"`)
    expect read_file("out.csv") is none
  })
}

test "--safe refuses a sample outside the span, however slightly" with scenarios {
  with_tool(() => {
    write_rules([Readout { ..long_range, name: "left", column: "range" }])
    write_file("good.csv", "time,range\n0,0\n1,800\n")
    write_file("glitch.csv", "time,range\n0,799.5\n1,800.0000000001\n")
    write_file("below.csv", "time,range\n0,\n1,-0\n2,-1e-30\n3,-5\n")
    expect run_command("--safe rules.json good.csv").exit_code == 0
    expect run_command("--safe rules.json good.csv glitch.csv --csv out.csv")
      == refused("glitch.csv: line 3: left: 800.000000001 is outside its span, 0 to 800")
    expect run_command("--safe rules.json below.csv glitch.csv --csv out.csv")
      == refused("below.csv: line 4: left: -0.000000001 is outside its span, 0 to 800")
    expect read_file("out.csv") is none
  })
}

test "without --safe, a span changes nothing, even if the samples leave it" with scenarios {
  with_tool(() => {
    write_rules([Readout { ..long_range, span: Span { min: 0, max: 150 } }])
    write_file("drive.csv", near_150)
    expected = """
      range (never overstates): use hysteresis 2.9 km
                   hysteresis  reversals  changes  worst error
        plain               0          7       10          4.9
        steadiest         2.9          1        3          7.6
        Tried 5 amounts on 11 samples, and 4 passed.
        The least that fails is 4: it shows 145 for 153.4 at drive.csv:12 (error 8.4, limit 8).

      Trials of range
        hysteresis  reversals  changes  worst error
                 0          7       10          4.9
                 1          5        7          5.6
                 2          3        5          6.7
               2.9          1        3          7.6  steadiest
                 4          -        -            -  rejected: shows 145 for 153.4 at drive.csv:12 (error 8.4, limit 8)

      Timeline of range in drive.csv
        time  source  driver sees
           0     151       150 km
           1   149.8       145 km  holds through 6 plain changes
           8   144.2       140 km  holds through 1 plain change
          10   153.4       150 km

      """
    expect run_command("--trials rules.json drive.csv") == CommandResult { stdout: expected }
  })
}

test "--safe recommends the steadiest safe amount, and the timeline and CSV use it" with scenarios {
  with_tool(() => {
    write_rules([long_range])
    write_file("drive.csv", near_150)
    expected = """
      range (never overstates): use hysteresis 2 km
                        hysteresis  reversals  changes  worst error
        plain                    0          7       10          4.9
        steadiest              2.9          1        3          7.6
        steadiest safe           2          3        5          6.7
        Tried 5 amounts on 11 samples, and 4 passed.
        The least that fails is 4: it shows 145 for 153.4 at drive.csv:12 (error 8.4, limit 8).
        Safe for sources from 0 to 800: up to 2.
        from  step  limit  samples  safe up to
           0     1      3        0           2
         100     5      8       11           3
         300    10     15        0           5

      Trials of range
        hysteresis  reversals  changes  worst error
                 0          7       10          4.9
                 1          5        7          5.6
                 2          3        5          6.7  steadiest safe
               2.9          1        3          7.6  not safe
                 4          -        -            -  rejected: shows 145 for 153.4 at drive.csv:12 (error 8.4, limit 8)

      Timeline of range in drive.csv
        time  source  driver sees
           0     151       150 km
           1   149.8       145 km  holds through 4 plain changes
           6   152.6       150 km
           7   149.9       145 km
           8   144.2       140 km  holds through 1 plain change
          10   153.4       150 km

      """
    expect run_command("--safe --trials rules.json drive.csv --csv out.csv")
      == CommandResult { stdout: expected }
    expect (read_file("out.csv") else "").contains("range,drive.csv,6,152.6,150,150\n")
  })
}

test "--safe recommends nothing if nothing is safe, or nothing passes" with scenarios {
  with_tool(() => {
    write_rules([
      Readout {
        ..long_range,
        unit: none,
        steps: [Step { step: 1 }, Step { from: 100, step: 5 }],
        hysteresis: [1],
      },
      Readout {
        ..range,
        name: "fuel",
        column: "range",
        unit: none,
        steps: [Step { step: 10 }, Step { from: 100, step: 20 }],
        hysteresis: [1],
        span: Span { min: 0, max: 99 },
      },
    ])
    write_file("drive.csv", "time,range\n0,50.2\n1,49.9\n2,50.4\n")
    expected = """
      range (never overstates): NO SETTING IS SAFE
                   hysteresis  reversals  changes  worst error
        plain               0          1        2          0.9
        steadiest           1          0        1          1.4
        Tried 2 amounts on 3 samples, and 2 passed.
        Safe for sources from 0 to 800: no amount.
        from  step  limit  samples  safe up to
           0     1      3        3           2
         100     5      3        0        none

      fuel (never overstates): NO SETTING PASSES
        Tried 2 amounts on 3 samples, and 0 passed.
        Even plain rounding shows 40 for 49.9 at drive.csv:3 (error 9.9, limit 3).
        Use finer steps there, or a looser limit.
        Safe for sources from 0 to 99: no amount.
        from  step  limit  samples  safe up to
           0    10      3        3        none

      Trials of range
        hysteresis  reversals  changes  worst error
                 0          1        2          0.9  not safe
                 1          0        1          1.4  not safe

      Trials of fuel
        hysteresis  reversals  changes  worst error
                 0          -        -            -  rejected: shows 40 for 49.9 at drive.csv:3 (error 9.9, limit 3)
                 1          -        -            -  rejected: shows 40 for 49.9 at drive.csv:3 (error 9.9, limit 3)

      """
    expect run_command("--safe --trials rules.json drive.csv --csv out.csv")
      == CommandResult { exit_code: 1, stdout: expected }
    expect (read_file("out.csv") else "").contains("range,drive.csv,0,50.2,50,\n")
  })
}

test "the largest safe amount can be the advice, though the sweep would skip it" with scenarios {
  with_tool(() => {
    write_rules([
      Readout {
        name: "outside",
        unit: "C",
        rounding: :nearest,
        max_error: 0.6,
        steps: [Step { step: 0.25 }],
        span: Span { min: -40, max: 60 },
      },
    ])
    write_file("drive.csv", "time,outside\n0,-0.3\n1,0.347\n2,-0.6\n3,0.1\n")
    expected = """
      outside (rounds to nearest): use hysteresis 0.475 C
                        hysteresis  reversals  changes  worst error
        plain                    0          2        3          0.1
        steadiest            0.475          0        0        0.597
        steadiest safe       0.475          0        0        0.597
        Tried 152 amounts on 4 samples, and 152 passed.
        Safe for sources from -40 to 60: up to 0.475.
        from  step  limit  samples  safe up to
           0  0.25    0.6        4       0.475

      Timeline of outside in drive.csv
        time  source  driver sees
           0    -0.3      -0.25 C  holds through 3 plain changes

      """
    expect run_command("--safe rules.json drive.csv") == CommandResult { stdout: expected }
  })
}

test "a coarser step above a source limits what's safe, unless the span ends first" with scenarios {
  with_tool(() => {
    coarsening = Readout {
      ..speed,
      exact_zero: true,
      steps: [Step { step: 1 }, Step { from: 100, step: 5, max_error: 8 }],
      hysteresis: [0.5, 1],
    }

    write_rules([
      Readout { ..coarsening, span: Span { min: 0, max: 300 } },
      Readout { ..coarsening, name: "limited", column: "speed", span: Span { min: 0, max: 100 } },
    ])
    write_file("drive.csv", "time,speed\n0,0\n1,30.2\n2,29.8\n3,30.3\n4,0\n")
    expected = """
      speed (never understates): use hysteresis 0
                        hysteresis  reversals  changes  worst error
        plain                    0          3        4          0.8
        steadiest              0.5          1        2          1.2
        steadiest safe           0          3        4          0.8
        Tried 3 amounts on 5 samples, and 3 passed.
        Safe for sources from 0 to 300: up to 0.
        from  step  limit  samples  safe up to
           0     1      2        5           0
         100     5      8        0           3

      limited (never understates): use hysteresis 0.5
                        hysteresis  reversals  changes  worst error
        plain                    0          3        4          0.8
        steadiest              0.5          1        2          1.2
        steadiest safe         0.5          1        2          1.2
        Tried 3 amounts on 5 samples, and 3 passed.
        Safe for sources from 0 to 100: up to 1.
        from  step  limit  samples  safe up to
           0     1      2        5           1
         100     5      8        0         any

      Timeline of speed in drive.csv
        time  source  driver sees
           0       0            0
           1    30.2           31
           2    29.8           30
           3    30.3           31
           4       0            0

      Timeline of limited in drive.csv
        time  source  driver sees
           0       0            0
           1    30.2           31  holds through 2 plain changes
           4       0            0

      """
    expect run_command("--safe rules.json drive.csv") == CommandResult { stdout: expected }
  })
}

test "what's safe is exact at a tie, in the widest span and in a narrow one" with scenarios {
  with_tool(() => {
    write_rules([
      Readout {
        name: "power",
        rounding: :nearest,
        steps: [Step { step: 3, max_error: 6 }, Step { from: 5, step: 5, max_error: 7 }],
        hysteresis: [1],
        span: Span { min: -5, max: 2 },
      },
      Readout {
        name: "fine",
        column: "power",
        rounding: :never_overstate,
        max_error: 0.000003,
        steps: [Step { step: 0.000001 }],
        span: Span { min: -1_000_000_000, max: 1_000_000_000 },
      },
      Readout {
        name: "narrow",
        column: "power",
        rounding: :nearest,
        max_error: 4,
        hysteresis: [1],
        span: Span { min: -2, max: 2 },
      },
    ])
    write_file("drive.csv", "time,power\n0,-1.4\n1,-1.6\n2,-1.3\n")
    expected = """
      power (rounds to nearest): use hysteresis 1
                        hysteresis  reversals  changes  worst error
        plain                    0          1        2          1.4
        steadiest                1          0        0          1.6
        steadiest safe           1          0        0          1.6
        Tried 2 amounts on 3 samples, and 2 passed.
        Safe for sources from -5 to 2: up to 4.5.
        from  step  limit  samples  safe up to
           0     3      6        3         4.5
           5     5      7        0    6.499999

      fine (never overstates): use hysteresis 0
                        hysteresis  reversals  changes  worst error
        plain                    0          1        2            0
        steadiest                0          1        2            0
        steadiest safe           0          1        2            0
        Tried 4 amounts on 3 samples, and 4 passed.
        Safe for sources from -1000000000 to 1000000000: up to 0.000002.
        from      step     limit  samples  safe up to
           0  0.000001  0.000003        3    0.000002

      narrow (rounds to nearest): use hysteresis 1
                        hysteresis  reversals  changes  worst error
        plain                    0          1        2          0.4
        steadiest                1          0        0          0.6
        steadiest safe           1          0        0          0.6
        Tried 2 amounts on 3 samples, and 2 passed.
        Safe for sources from -2 to 2: any amount.
        from  step  limit  samples  safe up to
           0     1      4        3         any

      Timeline of power in drive.csv
        time  source  driver sees
           0    -1.4            0  holds through 2 plain changes

      Timeline of fine in drive.csv
        time  source  driver sees
           0    -1.4    -1.400000
           1    -1.6    -1.600000
           2    -1.3    -1.300000

      Timeline of narrow in drive.csv
        time  source  driver sees
           0    -1.4           -1  holds through 2 plain changes

      """
    expect run_command("--safe rules.json drive.csv") == CommandResult { stdout: expected }
  })
}

test "a step's samples are counted by size, in every trace, without commas" with scenarios {
  with_tool(() => {
    write_rules([Readout { ..long_range, span: Span { min: -100, max: 800 } }])
    write_file("long.csv", "time,range\n" + "0,100\n".repeat(1000))
    write_file("short.csv", "time,range\n0,-100\n1,\n2,99.9999999999\n")
    expected = """
        from  step  limit  samples  safe up to
           0     1      3        1           2
         100     5      8     1001           3
         300    10     15        0           5

      """
    expect run_command("--safe rules.json long.csv short.csv").stdout.contains(expected)
  })
}

test "what's safe goes by the stopped digits" with scenarios {
  with_tool(() => {
    write_rules([
      Readout {
        ..battery,
        unit: "%",
        steps: [Step { step: 1 }, Step { from: 100, step: 2 }],
        hysteresis: [0.4, 1.4, 1.6],
        span: Span { min: -1, max: 102 },
      },
    ])
    write_file(
      "top.csv",
      "time,battery\n0,101.5\n1,100.4\n2,101.2\n3,98.3\n4,100.7\n5,98.2\n6,96.2\n",
    )
    expected = """
      battery (rounds to nearest): use hysteresis 1.4 %
                        hysteresis  reversals  changes  worst error
        plain                    0          2        4          1.5
        steadiest              1.4          0        1          1.8
        steadiest safe         1.4          0        1          1.8
        Tried 4 amounts on 7 samples, and 4 passed.
        Safe for sources from -1 to 102: up to 1.5.
        from  step  limit  samples  safe up to
           0     1      2        3         1.5
         100     2      2        4         any

      Timeline of battery in top.csv
        time  source  driver sees
           0   101.5        100 %  holds through 3 plain changes
           6    96.2         98 %

      """
    expect run_command("--safe rules.json top.csv") == CommandResult { stdout: expected }
  })
}

test "a span may go past an end by the limit, but not by a millionth more" with scenarios {
  with_tool(() => {
    cautious = Readout {
      ..battery,
      rounding: :never_overstate,
      max_error: 3,
      min_shown: none,
      hysteresis: [0.5],
    }

    write_rules([
      Readout { ..cautious, span: Span { min: 0, max: 103 } },
      Readout {
        ..cautious,
        name: "wider",
        column: "battery",
        span: Span { min: 0, max: 103.000001 },
      },
    ])
    write_file("top.csv", "time,battery\n0,99.8\n1,100.2\n2,99.9\n3,103\n")
    expected = """
      readout,trace,time,source,plain,shown
      battery,top.csv,0,99.8,99,99
      battery,top.csv,1,100.2,100,99
      battery,top.csv,2,99.9,99,99
      battery,top.csv,3,103,100,100
      wider,top.csv,0,99.8,99,
      wider,top.csv,1,100.2,100,
      wider,top.csv,2,99.9,99,
      wider,top.csv,3,103,100,
      battery (never overstates): use hysteresis 0.5
                        hysteresis  reversals  changes  worst error
        plain                    0          2        3            3
        steadiest              0.5          0        1            3
        steadiest safe         0.5          0        1            3
        Tried 2 amounts on 4 samples, and 2 passed.
        Safe for sources from 0 to 103: up to 2.
        from  step  limit  samples  safe up to
           0     1      3        4           2

      wider (never overstates): NO SETTING IS SAFE
                   hysteresis  reversals  changes  worst error
        plain               0          2        3            3
        steadiest         0.5          0        1            3
        Tried 2 amounts on 4 samples, and 2 passed.
        Safe for sources from 0 to 103.000001: no amount.
        from  step  limit  samples  safe up to
           0     1      3        4        none

      Timeline of battery in top.csv
        time  source  driver sees
           0    99.8           99  holds through 2 plain changes
           3     103          100

      """
    expect run_command("--safe --csv /dev/stdout rules.json top.csv")
      == CommandResult { exit_code: 1, stdout: expected }
  })
}

test "any amount is safe for a step that's wholly below min_shown" with scenarios {
  with_tool(() => {
    write_rules([
      Readout {
        name: "oil",
        rounding: :nearest,
        max_error: 2,
        steps: [Step { step: 1 }, Step { from: 10, step: 2 }],
        hysteresis: [0.5, 1.5],
        span: Span { min: 8, max: 20 },
        min_shown: 10,
      },
    ])
    write_file("oil.csv", "time,oil\n0,8\n1,11.2\n2,10.8\n3,11.6\n4,10.6\n5,9.9\n")
    expected = """
      oil (rounds to nearest): use hysteresis 0.5
                        hysteresis  reversals  changes  worst error
        plain                    0          3        4            2
        steadiest              1.5          0        0            2
        steadiest safe         0.5          1        2            2
        Tried 3 amounts on 6 samples, and 3 passed.
        Safe for sources from 8 to 20: up to 1.
        from  step  limit  samples  safe up to
           0     1      2        2         any
          10     2      2        4           1

      Timeline of oil in oil.csv
        time  source  driver sees
           0       8           10  holds through 2 plain changes
           3    11.6           12  holds through 1 plain change
           5     9.9           10

      """
    expect run_command("--safe rules.json oil.csv") == CommandResult { stdout: expected }
  })
}

test "--safe advises one readout though another can't pass, and adds nothing to []" with scenarios {
  with_tool(() => {
    write_rules([
      Readout {
        ..battery,
        unit: "%",
        min_shown: none,
        hysteresis: [0.5],
        span: Span { min: 0, max: 105 },
      },
      Readout { ..speed, hysteresis: [], span: Span { min: 0, max: 300 } },
    ])
    write_file("both.csv", "time,battery,speed\n0,99,\n0,,30.2\n1,103,29.9\n")
    write_file("speed.csv", "time,speed\n0,50.1\n1,49.9\n2,50.1\n")
    expected = """
      battery (rounds to nearest): NO SETTING PASSES
        Tried 2 amounts on 2 samples, and 0 passed.
        speed.csv has no samples for this readout.
        Even plain rounding shows 100 for 103 at both.csv:4 (error 3, limit 2).
        Use a higher max_shown, or a looser limit.
        Safe for sources from 0 to 105: no amount.
        from  step  limit  samples  safe up to
           0     1      2        2        none

      speed (never understates): use hysteresis 0
                        hysteresis  reversals  changes  worst error
        plain                    0          1        3          0.9
        steadiest                0          1        3          0.9
        steadiest safe           0          1        3          0.9
        Tried 1 amount on 5 samples, and 1 passed.
        Safe for sources from 0 to 300: up to 1.
        from  step  limit  samples  safe up to
           0     1      2        5           1

      Timeline of speed in both.csv
        time  source  driver sees
           0    30.2           31
           1    29.9           30

      Timeline of speed in speed.csv
        time  source  driver sees
           0    50.1           51
           1    49.9           50
           2    50.1           51

      """
    expect run_command("--safe rules.json both.csv speed.csv")
      == CommandResult { exit_code: 1, stdout: expected }
  })
}
