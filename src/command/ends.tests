// The ends of a gauge, `min_shown` and `max_shown`. safe.tests has what they do to `--safe`.
import server/scenarios { CommandResult, read_file, run_command, write_file }
import ../main { refused, with_tool }
import ./readouts { Readout, Span, Step, battery, range, write_rules }

test "a full battery stops at max_shown" with scenarios {
  with_tool(() => {
    write_rules([Readout { ..battery, unit: "%", hysteresis: [0.2, 0.5] }])
    write_file(
      "full.csv",
      "time,battery\n0,98.8\n1,99.7\n2,100.6\n3,100.3\n4,100.7\n5,100.4\n6,102\n",
    )
    expected = """
      battery (rounds to nearest): use hysteresis 0 %
                   hysteresis  reversals  changes  worst error
        plain               0          0        1            2
        steadiest           0          0        1            2
        Tried 3 amounts on 7 samples, and 3 passed.

      Timeline of battery in full.csv
        time  source  driver sees
           0    98.8         99 %
           1    99.7        100 %

      """
    expect run_command("rules.json full.csv") == CommandResult { stdout: expected }
  })
}

test "a flat battery stops at min_shown, in the CSV's plain column too" with scenarios {
  with_tool(() => {
    write_rules([Readout { ..battery, unit: "%", max_shown: none, hysteresis: [0.3] }])
    write_file("flat.csv", "time,battery\n0,-0.8\n1,-0.3\n2,-0.6\n3,0.6\n4,0.4\n5,0.9\n6,2.1\n")
    expected = """
      readout,trace,time,source,plain,shown
      battery,flat.csv,0,-0.8,0,0
      battery,flat.csv,1,-0.3,0,0
      battery,flat.csv,2,-0.6,0,0
      battery,flat.csv,3,0.6,1,0
      battery,flat.csv,4,0.4,0,0
      battery,flat.csv,5,0.9,1,1
      battery,flat.csv,6,2.1,2,2
      battery (rounds to nearest): use hysteresis 0.3 %
                   hysteresis  reversals  changes  worst error
        plain               0          2        4          0.8
        steadiest         0.3          0        2          0.8
        Tried 2 amounts on 7 samples, and 2 passed.

      Timeline of battery in flat.csv
        time  source  driver sees
           0    -0.8          0 %  holds through 2 plain changes
           5     0.9          1 %
           6     2.1          2 %

      """
    expect run_command("--csv /dev/stdout rules.json flat.csv")
      == CommandResult { stdout: expected }
  })
}

test "the trials go by the stopped digits" with scenarios {
  with_tool(() => {
    write_rules([
      Readout {
        ..range,
        steps: [Step { step: 1 }, Step { from: 300, step: 10, max_error: 15 }],
        max_shown: 990,
        hysteresis: [1, 2, 9],
      },
    ])
    write_file(
      "long.csv",
      "time,range\n0,1003\n1,999\n2,1001\n3,989.5\n4,991\n5,988\n6,996\n7,979\n",
    )
    expected = """
      range (never overstates): use hysteresis 2 km
                   hysteresis  reversals  changes  worst error
        plain               0          4        5           13
        steadiest           2          2        3           13
        Tried 4 amounts on 8 samples, and 3 passed.
        The least that fails is 9: it shows 980 for 996 at long.csv:8 (error 16, limit 15).

      Trials of range
        hysteresis  reversals  changes  worst error
                 0          4        5           13
                 1          4        5           13
                 2          2        3           13  steadiest
                 9          -        -            -  rejected: shows 980 for 996 at long.csv:8 (error 16, limit 15)

      Timeline of range in long.csv
        time  source  driver sees
           0    1003       990 km
           3   989.5       980 km  holds through 2 plain changes
           6     996       990 km
           7     979       970 km

      """
    expect run_command("--trials rules.json long.csv") == CommandResult { stdout: expected }
  })
}

test "an end may be below zero" with scenarios {
  with_tool(() => {
    write_rules([
      Readout {
        name: "coolant",
        unit: "C",
        rounding: :never_understate,
        max_error: 3,
        steps: [Step { step: 0.5 }],
        min_shown: -20,
        hysteresis: [0.2],
      },
    ])
    write_file(
      "cold.csv",
      "time,coolant\n0,-22.3\n1,-21.1\n2,-21.6\n3,-20\n4,-19.9\n5,-20.1\n6,-19.2\n",
    )
    expected = """
      coolant (never understates): use hysteresis 0.2 C
                   hysteresis  reversals  changes  worst error
        plain               0          2        3          2.3
        steadiest         0.2          0        2          2.3
        Tried 2 amounts on 7 samples, and 2 passed.

      Timeline of coolant in cold.csv
        time  source  driver sees
           0   -22.3      -20.0 C
           4   -19.9      -19.5 C  holds through 1 plain change
           6   -19.2      -19.0 C

      """
    expect run_command("rules.json cold.csv") == CommandResult { stdout: expected }
  })
}

test "a full battery shows 100 and a flat one 0, whatever the amount" with scenarios {
  with_tool(() => {
    write_rules([Readout { ..battery, unit: "%", span: Span { min: 0, max: 100 } }])
    write_file(
      "full.csv",
      "time,battery\n0,97\n1,98.2\n2,96.8\n3,98.2\n4,99\n5,100\n6,100\n7,100\n",
    )
    write_file("flat.csv", "time,battery\n0,3\n1,2\n2,1\n3,0\n4,0\n")
    expected = """
      battery (rounds to nearest): use hysteresis 0.7 %
                        hysteresis  reversals  changes  worst error
        plain                    0          2        8          0.2
        steadiest              0.7          0        4          1.2
        steadiest safe         0.7          0        4          1.2
        Tried 111 amounts on 13 samples, and 111 passed.
        Safe for sources from 0 to 100: up to 1.5.
        from  step  limit  samples  safe up to
           0     1      2       13         1.5

      Timeline of battery in full.csv
        time  source  driver sees
           0      97         97 %
           1    98.2         98 %  holds through 3 plain changes
           5     100        100 %

      Timeline of battery in flat.csv
        time  source  driver sees
           0       3          3 %  holds through 1 plain change
           2       1          2 %
           3       0          0 %

      """
    expect run_command("--safe rules.json full.csv flat.csv") == CommandResult { stdout: expected }
  })
}

test "only nearest goes straight to an end, and the usual rule takes it off again" with scenarios {
  with_tool(() => {
    write_rules([
      Readout { ..battery, hysteresis: [0.7] },
      Readout {
        ..battery,
        name: "cautious",
        column: "battery",
        rounding: :never_overstate,
        min_shown: none,
        hysteresis: [0.7],
      },
    ])
    write_file(
      "top.csv",
      "time,battery\n0,99.2\n1,99.9\n2,99.3\n3,100.0\n4,99.4\n5,100.1\n6,98.8\n7,98.7\n",
    )
    expected = """
      readout,trace,time,source,plain,shown
      battery,top.csv,0,99.2,99,99
      battery,top.csv,1,99.9,100,99
      battery,top.csv,2,99.3,99,99
      battery,top.csv,3,100,100,100
      battery,top.csv,4,99.4,99,100
      battery,top.csv,5,100.1,100,100
      battery,top.csv,6,98.8,99,100
      battery,top.csv,7,98.7,99,99
      cautious,top.csv,0,99.2,99,99
      cautious,top.csv,1,99.9,99,99
      cautious,top.csv,2,99.3,99,99
      cautious,top.csv,3,100,100,99
      cautious,top.csv,4,99.4,99,99
      cautious,top.csv,5,100.1,100,99
      cautious,top.csv,6,98.8,98,98
      cautious,top.csv,7,98.7,98,98
      battery (rounds to nearest): use hysteresis 0.7
                   hysteresis  reversals  changes  worst error
        plain               0          5        6          0.4
        steadiest         0.7          1        2          1.2
        Tried 2 amounts on 8 samples, and 2 passed.

      cautious (never overstates): use hysteresis 0.7
                   hysteresis  reversals  changes  worst error
        plain               0          3        4          0.9
        steadiest         0.7          0        1          1.1
        Tried 2 amounts on 8 samples, and 2 passed.

      Timeline of battery in top.csv
        time  source  driver sees
           0    99.2           99  holds through 2 plain changes
           3     100          100  holds through 3 plain changes
           7    98.7           99

      Timeline of cautious in top.csv
        time  source  driver sees
           0    99.2           99  holds through 3 plain changes
           6    98.8           98

      """
    expect run_command("--csv /dev/stdout rules.json top.csv") == CommandResult { stdout: expected }
  })
}

test "with an amount wider than the gauge, the digits go from end to end" with scenarios {
  with_tool(() => {
    write_rules([Readout { ..battery, name: "fan", max_shown: 2, hysteresis: [3, 0.5, 3, 0] }])
    write_file("fan.csv", "time,fan\n0,1\n1,2\n2,0.1\n3,1.9\n4,0\n5,1.9\n6,0.1\n")
    expected = """
      fan (rounds to nearest): use hysteresis 3
                   hysteresis  reversals  changes  worst error
        plain               0          5        6          0.1
        steadiest           3          1        2          1.9
        Tried 3 amounts on 7 samples, and 3 passed.

      Trials of fan
        hysteresis  reversals  changes  worst error
                 0          5        6          0.1
               0.5          2        4          0.9
                 3          1        2          1.9  steadiest

      Timeline of fan in fan.csv
        time  source  driver sees
           0       1            1
           1       2            2  holds through 2 plain changes
           4       0            0  holds through 2 plain changes

      """
    expect run_command("--trials rules.json fan.csv") == CommandResult { stdout: expected }
  })
}

test "a source a hair past an end shows it, and one a hair short doesn't" with scenarios {
  with_tool(() => {
    write_rules([Readout { ..battery, hysteresis: [0.7] }])
    write_file(
      "near.csv",
      "time,battery\n0,99.2\n1,99.99999999999999\n2,99.3\n3,100.00000000000001\n4,98.8\n",
    )
    expected = """
      battery (rounds to nearest): use hysteresis 0.7
                   hysteresis  reversals  changes  worst error
        plain               0          3        4          0.3
        steadiest         0.7          0        1          1.2
        Tried 2 amounts on 5 samples, and 2 passed.

      Timeline of battery in near.csv
        time         source  driver sees
           0           99.2           99  holds through 2 plain changes
           3  100.000000001          100  holds through 1 plain change

      """
    expect run_command("rules.json near.csv") == CommandResult { stdout: expected }
  })
}

test "a source past an end can still break the limit" with scenarios {
  with_tool(() => {
    write_rules([Readout { ..battery, unit: "%", min_shown: none, hysteresis: [0.5] }])
    write_file("over.csv", "time,battery\n0,99.2\n1,102\n2,103\n")
    expected = """
      battery (rounds to nearest): NO SETTING PASSES
        Tried 2 amounts on 3 samples, and 0 passed.
        Even plain rounding shows 100 for 103 at over.csv:4 (error 3, limit 2).
        Use a higher max_shown, or a looser limit.

      """
    expect run_command("rules.json over.csv") == CommandResult { exit_code: 1, stdout: expected }
  })
}

test "a lower min_shown is advised only for a source that's below it" with scenarios {
  with_tool(() => {
    write_rules([
      Readout { ..battery, hysteresis: [0.5] },
      Readout {
        ..battery,
        name: "coarse",
        column: "battery",
        steps: [Step { step: 10 }],
        hysteresis: [0.5],
      },
    ])
    write_file("under.csv", "time,battery\n0,4\n1,-2\n2,-2.5\n")
    expected = """
      battery (rounds to nearest): NO SETTING PASSES
        Tried 2 amounts on 3 samples, and 0 passed.
        Even plain rounding shows 0 for -2.5 at under.csv:4 (error 2.5, limit 2).
        Use a lower min_shown, or a looser limit.

      coarse (rounds to nearest): NO SETTING PASSES
        Tried 2 amounts on 3 samples, and 0 passed.
        Even plain rounding shows 0 for 4 at under.csv:2 (error 4, limit 2).
        Use finer steps there, or a looser limit.

      """
    expect run_command("rules.json under.csv") == CommandResult { exit_code: 1, stdout: expected }
  })
}

test "a bad end is named, and there's no report or CSV" with scenarios {
  with_tool(() => {
    write_rules([
      Readout { ..range, steps: [Step { step: 1 }, Step { from: 300, step: 10 }], max_shown: 999 },
    ])
    write_file("d.csv", "time,range\n0,500\n")
    expect run_command("rules.json d.csv --csv out.csv")
      == refused(`rules.json: range: "max_shown" 999 isn't a multiple of the step for its size, 10`)

    write_rules([Readout { ..battery, min_shown: 100, max_shown: 100 }])
    write_file("d.csv", "time,battery\n0,100\n")
    expect run_command("rules.json d.csv --csv out.csv")
      == refused(`rules.json: battery: "min_shown" must be less than "max_shown"`)
    expect read_file("out.csv") is none
  })
}

test "an end that can't be kept is refused, and there's no report or CSV" with scenarios {
  with_tool(() => {
    write_rules([Readout { ..battery, rounding: :never_overstate }])
    write_file("d.csv", "time,battery\n0,1.2\n1,0.9\n2,1.9\n3,0.9\n4,-0.3\n5,0.2\n6,0.5\n7,0.6\n")
    expect run_command("rules.json d.csv --csv out.csv")
      == refused(`rules.json: battery: "min_shown" can't be kept with "never_overstate"`)

    // These samples are nowhere near an end.
    write_rules([Readout { ..battery, rounding: :never_understate }])
    write_file("d.csv", "time,battery\n0,50.2\n1,49.8\n")
    expect run_command("rules.json d.csv --csv out.csv")
      == refused(`rules.json: battery: "max_shown" can't be kept with "never_understate"`)

    write_rules([Readout { ..battery, min_shown: 5, max_shown: none, exact_zero: true }])
    write_file("d.csv", "time,battery\n0,0.1\n1,0\n2,0.1\n3,0\n")
    expect run_command("rules.json d.csv --csv out.csv")
      == refused(`rules.json: battery: a "min_shown" above 0 can't be kept with "exact_zero"`)
    expect read_file("out.csv") is none
  })
}

test "a max_shown below 0 is refused with exact_zero" with scenarios {
  with_tool(() => {
    write_rules([
      Readout {
        name: "freezer",
        rounding: :nearest,
        max_error: 2,
        max_shown: -5,
        exact_zero: true,
      },
    ])
    write_file("cold.csv", "time,freezer\n0,-18\n")
    expect run_command("rules.json cold.csv")
      == refused(`rules.json: freezer: a "max_shown" below 0 can't be kept with "exact_zero"`)
  })
}

test "of two clashes with an end, the one with the direction is named" with scenarios {
  with_tool(() => {
    write_rules([
      Readout {
        ..battery,
        rounding: :never_overstate,
        exact_zero: true,
        min_shown: 5,
        max_shown: none,
      },
    ])
    write_file("half.csv", "time,battery\n0,50\n")
    expect run_command("rules.json half.csv")
      == refused(`rules.json: battery: "min_shown" can't be kept with "never_overstate"`)
  })
}
