// Readouts with `exact_zero`.
import server/scenarios { CommandResult, run_command, write_file }
import ../main { with_tool }
import ./readouts { Readout, speed, write_rules }

test "a parked car shows 0, if its readout asks for that" with scenarios {
  with_tool(() => {
    speedometer = Readout { ..speed, unit: "km/h", hysteresis: [0.5, 1.1] }
    write_rules([
      Readout { ..speedometer, exact_zero: true },
      Readout { ..speedometer, name: "lagging", column: "speed", exact_zero: false },
    ])
    write_file(
      "stop.csv",
      "time,speed\n0,5.1\n1,4.9\n2,5.1\n3,4.9\n4,0.4\n5,0.0000001\n6,0.00\n7,0\n8,0.2\n9,-0\n",
    )
    expected = """
      speed (never understates): use hysteresis 0.5 km/h
                   hysteresis  reversals  changes  worst error
        plain               0          4        7    0.9999999
        steadiest         0.5          2        4          1.1
        Tried 3 amounts on 10 samples, and 3 passed.

      lagging (never understates): use hysteresis 0.5 km/h
                   hysteresis  reversals  changes  worst error
        plain               0          4        7    0.9999999
        steadiest         0.5          0        1          1.1
        Tried 3 amounts on 10 samples, and 3 passed.

      Trials of speed
        hysteresis  reversals  changes  worst error
                 0          4        7    0.9999999
               0.5          2        4          1.1  steadiest
               1.1          2        4    1.9999999

      Trials of lagging
        hysteresis  reversals  changes  worst error
                 0          4        7    0.9999999
               0.5          0        1          1.1  steadiest
               1.1          0        1            2

      Timeline of speed in stop.csv
        time  source  driver sees
           0     5.1       6 km/h  holds through 3 plain changes
           4     0.4       1 km/h
           6       0       0 km/h
           8     0.2       1 km/h
           9       0       0 km/h

      Timeline of lagging in stop.csv
        time  source  driver sees
           0     5.1       6 km/h  holds through 3 plain changes
           4     0.4       1 km/h  holds through 3 plain changes

      """
    expect run_command("--trials rules.json stop.csv") == CommandResult { stdout: expected }
  })
}

test "an exact 0 is shown from either side, and the digits go on from there" with scenarios {
  with_tool(() => {
    write_rules([
      Readout {
        name: "power",
        unit: "kW",
        rounding: :nearest,
        exact_zero: true,
        max_error: 2,
        hysteresis: [0.7],
      },
    ])
    write_file(
      "regen.csv",
      "time,power\n0,-1.4\n1,-1.6\n2,-1.4\n3,-1.6\n4,-0.1\n5,0\n6,-0.9\n7,1.1\n8,1.2\n9,0\n",
    )
    expected = """
      power (rounds to nearest): use hysteresis 0.7 kW
                   hysteresis  reversals  changes  worst error
        plain               0          6        7          0.4
        steadiest         0.7          1        3          1.1
        Tried 2 amounts on 10 samples, and 2 passed.

      Timeline of power in regen.csv
        time  source  driver sees
           0    -1.4        -1 kW  holds through 4 plain changes
           5       0         0 kW  holds through 2 plain changes
           8     1.2         1 kW
           9       0         0 kW

      """
    expect run_command("rules.json regen.csv") == CommandResult { stdout: expected }
  })
}
