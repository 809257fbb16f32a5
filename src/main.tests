// Runs the real main on a simulated machine, and compares it with the slow model.
//
// The worked examples are in command/, with a file for each subject. They share the helpers below.
import server/scenarios { CommandResult, read_file, run_command, write_file }
import ./command/readouts { Step, rules_text }
import ./rehearsal { Rehearsal }

test "the report and the CSV agree with the slow model" (plan: rehearsal.Plan) with scenarios {
  is_safe = each(false, true)
  expected = Rehearsal(plan, is_safe)
  with_tool(() => {
    write_file("drawn.json", expected.rules_file())
    var command = "--trials --csv out.csv drawn.json"
    if is_safe { command += " --safe" }
    for (name, text) in expected.trace_files() {
      write_file(name, text)
      command += " {name}"
    }

    ran = run_command(command)
    expect ran.stderr == ""
    expect rehearsal.without_padding(ran.stdout) == expected.report()
    expect read_file("out.csv") == expected.csv()
    expect ran.exit_code == expected.exit_code()
  })
}

// Runs `scene` on a machine that has no files.
pub fn with_tool(scene: fn()) { scenarios.run(main, autostart: false, scene) }

pub fn refused(message: Str) -> CommandResult {
  CommandResult { exit_code: 2, stderr: "steady-digits: {message}\n" }
}

// A readout and a short drive that flickers around 100 km, for tests that need an ordinary run.
pub const city_range = readouts.Readout {
  ..readouts.range,
  max_error: 1.5,
  steps: [Step { step: 1 }, Step { from: 100, step: 5, max_error: 6 }],
  hysteresis: [0.2, 0.5, 1, 2],
}

pub const city = "time,range\n0,100.3\n1,99.8\n2,100.1\n3,99.6\n4,100.4\n5,98.9\n6,100.2\n7,99.9\n"

// Runs `scene` on a machine that has city.csv, and its readout in rules.json.
pub fn with_city(scene: fn()) {
  city_rules = rules_text([city_range])
  files: [(Str, [u8])] = [("rules.json", city_rules), ("city.csv", city)]
  scenarios.run(main, autostart: false, files: files, scene)
}

pub const city_report = """
  range (never overstates): use hysteresis 0.5 km
               hysteresis  reversals  changes  worst error
    plain               0          6        7          0.9
    steadiest         0.5          1        3          1.4
    Tried 5 amounts on 8 samples, and 4 passed.
    The least that fails is 2: it shows 98 for 99.9 at city.csv:9 (error 1.9, limit 1.5).

  Timeline of range in city.csv
    time  source  driver sees
       0   100.3       100 km
       1    99.8        99 km  holds through 3 plain changes
       5    98.9        98 km
       6   100.2        99 km  holds through 1 plain change

  """
