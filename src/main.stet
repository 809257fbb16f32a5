// steady-digits [--safe] [--trials] [--csv FILE] RULES TRACE...
//
// This is the only module that reads or writes anything.
import cli
import io
import system
import ./export
import ./rules { Readout }
import ./study { Study }
import ./summary
import ./timeline
import ./trace { Trace }

// The export is the only file that's written, and it destroys nothing but an earlier export.
claim never uses files except [files.read, io.save_or_print]
claim before io.save_or_print(_, _) { io.save_or_print never called }

claim before io.save_or_print(out, _) {
  out is some(path)
    and (is_standard_stream(path.display()) or any io.stat(looked_at) returned found {
      looked_at == path
        and if found is some(file) and file.kind is :file and file.size != 0 {
          every contents: List<u8> {
            if io.holds(path.display(), contents) {
              contents.starts_with("readout,trace,time,source,plain,shown\n")
            }
          }
        }
    })
}

// Finds the hysteresis that keeps each dashboard readout steadiest within its error limit.
data Options {
  rules: cli.File,  // a JSON file of the readouts' steps, rounding and error limits
  traces: Traces,   // CSV files, each with a column named time and a column for each source
  safe: Bool,       // recommend only an amount that no drive in the readout's span can break
  trials: Bool,     // also list every amount that was tried
  csv: cli.File?,   // save the timeline to FILE, with a row for every sample
}

type Traces = List<cli.File> where it.size > 0

Options is cli.Cli { rules as "RULES", traces as "TRACE", csv as "--csv FILE" }

type Failure = bad_input(Text) | write_failed(Text)

fn read_rules(file: cli.File, must_be_safe: Bool) -> List<Readout> {
  rules.parse(io.read(file.path()), must_be_safe) catch e {
    fail Failure.bad_input(match e {
      io.Error(cause) => "{file}: {cause.reason}"
      rules.Invalid(invalid) => "{file}: {invalid.message}"
    })
  }
}

fn read_trace(file: cli.File, columns: [Text]) -> Trace {
  trace.parse("{file}", io.read_text(file.path()), columns) catch e {
    fail Failure.bad_input(match e {
      io.Error(cause) => "{file}: {cause.reason}"
      trace.Invalid(invalid) => "{file}: {invalid.message}"
    })
  }
}

// These are printed to, and not replaced, even if the shell has pointed them at a file.
fn is_standard_stream(name: Str) -> Bool {
  name is "/dev/stdout" | "/dev/fd/1" | "/dev/stderr" | "/dev/fd/2"
}

// Whether `path` leads to an ordinary file whose contents can't be seen to be an export.
fn has_contents_to_keep(path: Path) -> Bool {
  found = io.stat(path) else return false
  if found.kind is not :file or found.size == 0 { return false }

  file = io.open(path) catch io.Error { reason: :denied, .. } { return true }
  file.read_exact(0, export.heading_line.size) != export.heading_line.bytes
}

fn save_csv(out: cli.File, options: Options, studies: [Study], traces: [Trace]) {
  proved require every study in studies { study.is_of(traces) }

  {
    is_input = io.is_same_file(out.path(), options.rules.path())
      or options.traces.any(file => io.is_same_file(out.path(), file.path()))
    if is_input {
      fail Failure.bad_input("{out}: --csv would overwrite an input")
    }

    if not is_standard_stream(out.path().display()) and has_contents_to_keep(out.path()) {
      fail Failure.bad_input(
        "{out}: --csv replaces only its own exports, so remove this file or choose another name"
      )
    }

    io.save_or_print(out.path(), add => export.write(studies, traces, add))
  } catch io.Error(e) {
    fail Failure.write_failed("{out}: {e.reason}")
  }
}

// The summaries come first, since a timeline can be long.
fn report(studies: [Study], traces: [Trace], lists_trials: Bool) -> Text {
  proved require every study in studies { study.is_of(traces) }

  var sections = studies.map(study => summary.text(study, traces))
  if lists_trials {
    sections += studies.map(study => summary.trials_text(study, traces))
  }

  for study in studies {
    for drive in 0..traces.size {
      if timeline.text(study, traces, drive) is some(section) { sections.push(section) }
    }
  }

  sections.join("\n")
}

// Returns whether every readout has a setting to use.
fn run(options: Options) -> Bool {
  claim before report(reported, _, _) {
    every study in reported { (study.readout.safety is not none) == options.safe }
  }

  readouts = read_rules(options.rules, options.safe)
  columns = readouts.map(readout => readout.column)
  traces = options.traces.map(file => read_trace(file, columns))
  studies = readouts.map(readout => Study(readout, traces)) catch e {
    fail Failure.bad_input(match e {
      study.NoSamples(missing) => "no trace has samples in a column named \"{missing.column}\""
      study.OutsideSpan(outside) => outside.message
    })
  }

  if options.csv is some(out) { save_csv(out, options, studies, traces) }
  io.with_stdout(add => add(report(studies, traces, options.trials))) catch e {
    fail Failure.write_failed("the report is incomplete: {e.reason}")
  }

  studies.all(study => study.advice() is not none)
}

fn main() -> u8 {
  options = cli.read<Options>("steady-digits") catch e { return cli.report(e) }
  all_advised = run(options) catch failure {
    (code, message) = match failure {
      :bad_input(message) => (u8(2), message)
      :write_failed(message) => (u8(3), message)
    }

    return io.report(code, "steady-digits: {system.unquoted_line(message)}")
  }

  if all_advised { 0 } else { 1 }
}
